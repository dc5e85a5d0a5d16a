# unstutter
A Stet package that grows sequences without repeated blocks, mirrored runs or rearranged echoes.
