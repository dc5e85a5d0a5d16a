// Numbers the caller's symbols, so that the rest of the package only has to compare integers.
import ./patterns { Code }

pub type Codebook<T: Key + Copy + Owned> { codes: Map<T, Code> }

pub fn Codebook.new() -> Codebook<T> { Codebook { codes: Map() } }

// Symbols are numbered from 0, in the order that they're first seen.
pub fn Codebook.encode(edit self, symbol: T) -> Code { @codes.get_or_insert(symbol, @codes.size) }

pub fn Codebook.encode_all(edit self, symbols: [T]) -> List<Code> {
  symbols.map(symbol => @encode(symbol))
}
