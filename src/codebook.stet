// Numbers the caller's symbols, so that the rest of the package only has to compare integers.
import ./patterns { Code, Pattern }

pub type Codebook<T: Key + Copy + Owned> { codes: Map<T, Code> }

pub fn Codebook.new() -> Codebook<T> { Codebook { codes: Map() } }

// Symbols are numbered from 0, in the order that they're first seen.
pub fn Codebook.encode(edit self, symbol: T) -> Code { @codes.get_or_insert(symbol, @codes.size) }

pub fn Codebook.encode_all(edit self, symbols: [T]) -> List<Code> {
  symbols.map(symbol => @encode(symbol))
}

pub fn Codebook.encode_patterns(edit self, patterns: [Pattern<T>]) -> List<Pattern<Code>> {
  patterns.map(pattern => @encode_pattern(pattern))
}

fn Codebook.encode_pattern(edit self, pattern: Pattern<T>) -> Pattern<Code> {
  match pattern {
    :repeat(blocks) => :repeat(blocks)
    :repeat_times(times, blocks) => :repeat_times(times, blocks)
    :mirror(blocks) => :mirror(blocks)
    :rearrangement(blocks) => :rearrangement(blocks)
    :phrase(symbols) => :phrase(@encode_all(symbols))
  }
}
