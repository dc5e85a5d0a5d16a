// Numbers the caller's symbols, so that the rest of the package only has to compare integers.
import ./patterns { Code, Pattern }
import ./spelling { is_alphabet, spells, spells_pattern, spells_patterns }

pub type Codebook<T: Key + Copy + Owned> { codes: Map<T, Code> }
  claim every at, entry in @codes.entry_list() { entry.value == at }
  claim is_alphabet(@alphabet())

// The symbols that have a code, in order of their codes.
pub spec fn Codebook.alphabet(self) -> [T] { @codes.entry_list().map(entry => entry.key) }

pub fn Codebook.new() -> Codebook<T> {
  claim result.alphabet().size == 0

  Codebook { codes: Map() }
}

// Symbols are numbered from 0, in the order that they're first seen.
pub fn Codebook.encode(edit self, symbol: T) -> Code {
  spec before = (old self).alphabet()
  claim @alphabet() == if before.has(symbol) { before } else { before + [symbol] }
  claim result < @alphabet().size and @alphabet()[result] == symbol

  @codes.get_or_insert(symbol, @codes.size)
}

pub fn Codebook.encode_all(edit self, symbols: [T]) -> List<Code> {
  claim spells(@alphabet(), result, symbols)
  claim (old self).alphabet().is_prefix_of(@alphabet())

  symbols.map(symbol => @encode(symbol))
}

pub fn Codebook.encode_patterns(edit self, patterns: [Pattern<T>]) -> List<Pattern<Code>> {
  claim spells_patterns(@alphabet(), result, patterns)
  claim (old self).alphabet().is_prefix_of(@alphabet())

  patterns.map(pattern => @encode_pattern(pattern))
}

fn Codebook.encode_pattern(edit self, pattern: Pattern<T>) -> Pattern<Code> {
  claim spells_pattern(@alphabet(), result, pattern)
  claim (old self).alphabet().is_prefix_of(@alphabet())

  match pattern {
    :repeat(blocks) => :repeat(blocks)
    :repeat_times(times, blocks) => :repeat_times(times, blocks)
    :mirror(blocks) => :mirror(blocks)
    :rearrangement(blocks) => :rearrangement(blocks)
    :phrase(symbols) => :phrase(@encode_all(symbols))
  }
}
