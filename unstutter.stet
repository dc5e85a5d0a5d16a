// Sequences that avoid repeated blocks, mirrored runs, rearranged echoes and other patterns.

pub module

import ./src/codebook { Codebook }
import ./src/patterns
import ./src/violations

pub type Times = patterns.Times

pub type BlockSize = patterns.BlockSize
pub type Blocks = patterns.Blocks
pub type Pattern<T: Owned> = patterns.Pattern<T>
pub type Violation = violations.Violation

// Blocks of 1 to `longest` symbols.
pub fn up_to(longest: BlockSize) -> Blocks { Blocks { shortest: 1, longest } }

// Blocks of `shortest` to `longest` symbols. Shorter blocks are allowed to make the pattern.
pub fn between(shortest: BlockSize, longest: BlockSize) -> Blocks {
  require shortest <= longest

  Blocks { shortest, longest }
}

// Returns every instance of the patterns in a sequence, including those that overlap. They're in
// order of where they end, then of pattern, and then shortest first.
pub fn find_violations<T: Key + Copy + Owned>(
  sequence: [T],
  avoid: [Pattern<T>],
) -> List<Violation> {
  var codebook = Codebook<T>.new()
  violations.find_all(codebook.encode_all(sequence), codebook.encode_patterns(avoid))
}

// Returns the first violation that `find_violations` would, or none if the sequence is clean.
pub fn first_violation<T: Key + Copy + Owned>(sequence: [T], avoid: [Pattern<T>]) -> Violation? {
  var codebook = Codebook<T>.new()
  violations.find_first(codebook.encode_all(sequence), codebook.encode_patterns(avoid))
}
