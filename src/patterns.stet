// The patterns that a sequence can be asked to avoid, and what each of them means.

// Inside the package, each different symbol is known by a number.
pub type Code = Size

pub type BlockSize = Size where it >= 1
pub type Times = Size where it >= 2

// The block lengths that a pattern applies to, including both ends.
pub data Blocks { shortest: BlockSize, longest: BlockSize } where shortest <= longest

pub type Pattern<T: Owned> =
  // A block played twice in a row, as in `abc abc`.
  | repeat(Blocks)
  // A block played this many times in a row, as in `ab ab ab` for 3.
  | repeat_times(Times, Blocks)
  // A block and then its reverse, with at most one symbol between them: `ab ba` or `ab c ba`.
  | mirror(Blocks)
  // A block and then the same symbols in any order, as in `abc cab` or `abc abc`.
  | rearrangement(Blocks)
  // Exactly these symbols in a row. An empty phrase forbids nothing.
  | phrase(List<T>)

// The most symbols that an instance of the pattern can span.
pub fn longest_span(pattern: Pattern<Code>) -> i128 {
  match pattern {
    :repeat(blocks) | :rearrangement(blocks) => 2 * blocks.longest
    :repeat_times(times, blocks) => i128(times) * blocks.longest
    :mirror(blocks) => 2 * blocks.longest + 1
    :phrase(phrase) => phrase.size
  }
}

// These definitions are what the claims in the other modules are about. They never run, and
// they apply to the caller's symbols as well as to codes.

// Whether the whole stretch is an instance of the pattern.
pub spec fn matches<T: Key + Owned>(pattern: Pattern<T>, stretch: [T]) -> Bool {
  match pattern {
    :repeat(blocks) => is_repeat(stretch, 2, blocks)
    :repeat_times(times, blocks) => is_repeat(stretch, times, blocks)
    :mirror(blocks) => is_mirror(stretch, blocks)
    :rearrangement(blocks) => is_rearrangement(stretch, blocks)
    :phrase(phrase) => stretch == phrase
  }
}

pub spec fn is_repeat<T: Key + Owned>(stretch: [T], times: Times, blocks: Blocks) -> Bool {
  block = stretch.size / times
  blocks.shortest <= block <= blocks.longest
    and stretch.size == block * times
    and every at in block..stretch.size { stretch[at] == stretch[at - block] }
}

pub spec fn is_mirror<T: Key + Owned>(stretch: [T], blocks: Blocks) -> Bool {
  block = stretch.size / 2
  blocks.shortest <= block <= blocks.longest
    and every at in 0..block { stretch[at] == stretch[stretch.size - 1 - at] }
}

pub spec fn is_rearrangement<T: Key + Owned>(stretch: [T], blocks: Blocks) -> Bool {
  block = stretch.size / 2
  blocks.shortest <= block <= blocks.longest
    and stretch.size == 2 * block
    and is_permutation(stretch[..block], stretch[block..])
}

// Whether no stretch of the sequence is an instance of any of the patterns.
pub spec fn is_clean<T: Key + Owned>(sequence: [T], patterns: [Pattern<T>]) -> Bool {
  every pattern in patterns {
    every end in 0..=sequence.size {
      every start in 0..end { not matches(pattern, sequence[start..end]) }
    }
  }
}
