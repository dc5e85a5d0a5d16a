// Looks for patterns at the very end of a sequence, which is the only place where a new symbol can
// make one.
import ./patterns { Blocks, Code, Pattern, Times, is_mirror, is_rearrangement, is_repeat, matches }

// Returns where the shortest instance of the pattern that ends the sequence starts, counting only
// those that start before `before`. It's inline since a step may go through hundreds of phrases.
pub inline fn find_ending(codes: [Code], pattern: Pattern<Code>, before: Size) -> Size? {
  require before <= codes.size
  claim if result is some(start) { start < before and matches(pattern, codes[start..]) }
  claim every start in 0..before {
    if matches(pattern, codes[start..]) { result is some(found) and start <= found }
  }

  match pattern {
    :repeat(blocks) => find_repeat(codes, 2, blocks, before)
    :repeat_times(times, blocks) => find_repeat(codes, times, blocks, before)
    :mirror(blocks) => find_mirror(codes, blocks, before)
    :rearrangement(blocks) => find_rearrangement(codes, blocks, before)
    :phrase(phrase) => find_phrase(codes, phrase, before)
  }
}

fn find_phrase(codes: [Code], phrase: [Code], before: Size) -> Size? {
  // One comparison dismisses most phrases.
  if codes.last() != phrase.last() { return none }
  start = codes.size - phrase.size
  if codes.ends_with(phrase) and start < before { start } else { none }
}

fn find_repeat(codes: [Code], times: Times, blocks: Blocks, before: Size) -> Size? {
  require before <= codes.size
  claim if result is some(start) { start < before and is_repeat(codes[start..], times, blocks) }
  claim every start in 0..before {
    if is_repeat(codes[start..], times, blocks) { result is some(found) and start <= found }
  }

  end = codes.size
  for block in blocks.shortest..min(blocks.longest, end / times) + 1 {
    // One comparison dismisses most blocks.
    if codes[end - 1] != codes[end - 1 - block] { continue }
    start = end - block * times
    if start < before and codes[start + block..] == codes[start..end - block] { return start }
  }

  none
}

fn find_mirror(codes: [Code], blocks: Blocks, before: Size) -> Size? {
  require before <= codes.size
  claim if result is some(start) { start < before and is_mirror(codes[start..], blocks) }
  claim every start in 0..before {
    if is_mirror(codes[start..], blocks) { result is some(found) and start <= found }
  }

  earliest = max(0, codes.size - 2 * blocks.longest - 1)
  latest = min(before - 1, codes.size - 2 * blocks.shortest)
  for start in reverse earliest..latest + 1 {
    if is_palindrome(codes[start..]) { return start }
  }

  none
}

fn is_palindrome(stretch: [Code]) -> Bool {
  every at in 0..stretch.size / 2 { stretch[at] == stretch[stretch.size - 1 - at] }
}

// A block's fingerprint is the sum of its scrambled codes, so it doesn't depend on their order, and
// takes constant time to update as the blocks get longer. Only blocks whose fingerprints agree are
// compared in full.
fn find_rearrangement(codes: [Code], blocks: Blocks, before: Size) -> Size? {
  require before <= codes.size
  claim if result is some(start) { start < before and is_rearrangement(codes[start..], blocks) }
  claim every start in 0..before {
    if is_rearrangement(codes[start..], blocks) { result is some(found) and start <= found }
  }

  end = codes.size
  var of_last = 0, of_both = 0
  for block in 1..min(blocks.longest, end / 2) + 1 {
    invariant of_last == fingerprint(codes[end - (block - 1)..])
    invariant of_both == fingerprint(codes[end - 2 * (block - 1)..])
    invariant of_both <= 2 * (block - 1) * ((1 << 24) - 1)

    start = end - 2 * block
    middle = end - block
    of_last += scramble(codes[middle])
    of_both = of_both.checked_add(scramble(codes[start]) + scramble(codes[start + 1]))
      else block_too_long(block)
    prove of_both == fingerprint(codes[start..middle]) + of_last
    proof permutation_sum(codes[start..middle], codes[middle..], code => scramble(code))
    if of_both - of_last != of_last or block < blocks.shortest or start >= before { continue }
    if have_same_symbols(codes[start..middle], codes[middle..]) { return start }
  }

  none
}

// Wider sums would rule this out, but they slow the search by a fifth.
pub fn block_too_long(block: Size) -> never {
  proved require block > 1 << 38

  panic("a block of {block} symbols is too long to compare")
}

spec fn fingerprint(block: [Code]) -> Int { block.sum(code => scramble(code)) }

// Any function would give right answers. It's fast if different blocks seldom have the same sum,
// which a single multiplication wouldn't achieve.
fn scramble(code: Code) -> Int {
  spread = u64(code + 1) *% 0x9e37_79b9_7f4a_7c15
  Int(((spread ^ (spread >> 31)) *% 0xbf58_476d_1ce4_e5b9) >> 40)
}

fn have_same_symbols(first: [Code], second: [Code]) -> Bool {
  claim result == is_permutation(first, second)

  first.sorted() == second.sorted()
}
