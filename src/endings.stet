// Looks for patterns at the very end of a sequence, which is the only place where a new symbol can
// make one.
import ./patterns { Blocks, Code, Pattern, Times, is_mirror, is_repeat, matches }

// Returns where the shortest instance of the pattern that ends the sequence starts, counting only
// those that start before `before`.
pub fn find_ending(codes: [Code], pattern: Pattern, before: Size) -> Size? {
  require before <= codes.size
  claim if result is some(start) { start < before and matches(pattern, codes[start..]) }
  claim every start in 0..before {
    if matches(pattern, codes[start..]) { result is some(found) and start <= found }
  }

  match pattern {
    :repeat(blocks) => find_repeat(codes, 2, blocks, before)
    :repeat_times(times, blocks) => find_repeat(codes, times, blocks, before)
    :mirror(blocks) => find_mirror(codes, blocks, before)
  }
}

fn find_repeat(codes: [Code], times: Times, blocks: Blocks, before: Size) -> Size? {
  require before <= codes.size
  claim if result is some(start) { start < before and is_repeat(codes[start..], times, blocks) }
  claim every start in 0..before {
    if is_repeat(codes[start..], times, blocks) { result is some(found) and start <= found }
  }

  end = codes.size
  for block in blocks.shortest..min(blocks.longest, end / times) + 1 {
    invariant every later in 0..before {
      later <= end - block * times or not is_repeat(codes[later..], times, blocks)
    }

    // One comparison dismisses most blocks.
    if codes[end - 1] != codes[end - 1 - block] { continue }
    start = end - block * times
    if start < before and codes[start + block..] == codes[start..end - block] { return start }
  }

  none
}

fn find_mirror(codes: [Code], blocks: Blocks, before: Size) -> Size? {
  require before <= codes.size
  claim if result is some(start) { start < before and is_mirror(codes[start..], blocks) }
  claim every start in 0..before {
    if is_mirror(codes[start..], blocks) { result is some(found) and start <= found }
  }

  earliest = max(0, codes.size - 2 * blocks.longest - 1)
  latest = min(before - 1, codes.size - 2 * blocks.shortest)
  for start in reverse earliest..latest + 1 {
    if is_palindrome(codes[start..]) { return start }
  }

  none
}

fn is_palindrome(stretch: [Code]) -> Bool {
  every at in 0..stretch.size / 2 { stretch[at] == stretch[stretch.size - 1 - at] }
}
