// Times requests whose patterns leave no way to finish a round.
import unstutter { Pattern, between, up_to }
import ./timing

fn once_each(symbols: Size) -> List<u32> { List.filled(symbols, u32(1)) }

fn check_longest(counts: [u32], avoid: [Pattern<Int>], size: Size, expected: Size) {
  if timing.deal(counts, avoid, size, seed: 1).size != expected { panic("the length is wrong") }
}

fn rearranged_rounds() {
  check_longest(once_each(8), [:rearrangement(up_to(8))], 16, expected: 15)
  check_longest(once_each(8), [:rearrangement(between(16, 16))], 32, expected: 31)
  check_longest(once_each(8), [:rearrangement(up_to(7))], 16, expected: 16)
  check_longest(once_each(8), [:rearrangement(between(9, 15))], 80, expected: 80)
  check_longest(once_each(1000), [:rearrangement(up_to(1000))], 2000, expected: 1999)

  stuck = timing.play(once_each(12), [:rearrangement(up_to(12))], 16, 8, seed: 1)
  if stuck.released.size != 7 or stuck.tail.size != 16 { panic("it didn't stop at the eighth") }

  endless = timing.play(once_each(12), [:rearrangement(up_to(11))], 16, 100_000, seed: 1)
  if endless.released.size != 100_000 { panic("shorter rearrangements got it stuck") }
}

fn main() { rearranged_rounds() }
