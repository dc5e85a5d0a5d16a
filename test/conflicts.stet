// Times requests whose patterns leave no way to finish a round.
import unstutter { Pattern, between, up_to }
import ./timing

fn once_each(symbols: Size) -> List<u32> { List.filled(symbols, u32(1)) }

fn check_longest(counts: [u32], avoid: [Pattern<Int>], size: Size, expected: Size) {
  if timing.deal(counts, avoid, size, seed: 1).size != expected { panic("the length is wrong") }
}

fn rearranged_rounds() {
  check_longest(once_each(8), [:rearrangement(up_to(8))], 16, expected: 15)
  check_longest(once_each(8), [:rearrangement(between(16, 16))], 32, expected: 31)
  check_longest(once_each(8), [:rearrangement(up_to(7))], 16, expected: 16)
  check_longest(once_each(8), [:rearrangement(between(9, 15))], 80, expected: 80)
  check_longest(once_each(1000), [:rearrangement(up_to(1000))], 2000, expected: 1999)

  stuck = timing.play(once_each(12), [:rearrangement(up_to(12))], 16, 8, seed: 1)
  if stuck.released.size != 7 or stuck.tail.size != 16 { panic("it didn't stop at the eighth") }

  endless = timing.play(once_each(12), [:rearrangement(up_to(11))], 16, 100_000, seed: 1)
  if endless.released.size != 100_000 { panic("shorter rearrangements got it stuck") }
}

const no_doubles: List<Pattern<Int>> = [:repeat(up_to(1))]

fn banning(symbols: [Int]) -> List<Pattern<Int>> {
  symbols.map(symbol => Pattern<Int>.phrase([symbol]))
}

fn banned_songs() {
  others = List.filled_by(19, at => at + 1)
  if timing.deal(once_each(20), banning([0]), 20, seed: 1).sorted() != others {
    panic("the longest isn't the other songs")
  }

  stuck = timing.play(once_each(20), banning([0]), 20, 1, seed: 1)
  if not stuck.released.is_empty() or stuck.tail.sorted() != others {
    panic("it isn't stuck with the other songs")
  }

  check_longest(once_each(1000), no_doubles + banning([0, 500, 999]), 1000, expected: 997)
  if timing.deal([3, 1, 2], no_doubles + banning([2]), 6, seed: 1) != [0, 1, 0] {
    panic("the longest isn't a b a")
  }
}

// In a round of 1,000, the banned symbols and the others have `apiece` each, and a star has the
// rest.
fn check_banned(banned: Size, others: Size, apiece: Size) {
  hits = 1000 - banned - others
  counts = List.filled((banned + others) / apiece, u32(apiece)) + [u32(hits)]
  bans = banning(List.filled_by(banned / apiece, symbol => symbol))
  check_longest(counts, bans, 1000, expected: hits + others)
  check_longest(counts, bans + no_doubles, 1000, expected: min(hits + others, 2 * others + 1))
}

// Each try has to go through all of these phrases.
fn doubles_as_phrases() {
  counts = once_each(550) + [u32(450)]
  doubles = List.filled_by(counts.size, symbol => Pattern<Int>.phrase([symbol, symbol]))
  check_longest(
    counts,
    banning(List.filled_by(100, symbol => symbol)) + doubles,
    1000,
    expected: 900,
  )
}

fn main() {
  rearranged_rounds()
  banned_songs()
  doubles_as_phrases()
  for banned in [10, 200, 400, 600, 900] {
    for share in [0, 30, 45, 50, 55, 70] {
      for apiece in [1, 10] {
        check_banned(banned, (1000 - banned) * share / 1000 * 10, apiece)
      }
    }
  }
}
