// Picks at random all through a million symbols, and then from a tail of a million.
import random
import unstutter { Grower, Pattern, evenly, first_excess, first_violation, up_to }
import ./counts { numbered }

const size = 1_000_000

// Tries a pick after every third symbol, and returns the whole sequence.
fn play_with_picks(take grower: Grower<Int>) -> List<Int> {
  var rng = random.new(1), played = List<Int>(), accepted = 0
  while played.size < size {
    for _ in 0..3 {
      played.push(grower.next(edit rng) catch _ { panic("stuck at {played.size}") })
    }

    up_next = grower.tail()
    index = rng.below(up_next.size)
    symbol = grower.pick(index) catch _ { continue }
    if symbol != up_next[index] { panic("another symbol was released") }
    played.push(symbol)
    accepted += 1
  }

  if accepted < size / 100 { panic("only {accepted} picks were accepted") }
  played + grower.tail()
}

fn pick_by_weight() {
  avoid: List<Pattern<Int>> = [:repeat(up_to(32))]
  played = play_with_picks(Grower<Int>.new(evenly([0, 1, 2, 3, 4]), avoid, tail_size: 16))
  if first_violation(played, avoid) is not none { panic("a pick made a repeat") }
}

fn pick_in_rounds() {
  counts = numbered([24, 12, 8, 6, 5, 5])
  avoid: List<Pattern<Int>> = [:repeat(up_to(1))]
  played = play_with_picks(Grower<Int>.in_rounds(counts, avoid, tail_size: 60))
  if first_violation(played, avoid) is not none { panic("a pick made a double") }
  if first_excess(played, counts) is not none { panic("a pick broke a round") }
}

fn pick_from_a_long_tail() {
  var grower = Grower<Int>.new(evenly([0, 1, 2, 3]), [:repeat(up_to(32))], tail_size: size)
  var rng = random.new(1)
  _ = grower.next(edit rng)
  up_next = grower.tail()
  if grower.pick(0) != up_next[0] or grower.tail() != up_next[1..] { panic("the pick went wrong") }
}

fn main() {
  pick_by_weight()
  pick_in_rounds()
  pick_from_a_long_tail()
}
