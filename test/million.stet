// Grows a million symbols under every kind of pattern at once, and deals a million in rounds, and
// checks the whole of each sequence.
import random
import unstutter {
  Grower, Pattern, between, evenly, find_violations, first_excess, generate, generate_in_rounds,
  up_to,
}
import ./counts { numbered }

const size = 1_000_000

fn grow_by_weight() {
  symbols = evenly([0, 1, 2, 3, 4])
  avoid: List<Pattern<Int>> = [
    :repeat(between(2, 32)),
    :repeat_times(3, up_to(1)),
    :mirror(between(3, 8)),
    :rearrangement(between(2, 12)),
    :phrase([0, 1, 2]),
  ]

  var rng = random.new(1), grower = Grower<Int>.new(symbols, avoid, tail_size: 32)
  var sequence = List.filled_by(size, _ => grower.next(edit rng))
  sequence.append(grower.tail())
  if not find_violations(sequence, avoid).is_empty() { panic("the sequence has a violation") }

  // A search that never forgets or releases anything has to take the same path.
  rng = random.new(1)
  if generate(symbols, avoid, sequence.size, edit rng) != sequence { panic("generate differs") }

  start = sequence.size - 32
  sequence.append(copy sequence[start..])
  if not find_violations(sequence, avoid)
      .any(found => found.start == start and found.end == sequence.size) {
    panic("a repeat at the very end was missed")
  }
}

fn deal_in_rounds() {
  counts = numbered([24, 12, 8, 6, 5, 5])
  avoid: List<Pattern<Int>> = [:repeat(up_to(1))]

  var rng = random.new(1), grower = Grower<Int>.in_rounds(counts, avoid, tail_size: 120)
  var sequence = List.filled_by(size, _ => grower.next(edit rng))
  sequence.append(grower.tail())
  if not find_violations(sequence, avoid).is_empty() { panic("the rounds have a violation") }
  if first_excess(sequence, counts) is not none { panic("a round went over its counts") }

  rng = random.new(1)
  if generate_in_rounds(counts, avoid, sequence.size, edit rng) != sequence {
    panic("generate_in_rounds differs")
  }

  // Only one symbol can finish a round.
  sequence.truncate(sequence.size / 60 * 60)
  last = sequence.size - 1
  sequence[last] = (sequence[last] + 1) % counts.size
  if first_excess(sequence, counts) != last { panic("an excess at the very end was missed") }
}

fn main() {
  grow_by_weight()
  deal_in_rounds()
}
