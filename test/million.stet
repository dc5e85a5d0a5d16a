// Grows a million symbols under every kind of pattern at once, and checks the whole sequence.
import random
import unstutter { Grower, Pattern, between, evenly, find_violations, generate, up_to }

const size = 1_000_000

fn main() {
  symbols = evenly([0, 1, 2, 3, 4])
  avoid: List<Pattern<Int>> = [
    :repeat(between(2, 32)),
    :repeat_times(3, up_to(1)),
    :mirror(between(3, 8)),
    :rearrangement(between(2, 12)),
    :phrase([0, 1, 2]),
  ]

  var rng = random.new(1), grower = Grower<Int>.new(symbols, avoid, tail_size: 32)
  var sequence = List.filled_by(size, _ => grower.next(edit rng))
  sequence.append(grower.tail())
  if not find_violations(sequence, avoid).is_empty() { panic("the sequence has a violation") }

  // A search that never forgets or releases anything has to take the same path.
  rng = random.new(1)
  if generate(symbols, avoid, sequence.size, edit rng) != sequence { panic("generate differs") }

  start = sequence.size - 32
  sequence.append(copy sequence[start..])
  if not find_violations(sequence, avoid)
      .any(found => found.start == start and found.end == sequence.size) {
    panic("a repeat at the very end was missed")
  }
}
