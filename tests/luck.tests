// An easy round has to be quick with any seed, and not just with most.
import random
import unstutter { Grower, Pattern, between, first_excess, first_violation, up_to }
import ./helpers { deal, letters }

// Patterns that leave plenty of even rounds, and the fewest symbols that they need for that.
table Ease          | symbols: Size {
  no_triples        | 2
  no_long_echoes    | 3
  no_short_repeats  | 4
  kept_apart        | 4
  no_rearrangements | 5
}

fn Ease.patterns(self) -> List<Pattern<Char>> {
  match self {
    :no_triples => [:repeat_times(3, up_to(1))]
    :no_long_echoes => [:repeat(between(2, 3))]
    :no_short_repeats => [:repeat(up_to(3))]
    :kept_apart => [:repeat(up_to(1)), :mirror(up_to(1))]
    :no_rearrangements => [:rearrangement(up_to(3))]
  }
}

type Extra = Size where it <= 2
type Count = u32 where 10 <= it <= 60

test "whatever the seed, an easy round doesn't take long" (
  ease: Ease,
  extra: Extra,
  count: Count,
  seed: Int,
) {
  counts = letters(List.filled(ease.symbols + extra, u32(count)))
  size = counts.size * count
  var rng = random.new(seed)
  for _ in 0..4 {
    var grower = Grower<Char>.in_rounds(counts, ease.patterns(), tail_size: size), steps = 0
    while grower.tail_length() < size and steps < 2_000_000 {
      _ = grower.step(rng.next())
      steps += 1
    }

    expect grower.tail_length() == size
  }
}

test "a seed repeats its sequence through a stall" {
  cases: List<(Int, Size, Text)> = [(1, 20_393, "dcbdacdacbdc"), (120, 7430, "dabcabcabdac")]
  (seed, expected_steps, ending) = cases[each(0..2)]
  counts: List<u32> = [25, 25, 25, 25]
  avoid = Ease.kept_apart.patterns()
  var grower = Grower<Char>.in_rounds(letters(counts), avoid, tail_size: 100)
  var rng = random.new(seed), steps = 0
  while grower.tail_length() < 100 {
    expect grower.step(rng.next()) is none
    steps += 1
  }

  expect steps == expected_steps and grower.tail().ends_with(ending.char_list())
  expect deal(counts, avoid, 100, seed) == grower.tail()
}

test "a pick may come at any step of a long search" {
  counts = letters([30, 30])
  avoid = Ease.no_triples.patterns()
  var grower = Grower<Char>.in_rounds(counts, avoid, tail_size: 60), rng = random.new(1)

  // The number 0 leads a long way into a dead end.
  for _ in 0..50 * each(22..40) { expect grower.step(0) is none }
  var played: List<Char> = [grower.pick(0)]
  for _ in 0..60 { played.push(grower.next(edit rng)) }
  expect first_violation(played, avoid) is none and first_excess(played, counts) is none
}
