// One symbol with much of the round, where a search that didn't look ahead would never finish.
import random
import unstutter { Grower, Impossible, Pattern, Weighted, first_violation, up_to }
import ./comparing { compare_in_rounds }
import ./helpers { deal, letters, no_doubles }
import ./model { Note, Small }

fn longest(counts: [u32], avoid: [Pattern<Char>], size: Size, seed: Int) -> List<Char> {
  deal(counts, avoid, size, seed) catch Impossible(failure) { failure.longest }
}

fn tally(round: [Char], symbols: Size) -> List<u32> {
  List.filled_by(symbols, at => u32(round.count(letter => letter == Char(u8('a' + at)))))
}

test "a crowded round is found, or else the longest start of one" {
  cases: List<(List<u32>, Size, Size)> = [
    ([24, 12, 8, 6, 5, 5], 60, 60),
    ([500, 200, 150, 100, 50], 1000, 1000),
    ([501, 200, 150, 100, 49], 1000, 999),
  ]

  (counts, size, expected) = cases[each(0..3)]
  round = longest(counts, no_doubles, size, seed: each(0..3))
  expect round.size == expected and first_violation(round, no_doubles) is none
  expect tally(round, counts.size)[1..] == counts[1..]
}

test "a tail as long as a round keeps crowded rounds coming" {
  cases: List<List<u32>> = [[24, 12, 8, 6, 5, 5], [30, 12, 8, 5, 5]]
  counts = cases[each(0..2)]
  var grower = Grower<Char>.in_rounds(letters(counts), no_doubles, tail_size: 60)
  var rng = random.new(each(0..3))
  played = List.filled_by(6000, _ => grower.next(edit rng))
  expect first_violation(played, no_doubles) is none
  expect played.chunks(60).all(round => tally(round, counts.size) == counts)
}

type Count = u32 where it <= 12

test "with a round's tail, only a symbol with over half of the round gets it stuck" (
  counts: [Count; 4],
  seed: Int,
) {
  listed = List.filled_by(4, at => u32(counts[at] + u32(Int(at == 0))))
  size = listed.sum(count => Int(count))
  var grower = Grower<Char>.in_rounds(letters(listed), no_doubles, tail_size: size)
  var rng = random.new(seed), released = 0
  while released < 5 * size {
    _ = grower.next(edit rng) catch _ { break }
    released += 1
  }

  expect (released == 5 * size) == listed.all(count => 2 * count <= size)
}

test "a round that has to begin and end with one symbol can't be followed by a whole one" {
  expect longest([51, 20, 15, 10, 5], no_doubles, 500, seed: each(0..3)).size == 101 + 100
}

test "it's as quick however the doubles are forbidden" {
  patterns: List<Pattern<Char>> = [
    :repeat_times(2, up_to(1)),
    :rearrangement(up_to(1)),
    :phrase(['b', 'b']),
  ]

  expect deal([20, 50, 15, 10, 5], [patterns[each(0..3)]], 100, seed: 1).size == 100
}

test "a symbol that may be doubled is never too crowded" {
  expect deal([90, 10], [:phrase(['b', 'b'])], 100, seed: each(0..3)).size == 100
}

test "looking ahead skips only dead ends" (weights: [Small; 3], seed: Int) {
  symbols: List<Weighted<Note>> = [
    Weighted { symbol: :a, weight: u32(weights[0]) },
    Weighted { symbol: :b, weight: u32(weights[1] + 1) },
    Weighted { symbol: :c, weight: u32(weights[2] / 2) },
  ]

  patterns: List<Pattern<Note>> = [:repeat(up_to(1)), :phrase([:b, :b])]
  for tail_size in [0, 1, 2, 5, 14] {
    for avoid in patterns {
      compare_in_rounds(symbols, [avoid], tail_size, [], 0, seed)
      compare_in_rounds(symbols, [avoid], tail_size, [:b], 0, seed)
      compare_in_rounds(symbols, [avoid], tail_size, [:b], 1, seed)
    }
  }
}
