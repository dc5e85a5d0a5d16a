import random
import unstutter {
  Counted, Grower, Impossible, Pattern, SetupError, Stuck, Weighted, generate_in_rounds, up_to,
}
import ./comparing { compare_in_rounds }
import ./helpers { deal, letters, no_doubles }
import ./model { Note, Rule, Small, TailSize }

test "three jabs, two hooks and a duck make one of four drills" {
  counts: List<Counted<Text>> = [
    Counted { symbol: "jab", count: 3 },
    Counted { symbol: "hook", count: 2 },
    Counted { symbol: "duck", count: 1 },
  ]

  var drills = Set<Text>()
  for seed in 0..200 {
    var rng = random.new(seed)
    drills.add(generate_in_rounds(counts, [:repeat(up_to(3))], 6, edit rng).join(" "))
  }

  expect drills.keys().sorted() == [
    "hook jab duck jab hook jab",
    "jab hook duck jab hook jab",
    "jab hook jab duck hook jab",
    "jab hook jab duck jab hook",
  ]
}

test "a length may end partway through a round, even one that can't be finished" {
  seed = each(0..20)
  expect deal([2, 1], no_doubles, 0, seed).is_empty()
  expect deal([2, 1], no_doubles, 3, seed) == "aba".char_list()
  expect deal([2, 1], no_doubles, 4, seed) == "abab".char_list()
  expect deal([2, 1], no_doubles, 6, seed) fails Impossible { longest: ['a', 'b', 'a', 'b', 'a'] }
}

test "a rewrite reaches back into the round before" {
  avoid: List<Pattern<Char>> = [:phrase("bb".char_list()), :phrase("bab".char_list())]
  var grower = Grower<Char>.in_rounds(letters([1, 1]), avoid, tail_size: 3)
  var rng = random.new(each(0..20))
  if each(false, true) {
    for _ in 0..3 { expect grower.step(0) is none }
    expect grower.tail() == "aba".char_list()
  }

  expect grower.next(edit rng) == 'b'
  expect grower.next(edit rng) == 'a'
  expect grower.next(edit rng) fails Stuck {}
  expect grower.tail() == "aba".char_list()
}

test "with nothing to avoid, it's a fair shuffle" {
  var orders = Map<List<Char>, Int>()
  for seed in 0..12_000 { orders.increment(deal([2, 1, 1], [], 4, seed)) }
  expect orders.size == 12
  expect orders.all((order, times) => order.sorted() == "aabc".char_list() and 900 < times < 1100)
}

test "counts are refused as weights are" {
  twice = letters([1]) + letters([0])
  expect Grower<Char>.in_rounds(letters([0, 0]), [], 4) fails SetupError.no_symbols
  expect Grower<Char>.in_rounds(twice, [], 4) fails SetupError.duplicate_symbol(1)

  var rng = random.new(1)
  size = each(0, 4)
  expect generate_in_rounds<Char>([], [], size, edit rng) fails SetupError.no_symbols
  expect generate_in_rounds(twice, [], size, edit rng) fails SetupError.duplicate_symbol(1)
}

test "every number draws what it would from a bag of what the round has left" (
  entries: List<(Note, Small)>,
  rules: List<Rule>,
  notes: List<Note>,
  tail_size: TailSize,
  seed: Int,
) {
  avoid = model.few_patterns(rules)
  start = model.without_violations(notes.first_items(12), avoid)
  compare_in_rounds(model.playable(entries), avoid, tail_size, start, 0, seed)
}

test "after a stall, it's still stuck exactly when the plain grower is" {
  symbols: List<Weighted<Note>> = [
    Weighted { symbol: :a, weight: each(12, 15) },
    Weighted { symbol: :b, weight: 6 },
  ]
  compare_in_rounds(symbols, [:repeat_times(3, up_to(1))], tail_size: 21, [], 0, seed: each(0..3))
}
