import random
import unstutter { Grower, Pattern, Weighted, up_to }
import ./comparing { compare_by_weight }
import ./model { Note, PlainGrower, Rule, TailSize }

// The numbers from 0 try a first, then b and so on, skipping those that are ruled out.
const symbols: List<Weighted<Note>> = [
  Weighted { symbol: :a, weight: 5 },
  Weighted { symbol: :b, weight: 3 },
  Weighted { symbol: :c, weight: 2 },
  Weighted { symbol: :d, weight: 1 },
]

// Tries each number below `numbers` as the next step, and counts the notes that get to end the
// sequence.
fn wins(grower: Grower<Note>, numbers: Size) -> List<Int> {
  var endings = List<Note>()
  for number in 0..numbers {
    var trial = copy grower
    released = trial.step(u64(number))
    if released is some(note) { endings.push(trial.tail().last() else note) }
  }

  model.tally(endings)
}

test "those that are left share the odds of a symbol that's ruled out, but only in that place" {
  var grower = Grower<Note>.new(symbols, [:phrase([:b, :b])], tail_size: 0, after: [:b])
  expect grower.step(5) is none
  expect wins(grower, 8) == [5, 0, 2, 1]

  expect grower.step(0) == :a
  expect wins(grower, 11) == [5, 3, 2, 1]
}

test "a tail is regrown at the same odds, without what led nowhere" {
  avoid = Note.all.map(note => Pattern<Note>.phrase([:a, note]))
  var grower = Grower<Note>.new(symbols, avoid, tail_size: 1)

  // It plays a, finds that none of the four can follow, and erases it.
  for _ in 0..6 { expect grower.step(0) is none }
  expect grower.tail() == [:a]

  var replacements = List<Note>()
  for number in 0..6 {
    var trial = copy grower
    expect trial.step(u64(number)) is none

    // What couldn't follow a is back in the draw.
    expect wins(trial, 11) == [5, 3, 2, 1]
    replacements.push(trial.step(0) else panic("a can follow any replacement"))
  }

  expect model.tally(replacements) == [0, 3, 2, 1]
}

test "large weights keep their exact odds" {
  most = u32.max_value()
  heavy: List<Weighted<Note>> = [
    Weighted { symbol: :a, weight: most },
    Weighted { symbol: :b, weight: 70_000 },
    Weighted { symbol: :c, weight: 1 },
  ]

  var grower = Grower<Note>.new(heavy, [], tail_size: 0)
  offsets: List<Int> = [-1, 0, 69_999, 70_000, 70_001]
  drawn = offsets.map(offset => grower.step(u64(Int(most) + offset)))
  expect drawn == [:a, :b, :b, :c, :a]
}

test "after each note, the others follow in proportion to their weights" {
  var grower = Grower<Note>.new(symbols, [:repeat(up_to(1))], tail_size: each(0, 4))
  var rng = random.new(1)
  played = List.filled_by(40_000, _ => grower.next(edit rng))
  for first in symbols {
    var followers = List<Note>()
    for at in 1..played.size {
      if played[at - 1] == first.symbol { followers.push(played[at]) }
    }

    for second in symbols {
      if second == first { continue }
      share = F64(followers.count(note => note == second.symbol)) / F64(followers.size)
      expect (share - F64(second.weight) / F64(11 - first.weight)).abs() < 0.02
    }
  }
}

test "every number draws what it would from a bag of the notes that are left" (
  entries: List<(Note, model.Small)>,
  rules: List<Rule>,
  notes: List<Note>,
  tail_size: TailSize,
  seed: Int,
) {
  avoid = model.few_patterns(rules)
  start = model.without_violations(notes.first_items(12), avoid)
  _ = compare_by_weight(model.playable(entries), avoid, tail_size, start, seed)
}

test "the odds stay exact where the tail is often rewritten" {
  avoid: List<Pattern<Note>> = [:repeat(up_to(8)), :phrase([:a, :b, :a])]
  tail_size = each(2, 6)
  var rewritten = 0
  for seed in 0..20 {
    if compare_by_weight(symbols[..3], avoid, tail_size, [], seed) { rewritten += 1 }
  }

  expect rewritten >= 10
}

fn peek(take rng: random.Rng) -> u64 { rng.next() }

test "next and generate take one number for each step" (seed: Int) {
  avoid: List<Pattern<Note>> = [:rearrangement(up_to(8))]
  var plain = PlainGrower.new(symbols, avoid, tail_size: 12, start: [])
  var numbers = random.new(seed), rng = random.new(seed)
  while plain.tail.size < 12 { _ = plain.step(numbers.next()) }
  expect unstutter.generate(symbols, avoid, 12, edit rng) == plain.tail
  expect peek(rng) == peek(numbers)

  var grower = Grower<Note>.new(symbols, avoid, tail_size: 12)
  rng = random.new(seed)
  while plain.released.is_empty() { _ = plain.step(numbers.next()) }
  expect grower.next(edit rng) == plain.released[0]
  expect peek(rng) == peek(numbers)
}
