import random
import unstutter { Grower, Pattern, Stuck, Weighted, between, evenly, first_violation, up_to }
import ./helpers { play }
import ./model { Note, Rule, Small, TailSize }

test "three symbols go on without a repeat, and a seed decides how" {
  avoid: List<Pattern<Char>> = [:repeat(up_to(20))]
  var first = Grower<Char>.new(evenly("abc".char_list()), avoid, tail_size: 40)
  var same = copy first, other = copy first
  played = play(edit first, 2000, seed: 1)
  expect first_violation(played + first.tail(), avoid) is none
  expect play(edit same, 2000, seed: 1) == played
  expect play(edit other, 2000, seed: 2) != played
}

test "two symbols get stuck after three, and keep them" {
  var grower = Grower<Char>.new(evenly("ab".char_list()), [:repeat(up_to(2))], tail_size: 2)
  var rng = random.new(each(0..8))
  first = grower.next(edit rng)
  second: Char = if first == 'a' { 'b' } else { 'a' }
  for _ in 0..2 {
    expect grower.next(edit rng) fails Stuck {}
    expect grower.tail() == [second, first]
  }
}

test "with nothing to avoid, symbols are played in proportion to their weights" {
  symbols: List<Weighted<Char>> = [
    Weighted { symbol: 'a', weight: 3 },
    Weighted { symbol: 'b', weight: 0 },
    Weighted { symbol: 'c', weight: 1 },
  ]

  var grower = Grower<Char>.new(symbols, [], tail_size: 4)
  played = play(edit grower, 10_000, seed: 1)
  expect 7350 < played.count(symbol => symbol == 'a') < 7650
  expect not played.has('b')
}

test "a very rare symbol is found at once when nothing else fits" {
  symbols: List<Weighted<Char>> = [
    Weighted { symbol: 'a', weight: u32.max_value() },
    Weighted { symbol: 'b', weight: 1 },
  ]

  var grower = Grower<Char>.new(symbols, [:repeat(up_to(1))], tail_size: 0)
  expect grower.step(0) == 'a'
  expect grower.step(0) is none
  expect grower.step(0) == 'b'
}

test "the largest settings are fine" {
  huge = 1 << 56
  avoid: List<Pattern<Char>> = [:repeat_times(huge, up_to(huge)), :mirror(between(2, huge))]
  var grower = Grower<Char>.new(evenly("abc".char_list()), avoid, tail_size: huge)
  while grower.tail().size < 50 { expect grower.step(u64.max_value()) is none }
  expect first_violation(grower.tail(), avoid) is none
}

test "it needs a symbol to play, and one weight for each" {
  expect Grower<Int>.new([], [], 4) fails :no_symbols
  expect Grower<Int>.new([Weighted { symbol: 7, weight: 0 }], [], 4) fails :no_symbols
  expect Grower<Int>.new(evenly([7, 8, 7]), [], 4) fails :duplicate_symbol(2)
}

test "a continuation doesn't make a pattern with what came before" {
  abc = evenly("abc".char_list())
  avoid: List<Pattern<Char>> = [
    :repeat(up_to(4)),
    :phrase("xa".char_list()),
    :phrase("xb".char_list()),
  ]
  var rng = random.new(each(0..8))

  var forced = Grower<Char>.new(abc, avoid, tail_size: 5, after: "abx".char_list())
  expect forced.next(edit rng) == 'c'
  expect not play(edit forced, 50, seed: 1).has('x')

  // A long tail doesn't help, since none of this can be revised.
  var dead_end = Grower<Char>.new(abc, avoid, tail_size: 20, after: "abacaba".char_list())
  expect dead_end.next(edit rng) fails Stuck {}
  expect dead_end.tail().is_empty()
}

test "a sequence that already has a pattern can't be continued" {
  expect Grower<Int>.new(evenly([1, 2, 3]), [:repeat(up_to(2))], 4, after: [
    3, 1, 2, 1, 2,
  ]) fails :invalid_start(unstutter.Violation { pattern: 0, start: 1, end: 5 })
}

// Grows a sequence, and holds each step against the model. Returns whether it got stuck.
fn check_growth(
  symbols: [Weighted<Note>],
  avoid: [Pattern<Note>],
  tail_size: Size,
  seed: Int,
  start: [Note] = [],
) -> Bool {
  alphabet = symbols.filter(entry => entry.weight > 0).map(entry => entry.symbol)
  var grower = Grower<Note>.new(symbols, avoid, tail_size, after: start)
  var rng = random.new(seed), released = copy start, idle_steps = 0
  while released.size < start.size + 24 {
    before = released + grower.tail()
    outcome = grower.step(rng.next()) catch _ {
      expect released + grower.tail() == before
      expect not model.can_continue(released, grower.tail().size + 1, alphabet, avoid)
      return true
    }

    if outcome is some(note) { released.push(note) }
    after = released + grower.tail()
    expect grower.tail().size == min(after.size - start.size, tail_size)
    if after == before {
      // It tries and erases each way of rewriting the tail at most once.
      idle_steps += 1
      expect idle_steps <= 2 * (alphabet.size + 1).pow(tail_size + 1)
      continue
    }

    idle_steps = 0
    expect after.size == before.size + 1
    expect after[start.size..].all(note => alphabet.has(note))
    expect model.violations(after, avoid).is_empty()
  }

  false
}

test "every step keeps the rules" (
  weights: [Small; 4],
  rules: List<Rule>,
  tail_size: TailSize,
  seed: Int,
) {
  symbols = Note.all.map(note => Weighted { symbol: note, weight: u32(weights[Int(note)]) })
  avoid = model.few_patterns(rules)
  if weights.all(weight => weight == 0) {
    expect Grower<Note>.new(symbols, avoid, tail_size) fails :no_symbols
  } else {
    _ = check_growth(symbols, avoid, tail_size, seed)
  }
}

test "the rules hold where a short tail is sometimes enough and sometimes isn't" {
  tail_size = each(0..4)
  var stuck = 0
  for seed in 0..40 {
    avoid: List<Pattern<Note>> = [:repeat(up_to(8)), :phrase([:a, :b, :a])]
    if check_growth(evenly(Note.all[..3]), avoid, tail_size, seed) { stuck += 1 }
  }

  if tail_size < 2 { expect 0 < stuck < 40 } else { expect stuck == 0 }
}

// The start may have notes that are listed with no weight, or that aren't listed at all.
test "every step keeps the rules after any start" (
  entries: List<(Note, Small)>,
  rules: List<Rule>,
  notes: [Note; 40],
  length: StartLength,
  tail_size: TailSize,
  seed: Int,
) {
  avoid = model.few_patterns(rules)
  start = model.without_violations(notes[..length], avoid)
  _ = check_growth(model.playable(entries), avoid, tail_size, seed, start)
}

type StartLength = Size where it <= 40

test "a start is refused exactly when it has a violation, however early" (
  entries: List<(Note, Small)>,
  rules: List<Rule>,
  notes: List<Note>,
) {
  symbols = model.playable(entries)
  avoid = model.few_patterns(rules)
  start = notes.first_items(40)
  if model.violations(start, avoid).first() is some(first) {
    expect Grower<Note>.new(symbols, avoid, 2, after: start) fails :invalid_start(first)
  } else {
    expect Grower<Note>.new(symbols, avoid, 2, after: start).tail().is_empty()
  }
}

// No pattern here spans more than 9 notes, so most of each start is forgotten as it goes on.
test "every step keeps the rules after a start that's longer than any pattern" {
  patterns: List<Pattern<Note>> = [
    :repeat(up_to(4)),
    :repeat_times(3, up_to(3)),
    :mirror(between(2, 4)),
    :rearrangement(between(2, 4)),
    :phrase([:a, :b, :a]),
  ]

  avoid = [patterns[each(0..5)]]
  length = each(10, 19, 40)
  var rng = random.new(length)
  notes = List.filled_by(2 * length, _ => Note.all[rng.below(4)])
  start = model.without_violations(notes, avoid)[..length]
  _ = check_growth(evenly(Note.all[..3]), avoid, tail_size: each(0, 3), seed: length, start)
}

test "a pattern is noticed from its full span away, however long the start is" {
  cases: List<(Pattern<Int>, List<Int>)> = [
    (:repeat(between(3, 3)), [1, 2, 3, 1, 2, 3]),
    (:repeat_times(3, between(3, 3)), [1, 2, 3, 1, 2, 3, 1, 2, 3]),
    (:mirror(between(3, 3)), [3, 2, 1, 4, 1, 2, 3]),
    (:rearrangement(between(3, 3)), [1, 3, 2, 2, 1, 3]),
    (:phrase([4, 1, 2, 3]), [4, 1, 2, 3]),
  ]

  // The start stops two short of the instance. The lead-in is forgotten, and the 3 that would
  // complete the instance still has to be refused.
  (pattern, instance) = cases[each(0..5)]
  start = List.filled_by(each(0, 1, 7, 20, 1000), at => 100 + at) + instance[..instance.size - 2]
  next_to_last = instance[instance.size - 2]
  var grower = Grower<Int>.new(evenly([next_to_last, 3]), [pattern], tail_size: 0, after: start)
  expect grower.step(0) == next_to_last
  expect grower.step(1) is none
  expect grower.step(0) == next_to_last
}
