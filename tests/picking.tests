import random
import unstutter { Grower, Pattern, PickError, Stuck, Weighted, evenly, up_to }
import ./comparing { advance_both, may_skip }
import ./helpers { letters, no_doubles }
import ./model { Note, PlainGrower, Rule, Small, TailSize }

// Takes a step for each number, none of which may release anything.
fn grown(take grower: Grower<Char>, numbers: [u64]) -> Grower<Char> {
  for number in numbers { expect grower.step(number) is none }
  grower
}

fn abcd(avoid: [Pattern<Char>] = [], tail_size: Size = 4, after: Str = "") -> Grower<Char> {
  Grower<Char>.new(evenly("abcd".char_list()), avoid, tail_size, after.char_list())
}

fn up_next(grower: Grower<Char>) -> Text { grower.tail().map(letter => "{letter}").join("") }

test "a pick releases its symbol, and the tail fills up before a step releases another" {
  var grower = grown(abcd(), [0, 1, 2, 3])
  expect up_next(grower) == "abcd"
  expect grower.pick(2) == 'c' and up_next(grower) == "abd"
  expect grower.step(0) is none and up_next(grower) == "abda"
  expect grower.step(1) == 'a' and up_next(grower) == "bdab"
}

test "a pick takes the symbol at its index, and not another like it" {
  var grower = grown(abcd(), [0, 1, 0, 2])
  expect up_next(grower) == "abac"
  expect grower.pick(2) == 'a' and up_next(grower) == "abc"
}

test "an index that the tail doesn't have is refused" {
  var grower = abcd()
  expect grower.pick(0) fails PickError.no_such_index

  grower = grown(grower, [0, 1, 2, 3])
  expect grower.pick(each(4, -1, Int.max_value(), Int.min_value())) fails PickError.no_such_index
  expect up_next(grower) == "abcd"
  expect grower.step(0) == 'a' and up_next(grower) == "bcda"
}

test "picks can follow one another, before the tail is full" {
  var grower = grown(abcd([:repeat(up_to(4))], tail_size: 10), [0, 1, 2])
  expect up_next(grower) == "abc"
  expect grower.pick(1) == 'b' and up_next(grower) == "ac"
  expect grower.pick(1) == 'c' and up_next(grower) == "a"
}

test "a picked symbol counts toward its round" {
  var grower = grown(Grower<Char>.in_rounds(letters([1, 1, 1, 1]), [], tail_size: 3), [0, 0, 0])
  expect up_next(grower) == "abc"
  expect grower.pick(2) == 'c' and up_next(grower) == "ab"
  expect grower.step(u64(each(0..12))) is none and up_next(grower) == "abd"
  expect grower.step(0) == 'a' and up_next(grower) == "bda"
}

test "once it's stuck, the tail can still be picked, and it stays stuck" {
  var grower = Grower<Char>.new(evenly("ab".char_list()), [:repeat(up_to(2))], tail_size: 3)
  grower = grown(grower, [0, 1, 0])
  var rng = random.new(each(0..4))
  expect grower.next(edit rng) fails Stuck {}
  expect up_next(grower) == "aba"

  expect List.filled_by(3, _ => grower.pick(0)) == "aba".char_list()
  expect grower.tail().is_empty()
  expect grower.pick(0) fails PickError.no_such_index
  expect grower.next(edit rng) fails Stuck {}
}

test "a pick is refused if it makes a pattern with what was released" {
  var grower = grown(abcd(no_doubles, after: "c"), [0, 1, 2])
  expect grower.pick(2) fails PickError.makes_pattern
  expect grower.pick(1) == 'b'
  expect grower.pick(1) == 'c' and up_next(grower) == "a"
}

test "a pick is refused if it makes a pattern with the front of the tail, or by leaving a gap" {
  var grower = grown(abcd(no_doubles, tail_size: 5), [0, 1, 2, 1, 0])
  expect up_next(grower) == "abcba"
  expect grower.pick(each(4, 2)) fails PickError.makes_pattern
  expect up_next(grower) == "abcba"
}

test "a pick from a later round is refused, unless each round that it passes ends with its like" {
  var grower = Grower<Char>.in_rounds(letters([1, 1]), [], tail_size: 6)
  grower = grown(grower, [0, 0, 1, 0, 1, 0])
  expect up_next(grower) == "abbaba"
  expect grower.pick(each(3, 4, 5)) fails PickError.breaks_counts
  expect grower.pick(2) == 'b' and up_next(grower) == "ababa"
}

test "a pick that would break both rules is refused for the pattern" {
  var grower = grown(Grower<Char>.in_rounds(letters([1, 1]), no_doubles, tail_size: 3), [0, 0, 0])
  expect up_next(grower) == "aba"
  expect grower.pick(2) fails PickError.makes_pattern
}

// Returns the error's message.
fn refusal(edit grower: Grower<Char>, index: Int) -> Text {
  _ = grower.pick(index) catch reason { return "{reason}" }
  panic("it wasn't refused")
}

test "a refusal says why, and only a pick that's accepted shortens the tail" {
  var grower = grown(Grower<Char>.in_rounds(letters([1, 1]), [], tail_size: 3), [0, 0, 0])
  expect up_next(grower) == "aba"
  expect refusal(edit grower, 3) == "the tail has no symbol at that index"
  expect refusal(edit grower, 2) == "playing that symbol now would take a round over its counts"
  expect grower.tail_length() == 3
  expect grower.pick(1) == 'b' and up_next(grower) == "aa" and grower.tail_length() == 2

  grower = grown(Grower<Char>.in_rounds(letters([1, 1]), no_doubles, tail_size: 3), [0, 0, 0])
  expect refusal(edit grower, 1) == "playing that symbol now would make a forbidden pattern"
}

test "what was ruled out before a pick may be played after it" {
  var grower = Grower<Char>.new(evenly("ab".char_list()), no_doubles, tail_size: 2)
  grower = grown(grower, [0, 1, 1])
  expect up_next(grower) == "ab"
  expect grower.pick(1) == 'b'
  expect grower.step(1) is none and up_next(grower) == "ab"
}

test "a pick is accepted even if it leads to getting stuck" {
  var grower = Grower<Char>.in_rounds(letters([2, 1, 1]), no_doubles, tail_size: 4)
  grower = grown(grower, [2, 2])
  expect grower.pick(0) == 'b' and grower.pick(0) == 'c'

  var rng = random.new(1)
  expect grower.next(edit rng) fails Stuck {}
  expect up_next(grower) == "a"
}

// Gives both growers the same steps and picks, and carries on when they're stuck. Returns the
// reasons for the picks that were refused. `until_longer` is as for `advance_both`.
fn check_picks(
  take grower: Grower<Note>,
  take plain: PlainGrower,
  until_longer: Bool,
  seed: Int,
) -> Set<PickError> {
  var rng = random.new(seed), refusals = Set<PickError>()
  for _ in 0..80 {
    expect grower.tail() == plain.tail
    if rng.below(4) == 0 {
      index = rng.below(plain.tail.size + 2) - 1
      expected = plain.pick(index) catch reason {
        expect grower.pick(index) fails reason
        refusals.add(reason)
        continue
      }

      expect grower.pick(index) == expected
    } else if advance_both(edit grower, edit plain, rng.next(), until_longer) == :parted {
      return refusals
    }
  }

  expect grower.tail() == plain.tail
  refusals
}

test "with weights, steps and picks do what they would to a plain grower" (
  entries: List<(Note, Small)>,
  rules: List<Rule>,
  notes: List<Note>,
  tail_size: TailSize,
  seed: Int,
) {
  symbols = model.playable(entries)
  avoid = model.few_patterns(rules)
  start = model.without_violations(notes.first_items(12), avoid)
  grower = Grower<Note>.new(symbols, avoid, tail_size, start)
  _ = check_picks(grower, PlainGrower.new(symbols, avoid, tail_size, start), false, seed)
}

fn check_picks_in_rounds(
  symbols: [Weighted<Note>],
  avoid: [Pattern<Note>],
  tail_size: Size,
  start: [Note],
  under_way: Size,
  seed: Int,
) -> Set<PickError> {
  grower = Grower<Note>.in_rounds(model.as_counts(symbols), avoid, tail_size, start, under_way)
  plain = PlainGrower.new(symbols, avoid, tail_size, start, rounds_start: start.size - under_way)
  check_picks(grower, plain, may_skip(symbols, avoid), seed)
}

test "with counts, steps and picks do what they would to a plain grower" (
  entries: List<(Note, Small)>,
  rules: List<Rule>,
  notes: List<Note>,
  tail_size: TailSize,
  seed: Int,
) {
  avoid = model.few_patterns(rules)
  start = model.without_violations(notes.first_items(12), avoid)
  _ = check_picks_in_rounds(model.playable(entries), avoid, tail_size, start, 0, seed)
}

// These searches often back up, so many picks come while the tail is being rewritten.
test "picks keep the rules where the tail is often rewritten, and spans several rounds" {
  symbols = model.playable([(:a, 1), (:b, 1), (:c, 1)])
  patterns: List<List<Pattern<Note>>> = [
    [:repeat(up_to(4))],
    [:repeat(unstutter.between(2, 4)), :phrase([:a, :b, :a])],
  ]

  avoid = patterns[each(0..2)]
  tail_size = each(4, 9)
  var refusals = Set<PickError>()
  for seed in 0..20 {
    refusals.add_all(check_picks_in_rounds(symbols, avoid, tail_size, [:b, :a], seed % 3, seed))
    grower = Grower<Note>.new(symbols, avoid, tail_size)
    _ = check_picks(grower, PlainGrower.new(symbols, avoid, tail_size, []), false, seed)
  }

  expect refusals == Set.of(PickError.all)
}

test "refused picks change nothing, even in the middle of a search" {
  symbols = model.playable([(:a, 2), (:b, 2), (:c, 2)])
  avoid: List<Pattern<Note>> = [:repeat(up_to(6))]
  var unasked = if each(false, true) {
    Grower<Note>.in_rounds(model.as_counts(symbols), avoid, tail_size: 10)
  } else {
    Grower<Note>.new(symbols, avoid, tail_size: 10)
  }

  var asked = copy unasked, rng = random.new(each(0..4))
  for _ in 0..300 {
    for index in -1..=10 {
      var trial = copy asked
      _ = trial.pick(index) catch _ { asked = trial }
    }

    number = rng.next()
    expected = unasked.step(number) catch _ {
      expect asked.step(number) fails Stuck {}
      continue
    }

    expect asked.step(number) == expected
    expect asked.tail() == unasked.tail()
  }
}
