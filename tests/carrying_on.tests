import random
import unstutter { CarryOnError, Counted, Grower, SetupError, Violation, up_to }
import ./comparing { compare_in_rounds }
import ./helpers { letters, no_doubles, play }
import ./model { Note, Rule, Small, TailSize }

const moves: List<Counted<Text>> = [
  Counted { symbol: "jab", count: 2 },
  Counted { symbol: "hook", count: 1 },
  Counted { symbol: "duck", count: 1 },
]

fn carry_on(earlier: Str, under_way: Size) -> Grower<Text> {
  after: List<Text> = earlier.words().map(word => copy word)
  Grower<Text>.in_rounds(moves, [:repeat(up_to(1))], tail_size: 2, after, under_way)
}

test "the round under way is finished first" {
  var grower = carry_on("duck hook jab", 2)
  expect play(edit grower, 2, each(0..20)) == ["duck", "jab"]
}

test "after a whole round, or none of one, a new round begins" {
  var grower = carry_on("jab duck hook jab", each(0, 4))
  round = play(edit grower, 4, each(0..20))
  expect round.sorted() == ["duck", "hook", "jab", "jab"] and round[0] != "jab"
}

test "no symbol is in the round under way unless the caller says so" {
  var grower = Grower<Text>.in_rounds(moves, [], tail_size: 0, after: ["hook", "hook", "bow"])
  expect play(edit grower, 4, each(0..20)).sorted() == ["duck", "hook", "jab", "jab"]
}

test "the round under way has to be there, and to fit in one round" {
  expect carry_on("duck hook jab", 4) fails CarryOnError.too_few_symbols
  expect carry_on("", 1) fails CarryOnError.too_few_symbols
  expect carry_on("hook jab hook", 2).tail().is_empty()
  expect carry_on("hook jab hook", 3) fails CarryOnError.does_not_fit
  expect carry_on("bow jab", 1).tail().is_empty()
  expect carry_on("bow jab", 2) fails CarryOnError.does_not_fit

  // These keep the counts, but run into a second round.
  expect carry_on("jab duck jab hook jab", 5) fails CarryOnError.does_not_fit
}

test "a pattern in the earlier sequence is refused, even before the round under way" {
  expect carry_on("bow bow jab", each(1, 2, 4)) fails SetupError.invalid_start(Violation {
    pattern: 0,
    start: 0,
    end: 2,
  })
}

// Returns the error's message.
fn refusal(counts: [Counted<Char>], earlier: Str, under_way: Size) -> Text {
  after = earlier.char_list()
  _ = Grower<Char>.in_rounds(counts, no_doubles, tail_size: 2, after, under_way) catch error {
    return "{error}"
  }

  panic("it wasn't refused")
}

test "a fault in the counts is told first, then one in the start, and then one in the round" {
  counts = letters([0, 1])
  twice = counts + [Counted { symbol: 'b', count: 2 }]
  expect refusal(twice, "bb", 3) == "the symbol at index 2 is listed twice"
  expect refusal(counts, "bb", 3) == "the start has pattern 0 at index 0"
  expect refusal(counts, "b", 3) == "the round under way is longer than the sequence to continue"
  expect refusal(counts, "a", 1) == "the symbols of the round under way don't fit in one round"
}

test "it carries on as a bag would, or is refused if no bag could" (
  entries: List<(Note, Small)>,
  rules: List<Rule>,
  notes: List<Note>,
  tail_size: TailSize,
  seed: Int,
) {
  symbols = model.playable(entries)
  counts = model.as_counts(symbols)
  avoid = model.few_patterns(rules)
  start = model.without_violations(notes.first_items(12), avoid)
  round = model.bag_after([], counts) else panic("nothing was taken")
  for under_way in 0..=start.size {
    if under_way <= round.size
        and model.bag_after(start.last_items(under_way), counts) is not none {
      compare_in_rounds(symbols, avoid, tail_size, start, under_way, seed)
    } else {
      expect Grower<Note>.in_rounds(
        counts, avoid, tail_size, start, under_way,
      ) fails CarryOnError.does_not_fit
    }
  }
}
