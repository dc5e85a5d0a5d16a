// What the errors say, which has to be true whether the caller gave weights or counts.
import random
import unstutter {
  Grower, Impossible, SetupError, Weighted, first_excess, generate, generate_in_rounds,
}
import ./helpers { deal, letters, no_doubles }
import ./model { Note, Rule, Small, TailSize }

test "a length that only the counts rule out is blamed on them too" {
  _ = deal([2, 1], no_doubles, 6, seed: 1) catch Impossible(failure) {
    expect failure.longest == "ababa".char_list()
    expect "{failure}".contains("count")
    return
  }

  panic("it didn't fail")
}

test "counts that are all 0 are called counts, by each call that takes them" {
  zeros = letters([0, 0])
  var rng = random.new(1), messages = List<Text>()
  _ = generate_in_rounds(zeros, [], 4, edit rng) catch SetupError(e) { messages.push("{e}") }
  _ = Grower<Char>.in_rounds(zeros, [], 4) catch SetupError(e) { messages.push("{e}") }
  _ = first_excess(['a'], zeros) catch e { messages.push("{e}") }
  expect messages.count(message => message.contains("count")) == 3
}

test "a refusal names each thing that the caller could change to get past it" (
  amounts: [Small; 3],
  rules: List<Rule>,
  size: TailSize,
  is_counted: Bool,
) {
  symbols = List.filled_by(3, at => Weighted { symbol: Note.all[at], weight: u32(amounts[at]) })
  alphabet = symbols.filter(entry => entry.weight > 0).map(entry => entry.symbol)
  avoid = model.few_patterns(rules)
  var rng = random.new(1)
  _ = (if is_counted {
    generate_in_rounds(model.as_counts(symbols), avoid, size, edit rng)
  } else {
    generate(symbols, avoid, size, edit rng)
  }) catch error {
    match error {
      SetupError(reason) => expect "{reason}".contains(if is_counted { "count" } else { "weight" })
      Impossible(failure) => {
        expect "{failure}".contains("pattern")
        if model.can_continue([], failure.longest.size + 1, alphabet, avoid) {
          expect "{failure}".contains("count")
        }
      }
    }
  }
}
