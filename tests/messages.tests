// What the errors say, which has to be true whether the caller gave weights or counts.
import random
import unstutter { Grower, Impossible, SetupError, first_excess, generate_in_rounds }
import ./excess { letters }
import ./rounds { deal, no_doubles }

test "a length that only the counts rule out is blamed on them too" {
  _ = deal([2, 1], no_doubles, 6, seed: 1) catch Impossible(failure) {
    expect failure.longest == "ababa".char_list()
    expect "{failure}".contains("count")
    return
  }

  panic("it didn't fail")
}

test "counts that are all 0 are called counts, by each call that takes them" {
  zeros = letters([0, 0])
  var rng = random.new(1), messages = List<Text>()
  _ = generate_in_rounds(zeros, [], 4, edit rng) catch SetupError(e) { messages.push("{e}") }
  _ = Grower<Char>.in_rounds(zeros, [], 4) catch SetupError(e) { messages.push("{e}") }
  _ = first_excess(['a'], zeros) catch e { messages.push("{e}") }
  expect messages.count(message => message.contains("count")) == 3
}
