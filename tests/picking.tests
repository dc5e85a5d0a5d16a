import random
import unstutter { Grower, Pattern, PickError, Stuck, evenly, up_to }
import ./excess { letters }
import ./rounds { no_doubles }

// Takes a step for each number, none of which may release anything.
fn grown(take grower: Grower<Char>, numbers: [u64]) -> Grower<Char> {
  for number in numbers { expect grower.step(number) is none }
  grower
}

fn abcd(avoid: [Pattern<Char>] = [], tail_size: Size = 4, after: Str = "") -> Grower<Char> {
  Grower<Char>.new(evenly("abcd".char_list()), avoid, tail_size, after.char_list())
}

fn up_next(grower: Grower<Char>) -> Text { grower.tail().map(letter => "{letter}").join("") }

test "a pick releases its symbol, and the tail fills up before a step releases another" {
  var grower = grown(abcd(), [0, 1, 2, 3])
  expect up_next(grower) == "abcd"
  expect grower.pick(2) == 'c' and up_next(grower) == "abd"
  expect grower.step(0) is none and up_next(grower) == "abda"
  expect grower.step(1) == 'a' and up_next(grower) == "bdab"
}

test "a pick takes the symbol at its index, and not another like it" {
  var grower = grown(abcd(), [0, 1, 0, 2])
  expect up_next(grower) == "abac"
  expect grower.pick(2) == 'a' and up_next(grower) == "abc"
}

test "an index that the tail doesn't have is refused" {
  var grower = abcd()
  expect grower.pick(0) fails PickError.no_such_index

  grower = grown(grower, [0, 1, 2, 3])
  expect grower.pick(each(4, -1, Int.max_value(), Int.min_value())) fails PickError.no_such_index
  expect up_next(grower) == "abcd"
  expect grower.step(0) == 'a' and up_next(grower) == "bcda"
}

test "picks can follow one another, before the tail is full" {
  var grower = grown(abcd([:repeat(up_to(4))], tail_size: 10), [0, 1, 2])
  expect up_next(grower) == "abc"
  expect grower.pick(1) == 'b' and up_next(grower) == "ac"
  expect grower.pick(1) == 'c' and up_next(grower) == "a"
}

test "a picked symbol counts toward its round" {
  var grower = grown(Grower<Char>.in_rounds(letters([1, 1, 1, 1]), [], tail_size: 3), [0, 0, 0])
  expect up_next(grower) == "abc"
  expect grower.pick(2) == 'c' and up_next(grower) == "ab"
  expect grower.step(u64(each(0..12))) is none and up_next(grower) == "abd"
  expect grower.step(0) == 'a' and up_next(grower) == "bda"
}

test "once it's stuck, the tail can still be picked, and it stays stuck" {
  var grower = Grower<Char>.new(evenly("ab".char_list()), [:repeat(up_to(2))], tail_size: 3)
  grower = grown(grower, [0, 1, 0])
  var rng = random.new(each(0..4))
  expect grower.next(edit rng) fails Stuck {}
  expect up_next(grower) == "aba"

  expect List.filled_by(3, _ => grower.pick(0)) == "aba".char_list()
  expect grower.tail().is_empty()
  expect grower.pick(0) fails PickError.no_such_index
  expect grower.next(edit rng) fails Stuck {}
}

test "a pick is refused if it makes a pattern with what was released" {
  var grower = grown(abcd(no_doubles, after: "c"), [0, 1, 2])
  expect grower.pick(2) fails PickError.makes_pattern
  expect grower.pick(1) == 'b'
  expect grower.pick(1) == 'c' and up_next(grower) == "a"
}

test "a pick is refused if it makes a pattern with the front of the tail, or by leaving a gap" {
  var grower = grown(abcd(no_doubles, tail_size: 5), [0, 1, 2, 1, 0])
  expect up_next(grower) == "abcba"
  expect grower.pick(each(4, 2)) fails PickError.makes_pattern
  expect up_next(grower) == "abcba"
}

test "a pick from a later round is refused, unless each round that it passes ends with its like" {
  var grower = Grower<Char>.in_rounds(letters([1, 1]), [], tail_size: 6)
  grower = grown(grower, [0, 0, 1, 0, 1, 0])
  expect up_next(grower) == "abbaba"
  expect grower.pick(each(3, 4, 5)) fails PickError.breaks_counts
  expect grower.pick(2) == 'b' and up_next(grower) == "ababa"
}

test "a pick that would break both rules is refused for the pattern" {
  var grower = grown(Grower<Char>.in_rounds(letters([1, 1]), no_doubles, tail_size: 3), [0, 0, 0])
  expect up_next(grower) == "aba"
  expect grower.pick(2) fails PickError.makes_pattern
}

test "what was ruled out before a pick may be played after it" {
  var grower = Grower<Char>.new(evenly("ab".char_list()), no_doubles, tail_size: 2)
  grower = grown(grower, [0, 1, 1])
  expect up_next(grower) == "ab"
  expect grower.pick(1) == 'b'
  expect grower.step(1) is none and up_next(grower) == "ab"
}

test "a pick is accepted even if it leads to getting stuck" {
  var grower = Grower<Char>.in_rounds(letters([2, 1, 1]), no_doubles, tail_size: 4)
  grower = grown(grower, [2, 2])
  expect grower.pick(0) == 'b' and grower.pick(0) == 'c'

  var rng = random.new(1)
  expect grower.next(edit rng) fails Stuck {}
  expect up_next(grower) == "a"
}
