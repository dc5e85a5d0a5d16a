import unstutter { Pattern, Violation, between, find_violations, first_violation, up_to }
import ./model { Note, Rule }

// The stretches of a word that are instances of the pattern.
fn found_in(word: Str, pattern: Pattern<Char>) -> List<Text> {
  find_violations(word.char_list(), [pattern]).map(found => "{word[found.start..found.end]}")
}

test "a repeat is a block played twice in a row" {
  expect found_in("banana", :repeat(up_to(3))) == ["anan", "nana"]
  expect found_in("baabaa", :repeat(up_to(3))) == ["aa", "aa", "baabaa"]
  expect found_in("abcxabc", :repeat(up_to(3))).is_empty()
}

test "only the chosen block lengths count" {
  expect found_in("abcabc", :repeat(up_to(2))).is_empty()
  expect found_in("abcabc", :repeat(up_to(3))) == ["abcabc"]
  expect found_in("aabab", :repeat(between(2, 3))) == ["abab"]
}

test "a block can be allowed twice, but not three times" {
  expect found_in("aababa", :repeat_times(3, up_to(2))).is_empty()
  expect found_in("aaababab", :repeat_times(3, up_to(2))) == ["aaa", "ababab"]
}

test "a mirror reads the same both ways, with or without a middle symbol" {
  expect found_in("xabbay", :mirror(up_to(3))) == ["bb", "abba"]
  expect found_in("racecar", :mirror(up_to(2))) == ["cec", "aceca"]
  expect found_in("racecar", :mirror(between(3, 3))) == ["racecar"]
  expect found_in("abxyba", :mirror(up_to(3))).is_empty()
}

test "a rearrangement has the same symbols, as many times each, in any order" {
  expect found_in("abcbac", :rearrangement(up_to(3))) == ["abcbac"]
  expect found_in("abcabc", :rearrangement(up_to(3))) == ["abcabc"]
  expect found_in("abcbac", :rearrangement(up_to(2))).is_empty()
  expect found_in("aababb", :rearrangement(between(3, 3))).is_empty()
}

test "a phrase is found wherever it appears, and an empty one nowhere" {
  expect found_in("banana", :phrase("ana".char_list())) == ["ana", "ana"]
  expect found_in("banana", :phrase("anz".char_list())).is_empty()
  expect found_in("banana", :phrase([])).is_empty()
}

test "a violation says which pattern it breaks, and where" {
  drill: List<Text> = ["jab", "hook", "jab", "hook", "hook"]
  avoid: List<Pattern<Text>> = [:repeat(up_to(1)), :repeat(between(2, 2))]
  first = Violation { pattern: 1, start: 0, end: 4 }
  expect find_violations(drill, avoid) == [first, Violation { pattern: 0, start: 3, end: 5 }]
  expect first_violation(drill, avoid) == first
}

test "a pattern that's listed twice is reported for each index" {
  expect find_violations("baa".char_list(), [:repeat(up_to(1)), :repeat(up_to(1))])
    == [Violation { pattern: 0, start: 1, end: 3 }, Violation { pattern: 1, start: 1, end: 3 }]
}

test "empty input and the largest settings are fine" {
  huge = 1 << 56
  expect found_in("", :repeat(up_to(huge))).is_empty()
  expect found_in("abab", :repeat(up_to(huge))) == ["abab"]
  expect found_in("aaaa", :repeat_times(huge, between(huge, huge))).is_empty()
  expect found_in("aba", :mirror(up_to(huge))) == ["aba"]
  expect found_in("abab", :rearrangement(up_to(huge))) == ["abab"]
  expect first_violation([1, 1], []) is none
}

test "it finds what the model finds" (notes: List<Note>, rules: List<Rule>) {
  sequence = notes.first_items(30)
  avoid = model.few_patterns(rules, most: 4)
  expected = model.violations(sequence, avoid)
  expect find_violations(sequence, avoid) == expected
  expect first_violation(sequence, avoid) == expected.first()
}

test "it agrees with the model on every sequence of eight notes out of three" {
  blocks = each(up_to(4), between(2, 3))
  avoid: List<Pattern<Note>> = [
    :repeat(blocks),
    :repeat_times(3, blocks),
    :mirror(blocks),
    :rearrangement(blocks),
  ]
  for number in 0..3.pow(8) {
    notes = List.filled_by(8, place => Note.all[number / 3.pow(place) % 3])
    expect find_violations(notes, avoid) == model.violations(notes, avoid)
  }
}
