import random
import unstutter { Counted, first_excess }
import ./helpers { letters }
import ./model { Note, Small }

test "it reports the first symbol that's one too many for its round" {
  cases: List<(Text, Size?)> = [
    ("abaaab", none),
    ("aa", none),
    ("", none),
    ("abaaaa", 5),
    ("abb", 2),
    ("abaz", 3),
    ("bbb", 1),
    ("c", 0),
  ]

  (sequence, expected) = cases[each(0..8)]
  expect first_excess(sequence.char_list(), letters([2, 1])) == expected
  expect first_excess(sequence.char_list(), letters([2, 1, 0])) == expected
}

test "it needs a count above 0, and one count for each symbol" {
  sequence = each("", "a").char_list()
  expect first_excess(sequence, []) fails :no_symbols
  expect first_excess(sequence, letters([0, 0])) fails :no_symbols
  expect first_excess(sequence, letters([1]) + letters([0])) fails :duplicate_symbol(1)
}

test "a round can be longer than a count can be" {
  expect first_excess("abcabc".char_list(), letters([u32.max_value(), 2, 1])) == 5
}

test "it agrees with taking each note from a bag" (
  entries: List<(Note, Small)>,
  ending: List<Note>,
  whole_rounds: Small,
  seed: Int,
) {
  counts = model.as_counts(model.playable(entries))
  var notes = List<Note>(), rng = random.new(seed)
  var round = model.bag_after([], counts) else panic("nothing was taken")
  for _ in 0..whole_rounds {
    rng.shuffle(edit round)
    notes.extend(round)
  }

  notes.extend(ending)
  indexes = List.filled_by(notes.size, at => at)
  expected = indexes.find_where(at => model.bag_after(notes[..at + 1], counts) is none)
  expect first_excess(notes, counts) == expected
}
