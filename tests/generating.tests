import random
import unstutter {
  Impossible, Pattern, SetupError, between, evenly, first_violation, generate, up_to,
}
import ./model { Note, Rule, Small }

// Returns the sequence that was asked for, or else the longest that there is.
fn best_effort(alphabet: [Note], avoid: [Pattern<Note>], size: Size, seed: Int) -> List<Note> {
  var rng = random.new(seed)
  generate(evenly(alphabet), avoid, size, edit rng) catch Impossible(failure) {
    expect failure.longest.size < size
    failure.longest
  }
}

type Length = Size where it <= 8

test "it gets as far as any sequence can" (
  extra: Small,
  rules: List<Rule>,
  size: Length,
  seed: Int,
) {
  alphabet = Note.all[..1 + extra]
  avoid = model.few_patterns(rules)
  notes = best_effort(alphabet, avoid, size, seed)
  expect model.violations(notes, avoid).is_empty() and notes.all(note => alphabet.has(note))
  expect notes.size == size or not model.can_continue([], notes.size + 1, alphabet, avoid)
}

// These lengths are known from combinatorics on words, so they don't depend on the model.
test "it finds the known limits" {
  seed = each(0..4)
  expect best_effort([:a, :b], [:repeat(up_to(50))], 100, seed).size == 3
  expect best_effort([:a, :b], [:repeat(between(2, 50))], 100, seed).size == 18
  expect best_effort([:a, :b, :c], [:rearrangement(up_to(50))], 100, seed).size == 7
}

test "it keeps going where there's known to be no limit" {
  cases: List<(Size, Pattern<Note>)> = [
    (2, :repeat_times(3, up_to(50))),
    (3, :repeat(up_to(50))),
    (4, :rearrangement(up_to(50))),
  ]

  (symbols, pattern) = cases[each(0..3)]
  notes = best_effort(Note.all[..symbols], [pattern], 60, seed: 1)
  expect notes.size == 60 and first_violation(notes, [pattern]) is none
}

test "it says what's wrong with the symbols, even if none is asked for" {
  var rng = random.new(1)
  size = each(0, 4)
  expect generate<Int>([], [], size, edit rng) fails SetupError.no_symbols
  expect generate(evenly([7, 8, 7]), [], size, edit rng) fails SetupError.duplicate_symbol(2)
}
