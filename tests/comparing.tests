// Runs a real Grower beside the plain one in model.tests, and expects them to agree.
import random
import unstutter { Grower, Pattern, Stuck, Weighted }
import ./model { Note, PlainGrower }

// Gives both growers the same numbers. Returns whether a tail was rewritten along the way.
pub fn compare_by_weight(
  entries: [Weighted<Note>],
  avoid: [Pattern<Note>],
  tail_size: Size,
  start: [Note],
  seed: Int,
) -> Bool {
  var grower = Grower<Note>.new(entries, avoid, tail_size, after: start)
  var plain = PlainGrower.new(entries, avoid, tail_size, start)
  var rng = random.new(seed), was_rewritten = false
  while plain.released.size < start.size + 16 {
    number = rng.next()
    before = plain.released + plain.tail
    expected = plain.step(number) catch _ {
      expect grower.step(number) fails Stuck {}
      break
    }

    expect grower.step(number) == expected
    expect grower.tail() == plain.tail
    if not (plain.released + plain.tail).starts_with(before) { was_rewritten = true }
  }

  was_rewritten
}

// Gives both growers the same numbers. Where the real one may skip, both keep one number until the
// sequence grows.
pub fn compare_in_rounds(
  symbols: [Weighted<Note>],
  avoid: [Pattern<Note>],
  tail_size: Size,
  start: [Note],
  under_way: Size,
  seed: Int,
) {
  var grower = Grower<Note>.in_rounds(model.as_counts(symbols), avoid, tail_size, start, under_way)
  var plain =
    PlainGrower.new(symbols, avoid, tail_size, start, rounds_start: start.size - under_way)
  until_longer = may_skip(symbols, avoid)
  var rng = random.new(seed)
  while plain.released.size < start.size + 16 {
    if advance_both(edit grower, edit plain, rng.next(), until_longer) != :alike { break }
  }
}

// Where a double is forbidden, the real grower may skip a dead end that the plain one searches.
pub fn may_skip(symbols: [Weighted<Note>], avoid: [Pattern<Note>]) -> Bool {
  symbols.any(entry => not model.violations([entry.symbol, entry.symbol], avoid).is_empty())
}

pub type Outcome = alike | both_stuck | parted

// Gives both growers the number, for one step or until the sequence grows, and they have to agree.
// After a stall they may find different ways on, but either both find one or neither does.
pub fn advance_both(
  edit grower: Grower<Note>,
  edit plain: PlainGrower,
  number: u64,
  until_longer: Bool,
) -> Outcome {
  expected = plain.advance(number, until_longer) catch _ {
    expect advance(edit grower, number, until_longer or plain.has_stalled) fails Stuck {}
    expect grower.tail() == plain.tail
    return :both_stuck
  }

  released = advance(edit grower, number, until_longer or plain.has_stalled) catch _ {
    // The real one may see a conflict at once, which the plain one has to search for.
    expect plain.has_conflict() and expected is none and grower.tail() == plain.tail
    expect plain.advance(number, until_longer: true) fails model.NoWayOn {}
    return :both_stuck
  }

  if plain.has_stalled {
    expect (released is none) == (expected is none) and grower.tail_length() == plain.tail.size
    return :parted
  }

  expect released == expected and grower.tail() == plain.tail
  :alike
}

fn advance(edit grower: Grower<Note>, number: u64, until_longer: Bool) -> Note? {
  size = grower.tail().size
  loop {
    released = grower.step(number)
    if not until_longer or released is not none or grower.tail().size > size { return released }
  }
}
