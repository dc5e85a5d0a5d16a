// A slow, plain version of the package, written from the spec's words. It calls none of the
// package's code.
import unstutter { Blocks, Counted, Pattern, PickError, Violation, Weighted }

// With so few symbols and such short blocks, generated sequences are full of patterns.
pub type Note = a | b | c | d
pub type Small = Int where 0 <= it <= 3
pub type TailSize = Size where it <= 6
pub type Kind = repeat | repeat_times(Small) | mirror | rearrangement | phrase(List<Note>)
pub data Rule { kind: Kind, skipped: Small, spread: Small }

// Turns a test's generated rules into patterns. It only takes the first few, since a long list
// would forbid almost every sequence, and the test would be stuck before it had tried much.
pub fn few_patterns(rules: [Rule], most: Size = 3) -> List<Pattern<Note>> {
  rules.first_items(most).map(rule => rule.pattern())
}

fn Rule.pattern(self) -> Pattern<Note> {
  blocks = Blocks { shortest: 1 + @skipped, longest: 1 + @skipped + @spread }
  match @kind {
    :repeat => :repeat(blocks)
    :repeat_times(extra) => :repeat_times(2 + extra, blocks)
    :mirror => :mirror(blocks)
    :rearrangement => :rearrangement(blocks)
    :phrase(notes) => :phrase(notes.first_items(1 + @spread))
  }
}

// Makes a list that a Grower accepts: no note is listed twice, and the first has a weight.
pub fn playable(entries: [(Note, Small)]) -> List<Weighted<Note>> {
  var symbols = List<Weighted<Note>>()
  for (note, weight) in entries {
    if symbols.any(entry => entry.symbol == note) { continue }
    symbols.push(Weighted { symbol: note, weight: u32(weight + Int(symbols.is_empty())) })
  }

  if symbols.is_empty() { [Weighted { symbol: :a, weight: 1 }] } else { symbols }
}

pub fn as_counts(symbols: [Weighted<Note>]) -> List<Counted<Note>> {
  symbols.map(entry => Counted { symbol: entry.symbol, count: entry.weight })
}

// What the round under way has left after these notes, or none if a round didn't have one of them.
pub fn bag_after(notes: [Note], counts: [Counted<Note>]) -> List<Note>? {
  round = counts.flat_map(entry => List.filled(entry.count, entry.symbol))
  var bag = copy round
  for note in notes {
    _ = bag.remove(try bag.find(note))
    if bag.is_empty() { bag = round }
  }

  bag
}

fn is_played(stretch: [Note], times: Int, blocks: Blocks) -> Bool {
  for size in blocks.shortest..=min(blocks.longest, stretch.size) {
    var played = List<Note>()
    for _ in 0..times { played.extend(stretch[..size]) }
    if played == stretch { return true }
  }

  false
}

fn half_fits(stretch: [Note], blocks: Blocks) -> Bool {
  blocks.shortest <= stretch.size / 2 <= blocks.longest
}

pub fn tally(notes: [Note]) -> List<Int> {
  Note.all.map(note => notes.count(other => other == note))
}

fn is_instance(stretch: [Note], pattern: Pattern<Note>) -> Bool {
  match pattern {
    :repeat(blocks) => is_played(stretch, 2, blocks)
    :repeat_times(times, blocks) => is_played(stretch, times, blocks)
    :mirror(blocks) => half_fits(stretch, blocks) and stretch.reversed() == stretch
    :rearrangement(blocks) => {
      half = stretch.size / 2
      half_fits(stretch, blocks) and tally(stretch[..half]) == tally(stretch[half..])
    }
    :phrase(notes) => stretch == notes
  }
}

pub fn violations(notes: [Note], avoid: [Pattern<Note>]) -> List<Violation> {
  var found = List<Violation>()
  for end in 1..=notes.size {
    for index, pattern in avoid {
      for start in reverse 0..end {
        if is_instance(notes[start..end], pattern) {
          found.push(Violation { pattern: index, start, end })
        }
      }
    }
  }

  found
}

// Whether `count` more notes from the alphabet can follow these, with no violation anywhere.
pub fn can_continue(notes: [Note], count: Size, alphabet: [Note], avoid: [Pattern<Note>]) -> Bool {
  if not violations(notes, avoid).is_empty() { return false }
  if count == 0 { return true }
  for note in alphabet {
    if can_continue(notes + [note], count - 1, alphabet, avoid) { return true }
  }

  false
}

// Leaves out each note that would complete a pattern.
pub fn without_violations(notes: [Note], avoid: [Pattern<Note>]) -> List<Note> {
  var kept = List<Note>()
  for note in notes {
    if violations(kept + [note], avoid).is_empty() { kept.push(note) }
  }

  kept
}

// A grower that remembers everything, and draws each note from a bag.
pub type PlainGrower {
  symbols: List<Weighted<Note>>,
  avoid: List<Pattern<Note>>,
  tail_size: Size,
  pub readonly released: List<Note>,
  pub readonly tail: List<Note> = [],
  // The whole sequence that it's trying, and all those that have led nowhere.
  attempt: List<Note>,
  dead_ends: Set<List<Note>> = Set(),
  // Where the rounds begin, if the weights are counts.
  rounds_start: Size?,
  // The steps since the sequence last grew, or a note was picked.
  idle_steps: Size = 0,
  // With counts, the real one starts other tries once the sequence hasn't grown for 1,000 steps.
  pub readonly has_stalled: Bool = false,
}

pub data NoWayOn {}

pub fn PlainGrower.new(
  symbols: [Weighted<Note>],
  avoid: [Pattern<Note>],
  tail_size: Size,
  start: [Note],
  rounds_start: Size? = none,
) -> PlainGrower {
  PlainGrower { symbols, avoid, tail_size, released: start, attempt: start, rounds_start }
}

fn PlainGrower.bag(self) -> List<Note> {
  from =
    @rounds_start else return @symbols.flat_map(entry => List.filled(entry.weight, entry.symbol))
  bag_after(@attempt[from..], as_counts(@symbols)) else panic("each note came from the bag")
}

// Whether the patterns ban a note that has a count, or forbid rearranging some whole rounds.
pub fn PlainGrower.has_conflict(self) -> Bool {
  round = @symbols.sum(entry => Int(entry.weight))
  @rounds_start is not none and @avoid.any(pattern => {
    match pattern {
      :phrase(notes) => @symbols.any(entry => entry.weight > 0 and notes == [entry.symbol])
      :rearrangement(blocks) => any block in blocks.shortest..=blocks.longest { block % round == 0 }
      else => false
    }
  })
}

pub fn PlainGrower.step(edit self, number: u64) -> Note? {
  if @rounds_start is not none and @idle_steps > 1000 { @has_stalled = true }
  @idle_steps += 1
  bag = @bag().filter(note => not @dead_ends.has(@attempt + [note]))
  if bag.is_empty() {
    if @attempt == @released { fail NoWayOn {} }
    @dead_ends.add(@attempt)
    _ = @attempt.pop()
    return none
  }

  longer = @attempt + [bag[Int(number % u64(bag.size))]]
  if not violations(longer, @avoid).is_empty() {
    @dead_ends.add(longer)
    return none
  }

  @attempt = longer
  if @attempt.size > @released.size + @tail.size {
    @tail = copy @attempt[@released.size..]
    @idle_steps = 0
  }

  if @tail.size <= @tail_size { return none }
  note = @tail.remove(0)
  @released.push(note)
  note
}

// Takes one step, or steps with the same number until the sequence is longer, as it does if it has
// stalled.
pub fn PlainGrower.advance(edit self, number: u64, until_longer: Bool) -> Note? {
  size = @tail.size
  loop {
    released = @step(number)
    if released is not none or @tail.size > size { return released }
    if not until_longer and not @has_stalled { return none }
  }
}

// Plays a note of the tail now, if the whole sequence is then still valid.
pub fn PlainGrower.pick(edit self, index: Int) -> Note {
  note = @tail.get(index) else fail PickError.no_such_index
  others = @tail[..index] + @tail[index + 1..]
  sequence = @released + [note] + others
  if not violations(sequence, @avoid).is_empty() { fail PickError.makes_pattern }
  if @rounds_start is some(from) and bag_after(sequence[from..], as_counts(@symbols)) is none {
    fail PickError.breaks_counts
  }

  @released.push(note)
  @tail = others
  @attempt = sequence
  @dead_ends.clear()
  @idle_steps = 0
  @has_stalled = false
  note
}
