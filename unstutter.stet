// Sequences that avoid repeated blocks, mirrored runs, rearranged echoes and other patterns.

pub module

part proofs/grower

import random { Rng }
import ./src/codebook { Codebook }
import ./src/counting
import ./src/dealer { Dealer }
import ./src/draft { Draft }
import ./src/endings { block_too_long }
import ./src/errors
import ./src/lottery { Lottery, too_many_symbols }
import ./src/patterns { Code, is_clean }
import ./src/rounds { find_excess, full_round, in_codes, is_numbering_of, keeps_counts, quota_in }
import ./src/scouts { Scouts }
import ./src/search { Search, moved_to_front }
import ./src/spelling { decoded, is_alphabet, spells, spells_patterns }
import ./src/violations

// Something to avoid, such as `:repeat(up_to(8))`, `:mirror(between(2, 4))` or `:phrase([1, 2])`.
pub type Pattern<T: Owned> = patterns.Pattern<T>

pub type Blocks = patterns.Blocks
pub type BlockSize = patterns.BlockSize
pub type Times = patterns.Times
pub type Stuck = errors.Stuck
pub type PickError = errors.PickError
pub type Violation = violations.Violation

// Blocks of 1 to `longest` symbols.
pub fn up_to(longest: BlockSize) -> Blocks { Blocks { shortest: 1, longest } }

// Blocks of `shortest` to `longest` symbols. Shorter blocks are allowed to make the pattern.
pub fn between(shortest: BlockSize, longest: BlockSize) -> Blocks {
  require shortest <= longest

  Blocks { shortest, longest }
}

// A symbol's chance of being tried is its share of the weights. One of weight 0 is never played.
pub data Weighted<T: Owned> { symbol: T, weight: u32 }

// Gives each symbol the same weight.
pub fn evenly<T: Copy + Owned>(symbols: [T]) -> List<Weighted<T>> {
  symbols.map(symbol => Weighted { symbol, weight: 1 })
}

// A symbol and how often each round holds it, as in `Counted { symbol: "jab", count: 3 }`. One with
// a count of 0 is never played.
pub type Counted<T: Owned> = rounds.Counted<T>

// A round begins with each symbol's count as its weight.
fn as_weights<T: Key + Copy + Owned>(counts: [Counted<T>]) -> List<Weighted<T>> {
  claim result.size == counts.size and every at, entry in counts {
    result[at].symbol == entry.symbol and result[at].weight == entry.count
  }

  counts.map(entry => Weighted { symbol: entry.symbol, weight: entry.count })
}

pub type SetupError =
  // No symbol has a weight or a count above 0.
  | no_symbols
  // The symbol at this index was listed earlier too, so it isn't clear which entry was meant.
  | duplicate_symbol(Size)
  // The sequence to continue already has a pattern, so no continuation of it could be valid.
  | invalid_start(Violation)

pub SetupError is Shown {
  fn text(self) -> LogLine {
    match self {
      :no_symbols => "no symbol has a weight or a count above 0"
      :duplicate_symbol(index) => "the symbol at index {index} is listed twice"
      :invalid_start(found) => "the start has pattern {found.pattern} at index {found.start}"
    }
  }
}

// Why the end of an earlier sequence can't be the round under way.
pub type CarryOnError =
  // The sequence has fewer symbols than were said to be in the round.
  | too_few_symbols
  // Those symbols are more than a round, or hold a symbol more often than its count.
  | does_not_fit

pub CarryOnError is Shown {
  fn text(self) -> LogLine {
    match self {
      :too_few_symbols => "the round under way is longer than the sequence to continue"
      :does_not_fit => "the symbols of the round under way don't fit in one round"
    }
  }
}

// Grows a sequence that has none of the patterns. The sequence is the symbols that have been
// released, which are final, followed by `tail()`, which may still be rewritten.
pub type Grower<T: Key + Copy + Owned> {
  symbols: List<T>,
  search: Search,
  // With counts, the search has a dealer and the Grower has scouts, and by weight neither is there.
  // The scouts are kept outside the search since each has a search of its own.
  scouts: Scouts? = none,
  // These are only for claims, and a build drops them.
  pub readonly rules: ProofOnly<Rules<T>>,
  codebook: ProofOnly<Codebook<T>>,
}
  claim @symbols.is_prefix_of(@codebook.alphabet()) and @symbols.size == @search.lottery.size()
  claim (@scouts is none) == (@search.rounds() is none)
  claim if @scouts is some(scouts) { scouts.serve(@search) }
  // A fresh try keeps at most one more span of the past, beyond the limit that Search claims.
  claim if @scouts is some(scouts) { scouts.remembered() <= @search.draft.reach }
  claim works_to(@search, @rules, @codebook.alphabet())
  claim @rules.allow(@released(), @revisable()) and @revisable().size <= @rules.tail_size

// The last `tail_size` symbols stay revisable. A longer tail gets stuck less often, but releases
// later, and can take exponentially longer to search.
//
// To continue a sequence, pass it as `after`. It counts as already released, and may have symbols
// that aren't in `symbols`.
pub fn Grower.new(
  symbols: [Weighted<T>],
  avoid: [Pattern<T>],
  tail_size: Size,
  after: [T] = [],
) -> Grower<T> fails SetupError {
  claim fails == not (are_usable(symbols) and is_clean(after, avoid))
  claim if fails SetupError(reason) { is_true_of(reason, symbols, avoid, after) }
  claim if succeeds {
    result.rules == Rules { symbols, avoid, tail_size }
      and result.released() == after
      and result.revisable().size == 0
  }

  claim terminates
  claim never panics except [too_many_symbols, block_too_long]

  Setup { codebook, draft, .. } = set_up(symbols, avoid, after)
  Grower {
    symbols: symbols.map(entry => entry.symbol),
    search: Search.new(Lottery.new(symbols.map(entry => entry.weight)), draft, tail_size),
    rules: proof_only(Rules { symbols, avoid, tail_size }),
    codebook: proof_only(codebook),
  }
}

// Like `new`, but deals in rounds, each of which holds every symbol exactly its count.
//
// The last `under_way` symbols of `after` are taken from the first round's counts. Those before
// them matter only to the patterns.
pub fn Grower.in_rounds(
  counts: [Counted<T>],
  avoid: [Pattern<T>],
  tail_size: Size,
  after: [T] = [],
  under_way: Size = 0,
) -> Grower<T> fails SetupError | CarryOnError {
  spec symbols = as_weights(counts)
  spec dealing = Rounds { counts, start: max(0, after.size - under_way) }
  spec rules = Rules { symbols, avoid, tail_size, rounds: dealing }
  spec fits = under_way <= after.size and dealing.can_carry_on(after)
  claim fails == not (are_usable(symbols) and is_clean(after, avoid) and fits)
  claim if fails CarryOnError(reason) {
    not fits and (reason is :too_few_symbols) == (under_way > after.size)
  }

  claim if fails SetupError(reason) { is_true_of(reason, symbols, avoid, after) }
  claim if succeeds {
    result.rules == rules and result.released() == after and result.revisable().size == 0
  }

  claim terminates
  claim never panics except [too_many_symbols, block_too_long]

  played = without_zeros(counts)
  Setup { codebook, start, draft } = set_up(as_weights(played), avoid, after)
  if under_way > after.size { fail CarryOnError.too_few_symbols }

  coded = in_codes(played, start: after.size - under_way)
  proof rounds_alike(codebook.alphabet(), start, after, coded, dealing)
  proof plays_the_counted(codebook.alphabet(), counts, rules)
  dealer = Dealer.after(start, coded, draft.patterns) else fail CarryOnError.does_not_fit
  Grower {
    symbols: played.map(entry => entry.symbol),
    search: Search.new(full_round(coded), draft, tail_size, dealer),
    scouts: Scouts.new(),
    rules: proof_only(rules),
    codebook: proof_only(codebook),
  }
}

// What any Grower begins with. `start` is the sequence to continue, which the draft has released.
data Setup<T: Key + Copy + Owned> { codebook: Codebook<T>, start: List<Code>, draft: Draft }

// Checks what the caller gave, and puts it into codes. Each symbol's code is its index.
fn set_up<T: Key + Copy + Owned>(
  symbols: [Weighted<T>],
  avoid: [Pattern<T>],
  after: [T],
) -> Setup<T> fails SetupError {
  claim fails == not (are_usable(symbols) and is_clean(after, avoid))
  claim if fails SetupError(reason) { is_true_of(reason, symbols, avoid, after) }
  claim if succeeds {
    symbols.map(entry => entry.symbol).is_prefix_of(result.codebook.alphabet())
      and spells(result.codebook.alphabet(), result.start, after)
      and spells_patterns(result.codebook.alphabet(), result.draft.patterns, avoid)
  }

  claim if succeeds {
    result.draft.released() == result.start
      and result.draft.open().size == 0
      and result.draft.remembered() <= result.draft.reach
  }

  var codebook = codebook_for(symbols)
  start = codebook.encode_all(after)
  coded = codebook.encode_patterns(avoid)
  proof spelling.same_violations(codebook.alphabet(), start, after, coded, avoid)
  if violations.find_first(start, coded) is some(found) { fail :invalid_start(found) }

  draft = Draft.new(coded, start)
  Setup { codebook, start, draft }
}

// Checks the counts, and leaves out those of 0, since each code in a deck makes every step slower.
fn without_zeros<T: Key + Copy + Owned>(counts: [Counted<T>]) -> List<Counted<T>> fails SetupError {
  claim fails == not are_usable(as_weights(counts))
  claim if fails SetupError(reason) { is_wrong_with(reason, as_weights(counts)) }
  claim if succeeds {
    result == counts.filter(entry => entry.count > 0) and are_usable(as_weights(result))
  }

  // Only its errors are wanted, since it gives the zeros codes too. It has to see the whole list,
  // since a duplicate may have a count of 0, and an error's index is into the caller's own list.
  _ = codebook_for(as_weights(counts))
  proof counting.zeros_dont_matter(counts)
  counts.filter(entry => entry.count > 0)
}

// Starts a codebook in which each symbol's code is its index.
fn codebook_for<T: Key + Copy + Owned>(symbols: [Weighted<T>]) -> Codebook<T> fails SetupError {
  claim fails == not are_usable(symbols)
  claim if fails SetupError(reason) { is_wrong_with(reason, symbols) }
  claim if succeeds { result.alphabet() == symbols.map(entry => entry.symbol) }

  if symbols.all(entry => entry.weight == 0) { fail :no_symbols }

  var codebook = Codebook<T>.new()
  for index, entry in symbols {
    invariant codebook.alphabet() == symbols[..index].map(earlier => earlier.symbol)

    if codebook.encode(entry.symbol) != index { fail :duplicate_symbol(index) }
  }

  codebook
}

// Grows the sequence until a symbol leaves the tail, and returns that symbol.
pub fn Grower.next(edit self, edit rng: Rng) -> T fails Stuck {
  spec before = (old self).released()
  claim @released() == if succeeds { before + [result] } else { before }
  claim @rules == old @rules

  // It succeeds if the rules allow a symbol and a full tail after it, and is stuck if they don't.
  claim if succeeds {
    @rules.allow(before, [result] + @revisable()) and @revisable().size == @rules.tail_size
  }

  claim if fails { @is_stuck() }

  // Getting stuck may leave a longer tail, and otherwise leaves the same one.
  claim if fails {
    @revisable() == (old self).revisable() or @revisable().size > (old self).revisable().size
  }

  claim terminates
  claim never panics except [block_too_long]

  loop {
    decreases (@search.empty_places(), @steps_left())

    if @step(rng.next()) is some(symbol) { return symbol }
  }
}

// Tries one symbol or erases one, and returns a symbol if that released one. Use it in place of
// `next` to bring your own random numbers, or to stop a long search and carry on later. The numbers
// should be spread evenly over a range that's much larger than the sum of the weights or counts.
pub fn Grower.step(edit self, number: u64) -> T? fails Stuck {
  // What's released is exactly what's returned, and it's returned when the tail is full.
  claim if succeeds and result is some(symbol) {
    @released() == (old self).released() + [symbol]
      and @rules.plays(symbol)
      and (old self).revisable().size == @rules.tail_size
  } else {
    @released() == (old self).released()
  }

  // The sequence never shrinks, and only changes in order to grow by one.
  claim @revisable().size >= (old self).revisable().size and @rules == old @rules
  claim @sequence() == (old self).sequence() or @sequence().size == (old self).sequence().size + 1

  // It's only stuck if it has to be, and then nothing changes. Otherwise it gets somewhere.
  claim if fails { @is_stuck() and identical(self, old self) }
  claim fails or @sequence() != (old self).sequence() or @steps_left() < (old self).steps_left()
  claim terminates
  claim never panics except [block_too_long]

  proof stuck_alike(@search, @rules, @codebook.alphabet())
  code = if edit @scouts is some(scouts) {
    scouts.step(edit @search, number)
  } else {
    @search.step(number)
  }

  proof keeps_rules(@search, @rules, @codebook.alphabet())
  @symbols[try code]
}

// Releases the symbol at this index of `tail()` at once, and returns it. The others stay in their
// order. It's refused if that would make a pattern or go over a count, and then nothing changes.
pub fn Grower.pick(edit self, index: Int) -> T fails PickError {
  spec before = (old self).released()
  spec tail = (old self).revisable()
  spec reordered = moved_to_front(tail, index)

  // It releases the symbol that was pointed at and nothing else, or it changes nothing.
  claim if succeeds {
    result == tail[index]
      and @released() == before + [result]
      and @revisable() == tail[..index] + tail[index + 1..]
  }

  claim if fails { identical(self, old self) }
  claim @rules == old @rules

  // It's only refused if it has to be, and gives the first reason that applies.
  claim (fails :no_such_index) == not (0 <= index < tail.size)
  claim if 0 <= index < tail.size {
    succeeds == @rules.allow(before, reordered)
      and (fails :makes_pattern) == not is_clean(before + reordered, @rules.avoid)
  }

  claim if fails :breaks_counts { not keeps_counts(before + reordered, @rules.rounds) }

  // It can't free a Grower that's stuck. A List holds at most 2^48 items, so `is_stuck` is true of
  // any tail that long, just because there's no longer List. After a pick there would be one.
  claim if (old self).is_stuck() and tail.size < 1 << 48 { @is_stuck() }
  claim terminates
  claim never panics except [block_too_long]

  proof reordered_alike(@search, @rules, @codebook.alphabet(), index)
  code = @search.pick(index)
  if edit @scouts is some(scouts) { scouts = Scouts.new() }
  proof keeps_rules(@search, @rules, @codebook.alphabet())
  proof stays_stuck(@rules, before, tail[index], tail.size)
  @symbols[code]
}

// The symbols that follow those released. They always make a valid ending, even when it's stuck.
pub fn Grower.tail(self) -> List<T> {
  claim result == @revisable()
  claim terminates
  claim never panics

  @search.tail.map(code => @symbols[code])
}

// How many symbols `tail()` has now. It doesn't copy them, so it can be asked after every step.
pub fn Grower.tail_length(self) -> Size {
  claim result == @revisable().size
  claim terminates
  claim never panics
  claim never allocates

  @search.tail.size
}

// No valid sequence is as long as was asked for. `longest` is as long as one can be.
pub data Impossible<T: Owned> { longest: List<T> }

pub Impossible<T> is Shown {
  fn text(self) -> LogLine {
    "no sequence longer than {@longest.size} avoids these patterns and keeps any counts"
  }
}

// Returns a sequence of exactly `size` symbols. All of it stays revisable until it's complete, so
// this finds one if there is one, however long that takes.
pub fn generate<T: Key + Copy + Owned>(
  symbols: [Weighted<T>],
  avoid: [Pattern<T>],
  size: Size,
  edit rng: Rng,
) -> List<T> fails SetupError | Impossible<T> {
  spec rules = Rules { symbols, avoid, tail_size: size }
  claim if succeeds { result.size == size and rules.allow([], result) }
  claim (fails SetupError(_)) == not are_usable(symbols)
  claim if fails SetupError(reason) { is_wrong_with(reason, symbols) }
  claim if fails Impossible(failure) {
    failure.longest.size < size and rules.is_longest(failure.longest)
  }

  claim terminates
  claim never panics except [too_many_symbols, block_too_long]

  fill_tail(Grower<T>.new(symbols, avoid, tail_size: size), edit rng)
}

// Like `generate`, but deals in rounds. `size` counts symbols, and may end partway through a round.
pub fn generate_in_rounds<T: Key + Copy + Owned>(
  counts: [Counted<T>],
  avoid: [Pattern<T>],
  size: Size,
  edit rng: Rng,
) -> List<T> fails SetupError | Impossible<T> {
  spec rules = Rules {
    symbols: as_weights(counts),
    avoid,
    tail_size: size,
    rounds: Rounds { counts },
  }

  claim if succeeds { result.size == size and rules.allow([], result) }
  claim (fails SetupError(_)) == not are_usable(rules.symbols)
  claim if fails SetupError(reason) { is_wrong_with(reason, rules.symbols) }
  claim if fails Impossible(failure) {
    failure.longest.size < size and rules.is_longest(failure.longest)
  }

  claim terminates
  claim never panics except [too_many_symbols, block_too_long]

  grower = Grower<T>.in_rounds(counts, avoid, tail_size: size) catch CarryOnError(_) { never }
  fill_tail(grower, edit rng)
}

fn fill_tail<T: Key + Copy + Owned>(take grower: Grower<T>, edit rng: Rng) -> List<T>
    fails Impossible<T> {
  proved require grower.released().size == 0
  spec rules = (old grower).rules
  claim if succeeds { result.size == rules.tail_size and rules.allow([], result) }
  claim if fails Impossible(failure) {
    failure.longest.size < rules.tail_size and rules.is_longest(failure.longest)
  }

  while grower.search.tail.size < grower.search.tail_size {
    invariant grower.rules == rules and grower.released().size == 0
    decreases (grower.search.empty_places(), grower.steps_left())

    _ = grower.step(rng.next()) catch _ { fail Impossible { longest: grower.tail() } }
  }

  grower.tail()
}

// Returns every instance of the patterns in a sequence, including those that overlap. They're in
// order of where they end, then of pattern, and then shortest first.
pub fn find_violations<T: Key + Copy + Owned>(
  sequence: [T],
  avoid: [Pattern<T>],
) -> List<Violation> {
  claim every violation: Violation { result.has(violation) == violation.is_real(sequence, avoid) }
  claim violations.are_in_order(result)
  claim terminates
  claim never panics except [block_too_long]

  (codes, coded) = encode(sequence, avoid)
  violations.find_all(codes, coded)
}

// Returns the first violation that `find_violations` would, or none if the sequence is clean.
pub fn first_violation<T: Key + Copy + Owned>(sequence: [T], avoid: [Pattern<T>]) -> Violation? {
  claim (result is none) == is_clean(sequence, avoid)
  claim if result is some(violation) { violation.is_real(sequence, avoid) }
  claim if result is some(first) {
    every other: Violation {
      not other.precedes(first) or not other.is_real(sequence, avoid)
    }
  }

  claim terminates
  claim never panics except [block_too_long]

  (codes, coded) = encode(sequence, avoid)
  violations.find_first(codes, coded)
}

// Returns the first index at which a symbol occurs more often than its round allows, or none.
// Rounds begin at index 0, and a symbol that isn't listed has a count of 0.
pub fn first_excess<T: Key + Copy + Owned>(sequence: [T], counts: [Counted<T>]) -> Size?
    fails SetupError {
  spec dealing = Rounds { counts }
  claim fails == not are_usable(as_weights(counts))
  claim if fails SetupError(reason) { is_wrong_with(reason, as_weights(counts)) }
  claim if succeeds { (result is none) == dealing.allow(sequence) }
  claim if succeeds and result is some(at) { dealing.is_first_excess(sequence, at) }
  claim terminates
  claim never panics except [too_many_symbols]

  var codebook = codebook_for(as_weights(counts))
  codes = codebook.encode_all(sequence)
  coded = in_codes(counts)
  proof numbering_keeps_counts(codebook.alphabet(), counts, coded)
  proof spelling.same_excesses(codebook.alphabet(), codes, sequence, coded, dealing)
  find_excess(codes, coded)
}

fn encode<T: Key + Copy + Owned>(
  sequence: [T],
  avoid: [Pattern<T>],
) -> (List<Code>, List<Pattern<Code>>) {
  claim is_clean(result.0, result.1) == is_clean(sequence, avoid)
  claim every violation: Violation {
    violation.is_real(result.0, result.1) == violation.is_real(sequence, avoid)
  }

  var codebook = Codebook<T>.new()
  codes = codebook.encode_all(sequence)
  coded = codebook.encode_patterns(avoid)
  proof spelling.same_violations(codebook.alphabet(), codes, sequence, coded, avoid)
  (codes, coded)
}

// The claims above are written in terms of these definitions, and those in src/patterns.stet and
// src/rounds.stet.

pub type Rounds<T: Key + Owned> = rounds.Rounds<T>

// What a Grower was asked for.
pub data Rules<T: Key + Owned> {
  symbols: List<Weighted<T>>,
  avoid: List<Pattern<T>>,
  tail_size: Size,
  // With counts, these are the rounds, and `symbols` has each count as its weight.
  rounds: Rounds<T>? = none,
}

pub spec fn Rules.plays(self, symbol: T) -> Bool {
  any entry in @symbols { entry.symbol == symbol and entry.weight > 0 }
}

// Whether `ending` could be grown after `start`.
pub spec fn Rules.allow(self, start: [T], ending: [T]) -> Bool {
  is_clean(start + ending, @avoid)
    and keeps_counts(start + ending, @rounds)
    and every symbol in ending { @plays(symbol) }
}

// Whether the sequence could be grown from nothing, and no longer one could.
pub spec fn Rules.is_longest(self, sequence: [T]) -> Bool {
  @allow([], sequence)
    and every other: List<T> { other.size <= sequence.size or not @allow([], other) }
}

pub spec fn are_usable<T: Key + Owned>(symbols: [Weighted<T>]) -> Bool {
  (any entry in symbols { entry.weight > 0 })
    and every index in 0..symbols.size { not is_duplicate(symbols, index) }
}

// Whether the reason for refusing these arguments is true.
pub spec fn is_true_of<T: Key + Owned>(
  reason: SetupError,
  symbols: [Weighted<T>],
  avoid: [Pattern<T>],
  after: [T],
) -> Bool {
  match reason {
    :no_symbols => every entry in symbols { entry.weight == 0 }
    :duplicate_symbol(index) => is_duplicate(symbols, index)
    :invalid_start(found) => found.is_real(after, avoid)
  }
}

// The same, for a call that doesn't continue a sequence, so that only its symbols can be wrong.
pub spec fn is_wrong_with<T: Key + Owned>(reason: SetupError, symbols: [Weighted<T>]) -> Bool {
  is_true_of(reason, symbols, [], [])
}

pub spec fn is_duplicate<T: Key + Owned>(symbols: [Weighted<T>], index: Int) -> Bool {
  index < symbols.size
    and any earlier in 0..index { symbols[earlier].symbol == symbols[index].symbol }
}

// The sequence that's being continued, and then every symbol that has been released.
pub spec fn Grower.released(self) -> [T] { decoded(@codebook.alphabet(), @search.released()) }

// What `tail()` returns.
pub spec fn Grower.revisable(self) -> [T] { decoded(@codebook.alphabet(), @search.tail.items()) }

pub spec fn Grower.sequence(self) -> [T] { @released() + @revisable() }

// Whether no way of rewriting the tail makes the sequence longer.
pub spec fn Grower.is_stuck(self) -> Bool {
  every ending: List<T> {
    ending.size <= @revisable().size or not @rules.allow(@released(), ending)
  }
}

// No more steps than this can pass before the sequence grows or it's stuck.
pub spec fn Grower.steps_left(self) -> Int {
  if @scouts is some(scouts) { scouts.steps_left(@search) } else { @search.steps_left() }
}
