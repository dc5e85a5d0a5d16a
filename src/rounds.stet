// What it means for a sequence to be dealt in rounds, and where one goes over its counts.
import ./counting
import ./lottery { Lottery, too_many_symbols }
import ./patterns { Code }

pub data Counted<T: Owned> { symbol: T, count: u32 }

// Rounds follow one another from the index `start`. What comes before that belongs to none.
pub data Rounds<T: Key + Owned> { counts: List<Counted<T>>, start: Size = 0 }

// Rounds with these counts, and each symbol's index as its code.
pub fn in_codes<T: Key + Owned>(counts: [Counted<T>], start: Size = 0) -> Rounds<Code> {
  claim is_numbering_of(result, counts) and result.start == start

  coded =
    List.filled_by(counts.size, code => Counted<Code> { symbol: code, count: counts[code].count })
  Rounds { counts: coded, start }
}

// Returns the first index at which a code occurs more often than its round allows.
pub fn find_excess(codes: [Code], rounds: Rounds<Code>) -> Size? {
  proved require is_numbered(rounds) and rounds.size() > 0 and rounds.start <= codes.size
  claim (result is none) == rounds.allow(codes)
  claim if result is some(at) { rounds.is_first_excess(codes, at) }

  proof counting.quota_of_codes(rounds)
  size = round_length(rounds)
  var seen = Map<Code, Int>()
  for at in rounds.start..codes.size {
    invariant every earlier in 0..at { not rounds.is_excess(codes, earlier) }
    invariant every code: Code {
      (seen.get(code) else 0) == codes[rounds.start_of(at)..at].count_of(code)
    }

    proof counting.same_round(rounds, at, at + 1)
    code = codes[at]
    seen.increment(code)
    if code >= rounds.counts.size or seen[code] > rounds.counts[code].count { return at }
    if (at + 1 - rounds.start) % size == 0 { seen.clear() }
  }

  none
}

// How many places a round has.
pub fn round_length(rounds: Rounds<Code>) -> Int {
  claim result == rounds.size()

  var length = 0
  for entry in rounds.counts {
    length = length.checked_add(entry.count) else too_many_symbols(rounds.counts.size)
  }

  length
}

// A lottery with a ticket for each place in a round.
pub fn full_round(rounds: Rounds<Code>) -> Lottery {
  proved require is_numbered(rounds)
  claim result.size() == rounds.counts.size and result.total() == rounds.size()
  claim every code in 0..result.size() { result.weight(code) == rounds.quota(code) }

  Lottery.new(rounds.counts.map(entry => entry.count))
}

// These definitions are what the claims about rounds are written in. They never run, and they apply
// to the caller's symbols as well as to codes.

// How long a round is.
pub spec fn Rounds.size(self) -> Int { @counts.sum(entry => Int(entry.count)) }

// How often a round holds the symbol, which is 0 if it isn't listed.
pub spec fn Rounds.quota(self, symbol: T) -> Int { quota_in(@counts, symbol) }

pub spec fn quota_in<T: Key + Owned>(counts: [Counted<T>], symbol: T) -> Int {
  claim result >= 0

  if counts.find_where(entry => entry.symbol == symbol) is some(at) { counts[at].count } else { 0 }
}

// Where the round that includes an index begins.
pub spec fn Rounds.start_of(self, at: Int) -> Int {
  opaque

  claim result <= at and if at >= @start { @start <= result } else { result == at }
  claim if @size() > 0 { at < result + @size() }
  claim if @size() > 0 and @start <= at < @start + @size() { result == @start }

  if at < @start or @size() <= 0 { at } else { at - (at - @start) % @size() }
}

// How often the symbol has still to come in the round that's under way after this sequence.
pub spec fn Rounds.left_after(self, sequence: [T], symbol: T) -> Int {
  @quota(symbol) - sequence[@start_of(sequence.size)..].count_of(symbol)
}

// Whether the symbol at this index is one more than its round may hold.
pub spec fn Rounds.is_excess(self, sequence: [T], at: Int) -> Bool {
  @start <= at < sequence.size
    and sequence[@start_of(at)..at + 1].count_of(sequence[at]) > @quota(sequence[at])
}

pub spec fn Rounds.is_first_excess(self, sequence: [T], at: Int) -> Bool {
  @is_excess(sequence, at) and every earlier in 0..at { not @is_excess(sequence, earlier) }
}

// Whether no round of the sequence holds a symbol more often than its count.
pub spec fn Rounds.allow(self, sequence: [T]) -> Bool {
  every at in 0..sequence.size { not @is_excess(sequence, at) }
}

// Whether all that the sequence has from `start` on fits in one round.
pub spec fn Rounds.can_carry_on(self, sequence: [T]) -> Bool {
  sequence.size - @start <= @size() and @allow(sequence)
}

// A sequence that's grown by weight has no rounds, and so no counts to go over.
pub spec fn keeps_counts<T: Key + Owned>(sequence: [T], rounds: Rounds<T>?) -> Bool {
  if rounds is some(dealing) { dealing.allow(sequence) } else { true }
}

// Whether each code's count is at its own index.
pub spec fn is_numbered(rounds: Rounds<Code>) -> Bool {
  every code, entry in rounds.counts { entry.symbol == code }
}

pub spec fn is_numbering_of<T: Key + Owned>(coded: Rounds<Code>, counts: [Counted<T>]) -> Bool {
  is_numbered(coded)
    and coded.counts.size == counts.size
    and every code, entry in counts { coded.counts[code].count == entry.count }
    and coded.size() == counts.sum(entry => Int(entry.count))
}
