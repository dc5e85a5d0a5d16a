// Facts about rounds, for the proofs in the other modules. Nothing here runs.
import ./patterns { Code }
import ./rounds { Counted, Rounds, is_numbered, quota_in }

// A round takes up `size` indexes, and the next one begins straight after them.
pub proof fn same_round<T: Key + Owned>(rounds: Rounds<T>, at: Int, other: Int) {
  require rounds.size() > 0, at >= rounds.start

  spec from = rounds.start_of(at)
  claim if from <= other < from + rounds.size() { rounds.start_of(other) == from }
  claim if other == from + rounds.size() { rounds.start_of(other) == other }
}

// A symbol may come next exactly when the round has some of it left.
pub proof fn one_more<T: Key + Owned>(rounds: Rounds<T>, sequence: [T], symbol: T) {
  require rounds.start <= sequence.size
  claim rounds.allow(sequence + [symbol])
    == (rounds.allow(sequence) and rounds.left_after(sequence, symbol) > 0)

  longer = sequence + [symbol]
  prove every at in 0..sequence.size {
    rounds.is_excess(longer, at) == rounds.is_excess(sequence, at)
  }

  from = rounds.start_of(sequence.size)
  prove longer[from..sequence.size + 1] == sequence[from..] + [symbol]
}

// A sequence that has gone over a count can't be mended by what comes after.
pub proof fn start_is_allowed<T: Key + Owned>(rounds: Rounds<T>, start: [T], sequence: [T]) {
  require start.is_prefix_of(sequence)
  claim if rounds.allow(sequence) { rounds.allow(start) }
}

// No part of a round holds a symbol more often than its count.
pub proof fn within_quota<T: Key + Owned>(
  rounds: Rounds<T>,
  sequence: [T],
  from: Int,
  end: Int,
  symbol: T,
) {
  require rounds.size() > 0,
    rounds.allow(sequence),
    rounds.start <= from,
    rounds.start_of(from) == from
  require from <= end <= sequence.size, end <= from + rounds.size()
  decreases end - from
  claim sequence[from..end].count_of(symbol) <= rounds.quota(symbol)

  if end > from {
    within_quota(rounds, sequence, from, end - 1, symbol)
    same_round(rounds, from, end - 1)
  }
}

// Nor does it hold more of the other symbols than their counts add up to. So a whole round has
// exactly its count of each.
pub proof fn others_within_quota<T: Key + Owned>(
  rounds: Rounds<T>,
  sequence: [T],
  from: Int,
  end: Int,
  symbol: T,
) {
  require rounds.size() > 0,
    rounds.allow(sequence),
    rounds.start <= from,
    rounds.start_of(from) == from
  require from <= end <= sequence.size, end <= from + rounds.size()

  spec round = sequence[from..end]
  claim round.count_of(symbol) <= rounds.quota(symbol)
  claim round.size - round.count_of(symbol) <= rounds.size() - rounds.quota(symbol)

  prove every other: T { round.count_of(other) <= rounds.quota(other) } by {
    within_quota(rounds, sequence, from, end, other)
  }

  others_add_up(rounds.counts, round, symbol)
}

// Each of several whole rounds has exactly its count, and another round begins after them.
pub proof fn whole_rounds<T: Key + Owned>(
  rounds: Rounds<T>,
  sequence: [T],
  from: Int,
  times: Int,
  symbol: T,
) {
  spec end = from + times * rounds.size()

  require rounds.size() > 0, rounds.allow(sequence), times >= 0
  require rounds.start <= from, rounds.start_of(from) == from, end <= sequence.size
  decreases times

  claim sequence[from..end].count_of(symbol) == times * rounds.quota(symbol)
  claim rounds.start_of(end) == end

  if times > 0 {
    join = from + rounds.size()
    others_within_quota(rounds, sequence, from, join, symbol)
    whole_rounds(rounds, sequence, join, times - 1, symbol)
  }
}

// Rounds that come straight after a whole one could have begun with it.
pub proof fn one_round_earlier<T: Key + Owned>(
  rounds: Rounds<T>,
  earlier: Rounds<T>,
  sequence: [T],
) {
  require rounds.size() > 0, rounds.start <= sequence.size, rounds.allow(sequence)
  require earlier.counts == rounds.counts, earlier.start + rounds.size() == rounds.start
  require earlier.allow(sequence[..rounds.start])
  claim earlier.allow(sequence)
}

pub proof fn others_add_up<T: Key + Owned>(counts: [Counted<T>], round: [T], symbol: T) {
  require every other: T { round.count_of(other) <= quota_in(counts, other) }
  decreases counts.size
  claim round.size - round.count_of(symbol)
    <= counts.sum(entry => Int(entry.count)) - quota_in(counts, symbol)

  if counts.size == 0 {
    if round.size > 0 { count_of_positive(round, round[0]) }
  } else {
    first = counts[0].symbol
    rest = round.filter(other => other != first)
    prove every other: T { rest.count_of(other) <= quota_in(counts[1..], other) } by {
      leaving_out(round, first, other)
    }

    leaving_out(round, first, symbol)
    others_add_up(counts[1..], rest, symbol)
  }
}

proof fn leaving_out<T: Key + Owned>(round: [T], left_out: T, symbol: T) {
  spec rest = round.filter(other => other != left_out)
  claim rest.size == round.size - round.count_of(left_out)
  claim rest.count_of(symbol) == if symbol == left_out { 0 } else { round.count_of(symbol) }
}

pub proof fn quota_of_codes(rounds: Rounds<Code>) {
  require is_numbered(rounds)
  claim every code: Code {
    rounds.quota(code) == if code < rounds.counts.size { Int(rounds.counts[code].count) } else { 0 }
  }
}

pub spec fn are_distinct<T: Key + Owned>(counts: [Counted<T>]) -> Bool {
  every j in 0..counts.size {
    every i in 0..j { counts[i].symbol != counts[j].symbol }
  }
}

pub proof fn quota_of_entries<T: Key + Owned>(counts: [Counted<T>]) {
  require are_distinct(counts)
  claim every entry in counts { quota_in(counts, entry.symbol) == entry.count }
}

// Leaving out the counts of 0 changes nothing about a round.
pub proof fn zeros_dont_matter<T: Key + Owned>(counts: [Counted<T>]) {
  require are_distinct(counts)

  spec played = counts.filter(entry => entry.count > 0)
  claim are_distinct(played)
  claim played.sum(entry => Int(entry.count)) == counts.sum(entry => Int(entry.count))
  claim every symbol: T { quota_in(played, symbol) == quota_in(counts, symbol) }
}
