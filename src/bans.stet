// A phrase of one code bans it. A banned code keeps its places in the round, but can't fill them.
import ./counting
import ./lottery { Lottery }
import ./patterns { Code, Pattern, is_clean, matches }
import ./rounds { Counted, Rounds, is_numbered, quota_in }

// A lottery with a ticket for each place in a round that belongs to a banned code.
pub fn banned_tickets(rounds: Rounds<Code>, patterns: [Pattern<Code>]) -> Lottery {
  proved require is_numbered(rounds)
  claim are_banned_tickets(result, rounds, patterns)

  var banned = Set<Code>()
  for at, pattern in patterns {
    invariant every code: Code { banned.has(code) == is_banned(patterns[..at], code) }

    if pattern is :phrase(phrase) and phrase.size == 1 { banned.add(phrase[0]) }
  }

  Lottery.new(rounds.counts.map(entry => if banned.has(entry.symbol) { entry.count } else { 0 }))
}

// The codes other than this one can't fill more of a round than their playable counts add up to.
pub proof fn others_within_playable(
  rounds: Rounds<Code>,
  patterns: [Pattern<Code>],
  codes: [Code],
  from: Int,
  end: Int,
  code: Code,
) {
  require rounds.size() > 0, rounds.allow(codes), is_clean(codes, patterns)
  require rounds.start <= from, rounds.start_of(from) == from
  require from <= end <= codes.size, end <= from + rounds.size()

  spec round = codes[from..end]
  claim round.size - round.count_of(code) <= playable_others(rounds, patterns, code)
  claim if is_banned(patterns, code) { round.count_of(code) == 0 }

  playable = rounds.counts.map(entry => Counted<Code> {
    symbol: entry.symbol,
    count: if is_banned(patterns, entry.symbol) { 0 } else { entry.count },
  })

  prove every other: Code {
    if is_banned(patterns, other) { round.count_of(other) == 0 }
  } by {
    never_played(patterns, codes, other)
  }

  prove every other: Code {
    quota_in(playable, other) == playable_quota(rounds, patterns, other)
  }

  prove every other: Code { round.count_of(other) <= quota_in(playable, other) } by {
    counting.within_quota(rounds, codes, from, end, other)
  }

  prove playable.sum(entry => Int(entry.count)) == rounds.size() - banned_places(rounds, patterns)
  counting.others_add_up(playable, round, code)
}

pub proof fn first_round_falls_short(
  rounds: Rounds<Code>,
  patterns: [Pattern<Code>],
  codes: [Code],
) {
  require rounds.size() > 0, rounds.allow(codes), is_clean(codes, patterns)
  require banned_places(rounds, patterns) > 0
  claim codes.size <= rounds.start + rounds.size() - banned_places(rounds, patterns)

  if codes.size >= rounds.start
      and rounds.counts.first_where(entry => is_banned(patterns, entry.symbol)) is some(entry) {
    end = min(codes.size, rounds.start + rounds.size())
    others_within_playable(rounds, patterns, codes, rounds.start, end, entry.symbol)
  }
}

pub proof fn never_played(patterns: [Pattern<Code>], codes: [Code], code: Code) {
  claim if is_clean(codes, patterns) and is_banned(patterns, code) {
    every played in codes { played != code }
  }
}

// The claims above are written in terms of these definitions.

pub spec fn is_banned(patterns: [Pattern<Code>], code: Code) -> Bool {
  any pattern in patterns { pattern is :phrase(phrase) and phrase == [code] }
}

pub spec fn banned_places(rounds: Rounds<Code>, patterns: [Pattern<Code>]) -> Int {
  claim 0 <= result <= rounds.size()

  rounds.counts.sum(entry => if is_banned(patterns, entry.symbol) { Int(entry.count) } else { 0 })
}

spec fn playable_quota(rounds: Rounds<Code>, patterns: [Pattern<Code>], code: Code) -> Int {
  if is_banned(patterns, code) { 0 } else { rounds.quota(code) }
}

// How many places of a round can be filled by codes other than this one.
pub spec fn playable_others(rounds: Rounds<Code>, patterns: [Pattern<Code>], code: Code) -> Int {
  rounds.size() - banned_places(rounds, patterns) - playable_quota(rounds, patterns, code)
}

pub spec fn are_banned_tickets(
  tickets: Lottery,
  rounds: Rounds<Code>,
  patterns: [Pattern<Code>],
) -> Bool {
  tickets.size() == rounds.counts.size
    and tickets.total() == banned_places(rounds, patterns)
    and every code in 0..tickets.size() {
      tickets.weight(code) == rounds.quota(code) - playable_quota(rounds, patterns, code)
    }
}
