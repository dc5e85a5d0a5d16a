// Why a draft leads nowhere if a code that can't be doubled has too few others to keep it apart.
// Nothing here runs.
import ./bans { playable_others }
import ./counting
import ./dead_ends { Goal, can_reach }
import ./patterns { Code, Pattern, is_clean, matches }
import ./rounds { Rounds }

pub spec fn forbids_double(patterns: [Pattern<Code>], code: Code) -> Bool {
  any pattern in patterns { matches(pattern, [code, code]) or matches(pattern, [code]) }
}

// Whether the code is crowded in the next `wanted` places, by the end of this round or the next.
pub spec fn is_crowded_within(
  rounds: Rounds<Code>,
  patterns: [Pattern<Code>],
  codes: [Code],
  wanted: Int,
  code: Code,
  was_last: Bool,
) -> Bool {
  from = rounds.start_of(codes.size)
  end = codes.size + wanted
  is_crowded(rounds, patterns, codes, from, min(end, from + rounds.size()), code, was_last)
    or (from + 2 * rounds.size() <= end
      and is_crowded(rounds, patterns, codes, from, from + 2 * rounds.size(), code, was_last))
}

// The stretch `from..end` begins a round and is at most two long. The code is crowded if the rest
// of that stretch is longer than the other codes can fill by taking turns with it.
spec fn is_crowded(
  rounds: Rounds<Code>,
  patterns: [Pattern<Code>],
  codes: [Code],
  from: Int,
  end: Int,
  code: Code,
  was_last: Bool,
) -> Bool {
  0 <= from <= codes.size
    and end - codes.size
      > 2 * (most_others(rounds, patterns, end - from, code) - others_in(codes[from..], code))
        + Int(not was_last)
}

// Bans only matter within one round, since they leave no way into a second.
spec fn most_others(
  rounds: Rounds<Code>,
  patterns: [Pattern<Code>],
  places: Int,
  code: Code,
) -> Int {
  if places <= rounds.size() {
    playable_others(rounds, patterns, code)
  } else {
    2 * (rounds.size() - rounds.quota(code))
  }
}

spec fn others_in(codes: [Code], code: Code) -> Int { codes.size - codes.count_of(code) }

pub proof fn leads_nowhere(
  codes: [Code],
  goal: Goal,
  rounds: Rounds<Code>,
  code: Code,
  was_last: Bool,
) {
  require goal.rounds == rounds,
    rounds.size() > 0,
    rounds.start <= codes.size,
    codes.size <= goal.size
  require not was_last or codes.last() == code
  claim if forbids_double(goal.patterns, code)
      and is_crowded_within(rounds, goal.patterns, codes, goal.size - codes.size, code, was_last) {
    not can_reach(codes, goal)
  }

  from = rounds.start_of(codes.size)
  if forbids_double(goal.patterns, code) {
    stays_crowded(codes, goal, rounds, from, min(goal.size, from + rounds.size()), code, was_last)
    if from + 2 * rounds.size() <= goal.size {
      stays_crowded(codes, goal, rounds, from, from + 2 * rounds.size(), code, was_last)
    }
  }
}

// Whatever comes next is a double or leaves the code crowded, until the others go over their
// counts.
proof fn stays_crowded(
  codes: [Code],
  goal: Goal,
  rounds: Rounds<Code>,
  from: Int,
  end: Int,
  code: Code,
  was_last: Bool,
) {
  require goal.rounds == rounds, rounds.size() > 0, forbids_double(goal.patterns, code)
  require rounds.start <= from <= codes.size <= end <= goal.size
  require rounds.start_of(from) == from, end <= from + 2 * rounds.size()
  require not was_last or codes.last() == code
  decreases end - codes.size
  claim if is_crowded(rounds, goal.patterns, codes, from, end, code, was_last) {
    not can_reach(codes, goal)
  }

  if codes.size == end {
    if goal.allows(codes) { no_more_others(rounds, goal.patterns, codes, from, code) }
  } else if is_crowded(rounds, goal.patterns, codes, from, end, code, was_last) {
    prove every next: Code { not can_reach(codes + [next], goal) } by {
      if was_last and next == code {
        double_is_unclean(codes, code, goal.patterns)
      } else {
        stays_crowded(codes + [next], goal, rounds, from, end, code, next == code)
      }
    }
  }
}

proof fn no_more_others(
  rounds: Rounds<Code>,
  patterns: [Pattern<Code>],
  codes: [Code],
  from: Int,
  code: Code,
) {
  require rounds.size() > 0,
    rounds.allow(codes),
    is_clean(codes, patterns),
    rounds.start_of(from) == from
  require rounds.start <= from <= codes.size <= from + 2 * rounds.size()
  claim others_in(codes[from..], code) <= most_others(rounds, patterns, codes.size - from, code)

  join = min(codes.size, from + rounds.size())
  bans.others_within_playable(rounds, patterns, codes, from, join, code)
  counting.others_within_quota(rounds, codes, from, join, code)
  if join < codes.size {
    counting.others_within_quota(rounds, codes, join, codes.size, code)
  }
}

proof fn double_is_unclean(codes: [Code], code: Code, patterns: [Pattern<Code>]) {
  require codes.last() == code, forbids_double(patterns, code)
  claim not is_clean(codes + [code], patterns)

  longer = codes + [code]
  prove longer[longer.size - 2..longer.size] == [code, code]
}
