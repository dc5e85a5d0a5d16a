// Works out when the patterns and the counts conflict, so that no sequence gets past some length. A
// search could only find that out by trying every order of every round before it.
import ./bans { banned_places }
import ./counting
import ./patterns { Code, Pattern, is_clean, matches }
import ./rounds { Rounds, find_excess, is_numbered, keeps_counts, round_length }

// Returns the most codes that could follow these, or none if it knows of no limit. `banned` is how
// many of a round's places belong to banned codes.
pub fn headroom(
  codes: [Code],
  patterns: [Pattern<Code>],
  rounds: Rounds<Code>,
  banned: Int,
) -> Int? {
  proved require is_numbered(rounds) and rounds.size() > 0 and rounds.start <= codes.size
  proved require banned == banned_places(rounds, patterns)
  claim if result is some(room) { is_ceiling(codes.size + room, codes, patterns, rounds) }

  // A ban stops the first round short of its end, which is the earliest that a rearrangement could.
  size = try (if banned > 0 {
    banned_ceiling(codes, patterns, rounds, banned)
  } else {
    rearranged_ceiling(codes, patterns, rounds)
  })

  size - codes.size
}

// A round with a banned code can't be finished.
fn banned_ceiling(
  codes: [Code],
  patterns: [Pattern<Code>],
  rounds: Rounds<Code>,
  banned: Int,
) -> Int? {
  proved require is_numbered(rounds) and banned == banned_places(rounds, patterns) and banned > 0
  claim if result is some(size) { size >= 0 and is_ceiling(size, codes, patterns, rounds) }

  playable = round_length(rounds) - banned
  prove every longer: Sequence {
    if is_clean(longer.codes, patterns) and rounds.allow(longer.codes) {
      longer.codes.size <= rounds.start + playable
    }
  } by {
    bans.first_round_falls_short(rounds, patterns, longer.codes)
  }

  rounds.start.checked_add(playable)
}

// Some whole rounds are always a rearrangement of as many before them.
fn rearranged_ceiling(codes: [Code], patterns: [Pattern<Code>], rounds: Rounds<Code>) -> Int? {
  proved require is_numbered(rounds) and rounds.size() > 0 and rounds.start <= codes.size
  claim if result is some(size) { size >= 0 and is_ceiling(size, codes, patterns, rounds) }

  round = round_length(rounds)
  block = try patterns.filter_map(pattern => block_of_rounds(pattern, round)).min()
  first = first_round(codes, rounds)
  prove every longer: Sequence {
    if codes.is_prefix_of(longer.codes)
        and rounds.allow(longer.codes)
        and longer.codes.size >= first + 2 * block {
      not is_clean(longer.codes, patterns)
    }
  } by {
    rounds_rearrange(Rounds { ..rounds, start: first }, longer.codes, block, patterns)
  }

  first + 2 * block - 1
}

// The shortest block that the pattern forbids rearranging and that's a whole number of rounds.
fn block_of_rounds(pattern: Pattern<Code>, round: Int) -> Size? {
  proved require round > 0
  claim if result is some(block) { block % round == 0 and forbids_rearranging(pattern, block) }

  :rearrangement(blocks) = pattern else return none
  if round > blocks.longest { return none }
  block = blocks.shortest.round_up(round)
  if block <= blocks.longest { block } else { none }
}

// Where the rounds would begin if they included the whole ones that come just before their start,
// as those of an earlier Grower do.
fn first_round(codes: [Code], rounds: Rounds<Code>) -> Size {
  proved require is_numbered(rounds) and rounds.size() > 0 and rounds.start <= codes.size
  claim result <= rounds.start and could_begin_at(result, codes, rounds)

  size = round_length(rounds)
  var first = rounds.start
  while first >= size {
    earlier = Rounds { counts: copy rounds.counts, start: first - size }
    if find_excess(codes[..first], earlier) is not none { break }
    prove every longer: Sequence {
      if codes.is_prefix_of(longer.codes) and rounds.allow(longer.codes) {
        earlier.allow(longer.codes)
      }
    } by {
      counting.one_round_earlier(Rounds { ..rounds, start: first }, earlier, longer.codes)
    }

    first -= size
  }

  first
}

proof fn rounds_rearrange(
  rounds: Rounds<Code>,
  codes: [Code],
  block: Int,
  patterns: [Pattern<Code>],
) {
  require rounds.size() > 0, rounds.allow(codes), rounds.start + 2 * block <= codes.size
  require block % rounds.size() == 0,
    any pattern in patterns { forbids_rearranging(pattern, block) }
  claim not is_clean(codes, patterns)

  middle = rounds.start + block
  first = codes[rounds.start..middle]
  second = codes[middle..middle + block]
  prove every code: Code { first.count_of(code) == second.count_of(code) } by {
    counting.whole_rounds(rounds, codes, rounds.start, block / rounds.size(), code)
    counting.whole_rounds(rounds, codes, middle, block / rounds.size(), code)
  }
}

// The claims above are written in terms of these definitions.

// `every longer: List<Code>` would only cover the 2^48 items that a List can hold. A Grower forgets
// old codes, so its sequence has no such limit, and a ceiling has to hold beyond it. A list in a
// `spec data` can be of any length.
pub spec data Sequence { codes: List<Code> }

// Whether no valid sequence that begins with these codes is longer than `size`.
pub spec fn is_ceiling(
  size: Int,
  codes: [Code],
  patterns: [Pattern<Code>],
  rounds: Rounds<Code>?,
) -> Bool {
  every longer: Sequence {
    if codes.is_prefix_of(longer.codes)
        and is_clean(longer.codes, patterns)
        and keeps_counts(longer.codes, rounds) {
      longer.codes.size <= size
    }
  }
}

spec fn forbids_rearranging(pattern: Pattern<Code>, block: Int) -> Bool {
  pattern is :rearrangement(blocks) and blocks.shortest <= block <= blocks.longest
}

// Whether all that keeps the counts after these codes would keep them from `first` on.
spec fn could_begin_at(first: Size, codes: [Code], rounds: Rounds<Code>) -> Bool {
  every longer: Sequence {
    if codes.is_prefix_of(longer.codes) and rounds.allow(longer.codes) {
      Rounds { ..rounds, start: first }.allow(longer.codes)
    }
  }
}
