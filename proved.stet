// Claims about whole runs, made as a user would make them.
//
// A generic function is only proved for the types that something gives it. README.md says that the
// package is proved for Text and for Int, so this file makes every call with each. The runs use
// Text, and `every_call_with_ints` does the rest.
import random { Rng }
import ./src/counting
import ./src/patterns { is_clean, matches }
import ./unstutter {
  Counted, Grower, Pattern, Rounds, Weighted, find_violations, first_excess, first_violation,
  generate, generate_in_rounds,
}

pub fn play_all_at_once(
  symbols: [Weighted<Text>],
  avoid: [Pattern<Text>],
  size: Size,
  edit rng: Rng,
) -> List<Text> {
  claim if succeeds { result.size == size and never_stutters(result, avoid) }

  sequence = generate(symbols, avoid, size, edit rng)
  proof clean_never_stutters(sequence, avoid)
  sequence
}

// Limits the work as README.md does. However it stops, what it has is valid and not too long.
pub fn play_within(
  symbols: [Weighted<Text>],
  avoid: [Pattern<Text>],
  size: Size,
  max_steps: Size,
  edit rng: Rng,
) -> List<Text> {
  claim if succeeds {
    result.size <= min(size, max_steps) and never_stutters(result, avoid)
  }

  var grower = Grower<Text>.new(symbols, avoid, tail_size: size)
  spec rules = grower.rules
  for steps in 0..max_steps {
    invariant grower.rules == rules and grower.released().size == 0
    invariant grower.revisable().size <= steps

    if grower.tail_length() == size { break }
    _ = grower.step(rng.next()) catch _ { break }
  }

  sequence = grower.tail()
  proof clean_never_stutters(sequence, avoid)
  sequence
}

pub fn deal_all_at_once(
  counts: [Counted<Text>],
  avoid: [Pattern<Text>],
  size: Size,
  edit rng: Rng,
) -> List<Text> {
  claim if succeeds {
    result.size == size and never_stutters(result, avoid) and has_exact_rounds(result, 0, counts)
  }

  sequence = generate_in_rounds(counts, avoid, size, edit rng)
  proof clean_never_stutters(sequence, avoid)
  proof allowed_is_exact(sequence, Rounds { counts })
  sequence
}

// A listener may tap any index at any time. None stands for waiting for the next symbol, so this
// covers a run without picks too.
pub fn play_with_taps(
  symbols: [Weighted<Text>],
  avoid: [Pattern<Text>],
  tail_size: Size,
  start: [Text],
  taps: [Int?],
  edit rng: Rng,
) -> List<Text> fails unstutter.SetupError {
  claim if succeeds { start.is_prefix_of(result) and never_stutters(result, avoid) }
  claim if succeeds {
    every symbol in result[start.size..] {
      symbols.any(entry => entry.symbol == symbol and entry.weight > 0)
    }
  }

  played = follow_taps(Grower<Text>.new(symbols, avoid, tail_size, start), start, taps, edit rng)
  proof clean_never_stutters(played, avoid)
  played
}

// The same, but in rounds.
pub fn deal_with_taps(
  counts: [Counted<Text>],
  avoid: [Pattern<Text>],
  tail_size: Size,
  start: [Text],
  under_way: Size,
  taps: [Int?],
  edit rng: Rng,
) -> List<Text> fails unstutter.SetupError | unstutter.CarryOnError {
  claim if succeeds { start.is_prefix_of(result) and never_stutters(result, avoid) }
  claim if succeeds { has_exact_rounds(result, start.size - under_way, counts) }

  grower = Grower<Text>.in_rounds(counts, avoid, tail_size, start, under_way)
  played = follow_taps(grower, start, taps, edit rng)
  proof clean_never_stutters(played, avoid)
  proof allowed_is_exact(played, Rounds { counts, start: start.size - under_way })
  played
}

// Plays whatever it's handed, carries on when it's refused or stuck, and finishes with the tail.
fn follow_taps(
  take grower: Grower<Text>,
  start: [Text],
  taps: [Int?],
  edit rng: Rng,
) -> List<Text> {
  proved require grower.released() == start
  spec rules = (old grower).rules
  claim start.is_prefix_of(result) and rules.allow(start, result[start.size..])

  var played = copy start
  for tap in taps {
    invariant played == grower.released() and grower.rules == rules and start.is_prefix_of(played)
    invariant every symbol in played[start.size..] { rules.plays(symbol) }

    if tap is some(index) {
      played.push(grower.pick(index) catch _ { continue })
    } else {
      played.push(grower.next(edit rng) catch _ { continue })
    }
  }

  played + grower.tail()
}

// Whatever comes of a tap, no symbol of the list is lost or played twice.
pub fn tap_once(take grower: Grower<Text>, index: Int) -> List<Text> {
  claim is_permutation(result, (old grower).revisable())

  symbol = grower.pick(index) catch _ { return grower.tail() }
  [symbol] + grower.tail()
}

pub fn has_no_excess(sequence: [Text], counts: [Counted<Text>]) -> Bool {
  claim if succeeds { result == has_exact_rounds(sequence, 0, counts) }

  excess = first_excess(sequence, counts)
  spec rounds = Rounds { counts }
  proof if rounds.allow(sequence) { allowed_is_exact(sequence, rounds) }
  proof if has_exact_rounds(sequence, 0, counts) { exact_is_allowed(sequence, rounds) }
  excess is none
}

// Definitions that forbade too much would report false violations, and get a Grower stuck early.
pub fn passes_the_check(sequence: [Text], avoid: [Pattern<Text>]) -> Bool {
  claim result == never_stutters(sequence, avoid)

  proof if is_clean(sequence, avoid) { clean_never_stutters(sequence, avoid) }
  proof if never_stutters(sequence, avoid) { unheard_is_clean(sequence, avoid) }
  first_violation(sequence, avoid) is none
}

pub fn finders_agree(sequence: [Text], avoid: [Pattern<Text>]) -> Bool {
  claim result

  first = first_violation(sequence, avoid)
  found = find_violations(sequence, avoid)
  first == found.first()
}

// This has the calls' own claims proved for Int, whichever types the scripts and the demo use.
pub fn every_call_with_ints(
  symbols: [Weighted<Int>],
  counts: [Counted<Int>],
  avoid: [Pattern<Int>],
  size: Size,
  edit rng: Rng,
) {
  sequence = generate(symbols, avoid, size, edit rng)
  _ = generate_in_rounds(counts, avoid, size, edit rng)
  _ = find_violations(sequence, avoid)
  _ = first_violation(sequence, avoid)
  _ = first_excess(sequence, counts)

  _ = Grower<Int>.in_rounds(counts, avoid, size)
  var grower = Grower<Int>.new(symbols, avoid, size)
  _ = grower.step(rng.next())
  _ = grower.next(edit rng)
  _ = grower.pick(0)
  _ = grower.tail()
  _ = grower.tail_length()
}

// This says what a listener mustn't hear without using the definitions in src/patterns.stet, so
// that a slip in those can't hide one in the code.
spec fn never_stutters(played: [Text], avoid: [Pattern<Text>]) -> Bool {
  every pattern in avoid {
    every at in 0..played.size {
      every size in 1..=played.size - at {
        not is_heard(pattern, played[at..at + size], played[at + size..])
      }
    }
  }
}

// Whether a block, and what comes after it, make the pattern.
spec fn is_heard(pattern: Pattern<Text>, block: [Text], rest: [Text]) -> Bool {
  match pattern {
    :repeat(blocks) => has_length_in(block, blocks) and block.is_prefix_of(rest)
    :repeat_times(times, blocks) => has_length_in(block, blocks)
      and rest.size >= (times - 1) * block.size
      and rest[..(times - 1) * block.size].is_prefix_of(block + rest)
    :mirror(blocks) => has_length_in(block, blocks)
      and rest.size > 0
      and (block.reversed().is_prefix_of(rest) or block.reversed().is_prefix_of(rest[1..]))
    :rearrangement(blocks) => has_length_in(block, blocks)
      and rest.size >= block.size
      and is_permutation(block, rest[..block.size])
    :phrase(phrase) => block == phrase
  }
}

spec fn has_length_in(block: [Text], blocks: unstutter.Blocks) -> Bool {
  blocks.shortest <= block.size <= blocks.longest
}

// This says what a coach counts on without using the definitions in src/rounds.stet. The first
// round begins at the index `first`.
spec fn has_exact_rounds(played: [Text], first: Int, wanted: [Counted<Text>]) -> Bool {
  size = wanted.sum(entry => Int(entry.count))
  size > 0 and first >= 0 and every from in first..played.size {
    if (from - first) % size == 0 {
      is_round(played[from..min(from + size, played.size)], size, wanted)
    }
  }
}

spec fn is_round(round: [Text], size: Int, wanted: [Counted<Text>]) -> Bool {
  (every symbol in round { wanted.any(entry => entry.symbol == symbol) })
    and every entry in wanted {
      times = round.count(symbol => symbol == entry.symbol)
      if round.size == size { times == entry.count } else { times <= entry.count }
    }
}

proof fn allowed_is_exact(played: [Text], rounds: Rounds<Text>) {
  require rounds.allow(played), rounds.size() > 0, counting.are_distinct(rounds.counts)
  claim has_exact_rounds(played, rounds.start, rounds.counts)

  size = rounds.size()
  prove every from in rounds.start..played.size {
    if (from - rounds.start) % size == 0 {
      is_round(played[from..min(from + size, played.size)], size, rounds.counts)
    }
  } by {
    end = min(from + size, played.size)
    round = played[from..end]
    prove rounds.start_of(from) == from
    prove every symbol in round { rounds.quota(symbol) > 0 } by { count_of_positive(round, symbol) }

    prove every entry in rounds.counts {
      times = round.count(symbol => symbol == entry.symbol)
      if round.size == size { times == entry.count } else { times <= entry.count }
    } by {
      counting.others_within_quota(rounds, played, from, end, entry.symbol)
    }
  }
}

proof fn exact_is_allowed(played: [Text], rounds: Rounds<Text>) {
  require has_exact_rounds(played, rounds.start, rounds.counts),
    counting.are_distinct(rounds.counts)
  claim rounds.allow(played)

  prove every at in rounds.start..played.size { not rounds.is_excess(played, at) } by {
    from = rounds.start_of(at)
    end = min(from + rounds.size(), played.size)
    round = played[from..end]
    counted_alike(round, played[at])
  }
}

proof fn counted_alike(round: [Text], wanted: Text) {
  claim round.count(symbol => symbol == wanted) == round.count_of(wanted)
}

proof fn clean_never_stutters(played: [Text], avoid: [Pattern<Text>]) {
  require is_clean(played, avoid)
  claim never_stutters(played, avoid)

  prove every pattern in avoid {
    every at in 0..played.size {
      every size in 1..=played.size - at {
        not is_heard(pattern, played[at..at + size], played[at + size..])
      }
    }
  } by {
    heard_is_matched(pattern, played[at..], size)
  }
}

proof fn heard_is_matched(pattern: Pattern<Text>, played: [Text], size: Int) {
  require 1 <= size <= played.size
  claim if is_heard(pattern, played[..size], played[size..]) {
    any end in 1..=played.size { matches(pattern, played[..end]) }
  }
}

proof fn unheard_is_clean(played: [Text], avoid: [Pattern<Text>]) {
  require never_stutters(played, avoid)
  claim is_clean(played, avoid)

  prove every pattern in avoid {
    every end in 0..=played.size {
      every start in 0..end { not matches(pattern, played[start..end]) }
    }
  } by {
    matched_is_heard(pattern, played[start..], end - start)
  }
}

proof fn matched_is_heard(pattern: Pattern<Text>, played: [Text], end: Int) {
  require 1 <= end <= played.size
  claim if matches(pattern, played[..end]) {
    any size in 1..=played.size { is_heard(pattern, played[..size], played[size..]) }
  }

  size = match pattern {
    :repeat(_) | :mirror(_) | :rearrangement(_) => end / 2
    :repeat_times(times, _) => end / times
    :phrase(_) => end
  }

  prove if matches(pattern, played[..end]) { is_heard(pattern, played[..size], played[size..]) }
}
