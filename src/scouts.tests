import random
import /test/counts { numbered }
import ./dealer { Dealer }
import ./draft { Draft }
import ./patterns { Blocks }
import ./rounds { full_round, in_codes }

// Never plays a code three times in a row.
fn no_triples(counts: [u32], tail_size: Size) -> Search {
  rounds = in_codes(numbered(counts))
  draft = Draft.new([:repeat_times(3, Blocks { shortest: 1, longest: 1 })])
  Search.new(full_round(rounds), draft, tail_size, Dealer.after([], rounds, draft.patterns))
}

// The number 0 plays 0 0 1 until the 0s run out, which leaves far too many 1s.
fn stall(edit search: Search) -> Scouts {
  var scouts = Scouts.new()
  while scouts.out is none { expect scouts.step(edit search, 0) is none }
  scouts
}

test "a scout's branch draws from what the round has left at its own place" {
  var search = no_triples([30, 30], tail_size: 60)
  _ = stall(edit search)

  // The draft begins 0 0 1.
  var firsts = List<Code>()
  for number in 0..57 {
    var branch = search.branch(kept: 3)
    expect branch.step(u64(number)) is none
    firsts.push(branch.tail[0])
  }

  expect firsts == List.filled(28, Code(0)) + List.filled(29, Code(1))
}

test "a scout that finds nothing leaves the search where it was" {
  var search = no_triples([30, 30], tail_size: 60)
  var scouts = stall(edit search), untouched = copy search
  while scouts.out is not none { expect scouts.step(edit search, 0) is none }
  for _ in 0..100 {
    expect scouts.step(edit search, 0) == untouched.step(0)
    expect search.draft.open() == untouched.draft.open()
  }
}

test "scouts add little to a search that has to try everything" {
  var search = no_triples([20, 8], tail_size: 28), scouts = Scouts.new()
  var alone = copy search, steps_alone = 0, steps = 0, rng = random.new(each(0..3))
  loop {
    _ = alone.step(rng.next()) catch _ { break }
    steps_alone += 1
  }

  loop {
    _ = scouts.step(edit search, rng.next()) catch _ { break }
    steps += 1
  }

  expect search.tail.size == 26 and alone.tail.size == 26
  expect steps_alone > 10 * patience and steps < steps_alone * 3 / 2
}
