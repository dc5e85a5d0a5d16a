# unstutter
A Stet package that grows sequences without repeated blocks, mirrored runs or rearranged echoes, for drills, playlists and stripes that shouldn't feel mechanical. You give it symbols with weights or exact counts, patterns to avoid and random numbers. At a dead end it erases and regrows a short tail, and it releases each symbol as it leaves that tail. It can also locate patterns in a sequence that you already have.

Add it to your project, where DIR is this folder:

    stet add DIR local/unstutter

```stet
import random
import local/unstutter { Grower, Weighted, evenly, find_violations, generate, up_to }

fn main() {
  var rng = random.new(7)

  // One symbol at a time, for as long as you like.
  moves: List<Weighted<Text>> = [
    Weighted { symbol: "jab", weight: 3 },
    Weighted { symbol: "hook", weight: 2 },
    Weighted { symbol: "duck", weight: 1 },
  ]

  var drill = Grower<Text>.new(moves, [:repeat(up_to(8))], tail_size: 16)
  for _ in 0..10 {
    move = drill.next(edit rng) catch _ {
      Console.print("stuck, but it can end with {drill.tail()}")
      break
    }

    Console.print(move)
  }

  // A whole sequence at once.
  stripes = generate(evenly([1, 2, 3, 4]), [:rearrangement(up_to(10))], 20, edit rng)
  Console.print("{stripes}")

  // This prints 1..5 and 2..6, for "anan" and "nana".
  for found in find_violations("banana".char_list(), [:repeat(up_to(3))]) {
    Console.print("{found.start}..{found.end}")
  }
}
```

A symbol can be anything that can be a Map's key, such as a Text, a number or your own variant. demo/main.stet is a longer tour.

## Rounds
Weights are only odds. To say exactly what comes out, give each symbol a count. A round is as long as the counts add up to, and holds each symbol exactly its count. Rounds follow one another without end, and the patterns apply across their joins too.

```stet
import random
import local/unstutter { Counted, Grower, Pattern, first_excess, generate_in_rounds, up_to }

fn main() {
  var rng = random.new(7)
  moves: List<Counted<Text>> = [
    Counted { symbol: "jab", count: 3 },
    Counted { symbol: "hook", count: 2 },
    Counted { symbol: "duck", count: 1 },
  ]

  no_doubles: List<Pattern<Text>> = [:repeat(up_to(1))]

  // One round, which is six moves.
  Console.print(generate_in_rounds(moves, no_doubles, 6, edit rng).join(" "))

  // Round after round, with a tail as long as a round.
  var drill = Grower<Text>.in_rounds(moves, no_doubles, tail_size: 6)
  played = List.filled_by(14, _ => drill.next(edit rng))

  // Carry on another day. The last 2 of those 14 began the third round.
  var later = Grower<Text>.in_rounds(moves, no_doubles, tail_size: 6, after: played, under_way: 2)
  rest = List.filled_by(4, _ => later.next(edit rng))
  for round in (played + rest).chunks(6) { Console.print(round.join(" ")) }

  // This prints 2, since a round only has one duck.
  if first_excess<Text>(["duck", "jab", "duck"], moves) is some(at) { Console.print("{at}") }
}
```

A count is a u32, and a symbol with 0 is never played. A try's odds are in proportion to what the round has left of each symbol that isn't ruled out, so with no patterns it's a fair shuffle. A rewrite may reach back into the round before. A tail or an exact length may end in a round that could never be finished, such as `hook duck` above. So if you'll carry on later, stop at the end of a round, or keep only what a Grower has released without picks, from a tail at least as long as a round.

**Don't forbid a rearrangement that's a whole number of rounds long.** Every round is a rearrangement of the one before. So with 8 songs once each and `:rearrangement(up_to(8))`, the second round can never be finished: you get 15 songs, and then `Stuck` or `Impossible`, however long the tail is. A block of 16 stops the fourth round in the same way. Keep the blocks shorter than a round, as with `up_to(7)`, or between its multiples, as with `between(9, 15)`.

**To leave a symbol out, give it a count of 0.** If you ban it with a phrase of just that symbol, it keeps its places, so the first round can never be finished. You get as many of the others as your patterns allow, and then `Stuck` or `Impossible`.

## Picking from the tail
If you show the tail as an "up next" list, `pick` plays one of its symbols now. It works with weights and with counts, at any time between calls, even once it's stuck.

```stet
import random
import local/unstutter { Grower, evenly, up_to }

fn main() {
  var rng = random.new(7)
  genres: List<Text> = ["soul", "jazz", "folk", "rock", "pop"]
  var player = Grower<Text>.new(evenly(genres), [:repeat(up_to(4))], tail_size: 4)
  Console.print("playing {player.next(edit rng)}, and then {player.tail()}")

  // The listener taps the third in the list, and then the second in what's left.
  for index in [2, 1] {
    genre = player.pick(index) catch reason {
      Console.print("sorry, {reason}")
      continue
    }

    Console.print("playing {genre}, and then {player.tail()}")
  }
}
```

The others stay in their order, and the tail fills up again before a step releases anything more. Your patterns and counts still hold, so a pick can be refused, and then nothing changes. The `PickError` is the first of these that applies:

| Reason | When |
|-|-|
| `:no_such_index` | The tail doesn't have that index. |
| `:makes_pattern` | The new order has a pattern. With no doubles, you can't pick the `b` from `a b a`. |
| `:breaks_counts` | The new order takes a round over its counts, as most picks from a later round would. |

Index 0 is only refused if the tail is empty. A pick doesn't look beyond the tail, so it can lead to getting stuck, most easily with counts, when several picks use up the symbols that would have kept another apart.

## Limiting the work
`next` and the two `generate` calls never give up. To stop after a number of steps that you choose, take the steps yourself, on a Grower whose tail is the size that you want. It's the same search, so the same seed gives the same sequence, in about the same time. With counts, start from `Grower<T>.in_rounds`.

```stet
import random
import local/unstutter { Grower, evenly, up_to }

const size = 100_000
const max_steps = 1_000_000

fn main() {
  var rng = random.new(1)
  moves: List<Text> = ["jab", "hook", "duck", "slip"]
  var drill = Grower<Text>.new(evenly(moves), [:repeat(up_to(8))], tail_size: size)
  for _ in 0..max_steps {
    if drill.tail_length() == size { break }

    // If it's stuck, no sequence is longer than the one that it has.
    _ = drill.step(rng.next()) catch _ { break }
  }

  // This is valid however it stopped, but may be shorter than you wanted.
  sequence = drill.tail()
  Console.print("{sequence.size} of {size} moves")
}
```

## Patterns
| Pattern | Forbids | Such as |
|-|-|-|
| `:repeat(blocks)` | A block played twice in a row | `abc abc` |
| `:repeat_times(3, blocks)` | A block played that many times in a row | `ab ab ab` |
| `:mirror(blocks)` | A block and its reverse, with at most one symbol between them | `ab ba`, `ab c ba` |
| `:rearrangement(blocks)` | A block and then the same symbols in any order, which includes a repeat | `abc cab` |
| `:phrase(["red", "green"])` | Exactly those symbols in a row | |

`blocks` gives the block lengths that count. `up_to(8)` is 1 to 8, and `between(2, 8)` leaves out single symbols, so that `a a` is allowed. A length below 1, a backward range or fewer than 2 times is a caller's mistake, and panics.

## Calls
| Call | What it does |
|-|-|
| `Grower<T>.new(symbols, avoid, tail_size)` | Starts a sequence, or with `after: earlier` continues one. It fails with a `SetupError` if no weight is above 0, a symbol is listed twice, or `earlier` already has a violation. |
| `Grower<T>.in_rounds(counts, avoid, tail_size)` | The same with counts. With `after: earlier, under_way: 2`, the last 2 of `earlier` are taken from the first round's counts, and those before them matter only to the patterns. `under_way` is 0 unless you give it. It also fails with a `CarryOnError`, which is `:too_few_symbols` if `earlier` is shorter than that, or `:does_not_fit` if those symbols don't fit in one round. |
| `grower.next(edit rng)` | Grows the sequence until a symbol is released, and returns it, or fails with `Stuck`. |
| `grower.step(number)` | Uses one random u64 to try or erase one symbol, and returns the symbol that it released, if any. It can fail with `Stuck` too. Use it for your own source of numbers, or to limit the work: you can stop after any step and carry on later. |
| `grower.tail()` | Returns the revisable symbols. What was released plus these is always valid, so add them when you finish. It copies them, so don't call it after each step of a long tail. |
| `grower.tail_length()` | Returns how many symbols `tail()` has now, without copying them. |
| `grower.pick(index)` | Releases the symbol at that index of `tail()` at once, and returns it, or fails with a `PickError`. It takes no random number. A step may rewrite the tail, so use an index from the latest `tail()`. |
| `generate(symbols, avoid, size, edit rng)` | Returns exactly `size` symbols. If no such sequence exists, it fails with `Impossible`, which holds a longest one. |
| `generate_in_rounds(counts, avoid, size, edit rng)` | The same with counts. `size` is in symbols, and may end partway through a round. |
| `find_violations(sequence, avoid)` | Returns each violation's `start`, `end` and `pattern`, which is an index into `avoid`. They're in order of where they end. |
| `first_violation(sequence, avoid)` | Returns the first of those, or none. |
| `first_excess(sequence, counts)` | Returns the first index at which a symbol occurs more often than its round allows, or none. Rounds begin at index 0, and an unlisted symbol has a count of 0. It fails with a `SetupError` if no count is above 0, or a symbol is listed twice. |

A weight is a u32, and sets the odds that a symbol is tried, among those not yet ruled out in that place. The patterns come first, so a heavy symbol often gets less than its share. The same random numbers and picks give the same sequence.

## Choosing a tail
A Grower that's stuck stays stuck, so be generous. Once it's full, a long tail costs little until it's needed. Then the search can take exponentially longer, and `next` and `generate` never give up early. If other people choose the patterns, set a limit, as under Limiting the work.

These were measured with even weights and one seed:

| Symbols | Avoiding | Tail | Releasing a million |
|-:|-|-:|-|
| 3 | `:repeat(up_to(32))` | 8 | 0.2 s |
| 3 | `:repeat(up_to(1000))` | 256 | 3.7 s |
| 5 | `:rearrangement(up_to(32))` | 8 | 0.2 s |
| 4 | `:rearrangement(up_to(32))` | 32 | stuck after 35,768 |
| 4 | `:rearrangement(up_to(32))` | 64 | 1.3 s |

No tail helps if there are too few symbols: two can avoid repeats for only 3 places, and three can avoid rearrangements for only 7. A Grower forgets what no pattern can reach, in `after` too, so its memory depends on your longest pattern and its tail, and not on how long the sequence gets.

### With counts
A round's trouble comes at its end, when only the wrong symbols are left, and mending that may mean rewriting most of it. So when the sequence hasn't grown for 1,000 steps, the search also makes short, fresh tries from further and further back in the tail.
- **If only doubles are forbidden, make the tail as long as a round.** It then never gets stuck, unless one symbol has over half of the round, or picks or carrying on leave it a round that can't be finished.
- **With other patterns, a round's tail is the best start too.** A shorter one may not reach the choice that spoiled the round, and then has to try every order before it can say that it's stuck. If even a round's tail is slow, ease the patterns, or make the round shorter, as with 4, 2, 1 in place of 40, 20, 10, or limit the work.

| Counts | Avoiding | Tail | Releasing a million |
|-|-|-:|-|
| 24, 12, 8, 6, 5, 5 | `:repeat(up_to(1))` | 20 | stuck after 39 |
| 24, 12, 8, 6, 5, 5 | `:repeat(up_to(1))` | 60 | 0.15 s |
| 24, 12, 8, 6, 5, 5 | `:repeat(up_to(3))` | 20 | stuck after 217 |
| 24, 12, 8, 6, 5, 5 | `:repeat(up_to(3))` | 60 | 1.5 s |
| six of 10 | `:repeat(up_to(3))` | 12 | stuck after 171,287 |
| six of 10 | `:repeat(up_to(3))` | 60 | 0.06 s |
| six of 10 | `:repeat(up_to(1))`, `:mirror(up_to(1))` | 20 | only 61,359 after 100 million steps |
| six of 10 | `:repeat(up_to(1))`, `:mirror(up_to(1))` | 60 | 0.2 s |
| 3, 2, 2, 1 | `:repeat(up_to(8))` | 12 | 0.1 s |

Memory doesn't depend on the size of a count, or on how many rounds have been played.

## What can be slow
- **Counts that the patterns don't allow.** The search sees three conflicts coming: too few other symbols to keep apart one that can't be doubled, a banned symbol, and a rearrangement of whole rounds. To be sure of any other, it has to try every order. With counts of 70 and 30 and `:repeat_times(3, up_to(1))`, 100 million steps didn't show that a round is impossible. The same goes for a Grower that's stuck because its tail is too short, or because of picks or what it carried on from.
- **Counts that the patterns barely allow.** Fresh tries only help if some of them get through. With counts of 24, 12, 8, 6, 5, 5 and `:mirror(up_to(1))`, 100 million steps didn't fill a tail of 60. They also get through less often as a round gets longer: with repeats and mirrors up to 1 forbidden, the slowest seed that was tried took 5 ms for four symbols of 25, and 60 ms for four of 250.
- **Very long rounds.** With only doubles forbidden, a round of up to 1,000 took at most 0.06 s, even if it was impossible, and 0.2 s with hundreds of symbols banned too. If one symbol has half of it, the time grows with the square of its length: about 1 s for 10,000, and 30 s for 50,000. A step also takes longer the more symbols have a count, so shuffling 100,000 different ones took 0.7 s.
- **Patterns that let a sequence run a long way into a dead end.** The search tries every variation of that run before it backs out, and for `generate` the whole sequence is the tail. With 40 symbols and phrases that only let them rise, `generate` took 20 s to find 20 of them, and hadn't found 25 after a minute. With 2 symbols and `:rearrangement(between(8, 32))`, it took 14 s to show that 62 is the longest.
- **Picking from a very long tail.** A pick checks the whole tail again. That took 0.05 ms for a tail of 1,000, and 0.1 s for a million. With a count for each of 10,000 different symbols and a tail as long, it took 9 ms, and with 100,000 it took 0.9 s. A pick that's accepted also makes the search forget its dead ends, so a long search may be repeated, even if it had ended stuck.
- **Long blocks in a sequence that loops.** `find_violations` reports every overlapping instance, and compares each in full. A loop of 12 symbols that runs for 10,000 has 2 million rearrangements, which took 23 s to list. With `up_to(32)` it took under 0.1 s.

## What's proved
These rules are proved of the calls in the table of calls, for all patterns, weights, counts, starts, picks and random numbers, with Int or Text as the symbol type. Other types run the same code, but are only tested, with Char and a variant.

Here, the *sequence* is `after`, then what was released, and then the tail. It's *valid* if it has none of your patterns and keeps any counts.

**Growing**
- After every step or pick, the sequence has no forbidden pattern. Every symbol that was grown is one of yours, with a weight or a count above 0.
- With counts, every finished round has exactly your counts, and an unfinished one never goes over them. That includes the symbols that you said were under way. It doesn't mean that an unfinished round can be finished.
- A released symbol is never taken back. `step` and `next` release exactly the symbol that they return, and only when the tail is full. The tail is never longer than you asked for.
- The sequence never shrinks. A step that changes it makes it one longer.
- `tail_length` is the size of `tail()`, and allocates nothing. For Text by weight, the loop under Limiting the work gives a sequence with no pattern, no longer than your size or your limit.
- `next` returns a symbol exactly when one can be played with a full tail after it.
- `generate` and `generate_in_rounds` return a valid sequence of your size, from your symbols, whenever there is one. Otherwise `Impossible` holds a longest valid one.

**Getting stuck**
- A Grower only says that it's stuck if no rewrite of the tail gives a longer valid sequence.
- A `step` that says so changes nothing. A `next` that says so releases nothing, and leaves the same tail or a longer one.
- No pick frees a Grower that's stuck.

**Picking**
- A pick that's accepted releases exactly the symbol at that index, once, and leaves the others in their order. One that's refused changes nothing at all.
- A pick is refused exactly when the tail doesn't have the index, or the new order wouldn't be valid. It gives the first reason that applies.

**Checking a sequence**
- `find_violations` reports every violation once, in order, and nothing else. `first_violation` returns the first of those.
- `first_excess` returns the first index that goes over its count, and none exactly when there isn't one.

**Errors, time and memory**
- A call gives a `SetupError` or a `CarryOnError` exactly when the table of calls says so, and its reason is true. If several reasons apply, which one you get isn't proved.
- Every call comes to an end, and repeated steps always make the sequence longer or say that it's stuck. No time limit is proved. The searches under What can be slow can take minutes or far longer.
- Of the symbols that it has released, a Grower keeps at most twice as many as your longest pattern can span, plus the tail's size. During a fresh try with counts, it also has a copy of at most one more span of them.
- No call panics, unless it runs out of memory, or you list over 2^31 different symbols, or it compares a block of over 2^38. But your arguments are checked as you pass them, so a negative `size`, `tail_size` or `under_way` panics, as do the mistakes under Patterns.

These are only tested:
- The odds. Each step is compared with a plain grower that draws from a bag (tests/model.tests), including after symbols are ruled out, the tail is regrown or a symbol is picked. With counts and a forbidden double, the real one skips some dead ends, so the two are compared each time that the sequence grows. With counts, the comparison ends where fresh tries would begin. Those draw with the same code, and their odds have one test of their own.
- That rounds are quick with just doubles forbidden (test/playlists.stet), and that a tail of one round is then enough.
- That bans and rearrangements of whole rounds are seen coming (test/conflicts.stet). What's proved is that the search never stops too soon because of them.
- That easy rounds are quick whatever the seed. test/seeds.stet holds three of them to a second with 1,000 seeds each, and the slowest of 200,000 seeds took 15 ms. It's a matter of odds: for the worst of the three, each further 5 ms or so made a wait ten times as rare.
- That limiting the work gives the same sequence as `generate`, and is quick (test/limited.stet). Each example here is built and run (test/readme.sh).
- The words of the error messages.
- That a seed repeats its sequence, and that `next` and `generate` take one number for each step.
- That real memory use stays flat, with weights or counts, and that the limit above doesn't overestimate a pattern's span.
- The examples in the table of patterns, and the helpers `evenly`, `up_to` and `between`.

To read the claims, start with unstutter.stet, which defines its terms at the end. The patterns are defined in src/patterns.stet, rounds in src/rounds.stet, and a pick's new order in src/search.stet. To catch a slip in those definitions, proved.stet words the patterns and the rounds a second way. For Text, it proves that both wordings forbid the same sequences, and that a whole run, with or without picks, has no pattern and has exact rounds.

To have the rules proved for your own symbol type, put a claim on a function of yours that makes the calls, as proved.stet does.
