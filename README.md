# unstutter
This Stet package makes random sequences that don't feel mechanical, for drills, playlists and stripes. You give it symbols, and the patterns to avoid, such as a block played twice, a mirrored run or a rearranged echo. It then gives you symbols for as long as you like. It can also find those patterns in a sequence that you already have.

It's proved that the output never has a pattern that you forbade, and that a symbol is never taken back. The odds and the speed are only tested. [What's proved](#whats-proved) has the details.

## Getting started
Add the package to your project, where DIR is this folder:

    stet add DIR local/unstutter

Save this as drill.stet, and run it with `stet run drill.stet`:

```stet
import random
import local/unstutter { Grower, Weighted, find_violations, generate, up_to }

fn main() {
  var rng = random.new(7)
  moves: List<Weighted<Text>> = [
    Weighted { symbol: "jab", weight: 3 },
    Weighted { symbol: "hook", weight: 2 },
    Weighted { symbol: "duck", weight: 1 },
  ]

  // Take one move at a time. No block of up to 8 moves ever comes twice in a row.
  var drill = Grower<Text>.new(moves, [:repeat(up_to(8))], tail_size: 16)
  calls = List.filled_by(10, _ => drill.next(edit rng))
  Console.print(calls.join(" "))

  // Or ask for a whole sequence at once.
  Console.print(generate(moves, [:repeat(up_to(8))], 6, edit rng).join(" "))

  // Or check a sequence that you already have.
  for found in find_violations("banana".char_list(), [:repeat(up_to(3))]) {
    Console.print("banana repeats at {found.start}..{found.end}")
  }
}
```

It prints:

```text
jab hook jab duck hook jab hook duck jab duck
jab hook duck jab hook jab
banana repeats at 1..5
banana repeats at 2..6
```

A Grower works ahead of you, and keeps a *tail* of symbols that it hasn't released yet. At a dead end it erases and regrows some of them. If no rewrite of the tail helps, `next` fails with `Stuck`, and what it released plus `tail()` is still a valid sequence.

A symbol can be anything that can be a Map's key. A weight is a u32, and sets the odds that its symbol is tried, among those not yet ruled out in that place. The patterns come first, so a heavy symbol often gets less than its share. demo/main.stet is a longer tour.

## Patterns
| Pattern | What it forbids | Example |
|-|-|-|
| `:repeat(blocks)` | A block played twice in a row | `abc abc` |
| `:repeat_times(3, blocks)` | A block played that many times in a row | `ab ab ab` |
| `:mirror(blocks)` | A block and its reverse, with at most one symbol between them | `ab ba`, `ab c ba` |
| `:rearrangement(blocks)` | A block and then the same symbols in any order, including the same one | `abc cab` |
| `:phrase(["red", "green"])` | Exactly those symbols in a row | |

`blocks` gives the block lengths that count. `up_to(8)` is 1 to 8, and `between(2, 8)` allows a *double*, such as `a a`. A length below 1, a backward range or fewer than 2 times is a caller's mistake, and panics.

## Rounds
Weights are only odds. To say exactly what comes out, give each symbol a count. A *round* holds each symbol exactly that many times. Rounds follow one another without end, and the patterns apply across their joins too.

```stet
import random
import local/unstutter { Counted, Grower, up_to }

fn main() {
  var rng = random.new(7)
  moves: List<Counted<Text>> = [
    Counted { symbol: "jab", count: 3 },
    Counted { symbol: "hook", count: 2 },
    Counted { symbol: "duck", count: 2 },
    Counted { symbol: "slip", count: 1 },
  ]

  var drill = Grower<Text>.in_rounds(moves, [:repeat(up_to(4))], tail_size: 8)
  for _ in 0..3 {
    round = List.filled_by(8, _ => drill.next(edit rng))
    Console.print(round.join(" "))
  }
}
```

It prints:

```text
jab slip jab duck jab hook duck hook
slip duck hook jab duck jab hook jab
slip jab hook jab duck hook duck jab
```

A count is a u32. The odds follow what the round has left, so with no patterns it's a fair shuffle.
- **To leave a symbol out, give it a count of 0.** If you *ban* it with a phrase of just that symbol, it keeps its places, so the first round is never finished.
- **Don't forbid a rearrangement that's a whole number of rounds long,** since every round rearranges the one before. With 8 songs and `:rearrangement(up_to(8))`, no sequence is longer than 15. Use `up_to(7)` or `between(9, 15)`.
- **A tail or an exact length often ends in a round that can't be finished.** If you'll carry on later, stop at the end of a round. Or keep only what a Grower has released without picks, from a tail at least as long as a round.

## Calls
| Call | What it does |
|-|-|
| `Grower<T>.new(symbols, avoid, tail_size)` | Starts a sequence, or with `after: earlier` continues one. It fails with a `SetupError` if no weight is above 0, a symbol is listed twice, or `earlier` already has a pattern. |
| `Grower<T>.in_rounds(counts, avoid, tail_size)` | Does the same with counts. With `after: earlier, under_way: 2`, the last 2 of `earlier` begin the first round, and those before them matter only to the patterns. `under_way` is 0 unless you give it. It also fails with a `CarryOnError` if `earlier` is shorter than that (`:too_few_symbols`), or those symbols don't fit in one round (`:does_not_fit`). |
| `grower.next(edit rng)` | Grows the sequence until a symbol is released, and returns it, or fails with `Stuck`. |
| `grower.step(number)` | Uses one random u64 to try or erase one symbol, and returns the symbol that it released, if any. It can fail with `Stuck` too. You can stop after any step, and carry on later. |
| `grower.tail()` | Returns a copy of the tail, which you can add to what was released when you finish. |
| `grower.tail_length()` | Returns its size without copying it, so you can ask after every step. |
| `grower.pick(index)` | Releases the symbol at that index of the latest `tail()` at once, and returns it, or fails with a `PickError`. |
| `generate(symbols, avoid, size, edit rng)` | Returns exactly `size` symbols. If no such sequence exists, it fails with `Impossible`, which holds a longest one. |
| `generate_in_rounds(counts, avoid, size, edit rng)` | Does the same with counts. `size` is in symbols, and may end partway through a round. |
| `find_violations(sequence, avoid)` | Returns each violation's `start`, `end` and `pattern`, which is an index into `avoid`. They're in order of where they end. |
| `first_violation(sequence, avoid)` | Returns the first of those, or none. |
| `first_excess(sequence, counts)` | Returns the first index at which a symbol goes over its round's count, or none. Rounds begin at index 0, and an unlisted symbol has a count of 0. |
| `evenly(symbols)` | Gives each symbol the same weight. |

The two `generate` calls and `first_excess` refuse weights or counts with a `SetupError`, as `Grower.new` does.

### Picking from the tail
If you show the tail as an "up next" list, `pick` plays one of its symbols now. You can pick at any time between calls, even once it's stuck, and it takes no random number. The others stay in their order, and the tail fills up again before a step releases anything more.

A pick is refused for the first of these reasons that applies: the tail has `:no_such_index`, the new order `:makes_pattern`, or it `:breaks_counts`. So index 0 is only refused if the tail is empty. A pick doesn't look beyond the tail, so it can lead to getting stuck. With counts, even picking index 0 several times running can do that.

### Limiting the work
`next` and the two `generate` calls never give up. If other people choose the patterns, set a limit by taking the steps yourself, with a tail of the size that you want. The same seed gives the same sequence as `generate`, in about the same time. With counts, start from `Grower<T>.in_rounds`.

```stet
import random
import local/unstutter { Grower, evenly, up_to }

const size = 100_000
const max_steps = 1_000_000

fn main() {
  var rng = random.new(1)
  var grower = Grower<Int>.new(evenly([1, 2, 3, 4]), [:repeat(up_to(8))], tail_size: size)
  for _ in 0..max_steps {
    if grower.tail_length() == size { break }
    _ = grower.step(rng.next()) catch _ { break }
  }

  // This is valid however it stopped, but may be shorter than you wanted.
  sequence = grower.tail()
  Console.print("{sequence.size} of {size} symbols")
}
```

It prints:

```text
100000 of 100000 symbols
```

### Choosing a tail
A Grower that's stuck stays stuck, so be generous. A long tail costs little until it's needed, and then the search can take exponentially longer. No tail helps if there are too few symbols: two can avoid repeats for only 3 places, and three can avoid rearrangements for only 7.

With counts, make the tail as long as a round, since a shorter one may not reach the choice that spoiled it. If only doubles are forbidden, it then never gets stuck, unless one symbol has over half of the round, or picks or carrying on leave a round that can't be finished. When a search with counts stalls, it also makes short *fresh tries* from further back in the tail.

## What's proved
These rules are proved for all patterns, weights, counts, starts, picks and random numbers, with Int or Text as the symbol type. The *sequence* is `after`, then what was released, and then the tail. It's *valid* if it has none of your patterns and keeps any counts.

- After every step or pick, the sequence is valid. Every symbol that was grown is one of yours, with a weight or a count above 0.
- Every finished round has exactly your counts, and an unfinished one never goes over them, including the symbols that were under way. That doesn't mean that it can be finished.
- A released symbol is never taken back. `step` and `next` release exactly the symbol that they return, and only when the tail is full. The tail is never longer than you asked for, and a step only changes the sequence to make it one longer.
- `next` returns a symbol exactly when one can be played with a full tail after it. A Grower only says that it's stuck if no rewrite of the tail gives a longer valid sequence. That `step` changes nothing, and that `next` releases nothing and leaves the same tail or a longer one.
- The two `generate` calls return a valid sequence of your size whenever there is one. Otherwise `Impossible` holds a longest one.
- A pick that's accepted releases exactly the symbol at that index, and leaves the others in their order. It's refused exactly when one of its three reasons applies, gives the first, and then changes nothing. No pick frees a Grower that's stuck.
- `find_violations` reports every violation once, in order, and nothing else. `first_violation` and `first_excess` return the first fault, and none exactly when there isn't one.
- A `SetupError` or a `CarryOnError` comes exactly when this page says so, and its reason is true.
- `tail_length` is the size of `tail()`, and allocates nothing. For Text by weight, the loop under Limiting the work gives a sequence with no pattern, no longer than your size or your limit.
- Every call ends, and repeated steps always make the sequence longer or say that it's stuck.
- Between calls, a Grower keeps at most twice as many released symbols as your longest pattern can span, plus the tail's size. For as long as a fresh try lasts, it also has a copy of at most one more span. `after` counts as released.
- No call panics, unless it runs out of memory, or you list over 2^31 different symbols, or it compares a block of over 2^38. But a negative `size`, `tail_size` or `under_way` panics as you pass it, as do the mistakes under Patterns.

To read the claims, start with unstutter.stet. To catch a slip in their definitions, proved.stet words the patterns and the rounds a second way, and proves for Text that both wordings agree. To have the rules proved for your own symbol type, put a claim on a function of yours that makes the calls, as it does.

## What's only tested
- Other symbol types run the same code, and are tested with Char and a variant.
- The odds are compared with a plain grower that draws from a bag. With counts, that ends where fresh tries begin, and their odds have one test of their own.
- Tests show that a seed repeats its sequence, that each step takes one number, and that limiting the work gives the same sequence as `generate`.
- No time limit is proved. Scripts time rounds with just doubles forbidden, rounds that bans or rearrangements make impossible, and three easy rounds with 1,000 seeds each. That no seed is slow for those three is a matter of odds. That a round's tail is enough for doubles is only tested too.
- The proved limit on memory counts symbols, and not bytes. Tests show that real memory use doesn't grow with the sequence, the rounds played, the size of a count or the length of a stall, and that a pattern's span isn't overestimated.
- Which error comes first when several apply to a new Grower is only tested, as are the errors' words, the helpers `evenly`, `up_to` and `between`, and this page's examples and their output.

## Limits and speed
Most requests are quick. Releasing a million symbols took these times, with one seed:

| Symbols | Avoiding | Tail | Time |
|-|-|-:|-|
| 3 even weights | `:repeat(up_to(32))` | 8 | 0.2 s |
| 4 even weights | `:rearrangement(up_to(32))` | 32 | stuck after 35,768 |
| 4 even weights | `:rearrangement(up_to(32))` | 64 | 1.3 s |
| Counts of 24, 12, 8, 6, 5, 5 | `:repeat(up_to(1))` | 20 | stuck after 39 |
| Counts of 24, 12, 8, 6, 5, 5 | `:repeat(up_to(1))` | 60 | 0.15 s |

These are the limits that you may meet:
- **A heavy symbol tends to end its round in alternation.** With counts of 24, 12, 8, 6, 5, 5 and no doubles, it had five of the last ten places in 961 of 1,000 rounds, and five of the first ten in 65.
- **A very long round is slow if one symbol has half of it,** and slower still with many other symbols. One symbol of 5,000 with 5,000 symbols of one, and no doubles, took over 20 s for a round. With the other half shared among four symbols, it took about 1 s.
- **With weights too, a possible length can be slow,** if the patterns let a sequence run a long way into a dead end. Two even symbols, with rearrangements from 10 to 20 forbidden, took about 40 s for 100 with seed 3.
- **Counts that the patterns rule out, or barely allow, can take far longer.** The search sees only three conflicts coming: too few other symbols to keep apart one that can't be doubled, a ban, and a rearrangement of whole rounds. For any other it may try every order, as it does when a short tail, picks or carrying on leave it stuck. With counts of 70 and 30 and never three alike in a row, 100 million steps gave no answer. Ease the patterns, shorten the round or limit the work.
- **A pick checks the whole tail again.** That took 0.1 s for a tail of a million, and 0.9 s for 100,000 symbols that each had their own count.
- **`find_violations` reports every overlapping instance.** A loop of 12 symbols that runs for 10,000 has 2 million rearrangements, which took 23 s to list. With `up_to(32)` it took under 0.1 s.
