# unstutter
A Stet package that grows sequences without repeated blocks, mirrored runs or rearranged echoes, for drills, playlists and stripes that shouldn't feel mechanical. You give it weighted symbols, patterns to avoid and random numbers. At a dead end it erases and regrows a short tail, and it releases each symbol as it leaves that tail. It can also locate patterns in a sequence that you already have.

Add it to your project, where DIR is this folder:

    stet add DIR local/unstutter

```stet
import random
import local/unstutter { Grower, Weighted, evenly, find_violations, generate, up_to }

fn main() {
  var rng = random.new(7)

  // One symbol at a time, for as long as you like.
  moves: List<Weighted<Text>> = [
    Weighted { symbol: "jab", weight: 3 },
    Weighted { symbol: "hook", weight: 2 },
    Weighted { symbol: "duck", weight: 1 },
  ]

  var drill = Grower<Text>.new(moves, [:repeat(up_to(8))], tail_size: 16)
  for _ in 0..10 {
    move = drill.next(edit rng) catch _ {
      Console.print("stuck, but it can end with {drill.tail()}")
      break
    }

    Console.print(move)
  }

  // A whole sequence at once.
  stripes = generate(evenly([1, 2, 3, 4]), [:rearrangement(up_to(10))], 20, edit rng)
  Console.print("{stripes}")

  // This prints 1..5 and 2..6, for "anan" and "nana".
  for found in find_violations("banana".char_list(), [:repeat(up_to(3))]) {
    Console.print("{found.start}..{found.end}")
  }
}
```

A symbol can be anything that can be a Map's key, such as a Text, a number or your own variant. demo/main.stet is a longer tour.

## Patterns
| Pattern | Forbids | Such as |
|-|-|-|
| `:repeat(blocks)` | A block played twice in a row | `abc abc` |
| `:repeat_times(3, blocks)` | A block played that many times in a row | `ab ab ab` |
| `:mirror(blocks)` | A block and its reverse, with at most one symbol between them | `ab ba`, `ab c ba` |
| `:rearrangement(blocks)` | A block and then the same symbols in any order, which includes a repeat | `abc cab` |
| `:phrase(["red", "green"])` | Exactly those symbols in a row | |

`blocks` gives the block lengths that count. `up_to(8)` is 1 to 8, and `between(2, 8)` leaves out single symbols, so that `a a` is allowed. A length below 1, a backward range or fewer than 2 times is a caller's mistake, and panics.

## Calls
| Call | What it does |
|-|-|
| `Grower<T>.new(symbols, avoid, tail_size)` | Starts a sequence, or with `after: earlier` continues one. It fails with a `SetupError` if no weight is above 0, a symbol is listed twice, or `earlier` already has a violation. |
| `grower.next(edit rng)` | Grows the sequence until a symbol is released, and returns it, or fails with `Stuck`. |
| `grower.step(number)` | Uses one random u64 to try or erase one symbol, and returns the symbol that it released, if any. It can fail with `Stuck` too. Use it for your own source of numbers, or to limit the work: you can stop after any step and carry on later. |
| `grower.tail()` | Returns the revisable symbols. What was released plus these is always valid, so add them when you finish. |
| `generate(symbols, avoid, size, edit rng)` | Returns exactly `size` symbols. If no such sequence exists, it fails with `Impossible`, which holds a longest one. |
| `find_violations(sequence, avoid)` | Returns each violation's `start`, `end` and `pattern`, which is an index into `avoid`. They're in order of where they end. |
| `first_violation(sequence, avoid)` | Returns the first of those, or none. |

A weight is a u32, and sets the odds that a symbol is tried, among those not yet ruled out in that place. The patterns come first, so a heavy symbol often gets less than its share. The same random numbers give the same sequence.

## Choosing a tail
A Grower that's stuck stays stuck, so be generous. Once it's full, a long tail costs little until it's needed. Then the search can take exponentially longer, and `next` and `generate` never give up early. If other people choose the patterns, call `step` with a limit of your own.

These were measured with even weights and one seed:

| Symbols | Avoiding | Tail | Releasing a million |
|-:|-|-:|-|
| 3 | `:repeat(up_to(32))` | 8 | 0.2 s |
| 3 | `:repeat(up_to(1000))` | 256 | 3.7 s |
| 5 | `:rearrangement(up_to(32))` | 8 | 0.2 s |
| 4 | `:rearrangement(up_to(32))` | 32 | stuck after 35,768 |
| 4 | `:rearrangement(up_to(32))` | 64 | 1.3 s |

No tail helps if there are too few symbols: two can avoid repeats for only 3 places, and three can avoid rearrangements for only 7. A Grower forgets what no pattern can reach, in `after` too, so its memory depends on your longest pattern and its tail, and not on how long the sequence gets.

## What can be slow
- **Patterns that let a sequence run a long way into a dead end.** The search tries every variation of that run before it backs out, and for `generate` the whole sequence is the tail. With 40 symbols and phrases that only let them rise, `generate` took 20 s to find 20 of them, and hadn't found 25 after a minute. With 2 symbols and `:rearrangement(between(8, 32))`, it took 14 s to show that 62 is the longest. To limit the work, call `step` on a Grower whose tail is the size that you want, until `tail()` is that long.
- **Long blocks in a sequence that loops.** `find_violations` reports every overlapping instance, and compares each in full. A loop of 12 symbols that runs for 10,000 has 2 million rearrangements, which took 23 s to list. With `up_to(32)` it took under 0.1 s.

## What's proved
These are proved of the calls above, for all symbols, patterns, weights, starts and random numbers:
- After every step, what was released plus the tail has no forbidden pattern, even across the join with `after`. Every symbol that was grown is one of yours, with a weight above 0.
- A released symbol is never taken back. `step` and `next` release exactly the symbol that they return, and only when the tail is full. The tail is never longer than you asked for.
- The sequence never shrinks, and a step only changes it in order to grow it by one.
- It says that it's stuck only if no way of rewriting the tail makes the sequence longer. A `step` that says so changes nothing. A `next` that says so releases nothing, and leaves the same tail or a longer one.
- Every call comes to an end, and so does calling `step` until the sequence grows or is stuck. So `next` returns a symbol exactly when one can be played with a full tail after it. The proof doesn't say that this is quick.
- `generate` returns a sequence of your size, from your symbols and with no forbidden pattern, whenever there is one. Otherwise `Impossible` holds a valid sequence, and none is longer.
- `Grower.new` and `generate` give a `SetupError` only for the reasons above, and always for those. The reason that they give is true.
- `find_violations` reports every violation once, in order, and nothing else. `first_violation` returns the first of those.
- A Grower keeps no more of the released symbols than twice the longest stretch that a pattern can span, plus the tail's size.
- None of these calls panics, short of running out of memory, or overflowing a sum with over 2^31 symbols or a block of over 2^38. Those two sums are checked at run time, as are the block lengths and times in your patterns.

The patterns are defined in src/patterns.stet, and the other terms at the end of unstutter.stet. proved.stet words the patterns a second way. For Text, it proves that both wordings forbid exactly the same sequences, and that a whole run has none of the patterns.

The prover checks generic code one type at a time. All of this is proved with Int and with Text as the symbol type. Other types run the same code, and the tests use Char and a variant. To have it proved for yours, put a claim on a function of your own that makes the calls, as proved.stet does.

These are only tested:
- The odds. Each step is compared with a plain grower that draws from a bag (tests/model.tests), including after symbols are ruled out and the tail is regrown.
- That a seed repeats its sequence, and that `next` and `generate` take one number for each step.
- That forgetting symbols really frees their memory, and that the limit on what's kept doesn't overestimate a pattern's span.
- The examples in the table of patterns, and the helpers `evenly`, `up_to` and `between`.
