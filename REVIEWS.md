# Reviews

## 2027-01-09, at ca7f522
I found no wrong sequence, lost symbol or unexpected panic. I found two searches that take minutes where they needn't, and one piece of advice that's wrong.

### Bugs, worst first
The symbols are the Ints from 0, in order, and the generator is `random.new(seed)`. Times are from a built program.

**1. With perfectly even counts, an unlucky seed takes minutes to deal one easy round.** Call `generate_in_rounds` with the size of one round:

| Counts | Avoiding | Seeds 0 and 2 | Unlucky seed |
|-|-|-|-|
| four of 100 | `:repeat(up_to(3))` | 0.1 ms | 66: no answer in 300 s |
| two of 500 | `:repeat_times(3, up_to(1))` | 3 ms at most | 28: 185 s |
| four of 25 | `:repeat(up_to(1))` and `:mirror(up_to(1))` | 0.3 ms at most | 1: 23 s, and 120: 50 s |

- The right answer is a valid round, within seconds. Such rounds are plentiful, and most seeds find one at once. These are ordinary requests, such as 1,000 trials of two kinds with never three alike in a row. README.md warns of uneven counts, and says that a longer tail helps where they're fairly even.
- In each row, 1 or 2 of the seeds from 0 to 199 needed over 200 million steps. The rounds that did come out were valid.
- A Grower that runs for long meets the same thing. Take six counts of 10, the last row's patterns, a tail of 60 and seed 1. Five calls of `next` took 2 to 7 s each, and a million symbols weren't out after 240 s. Seeds 2 and 3 also had a wait of over 100 million steps.

**2. Banning one counted symbol makes a small shuffle hang.** Give 20 symbols a count of 1 each, avoid `:phrase([0])`, and ask `generate_in_rounds` for 20, with seed 1.
- The right answer is `Impossible`, holding the other 19 in any order, at once: symbol 0 can never be played, and no other rule applies.
- There was no answer in 240 s. With 10 symbols it took 0.1 s, with 11 it took 1.1 s, and with 12 it took 12 s. README.md says that such a dead end is found by trying every order, but only under the heading of uneven counts.

**3. README.md's advice on carrying on doesn't hold for a tail that's shorter than a round.** It says that to avoid a round that can't be finished, you can "keep only what a Grower has released without picks". Take its jab 3, hook 2 and duck 1, with no doubles, a tail of 2 and seed 19. Call `next` twice, and carry on from those two with `under_way: 2` and a tail of 6.
- By that advice, the round can be finished.
- It released `hook duck`, which is README.md's own example of a round that can't be, and the new Grower was stuck with `jab hook jab`. With counts of 24, 12, 8, 6, 5, 5, and 35 symbols released from a tail of 10, 268 of 1,000 seeds were stuck when I carried on with a tail of 60. None was when both tails were 60. The code keeps NOTES.md's rules here, so it may be only the advice that's wrong.

### Known gaps, for the owner to decide
- **Just skipping ahead can get a Grower stuck for good.** Take jab 3, hook 2 and duck 1, with no doubles, a tail of 6 and seed 3. After `next` three times and `pick(0)` five times, `next` says that it's stuck. Without the picks it never would be, and none of them changed the order. That happened for 256 of 1,000 seeds, and for none with four picks. Should a pick be refused when it leaves a round that can't be finished?
- **An exact length often ends in a round that can't be finished.** With counts of 24, 12, 8, 6, 5, 5 and no doubles, I asked for 50 symbols. For 809 of 1,000 seeds, carrying on from them was stuck at once.
- **`next` and the two `generate` calls can't be told to give up.** That's what makes bugs 1 and 2 hang the caller, who has to use `step` to set a limit.

### What else I tried
- README.md's three examples, from another project that added the package.
- Symbols that are optionals (with `none` as a symbol), lists, tuples, bytes, the extreme Ints, and empty or look-alike text. With picks, each gave the same sequence as small Ints did.
- Blocks, times, tails and sizes of 2^56, counts at the top of a u32, a tail and a size of 0, and extreme indexes for `pick`.
- 40,000 runs with only doubles forbidden and one symbol near half of the round, with many tails, bursts of picks and carrying on. All were valid, and no symbol took over 40,000 steps. With a tail of a round or more and no picks, none was stuck unless a symbol had over half.
- Very uneven weights against repeats, mirrors and rearrangements, for 10,000 symbols. All were quick.
- The list of claims, for each of Int and Text. Every call in README.md's table is proved for both.
