# Reviews

## 2027-01-09, at ca7f522
I found no wrong sequence, lost symbol or unexpected panic. I found two searches that take minutes where they needn't, and one piece of advice that's wrong.

### Bugs, worst first
The symbols are the Ints from 0, in order, and the generator is `random.new(seed)`. Times are from a built program.

**1. With perfectly even counts, an unlucky seed takes minutes to deal one easy round.** Call `generate_in_rounds` with the size of one round:

| Counts | Avoiding | Seeds 0 and 2 | Unlucky seed |
|-|-|-|-|
| four of 100 | `:repeat(up_to(3))` | 0.1 ms | 66: no answer in 300 s |
| two of 500 | `:repeat_times(3, up_to(1))` | 3 ms at most | 28: 185 s |
| four of 25 | `:repeat(up_to(1))` and `:mirror(up_to(1))` | 0.3 ms at most | 1: 23 s, and 120: 50 s |

- The right answer is a valid round, within seconds. Such rounds are plentiful, and most seeds find one at once. These are ordinary requests, such as 1,000 trials of two kinds with never three alike in a row. README.md warns of uneven counts, and says that a longer tail helps where they're fairly even.
- In each row, 1 or 2 of the seeds from 0 to 199 needed over 200 million steps. The rounds that did come out were valid.
- A Grower that runs for long meets the same thing. Take six counts of 10, the last row's patterns, a tail of 60 and seed 1. Five calls of `next` took 2 to 7 s each, and a million symbols weren't out after 240 s. Seeds 2 and 3 also had a wait of over 100 million steps.

**2. Banning one counted symbol makes a small shuffle hang.** Give 20 symbols a count of 1 each, avoid `:phrase([0])`, and ask `generate_in_rounds` for 20, with seed 1.
- The right answer is `Impossible`, holding the other 19 in any order, at once: symbol 0 can never be played, and no other rule applies.
- There was no answer in 240 s. With 10 symbols it took 0.1 s, with 11 it took 1.1 s, and with 12 it took 12 s. README.md says that such a dead end is found by trying every order, but only under the heading of uneven counts.

**3. README.md's advice on carrying on doesn't hold for a tail that's shorter than a round.** It says that to avoid a round that can't be finished, you can "keep only what a Grower has released without picks". Take its jab 3, hook 2 and duck 1, with no doubles, a tail of 2 and seed 19. Call `next` twice, and carry on from those two with `under_way: 2` and a tail of 6.
- By that advice, the round can be finished.
- It released `hook duck`, which is README.md's own example of a round that can't be, and the new Grower was stuck with `jab hook jab`. With counts of 24, 12, 8, 6, 5, 5, and 35 symbols released from a tail of 10, 268 of 1,000 seeds were stuck when I carried on with a tail of 60. None was when both tails were 60. The code keeps NOTES.md's rules here, so it may be only the advice that's wrong.

### Known gaps, for the owner to decide
- **Just skipping ahead can get a Grower stuck for good.** Take jab 3, hook 2 and duck 1, with no doubles, a tail of 6 and seed 3. After `next` three times and `pick(0)` five times, `next` says that it's stuck. Without the picks it never would be, and none of them changed the order. That happened for 256 of 1,000 seeds, and for none with four picks. Should a pick be refused when it leaves a round that can't be finished?
- **An exact length often ends in a round that can't be finished.** With counts of 24, 12, 8, 6, 5, 5 and no doubles, I asked for 50 symbols. For 809 of 1,000 seeds, carrying on from them was stuck at once.
- **`next` and the two `generate` calls can't be told to give up.** That's what makes bugs 1 and 2 hang the caller, who has to use `step` to set a limit.

### What else I tried
- README.md's three examples, from another project that added the package.
- Symbols that are optionals (with `none` as a symbol), lists, tuples, bytes, the extreme Ints, and empty or look-alike text. With picks, each gave the same sequence as small Ints did.
- Blocks, times, tails and sizes of 2^56, counts at the top of a u32, a tail and a size of 0, and extreme indexes for `pick`.
- 40,000 runs with only doubles forbidden and one symbol near half of the round, with many tails, bursts of picks and carrying on. All were valid, and no symbol took over 40,000 steps. With a tail of a round or more and no picks, none was stuck unless a symbol had over half.
- Very uneven weights against repeats, mirrors and rearrangements, for 10,000 symbols. All were quick.
- The list of claims, for each of Int and Text. Every call in README.md's table is proved for both.

## 2027-01-09, a second review, at 3e08db0
I looked where the review above didn't, and found no wrong sequence, lost symbol or panic either. I found two more ways to wait minutes for an easy answer. The code hasn't changed, so the three bugs above are still open.

### Bugs, worst first
As above, the symbols are the Ints from 0 unless I name them, and the generator is `random.new(seed)`. Times are from a built program, with up to four running at once on four cores.

**1. Rounds hang when rearrangements as long as a round are forbidden.** Give 8 symbols a count of 1 each, avoid `:rearrangement(up_to(8))`, and ask `generate_in_rounds` for 16, with seed 1.
- The right answer is `Impossible`, holding 15 symbols, at once. Any finished round is a rearrangement of the one before, so a second round can never be finished, whatever the counts. Asking for 15 gives `5 7 2 4 6 1 0 3 1 0 2 4 5 3 7` in 0.02 ms.
- There was no answer in 400 s. With `up_to(10)` and a size of 20, six symbols took 0.1 s and seven took 8 s.
- A Grower hangs too. Take 12 songs of count 1, `:rearrangement(up_to(12))`, seed 1 and a tail of 16, which is within README.md's "10 to 20". It releases 7 songs, and the next call of `next` should say that it's stuck. It hadn't returned after 300 s. With `up_to(11)`, the same Grower releases 100,000 in 0.03 s.
- It's an easy request to make: shuffle an album over and over, and avoid the echoes that the spec leads with. README.md warns in general that counts can be slow, but never says that these two rules conflict. Its advice for even counts that get stuck is a longer tail, which can't help here.

**2. README.md's way to limit the work takes thousands of times as long as the work.** It says to "call `step` on a Grower whose tail is the size that you want, until `tail()` is that long". Do that with `while grower.tail().size < size { _ = grower.step(rng.next()) }`, the Texts jab, hook, duck and slip at even weights, `:repeat(up_to(8))` and seed 1.

| Size | Steps | `generate` | As README.md says |
|-:|-:|-:|-:|
| 10,000 | 14,026 | 2 ms | 0.9 s |
| 100,000 | 140,153 | 16 ms | 75 s |
| 200,000 | 280,186 | 52 ms | 406 s |

- The right answer is the same sequence in about the time that `generate` takes, since it's the same search, at 1.4 steps a symbol. The sequences were the same, but took the times above.
- A limit on the steps doesn't catch it, and this is the only way that README.md gives to put a limit on `generate`. A Grower has no other call that says how long its tail is. The cost of `tail()` isn't under "What can be slow".

### Known gaps, for the owner to decide
- **An uneven round usually ends in a mechanical alternation.** Take README.md's counts of 24, 12, 8, 6, 5, 5 with no doubles, one round, and seeds 0 to 999. In 924 rounds, the commonest symbol had every other one of the last 10 places. Only 12 rounds began that way. In the median round, it did so for the last 24 of the 60 places. That follows from NOTES.md's odds, and breaks no rule, but it's the feel that the spec sets out to avoid, and README.md doesn't mention it. Should a round be as varied at its end as at its start?
- **Two of README.md's slow cases multiply, even with only doubles forbidden.** Give one symbol half of a round, and the rest a count of 1 each, as with a rest between different cues. With seed 0, a round of 10,000 took 20 s, where README.md gives 0.9 s, and one of 20,000 took 248 s. A round of 20,000 with two symbols took 5 ms, and with all different ones 64 ms.
- **With weights too, the seed can decide how long a short sequence takes.** Take two even symbols, `:rearrangement(between(10, 20))` and a size of 100. `generate` took 0.6, 15, 17, 47 and 5 s with seeds 0 to 4. README.md names this kind of dead end, but its example of it is a length that's impossible.

### What else I tried
- About 500 mixes of weights and patterns, with 2 to 5 symbols, including `:repeat_times` and blocks that start above 1. A search only reached my limit, of 5 or 10 million steps, with two symbols and rearrangements whose shortest block was 8 or more.
- Five rows of README.md's tables that release a million, with 40 to 100 seeds each. None had a long wait. One got stuck once: 5 symbols with a tail of 8, after 130,845 with seed 33.
- The ticket's "seed for seed, and as fast", against the commit before picks. A million symbols were the same, and about as quick, for two sets of weights and two of counts, with three seeds each.
- The fair shuffle: 1.2 million rounds of 2, 1, 1, with tails of 0, 3 and 9. All 12 orders came within 0.6% of their share.
- Copying a Grower in the middle of a search, and stepping and picking on another copy. The saved one carried on just as the original did, for 2,000 seeds.
- A listener who taps at random after every fifth symbol, with four of README.md's setups and 1,000 seeds each. Single taps never got it stuck. Three at a time did so only for jab 3, hook 2 and duck 1, with 368 seeds, which is the first gap in the review above.
- Forbidding doubles with a phrase for each symbol. A round of 1,000 with 501 symbols took 0.6 s, which is within NOTES.md's second.
- README.md's advice on proving the rules for your own type, from another project, with a variant and `generate`. The claim was proved.
