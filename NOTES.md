# Notes

## Open questions about the spec
None.

## Rules that must always hold
1. My sequence never contains a pattern that I forbade, up to the block length that I chose.
2. A symbol that was released to me is never taken back, and it's released as soon as it leaves the tail.
3. I'm told that it's stuck exactly when no way of rewriting the tail makes the sequence longer and keeps my patterns and any counts. A search always ends, one way or the other.
4. Getting stuck costs me nothing: the valid sequence so far is still there, tail and all.
5. When I check a sequence for patterns, every violation is reported, and nothing else is. When I check it against counts, I get the first index that goes over, or none.
6. Only my symbols are played, at the odds that I gave, and the same random numbers and picks give the same sequence. With counts, the odds are what the round has left of each symbol.
7. When I ask for an exact length, I get it if any valid sequence is that long, and otherwise I get a longest one.
8. Every finished round has exactly my counts, and an unfinished one never goes over them, whatever was erased or picked on the way.
9. A pick that's accepted releases exactly the symbol that I pointed at, once, and nothing else.
10. A pick that's refused changes nothing: the same numbers then give the same sequence as if I had never asked.
11. Whatever the seed, each of these rounds is dealt within a second: two symbols of 500 with never three alike in a row, four of 100 with no repeats up to 3, and four of 25 with no repeats or mirrors up to 1.

## Other rules
- A mirror may have a symbol in its middle, so both `a b b a` and `a b c b a` are mirrors, with a block of 2.
- The spec's "other chosen patterns" are a block played many times, and an exact phrase.
- Weights are the odds of each try, and not shares of the output.
- A search never gives up by itself, however long it takes. Stepping is the way to limit the work.
- An empty phrase forbids nothing, and a phrase may name symbols that are never played.
- A symbol that's listed twice is refused even if one of its weights or counts is 0.
- A pattern that's listed twice has its violations reported twice, once for each index.
- The step that releases a symbol may also rewrite the tail, so that symbol needn't be the one that `tail()` last showed first.
- `next` and `generate` take one number from the generator for each step, even a step that erases.
- A step's number, modulo the total weight of the symbols that are left, chooses among them in the order that they were listed. With counts, a symbol's weight is what its round has left of it.
- With counts, once the sequence hasn't grown for 1,000 steps, about one step in eight goes to regrowing the end of the tail afresh, at the same odds. Those steps try symbols that the main search may have ruled out, and leave it where it was unless they make the sequence longer.
- An erased symbol goes back to its own round, even if the next round had begun.
- A symbol is only ruled out early if it can't lead to a longer sequence. So a sequence may end with the start of a round that could never be finished.
- When I carry on, the symbols before the round under way matter only to the patterns. If those of the round under way make a whole round, a new one begins.
- If several things are wrong when I carry on in rounds, I'm told of the counts first, then of a pattern in the earlier sequence, and then of the round under way.
- Memory doesn't grow with the size of a count, or with the rounds played.
- A phrase of one symbol bans it. If that symbol has a count, it keeps its places and is tried at its usual odds, so the first round is never finished. I'm told that it's stuck as soon as the others are used up.
- If nothing is forbidden but single symbols, and the same symbol twice in a row, one round of up to 1,000 symbols takes under a second, whatever the counts, and even if it's impossible.
- If a rearrangement of a whole number of rounds is forbidden, I'm told that it's stuck as soon as the sequence is one short of twice that many rounds. When I carry on, whole rounds just before the round under way count toward that.
- I can pick a symbol by its index in the tail as I would read it, at any time between calls. It takes no random number. The others stay in their order, and the tail fills up again before a step releases anything more.
- A pick is refused exactly when the tail has no such index, or when what was released, then the picked symbol, and then the rest of the tail would have a pattern or go over a count. If several of those apply, I'm told of the first.
- A pick is accepted even if I'll get stuck because of it, and no pick frees a Grower that's stuck.
- After a pick that's accepted, the search starts again from the end of the tail, with nothing ruled out. So a Grower that was stuck may take some steps to say so again.
