# Notes

## Open questions about the spec
None.

## Rules that must always hold
1. My sequence never contains a pattern that I forbade, up to the block length that I chose.
2. Every finished round has exactly my counts, and an unfinished one never goes over them, whatever was erased or picked on the way.
3. Only my symbols are played, at the odds that I gave, and the same random numbers and picks give the same sequence. With counts, the odds are what the round has left of each symbol.
4. A symbol is released to me as soon as it leaves the tail, and is never taken back.
5. A search always ends. I'm told that it's stuck exactly when no way of rewriting the tail makes the sequence longer and keeps my patterns and any counts, and the valid sequence so far is then still there, tail and all.
6. When I ask for an exact length, I get it if any valid sequence is that long, and otherwise I get a longest one.
7. A pick that's accepted releases exactly the symbol that I pointed at, once, and nothing else. One that's refused changes nothing, so the same numbers then give the same sequence as if I had never asked.
8. When I check a sequence for patterns, every violation is reported, and nothing else is. When I check it against counts, I get the first index that goes over, or none.
9. Whatever the seed, each of these rounds is dealt within a second: two symbols of 500 with never three alike in a row, four of 100 with no repeats up to 3, and four of 25 with no repeats or mirrors up to 1.

## Other rules
- An empty phrase forbids nothing, and a phrase may name symbols that are never played.
- A symbol that's listed twice is refused even if one of its weights or counts is 0.
- A pattern that's listed twice has its violations reported twice, once for each index.
- `next` and `generate` take one number from the generator for each step, even a step that erases. That number, modulo the total odds of the symbols that are left, chooses among them in the order that they were listed.
- The step that releases a symbol may also rewrite the tail, so that symbol needn't be the one that `tail()` last showed first.
- A symbol is only ruled out early if it can't lead to a longer sequence.
- An erased symbol goes back to its own round, even if the next round had begun.
- With counts, once the sequence hasn't grown for 1,000 steps, about one step in eight goes to fresh tries, at the same odds. They try symbols that the main search may have ruled out, and leave it where it was unless they make the sequence longer.
- When I carry on, a new round begins if the symbols under way make a whole one. If several things are wrong, I'm told of the counts first, then of a pattern in the earlier sequence, and then of the round under way.
- A banned symbol with a count is still tried at its usual odds, and I'm told that it's stuck as soon as the others are used up.
- If a rearrangement of a whole number of rounds is forbidden, I'm told that it's stuck as soon as the sequence is one short of twice that many rounds. When I carry on, whole rounds just before the round under way count toward that.
- If nothing is forbidden but single symbols, and the same symbol twice in a row, one round of up to 1,000 symbols takes under a second, whatever the counts, and even if it's impossible.
- After a pick that's accepted, the search starts again from the end of the tail, with nothing ruled out. So a Grower that was stuck may take some steps to say so again.
