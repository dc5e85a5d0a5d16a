# Notes

## Open questions about the spec
- **Is `a b c b a` a "mirrored run"?** The spec doesn't say whether a mirror may have a symbol in its middle. Here it may, so both `a b b a` and `a b c b a` are mirrors, with a block of 2.
- **What are the "other chosen patterns"?** Here they are a block played three or more times, and an exact phrase.
- **Do weights promise shares of the output?** Here they only set the odds of each try. Patterns can rule a share out: if `a a` is forbidden, `a` can't fill more than every other place.
- **Should a long search give up?** The spec sets no limit on time, so here `next` and `generate` search until they have an answer. That can take minutes or far longer even where an answer is easy to see, as in picking 25 rising symbols out of 40 (README.md, "What can be slow"). They could take a limit on steps, and fail in a new way when it's reached, which would weaken rules 3 and 7. Or the search could remember dead ends by their last few symbols, which only helps with short patterns, takes more memory, and changes what a seed plays.

## Rules that must always hold
1. My sequence never contains a pattern that I forbade, up to the block length that I chose.
2. A symbol that was released to me is never taken back, and it's released as soon as it leaves the tail.
3. I'm told that it's stuck exactly when no way of rewriting the tail makes the sequence longer. A search always ends, one way or the other.
4. Getting stuck costs me nothing: the valid sequence so far is still there, tail and all.
5. When I check a sequence, every violation is reported, and nothing else is.
6. Only my symbols are played, at the odds that I gave, and the same random numbers give the same sequence.
7. When I ask for an exact length, I get it if any valid sequence is that long, and otherwise I get a longest one.

## Other rules
- An empty phrase forbids nothing, and a phrase may name symbols that are never played.
- A symbol that's listed twice is refused even if one of its weights is 0.
- A pattern that's listed twice has its violations reported twice, once for each index.
- The step that releases a symbol may also rewrite the tail, so that symbol needn't be the one that `tail()` last showed first.
- `next` and `generate` take one number from the generator for each step, even a step that erases.
- A step's number, modulo the total weight of the symbols that are left, picks among them in the order that they were listed.
