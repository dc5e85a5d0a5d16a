// Patterns that leave no way to finish a round, where trying every order would never end.
import random { Rng }
import unstutter { Grower, Impossible, Pattern, between, up_to }
import ./helpers { deal, letters, no_doubles }
import ./model { Small }

// Returns the tail once it's full or stuck, which mustn't take many steps.
fn settled(take grower: Grower<Char>, tail_size: Size, edit rng: Rng) -> List<Char> {
  var steps = 0
  while grower.tail_length() < tail_size {
    _ = grower.step(rng.next()) catch _ { break }
    steps += 1
    expect steps < 100_000
  }

  grower.tail()
}

type Count = u32 where 1 <= it <= 2
type Multiple = Size where 1 <= it <= 3

test "a rearrangement of whole rounds is seen coming, wherever the sequence is carried on from" (
  counts: [Count; 9],
  rounds: Multiple,
  shorter: Small,
  longer: Small,
  seed: Int,
) {
  listed = letters(counts.map(count => u32(count)))
  round = counts.sum(count => Int(count))
  block = rounds * round
  avoid: List<Pattern<Char>> = [:rearrangement(between(block - shorter, block + longer))]

  var rng = random.new(seed)
  longest = settled(Grower<Char>.in_rounds(listed, avoid, 2 * block), 2 * block, edit rng)
  expect longest.size == 2 * block - 1

  // The symbols before the first round belong to none, and can't be part of a rearrangement.
  played = rng.below(longest.size + 1)
  after = "wxy".char_list()[..rng.below(4)] + longest[..played]
  later = Grower<Char>.in_rounds(listed, avoid, 2 * block, after, under_way: played % round)
  expect settled(later, 2 * block, edit rng).size == longest.size - played
}

test "what came before only brings the limit closer if it was a whole round" {
  counts = letters([1, 1, 1, 1])
  avoid: List<Pattern<Char>> = [:rearrangement(between(4, 4))]
  cases: List<(Text, Size)> = [("abcd", 3), ("bcd", 7), ("abcc", 7), ("abcdx", 7), ("xabcd", 3)]
  (after, expected) = cases[each(0..5)]
  var rng = random.new(1)
  grower = Grower<Char>.in_rounds(counts, avoid, tail_size: 20, after: after.char_list())
  expect settled(grower, 20, edit rng).size == expected
}

test "the largest blocks and counts are fine" {
  most = u32.max_value()
  avoid: List<Pattern<Char>> = [:rearrangement(between(each(1 << 33, 1 << 56), 1 << 56))]
  var rng = random.new(1)
  grower = Grower<Char>.in_rounds(letters([each(1, most), 1]), avoid, tail_size: 20)
  expect settled(grower, 20, edit rng).size == 20
}

type Many = u32 where it <= 40

test "with symbols banned, it plays all that it can of the others" (
  entries: [(Many, Bool); 6],
  forbids_doubles: Bool,
  seed: Int,
) {
  // A seventh symbol is always banned.
  counts = letters(entries.map(((count, _)) => u32(count)) + [u32(1)])
  var avoid: List<Pattern<Char>> = [:phrase(['g'])], allowed: List<Int> = [0]
  if forbids_doubles { avoid.push(:repeat(up_to(1))) }
  for at, (count, is_banned) in entries {
    if is_banned { avoid.push(:phrase([counts[at].symbol])) } else { allowed.push(count) }
  }

  all = allowed.sum()
  others = all - (allowed.max() else panic("it has a 0"))
  var rng = random.new(seed)
  longest = settled(Grower<Char>.in_rounds(counts, avoid, tail_size: 300), 300, edit rng)
  expect longest.size == if forbids_doubles { min(all, 2 * others + 1) } else { all }
}

test "a ban stops a round that's carried on, once the others are used up" (seed: Int) {
  counts = letters([1, 1, 1, 1])
  var grower = Grower<Char>.in_rounds(counts, [:phrase(['d'])], 5, after: ['a'], under_way: 1)
  var rng = random.new(seed)
  _ = grower.next(edit rng) catch stuck {
    expect "{stuck}" == "stuck: no way of rewriting the tail makes the sequence longer"
    expect grower.tail().sorted() == ['b', 'c']
    return
  }

  panic("it wasn't stuck")
}

test "banning a symbol that has no places costs nothing" (seed: Int) {
  avoid = no_doubles + [:phrase(['c']), :phrase(['z'])]
  dealt = deal([1, 1, 0], avoid, 6, seed)
  expect dealt == "ababab".char_list() or dealt == "bababa".char_list()
}

// Asks for two rounds of a, b, c and d, which has to be impossible.
fn short_of_two_rounds(avoid: [Pattern<Char>]) -> List<Char> {
  _ = deal([1, 1, 1, 1], avoid, 8, seed: 1) catch Impossible(failure) { return failure.longest }
  panic("it didn't fail")
}

test "a ban stops it sooner than a rearrangement of whole rounds does" {
  expect short_of_two_rounds([:rearrangement(up_to(4))]).size == 7
  expect short_of_two_rounds([:rearrangement(up_to(4)), :phrase(['d'])]).sorted() == ['a', 'b', 'c']
}
