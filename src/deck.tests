import /test/counts { numbered }
import ./rounds { in_codes }

fn new_deck(counts: [u32]) -> Deck {
  Deck.after([], in_codes(numbered(counts)), patterns: []) else panic("nothing was dealt")
}

fn Deck.counts_left(self) -> List<Int> { List.filled_by(3, code => @left.weight(code)) }

test "a code goes back to its own round, however many rounds are undone" {
  var deck = new_deck([2, 0, 1])
  codes: List<Code> = [0, 2, 0, 2, 0, 0, 0]
  left_before: List<List<Int>> = [
    [2, 0, 1],
    [1, 0, 1],
    [1, 0, 0],
    [2, 0, 1],
    [2, 0, 0],
    [1, 0, 0],
    [2, 0, 1],
  ]

  for at, code in codes {
    expect deck.counts_left() == left_before[at]
    deck.deal(code)
  }

  for at, code in reverse codes {
    deck.take_back(code)
    expect deck.counts_left() == left_before[at]
  }
}

test "the largest counts don't overflow" {
  most = u32.max_value()
  var deck = new_deck([most, most, 1])
  deck.deal(1)
  expect deck.counts_left() == [Int(most), most - 1, 1]
  deck.take_back(1)
  expect deck.counts_left() == [Int(most), most, 1]
}

test "codes can be dealt again in another order, if each round keeps its counts" {
  var deck = new_deck([2, 0, 1])
  for code in [0, 0, 2, 0] { deck.deal(code) }
  expect deck.redealt([0, 2, 0], [0, 0, 2]) is none
  expect deck.redealt([0], [1]) is none

  redealt = deck.redealt([0, 2, 0], [2, 0, 2]) else panic("both rounds keep their counts")
  expect redealt.counts_left() == [2, 0, 0] and deck.counts_left() == [1, 0, 1]
}
