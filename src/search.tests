import ./patterns { Blocks }

// With the number 0, the search always tries the lowest code that's left.
fn square_free(symbols: Size, tail_size: Size) -> Search {
  draft = Draft.new([:repeat(Blocks { shortest: 1, longest: 10 })])
  Search.new(Lottery.new(List.filled(symbols, u32(1))), draft, tail_size)
}

test "a dead end is erased and regrown" {
  var search = square_free(3, 20)
  while search.tail.size < 7 { expect search.step(0) is none }
  expect search.tail.into_list() == [0, 1, 0, 2, 0, 1, 0]
  while search.tail.size < 8 { expect search.step(0) is none }
  expect search.tail.into_list() == [0, 1, 0, 2, 0, 1, 2, 0]
}

test "with no tail, the same dead end is final" {
  var search = square_free(3, 0), released = List<Code>()
  while released.size < 7 {
    if search.step(0) is some(code) { released.push(code) }
  }

  expect released == [0, 1, 0, 2, 0, 1, 0]
  for _ in 0..3 { expect search.step(0) is none }
  expect search.step(0) fails Stuck {}
}

test "a search that has erased its whole draft still has its tail" {
  var search = square_free(2, 20)
  for _ in 0..100 {
    _ = search.step(0) catch _ { break }
  }

  expect search.step(0) fails Stuck {}
  expect search.tail.into_list() == [0, 1, 0]
}

test "a branch regrows the end of the draft apart from it, and can then take its place" {
  var search = square_free(3, tail_size: each(7, 20))
  while search.tail.size < 7 { expect search.step(0) is none }

  var branch = search.branch(kept: 3)
  while branch.tail.size < branch.tail_size { expect branch.step(0) is none }
  expect branch.tail.into_list() == [2, 0, 1, 2, 0]
  expect search.tail.into_list() == [0, 1, 0, 2, 0, 1, 0]

  released = search.adopt(branch)
  sequence = if released is some(code) {
    [code] + search.tail.into_list()
  } else {
    search.tail.into_list()
  }

  expect sequence == [0, 1, 0, 2, 0, 1, 2, 0]
  expect (released is not none) == (search.tail_size == 7)
}
