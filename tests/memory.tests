import random
import tasks
import unstutter { Grower, Pattern, evenly, up_to }
import ./helpers { deal, letters, no_doubles }

// A copy of the history takes 400 KB, so there's room to check it, but not for each Grower to keep.
test "Growers that continue a long history don't each keep it" {
  history = List.filled_by(50_000, at => at % 5)
  plays = each(0, 100)
  kept = tasks.isolated(tasks.Limits { memory: 8 << 20 }, () => {
    var rng = random.new(1), growers = List<Grower<Int>>()
    for _ in 0..100 {
      var grower = Grower<Int>.new(evenly([0, 1, 2, 3, 4]), [:repeat(up_to(2))], 8, after: history)
      for _ in 0..plays { _ = grower.next(edit rng) }
      growers.push(grower)
    }

    growers.size
  })

  expect kept == 100
}

// The claims count the codes that are kept, so they can't see a list's spare room.
test "a Grower doesn't take more memory as it goes on" {
  last = tasks.isolated(tasks.Limits { memory: 1 << 20 }, () => {
    var grower = Grower<Int>.new(evenly([0, 1, 2]), [:repeat(up_to(4))], tail_size: 16)
    var rng = random.new(1)
    for _ in 0..300_000 { _ = grower.next(edit rng) }
    grower.tail()
  })

  expect last.size == 16
}

test "a Grower doesn't take more memory as it deals more rounds" {
  last = tasks.isolated(tasks.Limits { memory: 1 << 20 }, () => {
    var grower = Grower<Char>.in_rounds(letters([2, 1, 1]), no_doubles, tail_size: 16)
    var rng = random.new(1)
    for _ in 0..300_000 { _ = grower.next(edit rng) }
    grower.tail()
  })

  expect last.size == 16
}

// The ends of these rounds often stall the search, so it makes many fresh tries.
test "a Grower doesn't take more memory as it gets past more stalls" {
  last = tasks.isolated(tasks.Limits { memory: 1 << 20 }, () => {
    counts = letters([10, 10, 10, 10, 10, 10])
    var grower = Grower<Char>.in_rounds(counts, [:repeat(up_to(1)), :mirror(up_to(1))], 60)
    var rng = random.new(1)
    for _ in 0..300_000 { _ = grower.next(edit rng) }
    grower.tail()
  })

  expect last.size == 60
}

// The round is impossible, so the stall never ends. The phrase makes the span 5,000 symbols, so
// each of the hundreds of fresh tries copies 40 KB.
test "a Grower doesn't take more memory as a stall goes on" {
  history = List.filled_by(50_000, at => Char(u8('x' + at % 2)))
  avoid: List<Pattern<Char>> = [:repeat_times(3, up_to(1)), :phrase(List.filled(5000, 'z'))]
  last = tasks.isolated(tasks.Limits { memory: 1 << 20 }, () => {
    var grower = Grower<Char>.in_rounds(letters([70, 30]), avoid, tail_size: 100, after: history)
    var rng = random.new(1)
    for _ in 0..300_000 { _ = grower.step(rng.next()) }
    grower.tail()
  })

  expect last.size < 100
}

test "huge counts take no more memory than small ones" {
  seed = each(0..8)
  dealt = tasks.isolated(tasks.Limits { memory: 1 << 20 }, () => {
    deal([4_000_000_000, 4_000_000_000, 0], no_doubles, 5, seed)
  })

  expect dealt == "ababa".char_list() or dealt == "babab".char_list()
}

test "a Grower doesn't take more memory when every symbol is picked" {
  last = tasks.isolated(tasks.Limits { memory: 1 << 20 }, () => {
    var grower = Grower<Int>.new(evenly([0, 1, 2]), [:phrase([3, 3])], tail_size: 2)
    for _ in 0..200_000 {
      _ = grower.step(0)
      _ = grower.pick(0)
    }

    grower.tail()
  })

  expect last.is_empty()
}
