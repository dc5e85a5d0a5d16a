type Weight = u32 where it <= 5

test "each code that's left wins exactly as many numbers as its weight" (
  entries: List<(Weight, Bool)>,
  first: u32,
) {
  lottery = Lottery.new(entries.map(entry => u32(entry.0)))
  var ruled_out = CodeSet.new(), expected = List.filled(entries.size, 0)
  for code, (weight, is_ruled_out) in reverse entries {
    if is_ruled_out and weight > 0 { ruled_out.add(code) } else { expected[code] = weight }
  }

  var wins = List.filled(entries.size, 0)
  for offset in 0..expected.sum() {
    code = lottery.draw(u64(Int(first) + offset), ruled_out) else panic("a code is left")
    wins[code] += 1
  }

  expect wins == expected
  expect (lottery.draw(first, ruled_out) is none) == (expected.sum() == 0)
}

test "the largest weights and numbers don't overflow" {
  lottery = Lottery.new([u32.max_value(), u32.max_value(), 1])
  var ruled_out = CodeSet.new()
  expect lottery.draw(2 * u64(u32.max_value()), ruled_out) == 2
  ruled_out.add(0)
  ruled_out.add(1)
  expect lottery.draw(u64.max_value(), ruled_out) == 2
}
