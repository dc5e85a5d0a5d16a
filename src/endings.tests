fn colliding_codes() -> (Code, Code) {
  var seen = Map<Int, Code>(), code: Code = 0
  loop {
    if seen.get(scramble(code)) is some(earlier) { return (earlier, code) }
    seen[scramble(code)] = code
    code += 1
  }
}

test "blocks that only share a fingerprint aren't a rearrangement" {
  (first, second) = colliding_codes()
  expect find_rearrangement([first, second], Blocks { shortest: 1, longest: 1 }, 2) is none
}
