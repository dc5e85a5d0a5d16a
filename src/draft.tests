import ./patterns { Blocks }

const threes = Blocks { shortest: 3, longest: 3 }

test "a released code can't be erased, and still counts toward patterns" {
  var draft = Draft.new([:phrase([1, 1])])
  expect draft.try_push(1) and draft.try_push(2)
  draft.release()
  expect draft.pop() == 2
  expect draft.pop() is none
  expect not draft.try_push(1)
  expect draft.open().is_empty()
}

test "it forgets old codes, but none that a pattern can reach" {
  cases: List<(Pattern<Code>, List<Code>)> = [
    (:repeat(threes), [1, 2, 3, 1, 2, 3]),
    (:repeat_times(3, threes), [1, 2, 3, 1, 2, 3, 1, 2, 3]),
    (:mirror(threes), [1, 2, 3, 4, 3, 2, 1]),
    (:rearrangement(threes), [1, 2, 3, 2, 3, 1]),
    (:phrase([1, 2, 3, 4]), [1, 2, 3, 4]),
  ]

  (pattern, instance) = cases[each(0..5)]
  lead_in = List.filled_by(each(0..60), at => Code(100 + at))
  var draft = Draft.new([pattern])
  for code in lead_in + instance[..instance.size - 1] {
    expect draft.try_push(code)
    draft.release()
    expect draft.window.size <= 2 * instance.size
  }

  expect not draft.try_push(instance[instance.size - 1])
}

test "a rewrite replaces the open codes, and is checked against the released ones too" {
  var draft = Draft.new([:phrase([1, 2])], released: [1])
  expect draft.try_push(3) and draft.try_push(2)
  expect draft.rewritten([2, 3]) is none
  expect draft.rewritten([3, 1, 2, 3]) is none

  rewritten = draft.rewritten([4, 2, 1]) else panic("no 2 follows a 1")
  expect rewritten.open() == [4, 2, 1] and draft.open() == [3, 2]
}

test "a copy for a branch keeps one span of what came before, however much the draft has" {
  var draft = Draft.new([:repeat(threes)])
  for code in 0..60 { expect draft.try_push(code) }
  released = each(0..20)
  for _ in 0..released { draft.release() }

  kept = each(0, 1, 7, 40)
  start = List.filled_by(released + kept, at => Code(at))
  expect draft.released_to(kept).window == start.last_items(6)
}
