// A sequence that refuses any symbol that would complete a pattern. Its start has been released and
// can't change, and the rest is open to being erased.
import ./crowding
import ./endings { find_ending }
import ./patterns { Code, Pattern, is_clean, longest_span, matches }

// `window` holds the last `floor` released codes and then the open ones. Older codes are forgotten
// once no pattern can reach back to them, so an endless sequence needs only bounded memory.
pub type Draft {
  pub readonly patterns: List<Pattern<Code>>,
  // The longest span of any of the patterns.
  pub readonly reach: i128,
  forgotten: ProofOnly<List<Code>>,
  window: List<Code>,
  floor: Size,
}
  claim @floor <= @window.size
  claim every pattern in @patterns { longest_span(pattern) <= @reach }
  claim @reach == 0 or any pattern in @patterns { longest_span(pattern) == @reach }
  claim @reach >= 0 and (@forgotten.size == 0 or @floor >= @reach)
  claim is_clean(@forgotten + @window, @patterns)

pub spec fn Draft.released(self) -> [Code] { @forgotten + @window[..@floor] }

// How many of the released codes are still in memory.
pub spec fn Draft.remembered(self) -> Int { @floor }

pub fn Draft.open(self) -> [Code] { @window[@floor..] }

pub fn Draft.new(take patterns: List<Pattern<Code>>, released: [Code] = []) -> Draft {
  proved require is_clean(released, patterns)
  claim result.released() == released and result.open().size == 0
  claim result.patterns == old patterns
  claim result.remembered() <= result.reach

  var reach: i128 = 0
  for pattern in patterns { reach = max(reach, longest_span(pattern)) }

  // Only the end is copied, since a list that held it all would keep that room when it was trimmed.
  stale = Int(max(0, i128(released.size) - reach))
  Draft {
    patterns,
    reach,
    forgotten: proof_only(released[..stale]),
    window: released[stale..],
    floor: released.size - stale,
  }
}

// Adds a code, unless that would complete a pattern.
pub fn Draft.try_push(edit self, code: Code) -> Bool {
  claim result == is_clean(@released() + (old self).open() + [code], @patterns)
  claim @open() == if result { (old self).open() + [code] } else { (old self).open() }
  claim @released() == (old self).released() and @patterns == old @patterns

  @window.push(code)
  proof only_the_ending_matters(@forgotten, @window, @patterns)
  fits = not ends_with_pattern(@window, @patterns)
  if not fits { _ = @window.pop() }
  fits
}

// Erases the last code, or returns none if they've all been released.
pub fn Draft.pop(edit self) -> Code? {
  claim if result is some(code) {
    (old self).open() == @open() + [code]
  } else {
    @open().size == 0 and identical(self, old self)
  }

  claim @released() == (old self).released() and @patterns == old @patterns

  if @window.size == @floor { return none }
  @window.pop()
}

// Returns a copy that has these codes in place of the open ones, or none if that has a pattern.
pub fn Draft.rewritten(self, codes: [Code]) -> Draft? {
  claim (result is not none) == is_clean(@released() + codes, @patterns)
  claim if result is some(draft) {
    draft.released() == @released() and draft.open() == codes and draft.patterns == @patterns
  }

  var draft = Draft { ..self, window: @window[..@floor] }
  for at, code in codes {
    invariant draft.released() == @released() and draft.open() == codes[..at]

    if not draft.try_push(code) { return none }
  }

  draft
}

// Returns a copy in which the first `kept` open codes are final, and the others are erased.
pub fn Draft.released_to(self, kept: Size) -> Draft {
  proved require kept <= @open().size
  claim result.released() == @released() + @open()[..kept] and result.open().size == 0
  claim result.patterns == @patterns and result.remembered() <= result.reach

  end = @floor + kept
  stale = Int(max(0, i128(end) - @reach))
  Draft {
    ..self,
    forgotten: proof_only(@forgotten + @window[..stale]),
    window: @window[stale..end],
    floor: end - stale,
  }
}

// Makes the first open code final.
pub fn Draft.release(edit self) {
  require @open().size > 0
  claim @released() == (old self).released() + [(old self).open()[0]]
  claim @open() == (old self).open()[1..] and @patterns == old @patterns
  claim @remembered() <= 2 * @reach + @open().size

  @floor += 1

  // Waiting until half of the window is stale keeps the average cost constant.
  stale = i128(@floor) - @reach
  if stale > @window.size / 2 {
    count = Int(stale)
    @forgotten = proof_only(@forgotten + @window[..count])
    @window.remove_range(0, count)
    @floor -= count
  }
}

// Returns the last code, or none if there isn't one or it has been forgotten.
pub fn Draft.last(self) -> Code? {
  claim if result is some(code) { (@released() + @open()).last() == code }

  @window.last()
}

// Whether the code makes a pattern by coming twice in a row, whatever is around it.
pub fn Draft.forbids_double(self, code: Code) -> Bool {
  claim result == crowding.forbids_double(@patterns, code)

  ends_with_pattern([code, code], @patterns)
}

fn ends_with_pattern(codes: [Code], patterns: [Pattern<Code>]) -> Bool {
  claim result == not has_clean_ending(codes, patterns)

  patterns.any(pattern => find_ending(codes, pattern, codes.size) is not none)
}

spec fn has_clean_ending(codes: [Code], patterns: [Pattern<Code>]) -> Bool {
  every pattern in patterns {
    every start in 0..codes.size { not matches(pattern, codes[start..]) }
  }
}

// A sequence that was clean before its last code only has to be checked at the end of its window.
proof fn only_the_ending_matters(forgotten: [Code], window: [Code], patterns: [Pattern<Code>]) {
  require window.size > 0, is_clean(forgotten + window[..window.size - 1], patterns)
  require forgotten.size == 0 or every pattern in patterns { longest_span(pattern) <= window.size }
  claim is_clean(forgotten + window, patterns) == has_clean_ending(window, patterns)

  whole = forgotten + window
  earlier = forgotten + window[..window.size - 1]
  if has_clean_ending(window, patterns) {
    prove every pattern in patterns {
      every end in 0..=whole.size {
        every start in 0..end { not matches(pattern, whole[start..end]) }
      }
    } by {
      // A stretch was there before, or ends the window, or is too long to be a pattern.
      if end < whole.size {
        prove whole[start..end] == earlier[start..end]
      } else if start >= forgotten.size {
        prove whole[start..end] == window[start - forgotten.size..]
      } else {
        prove end - start > longest_span(pattern)
      }
    }
  } else if is_clean(whole, patterns) {
    prove every pattern in patterns {
      every start in 0..window.size { not matches(pattern, window[start..]) }
    } by {
      prove window[start..] == whole[forgotten.size + start..whole.size]
    }
  }
}
