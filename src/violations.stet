// Locates patterns anywhere in a sequence.
import ./endings { find_ending }
import ./patterns { Code, Pattern, is_clean, matches }

// Says that `sequence[start..end]` is an instance of the pattern at index `pattern` in your list.
pub data Violation { pattern: Size, start: Size, end: Size }

pub spec fn Violation.is_real<T: Key + Owned>(self, sequence: [T], patterns: [Pattern<T>]) -> Bool {
  @pattern < patterns.size
    and @start < @end <= sequence.size
    and matches(patterns[@pattern], sequence[@start..@end])
}

// Violations are in order of where they end, then of pattern, and then shortest first.
pub spec fn Violation.precedes(self, other: Violation) -> Bool {
  if @end != other.end { return @end < other.end }
  if @pattern != other.pattern { return @pattern < other.pattern }
  @start > other.start
}

pub spec fn are_in_order(found: [Violation]) -> Bool {
  every j in 0..found.size {
    every i in 0..j { found[i].precedes(found[j]) }
  }
}

pub fn find_first(codes: [Code], patterns: [Pattern<Code>]) -> Violation? {
  claim (result is none) == is_clean(codes, patterns)
  claim if result is some(violation) { violation.is_real(codes, patterns) }
  claim if result is some(first) {
    every other: Violation {
      not other.precedes(first) or not other.is_real(codes, patterns)
    }
  }

  for end in 1..codes.size + 1 {
    for index, pattern in patterns {
      if find_ending(codes[..end], pattern, end) is some(start) {
        return Violation { pattern: index, start, end }
      }
    }
  }

  none
}

pub fn find_all(codes: [Code], patterns: [Pattern<Code>]) -> List<Violation> {
  claim every violation: Violation { result.has(violation) == violation.is_real(codes, patterns) }
  claim are_in_order(result)

  var found = List<Violation>()
  for end in 1..codes.size + 1 {
    for index, pattern in patterns {
      var before: Size = end
      while find_ending(codes[..end], pattern, before) is some(start) {
        invariant every violation: Violation {
          found.has(violation)
            == (violation.is_real(codes, patterns) and violation.is_passed(end, index, before))
        }

        decreases before

        found.push(Violation { pattern: index, start, end })
        before = start
      }
    }
  }

  found
}

// Whether `find_all` has looked at this place by the time that its loops have these values.
spec fn Violation.is_passed(self, end: Int, pattern: Int, before: Int) -> Bool {
  @end < end or (@end == end and (@pattern < pattern or (@pattern == pattern and @start >= before)))
}
