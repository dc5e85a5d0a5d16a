// What it means for codes to stand for the caller's symbols, and why both then have the same
// patterns in the same places. Nothing here runs.
import ./patterns { Code, Pattern, is_clean, matches }
import ./rounds { Rounds }
import ./violations { Violation }

// In an alphabet, a symbol's code is its index.
pub spec fn is_alphabet<T: Key + Owned>(alphabet: [T]) -> Bool {
  every j in 0..alphabet.size {
    every i in 0..j { alphabet[i] != alphabet[j] }
  }
}

pub spec fn spells<T: Key + Owned>(alphabet: [T], codes: [Code], symbols: [T]) -> Bool {
  codes.size == symbols.size
    and every at, code in codes { code < alphabet.size and alphabet[code] == symbols[at] }
}

pub spec fn decoded<T: Key + Owned>(alphabet: [T], codes: [Code]) -> [T] {
  require every code in codes { code < alphabet.size }

  codes.map(code => alphabet[code])
}

pub spec fn spells_pattern<T: Key + Owned>(
  alphabet: [T],
  coded: Pattern<Code>,
  pattern: Pattern<T>,
) -> Bool {
  match pattern {
    :repeat(blocks) => coded == :repeat(blocks)
    :repeat_times(times, blocks) => coded == :repeat_times(times, blocks)
    :mirror(blocks) => coded == :mirror(blocks)
    :rearrangement(blocks) => coded == :rearrangement(blocks)
    :phrase(symbols) => coded is :phrase(codes) and spells(alphabet, codes, symbols)
  }
}

pub spec fn spells_patterns<T: Key + Owned>(
  alphabet: [T],
  coded: [Pattern<Code>],
  patterns: [Pattern<T>],
) -> Bool {
  coded.size == patterns.size
    and every at, pattern in patterns { spells_pattern(alphabet, coded[at], pattern) }
}

pub spec fn spells_rounds<T: Key + Owned>(
  alphabet: [T],
  coded: Rounds<Code>,
  rounds: Rounds<T>,
) -> Bool {
  coded.start == rounds.start
    and coded.size() == rounds.size()
    and every code, symbol in alphabet { coded.quota(code) == rounds.quota(symbol) }
}

proof fn same_matches<T: Key + Owned>(
  alphabet: [T],
  codes: [Code],
  symbols: [T],
  coded: Pattern<Code>,
  pattern: Pattern<T>,
) {
  require is_alphabet(alphabet),
    spells(alphabet, codes, symbols),
    spells_pattern(alphabet, coded, pattern)
  claim matches(coded, codes) == matches(pattern, symbols)

  half = codes.size / 2
  same_permutations(alphabet, codes[..half], symbols[..half], codes[half..], symbols[half..])
}

pub proof fn same_violations<T: Key + Owned>(
  alphabet: [T],
  codes: [Code],
  symbols: [T],
  coded: [Pattern<Code>],
  patterns: [Pattern<T>],
) {
  require is_alphabet(alphabet),
    spells(alphabet, codes, symbols),
    spells_patterns(alphabet, coded, patterns)
  claim is_clean(codes, coded) == is_clean(symbols, patterns)
  claim every violation: Violation {
    violation.is_real(codes, coded) == violation.is_real(symbols, patterns)
  }

  prove every index in 0..patterns.size {
    every end in 0..=codes.size {
      every start in 0..end {
        matches(coded[index], codes[start..end]) == matches(patterns[index], symbols[start..end])
      }
    }
  } by {
    same_matches(alphabet, codes[start..end], symbols[start..end], coded[index], patterns[index])
  }
}

proof fn same_permutations<T: Key + Owned>(
  alphabet: [T],
  first_codes: [Code],
  first: [T],
  second_codes: [Code],
  second: [T],
) {
  require is_alphabet(alphabet),
    spells(alphabet, first_codes, first),
    spells(alphabet, second_codes, second)
  claim is_permutation(first_codes, second_codes) == is_permutation(first, second)

  codes = first_codes + second_codes
  symbols = first + second
  prove every at in 0..codes.size {
    first_codes.count_of(codes[at]) == first.count_of(symbols[at])
      and second_codes.count_of(codes[at]) == second.count_of(symbols[at])
  }
}

// Codes and symbols go over their counts in the same places.
pub proof fn same_excesses<T: Key + Owned>(
  alphabet: [T],
  codes: [Code],
  symbols: [T],
  coded: Rounds<Code>,
  rounds: Rounds<T>,
) {
  require is_alphabet(alphabet),
    spells(alphabet, codes, symbols),
    spells_rounds(alphabet, coded, rounds)
  claim every at in 0..codes.size { coded.is_excess(codes, at) == rounds.is_excess(symbols, at) }
  claim coded.allow(codes) == rounds.allow(symbols)

  prove every at in 0..codes.size {
    coded.is_excess(codes, at) == rounds.is_excess(symbols, at)
  } by {
    from = rounds.start_of(at)
    same_count(alphabet, codes[from..at + 1], symbols[from..at + 1], codes[at])
  }
}

proof fn same_count<T: Key + Owned>(alphabet: [T], codes: [Code], symbols: [T], code: Code) {
  require is_alphabet(alphabet), spells(alphabet, codes, symbols), code < alphabet.size
  claim codes.count_of(code) == symbols.count_of(alphabet[code])
}
