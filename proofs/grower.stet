// Carries what's proved of a search over codes to the caller's own symbols and patterns.
part of unstutter

// Whether the search is working to these rules, with the alphabet's codes for their symbols.
spec fn follows<T: Key + Owned>(search: Search, rules: Rules<T>, alphabet: [T]) -> Bool {
  is_alphabet(alphabet)
    and rules.symbols.map(entry => entry.symbol).is_prefix_of(alphabet)
    and search.tail_size == rules.tail_size
    and every code in search.sequence() { code < alphabet.size }
    and spells_patterns(alphabet, search.draft.patterns, rules.avoid)
    and every code: Code {
      search.lottery.offers(code) == (code < rules.symbols.size and rules.symbols[code].weight > 0)
    }
}

proof fn keeps_rules<T: Key + Owned>(search: Search, rules: Rules<T>, alphabet: [T]) {
  require follows(search, rules, alphabet)

  spec released = decoded(alphabet, search.released())
  claim rules.allow(released, decoded(alphabet, search.tail.items()))

  tail = decoded(alphabet, search.tail.items())
  spelling.same_violations(
    alphabet,
    search.sequence(),
    released + tail,
    search.draft.patterns,
    rules.avoid,
  )
}

proof fn stuck_alike<T: Key + Owned>(search: Search, rules: Rules<T>, alphabet: [T]) {
  require follows(search, rules, alphabet)

  spec released = decoded(alphabet, search.released())
  claim if every codes: List<Code> { not search.is_continuation(codes) } {
    every ending: List<T> {
      ending.size <= search.tail.size or not rules.allow(released, ending)
    }
  }

  prove every ending: List<T> {
    if ending.size > search.tail.size and rules.allow(released, ending) {
      search.is_continuation(ending.map(symbol => code_of(rules, symbol)))
    }
  } by {
    has_codes(search, rules, alphabet, ending)
  }
}

// An ending that the rules allow is one that the search could find.
proof fn has_codes<T: Key + Owned>(search: Search, rules: Rules<T>, alphabet: [T], ending: [T]) {
  require follows(search, rules, alphabet)

  spec released = decoded(alphabet, search.released())
  spec codes = ending.map(symbol => code_of(rules, symbol))
  claim if ending.size > search.tail.size and rules.allow(released, ending) {
    search.is_continuation(codes)
  }

  if rules.allow(released, ending) {
    spelling.same_violations(
      alphabet,
      search.released() + codes,
      released + ending,
      search.draft.patterns,
      rules.avoid,
    )
  }
}

spec fn code_of<T: Key + Owned>(rules: Rules<T>, symbol: T) -> Code {
  rules.symbols.find_where(entry => entry.symbol == symbol) else 0
}
