// Carries what's proved of a search over codes to the caller's own symbols and patterns.
part of unstutter

// Whether the search is working to these rules, with the alphabet's codes for their symbols.
spec fn works_to<T: Key + Owned>(search: Search, rules: Rules<T>, alphabet: [T]) -> Bool {
  is_alphabet(alphabet)
    and every entry in rules.symbols { entry.weight == 0 or alphabet.has(entry.symbol) }
    and search.tail_size == rules.tail_size
    and every code in search.sequence() { code < alphabet.size }
    and spells_patterns(alphabet, search.draft.patterns, rules.avoid)
    and every code: Code {
      search.lottery.offers(code) == (code < alphabet.size and rules.plays(alphabet[code]))
    }
    and match (search.rounds(), rules.rounds) {
      (some(coded), some(dealing)) => spelling.spells_rounds(alphabet, coded, dealing)
      (none, none) => true
      else => false
    }
}

proof fn keeps_rules<T: Key + Owned>(search: Search, rules: Rules<T>, alphabet: [T]) {
  require works_to(search, rules, alphabet)

  spec released = decoded(alphabet, search.released())
  claim rules.allow(released, decoded(alphabet, search.tail.items()))

  tail = decoded(alphabet, search.tail.items())
  valid_alike(search, rules, alphabet, search.sequence(), released + tail)
}

proof fn valid_alike<T: Key + Owned>(
  search: Search,
  rules: Rules<T>,
  alphabet: [T],
  codes: [Code],
  symbols: [T],
) {
  require works_to(search, rules, alphabet), spells(alphabet, codes, symbols)
  claim is_clean(codes, search.draft.patterns) == is_clean(symbols, rules.avoid)
  claim keeps_counts(codes, search.rounds()) == keeps_counts(symbols, rules.rounds)

  spelling.same_violations(alphabet, codes, symbols, search.draft.patterns, rules.avoid)
  if search.rounds() is some(coded) and rules.rounds is some(dealing) {
    spelling.same_excesses(alphabet, codes, symbols, coded, dealing)
  }
}

// A pick leaves the codes valid exactly when it leaves the symbols valid.
proof fn reordered_alike<T: Key + Owned>(
  search: Search,
  rules: Rules<T>,
  alphabet: [T],
  index: Int,
) {
  require works_to(search, rules, alphabet)

  spec codes = search.released() + moved_to_front(search.tail.items(), index)
  spec tail = decoded(alphabet, search.tail.items())
  spec symbols = decoded(alphabet, search.released()) + moved_to_front(tail, index)
  claim is_clean(codes, search.draft.patterns) == is_clean(symbols, rules.avoid)
  claim keeps_counts(codes, search.rounds()) == keeps_counts(symbols, rules.rounds)

  valid_alike(search, rules, alphabet, codes, symbols)
}

// Any way on after a picked symbol was also a way of rewriting the tail that it came from.
proof fn stays_stuck<T: Key + Owned>(rules: Rules<T>, released: [T], picked: T, tail_size: Int) {
  require rules.plays(picked), tail_size > 0

  spec was_stuck = every ending: List<T> {
    ending.size <= tail_size or not rules.allow(released, ending)
  }

  claim if was_stuck and tail_size < 1 << 48 {
    every ending: List<T> {
      ending.size < tail_size or not rules.allow(released + [picked], ending)
    }
  }

  if was_stuck and tail_size < 1 << 48 {
    prove every ending: List<T> {
      ending.size < tail_size or not rules.allow(released + [picked], ending)
    } by {
      if ending.size >= tail_size {
        rewrite = [picked] + ending[..tail_size]
        prove not rules.allow(released, rewrite)
        start_is_valid(rules, released + rewrite, released + [picked] + ending)
      }
    }
  }
}

proof fn start_is_valid<T: Key + Owned>(rules: Rules<T>, start: [T], sequence: [T]) {
  require start.is_prefix_of(sequence)
  claim if is_clean(sequence, rules.avoid) { is_clean(start, rules.avoid) }
  claim if keeps_counts(sequence, rules.rounds) { keeps_counts(start, rules.rounds) }
}

proof fn stuck_alike<T: Key + Owned>(search: Search, rules: Rules<T>, alphabet: [T]) {
  require works_to(search, rules, alphabet)

  spec released = decoded(alphabet, search.released())
  claim if every codes: List<Code> { not search.is_continuation(codes) } {
    every ending: List<T> {
      ending.size <= search.tail.size or not rules.allow(released, ending)
    }
  }

  prove every ending: List<T> {
    if ending.size > search.tail.size and rules.allow(released, ending) {
      search.is_continuation(ending.map(symbol => code_of(alphabet, symbol)))
    }
  } by {
    has_codes(search, rules, alphabet, ending)
  }
}

// An ending that the rules allow is one that the search could find.
proof fn has_codes<T: Key + Owned>(search: Search, rules: Rules<T>, alphabet: [T], ending: [T]) {
  require works_to(search, rules, alphabet)

  spec released = decoded(alphabet, search.released())
  spec codes = ending.map(symbol => code_of(alphabet, symbol))
  claim if ending.size > search.tail.size and rules.allow(released, ending) {
    search.is_continuation(codes)
  }

  if rules.allow(released, ending) {
    valid_alike(search, rules, alphabet, search.released() + codes, released + ending)
  }
}

spec fn code_of<T: Key + Owned>(alphabet: [T], symbol: T) -> Code { alphabet.find(symbol) else 0 }

// Numbering the counts keeps their meaning, in any alphabet that starts with their symbols.
proof fn numbering_keeps_counts<T: Key + Owned>(
  alphabet: [T],
  counts: [Counted<T>],
  coded: Rounds<Code>,
) {
  require is_alphabet(alphabet), counts.map(entry => entry.symbol).is_prefix_of(alphabet)
  require is_numbering_of(coded, counts)
  claim every code, symbol in alphabet { coded.quota(code) == quota_in(counts, symbol) }
}

// Rounds in codes, which leave out the counts of 0, allow just what the caller's rounds do.
proof fn rounds_alike<T: Key + Owned>(
  alphabet: [T],
  codes: [Code],
  symbols: [T],
  coded: Rounds<Code>,
  dealing: Rounds<T>,
) {
  spec played = dealing.counts.filter(entry => entry.count > 0)

  require is_alphabet(alphabet), spells(alphabet, codes, symbols)
  require counting.are_distinct(dealing.counts),
    played.map(entry => entry.symbol).is_prefix_of(alphabet)
  require is_numbering_of(coded, played), coded.start == dealing.start

  claim spelling.spells_rounds(alphabet, coded, dealing)
  claim coded.allow(codes) == dealing.allow(symbols)

  spelling.same_excesses(alphabet, codes, symbols, coded, dealing)
}

// The symbols that the rules play are those with a count, which are the first in the alphabet.
proof fn plays_the_counted<T: Key + Owned>(alphabet: [T], counts: [Counted<T>], rules: Rules<T>) {
  spec played = counts.filter(entry => entry.count > 0)

  require is_alphabet(alphabet), played.map(entry => entry.symbol).is_prefix_of(alphabet)
  require rules.symbols.size == counts.size
  require every at, entry in counts {
    rules.symbols[at].symbol == entry.symbol and rules.symbols[at].weight == entry.count
  }

  claim every entry in rules.symbols { entry.weight == 0 or alphabet.has(entry.symbol) }
  claim every code, symbol in alphabet { rules.plays(symbol) == (code < played.size) }
}
