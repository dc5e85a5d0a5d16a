// What a search has with counts, and doesn't have by weight.
import ./ceiling { is_ceiling }
import ./deck { Deck }
import ./patterns { Code, Pattern }
import ./rounds { Rounds, is_numbered }

pub data Dealer {
  // This keeps up with the search's draft, and codes are drawn from it in place of the lottery.
  deck: Deck,
  // The most that the sequence could still grow, if the patterns and the counts conflict.
  headroom: Int?,
}

// Returns the dealer that carries on after these codes, or none if those from `rounds.start` on
// don't fit in one round.
pub fn Dealer.after(dealt: [Code], rounds: Rounds<Code>, patterns: [Pattern<Code>]) -> Dealer? {
  proved require is_numbered(rounds) and rounds.size() > 0 and rounds.start <= dealt.size
  claim (result is not none) == rounds.can_carry_on(dealt)
  claim if result is some(dealer) {
    dealer.deck.rounds == rounds
      and dealer.deck.patterns == patterns
      and dealer.deck.dealt == dealt
      and dealer.has_true_headroom(dealt, dealt.size)
  }

  deck = try Deck.after(dealt, rounds, patterns)
  headroom = ceiling.headroom(dealt, patterns, rounds, banned: deck.banned.total())
  Dealer { deck, headroom }
}

// Whether any headroom is true of a sequence that has `size` codes, and begins with `released`.
pub spec fn Dealer.has_true_headroom(self, released: [Code], size: Int) -> Bool {
  if @headroom is some(headroom) {
    is_ceiling(size + headroom, released, @deck.patterns, @deck.rounds)
  } else {
    true
  }
}
