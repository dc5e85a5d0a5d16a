// Keeps track of what the round under way has left of each code, as codes are dealt and taken back.
import ./bans { are_banned_tickets, banned_tickets, is_banned }
import ./counting
import ./crowding
import ./lottery { Lottery }
import ./patterns { Code, Pattern }
import ./rounds { Rounds, find_excess, full_round, is_numbered }

// A finished round always holds exactly its counts, so nothing has to be remembered about it.
pub type Deck {
  full: Lottery,
  // A ticket for each code that's still to come. A new round begins as soon as one is finished.
  pub readonly left: Lottery,
  // Those of a round's tickets that can never be played.
  pub readonly banned: Lottery,
  // These are only for claims. `dealt` is the whole sequence, including any part before the rounds.
  pub readonly rounds: ProofOnly<Rounds<Code>>,
  pub readonly patterns: ProofOnly<List<Pattern<Code>>>,
  pub readonly dealt: ProofOnly<List<Code>>,
}
  claim is_numbered(@rounds) and @rounds.start <= @dealt.size and @rounds.allow(@dealt)
  claim @full.size() == @rounds.counts.size and @left.size() == @full.size()
  claim @full.total() == @rounds.size() and @full.total() > 0
  claim @left.total() == @rounds.start_of(@dealt.size) + @rounds.size() - @dealt.size
  claim every code in 0..@full.size() { @full.weight(code) == @rounds.quota(code) }
  claim every code in 0..@full.size() { @left.weight(code) == @rounds.left_after(@dealt, code) }
  claim are_banned_tickets(@banned, @rounds, @patterns)

// Returns the deck that's left after these codes, or none if those from `rounds.start` on don't fit
// in one round.
pub fn Deck.after(dealt: [Code], rounds: Rounds<Code>, patterns: [Pattern<Code>]) -> Deck? {
  proved require is_numbered(rounds) and rounds.size() > 0 and rounds.start <= dealt.size
  claim (result is not none) == rounds.can_carry_on(dealt)
  claim if result is some(deck) {
    deck.rounds == rounds and deck.patterns == patterns and deck.dealt == dealt
  }

  full = full_round(rounds)
  under_way = dealt[rounds.start..]
  if under_way.size > full.total() or find_excess(dealt, rounds) is not none { return none }

  proof counting.same_round(rounds, rounds.start, dealt.size)
  var left = rounds.counts.map(entry => entry.count)
  if under_way.size < full.total() {
    for at, code in under_way {
      invariant left.size == rounds.counts.size and left.sum() == rounds.size() - at
      invariant every other in 0..left.size {
        left[other] == rounds.quota(other) - under_way[..at].count_of(other)
      }

      left[code] -= 1
    }
  }

  Deck {
    full,
    left: Lottery.new(left),
    banned: banned_tickets(rounds, patterns),
    rounds: proof_only(rounds),
    patterns: proof_only(patterns),
    dealt: proof_only(dealt),
  }
}

pub fn Deck.deal(edit self, code: Code) {
  proved require @left.offers(code)
  claim @dealt == old @dealt + [code] and @rounds == old @rounds

  proof counting.one_more(@rounds, @dealt, code)
  proof counting.same_round(@rounds, @dealt.size, @dealt.size + 1)
  spec from = @rounds.start_of(@dealt.size)
  prove (@dealt + [code])[from..] == @dealt[from..] + [code]
  @left.remove_ticket(code)
  if @left.total() == 0 { @left = @full }
  @dealt = proof_only(@dealt + [code])
}

// Gives the last code that was dealt back to its own round.
pub fn Deck.take_back(edit self, code: Code) {
  proved require @dealt.size > @rounds.start and @dealt[@dealt.size - 1] == code
  claim old @dealt == @dealt + [code] and @rounds == old @rounds

  spec earlier = @dealt[..@dealt.size - 1]
  spec from = @rounds.start_of(earlier.size)
  proof counting.same_round(@rounds, earlier.size, @dealt.size)
  prove @dealt == earlier + [code] and @dealt[from..] == earlier[from..] + [code]
  prove every other: Code {
    if @dealt.size == from + @rounds.size() {
      @dealt[from..].count_of(other) == @rounds.quota(other)
    }
  } by {
    counting.others_within_quota(@rounds, @dealt, from, @dealt.size, other)
  }

  proof counting.within_quota(@rounds, @dealt, from, @dealt.size, code)

  // If this round hasn't begun, the code was the last of the round before.
  if @left.total() == @full.total() { @left.clear() }
  @left.add_ticket(code)
  @dealt = proof_only(@dealt[..@dealt.size - 1])
}

// Returns a copy that has dealt `codes` in place of `erased`, which are the last that were dealt,
// or none if that goes over a count.
pub fn Deck.redealt(self, erased: [Code], codes: [Code]) -> Deck? {
  spec kept = @dealt.size - erased.size

  proved require kept >= @rounds.start and @dealt[kept..] == erased
  proved require every code in codes { code < @rounds.counts.size }
  claim (result is not none) == @rounds.allow(@dealt[..kept] + codes)
  claim if result is some(deck) {
    deck.dealt == @dealt[..kept] + codes and deck.rounds == @rounds and deck.patterns == @patterns
  }

  var deck = copy self
  for at, code in reverse erased {
    invariant deck.dealt == @dealt[..kept + at] and deck.rounds == @rounds

    deck.take_back(code)
  }

  for at, code in codes {
    invariant deck.dealt == @dealt[..kept] + codes[..at] and deck.rounds == @rounds

    proof offers_what_fits(deck, code)
    proof counting.start_is_allowed(@rounds, deck.dealt + [code], @dealt[..kept] + codes)
    if deck.left.weight(code) == 0 { return none }
    deck.deal(code)
  }

  deck
}

pub fn Deck.bans(self, code: Code) -> Bool {
  proved require code < @rounds.counts.size
  claim if result { is_banned(@patterns, code) }

  @banned.weight(code) > 0
}

// Looks for a code that would have to come twice in a row if `wanted` more were dealt after `last`,
// because there are too few others to keep it apart.
pub fn Deck.crowded_code(self, wanted: Size, last: Code?) -> Code? {
  claim if result is some(code) {
    crowding.is_crowded_within(@rounds, @patterns, @dealt, wanted, code, last == code)
  }

  places = @left.total()
  code = @left.likely_majority(@banned)
  playable_others = places - @left.weight(code) - (@banned.total() - @banned.weight(code))
  if is_crowded(min(wanted, places), playable_others, last == code) { return code }

  // This round may have to end with the code that the next has to begin with.
  if wanted - places < @full.total() { return none }
  both = places + @full.total()
  common = @full.likely_majority(@banned)
  others = both - @left.weight(common) - @full.weight(common)
  if is_crowded(both, others, last == common) { common } else { none }
}

// A code can follow each of the others, and can come first too, unless it has just been played.
fn is_crowded(places: Size, others: i128, was_just_played: Bool) -> Bool {
  places - others > others + Int(not was_just_played)
}

// The deck has a ticket for exactly the codes that may come next.
pub proof fn offers_what_fits(deck: Deck, code: Code) {
  claim deck.left.offers(code) == deck.rounds.allow(deck.dealt + [code])
  claim if deck.left.offers(code) {
    code < deck.rounds.counts.size and deck.rounds.quota(code) > 0
  }

  counting.one_more(deck.rounds, deck.dealt, code)
}
