// Grows a sequence by one depth-first search, which takes a step for each random number.
//
// The draft is the path that the search is on, and gets shorter when it backs up. The tail is the
// longest path so far, and is only replaced by a longer one. So the caller never sees the sequence
// shrink, and there's nothing to undo when the search is stuck or left unfinished.
//
// By weight, each code is drawn from a lottery that never changes. With counts, it's drawn from a
// deck of what the round has left, and the search also looks ahead for some dead ends.
//
// This file has the steps. Its parts are picks.stet, which plays a code of the tail early, and
// branches.stet, which regrows the end of the draft in a separate search.
part picks, branches

import ./bans
import ./counting
import ./crowding
import ./dead_ends { Goal, are_dead_ends, can_reach }
import ./dealer { Dealer }
import ./deck { Deck, offers_what_fits }
import ./draft { Draft }
import ./errors { PickError, Stuck }
import ./lottery { CodeSet, Lottery }
import ./patterns { Code, is_clean }
import ./progress { Space }
import ./rounds { Rounds, keeps_counts }

pub type Search {
  pub readonly lottery: Lottery,
  pub readonly tail_size: Size,
  pub readonly tail: Deque<Code>,
  pub readonly draft: Draft,
  // Only a search with counts has one.
  dealer: Dealer?,
  // How many codes at the start of the tail the draft still shares.
  shared: Size,
  // The codes that lead nowhere, for each open place in the draft and for the next place.
  ruled_out: Deque<CodeSet>,
}
  claim is_clean(@sequence(), @draft.patterns) and keeps_counts(@sequence(), @rounds())
  claim if @dealer is some(dealer) {
    is_deck_for(dealer.deck, @draft, @lottery)
      and dealer.has_true_headroom(@released(), @sequence().size)
  }
  claim @shared <= @draft.open().size <= @tail.size <= @tail_size
  claim @tail.items()[..@shared] == @draft.open()[..@shared]
  claim @ruled_out.size == @draft.open().size + 1
  claim every code in @tail.items() { @lottery.offers(code) }
  claim every code in @draft.open() { @lottery.offers(code) }
  claim every place in @ruled_out.items() {
    every code in place.codes { @lottery.offers(code) }
  }
  claim every place, code in @draft.open() { not @ruled_out[place].codes.has(code) }
  claim are_dead_ends(@ruled_out.items(), @released(), @draft.open(), @goal())
  // What it keeps of the past depends on its settings, and not on how long the sequence is.
  claim @draft.remembered() <= 2 * @draft.reach + @tail_size

pub fn Search.new(
  take lottery: Lottery,
  take draft: Draft,
  tail_size: Size,
  take dealer: Dealer? = none,
) -> Search {
  require draft.open().is_empty()
  proved require if dealer is some(given) {
    is_deck_for(given.deck, draft, lottery)
      and given.has_true_headroom(draft.released(), draft.released().size)
  }

  proved require draft.remembered() <= draft.reach
  claim result.released() == (old draft).released() and result.tail.size == 0
  claim identical(result.lottery, old lottery) and result.draft.patterns == (old draft).patterns
  claim result.tail_size == tail_size and result.rounds() == rounds_of(old dealer)

  Search {
    lottery,
    tail_size,
    tail: Deque(),
    draft,
    dealer,
    shared: 0,
    ruled_out: Deque.of([CodeSet.new()]),
  }
}

// Tries one code or erases one, and returns the code that left the tail, if any did.
pub fn Search.step(edit self, number: u64) -> Code? fails Stuck {
  claim if succeeds { @took_step(old self, result) }
  claim if succeeds and result is none { @draft.remembered() == (old self).draft.remembered() }

  // It can't go on for ever without growing or getting stuck.
  claim terminates
  claim fails
    or @sequence().size > (old self).sequence().size
    or @steps_left() < (old self).steps_left()

  // It's only stuck if it has to be, and then nothing changes.
  claim if fails {
    every codes: List<Code> { not @is_continuation(codes) }
  }

  claim if fails { identical(self, old self) }

  if @dealer?.headroom == 0 { fail Stuck {} }

  code = @draw(number) else {
    @back_up()
    return none
  }

  @try_code(code)
}

// Adds the code to the draft or rules it out, and returns the code that left the tail, if any did.
// It's inline since most steps come here.
inline fn Search.try_code(edit self, code: Code) -> Code? {
  proved require @may_try(code)
  spec longer = (old self).released() + (old self).draft.open() + [code]
  spec fits = is_clean(longer, (old self).draft.patterns)
  spec grows = fits and longer.size > (old self).sequence().size
  claim @sequence() == if grows { longer } else { (old self).sequence() }
  claim grows or @steps_left() < (old self).steps_left()
  claim if fits {
    @released() + @draft.open() == longer and @ruled_out[@draft.open().size].codes.size == 0
  }

  claim @took_step(old self, result) and (result is none or grows)

  spec before = @ruled_out.items()
  place = @draft.open().size

  // Banned codes can be most of the tries, so they're refused without going through the patterns.
  is_banned = @dealer is some(dealer) and dealer.deck.bans(code)
  proof bans.never_played(@draft.patterns, longer, code)
  if is_banned or not @draft.try_push(code) {
    @ruled_out[place].add(code)
    proof lottery.only_so_many(@lottery, @ruled_out[place])
    proof progress.ruling_out(@space(), before, @ruled_out.items())
    return none
  }

  if edit @dealer is some(dealer) { dealer.deck.deal(code) }
  @ruled_out.push_back(CodeSet.new())
  if place < @tail.size {
    // Regrowing an erased place doesn't make the sequence longer, but it's still progress.
    proof progress.moving_on(@space(), before, @ruled_out.items())
    return none
  }

  proof dead_ends.survive_growth(@ruled_out.items(), @released(), @draft.open(), @goal())
  if edit @dealer is some(dealer) and edit dealer.headroom is some(headroom) { headroom -= 1 }

  rewrite(edit @tail, @shared, @draft.open())
  @shared = @tail.size
  if @tail.size <= @tail_size { return none }

  proof dead_ends.survive_release(@ruled_out.items(), @released(), @draft.open(), @goal())
  @draft.release()
  @ruled_out.pop_front()
  @shared -= 1
  @tail.pop_front()
}

// Chooses a code to try next, or returns none if the draft leads nowhere.
fn Search.draw(self, number: u64) -> Code? {
  claim if result is some(code) {
    @may_try(code)
  } else {
    not can_reach(@released() + @draft.open(), @goal())
  }

  ruled_out = @ruled_out[@draft.open().size]
  dealer = @dealer else return @lottery.draw(number, ruled_out)
  deck = dealer.deck

  // Without this, a round that has too much of one code left would be tried in every order. It only
  // looks as far as the goal, since a round that can't be finished may still lengthen the sequence.
  wanted = @tail.size + 1 - @draft.open().size
  if deck.crowded_code(wanted, @draft.last()) is some(code) and @draft.forbids_double(code) {
    proof crowding.leads_nowhere(deck.dealt, @goal(), deck.rounds, code, @draft.last() == code)
    return none
  }

  prove every code: Code {
    deck.left.offers(code) == deck.rounds.allow(deck.dealt + [code])
      and if deck.left.offers(code) { @lottery.offers(code) }
  } by {
    offers_what_fits(deck, code)
  }

  deck.left.draw(number, ruled_out)
}

// The draft leads nowhere, so this erases its last code and rules that out.
fn Search.back_up(edit self) fails Stuck {
  proved require not can_reach(@released() + @draft.open(), @goal())
  claim if fails {
    every codes: List<Code> { not @is_continuation(codes) }
  }

  claim fails or @steps_left() < (old self).steps_left()

  prove every codes: List<Code> {
    can_reach(@released(), @goal()) or not @is_continuation(codes)
  } by {
    dead_ends.clean_ending_reaches(@released(), codes, @goal())
  }

  erased = @erase() else fail Stuck {}
  place = @draft.open().size
  prove not can_reach(@released() + @draft.open()[..place] + [erased], @goal())
  @ruled_out[place].add(erased)
  proof lottery.only_so_many(@lottery, @ruled_out[place])
  proof progress.backing_up(@space(), (old self).ruled_out.items(), @ruled_out.items())
}

// Erases the draft's last code and returns it, or none if they've all been released.
fn Search.erase(edit self) -> Code? {
  claim if result is some(code) {
    (old self).draft.open() == @draft.open() + [code]
      and identical(@ruled_out.items(), (old self).ruled_out.items()[..@ruled_out.size])
  } else {
    @draft.open().size == 0 and identical(self, old self)
  }

  claim @released() == (old self).released() and @tail.items() == old @tail.items()
  claim @has_settings_of(old self)

  erased = try @draft.pop()
  if edit @dealer is some(dealer) { dealer.deck.take_back(erased) }
  @ruled_out.pop_back()
  @shared = min(@shared, @draft.open().size)
  erased
}

// Makes the tail equal to `codes`, without copying the start that they share. It's inline since it
// runs for each symbol.
inline fn rewrite(edit tail: Deque<Code>, shared: Size, codes: [Code]) {
  proved require shared <= tail.size
    and shared <= codes.size
    and tail.items()[..shared] == codes[..shared]
  claim tail.items() == codes

  while tail.size > shared { tail.pop_back() }
  for code in codes[shared..] { tail.push_back(code) }
}

// The claims above are written in terms of these definitions.

// What every step promises, whether it's a search's own or a scout's. `returned` is its result.
pub spec fn Search.took_step(self, before: Search, returned: Code?) -> Bool {
  // What's released is exactly what's returned, and it's returned when the tail is full.
  releases_what_it_returns = if returned is some(code) {
    @released() == before.released() + [code] and @lottery.offers(code) and @tail.size == @tail_size
  } else {
    @released() == before.released()
  }

  // The tail never shrinks, and the sequence only changes in order to grow by one.
  only_grows = @tail.size >= before.tail.size
    and (@sequence() == before.sequence() or @sequence().size == before.sequence().size + 1)

  releases_what_it_returns and only_grows and @has_settings_of(before)
}

// Whether `codes` could replace the tail, and make the sequence longer.
pub spec fn Search.is_continuation(self, codes: [Code]) -> Bool {
  codes.size > @tail.size
    and is_clean(@released() + codes, @draft.patterns)
    and keeps_counts(@released() + codes, @rounds())
    and every code in codes { @lottery.offers(code) }
}

// Whether the code could be drawn for the draft's next place.
spec fn Search.may_try(self, code: Code) -> Bool {
  @lottery.offers(code)
    and not @ruled_out[@draft.open().size].codes.has(code)
    and if @dealer is some(dealer) { dealer.deck.left.offers(code) }
}

pub spec fn Search.released(self) -> [Code] { @draft.released() }

pub spec fn Search.sequence(self) -> [Code] { @released() + @tail.items() }

pub spec fn Search.rounds(self) -> Rounds<Code>? { rounds_of(@dealer) }

pub spec fn rounds_of(dealer: Dealer?) -> Rounds<Code>? {
  if dealer is some(given) { given.deck.rounds } else { none }
}

// Whether the deck has dealt the draft, and holds the codes that the lottery offers.
pub spec fn is_deck_for(deck: Deck, draft: Draft, lottery: Lottery) -> Bool {
  deck.dealt == draft.released() + draft.open()
    and deck.patterns == draft.patterns
    and deck.rounds.start <= draft.released().size
    and lottery.size() == deck.rounds.counts.size
    and every code in 0..lottery.size() { lottery.offers(code) == (deck.rounds.quota(code) > 0) }
}

// How many more codes the tail can take before the search has to release one.
pub spec fn Search.empty_places(self) -> Int { @tail_size - @tail.size }

// No more steps than this can pass before the sequence grows or the search is stuck.
pub spec fn Search.steps_left(self) -> Int { @space().steps_left(@ruled_out.items()) }

spec fn Search.space(self) -> Space { Space { choices: @lottery.size(), last: @tail.size } }

spec fn Search.goal(self) -> Goal {
  Goal {
    size: @released().size + @tail.size + 1,
    lottery: @lottery,
    patterns: @draft.patterns,
    rounds: @rounds(),
  }
}

pub spec fn Search.has_settings_of(self, other: Search) -> Bool {
  @has_rules_of(other) and @tail_size == other.tail_size
}

spec fn Search.has_rules_of(self, other: Search) -> Bool {
  identical(@lottery, other.lottery)
    and @draft.patterns == other.draft.patterns
    and @rounds() == other.rounds()
}
