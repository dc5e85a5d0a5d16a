// A branch is a separate search that regrows the end of another's draft. If it makes the sequence
// longer, the other adopts what it found. src/scouts.stet decides when to start one.
part of search

// Starts a separate search, which keeps the draft's first `kept` open codes and knows no dead ends.
// Its tail is full when its sequence is longer than this one's.
pub fn Search.branch(self, kept: Size) -> Search {
  proved require kept <= @draft.open().size
  claim @has_branch(result) and result.empty_places() > 0
  claim result.draft.remembered() <= result.draft.reach

  // It needs no headroom, since a search that has none left is stuck before it can branch.
  dealer = @dealer.map(own => Dealer {
    deck: own.deck.redealt(@draft.open()[kept..], []) else never,
    headroom: none,
  })

  Search.new(@lottery, @draft.released_to(kept), tail_size: @tail.size + 1 - kept, dealer)
}

// Rewrites the draft as a branch that has filled its tail did, and returns the code that left the
// tail, if any did.
pub fn Search.adopt(edit self, branch: Search) -> Code? {
  proved require @has_branch(branch) and branch.empty_places() == 0
  claim @sequence() == branch.sequence() and @took_step(old self, result)

  @rewind(@tail.size + 1 - branch.tail.size)
  last = branch.tail.size - 1
  for at in 0..last {
    invariant @released() + @draft.open() == branch.released() + branch.tail.items()[..at]
    invariant @released() == (old self).released() and @sequence() == (old self).sequence()
    invariant @ruled_out[@draft.open().size].codes.size == 0 and @has_settings_of(old self)

    proof can_follow(self, branch, at)
    _ = @try_code(branch.tail[at])
  }

  proof can_follow(self, branch, last)
  @try_code(branch.tail[last])
}

// Erases the draft's open codes from `kept` on, and forgets the dead ends from there.
fn Search.rewind(edit self, kept: Size) {
  proved require kept <= @draft.open().size
  claim @draft.open() == (old self).draft.open()[..kept] and @ruled_out[kept].codes.size == 0
  claim @released() == (old self).released() and @tail.items() == old @tail.items()
  claim @has_settings_of(old self)

  while @draft.open().size > kept {
    invariant kept <= @draft.open().size and @draft.open().is_prefix_of((old self).draft.open())
    decreases @draft.open().size

    _ = @erase() else never
  }

  @ruled_out[kept] = CodeSet.new()
}

// A branch's codes can be tried in turn, and each of them fits.
proof fn can_follow(search: Search, branch: Search, at: Int) {
  require 0 <= at < branch.tail.size, search.has_rules_of(branch)
  require search.released() + search.draft.open() == branch.released() + branch.tail.items()[..at]
  require search.ruled_out[search.draft.open().size].codes.size == 0

  spec longer = search.released() + search.draft.open() + [branch.tail[at]]
  claim search.may_try(branch.tail[at]) and is_clean(longer, search.draft.patterns)

  if search.dealer is some(dealer) {
    offers_what_fits(dealer.deck, branch.tail[at])
    counting.start_is_allowed(dealer.deck.rounds, longer, branch.sequence())
  }
}

// Whether the other search is regrowing the end of the draft, to make the sequence one longer.
pub spec fn Search.has_branch(self, other: Search) -> Bool {
  @has_rules_of(other)
    and @released().size <= other.released().size
    and other.released().is_prefix_of(@released() + @draft.open())
    and other.released().size + other.tail_size == @sequence().size + 1
}
