// Grows a sequence by one depth-first search, which takes a step for each random number.
//
// The draft is the path that the search is on, and gets shorter when it backs up. The tail is the
// longest path so far, and is only replaced by a longer one. So the caller never sees the sequence
// shrink, and there's nothing to undo when the search is stuck or left unfinished.
import ./draft { Draft }
import ./lottery { CodeSet, Lottery }
import ./patterns { Code, is_clean }

// No way of rewriting the tail makes the sequence longer.
pub data Stuck {}

pub Stuck is Shown {
  fn text(self) -> LogLine {
    "stuck: no way of rewriting the tail makes the sequence longer"
  }
}

pub type Search {
  lottery: Lottery,
  tail_size: Size,
  pub readonly tail: Deque<Code>,
  draft: Draft,
  // How many codes at the start of the tail the draft still shares.
  shared: Size,
  // The codes that lead nowhere, for each open place in the draft and for the next place.
  ruled_out: Deque<CodeSet>,
}
  claim is_clean(@released() + @tail.items(), @draft.patterns)
  claim @shared <= @draft.open().size <= @tail.size <= @tail_size
  claim @tail.items()[..@shared] == @draft.open()[..@shared]
  claim @ruled_out.size == @draft.open().size + 1
  claim every code in @tail.items() { @lottery.offers(code) }
  claim every code in @draft.open() { @lottery.offers(code) }
  claim every place in @ruled_out.items() {
    every code in place.codes { @lottery.offers(code) }
  }

pub spec fn Search.released(self) -> [Code] { @draft.released() }

pub fn Search.new(take lottery: Lottery, take draft: Draft, tail_size: Size) -> Search {
  require draft.open().is_empty()
  claim result.released() == (old draft).released() and result.tail.size == 0

  Search {
    lottery,
    tail_size,
    tail: Deque(),
    draft,
    shared: 0,
    ruled_out: Deque.of([CodeSet.new()]),
  }
}

// Tries one code or erases one, and returns the code that left the tail, if any did.
pub fn Search.step(edit self, number: u64) -> Code? fails Stuck {
  // What's released is exactly what has been returned, and it's returned when the tail is full.
  claim if succeeds and result is some(code) {
    @released() == (old self).released() + [code]
      and @lottery.offers(code)
      and @tail.size == @tail_size
  } else {
    @released() == (old self).released()
  }

  claim @tail.size >= old @tail.size
  claim if fails { identical(self, old self) }
  claim @has_settings_of(old self)

  place = @draft.open().size
  code = @lottery.draw(number, @ruled_out[place]) else {
    @back_up()
    return none
  }

  if not @draft.try_push(code) {
    @ruled_out[place].add(code)
    return none
  }

  @ruled_out.push_back(CodeSet.new())
  if place < @tail.size { return none }

  rewrite(edit @tail, @shared, @draft.open())
  @shared = @tail.size
  if @tail.size <= @tail_size { return none }

  @draft.release()
  @ruled_out.pop_front()
  @shared -= 1
  @tail.pop_front()
}

// Nothing can follow the draft, so this erases its last code and rules that out.
fn Search.back_up(edit self) fails Stuck {
  erased = @draft.pop() else fail Stuck {}
  place = @draft.open().size
  @ruled_out.pop_back()
  @ruled_out[place].add(erased)
  @shared = min(@shared, place)
}

// Makes the tail equal to `codes`, without copying the start that they share.
fn rewrite(edit tail: Deque<Code>, shared: Size, codes: [Code]) {
  proved require shared <= tail.size
    and shared <= codes.size
    and tail.items()[..shared] == codes[..shared]
  claim tail.items() == codes

  while tail.size > shared { tail.pop_back() }
  for code in codes[shared..] { tail.push_back(code) }
}

pub spec fn Search.has_settings_of(self, other: Search) -> Bool {
  identical(@lottery, other.lottery)
    and @draft.patterns == other.draft.patterns
    and @tail_size == other.tail_size
}
