// Gets a search out of a deep dead end, without costing it what it has ruled out.
//
// With counts, an early choice can spoil the end of a round, and a search would try every order of
// what lies between before it undid that choice. So when the sequence hasn't grown for a while, the
// search takes turns with scouts. Each regrows the end of the draft as a branch, and is dropped if
// it hasn't made the sequence longer within a few steps. Only the search itself can be stuck.
import ./errors { Stuck }
import ./patterns { Code }
import ./search { Search }

// These are tuned for speed, and any values would give right answers.

// How many steps the search has to itself each time that the sequence grows.
const patience = 1000

// How many codes the smallest scout erases, and how many steps a scout gets for each.
const least_depth = 8
const steps_per_code = 8

// The search gets this many steps for each of a scout's, so one that scouts can't help isn't much
// slower for them.
const search_share = 7

const most_scout_steps = steps_per_code * (least_depth << 32)

type Scout { branch: Search, steps: Size }

pub type Scouts {
  // How many have been sent since the sequence grew. After 2^32 their sizes start again.
  sent: u32 = 0,
  // While a scout is out, it takes every step.
  out: Scout? = none,
  // How many steps the search takes before the next is sent.
  wait: Size = patience,
}
  claim if @out is some(scout) {
    0 < scout.steps <= most_scout_steps and scout.branch.empty_places() > 0
  }
  // For as long as a scout is out, it keeps at most one pattern's span of what came before it.
  claim if @out is some(scout) { @remembered() <= scout.branch.draft.reach }

pub fn Scouts.new() -> Scouts { Scouts {} }

// Like `search.step`, but gives the step to a scout when it's a scout's turn.
pub fn Scouts.step(edit self, edit search: Search, number: u64) -> Code? fails Stuck {
  proved require @serve(search)
  spec before = old search
  claim @serve(search)
  claim if succeeds { search.took_step(before, result) }

  claim terminates
  claim fails
    or search.sequence().size > before.sequence().size
    or @steps_left(search) < (old self).steps_left(before)

  claim if fails {
    every codes: List<Code> { not search.is_continuation(codes) }
  }

  claim if fails { identical(search, before) and identical(self, old self) }

  if edit @out is some(scout) {
    scout.steps -= 1
    _ = scout.branch.step(number) catch _ { scout.steps = 0 }
    if scout.branch.tail.size == scout.branch.tail_size {
      released = search.adopt(scout.branch)
      self = Scouts.new()
      return released
    }

    if scout.steps == 0 { @out = none }
    return none
  }

  size = search.tail.size
  released = search.step(number)
  if released is not none or search.tail.size > size {
    self = Scouts.new()
  } else if @wait > 0 {
    @wait -= 1
  } else {
    @send(search)
  }

  released
}

// Half of the scouts are the smallest size, a quarter are twice that, and so on. That gives each
// size the same share of the steps, since there's no telling how far back the mistake is.
fn Scouts.send(edit self, search: Search) {
  claim @serve(search)

  @sent = @sent +% 1
  depth = least_depth << @sent.trailing_zeros()
  steps = steps_per_code * depth
  @out = Scout { branch: search.branch(kept: max(0, search.draft.open().size - depth)), steps }
  @wait = search_share * steps
}

// The claims above are written in terms of these definitions.

// Whether any scout that's out came from this search, as it is now.
pub spec fn Scouts.serve(self, search: Search) -> Bool {
  if @out is some(scout) { search.has_branch(scout.branch) } else { true }
}

// How many codes a scout that's out has copied from before the place where it began.
pub spec fn Scouts.remembered(self) -> Int {
  if @out is some(scout) { scout.branch.draft.remembered() } else { 0 }
}

// No more steps than this can pass before the sequence grows or the search is stuck, since at most
// one scout comes between two steps of the search.
pub spec fn Scouts.steps_left(self, search: Search) -> Int {
  search.steps_left() * (most_scout_steps + 1) + if @out is some(scout) { scout.steps } else { 0 }
}
