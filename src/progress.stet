// A limit on the steps that a search can take without growing, for the proof that it always comes
// to an end. Nothing here runs.
//
// A code at one place is worth more than all that can be tried after it. So the limit falls when
// the search moves on to a fresh place, as well as when it rules a code out.
import ./lottery { CodeSet }

// There are `choices` codes, and the sequence grows once the search gets past place `last`.
pub spec data Space { choices: Int, last: Int }

pub spec fn Space.steps_left(self, ruled_out: [CodeSet]) -> Int {
  opaque

  claim result >= 1

  @untried(ruled_out) + @worth(ruled_out.size - 1)
}

pub proof fn ruling_out(space: Space, before: [CodeSet], after: [CodeSet]) {
  require before.size > 0, after.size == before.size
  require identical(after[..after.size - 1], before[..before.size - 1])
  require before[before.size - 1].codes.size < after[after.size - 1].codes.size <= space.choices
  claim space.steps_left(after) < space.steps_left(before)
}

pub proof fn moving_on(space: Space, before: [CodeSet], after: [CodeSet]) {
  require 0 < before.size <= space.last, space.choices >= 0
  require after.size == before.size + 1, identical(after[..before.size], before)
  claim space.steps_left(after) < space.steps_left(before)
}

pub proof fn backing_up(space: Space, before: [CodeSet], after: [CodeSet]) {
  require after.size > 0, after.size == before.size - 1
  require identical(after[..after.size - 1], before[..after.size - 1])
  require before[after.size - 1].codes.size < after[after.size - 1].codes.size <= space.choices
  claim space.steps_left(after) < space.steps_left(before)
}

spec fn Space.untried(self, ruled_out: [CodeSet]) -> Int {
  claim result >= 0

  if ruled_out.size == 0 { return 0 }
  place = ruled_out.size - 1
  @untried(ruled_out[..place]) + max(0, @choices - ruled_out[place].codes.size) * @worth(place)
}

spec fn Space.worth(self, place: Int) -> Int {
  decreases max(0, @last - place)
  claim result >= 1

  if place >= @last { 1 } else { (max(0, @choices) + 2) * @worth(place + 1) }
}
