// What it means for a sequence to lead somewhere, for the proof that a search is only stuck when it
// has to be. Nothing here runs.
import ./lottery { CodeSet, Lottery }
import ./patterns { Code, Pattern, is_clean }
import ./rounds { Rounds, keeps_counts }

// A search is after a valid sequence of this size, grown from the codes that the lottery offers.
pub spec data Goal {
  size: Int,
  lottery: Lottery,
  patterns: List<Pattern<Code>>,
  rounds: Rounds<Code>?,
}

pub spec fn Goal.allows(self, codes: [Code]) -> Bool {
  is_clean(codes, @patterns) and keeps_counts(codes, @rounds)
}

pub spec fn can_reach(codes: [Code], goal: Goal) -> Bool {
  decreases max(0, goal.size - codes.size)

  if not goal.allows(codes) { return false }
  if codes.size >= goal.size { return true }
  any code: Code {
    goal.lottery.offers(code) and can_reach(codes + [code], goal)
  }
}

// Whether each code that's ruled out would be a dead end in its place.
pub spec fn are_dead_ends(
  ruled_out: [CodeSet],
  released: [Code],
  open: [Code],
  goal: Goal,
) -> Bool {
  ruled_out.size == open.size + 1 and every place in 0..ruled_out.size {
    every code in ruled_out[place].codes { not can_reach(released + open[..place] + [code], goal) }
  }
}

// Dead ends never have to be searched again when the goal moves further away.
pub proof fn survive_growth(ruled_out: [CodeSet], released: [Code], open: [Code], goal: Goal) {
  require are_dead_ends(ruled_out, released, open, goal)
  claim are_dead_ends(ruled_out, released, open, goal.next())

  prove every place in 0..ruled_out.size {
    every code in ruled_out[place].codes {
      not can_reach(released + open[..place] + [code], goal.next())
    }
  } by {
    stays_dead(released + open[..place] + [code], goal)
  }
}

pub proof fn survive_release(ruled_out: [CodeSet], released: [Code], open: [Code], goal: Goal) {
  require open.size > 0, are_dead_ends(ruled_out, released, open, goal)
  claim are_dead_ends(ruled_out[1..], released + [open[0]], open[1..], goal)
}

// An ending that's valid as a whole can be reached one code at a time.
pub proof fn clean_ending_reaches(codes: [Code], ending: [Code], goal: Goal) {
  decreases ending.size

  spec is_offered = every code in ending { goal.lottery.offers(code) }
  spec is_long_enough = codes.size + ending.size >= goal.size
  claim if is_offered and is_long_enough and goal.allows(codes + ending) { can_reach(codes, goal) }

  if ending.size > 0 { clean_ending_reaches(codes + [ending[0]], ending[1..], goal) }
}

spec fn Goal.next(self) -> Goal { Goal { ..self, size: @size + 1 } }

proof fn stays_dead(codes: [Code], goal: Goal) {
  decreases max(0, goal.size - codes.size)
  claim can_reach(codes, goal) or not can_reach(codes, goal.next())

  if codes.size < goal.size {
    prove every code: Code {
      can_reach(codes + [code], goal) or not can_reach(codes + [code], goal.next())
    } by {
      stays_dead(codes + [code], goal)
    }
  }
}
