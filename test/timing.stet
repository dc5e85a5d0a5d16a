// Helps the scripts beside it to hold a request to a time limit.
import random
import tasks
import unstutter { Grower, Impossible, Pattern, first_excess, first_violation, generate_in_rounds }
import ./counts { numbered }

pub data Failed { what: Text, problem: Text }

pub Failed is Shown {
  fn text(self) -> Text { "{@what}: {@problem}" }
}

// Returns the sequence that was asked for, or else the longest, which has to come within a second.
pub fn deal(counts: [u32], avoid: [Pattern<Int>], size: Size, seed: Int) -> List<Int> {
  what = "{size} of {counts} with seed {seed}"
  sequence = tasks.isolated(tasks.Limits { cpu: :total(1s) }, () => {
    var rng = random.new(seed)
    generate_in_rounds(numbered(counts), avoid, size, edit rng) catch Impossible(failure) {
      failure.longest
    }
  }) catch tasks.StopReport(_) {
    fail Failed { what, problem: "it took over a second" }
  }

  check(what, sequence, counts, avoid)
  sequence
}

pub data Run { released: List<Int>, tail: List<Int> }

// Releases `count` symbols, or as many as there are before it's stuck.
pub fn play(
  counts: [u32],
  avoid: [Pattern<Int>],
  tail_size: Size,
  count: Size,
  seed: Int,
  limit: Duration = 1s,
) -> Run {
  what = "a run of {counts} with seed {seed}"
  run = tasks.isolated(tasks.Limits { cpu: :total(limit) }, () => {
    var grower = Grower<Int>.in_rounds(numbered(counts), avoid, tail_size)
    var rng = random.new(seed), released = List<Int>()
    while released.size < count {
      released.push(grower.next(edit rng) catch _ { break })
    }

    Run { released, tail: grower.tail() }
  }) catch tasks.StopReport(_) {
    fail Failed { what, problem: "it took over {limit}" }
  }

  check(what, run.released + run.tail, counts, avoid)
  run
}

fn check(what: Str, sequence: [Int], counts: [u32], avoid: [Pattern<Int>]) {
  if first_violation(sequence, avoid) is not none { fail Failed { what, problem: "a pattern" } }
  if first_excess(sequence, numbered(counts)) is not none {
    fail Failed { what, problem: "a round is over its counts" }
  }
}
