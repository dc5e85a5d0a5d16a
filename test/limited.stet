// Limits the work as README.md says to, which should cost no more than asking outright.
import random
import unstutter { Grower, Pattern, evenly, first_violation, generate, up_to }

const size = 100_000
const moves: List<Text> = ["jab", "hook", "duck", "slip"]
const avoid: List<Pattern<Text>> = [:repeat(up_to(8))]

fn grow(max_steps: Size) -> List<Text> {
  var rng = random.new(1), grower = Grower<Text>.new(evenly(moves), avoid, tail_size: size)
  started = Clock.monotonic()
  for _ in 0..max_steps {
    if grower.tail_length() == size { break }
    _ = grower.step(rng.next())
    if Clock.monotonic() - started > 1s { panic("a second only gave {grower.tail_length()} moves") }
  }

  grower.tail()
}

fn main() {
  var rng = random.new(1)
  if grow(1_000_000) != generate(evenly(moves), avoid, size, edit rng) { panic("generate differs") }

  start = grow(1000)
  if not (0 < start.size <= 1000) { panic("1,000 steps gave {start.size} moves") }
  if first_violation(start, avoid) is not none { panic("stopping early left a violation") }
}
