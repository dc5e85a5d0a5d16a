// Times even rounds that are easy to deal, with seeds that lead a long way into a dead end.
import unstutter { Pattern, up_to }
import ./timing

const kept_apart: List<Pattern<Int>> = [:repeat(up_to(1)), :mirror(up_to(1))]

fn deal_with_each_seed(counts: [u32], avoid: [Pattern<Int>]) {
  size = counts.sum(count => Int(count))
  for seed in 0..1000 {
    if timing.deal(counts, avoid, size, seed).size != size { panic("a round was cut short") }
  }
}

fn main() {
  deal_with_each_seed([500, 500], [:repeat_times(3, up_to(1))])
  deal_with_each_seed([100, 100, 100, 100], [:repeat(up_to(3))])
  deal_with_each_seed([25, 25, 25, 25], kept_apart)

  for seed in 1..=3 {
    run = timing.play([10, 10, 10, 10, 10, 10], kept_apart, 60, 1_000_000, seed, limit: 5s)
    if run.released.size != 1_000_000 { panic("a long run got stuck") }
  }
}
