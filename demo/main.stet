// A tour of the package: a drill, some stripes, a playlist to check, a dead end, rounds and picks.
import random { Rng }
import unstutter {
  Counted, Grower, Pattern, Weighted, between, evenly, find_violations, generate, up_to,
}

// A Grower gives one symbol at a time, for as long as you like.
fn call_a_drill(edit rng: Rng) {
  moves: List<Weighted<Text>> = [
    Weighted { symbol: "jab", weight: 4 },
    Weighted { symbol: "cross", weight: 3 },
    Weighted { symbol: "hook", weight: 2 },
    Weighted { symbol: "slip", weight: 1 },
    Weighted { symbol: "duck", weight: 1 },
  ]

  var drill = Grower<Text>.new(moves, [:rearrangement(up_to(8))], tail_size: 16)
  calls = List.filled_by(12, _ => drill.next(edit rng))
  Console.print("Drill: {calls.join(" ")}")
}

type Shade = light | medium | dark | solid

table stripe(shade: Shade) -> Str {
  :light  => "░░"
  :medium => "▒▒"
  :dark   => "▓▓"
  :solid  => "██"
}

// `generate` makes a whole sequence at once. The two darkest shades would blur if they met.
fn paint_stripes(edit rng: Rng) {
  avoid: List<Pattern<Shade>> = [
    :repeat(up_to(16)),
    :mirror(between(2, 16)),
    :phrase([:dark, :solid]),
    :phrase([:solid, :dark]),
  ]

  shades = generate(evenly(Shade.all), avoid, 32, edit rng)
  Console.print("Stripes: {shades.map(shade => stripe(shade)).join("")}")
}

fn check_a_playlist() {
  genres: List<Text> = ["soul", "jazz", "folk", "rock", "folk", "jazz", "rock", "pop"]
  for found in find_violations(genres, [:rearrangement(up_to(4))]) {
    Console.print("Echo from track {found.start + 1}: {genres[found.start..found.end].join(" ")}")
  }
}

// Two feet can't avoid repeats for long. What was released and the tail still make a valid whole.
fn run_out_of_steps(edit rng: Rng) {
  var dance = Grower<Text>.new(evenly<Text>(["left", "right"]), [:repeat(up_to(2))], tail_size: 2)
  var steps = List<Text>()
  loop {
    step = dance.next(edit rng) catch _ { break }
    steps.push(step)
  }

  steps.append(dance.tail())
  Console.print("Stuck after: {steps.join(" ")}")
}

// With counts in place of weights, every round has exactly three jabs, two hooks and a duck.
fn call_rounds(edit rng: Rng) {
  moves: List<Counted<Text>> = [
    Counted { symbol: "jab", count: 3 },
    Counted { symbol: "hook", count: 2 },
    Counted { symbol: "duck", count: 1 },
  ]

  var drill = Grower<Text>.in_rounds(moves, [:repeat(up_to(1))], tail_size: 6)
  for round in 1..=2 {
    calls = List.filled_by(6, _ => drill.next(edit rng))
    Console.print("Round {round}: {calls.join(" ")}")
  }
}

// A listener taps songs in the "up next" list. A tap that would make a repeat is refused.
fn take_requests(edit rng: Rng) {
  genres: List<Text> = ["soul", "jazz", "folk", "rock"]
  var player = Grower<Text>.new(evenly(genres), [:repeat(up_to(4))], tail_size: 4)
  Console.print("Playing {player.next(edit rng)}, and then: {player.tail().join(" ")}")
  for index in [3, 2, 1] {
    genre = player.pick(index) catch reason {
      Console.print("Can't pick {index}: {reason}")
      continue
    }

    Console.print("Picked {genre}, and then: {player.tail().join(" ")}")
  }
}

fn main() {
  var rng = random.new(7)
  call_a_drill(edit rng)
  paint_stripes(edit rng)
  check_a_playlist()
  run_out_of_steps(edit rng)
  call_rounds(edit rng)
  take_requests(edit rng)
}
