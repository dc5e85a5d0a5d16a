// Times rounds of up to 1,000 songs in which no artist may come twice in a row.
import random
import unstutter { Counted, Impossible, first_excess, first_violation, generate_in_rounds, up_to }

// The star has `hits` songs, and the others have `apiece` each, as far as the round has room.
fn library(size: Int, hits: Int, apiece: Int) -> List<u32> {
  var counts: List<u32> = [u32(hits)]
  for at in hits..size by apiece { counts.push(u32(min(apiece, size - at))) }
  counts
}

// Returns how long it took.
fn check_round(songs: [u32], seed: Int) -> Duration {
  counts = List.filled_by(songs.size, artist => Counted { symbol: artist, count: songs[artist] })
  size = songs.sum(count => Int(count))
  others = size - (songs.max() else panic("there is an artist"))

  var rng = random.new(seed)
  started = Clock.monotonic()
  playlist = generate_in_rounds(
    counts,
    [:repeat(up_to(1))],
    size,
    edit rng,
  ) catch Impossible(failure) {
    failure.longest
  }

  took = Clock.monotonic() - started

  if playlist.size != min(size, 2 * others + 1) { panic("{songs} gave {playlist.size} songs") }
  if first_violation(playlist, [:repeat(up_to(1))]) is not none { panic("{songs} gave a double") }
  if first_excess(playlist, counts) is not none { panic("{songs} went over a count") }
  if took > 1s { panic("a round of {size} took {took} with seed {seed}") }
  took
}

fn main() {
  var slowest = 0s
  for seed in 0..20 {
    slowest = max(slowest, check_round([24, 12, 8, 6, 5, 5], seed))
    slowest = max(slowest, check_round([500, 200, 150, 100, 50], seed))
    slowest = max(slowest, check_round([501, 200, 150, 100, 49], seed))
  }

  for size in [999, 1000] {
    for hits in [1, 334, 450, 499, 500, 501, 600, 900, size] {
      for apiece in [1, 7, 250, 500] {
        songs = library(size, hits, apiece)
        slowest = max(slowest, check_round(songs, seed: hits))
        slowest = max(slowest, check_round(songs.reversed(), seed: apiece))
      }
    }
  }

  // Most of a large library may be left out of the round.
  slowest = max(slowest, check_round(library(1000, 500, 1) + List.filled(200_000, u32(0)), seed: 1))

  Console.print("the slowest round took {slowest}")
}
