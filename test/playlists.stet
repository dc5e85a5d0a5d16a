// Times rounds of up to 1,000 songs in which no artist may come twice in a row.
import unstutter { up_to }
import ./timing

// The star has `hits` songs, and the others have `apiece` each, as far as the round has room.
fn library(size: Int, hits: Int, apiece: Int) -> List<u32> {
  var counts: List<u32> = [u32(hits)]
  for at in hits..size by apiece { counts.push(u32(min(apiece, size - at))) }
  counts
}

fn check_round(songs: [u32], seed: Int) {
  size = songs.sum(count => Int(count))
  others = size - (songs.max() else panic("there is an artist"))
  playlist = timing.deal(songs, [:repeat(up_to(1))], size, seed)
  if playlist.size != min(size, 2 * others + 1) { panic("{songs} gave {playlist.size} songs") }
}

fn main() {
  for seed in 0..20 {
    check_round([24, 12, 8, 6, 5, 5], seed)
    check_round([500, 200, 150, 100, 50], seed)
    check_round([501, 200, 150, 100, 49], seed)
  }

  for size in [999, 1000] {
    for hits in [1, 334, 450, 499, 500, 501, 600, 900, size] {
      for apiece in [1, 7, 250, 500] {
        songs = library(size, hits, apiece)
        check_round(songs, seed: hits)
        check_round(songs.reversed(), seed: apiece)
      }
    }
  }

  // Most of a large library may be left out of the round.
  check_round(library(1000, 500, 1) + List.filled(200_000, u32(0)), seed: 1)
}
