// Shorthand for the tests in this folder, which call the package as a user would.
import random
import unstutter { Counted, Grower, Pattern, generate_in_rounds, up_to }

pub const no_doubles: List<Pattern<Char>> = [:repeat(up_to(1))]

// Gives the letters a, b, c and so on these counts.
pub fn letters(counts: [u32]) -> List<Counted<Char>> {
  List.filled_by(counts.size, at => Counted { symbol: Char(u8('a' + at)), count: counts[at] })
}

// Asks for `size` letters at once, in rounds with these counts.
pub fn deal(counts: [u32], avoid: [Pattern<Char>], size: Size, seed: Int) -> List<Char> {
  var rng = random.new(seed)
  generate_in_rounds(letters(counts), avoid, size, edit rng)
}

// Releases the next `count` symbols.
pub fn play<T: Key + Copy + Owned>(edit grower: Grower<T>, count: Size, seed: Int) -> List<T> {
  var rng = random.new(seed)
  List.filled_by(count, _ => grower.next(edit rng))
}
