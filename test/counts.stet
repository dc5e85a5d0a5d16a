// Shorthand for a list of counts, for the scripts beside it and the tests in src/.
import unstutter { Counted }

// Gives the symbols 0, 1, 2 and so on these counts.
pub fn numbered(counts: [u32]) -> List<Counted<Int>> {
  List.filled_by(counts.size, symbol => Counted<Int> { symbol, count: counts[symbol] })
}
