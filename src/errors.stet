// How a step or a pick can fail. unstutter.stet passes these on to the caller as they are.

// No way of rewriting the tail makes the sequence longer.
pub data Stuck {}

pub Stuck is Shown {
  fn text(self) -> LogLine {
    "stuck: no way of rewriting the tail makes the sequence longer"
  }
}

// Why a symbol of the tail can't be played now.
pub type PickError =
  // The tail doesn't have that index.
  | no_such_index
  // Moving the symbol to the front would make a pattern, there or where it was taken from.
  | makes_pattern
  // Moving the symbol to the front would take a round over its counts.
  | breaks_counts

pub PickError is Shown {
  fn text(self) -> LogLine {
    match self {
      :no_such_index => "the tail has no symbol at that index"
      :makes_pattern => "playing that symbol now would make a forbidden pattern"
      :breaks_counts => "playing that symbol now would take a round over its counts"
    }
  }
}
