// A pick moves one code of the tail to the front and releases it. The search then starts again from
// the end of the new tail.
part of search

// Releases the code at this index of the tail, ahead of those before it.
pub fn Search.pick(edit self, index: Int) -> Code fails PickError {
  spec before = (old self).tail.items()
  spec reordered = (old self).released() + moved_to_front(before, index)
  claim (fails :no_such_index) == not (0 <= index < before.size)
  claim if 0 <= index < before.size {
    (fails :makes_pattern) == not is_clean(reordered, @draft.patterns)
      and succeeds == (is_clean(reordered, @draft.patterns) and keeps_counts(reordered, @rounds()))
  }

  claim if succeeds {
    result == before[index]
      and @released() == (old self).released() + [result]
      and @tail.items() == before[..index] + before[index + 1..]
  }

  claim if fails { identical(self, old self) }
  claim @has_settings_of(old self)

  if not (0 <= index < @tail.size) { fail :no_such_index }

  var codes = @tail.into_list()
  picked = codes.remove(index)
  codes.insert(0, picked)

  // The new order is tried on copies, so that a refusal leaves the search just where it was.
  var draft = @draft.rewritten(codes) else fail :makes_pattern
  if edit @dealer is some(dealer) {
    dealer.deck = dealer.deck.redealt(@draft.open(), codes) else fail :breaks_counts
  }

  draft.release()
  @draft = draft
  @tail.remove(index)
  @shared = @tail.size

  // What led nowhere in the old order may lead somewhere in this one.
  @ruled_out = Deque.of(List.filled(@tail.size + 1, CodeSet.new()))
  picked
}

// The same items, with the one at this index first. They're left alone if there's no such index.
pub spec fn moved_to_front<T: Key + Owned>(items: [T], index: Int) -> [T] {
  if 0 <= index < items.size { [items[index]] + items[..index] + items[index + 1..] } else { items }
}
