// With so few of each, streaks often join, touch and repeat.
type SmallClock = Size where it < 8
data SmallId { is_bos: Bool, clock: SmallClock }

fn ids_of(small: [SmallId]) -> List<Id> {
  small.map(id => Id { clock: id.clock, origin: Origin { author: if id.is_bos { 1 } else { 0 } } })
}

test "a set of characters matches a plain list" (first: List<SmallId>, second: List<SmallId>) {
  (ours, theirs) = (ids_of(first), ids_of(second))
  set = CharacterSet.of(ours)
  expect set.has_any(CharacterSet.of(theirs)) == theirs.any(id => ours.has(id))
  for id in theirs {
    expect set.has_either(id, none) == ours.has(id) and set.has_either(none, id) == ours.has(id)
  }
}
