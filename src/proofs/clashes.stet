// What the list of clashes promises to authors, proved for every replica that can exist.
part of clashes

// Two copies that hold the same operations list the same clashes.
pub proof fn same_operations_same_clashes(a: Replica, b: Replica) {
  require a.held == b.held
  claim if clashes_in(a) returns ours and clashes_in(b) returns theirs { ours == theirs }

  if not (clashes_in(a) returns _ and clashes_in(b) returns _) { return }
  same_operations_same_sequence(a, b)
  (layout_a, layout_b) = (a.sequence.layout(), b.sequence.layout())
  count_alike(a.sequence, b.sequence, a.sequence.order.size)
  same_operations_same_landmarks(a, b)
  found = landmarks(a)
  same_footprints(a, layout_a, b, layout_b, ResolveIndex.of(found), found.starts)
}

// On any copy, an edit hides only characters that its author saw. A resolve is an edit.
pub proof fn takes_nothing_unseen(
  request: Edit,
  edited: Replica,
  origin: Origin,
  made: [Operation],
  before: Replica,
  after: Replica,
) {
  require is_draft_of(request, edited, origin, made), is_extended(before.held, made, after.held)
  claim every character in before.sequence.shown() {
    if after.sequence.is_deleted(character.id) { includes(edited.sequence.shown(), character.id) }
  } by {
    hidden_only_if_named(before, character.id)
    prove every _, operation in before.held { operation.change.hides() != character.id }
    prove any _, operation in after.held { operation.change.hides() == character.id }
    prove any operation in made { operation.change.hides() == character.id }
  }

  prove every operation in made {
    if operation.change.hides() is some(target) { includes(edited.sequence.shown(), target) }
  }
}

proof fn count_alike(a: Sequence, b: Sequence, count: Int) {
  require a.order == b.order,
    every each in a.order { a.is_deleted(each.id) == b.is_deleted(each.id) }
  claim every i in 0..=count { a.count_shown_before(i) == b.count_shown_before(i) }

  if count > 0 { count_alike(a, b, count - 1) }
}
