// What the rule for collisions promises to authors, proved for every replica that can exist.
part of collisions

// The copy counts the edits that these two operations start, and finds that they collide.
fn collide_in(replica: Replica, a: Operation, b: Operation) -> Bool {
  (layout, resolves) = (replica.sequence.layout(), ResolveIndex.of(landmarks(replica)))
  footprint(replica, layout, resolves, a) is some(one)
    and footprint(replica, layout, resolves, b) is some(other)
    and collide(one, other)
}

// This is the whole rule for which edits collide, in the words of README.md.
pub proof fn collisions_follow_the_rule(replica: Replica, a: Operation, b: Operation) {
  claim if collide_in(replica, a, b) returns is_colliding {
    is_colliding
      == (a.heading is some(one)
        and b.heading is some(other)
        and is_counted(replica, a)
        and is_counted(replica, b)
        and (one.before == other.before
          or one.after == other.after
          or removes_from(replica, a, b)
          or removes_from(replica, b, a))
        and (one.typed > 0 or other.typed > 0)
        and are_made_apart(a, b)
        and not are_resolved(replica, a, b))
  }

  if not (collide_in(replica, a, b) returns _) { return }
  (layout, resolves) = (replica.sequence.layout(), ResolveIndex.of(landmarks(replica)))
  footprint_is_true(replica, layout, resolves, a)
  footprint_is_true(replica, layout, resolves, b)
  if footprint(replica, layout, resolves, a) is some(one)
      and footprint(replica, layout, resolves, b) is some(other) {
    overlap_is_exact(one, other)
    resolved_is_exact(replica, a, b)
    prove one.resolved_by.has_any(other.resolved_by) == are_resolved(replica, a, b)
    prove are_made_apart(a, b)
      == (not one.heading.had_seen(other.id.origin, other.serials)
        and not other.heading.had_seen(one.id.origin, one.serials))
    prove if removes_from(replica, a, b) { overlap(one, other) }
    prove if removes_from(replica, b, a) { overlap(one, other) }
  }
}

// Two edits that typed over one character collide once both have taken effect, until a resolve
// names both. Nothing else has to have arrived.
pub proof fn typing_over_collides(replica: Replica, a: Operation, b: Operation, character: Id) {
  require removes(replica, a, character), removes(replica, b, character)
  require a.heading is some(heading) and heading.typed > 0
  require is_counted(replica, a), is_counted(replica, b)
  require are_made_apart(a, b), not are_resolved(replica, a, b)
  claim if collide_in(replica, a, b) returns is_colliding { is_colliding }

  collisions_follow_the_rule(replica, a, b)
}

// A copy that holds a resolve finds no collision between two edits that it names, whatever else
// that copy holds or is waiting for.
pub proof fn resolved_edits_never_collide(
  replica: Replica,
  resolve: Operation,
  a: Operation,
  b: Operation,
) {
  require replica.held.get(resolve.id) == resolve,
    names_edit(resolve, a.id),
    names_edit(resolve, b.id)
  claim if collide_in(replica, a, b) returns is_colliding { not is_colliding }

  resolved_is_exact(replica, a, b)
}

// No operation clears a collision, except a resolve that names both edits. The conditions are what
// `Replica.receive` claims.
pub proof fn only_a_resolve_clears(
  before: Replica,
  received: Operation,
  after: Replica,
  a: Operation,
  b: Operation,
) {
  require is_extended(before.held, [received], after.held),
    keeps_order(before.sequence, after.sequence)
  claim if collide_in(before, a, b) returns true and collide_in(after, a, b) returns false {
    names_edit(received, a.id) and names_edit(received, b.id)
  }

  if not (collide_in(before, a, b) returns _ and collide_in(after, a, b) returns _) { return }
  if not collide_in(before, a, b) or collide_in(after, a, b) { return }

  // Both edits are still counted and still overlap, so it's a resolve that parts them.
  prove are_resolved(after, a, b) by {
    (layout, resolves) = (after.sequence.layout(), ResolveIndex.of(landmarks(after)))
    touches_the_same(before, after, a)
    touches_the_same(before, after, b)
    stays_applied(before, received, after, a.id.origin)
    stays_applied(before, received, after, b.id.origin)
    prove footprint(after, layout, resolves, a) is not none
    prove footprint(after, layout, resolves, b) is not none
    resolved_is_exact(after, a, b)
  }

  // It wasn't held before.
  prove not are_resolved(before, a, b) by { resolved_is_exact(before, a, b) }
  is_resolved_by_what_came(before, received, after, a, b)
}

proof fn is_resolved_by_what_came(
  before: Replica,
  received: Operation,
  after: Replica,
  a: Operation,
  b: Operation,
) {
  require is_extended(before.held, [received], after.held)
  require are_resolved(after, a, b), not are_resolved(before, a, b)
  claim names_edit(received, a.id) and names_edit(received, b.id)
}

spec fn are_made_apart(a: Operation, b: Operation) -> Bool {
  not is_made_after(a, b) and not is_made_after(b, a)
}

spec fn is_made_after(a: Operation, b: Operation) -> Bool {
  a.heading is some(heading)
    and serials_of(b) is some(serials)
    and heading.had_seen(b.id.origin, serials)
}

// `a` removed a character that `b` removed or had as a neighbor.
spec fn removes_from(replica: Replica, a: Operation, b: Operation) -> Bool {
  b.heading is some(heading) and any id: Id {
    removes(replica, a, id)
      and (removes(replica, b, id) or id == heading.before or id == heading.after)
  }
}

proof fn overlap_is_exact(a: Footprint, b: Footprint) {
  require spans(a.clocks, a.heading.value, a.removed), spans(b.clocks, b.heading.value, b.removed)
  claim overlap(a, b)
    == (a.heading.before == b.heading.before
      or a.heading.after == b.heading.after
      or (any id: Id { a.removed.includes(id) and is_near(b, id) })
      or any id: Id { b.removed.includes(id) and is_near(a, id) })
  claim if overlap(a, b) { a.clocks.meets(b.clocks) }

  has_any_is_exact(a.removed, b.removed)
}

spec fn is_near(footprint: Footprint, id: Id) -> Bool {
  footprint.removed.includes(id) or id == footprint.heading.before or id == footprint.heading.after
}

spec fn keeps_order(before: Sequence, after: Sequence) -> Bool {
  after.order.filter(each => before.has(each.id)) == before.order
}

proof fn stays_applied(before: Replica, received: Operation, after: Replica, origin: Origin) {
  require is_extended(before.held, [received], after.held),
    keeps_order(before.sequence, after.sequence)
  claim every run: Run {
    if before.applied.includes_all(origin, run) { after.applied.includes_all(origin, run) }
  } by {
    applied_is_exact(before, origin, run)
    applied_is_exact(after, origin, run)
  }

  prove every id: Id {
    if before.sequence.has(id) { after.sequence.has(id) }
  }
}
