// Why a footprint is true to its edit, and is the same in any copy with the same operations.
part of footprints

// The serial numbers of an edit's deletions and insertions, or none if it has neither.
pub spec fn serials_of(start: Operation) -> Run? {
  heading = try start.heading
  end = try Size.of(start.serial + heading.removed + heading.typed)
  if end == start.serial { none } else { Run { start: start.serial, end } }
}

pub spec fn is_counted(replica: Replica, start: Operation) -> Bool {
  serials_of(start) is some(serials) and replica.has_applied(start.id.origin, serials)
}

pub spec fn spans(clocks: ClockRange, heading: Heading, removed: CharacterSet) -> Bool {
  clocks.oldest <= (heading.before?.clock else 0) <= clocks.newest
    and clocks.oldest <= (heading.after?.clock else Int.max_value()) <= clocks.newest
    and every streak in removed.streaks {
      clocks.oldest <= streak.clocks.start and streak.clocks.end - 1 <= clocks.newest
    }
}

pub proof fn footprint_is_true(
  replica: Replica,
  layout: Layout,
  resolves: ResolveIndex,
  start: Operation,
) {
  claim if footprint(replica, layout, resolves, start) returns found {
    (found is not none) == is_counted(replica, start)
  }

  claim if footprint(replica, layout, resolves, start) returns some(found) {
    spans(found.clocks, found.heading.value, found.removed)
      and every id: Id { found.removed.includes(id) == removes(replica, start, id) }
  }

  if serials_of(start) is some(serials) { applied_is_exact(replica, start.id.origin, serials) }
}

pub proof fn same_footprints(
  a: Replica,
  layout_a: Layout,
  b: Replica,
  layout_b: Layout,
  resolves: ResolveIndex,
  operations: [Operation],
) {
  require a.held == b.held,
    identical(layout_a.sequence, a.sequence),
    identical(layout_b.sequence, b.sequence)
  require every start in operations { footprint(a, layout_a, resolves, start) returns _ }
  require every start in operations { footprint(b, layout_b, resolves, start) returns _ }
  claim operations.filter_map(start => footprint(a, layout_a, resolves, start))
    == operations.filter_map(start => footprint(b, layout_b, resolves, start))

  if operations.last() is some(last) {
    same_footprints(a, layout_a, b, layout_b, resolves, operations[..operations.size - 1])
    same_footprint(a, layout_a, b, layout_b, resolves, last)
  }
}

proof fn same_footprint(
  a: Replica,
  layout_a: Layout,
  b: Replica,
  layout_b: Layout,
  resolves: ResolveIndex,
  start: Operation,
) {
  require a.held == b.held,
    identical(layout_a.sequence, a.sequence),
    identical(layout_b.sequence, b.sequence)
  claim if footprint(a, layout_a, resolves, start) returns ours
      and footprint(b, layout_b, resolves, start) returns theirs {
    ours == theirs
  }

  same_operations_same_sequence(a, b)
  touches_the_same(a, b, start)
  prove every id: Id { layout_a.index_of(id) == layout_b.index_of(id) }
  applied_alike(a, b, start.id.origin)
}

proof fn applied_alike(a: Replica, b: Replica, origin: Origin) {
  require a.held == b.held
  claim every run: Run {
    a.applied.includes_all(origin, run) == b.applied.includes_all(origin, run)
  } by {
    applied_is_exact(a, origin, run)
    applied_is_exact(b, origin, run)
  }

  same_operations_same_sequence(a, b)
  prove every _, operation in a.held {
    is_applied(a.sequence, operation) == is_applied(b.sequence, operation)
  }
}
