// Gathers all that's needed to tell whether an edit collides with another, and where it stands.
part proofs/footprints

import bitset { BitSet }
import ../guarantees { same_operations_same_sequence }
import ../identity { Id, Origin }
import ../operation { Heading, Operation }
import ../replica { Replica, applied_is_exact, is_applied }
import ../runs { Run }
import ../sequence { Layout }
import ./character_set { CharacterSet }
import ./resolves { ResolveIndex }
import ./touched { Extent, removes, touched_by, touches_the_same }

// An edit that a copy counts, and where it stands there.
pub data Footprint {
  id: Id,
  serials: Run,
  heading: Frozen<Heading>,
  removed: CharacterSet,
  // The clocks of its neighbors and of what it removed, which rule out most overlaps at a glance.
  clocks: ClockRange,
  // Where the characters that it typed or removed stand in this copy.
  extent: Extent,
  // The resolves that name it, as the copy's ResolveIndex numbers them.
  resolved_by: BitSet,
}

// The oldest and the newest of some clocks.
pub data ClockRange { oldest: Int, newest: Int }

pub fn ClockRange.meets(self, other: ClockRange) -> Bool {
  @oldest <= other.newest and other.oldest <= @newest
}

// Returns the edits that these operations start, as far as the copy counts them.
pub fn footprints(
  replica: Replica,
  layout: Layout,
  resolves: ResolveIndex,
  starts: [Operation],
) -> List<Footprint> {
  // These promise nothing themselves. They let `same_footprints` go one edit at a time.
  claim every start in starts { footprint(replica, layout, resolves, start) returns _ }
  claim result == starts.filter_map(start => footprint(replica, layout, resolves, start))

  starts.filter_map(start => footprint(replica, layout, resolves, start))
}

// Returns none unless the operation starts an edit that changes the prose, and has wholly taken
// effect. Its neighbors needn't have appeared, since they may be lost for good.
pub fn footprint(
  replica: Replica,
  layout: Layout,
  resolves: ResolveIndex,
  start: Operation,
) -> Footprint? {
  (id, heading) = (start.id, try start.heading)
  size = heading.removed + heading.typed
  if size == 0 { return none }
  serials = Run { start: start.serial, end: start.serial + size }
  if not replica.applied.includes_all(id.origin, serials) { return none }

  touched = touched_by(replica, id, heading.value)
  removed = CharacterSet.of(touched.removed)
  Footprint {
    id,
    serials,
    heading,
    removed,
    clocks: clocks_around(heading, removed),
    extent: touched.extent_in(layout),
    resolved_by: resolves.naming(id),
  }
}

// The manuscript's start counts as older than any character, and its end as newer.
fn clocks_around(heading: Heading, removed: CharacterSet) -> ClockRange {
  claim spans(result, heading, removed)

  (before, after) = (heading.before?.clock else 0, heading.after?.clock else Int.max_value())
  var clocks = ClockRange { oldest: min(before, after), newest: max(before, after) }
  for streak in removed.streaks {
    clocks.oldest = min(clocks.oldest, streak.clocks.start)
    clocks.newest = max(clocks.newest, streak.clocks.end - 1)
  }

  clocks
}
