// The rule for which edits collide. README.md gives it in words, under "Clashes".
part proofs/collisions

import ../identity { Id, Origin }
import ../operation { Operation }
import ../replica { Replica, applied_is_exact, is_extended }
import ../runs { Run }
import ../sequence { Sequence }
import ./character_set { has_any_is_exact }
import ./footprints { Footprint, footprint, footprint_is_true, is_counted, serials_of, spans }
import ./landmarks { landmarks }
import ./resolves { ResolveIndex, are_resolved, names_edit, resolved_is_exact }
import ./touched { removes, touches_the_same }

// The first test is only for speed: edits whose clocks don't meet can't overlap.
pub fn collide(a: Footprint, b: Footprint) -> Bool {
  a.clocks.meets(b.clocks)
    and overlap(a, b)
    and (a.heading.typed > 0 or b.heading.typed > 0)
    and not a.resolved_by.has_any(b.resolved_by)
    and not a.heading.had_seen(b.id.origin, b.serials)
    and not b.heading.had_seen(a.id.origin, a.serials)
}

// This goes by identities and not by positions. All that an author hadn't seen may stand between
// their edit's neighbors, and that can be the whole book.
fn overlap(a: Footprint, b: Footprint) -> Bool {
  a.heading.before == b.heading.before
    or a.heading.after == b.heading.after
    or a.removed.has_either(b.heading.before, b.heading.after)
    or b.removed.has_either(a.heading.before, a.heading.after)
    or a.removed.has_any(b.removed)
}
