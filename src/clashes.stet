// Finds the places where coauthors edited without knowing of each other.
//
// Clashes aren't stored. They're worked out from the operations that a copy holds, so they can't
// depend on the order that those came in.
part proofs/clashes

import graph { UnionFind }
import ./clashes/collisions { collide }
import ./clashes/footprints { Footprint, footprints, same_footprints }
import ./clashes/landmarks { landmarks, same_operations_same_landmarks }
import ./clashes/resolves { ResolveIndex }
import ./clashes/touched { Extent }
import ./editing { Edit, Span, caret, is_draft_of }
import ./guarantees { hidden_only_if_named, same_operations_same_sequence }
import ./identity { Id, Origin }
import ./operation { Operation }
import ./replica { Replica, is_extended }
import ./sequence { Sequence, includes }

// An edit goes by the identity of its first operation. They're by author, and then oldest first.
pub data Clash { stretch: Span, edits: List<Id> }

pub data NoSuchClash { number: Size, count: Size }

pub fn clashes_in(replica: Replica) -> List<Clash> {
  layout = replica.sequence.layout()
  found = landmarks(replica)
  edits = footprints(replica, layout, ResolveIndex.of(found), found.starts)
  clashes_among(edits, layout.shown_before)
}

// Returns the edit that resolves the clash with this number, counting from 1. With no text, it
// leaves the prose as it stands.
pub fn resolution(replica: Replica, number: Size, text: Text?) -> Edit {
  spec listed = clashes_in(replica)
  claim succeeds == (1 <= number <= listed.size)
  claim if succeeds { result.resolves == listed[number - 1].edits }
  claim if succeeds and text is some(typed) {
    result.place == :span(listed[number - 1].stretch) and result.text == typed
  }

  claim if succeeds and text is none {
    result.place is :span(span) and span.from == span.to and result.text.is_empty()
  }

  found = clashes_in(replica)
  clash = found.get(number - 1) else fail NoSuchClash { number, count: found.size }
  span = if text is none { caret(clash.stretch.from) } else { clash.stretch }
  Edit { place: :span(span), text: text else "", resolves: clash.edits }
}

// The edits are by origin, and then oldest first.
fn clashes_among(edits: [Footprint], shown_before: [Size]) -> List<Clash> {
  claim every clash in result { clash.edits.size >= 2 }

  var groups = Map<Size, Group>()
  for at, label in join_colliding(edits) {
    extent = edits[at].extent
    edit group = groups.get_or_insert(label, Group { extent })
    group.extent.first = min(group.extent.first, extent.first)
    group.extent.last = max(group.extent.last, extent.last)
    group.edits.push(edits[at].id)
  }

  // The sort is stable, so a tie goes by their first edits.
  found = groups.values().filter(group => group.edits.size > 1)
  found.sorted_by(group => group.extent.first).map(group => Clash {
    stretch: Span {
      from: shown_before[group.extent.first],
      to: shown_before[group.extent.last + 1],
    },
    edits: group.edits,
  })
}

data Group { extent: Extent, edits: List<Id> = [] }

// Returns a label for each edit, which it shares with those that it's joined to by collisions.
//
// An edit is only tried against older ones, and not against those that its author was up to date
// with. So authors who keep in touch cost next to nothing, even if they all type at the end.
fn join_colliding(edits: [Footprint]) -> List<Size> {
  var sets = UnionFind.new()
  by_origin = edits.chunks_by(each => each.id.origin)
  for at, newer in edits {
    var offset = 0
    for theirs in by_origin {
      seen = newer.heading.first_unseen(theirs[0].id.origin)
      from = theirs.partition_point(each => each.serials.end <= seen)
      to = theirs.partition_point(each => newer.id.is_newer_than(each.id))
      for i in from..to {
        if collide(newer, theirs[i]) { _ = sets.union(at, offset + i) }
      }

      offset += theirs.size
    }
  }

  sets.labels(edits.size)
}
