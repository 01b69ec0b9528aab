// Lists and resolves the places where coauthors edited without knowing of each other. The rule for
// which edits collide is in clashes/collisions.stet.
//
// Clashes aren't stored. They're worked out from the operations that a copy holds, so they can't
// depend on the order that those came in.
part proofs/clashes

import ./clashes/footprints { footprints, same_footprints }
import ./clashes/groups { Group, colliding_groups }
import ./clashes/landmarks { landmarks, same_operations_same_landmarks }
import ./clashes/resolves { ResolveIndex }
import ./editing { Edit, Span, caret, is_draft_of }
import ./guarantees { hidden_only_if_named, same_operations_same_sequence }
import ./identity { Id, Origin }
import ./operation { Operation }
import ./replica { Replica, is_extended }
import ./sequence { Sequence, includes }

// An edit goes by the identity of its first operation. They're by author, and then oldest first.
pub data Clash { stretch: Span, edits: List<Id> }

pub data NoSuchClash { number: Size, count: Size }

pub fn clashes_in(replica: Replica) -> List<Clash> {
  claim every clash in result { clash.edits.size >= 2 }

  (layout, found) = (replica.sequence.layout(), landmarks(replica))
  edits = footprints(replica, layout, ResolveIndex.of(found), found.starts)
  clashes_of(colliding_groups(edits), layout.shown_before)
}

fn clashes_of(groups: [Group], shown_before: [Size]) -> List<Clash> {
  groups.map(group => Clash {
    stretch: Span {
      from: shown_before[group.extent.first],
      to: shown_before[group.extent.last + 1],
    },
    edits: group.edits,
  })
}

// Returns the edit that resolves the clash with this number, counting from 1. With no text, it
// leaves the prose as it stands.
pub fn resolution(replica: Replica, number: Size, text: Text?) -> Edit {
  spec listed = clashes_in(replica)
  claim succeeds == (1 <= number <= listed.size)
  claim if succeeds { result.resolves == listed[number - 1].edits }
  claim if succeeds and text is some(typed) {
    result.place == :span(listed[number - 1].stretch) and result.text == typed
  }

  claim if succeeds and text is none {
    result.place is :span(span) and span.from == span.to and result.text.is_empty()
  }

  found = clashes_in(replica)
  clash = found.get(number - 1) else fail NoSuchClash { number, count: found.size }
  span = if text is none { caret(clash.stretch.from) } else { clash.stretch }
  Edit { place: :span(span), text: text else "", resolves: clash.edits }
}
