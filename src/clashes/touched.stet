// Which characters an edit removed and typed.
//
// An edit's operations have consecutive clocks. Its deletions come first, and then its insertions,
// each of which has its character's identity.
import ../identity { Id }
import ../operation { Heading, Operation }
import ../replica { Replica, character_of }
import ../sequence { Layout }
import ./map_cursor { MapCursor }

// `start` is the edit's first operation. What it removed is in reading order.
pub type Touched { start: Id, pub readonly removed: List<Id>, typed_count: Size }

// The indexes in a copy's Layout of the first and the last of some characters, hidden or not.
pub data Extent { first: Size, last: Size }

pub data Wording { removed: Text, typed: Text }

pub fn touched_by(replica: Replica, start: Id, heading: Heading) -> Touched {
  claim result.start == start and result.typed_count == heading.typed
  claim result.removed.size == heading.removed
  claim are_deleted_from(replica.held, start, result.removed)

  var removed = List<Id>(), cursor = MapCursor.new()
  for offset in 0..heading.removed {
    invariant removed.size == offset and are_deleted_from(replica.held, start, removed)

    // An edit's operations arrive together, so only the first needs a search.
    id = Id { ..start, clock: start.clock + offset }
    position = cursor.position_in(replica.held, id) else panic("an edit is held whole")
    :delete(target) = replica.held.value_at(position).change else panic("its deletions come first")
    removed.push(target)
  }

  Touched { start, removed, typed_count: heading.typed }
}

fn Touched.typed_at(self, offset: Size) -> Id {
  Id { ..@start, clock: @start.clock + @removed.size + offset }
}

// The edit has to have removed or typed something, and to have taken effect.
pub fn Touched.extent_in(self, layout: Layout) -> Extent {
  first = index_in(layout, @removed.first() else @typed_at(0))

  // A replacement's text follows the first character that it removed, so either may end last.
  var last = first
  if @removed.last() is some(id) { last = index_in(layout, id) }
  if @typed_count > 0 {
    last = max(last, index_in(layout, @typed_at(@typed_count - 1)))
  }

  Extent { first, last }
}

fn index_in(layout: Layout, character: Id) -> Size {
  layout.index_of(character) else panic("the edit has taken effect")
}

// Returns all that an edit in one of this copy's clashes removed and typed.
pub fn wording_of(replica: Replica, start: Id) -> Wording {
  heading = replica.held[start].heading else panic("an edit starts with its heading")
  touched = touched_by(replica, start, heading.value)
  typed = List.filled_by(touched.typed_count, offset => touched.typed_at(offset))
  Wording { removed: spell(replica, touched.removed), typed: spell(replica, typed) }
}

fn spell(replica: Replica, characters: [Id]) -> Text {
  var text = ""
  for id in characters {
    character = character_of(replica.held[id]) else panic("the edit has taken effect")
    text.push_char(character.symbol)
  }

  text
}

// One of the deletions in the edit that this operation starts names the character.
pub spec fn removes(replica: Replica, start: Operation, character: Id) -> Bool {
  start.heading is some(heading)
    and any offset in 0..heading.removed { deleted_at(replica.held, start.id, offset) == character }
}

spec fn are_deleted_from(held: Map<Id, Operation>, start: Id, characters: [Id]) -> Bool {
  every offset, character in characters { deleted_at(held, start, offset) == character }
}

spec fn deleted_at(held: Map<Id, Operation>, start: Id, offset: Int) -> Id? {
  clock = try Size.of(start.clock + offset)
  operation = try held.get(Id { ..start, clock })
  if operation.change is :delete(target) { target } else { none }
}

// What an edit touched doesn't depend on the order of a copy's operations, or on any others.
pub proof fn touches_the_same(a: Replica, b: Replica, start: Operation) {
  require every id, operation in a.held { b.held.get(id) == operation }
  claim if start.heading is some(heading)
      and touched_by(a, start.id, heading.value) returns ours
      and touched_by(b, start.id, heading.value) returns theirs {
    identical(ours, theirs)
  }
}
