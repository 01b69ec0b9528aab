// What edits are made of: one character inserted, one deleted, or one clash resolved.
import bytes { Bytes }
import ./identity { Id, Origin }
import ./runs { Run }

// `replace` inserts the first character of a replacement. Its target is its anchor, and the first
// character of the passage that its edit deletes. `resolve` says that no two of these edits collide
// any more, and names each by its first operation.
pub type Change =
  | insert(anchor: Id?, symbol: Char)
  | delete(target: Id)
  | replace(target: Id, symbol: Char)
  | resolve(edits: Frozen<List<Id>>)

// The serial numbers of some operations that one laptop made.
pub data Serials { origin: Origin, runs: List<Run> }

// What an edit's first operation says about the whole edit. Only its author's laptop could know
// this, and every other needs it to find the same clashes.
pub data Heading {
  // The characters that the author saw on each side of it. None is an end of the manuscript.
  before: Id? = none,
  after: Id? = none,
  // It has this many deletions, and then this many insertions. A `resolve` may follow them.
  removed: Size = 0,
  typed: Size = 0,
  // The operations that had taken effect on that laptop, in order of origin.
  seen: List<Serials> = [],
}

fn Heading.seen_from(self, origin: Origin) -> [Run] {
  found = @seen.get(@seen.partition_point(each => each.origin < origin)) else return []
  if found.origin == origin { found.runs } else { [] }
}

pub fn Heading.had_seen(self, origin: Origin, run: Run) -> Bool {
  run.is_within(@seen_from(origin))
}

// Returns the first of a laptop's serial numbers that hadn't taken effect.
pub fn Heading.first_unseen(self, origin: Origin) -> Size {
  if @seen_from(origin) is [Run { start: 0, end }, ..] { end } else { 0 }
}

// An insertion's identity is also that of its character. The serial number counts the operations
// that its laptop made before it. An edit is an operation that has a heading, and those that its
// laptop made after that one, up to the next heading.
pub data Operation { id: Id, serial: Size, heading: Frozen<Heading>?, change: Change }
  where id.can_refer_to(change.needs())

pub Operation is Bytes

pub fn Operation.starts_edit(self) -> Bool { @heading is not none }

// This is the operation that comes after `previous` in one edit.
pub spec fn Operation.continues(self, previous: Operation) -> Bool {
  not @starts_edit() and @id.origin == previous.id.origin and @serial == previous.serial + 1
}

// Returns the character that has to appear before this change can apply.
pub fn Change.needs(self) -> Id? {
  match self {
    :insert(anchor, _) => anchor
    :delete(target) | :replace(target, _) => target
    :resolve(_) => none
  }
}

// Returns the character that this change hides. Nothing can be typed between a replacement and its
// anchor, so no copy may show that anchor, whether or not it has applied the deletion yet.
pub fn Change.hides(self) -> Id? {
  match self {
    :insert(_, _) | :resolve(_) => none
    :delete(target) | :replace(target, _) => target
  }
}
