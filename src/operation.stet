// What edits are made of: one character inserted, or one deleted.
import bytes { Bytes }
import ./identity { Id }

// `replace` inserts the first character of a replacement. Its target is its anchor, and the first
// character of the passage that its edit deletes.
pub type Change =
  | insert(anchor: Id?, symbol: Char)
  | delete(target: Id)
  | replace(target: Id, symbol: Char)

// An insertion's identity is also that of its character. The serial number counts the operations
// that its author made before it. An edit is an operation that's marked as its start, and those
// that its author made after that one, up to the next mark.
pub data Operation { id: Id, serial: Size, starts_edit: Bool, change: Change }
  where id.can_refer_to(change.needs())

pub Operation is Bytes

// This is the operation that comes after `previous` in one edit.
pub spec fn Operation.continues(self, previous: Operation) -> Bool {
  not @starts_edit and @id.author == previous.id.author and @serial == previous.serial + 1
}

// Returns the character that has to appear before this change can apply.
pub fn Change.needs(self) -> Id? {
  match self {
    :insert(anchor, _) => anchor
    :delete(target) | :replace(target, _) => target
  }
}

// Returns the character that this change hides. Nothing can be typed between a replacement and its
// anchor, so no copy may show that anchor, whether or not it has applied the deletion yet.
pub fn Change.hides(self) -> Id? {
  match self {
    :insert(_, _) => none
    :delete(target) | :replace(target, _) => target
  }
}
