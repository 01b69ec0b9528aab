// What edits are made of: one character inserted, or one deleted.
import bytes { Bytes }
import ./identity { Id }

pub type Change = insert(anchor: Id?, symbol: Char) | delete(target: Id)

// An insertion's identity is also that of its character. The serial number counts the operations
// that its author made before it. An edit is an operation that's marked as its start, and those
// that its author made after that one, up to the next mark.
pub data Operation { id: Id, serial: Size, starts_edit: Bool, change: Change }
  where id.can_refer_to(change.needs())

pub Operation is Bytes

// Returns the character that has to appear before this change can apply.
pub fn Change.needs(self) -> Id? {
  match self {
    :insert(anchor, _) => anchor
    :delete(target) => target
  }
}
