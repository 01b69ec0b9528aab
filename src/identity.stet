// Permanent identities, for characters and for the operations that delete them.

// An author's place in the list of coauthors.
pub type Author = Size

// A Lamport timestamp. An author gives each new operation a later clock than any that they've seen,
// so an operation is always newer than the character that it refers to.
pub data Id { clock: Size, author: Author }

// Of two different identities, exactly one is newer.
pub fn Id.is_newer_than(self, other: Id) -> Bool {
  @clock > other.clock or (@clock == other.clock and @author > other.author)
}

// Returns whether this identity may refer to `earlier`, where none is the start of the manuscript.
pub fn Id.can_refer_to(self, earlier: Id?) -> Bool {
  if earlier is some(id) { id.clock < @clock } else { true }
}
