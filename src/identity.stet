// Permanent identities, for characters and for the operations that delete them.

// An author's place in the list of coauthors.
pub type Author = Size

// The laptop that an operation was made on. `laptop` counts the ones that its author had before it.
//
// A blank laptop can't know which clocks and serial numbers its author has used, since some may be
// on a coauthor's laptop that's out of reach, or still on their way. So each laptop has its own.
//
// The two share 8 bytes, since a copy holds several identities for each character.
pub data Origin { author: u32, laptop: u32 = 0 }

// They go by author, and then oldest first.
pub Origin is Ordered

// A Lamport timestamp. A laptop gives each new operation a later clock than any that it has seen,
// so an operation is always newer than the character that it refers to.
pub data Id { clock: Size, origin: Origin }

// Of two different identities, exactly one is newer.
pub fn Id.is_newer_than(self, other: Id) -> Bool {
  @clock > other.clock or (@clock == other.clock and @origin > other.origin)
}

// Returns whether this identity may refer to `earlier`, where none is the start of the manuscript.
pub fn Id.can_refer_to(self, earlier: Id?) -> Bool {
  if earlier is some(id) { id.clock < @clock } else { true }
}
