// What a copy is waiting for: the characters that haven't arrived, and all that they hold up.
//
// A laptop can't tell a lost character from a late one, so the words that follow it stay out of the
// prose.
part proofs/held_up

import ./guarantees { hidden_only_if_named, only_one_arrangement, waits_only_for_its_character }
import ./identity { Id }
import ./operation { Operation }
import ./replica { Replica, character_of, is_named_by_deletion }
import ./sequence { Character, includes, is_arranged, stays_arranged }

// Characters that a copy has never received, with consecutive clocks. They're oldest first.
pub data Gap { characters: List<HeldUp> }

// All that waits for one missing character, directly or through other text.
pub data HeldUp {
  missing: Id,
  // The text, as it would read in the manuscript.
  words: List<Character>,
  // These count operations, including the insertions of characters that `words` leaves out.
  insertions: Size,
  deletions: Size,
}

// They're by author, and then oldest first.
pub fn gaps(replica: Replica) -> List<Gap> {
  var found = List<Gap>(), next: Id? = none
  for id in missing_characters(replica) {
    if id != next { found.push(Gap { characters: [] }) }
    found[found.size - 1].characters.push(held_up_by(replica, id))
    next = Id { ..id, clock: id.clock + 1 }
  }

  found
}

// Returns the characters that an operation waits for and that haven't arrived, by author and then
// oldest first.
pub fn missing_characters(replica: Replica) -> List<Id> {
  claim every id: Id {
    result.has(id) == (replica.waiting.has(id) and not has_arrived(replica, id))
  }

  claim result.strictly_sorted((a, b) => (a.origin, a.clock) < (b.origin, b.clock))

  missing = replica.waiting.keys().filter(id => not has_arrived(replica, id))
  missing.sorted_by(id => (id.origin, id.clock))
}

pub fn has_arrived(replica: Replica, id: Id) -> Bool {
  replica.held.get(id) is some(operation) and character_of(operation) is not none
}

pub fn held_up_by(replica: Replica, missing: Id) -> HeldUp {
  require not has_arrived(replica, missing)

  // Leaving out what's deleted doesn't disturb the order.
  claim result.words
    == all_after(replica, missing).filter(each => not awaits_deletion(replica, each.id))

  characters = all_after(replica, missing)
  HeldUp {
    missing,
    words: characters.filter(character => not awaits_deletion(replica, character.id)),
    insertions: characters.size,
    deletions: count_deletions(replica, missing)
      + characters.sum(character => count_deletions(replica, character.id)),
  }
}

// This includes the characters that will be hidden.
fn all_after(replica: Replica, missing: Id) -> List<Character> {
  require not has_arrived(replica, missing)
  claim every character: Character {
    result.has(character) == is_held_up_by(replica.held, character, missing)
  }

  // They're in the order that the prose is kept in.
  claim is_arranged([stand_in(missing)] + result)

  // This can't recurse, since each letter of a novel may wait for the one before.
  var found = List<Character>(), unread = followers(replica, missing)
  proof walk_starts(replica, missing, unread)
  while unread.pop() is some(character) {
    invariant is_walk(replica.held, missing, [stand_in(missing)] + found, unread)

    next = followers(replica, character.id)
    proof walk_goes_on(replica, missing, [stand_in(missing)] + found, unread, character, next)
    found.push(character)
    unread.append(next)
  }

  proof walk_ends(replica, missing, found)
  found
}

// Returns the characters that wait for this anchor, from the last in reading order to the first.
fn followers(replica: Replica, anchor: Id) -> List<Character> {
  claim if not replica.sequence.has(anchor) { are_followers(replica.held, anchor, result) }

  proof if not replica.sequence.has(anchor) {
    followers_are_waiting(replica, anchor, replica.waiting.get(anchor) else [])
  }

  operations = replica.waiting.get(anchor) else return []
  var found = operations.filter_map(operation => character_of(operation))
  found.sort_with((a, b) => b.outranks(a))
  found
}

fn awaits_deletion(replica: Replica, id: Id) -> Bool {
  claim if not replica.sequence.has(id) { result == is_named_by_deletion(replica.held, id) }

  replica.waiting.get(id) is some(operations) and operations.any(each => each.change.hides() == id)
}

fn count_deletions(replica: Replica, id: Id) -> Size {
  operations = replica.waiting.get(id) else return 0
  operations.count(each => each.change is :delete(_))
}
