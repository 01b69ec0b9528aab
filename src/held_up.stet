// The words that a copy holds and can't place, because they follow a character that hasn't arrived.
//
// A laptop can't tell a lost character from a late one, so these stay out of the prose.
part proofs/held_up

import ./guarantees { hidden_only_if_named, only_one_arrangement, waits_only_for_its_character }
import ./identity { Id }
import ./operation { Operation }
import ./replica { Replica, character_of, is_named_by_deletion }
import ./sequence { Character, includes, is_arranged, stays_arranged }

// Returns the characters that an operation waits for and that haven't arrived, by author and then
// oldest first.
pub fn missing_characters(replica: Replica) -> List<Id> {
  claim every id: Id {
    result.has(id) == (replica.waiting.has(id) and not has_arrived(replica, id))
  }

  claim result.strictly_sorted((a, b) => (a.origin, a.clock) < (b.origin, b.clock))

  missing = replica.waiting.keys().filter(id => not has_arrived(replica, id))
  missing.sorted_by(id => (id.origin, id.clock))
}

pub fn has_arrived(replica: Replica, id: Id) -> Bool {
  replica.held.get(id) is some(operation) and character_of(operation) is not none
}

// Returns the text that waits for this character, directly or through other text, as it would read
// in the manuscript.
pub fn words_after(replica: Replica, missing: Id) -> List<Character> {
  require not has_arrived(replica, missing)

  // Leaving out what's deleted doesn't disturb the order.
  claim result == all_after(replica, missing).filter(each => not awaits_deletion(replica, each.id))

  all_after(replica, missing).filter(character => not awaits_deletion(replica, character.id))
}

// This includes the characters that will be hidden.
fn all_after(replica: Replica, missing: Id) -> List<Character> {
  require not has_arrived(replica, missing)
  claim every character: Character {
    result.has(character) == is_held_up_by(replica.held, character, missing)
  }

  // They're in the order that the prose is kept in.
  claim is_arranged([stand_in(missing)] + result)

  // This can't recurse, since each letter of a novel may wait for the one before.
  var found = List<Character>(), unread = followers(replica, missing)
  proof walk_starts(replica, missing, unread)
  while unread.pop() is some(character) {
    invariant is_walk(replica.held, missing, [stand_in(missing)] + found, unread)

    next = followers(replica, character.id)
    proof walk_goes_on(replica, missing, [stand_in(missing)] + found, unread, character, next)
    found.push(character)
    unread.append(next)
  }

  proof walk_ends(replica, missing, found)
  found
}

// Returns the characters that wait for this anchor, from the last in reading order to the first.
fn followers(replica: Replica, anchor: Id) -> List<Character> {
  claim if not replica.sequence.has(anchor) { are_followers(replica.held, anchor, result) }

  proof if not replica.sequence.has(anchor) {
    followers_are_waiting(replica, anchor, replica.waiting.get(anchor) else [])
  }

  operations = replica.waiting.get(anchor) else return []
  var found = operations.filter_map(operation => character_of(operation))
  found.sort_with((a, b) => b.outranks(a))
  found
}

fn awaits_deletion(replica: Replica, id: Id) -> Bool {
  claim if not replica.sequence.has(id) { result == is_named_by_deletion(replica.held, id) }

  replica.waiting.get(id) is some(operations) and operations.any(each => each.change.hides() == id)
}
