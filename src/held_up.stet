// The words that a copy holds and can't place, because they follow a character that hasn't arrived.
//
// A laptop can't tell a lost character from a late one, so these stay out of the prose.
import ./identity { Id }
import ./replica { Replica, character_of }
import ./sequence { Character }

// Returns the characters that an operation waits for and that haven't arrived, by author and then
// oldest first.
pub fn missing_characters(replica: Replica) -> List<Id> {
  missing = replica.waiting.keys().filter(id => not replica.held.has(id))
  missing.sorted_by(id => (id.origin, id.clock))
}

// Returns the text that waits for this character, directly or through other text, as it would read
// in the manuscript.
pub fn words_after(replica: Replica, missing: Id) -> List<Character> {
  // This can't recurse, since each letter of a novel may wait for the one before.
  var words = List<Character>(), unread = followers(replica, missing)
  while unread.pop() is some(character) {
    if not awaits_deletion(replica, character.id) { words.push(character) }
    unread.append(followers(replica, character.id))
  }

  words
}

// Returns the characters that wait for this anchor, from the last in reading order to the first.
fn followers(replica: Replica, anchor: Id) -> List<Character> {
  operations = replica.waiting.get(anchor) else return []
  var found = operations.filter_map(operation => character_of(operation))
  found.sort_with((a, b) => b.outranks(a))
  found
}

fn awaits_deletion(replica: Replica, id: Id) -> Bool {
  replica.waiting.get(id) is some(operations) and operations.any(each => each.change.hides() == id)
}
