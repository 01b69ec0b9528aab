// What the waiting words promise to authors, proved for every replica that can exist.
part of held_up

// A character that a copy holds is shown nowhere if it holds a deletion of it. Otherwise it's shown
// in one place: the prose, or the words after one missing character.
pub proof fn is_shown_in_one_place(replica: Replica, character: Character, missing: Id) {
  spec is_kept = not is_named_by_deletion(replica.held, character.id)
  spec root = root_of(replica.held, character.id)

  require is_held(replica.held, character)

  claim replica.sequence.shown().has(character) == (is_kept and root is none)
  claim if not has_arrived(replica, missing) and held_up_by(replica, missing) returns held_up {
    held_up.words.has(character) == (is_kept and root == missing)
  }

  claim if root is some(id) and missing_characters(replica) returns listed { listed.has(id) }

  appears_unless_held_up(replica, character.id)
}

// Neither of those has a character twice, or one that the copy doesn't hold.
pub proof fn nothing_is_repeated(replica: Replica, missing: Id) {
  require not has_arrived(replica, missing)
  claim has_held_once(replica.held, replica.sequence.shown())
  claim if held_up_by(replica, missing) returns held_up {
    has_held_once(replica.held, held_up.words)
  }

  if all_after(replica, missing) returns all { prove has_held_once(replica.held, all) }
}

// Two copies that hold the same operations miss the same characters.
pub proof fn same_operations_same_missing(a: Replica, b: Replica) {
  require a.held == b.held
  claim if missing_characters(a) returns ours and missing_characters(b) returns theirs {
    ours == theirs
  }

  if missing_characters(a) returns ours and missing_characters(b) returns theirs {
    misses_no_less(a, b)
    misses_no_less(b, a)
    same_members_sorted(ours, theirs, (x, y) => (x.origin, x.clock) < (y.origin, y.clock))
  }
}

// They also have the same words after each of those.
pub proof fn same_operations_same_words(a: Replica, b: Replica, missing: Id) {
  require a.held == b.held, not has_arrived(a, missing)
  claim if held_up_by(a, missing) returns ours and held_up_by(b, missing) returns theirs {
    ours.words == theirs.words
  }

  if all_after(a, missing) returns ours and all_after(b, missing) returns theirs {
    prove every each: Character { ours.has(each) == theirs.has(each) } by {
      same_root(a.held, b.held, each.id)
    }

    only_one_arrangement([stand_in(missing)] + ours, [stand_in(missing)] + theirs)
    prove ours == ([stand_in(missing)] + ours)[1..]
      and theirs == ([stand_in(missing)] + theirs)[1..]
    prove every each in ours { awaits_deletion(a, each.id) == awaits_deletion(b, each.id) } by {
      appears_unless_held_up(a, each.id)
      appears_unless_held_up(b, each.id)
      same_root(a.held, b.held, each.id)
    }

    filter_same(
      ours,
      each => not awaits_deletion(a, each.id),
      each => not awaits_deletion(b, each.id),
    )
  }
}

proof fn misses_no_less(a: Replica, b: Replica) {
  require a.held == b.held
  claim every id, operations in a.waiting { has_arrived(a, id) or b.waiting.has(id) } by {
    if not has_arrived(a, id) {
      operation = operations[0]
      prove a.held.get(operation.id) == operation and operation.change.needs() == id
      prove b.held.get(operation.id) == operation
      appears_unless_held_up(b, id)
      waits_only_for_its_character(b, operation)
    }
  }
}

proof fn same_root(a: Map<Id, Operation>, b: Map<Id, Operation>, id: Id) {
  decreases id.clock
  require a == b
  claim root_of(a, id) == root_of(b, id)

  if a.get(id) is some(operation)
      and character_of(operation)?.anchor is some(anchor)
      and anchor.clock < id.clock {
    same_root(a, b, anchor)
  }
}

spec fn has_held_once(held: Map<Id, Operation>, characters: [Character]) -> Bool {
  characters.all_distinct(each => each.id) and every each in characters { is_held(held, each) }
}

spec fn is_held(held: Map<Id, Operation>, character: Character) -> Bool {
  held.get(character.id) is some(operation) and character_of(operation) == character
}

// Follows anchors back to a character that hasn't arrived. None is the start of the manuscript.
spec fn root_of(held: Map<Id, Operation>, id: Id) -> Id? {
  decreases id.clock

  operation = held.get(id) else return id
  character = character_of(operation) else return id
  anchor = try character.anchor
  if anchor.clock < id.clock { root_of(held, anchor) } else { none }
}

spec fn is_held_up_by(held: Map<Id, Operation>, character: Character, missing: Id) -> Bool {
  is_held(held, character) and root_of(held, character.id) == missing
}

// Takes the place of a missing character, as if that started the manuscript.
spec fn stand_in(missing: Id) -> Character { Character { id: missing, anchor: none, symbol: ' ' } }

spec fn are_followers(held: Map<Id, Operation>, anchor: Id, characters: [Character]) -> Bool {
  is_rising(characters) and every character: Character {
    characters.has(character) == (is_held(held, character) and character.anchor == anchor)
  }
}

spec fn is_rising(characters: [Character]) -> Bool {
  every j in 0..characters.size {
    every i in 0..j { characters[j].outranks(characters[i]) }
  }
}

// What's been read is in order, and `unread` has just the characters that could be read next.
spec fn is_walk(
  held: Map<Id, Operation>,
  missing: Id,
  order: [Character],
  unread: [Character],
) -> Bool {
  order.size > 0
    and order[0] == stand_in(missing)
    and is_arranged(order)
    and is_rising(unread)
    and (every i in 1..order.size { is_held_up_by(held, order[i], missing) })
    and (every character in unread {
      is_held_up_by(held, character, missing)
        and not includes(order, character.id)
        and can_go_last(order, character)
    })
    and every character: Character {
      if is_held(held, character) and character.anchor is some(anchor) and includes(order, anchor) {
        order.has(character) or unread.has(character)
      }
    }
}

spec fn can_go_last(order: [Character], character: Character) -> Bool {
  any at in 0..order.size {
    character.anchor == order[at].id
      and every i in at + 1..order.size { order[i].outranks(character) }
  }
}

// A character has appeared exactly when its anchors lead back to the start of the manuscript.
proof fn appears_unless_held_up(replica: Replica, id: Id) {
  decreases id.clock
  claim replica.sequence.has(id) == (root_of(replica.held, id) is none)
  claim if root_of(replica.held, id) is some(missing) {
    not has_arrived(replica, missing) and (missing == id or replica.waiting.has(missing))
  }

  if replica.held.get(id) is some(operation) and character_of(operation)?.anchor is some(anchor) {
    appears_unless_held_up(replica, anchor)
  }
}

proof fn walk_starts(replica: Replica, missing: Id, unread: [Character]) {
  require not has_arrived(replica, missing)
  require if not replica.sequence.has(missing) { are_followers(replica.held, missing, unread) }
  claim is_walk(replica.held, missing, [stand_in(missing)], unread)
}

proof fn walk_goes_on(
  replica: Replica,
  missing: Id,
  order: [Character],
  unread: [Character],
  character: Character,
  next: [Character],
) {
  require is_walk(replica.held, missing, order, unread + [character])
  require if not replica.sequence.has(character.id) {
    are_followers(replica.held, character.id, next)
  }

  claim is_walk(replica.held, missing, order + [character], unread + next)

  prove (unread + [character])[unread.size] == character

  appears_unless_held_up(replica, character.id)
  prove is_arranged(order + [character])
  prove is_rising(unread + next)
  prove every each in unread {
    can_go_last(order + [character], each) and not includes(order + [character], each.id)
  }

  prove every each in next { can_go_last(order + [character], each) }
  prove every each in next { not includes(order + [character], each.id) }
  prove every each in next { is_held_up_by(replica.held, each, missing) }
}

proof fn walk_ends(replica: Replica, missing: Id, found: [Character]) {
  require is_walk(replica.held, missing, [stand_in(missing)] + found, [])
  claim every character: Character {
    found.has(character) == is_held_up_by(replica.held, character, missing)
  } by {
    walk_reaches(replica, missing, [stand_in(missing)] + found, character.id)
  }
}

proof fn walk_reaches(replica: Replica, missing: Id, order: [Character], id: Id) {
  decreases id.clock
  require is_walk(replica.held, missing, order, [])
  claim if root_of(replica.held, id) == missing { includes(order, id) }

  if replica.held.get(id) is some(operation)
      and character_of(operation) is some(character)
      and character.anchor is some(anchor) {
    prove is_held(replica.held, character)
    walk_reaches(replica, missing, order, anchor)
  }
}

proof fn followers_are_waiting(replica: Replica, anchor: Id, operations: [Operation]) {
  require not replica.sequence.has(anchor), operations == (replica.waiting.get(anchor) else [])

  spec found = operations.filter_map(operation => character_of(operation))
  claim every character: Character {
    found.has(character) == (is_held(replica.held, character) and character.anchor == anchor)
  } by {
    if is_held(replica.held, character) and character.anchor == anchor {
      waits_only_for_its_character(replica, replica.held[character.id])
      prove operations.has(replica.held[character.id])
    }
  }

  claim found.all_distinct(each => each.id)

  stay_distinct(operations)
}

proof fn stay_distinct(operations: [Operation]) {
  require operations.all_distinct(each => each.id)
  claim operations.filter_map(operation => character_of(operation)).all_distinct(each => each.id)

  if operations.size > 0 { stay_distinct(operations[..operations.size - 1]) }
}
