// What the merge rules promise to authors, proved for every replica that can exist.
part proofs/landing

import ./editing { Edit, Passage, anchor_of, are_numbered, are_typing, is_draft_of, passage_at }
import ./identity { Id, Origin }
import ./operation { Operation }
import ./replica { Replica, character_of, is_applied, is_extended, is_named_by_deletion }
import ./sequence { Character, Sequence, code_points, is_arranged, stays_arranged }

// Two copies that hold the same operations show the same prose.
pub proof fn same_operations_same_text(a: Replica, b: Replica) {
  require a.held == b.held
  claim a.sequence.shown() == b.sequence.shown()
  claim if a.text() returns text_a and b.text() returns text_b { text_a == text_b }

  same_operations_same_sequence(a, b)
  filter_same(
    a.sequence.order,
    each => not a.sequence.is_deleted(each.id),
    each => not b.sequence.is_deleted(each.id),
  )
}

// They also agree on the characters that are hidden.
pub proof fn same_operations_same_sequence(a: Replica, b: Replica) {
  require a.held == b.held
  claim a.sequence.order == b.sequence.order
  claim every character in a.sequence.order {
    a.sequence.is_deleted(character.id) == b.sequence.is_deleted(character.id)
  } by {
    hidden_only_if_named(a, character.id)
    hidden_only_if_named(b, character.id)
  }

  places_the_same(a, b, a.clock, a.sequence.order.size)
  places_the_same(b, a, b.clock, b.sequence.order.size)
  only_one_arrangement(a.sequence.order, b.sequence.order)
}

// An operation that's held has taken effect exactly if the character that it needs has appeared.
pub proof fn waits_only_for_its_character(replica: Replica, operation: Operation) {
  require replica.held.get(operation.id) == operation
  claim is_applied(replica.sequence, operation)
    == if operation.change.needs() is some(needed) { replica.sequence.has(needed) } else { true }
}

// A character is hidden exactly if a deletion names it. What happens to its anchor or the
// characters beside it makes no difference.
pub proof fn hidden_only_if_named(replica: Replica, id: Id) {
  require replica.sequence.has(id)
  claim replica.sequence.is_deleted(id) == is_named_by_deletion(replica.held, id)
  claim replica.sequence.shown().any(each => each.id == id)
    == not is_named_by_deletion(replica.held, id)
}

// Whatever stands between a character and its anchor was typed after that anchor, or after
// something else that's between them. So an insertion can only be split by an author who already
// had its start.
pub proof fn is_split_only_from_inside(replica: Replica, first: Int, between: Int, last: Int) {
  spec order = replica.sequence.order

  require 0 <= first < between < last < order.size, order[last].anchor == order[first].id

  claim any i in first..between { order[between].anchor == order[i].id }

  // It outranks the anchor too, so its own anchor can't be further back.
  prove order[between].outranks(order[last])
}

// At one anchor, replacements go before plain insertions. Among those of one kind, the later clock
// goes first, and on a tie, the later author, and then that author's later laptop.
pub proof fn rivals_are_in_order(replica: Replica, i: Int, j: Int) {
  spec order = replica.sequence.order

  require 0 <= i < j < order.size, order[i].anchor == order[j].anchor

  claim replica.held.get(order[i].id) is some(first)
    and replica.held.get(order[j].id) is some(second)
    and match (first.change, second.change) {
      (:replace(_, _), :insert(_, _)) => true
      (:replace(_, _), :replace(_, _)) | (:insert(_, _), :insert(_, _)) => (
        first.id.clock,
        first.id.origin.author,
        first.id.origin.laptop,
      ) > (second.id.clock, second.id.origin.author, second.id.origin.laptop)
      else => false
    }
}

// A replacement stands where its passage began. Nothing is between the two but other replacements
// of that character, and what was typed on after them.
pub proof fn replacement_stands_in_place(
  replica: Replica,
  replaced: Int,
  between: Int,
  replacement: Int,
) {
  spec order = replica.sequence.order

  require 0 <= replaced < between < replacement < order.size
  require order[replacement].is_replacement, order[replacement].anchor == order[replaced].id

  claim (order[between].is_replacement and order[between].anchor == order[replaced].id)
    or any i in replaced + 1..between { order[between].anchor == order[i].id }

  is_split_only_from_inside(replica, replaced, between, replacement)
}

// An edit changes its author's prose as it would in a plain editor, whatever else the copy holds or
// is waiting for.
pub proof fn edit_lands(
  before: Replica,
  request: Edit,
  origin: Origin,
  operations: [Operation],
  after: Replica,
) {
  require is_draft_of(request, before, origin, operations)
  require is_extended(before.held, operations, after.held)
  claim is_edited(before.prose(), request, after.prose())

  if passage_at(before.prose(), request.place) is some(passage) {
    count = passage.to - passage.from
    typed =
      operations[count..count + utf8_chars(request.text).size].map(operation => typed_by(operation))
    kept = if count > 0 { passage.from + 1 } else { passage.from }
    at = position_after(before.sequence, kept)
    follows_what_is_shown(before.sequence, kept)
    takes_its_place(before, origin, operations, count, typed, at, after)
    hides_the_passage(before, origin, operations, passage, after)
    shows_the_rest(before.sequence, passage, kept, at, typed, after.sequence)
    prove code_points(typed) == utf8_chars(request.text)
  }
}

pub spec fn is_edited(before: [Int], request: Edit, after: [Int]) -> Bool {
  passage_at(before, request.place) is some(passage)
    and after == before[..passage.from] + utf8_chars(request.text) + before[passage.to..]
}

// Each of a's first characters has its anchor earlier still, so it can't be waiting in b. This
// only asks that b has a's operations up to some clock.
proof fn places_the_same(a: Replica, b: Replica, clock: Int, count: Int) {
  require every id, operation in a.held { id.clock > clock or b.held.get(id) == operation }
  require 0 <= count <= a.sequence.order.size
  claim every i in 0..count {
    a.sequence.order[i].id.clock > clock or b.sequence.order.has(a.sequence.order[i])
  }

  if count > 0 {
    places_the_same(a, b, clock, count - 1)
    character = a.sequence.order[count - 1]
    if character.id.clock > clock { return }
    prove if character.anchor is some(anchor) { b.sequence.has(anchor) }
    operation = a.held[character.id]
    prove b.held.get(character.id) == operation
    waits_only_for_its_character(b, operation)
    prove b.sequence.has(character.id)
    prove every each in b.sequence.order {
      if each.id == character.id { each == character }
    }
  }
}

pub proof fn only_one_arrangement(a: [Character], b: [Character]) {
  require is_arranged(a), is_arranged(b)
  require (every each in a { b.has(each) }), every each in b { a.has(each) }
  claim a == b

  start_alike(a, b, min(a.size, b.size))
}

// If the two first differed at some position, each one's character there would outrank the other's.
proof fn start_alike(a: [Character], b: [Character], count: Int) {
  require is_arranged(a), is_arranged(b), 0 <= count <= min(a.size, b.size)
  require (every each in a { b.has(each) }), every each in b { a.has(each) }
  claim every i in 0..count { a[i] == b[i] }

  if count > 0 {
    start_alike(a, b, count - 1)
    higher_goes_first(a, b, count - 1)  // a's would outrank b's,
    higher_goes_first(b, a, count - 1)  // and b's would outrank a's.
  }
}

// b's character has its anchor in the part that they share, so in a it can only be further along if
// a's character outranks it.
proof fn higher_goes_first(a: [Character], b: [Character], at: Int) {
  require is_arranged(a), is_arranged(b), 0 <= at < min(a.size, b.size)
  require a.has(b[at]), every i in 0..at { a[i] == b[i] }
  claim a[at] == b[at] or a[at].outranks(b[at])
}
