// Why an edit lands where it was typed. Its characters are newer than all the others, and its
// anchor is shown and so hasn't been replaced. So they can stand right after that anchor, and
// there's only one arrangement.
part of guarantees

spec fn typed_by(operation: Operation) -> Character {
  character_of(operation) else Character { id: operation.id, anchor: none, symbol: ' ' }
}

spec fn id_before(characters: [Character], at: Int) -> Id? { characters.get(at - 1)?.id }

// Returns the place in the order that's just after the first `count` characters that are shown.
spec fn position_after(sequence: Sequence, count: Int) -> Int {
  last = id_before(sequence.shown(), count) else return 0
  (sequence.order.find_where(each => each.id == last) else -1) + 1
}

spec fn shown_of(characters: [Character], sequence: Sequence) -> [Character] {
  characters.filter(character => not sequence.is_deleted(character.id))
}

proof fn shows_none_twice(sequence: Sequence, count: Int) {
  require 0 <= count <= sequence.order.size
  claim shown_of(sequence.order[..count], sequence).all_distinct(each => each.id)

  if count > 0 { shows_none_twice(sequence, count - 1) }
}

proof fn follows_what_is_shown(sequence: Sequence, count: Int) {
  require 0 <= count <= sequence.shown().size

  spec at = position_after(sequence, count)
  claim 0 <= at <= sequence.order.size
  claim id_before(sequence.order, at) == id_before(sequence.shown(), count)
  claim shown_of(sequence.order[..at], sequence) == sequence.shown()[..count]
  claim shown_of(sequence.order[at..], sequence) == sequence.shown()[count..]

  shows_none_twice(sequence, sequence.order.size)
  if count > 0 {
    prove sequence.order.has(sequence.shown()[count - 1])
    front = shown_of(sequence.order[..at], sequence)
    prove front.size > 0 and front[front.size - 1] == sequence.order[at - 1]
  }
}

// Each is anchored on the one before, and they have consecutive clocks that start above `clock`.
spec fn is_chain(typed: [Character], anchor: Id?, clock: Int) -> Bool {
  every i, character in typed {
    character.id.clock == clock + 1 + i
      and character.anchor == if i == 0 { anchor } else { some(typed[i - 1].id) }
  }
}

proof fn chain_stays_arranged(
  order: [Character],
  at: Int,
  typed: [Character],
  clock: Int,
  count: Int,
) {
  require is_arranged(order), 0 <= at <= order.size, 0 <= count <= typed.size
  require is_chain(typed, id_before(order, at), clock),
    every each in order { each.id.clock <= clock }
  require every each in order {
    not each.is_replacement or each.anchor != id_before(order, at)
  }

  claim is_arranged(order[..at] + typed[..count] + order[at..])

  if count > 0 {
    chain_stays_arranged(order, at, typed, clock, count - 1)
    so_far = order[..at] + typed[..count - 1] + order[at..]
    end = at + count - 1
    stays_arranged(so_far, typed[count - 1], end, end)
  }
}

proof fn chain_appears(replica: Replica, typed: [Character], anchor: Id?, clock: Int, count: Int) {
  require is_chain(typed, anchor, clock), 0 <= count <= typed.size
  require if anchor is some(id) { replica.sequence.has(id) }
  require every each in typed {
    replica.held.get(each.id) is some(operation) and character_of(operation) == each
  }

  claim every i in 0..count { replica.sequence.order.has(typed[i]) }

  if count > 0 { chain_appears(replica, typed, anchor, clock, count - 1) }
}

proof fn holds_each(before: Replica, origin: Origin, operations: [Operation], after: Replica) {
  require are_numbered(operations, before.clock, origin),
    is_extended(before.held, operations, after.held)
  claim every operation in operations { after.held.get(operation.id) == operation }
  claim every id, operation in after.held {
    if id.clock > before.clock {
      operations.has(operation)
    } else {
      before.held.get(id) == operation
    }
  }
}

// The first `count` operations are deletions, the next insert `typed`, and any others insert
// nothing.
proof fn takes_its_place(
  before: Replica,
  origin: Origin,
  operations: [Operation],
  count: Int,
  typed: [Character],
  at: Int,
  after: Replica,
) {
  spec order = before.sequence.order

  require are_numbered(operations, before.clock, origin),
    is_extended(before.held, operations, after.held)
  require 0 <= count and count + typed.size <= operations.size, 0 <= at <= order.size
  require every i in 0..count { operations[i].change is :delete(_) }
  require every i, each in typed { character_of(operations[count + i]) == each }
  require every i in count + typed.size..operations.size { character_of(operations[i]) is none }
  require if id_before(order, at) is some(anchor) { not before.sequence.is_deleted(anchor) }
  require is_chain(typed, id_before(order, at), before.clock + count)

  claim after.sequence.order == order[..at] + typed + order[at..]

  expected = order[..at] + typed + order[at..]
  prove every each in order { each.id.clock <= before.clock }
  chain_stays_arranged(order, at, typed, before.clock + count, typed.size)
  holds_each(before, origin, operations, after)
  places_the_same(before, after, before.clock, order.size)
  places_the_same(after, before, before.clock, after.sequence.order.size)
  chain_appears(after, typed, id_before(order, at), before.clock + count, typed.size)
  prove every each in after.sequence.order {
    if each.id.clock > before.clock {
      0 <= each.id.clock - before.clock - 1 - count < typed.size
        and typed[each.id.clock - before.clock - 1 - count] == each
    }
  }

  prove every each in after.sequence.order { order.has(each) or typed.has(each) }
  prove every each in expected { order.has(each) or typed.has(each) }
  only_one_arrangement(after.sequence.order, expected)
}

spec fn is_in(shown: [Character], passage: Passage, id: Id) -> Bool {
  any i in passage.from..passage.to { shown.get(i)?.id == id }
}

proof fn hides_the_passage(
  before: Replica,
  origin: Origin,
  operations: [Operation],
  passage: Passage,
  after: Replica,
) {
  spec shown = before.sequence.shown()
  spec count = passage.to - passage.from

  require are_numbered(operations, before.clock, origin),
    is_extended(before.held, operations, after.held)
  require 0 <= passage.from <= passage.to <= shown.size, count <= operations.size
  require every i in 0..count { operations[i].change == :delete(shown[passage.from + i].id) }
  require every i in count..operations.size {
    if operations[i].change.hides() is some(target) { is_in(shown, passage, target) }
  }

  claim every each in before.sequence.order {
    if after.sequence.has(each.id) {
      after.sequence.is_deleted(each.id)
        == (before.sequence.is_deleted(each.id) or is_in(shown, passage, each.id))
    }
  }

  claim every id: Id {
    if id.clock > before.clock { not after.sequence.is_deleted(id) }
  }

  holds_each(before, origin, operations, after)

  prove every id: Id {
    is_named_by_deletion(after.held, id)
      == (is_named_by_deletion(before.held, id) or is_in(shown, passage, id))
  }

  prove every each in shown { each.id.clock <= before.clock }
  prove every each in before.sequence.order {
    if after.sequence.has(each.id) {
      after.sequence.is_deleted(each.id)
        == (before.sequence.is_deleted(each.id) or is_in(shown, passage, each.id))
    }
  } by {
    hidden_only_if_named(before, each.id)
    hidden_only_if_named(after, each.id)
  }
}

// Hiding more can be done in two rounds.
proof fn hides_more(characters: [Character], before: Sequence, after: Sequence) {
  require every each in characters { not before.is_deleted(each.id) or after.is_deleted(each.id) }
  claim shown_of(characters, after) == shown_of(shown_of(characters, before), after)

  if characters.size > 0 { hides_more(characters[..characters.size - 1], before, after) }
}

// The new text comes after the first `kept` characters that were shown, somewhere in the passage.
proof fn shows_the_rest(
  before: Sequence,
  passage: Passage,
  kept: Int,
  at: Int,
  typed: [Character],
  after: Sequence,
) {
  spec shown = before.shown()

  require 0 <= passage.from <= kept <= passage.to <= shown.size, 0 <= at <= before.order.size
  require shown_of(before.order[..at], before) == shown[..kept]
  require shown_of(before.order[at..], before) == shown[kept..]
  require after.order == before.order[..at] + typed + before.order[at..]
  require every each in before.order {
    after.is_deleted(each.id) == (before.is_deleted(each.id) or is_in(shown, passage, each.id))
  }

  require every each in typed { not after.is_deleted(each.id) }

  claim after.shown() == shown[..passage.from] + typed + shown[passage.to..]

  shows_none_twice(before, before.order.size)
  prove every i, each in shown {
    after.is_deleted(each.id) == (passage.from <= i < passage.to)
  }

  hides_more(before.order[..at], before, after)
  hides_more(before.order[at..], before, after)
  filter_all(shown[..passage.from], each => not after.is_deleted(each.id))
  filter_none(shown[passage.from..kept], each => not after.is_deleted(each.id))
  filter_all(typed, each => not after.is_deleted(each.id))
  filter_none(shown[kept..passage.to], each => not after.is_deleted(each.id))
  filter_all(shown[passage.to..], each => not after.is_deleted(each.id))
  prove shown[..kept] == shown[..passage.from] + shown[passage.from..kept]
  prove shown_of(shown[kept..], after) == shown[passage.to..]
}
