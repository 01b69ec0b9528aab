// One copy of the manuscript: the operations that it holds, and the prose that they add up to.
import ./identity { Id, Origin }
import ./inventory { Summary }
import ./operation { Operation }
import ./runs { Run, within_means_included }
import ./sequence { Character, Sequence, code_points, includes, text_of }

pub type Replica {
  pub readonly held: Map<Id, Operation> = Map(),
  pub readonly sequence: Sequence = Sequence.new(),
  // The operations that can't apply yet, under the character that each one needs.
  pub readonly waiting: Map<Id, List<Operation>> = Map(),
  // The operations that have taken effect.
  pub readonly applied: Summary = Summary {},
  // The latest clock of any operation that's held.
  pub readonly clock: Size = 0,
}
  claim every id, operation in @held { operation.id == id and id.clock <= @clock }
  claim comes_from(@sequence, @held)
  claim are_waiting(@waiting, @sequence, @held)
  // Every operation has either taken effect or is waiting.
  claim every _, operation in @held {
    is_applied(@sequence, operation) or waits(@waiting, operation)
  }
  // `applied` lists the operations that aren't waiting, and no others.
  claim lists_only_applied(@applied, @sequence, @held)
  claim every _, operation in @held {
    @applied.includes(operation.id.origin, operation.serial) or waits(@waiting, operation)
  }

spec fn lists_only_applied(applied: Summary, sequence: Sequence, held: Map<Id, Operation>) -> Bool {
  every origin: Origin {
    every serial: Size {
      if applied.includes(origin, serial) {
        any _, operation in held {
          operation.id.origin == origin
            and operation.serial == serial
            and can_apply(sequence, operation)
        }
      }
    }
  }
}

spec fn can_apply(sequence: Sequence, operation: Operation) -> Bool {
  if operation.change.needs() is some(needed) { sequence.has(needed) } else { true }
}

// Nothing is inserted or deleted except by an operation that's held.
spec fn comes_from(sequence: Sequence, held: Map<Id, Operation>) -> Bool {
  (every character in sequence.order {
    held.get(character.id) is some(operation) and character_of(operation) == character
  })
    and every id: Id {
      if sequence.is_deleted(id) { is_named_by_deletion(held, id) }
    }
}

// A replacement counts as a deletion of its anchor, which its edit deletes anyway.
pub spec fn is_named_by_deletion(held: Map<Id, Operation>, id: Id) -> Bool {
  any _, operation in held { operation.change.hides() == id }
}

// An operation only waits for the character that it needs, only once, and only while that's
// missing.
spec fn are_waiting(
  waiting: Map<Id, List<Operation>>,
  sequence: Sequence,
  held: Map<Id, Operation>,
) -> Bool {
  every needed, operations in waiting {
    not sequence.has(needed)
      and operations.size > 0
      and operations.all_distinct(each => each.id)
      and every operation in operations {
        held.get(operation.id) == operation and operation.change.needs() == needed
      }
  }
}

pub spec fn is_applied(sequence: Sequence, operation: Operation) -> Bool {
  match operation.change {
    :insert(_, _) => sequence.has(operation.id)
    :delete(target) => sequence.is_deleted(target)
    :replace(target, _) => sequence.has(operation.id) and sequence.is_deleted(target)
    :resolve(_) => true
  }
}

spec fn waits(waiting: Map<Id, List<Operation>>, operation: Operation) -> Bool {
  operation.change.needs() is some(needed)
    and waiting.get(needed) is some(operations)
    and operations.has(operation)
}

// `after` is `before` with these operations added: none is dropped, and nothing else comes in.
pub spec fn is_extended(
  before: Map<Id, Operation>,
  operations: [Operation],
  after: Map<Id, Operation>,
) -> Bool {
  (every id, operation in before { after.get(id) == operation })
    and (every operation in operations { after.has(operation.id) })
    and every id, operation in after { before.has(id) or operations.has(operation) }
}

pub fn Replica.new() -> Replica {
  claim result.held.size == 0

  Replica {}
}

// Takes an operation from anywhere, in any order and any number of times.
pub fn Replica.receive(edit self, operation: Operation) {
  claim if (old @held).has(operation.id) {
    identical(self, old self)
  } else {
    @held.get(operation.id) == operation
  }

  claim every other: Id {
    other == operation.id or @held.get(other) == (old @held).get(other)
  }

  // The characters that were already here keep their order.
  claim @sequence.order.filter(each => (old @sequence).has(each.id)) == old @sequence.order

  spec before = @sequence
  proof filter_all(before.order, each => before.has(each.id))
  if @held.has(operation.id) { return }
  @held[operation.id] = operation
  @clock = max(@clock, operation.id.clock)
  if operation.change.needs() is some(needed) and not @sequence.has(needed) {
    @waiting.get_or_insert(needed, []).push(operation)
    return
  }

  // One character can release a whole chapter, each letter of which waited for the one before.
  var ready: List<Operation> = [operation]
  while ready.size > 0 {
    invariant comes_from(@sequence, @held) and are_waiting(@waiting, @sequence, @held)
    invariant every each in ready {
      @held.get(each.id) == each
        and if each.change.needs() is some(needed) { @sequence.has(needed) } else { true }
    }

    invariant every _, each in @held {
      is_applied(@sequence, each) or waits(@waiting, each) or ready.has(each)
    }

    invariant lists_only_applied(@applied, @sequence, @held)
    invariant every _, each in @held {
      @applied.includes(each.id.origin, each.serial) or waits(@waiting, each) or ready.has(each)
    }

    invariant @sequence.order.filter(each => before.has(each.id)) == before.order
    invariant every id: Id {
      if before.has(id) { @sequence.has(id) }
    }

    next = ready.remove(ready.size - 1)
    @applied.add(next)
    if next.change.hides() is some(target) { @sequence.delete(target) }
    if character_of(next) is some(character) and not @sequence.has(next.id) {
      @sequence.insert(character)
      if @waiting.swap_remove(next.id) is some(released) { ready.extend(released) }
    }
  }
}

// Each of these serial numbers is that of an operation that has taken effect here.
pub spec fn Replica.has_applied(self, origin: Origin, run: Run) -> Bool {
  every serial: Size {
    if run.start <= serial < run.end { @has_applied_serial(origin, serial) }
  }
}

spec fn Replica.has_applied_serial(self, origin: Origin, serial: Size) -> Bool {
  any _, operation in @held {
    operation.id.origin == origin
      and operation.serial == serial
      and is_applied(@sequence, operation)
  }
}

pub proof fn applied_is_exact(replica: Replica, origin: Origin, run: Run) {
  claim replica.applied.includes_all(origin, run) == replica.has_applied(origin, run)

  prove every serial: Size {
    replica.applied.includes(origin, serial) == replica.has_applied_serial(origin, serial)
  }

  if replica.applied.serials.get(origin) is some(serials) { within_means_included(run, serials) }
}

// Returns the character that an operation inserts.
pub fn character_of(operation: Operation) -> Character? {
  id = operation.id
  match operation.change {
    :insert(anchor, symbol) => Character { id, anchor, symbol }
    :replace(anchor, symbol) => Character { id, anchor, symbol, is_replacement: true }
    :delete(_) | :resolve(_) => none
  }
}

pub fn Replica.text(self) -> Text {
  claim utf8_chars(result) == @prose()

  text_of(@sequence.visible())
}

// The code points that a reader sees.
pub spec fn Replica.prose(self) -> [Int] { code_points(@sequence.shown()) }
