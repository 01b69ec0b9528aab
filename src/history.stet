// What holds across all the laptops, through any edits, deliveries and crashes.
//
// A laptop's memory is just what its journal has, so the state of the whole group is the journals
// of all the laptops that there have ever been. One that's gone still counts, since coauthors and
// messages may have its operations. The state changes only when a save reaches a disk, whether or
// not the laptop lives to hear so. There are two kinds of save, and each keeps the journals sound.
// The conditions of these lemmas are what `Node.start`, `Node.make`, `Node.handle` and
// `Simulator.replace_laptop` claim.
import ./identity { Id, Origin }
import ./inventory { Summary }
import ./node { Node, are_new, has_serial, is_answer, is_summary_of, promised_answer_size }
import ./operation { Operation }
import ./replica { is_extended }

// The operations that one save added to one laptop's journal.
pub spec data JournalEntry { origin: Origin, operations: List<Operation> }

// Every save that has reached any disk.
pub spec data Journals { entries: List<JournalEntry> }

pub spec fn Journals.of(self, origin: Origin) -> [Operation] {
  @entries.flat_map(entry => if entry.origin == origin { entry.operations } else { [] })
}

pub spec fn Journals.after_saving(self, origin: Origin, saved: [Operation]) -> Journals {
  claim every other: Origin {
    result.of(other) == if other == origin { @of(other) + saved } else { @of(other) }
  }

  Journals { entries: @entries + [JournalEntry { origin, operations: saved }] }
}

// Two different operations have one identity, or one origin and serial number.
spec fn share_a_name(a: Operation, b: Operation) -> Bool {
  a != b and (a.id == b.id or (a.id.origin == b.id.origin and a.serial == b.serial))
}

// Every operation is in its origin's journal, where no other has its identity or serial number.
pub spec fn are_sound(journals: Journals) -> Bool {
  every origin: Origin {
    every operation in journals.of(origin) {
      journals.of(operation.id.origin).has(operation)
        and every other in journals.of(operation.id.origin) { not share_a_name(operation, other) }
    }
  }
}

// The node holds just what its journal has.
pub spec fn runs_on(node: Node, journals: Journals) -> Bool {
  is_extended(Map(), journals.of(node.origin), node.replica.held)
}

pub proof fn empty_journals_are_sound(journals: Journals) {
  require every origin: Origin { journals.of(origin).is_empty() }
  claim are_sound(journals)
}

// A blank laptop that's numbered past its author's earlier ones has an empty journal, and holds
// just that. So getting it changes no journal, and all that's proved of other laptops holds for it
// too.
pub proof fn a_new_laptop_joins(journals: Journals, node: Node) {
  require node.replica.held.is_empty()
  require every entry in journals.entries {
    entry.origin.author != node.origin.author or entry.origin.laptop < node.origin.laptop
  }

  claim journals.of(node.origin).is_empty() and runs_on(node, journals)
}

// An author saves an edit.
pub proof fn editing_is_sound(journals: Journals, node: Node, saved: [Operation]) {
  require are_sound(journals),
    runs_on(node, journals),
    are_new(saved, node.origin, node.replica.held)
  claim are_sound(journals.after_saving(node.origin, saved))

  holds_its_journal(journals, node)
}

// A laptop saves operations that some laptop has sent, at any time in the past.
pub proof fn receiving_is_sound(journals: Journals, origin: Origin, saved: [Operation]) {
  require are_sound(journals)
  require every operation in saved {
    any holder: Origin { journals.of(holder).has(operation) }
  }

  claim are_sound(journals.after_saving(origin, saved))
}

// After either kind of save, a laptop that's still running again has just what its journal has.
pub proof fn memory_follows_the_journal(
  journals: Journals,
  before: Node,
  saved: [Operation],
  after: Node,
) {
  require runs_on(before, journals), after.origin == before.origin
  require is_extended(before.replica.held, saved, after.replica.held)
  claim runs_on(after, journals.after_saving(before.origin, saved))
}

// No two operations, on any laptops, have the same identity, or the same origin and serial number.
pub proof fn nothing_is_named_twice(journals: Journals, a: Operation, b: Operation) {
  require are_sound(journals)
  require (any holder: Origin { journals.of(holder).has(a) }),
    any holder: Origin { journals.of(holder).has(b) }
  claim if a.id == b.id { a == b }
  claim if a.id.origin == b.id.origin and a.serial == b.serial { a == b }
}

// A laptop that restarts holds what it did before, and so shows the same prose.
pub proof fn restart_loses_nothing(journals: Journals, before: Node, after: Node) {
  require are_sound(journals), runs_on(before, journals), runs_on(after, journals)
  require after.origin == before.origin
  claim after.replica.held == before.replica.held

  holds_its_journal(journals, before)
}

// `settle` and "lacks" compare summaries, and those are equal exactly if the operations are.
pub proof fn summaries_compare_operations(journals: Journals, a: Node, b: Node) {
  require are_sound(journals), runs_on(a, journals), runs_on(b, journals)
  claim a.holds_the_same_as(b) == (a.replica.held == b.replica.held)

  serial_names_the_operation(journals, a, b)
  serial_names_the_operation(journals, b, a)
}

// A laptop that's behind a peer is answered with only what it lacks, and with at least some of
// that. If the answer isn't full, then once it has all arrived, the laptop has all that the peer
// had.
pub proof fn an_answer_makes_progress(
  journals: Journals,
  asker: Node,
  summary: Summary,
  peer: Node,
  answer: [Operation],
) {
  require are_sound(journals), runs_on(asker, journals), runs_on(peer, journals)
  require is_summary_of(summary, asker.replica.held), is_answer(answer, peer.replica.held, summary)
  claim every operation in answer { not asker.replica.held.has(operation.id) }
  claim answer.is_empty() == every id, _ in peer.replica.held { asker.replica.held.has(id) }
  claim answer.size >= promised_answer_size or every id, operation in peer.replica.held {
    asker.replica.held.get(id) == operation or answer.has(operation)
  }

  serial_names_the_operation(journals, peer, asker)

  prove every _, operation in peer.replica.held {
    every sent in answer {
      if sent.id.origin == operation.id.origin and sent.serial == operation.serial {
        sent == operation
      }
    }
  } by {
    nothing_is_named_twice(journals, sent, operation)
  }
}

proof fn serial_names_the_operation(journals: Journals, a: Node, b: Node) {
  require are_sound(journals), runs_on(a, journals), runs_on(b, journals)
  claim every id, operation in a.replica.held {
    has_serial(b.replica.held, (id.origin, operation.serial)) == b.replica.held.has(id)
      and (not b.replica.held.has(id) or b.replica.held.get(id) == operation)
  }
}

pub proof fn holds_its_journal(journals: Journals, node: Node) {
  require are_sound(journals), runs_on(node, journals)
  claim every operation in journals.of(node.origin) {
    node.replica.held.get(operation.id) == operation
  }
}
