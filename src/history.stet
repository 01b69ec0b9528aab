// What holds across all the laptops, through any edits, deliveries and crashes.
//
// A laptop's memory is just what its journal has, so the state of the whole group is a set of
// journals, one for each laptop. It changes only when a save reaches a disk, whether or not the
// laptop lives to hear so. There are two kinds of save, and each keeps the journals sound. The
// conditions of these lemmas are what `Node.start`, `Node.make` and `Node.handle` claim.
import ./identity { Id, Origin }
import ./inventory { Summary }
import ./node { Node, are_new, has_serial, is_answer, is_summary_of }
import ./operation { Operation }
import ./replica { is_extended }

pub type Journals = SpecMap<Origin, List<Operation>>

pub spec fn after_saving(journals: Journals, origin: Origin, saved: [Operation]) -> Journals {
  journals.with_entry(origin, (journals.get(origin) else []) + saved)
}

spec fn clash(a: Operation, b: Operation) -> Bool {
  a != b and (a.id == b.id or (a.id.origin == b.id.origin and a.serial == b.serial))
}

// Every operation is in its origin's journal, where no other has its identity or serial number.
pub spec fn are_sound(journals: Journals) -> Bool {
  every _, journal in journals {
    every operation in journal {
      journals.get(operation.id.origin) is some(own)
        and own.has(operation)
        and every other in own { not clash(operation, other) }
    }
  }
}

// The node holds just what its journal has.
pub spec fn runs_on(node: Node, journals: Journals) -> Bool {
  journals.has(node.origin) and is_extended(Map(), journals[node.origin], node.replica.held)
}

pub proof fn empty_journals_are_sound(journals: Journals) {
  require every _, journal in journals { journal.is_empty() }
  claim are_sound(journals)
}

// An author saves an edit.
pub proof fn editing_is_sound(journals: Journals, node: Node, saved: [Operation]) {
  require are_sound(journals),
    runs_on(node, journals),
    are_new(saved, node.origin, node.replica.held)
  claim are_sound(after_saving(journals, node.origin, saved))

  holds_its_journal(journals, node)
}

// A laptop saves operations that some laptop has sent, at any time in the past.
pub proof fn receiving_is_sound(journals: Journals, origin: Origin, saved: [Operation]) {
  require are_sound(journals), journals.has(origin)
  require every operation in saved {
    any _, journal in journals { journal.has(operation) }
  }

  claim are_sound(after_saving(journals, origin, saved))
}

// After either kind of save, a laptop that's still running again has just what its journal has.
pub proof fn memory_follows_the_journal(
  journals: Journals,
  before: Node,
  saved: [Operation],
  after: Node,
) {
  require runs_on(before, journals), after.origin == before.origin
  require is_extended(before.replica.held, saved, after.replica.held)
  claim runs_on(after, after_saving(journals, before.origin, saved))
}

// No two operations, on any laptops, have the same identity, or the same origin and serial number.
pub proof fn nothing_is_named_twice(journals: Journals, a: Operation, b: Operation) {
  require are_sound(journals)
  require (any _, journal in journals { journal.has(a) }),
    any _, journal in journals { journal.has(b) }
  claim if a.id == b.id { a == b }
  claim if a.id.origin == b.id.origin and a.serial == b.serial { a == b }
}

// A laptop that restarts holds what it did before, and so shows the same prose.
pub proof fn restart_loses_nothing(journals: Journals, before: Node, after: Node) {
  require are_sound(journals), runs_on(before, journals), runs_on(after, journals)
  require after.origin == before.origin
  claim after.replica.held == before.replica.held

  holds_its_journal(journals, before)
}

// `settle` and "lacks" compare summaries, and those are equal exactly if the operations are.
pub proof fn summaries_compare_operations(journals: Journals, a: Node, b: Node) {
  require are_sound(journals), runs_on(a, journals), runs_on(b, journals)
  claim a.holds_the_same_as(b) == (a.replica.held == b.replica.held)

  serial_names_the_operation(journals, a, b)
  serial_names_the_operation(journals, b, a)
}

// A laptop that's behind a peer is answered with only what it lacks, and with at least some of
// that. If the answer isn't full, then once it has all arrived, the laptop has all that the peer
// had.
pub proof fn an_answer_makes_progress(
  journals: Journals,
  asker: Node,
  summary: Summary,
  peer: Node,
  answer: [Operation],
) {
  require are_sound(journals), runs_on(asker, journals), runs_on(peer, journals)
  require is_summary_of(summary, asker.replica.held), is_answer(answer, peer.replica.held, summary)
  claim every operation in answer { not asker.replica.held.has(operation.id) }
  claim answer.is_empty() == every id, _ in peer.replica.held { asker.replica.held.has(id) }
  claim answer.size >= 64 * 256 or every id, operation in peer.replica.held {
    asker.replica.held.get(id) == operation or answer.has(operation)
  }

  serial_names_the_operation(journals, peer, asker)
  prove every id, operation in peer.replica.held {
    summary.includes(id.origin, operation.serial)
      == has_serial(asker.replica.held, (id.origin, operation.serial))
  }

  if answer.first() is some(first) {
    prove peer.replica.held.has(first.id) and not asker.replica.held.has(first.id)
  }
}

proof fn serial_names_the_operation(journals: Journals, a: Node, b: Node) {
  require are_sound(journals), runs_on(a, journals), runs_on(b, journals)
  claim every id, operation in a.replica.held {
    has_serial(b.replica.held, (id.origin, operation.serial)) == b.replica.held.has(id)
      and (not b.replica.held.has(id) or b.replica.held.get(id) == operation)
  }
}

pub proof fn holds_its_journal(journals: Journals, node: Node) {
  require are_sound(journals), runs_on(node, journals)
  claim every operation in journals[node.origin] {
    node.replica.held.get(operation.id) == operation
  }
}
