// What holds across all the laptops, through any edits, deliveries and crashes.
//
// A laptop's memory is just what its journal has, so the state of the whole group is a list of
// journals, one for each author. It changes only when a save reaches a disk, whether or not the
// laptop lives to hear so. There are two kinds of save, and each keeps the journals sound. The
// conditions of these lemmas are what `Node.start`, `Node.make` and `Node.handle` claim.
import ./identity { Author, Id }
import ./inventory { Summary }
import ./node { Node, are_new, has_serial, is_answer, is_summary_of }
import ./operation { Operation }
import ./replica { is_extended }

spec fn clash(a: Operation, b: Operation) -> Bool {
  a != b and (a.id == b.id or (a.id.author == b.id.author and a.serial == b.serial))
}

// Every operation is in its author's journal, where no other has its identity or serial number.
pub spec fn are_sound(journals: [List<Operation>]) -> Bool {
  every journal in journals {
    every operation in journal {
      journals.get(operation.id.author) is some(own)
        and own.has(operation)
        and every other in own { not clash(operation, other) }
    }
  }
}

// The node holds just what its journal has.
pub spec fn runs_on(node: Node, journals: [List<Operation>]) -> Bool {
  node.author < journals.size and is_extended(Map(), journals[node.author], node.replica.held)
}

pub proof fn empty_journals_are_sound(journals: [List<Operation>]) {
  require every journal in journals { journal.is_empty() }
  claim are_sound(journals)
}

// An author saves an edit.
pub proof fn editing_is_sound(journals: [List<Operation>], node: Node, saved: [Operation]) {
  require are_sound(journals),
    runs_on(node, journals),
    are_new(saved, node.author, node.replica.held)
  claim are_sound(journals.with_item_at(node.author, journals[node.author] + saved))

  holds_its_journal(journals, node)
}

// A laptop saves operations that some laptop has sent, at any time in the past.
pub proof fn receiving_is_sound(journals: [List<Operation>], author: Author, saved: [Operation]) {
  require are_sound(journals), author < journals.size
  require every operation in saved {
    any journal in journals { journal.has(operation) }
  }

  claim are_sound(journals.with_item_at(author, journals[author] + saved))
}

// After either kind of save, a laptop that's still running again has just what its journal has.
pub proof fn memory_follows_the_journal(
  journals: [List<Operation>],
  before: Node,
  saved: [Operation],
  after: Node,
) {
  require runs_on(before, journals), after.author == before.author
  require is_extended(before.replica.held, saved, after.replica.held)
  claim runs_on(after, journals.with_item_at(before.author, journals[before.author] + saved))
}

// No two operations, on any laptops, have the same identity, or the same author and serial number.
pub proof fn nothing_is_named_twice(journals: [List<Operation>], a: Operation, b: Operation) {
  require are_sound(journals)
  require (any journal in journals { journal.has(a) }), any journal in journals { journal.has(b) }
  claim if a.id == b.id { a == b }
  claim if a.id.author == b.id.author and a.serial == b.serial { a == b }
}

// A laptop that restarts holds what it did before, and so shows the same prose.
pub proof fn restart_loses_nothing(journals: [List<Operation>], before: Node, after: Node) {
  require are_sound(journals), runs_on(before, journals), runs_on(after, journals)
  require after.author == before.author
  claim after.replica.held == before.replica.held

  holds_its_journal(journals, before)
}

// `settle` and "lacks" compare summaries, and those are equal exactly if the operations are.
pub proof fn summaries_compare_operations(journals: [List<Operation>], a: Node, b: Node) {
  require are_sound(journals), runs_on(a, journals), runs_on(b, journals)
  claim a.holds_the_same_as(b) == (a.replica.held == b.replica.held)

  serial_names_the_operation(journals, a, b)
  serial_names_the_operation(journals, b, a)
}

// A laptop that's behind a peer is answered with only what it lacks, and with at least some of
// that. If the answer isn't full, then once it has all arrived, the laptop has all that the peer
// had.
pub proof fn an_answer_makes_progress(
  journals: [List<Operation>],
  asker: Node,
  summary: Summary,
  peer: Node,
  answer: [Operation],
) {
  require are_sound(journals), runs_on(asker, journals), runs_on(peer, journals)
  require is_summary_of(summary, asker.replica.held), is_answer(answer, peer.replica.held, summary)
  claim every operation in answer { not asker.replica.held.has(operation.id) }
  claim answer.is_empty() == every id, _ in peer.replica.held { asker.replica.held.has(id) }
  claim answer.size >= 64 * 256 or every id, operation in peer.replica.held {
    asker.replica.held.get(id) == operation or answer.has(operation)
  }

  serial_names_the_operation(journals, peer, asker)
  prove every id, operation in peer.replica.held {
    summary.includes(id.author, operation.serial)
      == has_serial(asker.replica.held, (id.author, operation.serial))
  }

  if answer.first() is some(first) {
    prove peer.replica.held.has(first.id) and not asker.replica.held.has(first.id)
  }
}

proof fn serial_names_the_operation(journals: [List<Operation>], a: Node, b: Node) {
  require are_sound(journals), runs_on(a, journals), runs_on(b, journals)
  claim every id, operation in a.replica.held {
    has_serial(b.replica.held, (id.author, operation.serial)) == b.replica.held.has(id)
      and (not b.replica.held.has(id) or b.replica.held.get(id) == operation)
  }
}

pub proof fn holds_its_journal(journals: [List<Operation>], node: Node) {
  require are_sound(journals), runs_on(node, journals)
  claim every operation in journals[node.author] {
    node.replica.held.get(operation.id) == operation
  }
}
