// Why no laptop ever holds part of an edit, and no message has part of one.
//
// This goes a step at a time over the journals, as history.stet does. Each journal starts empty,
// and so whole, and each kind of save keeps it whole. The conditions of these lemmas are what
// `Node.make` and `Node.handle` claim.
import ./editing { Edit, is_draft_of }
import ./history { Journals, are_sound, holds_its_journal, runs_on }
import ./identity { Origin }
import ./inventory { Summary }
import ./node {
  Message, Node, are_new, has_serial, has_unique_serials, is_answer, is_next_edit, is_one_edit,
  is_summary_of, operations_in, splits_no_edit,
}
import ./operation { Operation }
import ./replica { Replica, is_extended }

spec fn is_saved(operation: Operation, journals: Journals) -> Bool {
  journals.of(operation.id.origin).has(operation)
}

// Their origins saved these operations, and of two consecutive ones in any edit, both or neither
// are here.
pub spec fn are_whole(operations: [Operation], journals: Journals) -> Bool {
  (every operation in operations { is_saved(operation, journals) }) and every a: Operation {
    every b: Operation {
      if is_saved(a, journals) and is_saved(b, journals) and b.continues(a) {
        operations.has(a) == operations.has(b)
      }
    }
  }
}

// A laptop whose journal is whole holds all of an edit or none of it.
pub proof fn holds_all_or_none(journals: Journals, node: Node, made: [Operation]) {
  require are_sound(journals),
    runs_on(node, journals),
    are_whole(journals.of(node.origin), journals)
  require is_one_edit(made), every operation in made { is_saved(operation, journals) }
  claim (every operation in made { node.replica.held.get(operation.id) == operation })
    or every operation in made { not node.replica.held.has(operation.id) }

  holds_its_journal(journals, node)
  follows_the_first(journals, journals.of(node.origin), made, made.size)
}

// So a replacement never hides a character that no deletion on that laptop names.
pub proof fn replacement_comes_with_its_deletion(
  journals: Journals,
  node: Node,
  request: Edit,
  edited: Replica,
  origin: Origin,
  made: [Operation],
) {
  require are_sound(journals),
    runs_on(node, journals),
    are_whole(journals.of(node.origin), journals)
  require is_one_edit(made), every operation in made { is_saved(operation, journals) }
  require is_draft_of(request, edited, origin, made)
  claim every operation in made {
    if node.replica.held.has(operation.id) and operation.change is :replace(target, _) {
      node.replica.held.get(made[0].id) == made[0] and made[0].change == :delete(target)
    }
  }

  holds_all_or_none(journals, node, made)
}

// A new edit is whole, and so is its laptop's journal. So is all that was whole before, whether
// it's another journal, a message that's on its way, or what a summary that's on its way describes.
pub proof fn editing_keeps_edits_whole(
  journals: Journals,
  node: Node,
  saved: [Operation],
  other: [Operation],
) {
  require are_sound(journals), runs_on(node, journals)
  require are_new(saved, node.origin, node.replica.held), is_next_edit(saved, node.replica.held)
  require are_whole(journals.of(node.origin), journals), are_whole(other, journals)

  spec after = journals.after_saving(node.origin, saved)
  claim are_whole(saved, after)
  claim are_whole(after.of(node.origin), after)
  claim are_whole(other, after)

  holds_its_journal(journals, node)

  // The new edit joins no earlier one, at either end.
  prove every a in saved {
    every b: Operation {
      if is_saved(b, journals) { not a.continues(b) and not b.continues(a) }
    }
  }
}

// The same goes for saving what's new in a whole message.
pub proof fn receiving_keeps_edits_whole(
  journals: Journals,
  node: Node,
  arrived: [Operation],
  saved: [Operation],
  other: [Operation],
) {
  require are_sound(journals), runs_on(node, journals), are_whole(arrived, journals)
  require every operation in saved { arrived.has(operation) }
  require every operation in arrived { saved.has(operation) or node.replica.held.has(operation.id) }
  require are_whole(journals.of(node.origin), journals), are_whole(other, journals)

  spec after = journals.after_saving(node.origin, saved)
  claim are_whole(after.of(node.origin), after)
  claim are_whole(other, after)

  prove every a: Operation { is_saved(a, after) == is_saved(a, journals) }
  prove every a in arrived { saved.has(a) or journals.of(node.origin).has(a) }
}

// Each message of an answer is whole, however old the summary is. `asker` is the laptop as it was
// when it sent that, and `had` is what its journal had then.
pub proof fn answers_are_whole(
  journals: Journals,
  had: [Operation],
  asker: Node,
  summary: Summary,
  peer: Node,
  answer: [Message],
) {
  require are_sound(journals),
    runs_on(peer, journals),
    are_whole(journals.of(peer.origin), journals)
  require are_whole(had, journals), is_extended(Map(), had, asker.replica.held)
  require is_summary_of(summary, asker.replica.held),
    is_answer(operations_in(answer), peer.replica.held, summary)
  require if has_unique_serials(peer.replica.held) {
    splits_no_edit(answer, peer.replica.held, summary)
  }

  claim every message in answer {
    if message is :operations(packet) { are_whole(packet, journals) }
  }

  holds_its_journal(journals, peer)
  prove has_unique_serials(peer.replica.held)
  prove every a: Operation {
    if is_saved(a, journals) { summary.includes(a.id.origin, a.serial) == had.has(a) }
  } by {
    prove summary.includes(a.id.origin, a.serial)
      == has_serial(asker.replica.held, (a.id.origin, a.serial))
  }

  prove every message in answer {
    if message is :operations(packet) {
      every a in packet { operations_in(answer).has(a) }
    }
  }

  prove every a in operations_in(answer) { journals.of(peer.origin).has(a) and not had.has(a) }
  prove every message in answer {
    if message is :operations(packet) { are_whole(packet, journals) }
  } by {
    message_is_whole(journals, had, summary, peer, message)
  }
}

// The asker lacks the whole of any edit that's in the message, and the peer holds the whole of it.
proof fn message_is_whole(
  journals: Journals,
  had: [Operation],
  summary: Summary,
  peer: Node,
  message: Message,
) {
  require runs_on(peer, journals),
    are_whole(journals.of(peer.origin), journals),
    are_whole(had, journals)
  require every a in journals.of(peer.origin) {
    peer.replica.held.get(a.id) == a and summary.includes(a.id.origin, a.serial) == had.has(a)
  }

  require if message is :operations(packet) {
    every a in packet { journals.of(peer.origin).has(a) and not had.has(a) }
  }

  require splits_no_edit([message], peer.replica.held, summary)
  claim if message is :operations(packet) { are_whole(packet, journals) }

  if message is :operations(packet) {
    prove every a: Operation {
      every b: Operation {
        if is_saved(a, journals)
            and is_saved(b, journals)
            and b.continues(a)
            and (packet.has(a) or packet.has(b)) {
          packet.has(a) and packet.has(b)
        }
      }
    } by {
      prove journals.of(peer.origin).has(a) and journals.of(peer.origin).has(b)
    }
  }
}

proof fn follows_the_first(
  journals: Journals,
  operations: [Operation],
  made: [Operation],
  count: Int,
) {
  require are_whole(operations, journals), 0 <= count <= made.size
  require is_one_edit(made), every operation in made { is_saved(operation, journals) }
  claim every i in 0..count { operations.has(made[i]) == operations.has(made[0]) }

  if count > 1 { follows_the_first(journals, operations, made, count - 1) }
}
