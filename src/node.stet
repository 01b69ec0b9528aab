// The rules that each laptop follows. A node never sends anything itself: it returns the messages,
// and its disk is the Storage port.
//
// An operation is saved before it's applied, so nobody ever sees one that a crash could take back.
// That's also why identities aren't reused: after a restart, the clock is past all that was sent.
// A node that starts on a blank disk has to be given an origin that no other has had.
part proofs/answers

import ./editing { Edit, draft, is_draft_of, is_headed_truly, passage_at }
import ./guarantees { edit_lands, is_edited }
import ./identity { Id, Origin }
import ./inventory { Inventory, Summary, summaries_compare_serials }
import ./journal
import ./operation { Operation }
import ./replica { Replica, is_extended }
import ./runs { stay_together }

// A message of an answer ends with the edit that brings it to this many operations or more.
const packet_size = 256

// An answer ends with the edit that brings it to this many or more. Without this, a laptop that's
// far behind would be sent the whole manuscript again for each summary that it sent before the
// first answer.
const answer_size = 64 * packet_size

// The sizes that NOTES.md promises. Only claims use these, and they're written out apart from the
// two above so that a slip in one of those fails a proof.
const promised_packet_size = 256
pub const promised_answer_size = 16_384

// A message never has part of an edit, or a coauthor could type into the middle of it unawares.
pub type Message = summary(Summary) | operations(List<Operation>)

pub type Node {
  pub readonly origin: Origin,
  pub readonly replica: Replica = Replica.new(),
  inventory: Inventory = Inventory.new(),
}
  // The inventory lists the operations that are held, and no others.
  claim is_inventory_of(@inventory, @replica.held)
  // A running laptop never loses or alters an operation.
  claim every method {
    @origin == old @origin
      and every id, operation in old @replica.held { @replica.held.get(id) == operation }
  }

spec fn is_inventory_of(inventory: Inventory, held: Map<Id, Operation>) -> Bool {
  (every id, operation in held { inventory.ids.has((id.origin, operation.serial)) })
    and (every key, id in inventory.ids {
      held.get(id) is some(operation) and key == (id.origin, operation.serial)
    })
    and every key: (Origin, Size) {
      inventory.edit_starts.has(key) == any id, operation in held {
        key == (id.origin, operation.serial) and operation.starts_edit()
      }
    }
}

pub spec fn operations_in(messages: [Message]) -> [Operation] {
  messages.flat_map(message => if message is :operations(operations) { operations } else { [] })
}

// What a call added to `before` is just what it saved, in one write.
spec fn is_journaled(before: Map<Id, Operation>, after: Map<Id, Operation>) -> Bool {
  if journal.save called {
    journal.save.calls.size == 1
      and last journal.save(saved) returned _
      and is_extended(before, saved, after)
  } else {
    identical(after, before)
  }
}

// Starts a node from what's on its disk, whether for the first time or after a crash.
pub fn Node.start(origin: Origin) -> Node {
  // It holds just what was recovered.
  claim result.origin == origin
  claim last journal.recover returned saved and is_extended(Map(), saved, result.replica.held)
  claim journal.save never called

  var node = Node { origin }
  node.apply(journal.recover())
  node
}

// Makes an edit. Returns what to send to every peer, which is safe to lose.
pub fn Node.make(edit self, request: Edit) -> List<Message> {
  claim if fails { identical(self, old self) }
  claim before Node.apply(_, applied) { last journal.save(applied) returned _ }

  // It goes out as one message, unless it has no operations.
  claim if succeeds { result.size == min(operations_in(result).size, 1) }

  // It saves only new operations. That includes a save that loses power, and may be recovered.
  claim journal.save.calls.size <= 1
  claim before journal.save(saved) { are_new(saved, old @origin, old @replica.held) }

  // They're marked as one edit, which joins no other.
  claim before journal.save(saved) { is_next_edit(saved, old @replica.held) }

  // They delete the passage and type the text. Retyping more would give the same prose here, but
  // would displace a coauthor's words.
  claim before journal.save(saved) { is_draft_of(request, old @replica, old @origin, saved) }

  // They tell other laptops what this one had seen, and where the edit was made.
  claim before journal.save(saved) { is_headed_truly(saved, request, old @replica) }

  // The operations that it saves, holds and sends are the same ones.
  claim if succeeds {
    last journal.save(saved) returned _ and saved == operations_in(result)
  }

  claim if succeeds {
    is_extended(old @replica.held, operations_in(result), @replica.held)
  }

  // Its author sees what a plain editor would show, unless the place isn't there or the power
  // fails.
  claim if succeeds { is_edited((old @replica).prose(), request, @replica.prose()) }
  claim fails
    == (passage_at((old @replica).prose(), request.place) is none or journal.save failed _)

  spec before = @replica
  operations = draft(@replica, @origin, @inventory.next_serial(@origin), request)
  @save_and_apply(operations)
  proof edit_lands(before, request, @origin, operations, @replica)
  if operations.is_empty() { [] } else { [:operations(operations)] }
}

// They're this laptop's, and each has an identity and a serial number that nothing else here has.
pub spec fn are_new(operations: [Operation], origin: Origin, held: Map<Id, Operation>) -> Bool {
  every i, operation in operations {
    operation.id.origin == origin
      and not held.has(operation.id)
      and not has_serial(held, (origin, operation.serial))
      and every earlier in operations[..i] {
        earlier.id != operation.id and earlier.serial != operation.serial
      }
  }
}

pub spec fn is_one_edit(operations: [Operation]) -> Bool {
  every i, operation in operations {
    if i == 0 { operation.starts_edit() } else { operation.continues(operations[i - 1]) }
  }
}

// They're one edit, and come after all that's held from their origin.
pub spec fn is_next_edit(operations: [Operation], held: Map<Id, Operation>) -> Bool {
  is_one_edit(operations) and every operation in operations {
    every id, earlier in held {
      id.origin != operation.id.origin or earlier.serial < operation.serial
    }
  }
}

// Returns the message to send to every peer from time to time. It's how a node catches up.
pub fn Node.summary(self) -> Message {
  claim result is :summary(summary) and is_summary_of(summary, @replica.held)

  :summary(@inventory.summary)
}

pub spec fn is_summary_of(summary: Summary, held: Map<Id, Operation>) -> Bool {
  every key: (Origin, Size) { summary.includes(key.0, key.1) == has_serial(held, key) }
}

pub spec fn has_serial(held: Map<Id, Operation>, key: (Origin, Size)) -> Bool {
  any id, operation in held { key == (id.origin, operation.serial) }
}

// Handles a peer's message, and returns the replies.
pub fn Node.handle(edit self, message: Message) -> List<Message> {
  claim if fails { identical(self, old self) }
  claim before Node.apply(_, applied) { last journal.save(applied) returned _ }

  // It saves nothing that it wasn't sent.
  claim before journal.save(saved) {
    message is :operations(arrived) and every operation in saved { arrived.has(operation) }
  }

  // A save has all of the message that's new, even if it loses power and is then recovered.
  claim before journal.save(saved) {
    message is :operations(arrived) and every operation in arrived {
      saved.has(operation) or (old @replica.held).has(operation.id)
    }
  }

  // Every operation that arrives is saved and kept, however early it is, unless the power fails.
  claim fails == (journal.save failed _)
  claim if succeeds { is_journaled(old @replica.held, @replica.held) }
  claim if succeeds and message is :operations(arrived) {
    is_extended(old @replica.held, arrived, @replica.held) and result.is_empty()
  }

  claim if message is :summary(peer) {
    succeeds and identical(self, old self) and is_answer(operations_in(result), @replica.held, peer)
  }

  claim if message is :summary(peer) and has_unique_serials(@replica.held) {
    succeeds and splits_no_edit(result, @replica.held, peer)
  }

  match message {
    :summary(peer) => {
      missing = @inventory.missing_from(peer, answer_size)
      answer = missing.map(id => @replica.held[id])
      proof consecutive_operations_stay_together(self, peer, missing, answer)
      packets(answer)
    }
    :operations(operations) => {
      unseen = operations.filter(operation => not @replica.held.has(operation.id))
      if unseen.size > 0 { @save_and_apply(unseen) }
      []
    }
  }
}

// An answer has only what the peer lacks, and has all of that unless it's full.
pub spec fn is_answer(answer: [Operation], held: Map<Id, Operation>, peer: Summary) -> Bool {
  starts_no_edit_after(answer, promised_answer_size)
    and (every operation in answer {
      held.get(operation.id) == operation
        and not peer.includes(operation.id.origin, operation.serial)
    })
    and (answer.size >= promised_answer_size or every id, operation in held {
      peer.includes(id.origin, operation.serial) or any sent in answer {
        sent.id.origin == id.origin and sent.serial == operation.serial
      }
    })
}

pub spec fn has_unique_serials(held: Map<Id, Operation>) -> Bool {
  every _, a in held {
    every _, b in held { a == b or a.id.origin != b.id.origin or a.serial != b.serial }
  }
}

// Wherever the peer lacks two consecutive operations of an edit, no message has one without the
// other.
pub spec fn splits_no_edit(messages: [Message], held: Map<Id, Operation>, peer: Summary) -> Bool {
  every _, a in held {
    every _, b in held {
      if lacks_consecutive(peer, a, b) { travel_together(messages, a, b) }
    }
  }
}

spec fn lacks_consecutive(peer: Summary, a: Operation, b: Operation) -> Bool {
  b.continues(a)
    and not peer.includes(a.id.origin, a.serial)
    and not peer.includes(b.id.origin, b.serial)
}

spec fn travel_together(messages: [Message], a: Operation, b: Operation) -> Bool {
  every message in messages {
    if message is :operations(packet) { packet.has(a) == packet.has(b) }
  }
}

spec fn starts_no_edit_after(operations: [Operation], count: Int) -> Bool {
  every i, operation in operations { i < count or not operation.starts_edit() }
}

pub fn Node.holds_the_same_as(self, other: Node) -> Bool {
  claim result == every key: (Origin, Size) {
    has_serial(@replica.held, key) == has_serial(other.replica.held, key)
  }

  proof summaries_compare_serials(@inventory, other.inventory)
  @inventory.summary == other.inventory.summary
}

fn Node.save_and_apply(edit self, operations: List<Operation>) {
  journal.save(operations)
  @apply(operations)
}

fn Node.apply(edit self, operations: List<Operation>) {
  claim is_extended(old @replica.held, operations, @replica.held)

  for at, operation in operations {
    invariant is_inventory_of(@inventory, @replica.held)
    invariant is_extended(old @replica.held, operations[..at], @replica.held)

    // The replica ignores an identity that it has, so the inventory has to as well.
    if @replica.held.has(operation.id) { continue }
    @replica.receive(operation)
    @inventory.add(operation)
  }
}

fn packets(operations: List<Operation>) -> List<Message> {
  claim operations_in(result) == operations
  claim are_packets(result, is_finished: true)
  claim are_cut_between_edits(result, operations)

  var messages = List<Message>(), start = 0
  for end in 1..operations.size + 1 {
    invariant 0 <= start < end and operations_in(messages) == operations[..start]
    invariant start == 0 or start == operations.size or operations[start].starts_edit()
    invariant are_packets(messages, is_finished: start == operations.size)

    if end == operations.size or (end - start >= packet_size and operations[end].starts_edit()) {
      messages.push(:operations(copy operations[start..end]))
      start = end
    }
  }

  messages
}

// Each ends with the edit that fills it, but the last of a finished answer needn't be full.
spec fn are_packets(messages: [Message], is_finished: Bool) -> Bool {
  every i, message in messages {
    message is :operations(packet)
      and packet.size
        >= (if is_finished and i == messages.size - 1 { 1 } else { promised_packet_size })
      and starts_no_edit_after(packet, promised_packet_size)
  }
}
