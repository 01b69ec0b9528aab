// Why no message of an answer parts two consecutive operations of an edit. They're side by side in
// the answer, and that's only cut where an edit starts.
part of node

proof fn consecutive_operations_stay_together(
  node: Node,
  peer: Summary,
  missing: [Id],
  answer: [Operation],
) {
  spec held = node.replica.held

  require if node.inventory.lists_nothing_twice() {
    node.inventory.keeps_edits_together(peer, missing)
  }

  require answer.size == missing.size, every i, id in missing { held.get(id) == answer[i] }

  claim every _, a in held {
    every _, b in held {
      if has_unique_serials(held) and lacks_consecutive(peer, a, b) { stay_together(answer, a, b) }
    }
  }

  prove node.inventory.lists_nothing_twice()
  prove every _, a in held {
    every _, b in held {
      if has_unique_serials(held) and lacks_consecutive(peer, a, b) {
        node.inventory.ids.get((a.id.origin, a.serial)) == a.id
          and node.inventory.ids.get((b.id.origin, b.serial)) == b.id
          and not node.inventory.edit_starts.has((b.id.origin, b.serial))
          and stay_together(missing, a.id, b.id)
      }
    }
  }
}

spec fn are_cut_between_edits(messages: [Message], operations: [Operation]) -> Bool {
  every message in messages {
    if message is :operations(packet) { keeps_consecutive_together(packet, operations) }
  }
}

spec fn keeps_consecutive_together(packet: [Operation], operations: [Operation]) -> Bool {
  every a: Operation {
    every b: Operation {
      if b.continues(a) and stay_together(operations, a, b) { packet.has(a) == packet.has(b) }
    }
  }
}
