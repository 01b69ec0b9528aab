// The rules that each laptop follows. A node never sends anything itself: it returns the messages,
// and its disk is the Storage port.
//
// An operation is saved before it's applied, so nobody ever sees one that a crash could take back.
// That's also why identities aren't reused: after a restart, the clock is past all that was sent.
import ./editing { Edit, draft }
import ./identity { Author }
import ./inventory { Inventory, Summary }
import ./journal
import ./operation { Operation }
import ./replica { Replica }

// The most operations that go in one message.
const packet_size = 256

// The most operations that one summary is answered with. Without this, a laptop that's far behind
// would be sent the whole manuscript again for each summary that it sent before the first answer.
const answer_size = 64 * packet_size

pub type Message = summary(Summary) | operations(List<Operation>)

pub type Node {
  pub readonly author: Author,
  pub readonly replica: Replica = Replica.new(),
  inventory: Inventory = Inventory.new(),
}

// Starts a node from what's on its disk, whether for the first time or after a crash.
pub fn Node.start(author: Author) -> Node {
  var node = Node { author }
  node.apply(journal.recover())
  node
}

// Makes an edit. Returns the messages to send to every peer, which are safe to lose.
pub fn Node.make(edit self, change: Edit) -> List<Message> {
  claim if fails { identical(self, old self) }
  claim before Node.apply(_, applied) { last journal.save(applied) returned _ }
  claim before packets(sent) { last journal.save(saved) returned _ and sent == saved }

  operations = draft(@replica, @author, @inventory.next_serial(@author), change)
  @save_and_apply(operations)
  packets(operations)
}

// Returns the message to send to every peer from time to time. It's how a node catches up.
pub fn Node.summary(self) -> Message { :summary(@inventory.summary) }

// Handles a peer's message, and returns the replies.
pub fn Node.handle(edit self, message: Message) -> List<Message> {
  claim if fails { identical(self, old self) }
  claim before Node.apply(_, applied) { last journal.save(applied) returned _ }

  match message {
    :summary(peer) =>
      packets(@inventory.missing_from(peer, answer_size).map(id => @replica.held[id]))
    :operations(operations) => {
      unseen = operations.filter(operation => not @replica.held.has(operation.id))
      if unseen.size > 0 { @save_and_apply(unseen) }
      []
    }
  }
}

pub fn Node.holds_the_same_as(self, other: Node) -> Bool {
  @inventory.summary == other.inventory.summary
}

fn Node.save_and_apply(edit self, operations: List<Operation>) {
  journal.save(operations)
  @apply(operations)
}

fn Node.apply(edit self, operations: List<Operation>) {
  for operation in operations {
    @replica.receive(operation)
    @inventory.add(operation)
  }
}

fn packets(operations: List<Operation>) -> List<Message> {
  operations.chunks(packet_size).map(packet => Message.operations(copy packet))
}
