import random
import ./drive { Drive }
import ./editing { Span }
import ./identity { Author }
import ./journal { PowerCut, Storage }

type Laptop { node: Node, drive: Drive }

fn Laptop.new(author: Author) -> Laptop { Laptop.start(Origin { author: u32(author) }) }

fn Laptop.start(origin: Origin, take drive: Drive = Drive.new()) -> Laptop {
  node = with Storage = edit drive { Node.start(origin) }
  Laptop { node, drive }
}

fn Laptop.restart(edit self) { self = Laptop.start(@node.origin, @drive) }

fn Laptop.append(edit self, text: Str) -> List<Message> {
  with Storage = edit @drive { @node.make(Edit { place: :end, text }) }
}

// Returns the replies.
fn Laptop.deliver(edit self, messages: [Message]) -> ignorable List<Message> {
  var replies = List<Message>()
  with Storage = edit @drive {
    for message in messages { replies.append(@node.handle(message)) }
  }

  replies
}

fn Laptop.catch_up(edit self, edit peer: Laptop) { @deliver(peer.deliver([@node.summary()])) }

fn Laptop.text(self) -> Text { @node.replica.text() }

test "a summary is answered with just the packet that was lost" {
  var ann = Laptop.new(0), bo = Laptop.new(1)
  var sent = List<Message>()
  for _ in 0..3 { sent.append(ann.append("x".repeat(packet_size))) }
  bo.deliver([sent[2], sent[0]])
  expect bo.text().size == packet_size
  expect ann.deliver([bo.node.summary()]) == [sent[1]]
  bo.deliver([sent[1]])
  expect bo.text() == ann.text() and ann.deliver([bo.node.summary()]).is_empty()
}

test "a laptop that's far behind catches up over several rounds" {
  var ann = Laptop.new(0), bo = Laptop.new(1)
  for size in [answer_size - 1, 1, 1] { _ = ann.append("x".repeat(size)) }
  bo.catch_up(edit ann)
  expect bo.text().size == answer_size and not bo.node.holds_the_same_as(ann.node)
  bo.catch_up(edit ann)
  expect bo.text() == ann.text() and bo.node.holds_the_same_as(ann.node)
}

test "a new edit goes out as one message, and an empty one as none" {
  var ann = Laptop.new(0)
  expect ann.append("x".repeat(each(1, packet_size + 1, answer_size + 1))).size == 1
  expect ann.append("").is_empty()
}

test "an edit at the end of a full message isn't split by what a coauthor appends" {
  var ann = Laptop.new(0), bo = Laptop.new(1)
  earlier = ".".repeat(packet_size - 3)
  _ = ann.append(earlier)
  _ = ann.append("Ishmael")
  bo.deliver(ann.deliver([bo.node.summary()])[..1])
  expect bo.text() == earlier + "Ishmael"
  ann.deliver(bo.append(" The end."))
  expect bo.text() == earlier + "Ishmael The end." and ann.text() == bo.text()
}

test "edits travel through a third laptop" {
  var ann = Laptop.new(0), bo = Laptop.new(1), cy = Laptop.new(2)
  bo.deliver(ann.append("Hello"))
  cy.catch_up(edit bo)
  expect cy.text() == "Hello"
}

test "a repeated message isn't saved again" {
  var ann = Laptop.new(0), bo = Laptop.new(1)
  sent = ann.append("Hello")
  bo.deliver(sent + sent)
  expect bo.drive.contents == ann.drive.contents
}

test "a message that's partly old is saved and kept for the part that's new" {
  var ann = Laptop.new(0), bo = Laptop.new(1)
  bo.deliver(ann.append("one "))
  _ = ann.append("two")
  bo.deliver(ann.deliver([Laptop.new(2).node.summary()]))
  expect bo.drive.contents == ann.drive.contents
  bo.restart()
  expect bo.text() == "one two"
}

test "a long edit that loses power is kept whole or not at all" (seed: u64) {
  var ann = Laptop.new(0)
  text = "x".repeat(2 * packet_size + 1)
  ann.drive.cut_power_during_next_write(seed)
  expect ann.append(text) fails PowerCut {}
  expect ann.text() == ""
  ann.restart()
  expect ann.text() == "" or ann.text() == text
}

test "a restart keeps a laptop's own edits, and the operations that were waiting" {
  var ann = Laptop.new(0), bo = Laptop.new(1)
  _ = bo.append("!")
  first = ann.append("one ")
  bo.deliver(ann.append("two"))
  bo.restart()
  expect bo.text() == "!"
  bo.deliver(first)
  expect bo.text() == "!one two"
}

test "edits from before and after a torn save all reach a coauthor" (seed: u64) {
  var ann = Laptop.new(0), bo = Laptop.new(1)
  bo.deliver(ann.append("one"))
  ann.drive.cut_power_during_next_write(seed)
  expect ann.append(" two") fails PowerCut {}
  ann.restart()
  bo.deliver(ann.append(" three"))
  bo.catch_up(edit ann)
  expect bo.text() == ann.text()
  expect ann.text() == "one three" or ann.text() == "one two three"
}

test "two laptops of one author that use the same clocks both keep their words" {
  var first = Laptop.new(0), second = Laptop.start(Origin { author: 0, laptop: 1 })
  var bo = Laptop.new(1)
  _ = bo.append("bo ")
  bo.deliver(first.append("old"))
  _ = second.append("new ")
  bo.catch_up(edit second)
  second.catch_up(edit bo)
  expect bo.text() == "bo new old" and second.text() == bo.text()
}

fn contents(messages: [Message]) -> List<Operation> {
  var all = List<Operation>()
  for message in messages {
    if message is :operations(operations) { all.extend(operations) }
  }

  all
}

// A message ends with the edit that brings it to 256 operations or more, and an answer with the
// edit that brings it to 16,384 or more.
fn model_answer(lacking: [List<Operation>]) -> List<Message> {
  var answer = List<Message>(), packet = List<Operation>(), total = 0
  for at, operations in lacking {
    packet.extend(operations)
    total += operations.size
    is_last = total >= 16_384 or at == lacking.size - 1
    if packet.size >= 256 or is_last { answer.push(:operations(replace(edit packet, []))) }
    if is_last { break }
  }

  answer
}

// These often add up to a limit exactly, or miss it by one.
const edit_sizes = [0, 1, 1, 2, 127, 128, 255, 256, 257, 600, 16_127, 16_128, 16_383, 16_385]

// Inserts, deletes or replaces.
fn Laptop.random_edit(edit self, edit rng: random.Rng) -> List<Message> {
  size = edit_sizes[rng.below(edit_sizes.size)]
  deleted = min(size * rng.below(3) / 2, @text().size)
  request = Edit { place: :span(Span { from: 0, to: deleted }), text: "x".repeat(size - deleted) }
  with Storage = edit @drive { @node.make(request) }
}

test "whatever edits a laptop lacks, a third one that has restarted passes them on whole" (
  seed: u64,
) {
  set_time_limit(120s)
  var rng = random.new(seed), cy = Laptop.new(2), dee = Laptop.new(3)
  var lacking = List<List<Operation>>()
  for author in 0..2 {
    var writer = Laptop.new(author), to_cy = List<Message>()
    for _ in 0..3 {
      sent = writer.random_edit(edit rng)
      if rng.below(4) == 0 {
        dee.deliver(sent)
      } else if sent.size > 0 {
        lacking.push(contents(sent))
      }

      to_cy.extend(sent)
    }

    rng.shuffle(edit to_cy)
    cy.deliver(to_cy)
  }

  cy.restart()
  while lacking.size > 0 {
    answer = cy.deliver([dee.node.summary()])
    expect answer == model_answer(lacking)
    for message in answer {
      if rng.below(4) > 0 { dee.deliver([message]) }
    }

    lacking.retain(operations => not dee.node.replica.held.has(operations[0].id))
  }

  expect dee.node.holds_the_same_as(cy.node)
}
