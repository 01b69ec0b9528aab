import ./editing { Span }
import ./network { Delay }

const ann = 0
const bo = 1
const cy = 2

fn Simulator.text(self, author: Author) -> Text { @running_node(author).replica.text() }

fn Simulator.append(edit self, author: Author, text: Str) {
  @make(author, Edit { place: :end, text })
}

test "a laptop that was offline or crashed catches up" {
  var simulator = Simulator.new(3, 1)
  simulator.network.set_online(bo, false)
  simulator.crash(cy)
  simulator.append(ann, "Hello")
  simulator.settle()
  simulator.restart(cy)
  expect simulator.text(bo) == "" and simulator.text(cy) == ""
  simulator.network.set_online(bo, true)
  simulator.settle()
  expect simulator.text(bo) == "Hello" and simulator.text(cy) == "Hello"
}

test "a message that's on its way still arrives after its sender crashes" {
  var simulator = Simulator.new(2, 1)
  simulator.append(ann, "Hello")
  simulator.crash(ann)
  simulator.settle()
  expect simulator.text(bo) == "Hello"
}

test "settling ends on the worst networks" {
  var simulator = Simulator.new(2, 1)
  simulator.network.delay = Delay { shortest: 1, longest: each(1, u32.max_value()) }
  simulator.network.loss = 100
  simulator.append(ann, "Hello")
  simulator.settle()
  expect simulator.text(bo) == ""
  simulator.network.loss = 95
  simulator.settle()
  expect simulator.text(bo) == "Hello"
}

test "a crashed laptop can't edit, and a running one can't restart" {
  var simulator = Simulator.new(2, 1)
  simulator.crash(ann)
  expect simulator.append(ann, "x") fails :is_crashed(ann)
  expect simulator.restart(bo) fails :is_running(bo)
}

// What the authors saw and did, kept without any of the merge rules. No symbol is typed twice, so a
// symbol stands for its character.
type Witness {
  typed_count: Int = 0,
  saved: Set<Char> = Set(),
  deleted: Set<Char> = Set(),
  texts_seen: List<List<Char>> = [],
}

fn Witness.note_edit(edit self, before: List<Char>, after: List<Char>) {
  @saved.extend(after)
  @deleted.extend(before.filter(symbol => not after.has(symbol)))
  @texts_seen.push(after)
}

fn random_edit(
  edit simulator: Simulator,
  author: Author,
  edit witness: Witness,
  edit rng: random.Rng,
) {
  before = simulator.text(author).char_list()
  from = if rng.below(3) == 0 { 0 } else { rng.between(0, before.size) }
  to = if rng.below(2) == 0 { from } else { rng.between(from, min(from + 4, before.size)) }
  var text = ""
  for _ in 0..rng.below(5) {
    text.push_char(Char.of(u32(0x4e00 + witness.typed_count)) else panic("these are all letters"))
    witness.typed_count += 1
  }

  after = before[..from] + text.char_list() + before[to..]
  simulator.make(author, Edit { place: :span(Span { from, to }), text })
  if simulator.laptops[author].node is none {
    // The power failed, so the edit may be lost, but only as a whole.
    simulator.restart(author)
    if simulator.text(author).char_list() == before { return }
  }

  expect simulator.text(author).char_list() == after
  witness.note_edit(before, after)
}

fn random_step(edit simulator: Simulator, edit witness: Witness, edit rng: random.Rng) {
  author = rng.below(3)
  if simulator.laptops[author].node is none {
    if rng.below(2) == 0 { simulator.restart(author) }
    return
  }

  match rng.below(12) {
    0 => simulator.network.set_online(author, rng.below(2) == 0)
    1 => simulator.network.set_link(author, (author + 1) % 3, rng.below(2) == 0)
    2 => simulator.crash(author)
    3 => simulator.crash_during_next_save(author)
    4 => {
      before = simulator.text(author)
      simulator.crash(author)
      simulator.restart(author)
      expect simulator.text(author) == before
    }
    5 | 6 => simulator.wait(u32(rng.below(15)))
    else => random_edit(edit simulator, author, edit witness, edit rng)
  }
}

// Leaves every laptop running and connected, though ann and cy only through bo.
fn heal(edit simulator: Simulator) {
  for author in 0..3 {
    simulator.network.set_online(author, true)
    simulator.network.set_link(author, (author + 1) % 3, author != cy)
  }

  simulator.settle()
  while simulator.laptops.find_where(laptop => laptop.node is none) is some(author) {
    simulator.restart(author)
    simulator.settle()
  }
}

test "whatever fails, all end with the saved words that nobody deleted, in the order seen" (
  seed: u64,
) {
  var rng = random.new(seed), witness = Witness {}
  var simulator = Simulator.new(3, rng.next())
  (simulator.network.loss, simulator.network.repeat) = (rng.below(60), rng.below(50))
  simulator.network.delay = Delay { shortest: 1, longest: u32(rng.between(1, 12)) }
  for _ in 0..80 { random_step(edit simulator, edit witness, edit rng) }
  heal(edit simulator)

  text = simulator.text(ann).char_list()
  expect simulator.text(bo) == simulator.text(ann) and simulator.text(cy) == simulator.text(ann)
  expect text.sorted() == witness.saved.difference(witness.deleted).keys().sorted()
  for seen in witness.texts_seen {
    expect seen.filter(symbol => text.has(symbol)) == text.filter(symbol => seen.has(symbol))
  }

  for author in 0..3 {
    expect simulator.running_node(author).replica.waiting.is_empty()
  }
}
