import ./models { Entry }
import ./network { Delay, Fate, Percent }
import ./operation { Operation }
import ./session { Habits, Session }

const ann = 0
const bo = 1
const cy = 2

fn Simulator.text(self, author: Author) -> Text { @running_node(author).replica.text() }

fn Simulator.append(edit self, author: Author, text: Str) {
  @make(author, Edit { place: :end, text })
}

test "a laptop that was offline or crashed catches up" {
  var simulator = Simulator.new(3, 1)
  simulator.network.set_online(bo, false)
  simulator.crash(cy)
  simulator.append(ann, "Hello")
  simulator.settle()
  simulator.restart(cy)
  expect simulator.text(bo) == "" and simulator.text(cy) == ""
  simulator.network.set_online(bo, true)
  simulator.settle()
  expect simulator.text(bo) == "Hello" and simulator.text(cy) == "Hello"
}

test "a message that's on its way still arrives after its sender crashes" {
  var simulator = Simulator.new(2, 1)
  simulator.append(ann, "Hello")
  simulator.crash(ann)
  simulator.settle()
  expect simulator.text(bo) == "Hello"
}

test "long edits are sent at once, and so is every message of an answer" {
  var simulator = Simulator.new(3, 1)
  text = "x".repeat(1000)
  simulator.network.set_online(cy, false)
  for half in [text[..500], text[500..]] { simulator.append(ann, half) }
  simulator.wait(1)
  expect simulator.text(bo) == text

  // Cy's first summary goes at tick 10, and the answers are back two ticks later.
  simulator.network.set_online(cy, true)
  simulator.wait(10)
  expect simulator.text(cy) == ""
  simulator.wait(1)
  expect simulator.text(cy) == text
}

test "a summary goes out every 10 ticks, or every twice the longest delay" {
  (longest, interval) = each<(u32, Int)>((1, 10), (5, 10), (6, 12), (20, 40))
  var simulator = Simulator.new(2, 1)
  simulator.network.delay = Delay { shortest: 1, longest }
  simulator.network.loss = 100
  simulator.wait(u32(3 * interval))
  sent = Traffic.note.calls.filter(call => call.args.envelope.from == ann)
  expect sent.map(call => call.args.now) == [interval, 2 * interval, 3 * interval]
}

test "a summary that a shorter delay makes overdue goes out as the next wait begins" {
  var simulator = Simulator.new(2, 1)
  simulator.network.delay = Delay { shortest: 1, longest: 50 }
  simulator.network.loss = 100
  simulator.wait(30)
  simulator.network.delay = Delay { shortest: 1, longest: 1 }
  simulator.wait(each<u32>(0, 1, 9))
  sent = Traffic.note.calls.filter(call => call.args.envelope.from == ann)
  expect sent.map(call => call.args.now) == [30]
}

test "a message is dropped if its recipient is crashed when it's due, and only then" {
  var simulator = Simulator.new(3, 1)
  simulator.network.delay = Delay { shortest: 2, longest: 2 }
  for author in [bo, cy] { simulator.crash(author) }
  simulator.append(ann, "Hello")
  simulator.wait(1)
  simulator.restart(bo)
  simulator.wait(1)
  simulator.restart(cy)
  expect simulator.text(bo) == "Hello" and simulator.text(cy) == ""
  expect Traffic.note.calls.map(call => call.args.fate) == [:delivered, :unreachable]
}

test "the answer to an old laptop's summary goes to the new one, which then asks for the rest" {
  var simulator = Simulator.new(2, 1)
  simulator.append(bo, "one ")
  simulator.settle()
  simulator.network.set_online(ann, false)
  simulator.append(bo, "two")
  simulator.network.set_online(ann, true)
  simulator.wait(9)
  simulator.replace_laptop(ann)
  simulator.wait(2)
  expect simulator.text(ann) == "" and simulator.running_node(ann).replica.held.size == 3
  simulator.settle()
  expect simulator.now == 22 and simulator.text(ann) == "one two"
}

test "settling waits for a slow message that a later one overtook" {
  var simulator = Simulator.new(2, 1)
  simulator.network.delay = Delay { shortest: 7, longest: 7 }
  simulator.append(ann, "slow")
  simulator.network.delay = Delay { shortest: 1, longest: 1 }
  simulator.append(ann, "er")
  simulator.network.loss = 100
  simulator.settle()
  expect simulator.now == 7 and simulator.text(bo) == "slower"
}

test "a power cut waits for the next write, even across a restart, and strikes once" {
  var simulator = Simulator.new(1, 1)
  simulator.crash_during_next_save(ann)
  simulator.crash(ann)
  simulator.restart(ann)
  simulator.append(ann, "one")
  expect simulator.running_node(ann) fails :is_crashed(ann)
  simulator.restart(ann)
  simulator.append(ann, "two")
  expect simulator.text(ann).ends_with("two")
}

test "settling ends on the worst networks" {
  var simulator = Simulator.new(2, 1)
  simulator.network.delay = Delay { shortest: 1, longest: each(1, u32.max_value()) }
  simulator.network.loss = 100
  simulator.append(ann, "Hello")
  simulator.settle()
  expect simulator.text(bo) == ""
  simulator.network.loss = 95
  simulator.settle()
  expect simulator.text(bo) == "Hello"
}

// Counts what happens to messages, and stops a test that would otherwise run for minutes.
type Meter { count: Int = 0 }

Meter is Traffic {
  fn note(edit self, _now: Int, _envelope: Envelope, _fate: Fate) {
    @count += 1
    if @count > 250_000 { panic("far too many messages") }
  }

  fn skip_summaries(self, _start: Int, _end: Int) {}
}

test "the longest wait is soon over" with Traffic = Meter {} {
  var simulator = Simulator.new(3, 1)
  simulator.append(ann, "Hello")
  simulator.wait(u32.max_value())
  expect simulator.now == u32.max_value() and simulator.text(cy) == "Hello"
}

test "settling is soon over when the slowest message is still on a network that's now fast"
    with Traffic = Meter {} {
  var simulator = Simulator.new(2, 1)
  simulator.network.delay = Delay { shortest: u32.max_value(), longest: u32.max_value() }
  simulator.append(ann, "Hello")
  simulator.network.delay = Delay { shortest: 1, longest: 1 }
  simulator.settle()
  expect simulator.now == u32.max_value() and simulator.text(bo) == "Hello"
}

test "a slow message ends a lull when it lands, and doesn't stretch one past the end of a wait" {
  var simulator = Simulator.new(3, 1)
  simulator.network.set_link(ann, cy, false)
  simulator.network.delay = Delay { shortest: 9000, longest: 9000 }
  simulator.append(ann, "Hello")
  simulator.crash(ann)
  simulator.network.delay = Delay { shortest: 1, longest: 1 }
  simulator.wait(3005)
  expect simulator.text(bo) == "" and simulator.summaries_due() == 3010
  simulator.wait(20_000)
  expect simulator.text(cy) == "Hello"
  expect Traffic.skip_summaries.calls.map(call => (call.args.start, call.args.end))
    == [(10, 3000), (3010, 9000), (9010, 23_000)]
}

test "a crashed laptop can't edit or crash, and a running one can't restart" {
  var simulator = Simulator.new(2, 1)
  simulator.crash(ann)
  expect simulator.append(ann, "x") fails :is_crashed(ann)
  expect simulator.crash(ann) fails :is_crashed(ann)
  expect simulator.crash_during_next_save(ann) fails :is_crashed(ann)
  expect simulator.restart(bo) fails :is_running(bo)
}

data Outcome { symbols: Set<Char>, is_waiting: Bool }

// Returns what all should end with, without any of the merge rules. An edit may only be lost if its
// laptop is gone, and no other holds it.
fn outcome_of(diary: [Entry], nodes: [Node]) -> Outcome {
  var typed = Set<Char>(), removed = Set<Char>(), is_waiting = false
  for entry in diary {
    first = entry.operations[0].id
    if nodes.all(node => node.origin != first.origin and not node.replica.held.has(first)) {
      continue
    }

    removed.extend(entry.removed)
    if entry.anchor() is some(anchor) and not typed.has(anchor) {
      is_waiting = true
    } else {
      typed.extend(entry.typed)
    }
  }

  Outcome {
    symbols: typed.difference(removed),
    is_waiting: is_waiting or not typed.has_all(removed),
  }
}

// Returns the symbols of `text` that are also in `other`, in the order that `text` has them.
fn shared_with(text: [Char], other: [Char]) -> List<Char> {
  symbols = Set.of(other)
  text.filter(symbol => symbols.has(symbol))
}

// Every operation that any laptop has ever held, which crashes don't erase.
type Ledger {
  by_id: Map<Id, Operation> = Map(),
  by_serial: Map<(Origin, Size), Operation> = Map(),
  // What each laptop held when it was last seen running.
  holdings: Map<Origin, Set<Id>> = Map(),
  // The operations of each edit. No step makes two edits, so they're those that first show
  // together.
  edits: List<Set<Id>> = [],
}

// No laptop loses an operation, lacks one of its own or holds part of an edit, no identity or
// serial number is used twice, and comparing summaries tells the truth.
fn Ledger.audit(edit self, simulator: Simulator) {
  nodes = simulator.laptops.filter_map(laptop => laptop.node)
  made = nodes.flat_map(node => node.replica.held.keys()).filter(id => not @by_id.has(id))
  if made.size > 0 { @edits.push(Set.of(made)) }
  var anywhere = Set<Id>()
  for node in nodes {
    held = Set.of(node.replica.held.keys())
    if @holdings.get(node.origin) is some(earlier) { expect held.has_all(earlier) }
    anywhere.add_all(held)
    @holdings[node.origin] = held
    for id, operation in node.replica.held {
      expect @by_id.get_or_insert(id, operation) == operation
      expect @by_serial.get_or_insert((id.origin, operation.serial), operation) == operation
    }
  }

  for node in nodes {
    held = @holdings[node.origin]
    expect simulator.count_lacking(node) == anywhere.size - held.size
    expect @by_id.all((id, _) => id.origin != node.origin or held.has(id))
    expect @edits.all(ids => held.has_all(ids) or not held.has_any(ids))
    for other in nodes {
      expect node.holds_the_same_as(other) == (held == @holdings[other.origin])
    }
  }
}

// The operations that the network has brought to each laptop.
type Mailroom { delivered: Set<(Origin, Id)> = Set(), notes_read: Int = 0 }

// A laptop holds only what was made on it or has reached it. No step both delivers a message and
// replaces a laptop, so the recipient is the one that's there now.
fn Mailroom.audit(edit self, simulator: Simulator) {
  for call in Traffic.note.calls[@notes_read..] {
    envelope = call.args.envelope
    if call.args.fate is :delivered and envelope.message is :operations(operations) {
      recipient = simulator.laptops[envelope.to].origin
      for operation in operations { @delivered.add((recipient, operation.id)) }
    }

    @notes_read += 1
  }

  for node in simulator.laptops.filter_map(laptop => laptop.node) {
    expect node.replica.held.all(
      (id, _) => id.origin == node.origin or @delivered.has((node.origin, id))
    )
  }
}

// Leaves every laptop running, and connected only to the authors who are listed beside its own.
fn heal(edit simulator: Simulator) {
  for author in 0..simulator.laptops.size {
    simulator.network.set_online(author, true)
    for other in 0..author {
      simulator.network.set_link(author, other, other == author - 1)
    }
  }

  simulator.settle()
  while simulator.laptops.find_where(laptop => laptop.node is none) is some(author) {
    simulator.restart(author)
    simulator.settle()
  }
}

// Whatever fails, all have to end with the saved words that nobody deleted, in the order seen.
fn play_session(seed: u64, author_count: Size, longest_edit: Size, steps: Size) {
  loses_laptops = each(false, true)
  var session = Session.new(seed, Habits { author_count, longest_edit, loses_laptops })
  var ledger = Ledger {}, mailroom = Mailroom {}
  for _ in 0..steps {
    session.random_step()
    ledger.audit(session.simulator)
    mailroom.audit(session.simulator)
  }

  heal(edit session.simulator)
  ledger.audit(session.simulator)

  simulator = session.simulator
  text = simulator.text(ann).char_list()
  outcome = outcome_of(session.diary, simulator.laptops.filter_map(laptop => laptop.node))
  expect text.sorted() == outcome.symbols.keys().sorted()
  expect loses_laptops or not outcome.is_waiting
  for seen in session.texts_seen { expect shared_with(seen, text) == shared_with(text, seen) }
  for author in 0..author_count {
    expect simulator.text(author) == simulator.text(ann)
    expect simulator.running_node(author).replica.waiting.is_empty() == not outcome.is_waiting
  }
}

test "random sessions of one to six authors lose no saved word, and reorder none" (seed: u64) {
  set_time_limit(120s)
  play_session(seed, author_count: each(1, 2, 3, 6), longest_edit: 4, steps: 80)
}

// A message of an answer is full at 256 operations, so here an answer has several, which are lost
// separately.
test "random sessions with edits that overfill a message do the same" (seed: u64) {
  set_time_limit(120s)
  play_session(seed, author_count: each(2, 4), longest_edit: 600, steps: 25)
}

// Each order of magnitude is as likely as another.
fn any_ticks(edit rng: random.Rng) -> u32 { u32(rng.between(1, 2.pow(rng.between(1, 32)) - 1)) }

// The messages that are on their way keep the delays that they were sent with.
fn Session.change_network(edit self) {
  longest = any_ticks(edit @rng)
  @simulator.network.delay = Delay { shortest: u32(@rng.between(1, longest)), longest }
  @simulator.network.loss = if @rng.below(4) == 0 { 100 } else { @rng.below(60) }
}

test "however many ticks a step spans, it takes a bounded number of messages" (seed: u64)
    with Traffic = Meter {} {
  var session = Session.new(seed, Habits { author_count: 3, loses_laptops: each(false, true) })
  var ledger = Ledger {}
  for _ in 0..40 {
    Traffic.count = 0
    match session.rng.below(6) {
      0 | 1 => session.change_network()
      2 => {
        ticks = any_ticks(edit session.rng)
        end = session.simulator.now + ticks
        session.simulator.wait(ticks)
        expect session.simulator.now == end
      }
      3 => session.simulator.settle()
      else => session.random_step()
    }

    ledger.audit(session.simulator)
  }
}

// Waits of one tick are too short to skip anything. This network leaves nothing to luck, so the
// summaries that a long wait doesn't send can't change the fate of later messages.
test "a long wait ends just as if every tick had been played" (seed: u64) with Traffic = Meter {} {
  habits = Habits { author_count: 3, loses_laptops: each(false, true) }
  var quick = Session.new(seed, habits), slow = Session.new(seed, habits)
  var rng = random.new(seed)
  for _ in 0..8 {
    // An edit may go out on a slow network, and land in the middle of a later wait.
    for longest in [rng.between(1, 3000), rng.between(1, 8)] {
      (loss, repeat) = (if rng.below(4) == 0 { 100 } else { 0 }, 100 * rng.below(2))
      delay = Delay { shortest: u32(longest), longest: u32(longest) }
      quick.step_on(delay, loss, repeat)
      slow.step_on(delay, loss, repeat)
    }

    ticks = rng.between(0, 2500)
    quick.simulator.wait(u32(ticks))
    slow.simulator.wait(0)  // A summary may be due at this very tick.
    for _ in 0..ticks { slow.simulator.wait(1) }

    expect quick.simulator.timing() == slow.simulator.timing()
    for author, laptop in quick.simulator.laptops {
      expect laptop.drive.contents == slow.simulator.laptops[author].drive.contents
    }
  }
}

fn Session.step_on(edit self, delay: Delay, loss: Percent, repeat: Percent) {
  (@simulator.network.delay, @simulator.network.loss) = (delay, loss)
  @simulator.network.repeat = repeat
  for _ in 0..2 { @random_step() }
}

fn Simulator.timing(self) -> (Int, Int, Int?) { (@now, @summaries_due(), @network.next_due()) }
