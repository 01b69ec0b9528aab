// The random session that tests share. Authors edit at random, while their network and their
// laptops fail at random. A new kind of failure goes in `Session.random_step`.
import random
import ./clashes { resolution }
import ./editing { Edit, Span }
import ./identity { Author }
import ./models { Entry, in_effect, model_clashes }
import ./network { Delay }
import ./replica { Replica }
import ./simulator { Simulator }

// The authors type code points from here up, which no report has otherwise.
pub const first_symbol = 0x4e00

pub data Habits {
  author_count: Size,
  // The most characters that one edit types, and the most that it deletes, unless it's a resolve.
  longest_edit: Size = 4,
  // With short waits, more edits cross and more words have to wait.
  longest_wait: Size = 14,
  loses_laptops: Bool,
  // This takes the model of clashes, which is too slow for long edits.
  resolves_clashes: Bool = false,
}

pub type Session {
  pub simulator: Simulator,
  pub rng: random.Rng,
  // Each edit that was saved, and the prose that its author then saw.
  pub readonly diary: List<Entry> = [],
  pub readonly texts_seen: List<List<Char>> = [],
  habits: Habits,
  typed_count: Int = 0,
}

pub fn Session.new(seed: u64, habits: Habits) -> Session {
  var rng = random.new(seed)
  var simulator = Simulator.new(habits.author_count, rng.next())
  (simulator.network.loss, simulator.network.repeat) = (rng.below(60), rng.below(50))
  simulator.network.delay = Delay { shortest: 1, longest: u32(rng.between(1, 12)) }
  Session { simulator, rng, habits }
}

// Plays a session with resolves. An author's laptop is checked after each of their turns, and
// everyone's once they've settled, unless it's crashed.
pub fn check_each_turn(seed: u64, check: fn(Session, Author)) {
  habits = Habits {
    author_count: each(2, 3, 5),
    longest_wait: 7,
    loses_laptops: each(false, true),
    resolves_clashes: true,
  }

  var session = Session.new(seed, habits)
  for _ in 0..120 {
    author = session.random_step()
    if session.simulator.laptops[author].node is not none { check(session, author) }
  }

  session.settle()
  for author, laptop in session.simulator.laptops {
    if laptop.node is not none { check(session, author) }
  }
}

// Returns whose turn it was.
pub fn Session.random_step(edit self) -> ignorable Author {
  author = @random_author()
  if @habits.loses_laptops and @rng.below(12) == 0 {
    @simulator.replace_laptop(author)
    expect @simulator.running_node(author).replica.held.is_empty()
    return author
  }

  if @simulator.laptops[author].node is none {
    if @rng.below(2) == 0 { @simulator.restart(author) }
    return author
  }

  match @rng.below(12) {
    0 => @simulator.network.set_online(author, @rng.below(2) == 0)
    1 => {
      other = @random_author()
      @simulator.network.set_link(author, other, @rng.below(2) == 0)
    }
    2 => @simulator.crash(author)
    3 => @simulator.crash_during_next_save(author)
    4 => @crash_and_restart(author)
    5 | 6 => @simulator.wait(u32(@rng.between(0, @habits.longest_wait)))
    7 if @rng.below(4) == 0 => @settle()
    else => @random_edit(author)
  }

  author
}

fn Session.random_author(edit self) -> Author { @rng.below(@habits.author_count) }

fn Session.crash_and_restart(edit self, author: Author) {
  before = @simulator.running_node(author).replica.text()
  @simulator.crash(author)
  @simulator.restart(author)
  expect @simulator.running_node(author).replica.text() == before
}

// Settling has to work while some laptops are crashed or cut off, and not only once all is well.
fn Session.settle(edit self) {
  @simulator.settle()
  if @simulator.network.loss == 100 { return }  // Nobody can reach anybody.
  nodes = @simulator.laptops.filter_map(laptop => laptop.node)
  for one in nodes {
    for other in nodes.filter(
      each => @simulator.network.connects(one.origin.author, each.origin.author)
    ) {
      expect one.replica.held == other.replica.held
    }
  }
}

// An edit, with the passage that it should replace and the diary's edits that it should resolve.
data Plan { request: Edit, passage: Span, resolves: List<Int> = [] }

fn Session.random_edit(edit self, author: Author) {
  replica = copy @simulator.running_node(author).replica
  prose = replica.text().char_list()
  plan = @random_resolve(replica) else @random_splice(prose.size)
  (from, to, typed) = (plan.passage.from, plan.passage.to, plan.request.text.char_list())

  @simulator.make(author, plan.request)
  lost_power = @simulator.laptops[author].node is none
  if lost_power { @simulator.restart(author) }
  edited = @simulator.running_node(author).replica
  operations = edited.held.values().filter(operation => not replica.held.has(operation.id))
  text = edited.text().char_list()

  // If the power failed, the edit may be lost, but only as a whole.
  if lost_power and operations.is_empty() and text == prose { return }
  expect text == prose[..from] + typed + prose[to..]
  expect operations.size == to - from + typed.size + min(plan.resolves.size, 1)
  @texts_seen.push(text)
  if operations.is_empty() { return }
  @diary.push(Entry {
    author,
    operations,
    before: prose[..from].last(),
    after: prose[to..].first(),
    removed: prose[from..to],
    typed,
    seen: in_effect(@diary, replica),
    resolves: plan.resolves,
  })
}

fn Session.random_splice(edit self, prose_size: Size) -> Plan {
  from = if @rng.below(3) == 0 { 0 } else { @rng.between(0, prose_size) }
  furthest = min(from + @habits.longest_edit, prose_size)
  passage = Span { from, to: if @rng.below(2) == 0 { from } else { @rng.between(from, furthest) } }
  Plan { request: Edit { place: :span(passage), text: @fresh_text() }, passage }
}

// Now and then, an author who has a clash accepts it or types over it.
fn Session.random_resolve(edit self, replica: Replica) -> Plan? {
  if not @habits.resolves_clashes or @rng.below(3) > 0 { return none }
  listed = model_clashes(@diary, replica)
  if listed.is_empty() { return none }
  index = @rng.below(listed.size)
  text: Text? = if @rng.below(2) == 0 { none } else { @fresh_text() }
  request = resolution(replica, index + 1, text)
  expect request.text == (text else "")
  clash = listed[index]
  passage = Span { from: clash.from, to: if text is none { clash.from } else { clash.to } }
  Plan { request, passage, resolves: clash.members }
}

fn Session.fresh_text(edit self) -> Text {
  var text = ""
  for _ in 0..@rng.between(0, @habits.longest_edit) {
    text.push_char(
      Char.of(u32(first_symbol + @typed_count)) else panic("no session types this much")
    )
    @typed_count += 1
  }

  text
}
