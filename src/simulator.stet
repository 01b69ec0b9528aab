// Runs the coauthors' laptops on a simulated network, with a simulated clock that counts ticks.
import random
import ./drive { Drive }
import ./editing { Edit }
import ./identity { Author, Id, Origin }
import ./journal { PowerCut, Storage }
import ./network { Envelope, Network, Traffic }
import ./node { Message, Node }

// The fewest ticks between a laptop's summaries.
const summary_interval = 10

// The most rounds of summaries that are played in a row when they can't bring anything new.
const longest_lull = 100

// Is told when a power cut that was arranged earlier strikes.
pub port Outages {
  struck(now: Int, author: Author)
}

// A laptop that has crashed has only its drive, and its origin, which comes with the machine.
pub data Laptop { origin: Origin, node: Node?, drive: Drive }

pub type WrongState = is_crashed(Author) | is_running(Author)

pub type Simulator {
  pub network: Network,
  pub readonly laptops: List<Laptop>,
  pub readonly now: Int = 0,
  summaries_sent_at: Int = 0,
  rng: random.Rng,
}
  // Each author has one laptop at a time, whose node goes by that laptop's origin.
  claim every author, laptop in @laptops { laptop.belongs_to(author) }
  // An origin that has been given up never comes back.
  claim every method {
    @laptops.size == (old @laptops).size and every author, laptop in old @laptops {
      @laptops[author].origin.laptop >= laptop.origin.laptop
    }
  }

spec fn Laptop.belongs_to(self, author: Int) -> Bool {
  @origin.author == author and if @node is some(node) { node.origin == @origin }
}

pub fn Simulator.new(author_count: Size, seed: u64) -> Simulator {
  var rng = random.new(seed)
  laptops = List.filled_by(author_count, author => Laptop.new(Origin { author: u32(author) }))
  Simulator { network: Network.new(rng.next()), laptops, rng }
}

fn Laptop.new(origin: Origin) -> Laptop {
  var laptop = Laptop { origin, node: none, drive: Drive.new() }
  laptop.start()
  laptop
}

fn Laptop.start(edit self) {
  @node = with Storage = edit @drive { Node.start(@origin) }
}

pub fn Simulator.running_node(self, author: Author) -> read Node {
  @laptops[author].node else fail WrongState.is_crashed(author)
}

pub fn Simulator.make(edit self, author: Author, request: Edit) {
  edit laptop = @laptops[author]
  edit node = laptop.node else fail WrongState.is_crashed(author)
  messages = with Storage = edit laptop.drive { node.make(request) } catch PowerCut(_) {
    @lose_power(author)
    return
  }

  for message in messages { @broadcast(author, message) }
}

pub fn Simulator.crash(edit self, author: Author) {
  _ = @running_node(author)
  @laptops[author].node = none
}

// The next save may be of the author's own edit, or of operations from a peer.
pub fn Simulator.crash_during_next_save(edit self, author: Author) {
  _ = @running_node(author)
  @laptops[author].drive.cut_power_during_next_write(@rng.next())
}

pub fn Simulator.restart(edit self, author: Author) {
  if @laptops[author].node is not none { fail WrongState.is_running(author) }
  @laptops[author].start()
}

// The old laptop is gone, with its drive. Messages are addressed to authors, so the network needn't
// be told.
pub fn Simulator.replace_laptop(edit self, author: Author) {
  // The new one is running, is blank in memory and on disk, and has an origin that no other has
  // had.
  claim @laptops[author].node is some(node) and node.replica.held.is_empty()
  claim identical(@laptops[author].drive, Drive.new())
  claim @laptops[author].origin.laptop > (old @laptops)[author].origin.laptop

  // Nothing else changes: no coauthor's laptop, nothing on the network, and not the time.
  claim every other, laptop in old @laptops {
    other == author or identical(@laptops[other], laptop)
  }

  claim identical(@network, old @network) and @now == old @now

  gone = @laptops[author].origin
  @laptops[author] = Laptop.new(Origin { ..gone, laptop: gone.laptop + 1 })
}

pub fn Simulator.wait(edit self, ticks: u32) {
  end = @now + ticks
  while @next_event() <= end { @advance(until: end) }
  @now = end
}

// Runs until the messages that are on their way have arrived, and no laptop has anything that's new
// to one that it can reach.
pub fn Simulator.settle(edit self) {
  claim @network.loss == 100 or @is_settled()

  // It doesn't get there by changing who can reach whom, or how well.
  claim @network.is_set_up_like(old @network)

  last_due = @network.last_due
  while @now < last_due or @can_catch_up() { @advance(until: last_due) }
}

// Any two running laptops that can reach each other have equal summaries.
spec fn Simulator.is_settled(self) -> Bool {
  every a in 0..@laptops.size {
    every b in 0..a {
      if @laptops[a].node is some(one)
          and @laptops[b].node is some(other)
          and @network.connects(a, b) {
        one.holds_the_same_as(other)
      }
    }
  }
}

fn Simulator.can_catch_up(self) -> Bool {
  claim result == (@network.loss < 100 and not @is_settled())

  if @network.loss == 100 { return false }
  for a, first in @laptops {
    for b, second in @laptops[..a] {
      if first.node is some(one)
          and second.node is some(other)
          and @network.connects(a, b)
          and not one.holds_the_same_as(other) {
        return true
      }
    }
  }

  false
}

// On a slow network, a laptop leaves time for an answer before it asks again.
fn Simulator.summary_period(self) -> Int {
  round_trip = 2 * Int(@network.delay.longest)
  max(summary_interval, round_trip)
}

fn Simulator.summaries_due(self) -> Int { max(@summaries_sent_at + @summary_period(), @now) }

// While no laptop can catch up, summaries go unanswered until a message lands or the script goes
// on. The last round before that is still played, since it may be on its way when things change.
fn Simulator.skip_lull(edit self, until: Int) {
  start = @summaries_due()
  end = if @network.next_due() is some(due) { min(due, until) } else { until }
  rounds = (end - start) / @summary_period()
  if rounds <= longest_lull or @can_catch_up() { return }
  @summaries_sent_at = start + (rounds - 1) * @summary_period()
  Traffic.skip_summaries(start, @summaries_due())
}

fn Simulator.next_event(self) -> Int {
  if @network.next_due() is some(due) { min(due, @summaries_due()) } else { @summaries_due() }
}

// Skips to the next tick at which anything happens, and plays it. The script won't go on before
// `until`.
fn Simulator.advance(edit self, until: Int) {
  @skip_lull(until)
  @now = @next_event()
  while @network.next_arrival(@now) is some(envelope) { @deliver(envelope) }
  if @summaries_due() == @now {
    @summaries_sent_at = @now
    for author in 0..@laptops.size {
      if @laptops[author].node is some(node) { @broadcast(author, node.summary()) }
    }
  }
}

fn Simulator.deliver(edit self, envelope: Envelope) {
  edit laptop = @laptops[envelope.to]
  edit node = laptop.node else {
    Traffic.note(@now, envelope, :unreachable)
    return
  }

  Traffic.note(@now, envelope, :delivered)
  replies = with Storage = edit laptop.drive { node.handle(envelope.message) } catch PowerCut(_) {
    @lose_power(envelope.to)
    return
  }

  for message in take replies {
    @network.send(@now, Envelope { from: envelope.to, to: envelope.from, message })
  }
}

fn Simulator.broadcast(edit self, from: Author, message: Message) {
  for to in 0..@laptops.size {
    if to != from { @network.send(@now, Envelope { from, to, message }) }
  }
}

fn Simulator.lose_power(edit self, author: Author) {
  @laptops[author].node = none
  Outages.struck(@now, author)
}

// Returns how many operations are on other running laptops and not on this one.
pub fn Simulator.count_lacking(self, node: Node) -> Size {
  var lacking = Set<Id>()
  for laptop in @laptops {
    if laptop.node is some(other) and not other.holds_the_same_as(node) {
      for id, _ in other.replica.held {
        if not node.replica.held.has(id) { lacking.add(id) }
      }
    }
  }

  lacking.size
}
