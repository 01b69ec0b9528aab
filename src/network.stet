// A simulated network that loses, delays and repeats messages. A seed decides all that it does.
import random
import ./identity { Author }
import ./node { Message }

pub type Percent = Int where 0 <= it <= 100

// How many ticks a message takes. Messages overtake each other when theirs differ.
pub data Delay { shortest: u32, longest: u32 } where 1 <= shortest <= longest

pub data Envelope { from: Author, to: Author, message: Message }

pub type Fate = delivered | lost | repeated | unreachable

// Is told what happens to each message.
pub port Traffic {
  note(now: Int, envelope: Envelope, fate: Fate)

  // No summaries are sent from `start` until `end`, since they couldn't bring anything new.
  skip_summaries(start: Int, end: Int)
}

// The number breaks ties, so that messages that are due together arrive in the order they were
// sent.
type Flight { due: Int, number: Int, envelope: Envelope }

fn lands_before(a: Flight, b: Flight) -> Bool { (a.due, a.number) < (b.due, b.number) }

pub type Network {
  pub loss: Percent = 0,
  pub repeat: Percent = 0,
  pub delay: Delay = Delay { shortest: 1, longest: 1 },
  // When the last of the messages that have been sent is due.
  pub readonly last_due: Int = 0,
  rng: random.Rng,
  offline: Set<Author> = Set(),
  cut_links: Set<(Author, Author)> = Set(),
  flights: Heap<Flight> = Heap(),
  flight_count: Int = 0,
}

pub fn Network.new(seed: u64) -> Network { Network { rng: random.new(seed) } }

pub fn Network.set_online(edit self, author: Author, is_online: Bool) {
  if is_online { @offline.swap_remove(author) } else { @offline.add(author) }
}

pub fn Network.set_link(edit self, a: Author, b: Author, is_up: Bool) {
  if is_up { @cut_links.swap_remove(link(a, b)) } else { @cut_links.add(link(a, b)) }
}

fn link(a: Author, b: Author) -> (Author, Author) { (min(a, b), max(a, b)) }

pub fn Network.is_online(self, author: Author) -> Bool { not @offline.has(author) }

pub fn Network.connects(self, a: Author, b: Author) -> Bool {
  @is_online(a) and @is_online(b) and not @cut_links.has(link(a, b))
}

// The two have the same settings, and the same laptops and links are down.
pub spec fn Network.is_set_up_like(self, other: Network) -> Bool {
  @loss == other.loss
    and @repeat == other.repeat
    and @delay == other.delay
    and @offline == other.offline
    and @cut_links == other.cut_links
}

pub fn Network.send(edit self, now: Int, take envelope: Envelope) {
  if not @connects(envelope.from, envelope.to) {
    Traffic.note(now, envelope, :unreachable)
  } else if @rng.below(100) < @loss {
    Traffic.note(now, envelope, :lost)
  } else {
    if @rng.below(100) < @repeat {
      Traffic.note(now, envelope, :repeated)
      @launch(now, envelope)
    }

    @launch(now, envelope)
  }
}

fn Network.launch(edit self, now: Int, take envelope: Envelope) {
  due = now + @rng.between(@delay.shortest, @delay.longest)
  @flights.push(Flight { due, number: @flight_count, envelope }, lands_before)
  @flight_count += 1
  @last_due = max(@last_due, due)
}

pub fn Network.next_due(self) -> Int? { @flights.peek()?.due }

// Returns the next message that's due by now. One whose link went down on the way is dropped.
pub fn Network.next_arrival(edit self, now: Int) -> Envelope? {
  while @next_due() is some(due) and due <= now {
    flight = try @flights.pop(lands_before)
    if @connects(flight.envelope.from, flight.envelope.to) { return flight.envelope }
    Traffic.note(now, flight.envelope, :unreachable)
  }

  none
}
