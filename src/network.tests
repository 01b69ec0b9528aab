// Messages are told apart by whom they're for.
fn letter_to(to: Author) -> Envelope { Envelope { from: 0, to, message: :operations([]) } }

fn Network.arrivals(edit self, now: Int) -> List<Author> {
  var recipients = List<Author>()
  while @next_arrival(now) is some(envelope) { recipients.push(envelope.to) }
  recipients
}

test "a perfect network delivers each message once, in order, a tick later" {
  var network = Network.new(1)
  for to in [3, 1, 2] { network.send(0, letter_to(to)) }
  expect network.arrivals(0).is_empty()
  expect network.arrivals(1) == [3, 1, 2] and network.next_due() is none
}

test "messages are lost and repeated at about the given rates" {
  var network = Network.new(1)
  (network.loss, network.repeat) = (30, 50)
  for to in 1..=1000 { network.send(0, letter_to(to)) }
  arrived = network.arrivals(1)
  distinct = Set.of(arrived).size
  expect 650 < distinct < 750
  expect 300 < arrived.size - distinct < 400
}

test "delays stay in their range, and let messages overtake each other" {
  var network = Network.new(1)
  network.delay = Delay { shortest: 3, longest: 9 }
  for to in 1..=50 { network.send(0, letter_to(to)) }
  expect network.arrivals(2).is_empty()
  arrived = network.arrivals(9)
  expect arrived.size == 50 and not arrived.is_sorted()
}

test "nothing crosses a link that's down, whether it went down before or after the send" {
  var network = Network.new(1)
  network.set_link(1, 0, false)
  for to in 1..=3 { network.send(0, letter_to(to)) }
  network.set_link(0, 1, true)
  network.set_online(2, false)
  expect network.arrivals(1) == [3]
}
