import random
import ./held_up { held_up_by, missing_characters }
import ./runs { Run }

const ann = Origin { author: 0 }
const bo = Origin { author: 1 }

fn id(clock: Size, origin: Origin) -> Id { Id { clock, origin } }

// The prose doesn't depend on serial numbers, or on where edits start.
fn insertion(own: Id, anchor: Id?, symbol: Char) -> Operation {
  Operation { id: own, serial: 0, heading: none, change: :insert(anchor, symbol) }
}

fn deletion(own: Id, target: Id) -> Operation {
  Operation { id: own, serial: 0, heading: none, change: :delete(target) }
}

fn replacement(own: Id, target: Id, symbol: Char) -> Operation {
  Operation { id: own, serial: 0, heading: none, change: :replace(target, symbol) }
}

fn replica_of(operations: [Operation]) -> Replica {
  var replica = Replica.new()
  for operation in operations { replica.receive(operation) }
  replica
}

test "insertions wait for their anchor, and all apply once it appears" {
  var replica =
    replica_of([insertion(id(3, bo), id(2, bo), 'c'), insertion(id(2, bo), id(1, ann), 'b')])

  expect replica.text() == "" and replica.waiting.size == 2
  replica.receive(insertion(id(1, ann), none, 'a'))
  expect replica.text() == "abc" and replica.waiting.is_empty()
}

test "a deletion waits for its character, which is then never shown" {
  var replica = replica_of([deletion(id(2, bo), id(1, ann))])
  expect replica.waiting.keys() == [id(1, ann)]
  replica.receive(insertion(id(1, ann), none, 'a'))
  expect replica.text() == "" and replica.waiting.is_empty()
}

test "an operation is listed as applied once it has taken effect, and not while it waits" {
  typed = insertion(id(2, bo), none, 'b')
  var replica = replica_of([typed, Operation { ..deletion(id(3, bo), id(1, ann)), serial: 1 }])
  expect replica.applied.includes_all(bo, Run { start: 0, end: 1 })
  expect not replica.applied.includes_all(bo, Run { start: 0, end: 2 })
  replica.receive(insertion(id(1, ann), none, 'a'))
  expect replica.applied.includes_all(bo, Run { start: 0, end: 2 })
}

test "a repeated insertion doesn't bring a deleted character back" {
  typed = insertion(id(1, ann), none, 'a')
  expect replica_of([typed, deletion(id(2, bo), id(1, ann)), typed]).text() == ""
}

test "what's typed on after a replacement goes with it, ahead of a newer insertion" {
  stop = insertion(id(1, ann), none, '.')
  swapped = [deletion(id(2, ann), stop.id), replacement(id(3, ann), stop.id, '!')]
  (typed_on, added) = (insertion(id(4, ann), id(3, ann), '?'), insertion(id(9, bo), stop.id, 'R'))
  var replica = replica_of([stop, swapped[0], swapped[1]])
  for operation in each([typed_on, added], [added, typed_on]) { replica.receive(operation) }
  expect replica.text() == "!?R"
}

// The textbook definition: each character is followed by those that were typed after it, along with
// all that follows them. Its replacements come first, then the plain insertions, each newest first.
fn model_text(operations: [Operation], anchor: Id?) -> Text {
  var replacements = "", insertions = ""
  oldest_first =
    operations.sorted_by(each => (each.id.clock, each.id.origin.author, each.id.origin.laptop))
  for operation in oldest_first.reversed() {
    match operation.change {
      :replace(target, symbol) if target == anchor =>
        replacements += model_text_from(operations, operation.id, symbol)
      :insert(after, symbol) if after == anchor =>
        insertions += model_text_from(operations, operation.id, symbol)
      else => {}
    }
  }

  replacements + insertions
}

fn model_text_from(operations: [Operation], first: Id, symbol: Char) -> Text {
  is_hidden =
    operations.any(each => each.change is :delete(target) | :replace(target, _) and target == first)
  rest = model_text(operations, first)
  if is_hidden { rest } else { "{symbol}{rest}" }
}

const origins = [ann, Origin { ..ann, laptop: 1 }, bo, Origin { author: 2 }]

// Each laptop makes an operation at each clock, so there are many ties and shared anchors.
fn random_history(edit rng: random.Rng) -> List<Operation> {
  var operations = List<Operation>()
  for clock in 1..=6 {
    earlier = operations.filter(each => each.change is not :delete(_)).map(each => each.id)
    for origin in origins {
      own = id(clock, origin)
      other = if rng.below(5) == 0 { none } else { rng.choice(earlier) }
      operations.push(
        if other is some(target) and rng.below(4) == 0 {
          deletion(own, target)
        } else if other is some(target) and rng.below(3) == 0 {
          replacement(own, target, Char(u8(65 + operations.size)))
        } else {
          insertion(own, other, Char(u8(65 + operations.size)))
        }
      )
    }
  }

  operations
}

test "whatever has arrived, in any order and with repeats, reads as the model says" (seed: u64) {
  var rng = random.new(seed)
  history = random_history(edit rng)
  var arrivals = history + rng.sample(history, 6)
  rng.shuffle(edit arrivals)
  var replica = Replica.new(), arrived = List<Operation>()
  for operation in arrivals {
    replica.receive(operation)
    arrived.push_unique(operation)
    expect replica.text() == model_text(arrived, none)
    for missing in missing_characters(replica) {
      expect text_of(held_up_by(replica, missing).words) == model_text(arrived, missing)
    }
  }

  expect replica.waiting.is_empty()
}
