import ./identity { Author }
import ./operation { Heading }

fn id(clock: Size, author: Author) -> Id { Id { clock, origin: Origin { author: u32(author) } } }

// Each pair is an author and a serial number. The clock is ten times the serial number.
fn inventory_of(held: [(Author, Size)], edit_size: Size = 1) -> Inventory {
  var inventory = Inventory.new()
  for (author, serial) in held {
    inventory.add(Operation {
      id: id(serial * 10, author),
      serial,
      heading: if serial % edit_size == 0 { Frozen.of(Heading {}) } else { none },
      change: :insert(none, 'x'),
    })
  }

  inventory
}

test "a peer is offered just what it lacks, including its gaps and authors it hasn't heard of" {
  ours = inventory_of([(0, 0), (0, 1), (0, 2), (1, 4)])
  theirs = inventory_of([(0, 0), (0, 2), (2, 0)])
  expect ours.missing_from(theirs.summary, 9) == [id(10, 0), id(40, 1)]
  expect ours.missing_from(theirs.summary, 1) == [id(10, 0)]
  expect ours.missing_from(ours.summary, 9).is_empty()
}

test "the edit that reaches the limit is finished, and no other author's is begun" {
  ours = inventory_of([(0, 0), (0, 1), (0, 2), (1, 0), (1, 1), (1, 2)], edit_size: 3)
  expect ours.missing_from(Summary {}, each(1, 2, 3)).size == 3
  expect ours.missing_from(Summary {}, 4).size == 6
}

test "each author's serial numbers start at 0 and carry on from the last" {
  inventory = inventory_of([(0, 0), (0, 1)])
  expect inventory.next_serial(Origin { author: 0 }) == 2
  expect inventory.next_serial(Origin { author: 1 }) == 0
}
