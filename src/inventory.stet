// How a laptop tells others what it holds, and works out what they lack.
//
// Clocks have gaps, so this goes by serial numbers, which don't. However long the history is, a
// laptop that has missed nothing describes it with one run for each author.
import ./identity { Author, Id }
import ./operation { Operation }
import ./runs { RunSet }

// The serial numbers of the operations that a laptop holds.
pub data Summary { serials: Map<Author, RunSet> = Map() }

pub type Inventory {
  pub readonly summary: Summary = Summary {},
  ids: Map<(Author, Size), Id> = Map(),
}

pub fn Inventory.new() -> Inventory { Inventory {} }

pub fn Inventory.add(edit self, operation: Operation) {
  author = operation.id.author
  @summary.serials.get_or_insert(author, RunSet.new()).add(operation.serial)
  @ids[(author, operation.serial)] = operation.id
}

// Returns the serial number after the last one that's held from this author.
pub fn Inventory.next_serial(self, author: Author) -> Size {
  if @summary.serials.get(author) is some(serials) and serials.runs.last() is some(run) {
    run.end
  } else {
    0
  }
}

// Returns up to `limit` of the operations that are held here and that a peer lacks.
pub fn Inventory.missing_from(self, peer: Summary, limit: Size) -> List<Id> {
  var missing = List<Id>()
  nothing = RunSet.new()
  for author, ours in @summary.serials {
    theirs = peer.serials.get(author) else nothing
    for serial in ours.missing_from(theirs, limit - missing.size) {
      missing.push(@ids[(author, serial)])
    }
  }

  missing
}
