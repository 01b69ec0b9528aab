// How a laptop tells others what it holds, and works out what they lack.
//
// Clocks have gaps, so this goes by serial numbers, which don't. However long the history is, a
// laptop that has missed nothing describes it with one run for each author.
import ./identity { Author, Id }
import ./operation { Operation }
import ./runs { Run, RunSet, same_numbers_same_runs, stay_together }

// The serial numbers of some operations, such as those that a laptop holds.
pub data Summary { serials: Map<Author, RunSet> = Map() }

pub spec fn Summary.includes(self, author: Author, serial: Size) -> Bool {
  @serials.get(author) is some(serials) and serials.includes(serial)
}

pub fn Summary.add(edit self, operation: Operation) {
  claim every author: Author {
    every serial: Size {
      @includes(author, serial)
        == ((author == operation.id.author and serial == operation.serial)
          or (old self).includes(author, serial))
    }
  }

  @serials.get_or_insert(operation.id.author, RunSet.new()).add(operation.serial)
}

pub fn Summary.includes_all(self, author: Author, run: Run) -> Bool {
  @serials.get(author) is some(serials) and run.is_within(serials.runs)
}

pub fn Summary.runs_by_author(self) -> List<List<Run>> {
  claim every author, serials in @serials {
    author < result.size and result[author] == serials.runs
  }

  claim every author, runs in result { @serials.has(author) or runs.is_empty() }

  last = @serials.keys().max() else return []
  List.filled_by(last + 1, author => if @serials.get(author) is some(serials) {
    copy serials.runs
  } else {
    List<Run>()
  })
}

pub type Inventory {
  pub readonly summary: Summary = Summary {},
  pub readonly ids: Map<(Author, Size), Id> = Map(),
  pub readonly edit_starts: Set<(Author, Size)> = Set(),
}
  // The summary has just the serial numbers that have been added, and no author who has none.
  claim every author: Author {
    every serial: Size {
      @summary.includes(author, serial) == @ids.has((author, serial))
    }
  }
  claim every _, serials in @summary.serials { serials.runs.size > 0 }

pub fn Inventory.new() -> Inventory {
  claim result.ids.size == 0 and result.edit_starts.size == 0

  Inventory {}
}

pub fn Inventory.add(edit self, operation: Operation) {
  spec added = (operation.id.author, operation.serial)
  claim @ids.get(added) == operation.id
  claim every other: (Author, Size) { other == added or @ids.get(other) == (old @ids).get(other) }

  author = operation.id.author
  @summary.add(operation)
  @ids[(author, operation.serial)] = operation.id
  if operation.starts_edit() { @edit_starts.add((author, operation.serial)) }
}

// Returns the serial number after the last one that's held from this author.
pub fn Inventory.next_serial(self, author: Author) -> Size {
  claim every serial: Size {
    if @ids.has((author, serial)) { serial < result }
  }

  claim result == 0 or @ids.has((author, result - 1))

  if @summary.serials.get(author) is some(serials) and serials.runs.last() is some(run) {
    run.end
  } else {
    0
  }
}

// Returns the operations that are held here and that a peer lacks, as far as the end of the edit
// that brings them to `limit` or more.
pub fn Inventory.missing_from(self, peer: Summary, limit: Size) -> List<Id> {
  claim every i in limit..result.size { @is_inside_edit(result[i]) }
  claim every id in result { is_lacking(@ids, peer, id) }
  claim result.size >= limit
    or every key, id in @ids { peer.includes(key.0, key.1) or result.has(id) }
  claim if @lists_nothing_twice() { @keeps_edits_together(peer, result) }

  var missing = List<Id>()
  nothing = RunSet.new()
  for author, ours in @summary.serials {
    invariant every i in limit..missing.size { @is_inside_edit(missing[i]) }
    invariant every id in missing { is_lacking(@ids, peer, id) }
    invariant if @lists_nothing_twice() { @keeps_edits_together(peer, missing) }
    invariant missing.size >= limit or every key, id in @ids {
      _rest.has(key.0) or peer.includes(key.0, key.1) or missing.has(id)
    }

    theirs = peer.serials.get(author) else nothing
    room = max(limit - missing.size, 0)  // The last edit may have gone past the limit.
    serials = ours.missing_from(theirs, room, serial => @edit_starts.has((author, serial)))
    spec earlier = missing
    for at, serial in serials {
      invariant missing.size == earlier.size + at
      invariant earlier.is_prefix_of(missing)
      invariant every i in earlier.size..missing.size {
        @ids.get((author, serials[i - earlier.size])) == missing[i]
      }

      invariant every id in earlier { missing.has(id) }
      invariant every each in serials[..at] {
        @ids.get((author, each)) is some(id) and missing.has(id)
      }

      missing.push(@ids[(author, serial)])
    }

    prove missing.size >= limit or every key, id in @ids {
      key.0 != author or peer.includes(key.0, key.1) or missing.has(id)
    } by {
      prove every key, _ in @ids { @summary.includes(key.0, key.1) }
    }
  }

  missing
}

pub spec fn Inventory.lists_nothing_twice(self) -> Bool {
  every key, id in @ids {
    every other_key, other_id in @ids { key == other_key or id != other_id }
  }
}

// Wherever the peer lacks two neighbors in an edit, the list has them side by side or not at all.
pub spec fn Inventory.keeps_edits_together(self, peer: Summary, list: [Id]) -> Bool {
  every key, id in @ids {
    every next_key, next_id in @ids {
      if next_key.0 == key.0
          and next_key.1 == key.1 + 1
          and not @edit_starts.has(next_key)
          and not peer.includes(key.0, key.1)
          and not peer.includes(next_key.0, next_key.1) {
        stay_together(list, id, next_id)
      }
    }
  }
}

spec fn Inventory.is_inside_edit(self, id: Id) -> Bool {
  any key, each in @ids { each == id and not @edit_starts.has(key) }
}

spec fn is_lacking(ids: Map<(Author, Size), Id>, peer: Summary, id: Id) -> Bool {
  any key, each in ids { each == id and not peer.includes(key.0, key.1) }
}

// Two summaries are equal exactly if they stand for the same serial numbers.
pub proof fn summaries_compare_serials(a: Inventory, b: Inventory) {
  claim (a.summary == b.summary) == every key: (Author, Size) { a.ids.has(key) == b.ids.has(key) }

  if every key: (Author, Size) { a.ids.has(key) == b.ids.has(key) } {
    prove every author: Author {
      a.summary.serials.get(author) == b.summary.serials.get(author)
    } by {
      same_serials_of(a, b, author)
    }
  }
}

proof fn same_serials_of(a: Inventory, b: Inventory, author: Author) {
  require every key: (Author, Size) { a.ids.has(key) == b.ids.has(key) }
  claim a.summary.serials.get(author) == b.summary.serials.get(author)

  if a.summary.serials.get(author) is some(ours) {
    prove a.summary.includes(author, ours.runs[0].start)
    if b.summary.serials.get(author) is some(theirs) { same_numbers_same_runs(ours, theirs) }
  } else if b.summary.serials.get(author) is some(theirs) {
    prove b.summary.includes(author, theirs.runs[0].start)
  }
}
