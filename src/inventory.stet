// How a laptop tells others what it holds, and works out what they lack.
//
// Clocks have gaps, so this goes by serial numbers, which don't. However long the history is, a
// laptop that has missed nothing describes it with one run for each origin.
import ./identity { Id, Origin }
import ./operation { Operation, Serials }
import ./runs { Run, RunSet, same_numbers_same_runs, stay_together }

// The serial numbers of some operations, such as those that a laptop holds.
pub data Summary { serials: Map<Origin, RunSet> = Map() }

pub spec fn Summary.includes(self, origin: Origin, serial: Size) -> Bool {
  @serials.get(origin) is some(serials) and serials.includes(serial)
}

pub fn Summary.add(edit self, operation: Operation) {
  claim every origin: Origin {
    every serial: Size {
      @includes(origin, serial)
        == ((origin == operation.id.origin and serial == operation.serial)
          or (old self).includes(origin, serial))
    }
  }

  @serials.get_or_insert(operation.id.origin, RunSet.new()).add(operation.serial)
}

pub fn Summary.includes_all(self, origin: Origin, run: Run) -> Bool {
  @serials.get(origin) is some(serials) and run.is_within(serials.runs)
}

pub fn Summary.runs_by_origin(self) -> List<Serials> {
  claim result.strictly_sorted((a, b) => a.origin < b.origin)
  claim every each in result {
    @serials.get(each.origin) is some(serials) and each.runs == serials.runs
  }

  claim every origin, _ in @serials {
    any each in result { each.origin == origin }
  }

  @serials.keys().sorted().map(origin => Serials { origin, runs: @serials[origin].runs })
}

pub type Inventory {
  pub readonly summary: Summary = Summary {},
  pub readonly ids: Map<(Origin, Size), Id> = Map(),
  pub readonly edit_starts: Set<(Origin, Size)> = Set(),
}
  // The summary has just the serial numbers that have been added, and no origin that has none.
  claim every origin: Origin {
    every serial: Size {
      @summary.includes(origin, serial) == @ids.has((origin, serial))
    }
  }
  claim every _, serials in @summary.serials { serials.runs.size > 0 }

pub fn Inventory.new() -> Inventory {
  claim result.ids.size == 0 and result.edit_starts.size == 0

  Inventory {}
}

pub fn Inventory.add(edit self, operation: Operation) {
  spec added = (operation.id.origin, operation.serial)
  claim @ids.get(added) == operation.id
  claim every other: (Origin, Size) { other == added or @ids.get(other) == (old @ids).get(other) }

  origin = operation.id.origin
  @summary.add(operation)
  @ids[(origin, operation.serial)] = operation.id
  if operation.starts_edit() { @edit_starts.add((origin, operation.serial)) }
}

// Returns the serial number after the last one that's held from this origin.
pub fn Inventory.next_serial(self, origin: Origin) -> Size {
  claim every serial: Size {
    if @ids.has((origin, serial)) { serial < result }
  }

  claim result == 0 or @ids.has((origin, result - 1))

  if @summary.serials.get(origin) is some(serials) and serials.runs.last() is some(run) {
    run.end
  } else {
    0
  }
}

// Returns the operations that are held here and that a peer lacks, as far as the end of the edit
// that brings them to `limit` or more.
pub fn Inventory.missing_from(self, peer: Summary, limit: Size) -> List<Id> {
  claim every i in limit..result.size { @is_inside_edit(result[i]) }
  claim every id in result { is_lacking(@ids, peer, id) }
  claim result.size >= limit
    or every key, id in @ids { peer.includes(key.0, key.1) or result.has(id) }
  claim if @lists_nothing_twice() { @keeps_edits_together(peer, result) }

  var missing = List<Id>()
  nothing = RunSet.new()
  for origin, ours in @summary.serials {
    invariant every i in limit..missing.size { @is_inside_edit(missing[i]) }
    invariant every id in missing { is_lacking(@ids, peer, id) }
    invariant if @lists_nothing_twice() { @keeps_edits_together(peer, missing) }
    invariant missing.size >= limit or every key, id in @ids {
      _rest.has(key.0) or peer.includes(key.0, key.1) or missing.has(id)
    }

    theirs = peer.serials.get(origin) else nothing
    room = max(limit - missing.size, 0)  // The last edit may have gone past the limit.
    serials = ours.missing_from(theirs, room, serial => @edit_starts.has((origin, serial)))
    spec earlier = missing
    for at, serial in serials {
      invariant missing.size == earlier.size + at
      invariant earlier.is_prefix_of(missing)
      invariant every i in earlier.size..missing.size {
        @ids.get((origin, serials[i - earlier.size])) == missing[i]
      }

      invariant every id in earlier { missing.has(id) }
      invariant every each in serials[..at] {
        @ids.get((origin, each)) is some(id) and missing.has(id)
      }

      missing.push(@ids[(origin, serial)])
    }

    prove missing.size >= limit or every key, id in @ids {
      key.0 != origin or peer.includes(key.0, key.1) or missing.has(id)
    } by {
      prove every key, _ in @ids { @summary.includes(key.0, key.1) }
    }
  }

  missing
}

pub spec fn Inventory.lists_nothing_twice(self) -> Bool {
  every key, id in @ids {
    every other_key, other_id in @ids { key == other_key or id != other_id }
  }
}

// Wherever the peer lacks two consecutive operations of an edit, the list has them side by side or
// not at all.
pub spec fn Inventory.keeps_edits_together(self, peer: Summary, list: [Id]) -> Bool {
  every key, id in @ids {
    every next_key, next_id in @ids {
      if next_key.0 == key.0
          and next_key.1 == key.1 + 1
          and not @edit_starts.has(next_key)
          and not peer.includes(key.0, key.1)
          and not peer.includes(next_key.0, next_key.1) {
        stay_together(list, id, next_id)
      }
    }
  }
}

spec fn Inventory.is_inside_edit(self, id: Id) -> Bool {
  any key, each in @ids { each == id and not @edit_starts.has(key) }
}

spec fn is_lacking(ids: Map<(Origin, Size), Id>, peer: Summary, id: Id) -> Bool {
  any key, each in ids { each == id and not peer.includes(key.0, key.1) }
}

// Two summaries are equal exactly if they stand for the same serial numbers.
pub proof fn summaries_compare_serials(a: Inventory, b: Inventory) {
  claim (a.summary == b.summary) == every key: (Origin, Size) { a.ids.has(key) == b.ids.has(key) }

  if every key: (Origin, Size) { a.ids.has(key) == b.ids.has(key) } {
    prove every origin: Origin {
      a.summary.serials.get(origin) == b.summary.serials.get(origin)
    } by {
      same_serials_of(a, b, origin)
    }
  }
}

proof fn same_serials_of(a: Inventory, b: Inventory, origin: Origin) {
  require every key: (Origin, Size) { a.ids.has(key) == b.ids.has(key) }
  claim a.summary.serials.get(origin) == b.summary.serials.get(origin)

  if a.summary.serials.get(origin) is some(ours) {
    prove a.summary.includes(origin, ours.runs[0].start)
    if b.summary.serials.get(origin) is some(theirs) { same_numbers_same_runs(ours, theirs) }
  } else if b.summary.serials.get(origin) is some(theirs) {
    prove b.summary.includes(origin, theirs.runs[0].start)
  }
}
