// Which resolves name each edit. One may name thousands, and each edit may be named by thousands,
// so the resolves are numbered and each edit has a set of bits.
import bitset { BitSet }
import ../identity { Id }
import ../operation { Operation }
import ../replica { Replica }
import ./landmarks { Landmarks, landmarks }
import ./map_cursor { MapCursor }

pub type ResolveIndex { by_edit: Map<Id, BitSet> }

pub fn ResolveIndex.of(found: Landmarks) -> ResolveIndex {
  claim is_index_of(result.by_edit, found.resolves)

  // The edits go in first, in the order that a resolve names them, for the cursor's sake.
  var by_edit = Map.of(found.starts, start => (start.id, BitSet.new()))
  for number, resolve in found.resolves {
    invariant is_index_of(by_edit, found.resolves[..number])

    :resolve(edits) = resolve.change else panic("these are all resolves")
    add_resolve(edit by_edit, number, edits.value)
  }

  ResolveIndex { by_edit }
}

fn add_resolve(edit by_edit: Map<Id, BitSet>, number: Size, edits: [Id]) {
  claim has_added(old by_edit, by_edit, number, edits)

  var cursor = MapCursor.new()
  for count, id in edits {
    invariant has_added(old by_edit, by_edit, number, edits[..count])

    // A resolve can arrive before an edit that it names.
    position = cursor.position_in(by_edit, id) else by_edit.position_or_insert(id, BitSet.new())
    by_edit.value_at(position).add(number)
  }
}

// Returns the numbers of the resolves that name this edit.
pub fn ResolveIndex.naming(self, start: Id) -> BitSet { @by_edit.get(start) else BitSet.new() }

pub spec fn names_edit(operation: Operation, start: Id) -> Bool {
  operation.change is :resolve(edits) and edits.has(start)
}

pub spec fn are_resolved(replica: Replica, a: Operation, b: Operation) -> Bool {
  any _, resolve in replica.held { names_edit(resolve, a.id) and names_edit(resolve, b.id) }
}

// Two edits share a number exactly if the copy holds a resolve that names both.
pub proof fn resolved_is_exact(replica: Replica, a: Operation, b: Operation) {
  claim if landmarks(replica) returns found and ResolveIndex.of(found) returns index {
    are_resolved(replica, a, b) == any number: Int {
      is_under(index.by_edit, a.id, number) and is_under(index.by_edit, b.id, number)
    }
  }
}

spec fn is_under(by_edit: Map<Id, BitSet>, start: Id, number: Int) -> Bool {
  by_edit.get(start) is some(numbers) and numbers.has(number)
}

spec fn is_index_of(by_edit: Map<Id, BitSet>, resolves: [Operation]) -> Bool {
  every start: Id {
    every number: Int {
      is_under(by_edit, start, number)
        == (0 <= number < resolves.size and names_edit(resolves[number], start))
    }
  }
}

spec fn has_added(
  before: Map<Id, BitSet>,
  after: Map<Id, BitSet>,
  added: Int,
  edits: [Id],
) -> Bool {
  every start: Id {
    every number: Int {
      is_under(after, start, number)
        == (is_under(before, start, number) or (number == added and edits.has(start)))
    }
  }
}
