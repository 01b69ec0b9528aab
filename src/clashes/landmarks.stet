// Picks out the few operations that clashes depend on, in one pass over all that a copy holds.
import ../identity { Id, Origin }
import ../operation { Operation }
import ../replica { Replica }

// The operations that start edits, and those that resolve clashes. Each list is by author, and then
// oldest first, whatever order they arrived in.
pub data Landmarks { starts: List<Operation>, resolves: List<Operation> }

pub fn landmarks(replica: Replica) -> Landmarks {
  claim lists_just(result.starts, replica.held, each => is_start(each))
  claim lists_just(result.resolves, replica.held, each => each.change is :resolve(_))

  var starts = List<Operation>(), resolves = List<Operation>()
  for _, operation in replica.held {
    invariant has_gathered(starts, replica.held, each => is_start(each) and not _rest.has(each.id))
    invariant has_gathered(
      resolves,
      replica.held,
      each => each.change is :resolve(_) and not _rest.has(each.id),
    )

    if is_start(operation) { starts.push(operation) }
    if operation.change is :resolve(_) { resolves.push(operation) }
  }

  starts.sort_by(operation => listing_key(operation))
  resolves.sort_by(operation => listing_key(operation))
  Landmarks { starts, resolves }
}

// A resolve that's the whole of its edit changes no prose, so no other resolve names it. Leaving it
// out keeps the starts in step with the edits that resolves do name, which ResolveIndex is quick
// for.
fn is_start(operation: Operation) -> Bool {
  operation.starts_edit() and operation.change is not :resolve(_)
}

fn listing_key(operation: Operation) -> (Origin, Size) { (operation.id.origin, operation.id.clock) }

// The list has each held operation that's wanted once, and no others.
spec fn has_gathered(
  list: [Operation],
  held: Map<Id, Operation>,
  is_wanted: fn(Operation) -> Bool,
) -> Bool {
  (every each in list { held.get(each.id) == each and is_wanted(each) })
    and (every _, each in held { not is_wanted(each) or list.has(each) })
    and list.all_distinct(each => each.id)
}

spec fn lists_just(
  list: [Operation],
  held: Map<Id, Operation>,
  is_wanted: fn(Operation) -> Bool,
) -> Bool {
  has_gathered(list, held, is_wanted)
    and list.strictly_sorted((a, b) => listing_key(a) < listing_key(b))
}

pub proof fn same_operations_same_landmarks(a: Replica, b: Replica) {
  require a.held == b.held
  claim if landmarks(a) returns ours and landmarks(b) returns theirs { ours == theirs }

  if landmarks(a) returns ours and landmarks(b) returns theirs {
    same_members_sorted(ours.starts, theirs.starts, (x, y) => listing_key(x) < listing_key(y))
    same_members_sorted(ours.resolves, theirs.resolves, (x, y) => listing_key(x) < listing_key(y))
  }
}
