// Joins the edits that collide into groups, each of which is one clash.
import graph { UnionFind }
import ../identity { Id }
import ./collisions { collide }
import ./footprints { Footprint }
import ./touched { Extent }

pub data Group { extent: Extent, edits: List<Id> = [] }

// The edits are by origin, and then oldest first, and keep that order in their groups. The groups
// go by their first characters.
pub fn colliding_groups(edits: [Footprint]) -> List<Group> {
  claim every group in result { group.edits.size >= 2 }

  var groups = Map<Size, Group>()
  for at, label in join_colliding(edits) {
    extent = edits[at].extent
    edit group = groups.get_or_insert(label, Group { extent })
    group.extent.first = min(group.extent.first, extent.first)
    group.extent.last = max(group.extent.last, extent.last)
    group.edits.push(edits[at].id)
  }

  // The sort is stable, so a tie goes by their first edits.
  found = groups.values().filter(group => group.edits.size > 1)
  found.sorted_by(group => group.extent.first)
}

// Returns a label for each edit, which it shares with those that it's joined to by collisions.
//
// An edit is only tried against older ones, and not against those that its author was up to date
// with. So authors who keep in touch cost next to nothing, even if they all type at the end.
fn join_colliding(edits: [Footprint]) -> List<Size> {
  var sets = UnionFind.new()
  by_origin = edits.chunks_by(each => each.id.origin)
  for at, newer in edits {
    var offset = 0
    for theirs in by_origin {
      seen = newer.heading.first_unseen(theirs[0].id.origin)
      from = theirs.partition_point(each => each.serials.end <= seen)
      to = theirs.partition_point(each => newer.id.is_newer_than(each.id))
      for i in from..to {
        if collide(newer, theirs[i]) { _ = sets.union(at, offset + i) }
      }

      offset += theirs.size
    }
  }

  sets.labels(edits.size)
}
