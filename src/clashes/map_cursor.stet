// Looks up identities that mostly come in a map's own order, so that most need no hashing.
import ../identity { Id }

pub type MapCursor { next: Size = 0 }

pub fn MapCursor.new() -> MapCursor { MapCursor {} }

// Tries the entry after the one that it last found, before it searches the map.
pub fn MapCursor.position_in<V: Any>(edit self, map: Map<Id, V>, id: Id) -> Size? {
  claim result == map.position(id)

  is_next = @next < map.size and map.key_at(@next) == id
  position = if is_next { @next } else { try map.position(id) }
  @next = position + 1
  position
}
