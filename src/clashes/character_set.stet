// A set of characters that stays small, and is quick to compare, even if it's a whole chapter.
import ../identity { Id, Origin }
import ../runs { Run }

// Characters from one laptop that have consecutive clocks. However long a passage is, it has at
// most a few of these for each edit that was made in it.
pub data Streak { origin: Origin, clocks: Run }

pub type CharacterSet { pub readonly streaks: List<Streak> }
  claim every j in 0..@streaks.size {
    every i in 0..j { @streaks[i].start() <= @streaks[j].start() }
  }

pub fn CharacterSet.of(characters: [Id]) -> CharacterSet {
  claim every id: Id { result.includes(id) == characters.has(id) }

  var streaks = List<Streak>()
  for character in characters {
    Id { clock, origin } = character
    if streaks.last() is some(last) and last.origin == origin and last.clocks.end == clock {
      streaks[streaks.size - 1].clocks = Run { start: last.clocks.start, end: clock + 1 }
    } else {
      streaks.push(Streak { origin, clocks: Run { start: clock, end: clock + 1 } })
    }
  }

  streaks.sort_by(streak => streak.start())
  CharacterSet { streaks }
}

pub spec fn CharacterSet.includes(self, id: Id) -> Bool {
  any streak in @streaks { streak.has(id) }
}

// None is an end of the manuscript, which is in no set.
pub fn CharacterSet.has_either(self, one: Id?, other: Id?) -> Bool {
  @streaks.any(streak => streak.has(one) or streak.has(other))
}

pub fn CharacterSet.has_any(self, other: CharacterSet) -> Bool {
  claim result == any a in @streaks {
    any b in other.streaks { a.meets(b) }
  }

  (ours, theirs) = (@streaks[..], other.streaks[..])
  var i: Size = 0, j: Size = 0
  while i < ours.size and j < theirs.size {
    // A streak that has been passed meets none on the other side.
    invariant every k, a in ours {
      every l, b in theirs { (k >= i and l >= j) or not a.meets(b) }
    }

    if ours[i].meets(theirs[j]) { return true }
    if ours[i].start() < theirs[j].start() { i += 1 } else { j += 1 }
  }

  false
}

pub proof fn has_any_is_exact(a: CharacterSet, b: CharacterSet) {
  claim a.has_any(b) == any id: Id { a.includes(id) and b.includes(id) }

  prove every ours in a.streaks {
    every theirs in b.streaks {
      id = Id { origin: ours.origin, clock: max(ours.clocks.start, theirs.clocks.start) }
      if ours.meets(theirs) { a.includes(id) and b.includes(id) }
    }
  }
}

fn Streak.start(self) -> (Origin, Size) { (@origin, @clocks.start) }

fn Streak.has(self, character: Id?) -> Bool {
  character is some(id) and id.origin == @origin and @clocks.start <= id.clock < @clocks.end
}

fn Streak.meets(self, other: Streak) -> Bool {
  @origin == other.origin and @clocks.start < other.clocks.end and other.clocks.start < @clocks.end
}
