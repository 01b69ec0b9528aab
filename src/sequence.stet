// The characters of one copy of the manuscript, in reading order.
//
// The order is that of a replicated growable array (RGA): a character goes right after its anchor,
// except that it lets those that outrank it stay in front. A deleted character keeps its place,
// since a coauthor may still use it as an anchor.
import ./identity { Id }

// The anchor is the character that this one was typed after, or none at the start of the text.
// Only the first character of a replacement is marked as one.
pub data Character { id: Id, anchor: Id?, symbol: Char, is_replacement: Bool = false }
  where id.can_refer_to(anchor)

// At one anchor, a replacement goes before a plain insertion, and otherwise the newer goes first.
//
// Between anchors, the newer anchor wins. So all that's typed on after a character outranks it and
// stays with it, and can't slip past a later insertion at an older anchor. The characters' own
// clocks wouldn't do for that, since a replacement may be older than what it goes before.
pub fn Character.outranks(self, other: Character) -> Bool {
  if @anchor != other.anchor {
    theirs = other.anchor else return true
    return @anchor is some(ours) and ours.is_newer_than(theirs)
  }

  if @is_replacement != other.is_replacement {
    @is_replacement
  } else {
    @id.is_newer_than(other.id)
  }
}

type Cell { character: Character, next: Size?, is_deleted: Bool = false }

// A linked list, so that placing a character doesn't move the rest of the manuscript.
pub type Sequence {
  cells: List<Cell> = [],
  slots: Map<Id, Size> = Map(),
  first: Size? = none,
  // Every character in reading order, including the deleted ones.
  pub readonly order: ProofOnly<List<Character>> = proof_only([]),
}
  claim is_arranged(@order)
  // The links agree with the order.
  claim @first == slot_at(@slots, @order, 0)
  claim every i, character in @order {
    @slots.get(character.id) is some(slot)
      and slot < @cells.size
      and @cells[slot].character == character
      and @cells[slot].next == slot_at(@slots, @order, i + 1)
  }
  claim every id, _ in @slots { includes(@order, id) }

spec fn slot_at(slots: Map<Id, Size>, order: [Character], i: Int) -> Size? {
  if 0 <= i < order.size { slots.get(order[i].id) } else { none }
}

pub spec fn includes(order: [Character], id: Id) -> Bool {
  any character in order { character.id == id }
}

// No identity is there twice, each character comes after its anchor, and only characters that
// outrank it are between the two.
pub spec fn is_arranged(order: [Character]) -> Bool {
  (every j in 0..order.size {
    every i in 0..j { order[i].id != order[j].id }
  })
    and every j in 0..order.size {
      any start in 0..=j { is_placed_from(order, start, j) }
    }
}

// The anchor of the character at `j` is just before `start`, and all from there to `j` outrank it.
spec fn is_placed_from(order: [Character], start: Int, j: Int) -> Bool {
  0 <= start <= j < order.size
    and order[j].anchor == (if start == 0 { none } else { some(order[start - 1].id) })
    and every i in start..j { order[i].outranks(order[j]) }
}

pub fn Sequence.new() -> Sequence {
  claim result.order.size == 0

  Sequence {}
}

// Returns whether the character has a place here, even if it's deleted.
pub fn Sequence.has(self, id: Id) -> Bool {
  claim result == includes(@order, id)

  @slots.has(id)
}

pub fn Sequence.is_deleted(self, id: Id) -> Bool {
  @slots.get(id) is some(slot) and @cells.get(slot) is some(cell) and cell.is_deleted
}

pub fn Sequence.insert(edit self, character: Character) {
  proved require not @has(character.id)
  proved require if character.anchor is some(anchor) { @has(anchor) }

  // The other characters keep their order.
  claim any at in 0..=(old @order).size {
    @order == (old @order)[..at] + [character] + (old @order)[at..]
  }

  claim every id: Id { @is_deleted(id) == (old self).is_deleted(id) }

  var previous: Size? = if character.anchor is some(anchor) { @slots[anchor] } else { none }
  var next = if previous is some(slot) { @cells[slot].next } else { @first }
  spec start = (@order.find_where(each => each.id == character.anchor) else -1) + 1
  spec var at = start
  while next is some(slot) and @cells[slot].character.outranks(character) {
    invariant start <= at <= @order.size
    invariant previous == slot_at(@slots, @order, at - 1) and next == slot_at(@slots, @order, at)
    invariant every i in start..at { @order[i].outranks(character) }

    previous = slot
    next = @cells[slot].next
    spec at += 1
  }

  proof stays_arranged(@order, character, start, at)
  new_slot = @cells.size
  @cells.push(Cell { character, next })
  @slots[character.id] = new_slot
  if previous is some(slot) { @cells[slot].next = new_slot } else { @first = new_slot }
  @order = proof_only(@order[..at] + [character] + @order[at..])
}

pub proof fn stays_arranged(order: [Character], character: Character, start: Int, at: Int) {
  require is_arranged(order), not includes(order, character.id), 0 <= start <= at <= order.size
  require character.anchor == (if start == 0 { none } else { some(order[start - 1].id) })
  require every i in start..at { order[i].outranks(character) }
  require at == order.size or character.outranks(order[at])
  claim is_arranged(order[..at] + [character] + order[at..])

  after = order[..at] + [character] + order[at..]
  prove every j in 0..order.size {
    every from in 0..=j {
      if is_placed_from(order, from, j) {
        is_placed_from(
          after,
          if from <= at { from } else { from + 1 },
          if j < at { j } else { j + 1 },
        )
      }
    }
  }
}

pub fn Sequence.delete(edit self, target: Id) {
  proved require @has(target)
  claim @order == old @order
  claim every id: Id {
    @is_deleted(id) == (id == target or (old self).is_deleted(id))
  }

  @cells[@slots[target]].is_deleted = true
}

pub spec fn Sequence.shown(self) -> [Character] {
  @order.filter(character => not @is_deleted(character.id))
}

// Returns the characters that a reader sees.
pub fn Sequence.visible(self) -> List<Character> {
  claim result == @shown()

  var visible = List<Character>(), next = @first
  spec var at = 0
  while next is some(slot) {
    invariant 0 <= at <= @order.size and next == slot_at(@slots, @order, at)
    invariant visible == @order[..at].filter(character => not @is_deleted(character.id))

    cell = @cells[slot]
    if not cell.is_deleted { visible.push(cell.character) }
    next = cell.next
    spec at += 1
  }

  visible
}

// Where each character stands. An index counts the characters before it, hidden ones included.
pub type Layout {
  pub readonly sequence: read Sequence,
  indexes: List<Size>,  // By slot.
  // How many characters are shown before each index, and then how many are shown in all.
  pub readonly shown_before: List<Size>,
}
  claim has_laid_out(@sequence, @sequence.order.size, @indexes)
  claim @shown_before.size == @sequence.order.size + 1 and counts_shown(@sequence, @shown_before)

spec fn has_laid_out(sequence: Sequence, count: Int, indexes: [Size]) -> Bool {
  every i, character in sequence.order {
    i >= count
      or (sequence.slots.get(character.id) is some(slot)
        and slot < indexes.size
        and indexes[slot] == i)
  }
}

spec fn counts_shown(sequence: Sequence, counts: [Size]) -> Bool {
  every i, count in counts { count == sequence.count_shown_before(i) }
}

pub spec fn Sequence.count_shown_before(self, index: Int) -> Int {
  if not 0 < index <= @order.size { return 0 }
  @count_shown_before(index - 1) + if @is_deleted(@order[index - 1].id) { 0 } else { 1 }
}

pub fn Sequence.layout(self) -> Layout {
  claim identical(result.sequence, self)

  var indexes = List<Size>.filled(@cells.size, 0), shown_before = List<Size>()
  var shown: Size = 0, next = @first
  while next is some(slot) {
    invariant shown_before.size <= @order.size
      and next == slot_at(@slots, @order, shown_before.size)
    invariant indexes.size == @cells.size and has_laid_out(self, shown_before.size, indexes)
    invariant counts_shown(self, shown_before) and shown == @count_shown_before(shown_before.size)

    cell = @cells[slot]
    indexes[slot] = shown_before.size
    shown_before.push(shown)
    if not cell.is_deleted { shown += 1 }
    next = cell.next
  }

  shown_before.push(shown)
  Layout { sequence: self, indexes, shown_before }
}

// Returns none if the character hasn't appeared.
pub fn Layout.index_of(self, id: Id) -> Size? {
  claim if result is some(index) {
    index < @sequence.order.size and @sequence.order[index].id == id
  } else {
    not @sequence.has(id)
  }

  @indexes[try @sequence.slots.get(id)]
}

pub spec fn code_points(characters: [Character]) -> [Int] {
  characters.map(character => Int(u32(character.symbol)))
}

pub spec fn encoded(characters: [Character]) -> [u8] {
  characters.flat_map(character => utf8_of(Int(u32(character.symbol))))
}

pub proof fn decodes_back(characters: [Character]) {
  claim is_utf8(encoded(characters)) and utf8_chars(encoded(characters)) == code_points(characters)

  if characters.last() is some(last) {
    earlier = characters[..characters.size - 1]
    decodes_back(earlier)
    utf8_push(encoded(earlier), Int(u32(last.symbol)))
  }
}

pub fn text_of(characters: [Character]) -> Text {
  claim result.bytes == encoded(characters)
  claim utf8_chars(result) == code_points(characters)

  proof decodes_back(characters)
  var text = ""
  for character in characters { text.push_char(character.symbol) }

  text
}
