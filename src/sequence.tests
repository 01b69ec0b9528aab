import ./identity { Origin }

const ann = Origin { author: 0 }
const bo = Origin { author: 1 }

// Types `text` after `anchor`, with clocks that count up from `clock`.
fn Sequence.type_after(edit self, anchor: Id?, clock: Size, origin: Origin, text: Str) {
  var previous = anchor
  for offset, symbol in text.char_list() {
    id = Id { clock: clock + offset, origin }
    @insert(Character { id, anchor: previous, symbol })
    previous = id
  }
}

test "a later insertion goes right after its anchor" {
  var sequence = Sequence.new()
  sequence.type_after(none, 1, ann, "ct")
  sequence.type_after(Id { clock: 1, origin: ann }, 3, ann, "a")
  sequence.type_after(none, 4, ann, "a ")
  expect text_of(sequence.visible()) == "a cat"
}

test "words typed at the same spot stay whole, whichever is placed first" {
  var sequence = Sequence.new()
  sequence.type_after(none, 1, ann, "[]")
  for origin in each([ann, bo], [bo, ann]) {
    word = if origin == ann { "red" } else { "blue" }
    sequence.type_after(Id { clock: 1, origin: ann }, 3, origin, word)
  }

  expect text_of(sequence.visible()) == "[bluered]"
}

test "a deleted character is hidden, and still serves as an anchor" {
  var sequence = Sequence.new()
  sequence.type_after(none, 1, ann, "abc")
  sequence.delete(Id { clock: 2, origin: ann })
  expect text_of(sequence.visible()) == "ac"
  sequence.type_after(Id { clock: 2, origin: ann }, 4, bo, "é")
  expect text_of(sequence.visible()) == "aéc"
}

test "a layout counts a hidden character in the indexes, and not among those that are shown" {
  var sequence = Sequence.new()
  sequence.type_after(none, 1, ann, "ac")
  sequence.type_after(Id { clock: 1, origin: ann }, 3, ann, "b")
  sequence.delete(Id { clock: 3, origin: ann })
  layout = sequence.layout()
  expect [1, 3, 2, 4].map(clock => layout.index_of(Id { clock, origin: ann })) == [0, 1, 2, none]
  expect layout.shown_before == [0, 1, 1, 2]
}
