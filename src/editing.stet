// Turns what an author does to the text that they see into operations.
part proofs/editing

import ./identity { Id, Origin }
import ./operation { Change, Heading, Operation }
import ./replica { Replica, applied_is_exact, character_of }
import ./runs { Run }
import ./sequence { Character, code_points, decodes_back, encoded, text_of }

// A part of the text, which may be empty. A phrase stands for its first occurrence.
pub type Place = span(Span) | phrase(Text) | before(Text) | after(Text) | end

// Positions count the characters that the author sees, from 0. `to` is the first that's left out.
pub data Span { from: Size, to: Size } where from <= to

// Replaces whatever is at the place with the text. A resolve also names the edits of its clash.
// `edit` is a keyword, so a variable that holds one of these is called `request`.
pub data Edit { place: Place, text: Text = "", resolves: List<Id>? = none }

pub type NoSuchPlace = no_phrase(Text) | past_the_end(size: Size)

pub spec data Passage { from: Int, to: Int }

// Returns the part of the prose that a place stands for, as a plain editor would find it.
pub spec fn passage_at(prose: [Int], place: Place) -> Passage? {
  claim if result is some(passage) { 0 <= passage.from <= passage.to <= prose.size }

  match place {
    :span(span) => if span.to <= prose.size {
      Passage { from: span.from, to: span.to }
    } else {
      none
    }
    :phrase(phrase) => first_occurrence(prose, utf8_chars(phrase))
    :before(phrase) => {
      found = try first_occurrence(prose, utf8_chars(phrase))
      Passage { from: found.from, to: found.from }
    }
    :after(phrase) => {
      found = try first_occurrence(prose, utf8_chars(phrase))
      Passage { from: found.to, to: found.to }
    }
    :end => Passage { from: prose.size, to: prose.size }
  }
}

spec fn first_occurrence(prose: [Int], phrase: [Int]) -> Passage? {
  from = try range_list(0, prose.size + 1).find_where(at => occurs_at(prose, phrase, at))
  Passage { from, to: from + phrase.size }
}

spec fn occurs_at(prose: [Int], phrase: [Int], at: Int) -> Bool {
  0 <= at and at + phrase.size <= prose.size and prose[at..at + phrase.size] == phrase
}

// Returns the operations that make an edit. It's up to the caller to save and apply them.
pub fn draft(
  replica: Replica,
  origin: Origin,
  first_serial: Size,
  request: Edit,
) -> List<Operation> {
  // It's refused only if the place isn't there.
  claim fails == (passage_at(replica.prose(), request.place) is none)

  // Each has an identity of its own, which no operation here has yet.
  claim if succeeds {
    every i, operation in result {
      operation.id.origin == origin
        and not replica.held.has(operation.id)
        and every j in 0..i { result[j].id != operation.id }
    }
  }

  // It deletes just the passage, and types just the text there.
  claim if succeeds { is_draft_of(request, replica, origin, result) }
  claim if succeeds {
    every i, operation in result {
      operation.serial == first_serial + i and operation.starts_edit() == (i == 0)
    }
  }

  claim if succeeds { is_headed_truly(result, request, replica) }

  visible = replica.sequence.visible()
  span = locate(visible, request.place)
  heading = Frozen.of(heading_for(replica, visible, span, request.text))
  var drafting = Draft { origin, clock: replica.clock, first_serial, heading }
  drafting.delete(visible[span.from..span.to])
  drafting.type_text(request.text, spot_for(visible, span))
  if request.resolves is some(edits) { drafting.add(:resolve(Frozen.of(edits))) }
  drafting.operations
}

// An edit's operations so far. `clock` is the latest that its laptop had seen before it.
type Draft {
  origin: Origin,
  clock: Size,
  first_serial: Size,
  heading: Frozen<Heading>,
  operations: List<Operation> = [],
}
  claim are_numbered(@operations, @clock, @origin)
  claim every i, operation in @operations {
    operation.serial == @first_serial + i
      and operation.heading == if i == 0 { some(@heading) } else { none }
  }

// Returns the new operation's identity.
fn Draft.add(edit self, take change: Change) -> ignorable Id {
  count = @operations.size
  id = Id { clock: @clock + 1 + count, origin: @origin }
  @operations.push(Operation {
    id,
    serial: @first_serial + count,
    heading: if count == 0 { @heading } else { none },
    change,
  })

  id
}

fn Draft.delete(edit self, passage: [Character]) {
  spec start = old @operations.size
  claim (old @operations).is_prefix_of(@operations) and are_deleting(@operations[start..], passage)

  for character in passage { @add(:delete(character.id)) }
}

spec fn are_deleting(operations: [Operation], passage: [Character]) -> Bool {
  operations.size == passage.size
    and every i, character in passage { operations[i].change == :delete(character.id) }
}

fn Draft.type_text(edit self, text: Str, first: Spot) {
  spec start = old @operations.size
  claim (old @operations).is_prefix_of(@operations)
  claim are_typing(@operations[start..], utf8_chars(text), first.anchor(), first is :over(_))

  var spot = first
  spec var typed = List<Int>()
  for symbol in text.chars {
    // What's been added so far types the part of the text that's been read.
    invariant are_typing(@operations[start..], typed, first.anchor(), first is :over(_))
    invariant typed + utf8_chars(_rest) == utf8_chars(text)
    invariant spot
      == if typed.is_empty() { first } else { :after(@operations[@operations.size - 1].id) }

    id = @add(match spot {
      :over(target) => :replace(target, symbol)
      :after(anchor) => :insert(anchor, symbol)
    })

    spot = :after(id)
    spec typed = typed + [Int(u32(symbol))]
  }
}

// These operations delete each character of the passage, and then type the text in its place. A
// resolve has one more, which names the edits of its clash.
pub spec fn is_draft_of(
  request: Edit,
  replica: Replica,
  origin: Origin,
  operations: [Operation],
) -> Bool {
  shown = replica.sequence.shown()
  passage = passage_at(replica.prose(), request.place) else return false
  count = passage.to - passage.from
  end = count + utf8_chars(request.text).size
  operations.size == end + (if request.resolves is none { 0 } else { 1 })
    and are_numbered(operations, replica.clock, origin)
    and (every i in 0..count { operations[i].change == :delete(shown[passage.from + i].id) })
    and are_typing(
      operations[count..end],
      utf8_chars(request.text),
      anchor_of(shown, passage),
      count > 0,
    )
    and if request.resolves is some(edits) {
      operations[end].change is :resolve(named) and named == edits
    }
}

// The heading gives the edit's neighbors and its size, and just what had taken effect in this copy.
pub spec fn is_headed_truly(operations: [Operation], request: Edit, replica: Replica) -> Bool {
  first = operations.first() else return true
  heading = first.heading else return false
  passage = passage_at(replica.prose(), request.place) else return false
  shown = replica.sequence.shown()
  heading.before == shown.get(passage.from - 1)?.id
    and heading.after == shown.get(passage.to)?.id
    and heading.removed == passage.to - passage.from
    and heading.typed == utf8_chars(request.text).size
    and has_seen_just(heading.value, replica)
}

spec fn has_seen_just(heading: Heading, replica: Replica) -> Bool {
  every origin: Origin {
    every run: Run {
      heading.had_seen(origin, run) == replica.has_applied(origin, run)
    }
  }
}

// Each inserts the next code point, after the one before. Only the first can be a replacement.
pub spec fn are_typing(
  operations: [Operation],
  typed: [Int],
  first_anchor: Id?,
  is_replacing: Bool,
) -> Bool {
  operations.size == typed.size and every i, operation in operations {
    character_of(operation) is some(character)
      and Int(u32(character.symbol)) == typed[i]
      and character.is_replacement == (is_replacing and i == 0)
      and character.anchor == if i == 0 { first_anchor } else { some(operations[i - 1].id) }
  }
}

// New text follows the first character that it replaces, or else the one before the caret.
pub spec fn anchor_of(shown: [Character], passage: Passage) -> Id? {
  shown.get(if passage.from < passage.to { passage.from } else { passage.from - 1 })?.id
}

pub spec fn are_numbered(operations: [Operation], clock: Int, origin: Origin) -> Bool {
  every i, operation in operations {
    operation.id.origin == origin and operation.id.clock == clock + 1 + i
  }
}

fn heading_for(replica: Replica, visible: [Character], span: Span, text: Str) -> Heading {
  claim has_seen_just(result, replica)

  prove every origin: Origin {
    every run: Run {
      replica.applied.includes_all(origin, run) == replica.has_applied(origin, run)
    }
  } by {
    applied_is_exact(replica, origin, run)
  }

  Heading {
    before: visible.get(span.from - 1)?.id,
    after: visible.get(span.to)?.id,
    removed: span.to - span.from,
    typed: text.char_count(),
    seen: replica.applied.runs_by_origin(),
  }
}

// Where a character is typed: in place of one, or after one. None is the start of the manuscript.
type Spot = over(Id) | after(Id?)

spec fn Spot.anchor(self) -> Id? {
  match self {
    :over(target) => target
    :after(anchor) => anchor
  }
}

// A replacement is anchored inside the passage that it replaces, so that what a coauthor adds just
// before that passage stays before it. What they add just after stays after, even at the same
// anchor, since a replacement outranks it.
fn spot_for(visible: [Character], span: Span) -> Spot {
  if span.from < span.to { return :over(visible[span.from].id) }
  :after(if span.from == 0 { none } else { visible[span.from - 1].id })
}

fn locate(visible: [Character], place: Place) -> Span {
  claim if passage_at(code_points(visible), place) is some(passage) {
    succeeds and result.from == passage.from and result.to == passage.to
  } else {
    fails
  }

  match place {
    :span(span) if span.to <= visible.size => span
    :span(_) => fail NoSuchPlace.past_the_end(visible.size)
    :phrase(phrase) => find(visible, phrase)
    :before(phrase) => caret(find(visible, phrase).from)
    :after(phrase) => caret(find(visible, phrase).to)
    :end => caret(visible.size)
  }
}

pub fn caret(at: Size) -> Span { Span { from: at, to: at } }

fn find(visible: [Character], phrase: Str) -> Span {
  claim if first_occurrence(code_points(visible), utf8_chars(phrase)) is some(passage) {
    succeeds and result.from == passage.from and result.to == passage.to
  } else {
    fails
  }

  text = text_of(visible)
  offset = text.find_bytes(phrase) else {
    proof missing_bytes_are_missing_characters(visible, phrase.bytes)
    fail NoSuchPlace.no_phrase(phrase)
  }

  proof first_bytes_are_first_characters(visible, phrase.bytes, offset)
  from = text[..offset].char_count()
  Span { from, to: from + phrase.char_count() }
}
