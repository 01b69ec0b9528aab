import random
import ./identity { Author }
import ./operation { Serials }
import ./runs { Run }

const first_author = Origin { author: 0 }

// Makes the edit on this copy, and returns its operations.
fn make(edit replica: Replica, author: Author, request: Edit) -> List<Operation> {
  operations = draft(replica, Origin { author: u32(author) }, 0, request)
  for operation in operations { replica.receive(operation) }
  operations
}

fn replica_with(text: Str) -> Replica {
  var replica = Replica.new()
  _ = make(edit replica, 0, Edit { place: :end, text })
  replica
}

// Two authors edit the same text while apart, and then exchange their edits.
fn merged(text: Str, first: Edit, second: Edit) -> Text {
  var ann = replica_with(text), bo = replica_with(text)
  (ann_id, bo_id) = each((0, 1), (1, 0))
  from_ann = make(edit ann, ann_id, first)
  for operation in make(edit bo, bo_id, second) { ann.receive(operation) }
  for operation in from_ann { bo.receive(operation) }
  expect ann.text() == bo.text()
  ann.text()
}

test "deleting a passage leaves the words that a coauthor added inside it" {
  cut = Edit { place: :phrase("dark night") }
  added = Edit { place: :after("dark "), text: "stormy" }
  expect merged("A dark night.", cut, added) == "A stormy."
}

test "overlapping deletions remove both passages and no more" {
  expect merged("abcdef", Edit { place: :phrase("bcd") }, Edit { place: :phrase("cde") }) == "af"
}

test "words that are added beside a replaced passage stay on their side of it" {
  swapped = Edit { place: :phrase("dark"), text: "wet" }
  expect merged("a dark day", swapped, Edit { place: :before("dark"), text: "very " })
    == "a very wet day"
  expect merged("a dark day", swapped, Edit { place: :after("dark"), text: ", cold" })
    == "a wet, cold day"
}

test "words that are added after a single replaced character stay after, though they're newer" {
  var ann = replica_with("She left."), bo = replica_with("She left.")
  from_ann = make(edit ann, 0, Edit { place: :phrase("."), text: "!" })
  _ = make(edit bo, 1, Edit { place: :before("left"), text: "had " })
  _ = make(edit bo, 1, Edit { place: :end, text: " Rain fell." })
  for operation in from_ann { bo.receive(operation) }
  expect bo.text() == "She had left! Rain fell."
}

fn type_over(edit replica: Replica, author: Author, from: Size, to: Size, text: Str) {
  _ = make(edit replica, author, Edit { place: :span(Span { from, to }), text })
}

// Returns a copy that has had all of these copies' operations, in any order.
fn gathered(copies: [Replica], edit rng: random.Rng) -> Replica {
  var operations = copies.flat_map(each => each.held.values()), replica = Replica.new()
  rng.shuffle(edit operations)
  for operation in operations { replica.receive(operation) }
  replica
}

// Three authors rework a text while apart, twice, so it has hidden characters and rival insertions.
fn reworked_text(edit rng: random.Rng) -> Replica {
  var common = replica_with("abc")
  for _ in 0..2 {
    var copies = List.filled(3, common)
    for author in 0..3 {
      size = common.text().size
      from = rng.between(0, size)
      to = rng.between(from, min(from + 2, size))
      type_over(edit copies[author], author, from, to, ["d", "ef", "ghi"][rng.below(3)])
    }

    common = gathered(copies, edit rng)
  }

  common
}

test "whatever the clocks and the history, a replacement stands where its passage stood" (
  seed: u64,
) {
  var rng = random.new(seed)
  var copies = List.filled(2, reworked_text(edit rng))
  text = copies[0].text()

  // Each author moves their clock on, by typing something and deleting it.
  for author in 0..2 {
    (at, size) = (rng.between(0, text.size), rng.below(6))
    type_over(edit copies[author], author, at, at, "x".repeat(size))
    type_over(edit copies[author], author, at, at + size, "")
  }

  (ann, bo) = each((0, 1), (1, 0))
  from = rng.below(text.size)
  to = min(from + each(1, 2, 5), text.size)
  type_over(edit copies[ann], ann, from, to, "NEW")
  type_over(edit copies[ann], ann, from + 3, from + 3, "ER")
  for (at, added) in [(to, ">"), (rng.between(from + 1, to), "-"), (from, "<")] {
    type_over(edit copies[bo], bo, at, at, added)
  }

  expect gathered(copies, edit rng).text() == "{text[..from]}<NEWER->{text[to..]}"
}

test "a phrase means its first occurrence, and positions count characters" {
  var replica = replica_with("né né")
  _ = make(edit replica, 0, Edit { place: :after("é"), text: "e" })
  _ = make(edit replica, 0, Edit { place: :span(Span { from: 5, to: 6 }), text: "🙂" })
  expect replica.text() == "née n🙂"
}

test "a place that isn't in the text is refused" {
  replica = replica_with("abc")
  expect draft(replica, first_author, 0, Edit { place: :after("x") }) fails :no_phrase("x")
  expect draft(replica, first_author, 0, Edit { place: :span(caret(4)) }) fails :past_the_end(3)
}

test "an edit's heading has its visible neighbors, and leaves out an operation that's waiting" {
  var replica = Replica.new(), ahead = Replica.new(), serial = 0
  for (request, arrives) in [
    (Edit { place: :end, text: "abcde" }, true),
    (Edit { place: :phrase("b") }, true),
    (Edit { place: :end, text: "f" }, false),
    (Edit { place: :end, text: "g" }, true),
    (Edit { place: :phrase("d") }, true),
  ] {
    for operation in draft(ahead, first_author, serial, request) {
      ahead.receive(operation)
      if arrives { replica.receive(operation) }
      serial += 1
    }
  }

  operations = draft(replica, Origin { author: 1 }, 0, Edit { place: :phrase("c"), text: "é!" })
  expect operations.filter_map(operation => operation.heading) == [
    Frozen.of(Heading {
      before: Id { clock: 1, origin: first_author },
      after: Id { clock: 5, origin: first_author },
      removed: 1,
      typed: 2,
      seen: [
        Serials {
          origin: first_author,
          runs: [Run { start: 0, end: 6 }, Run { start: 8, end: 9 }],
        },
      ],
    }),
  ]
}

data Splice { author: Bool, from: u8, count: u8, text: Text }

test "an edit does to its author's text what it would do in a plain editor" (
  splices: List<Splice>,
) {
  var replica = Replica.new(), model = List<Char>()
  for splice in splices {
    from = Int(splice.from) % (model.size + 1)
    to = from + Int(splice.count) % (model.size - from + 1)
    request = Edit { place: :span(Span { from, to }), text: splice.text }
    _ = make(edit replica, if splice.author { 1 } else { 0 }, request)
    model.replace_range(from, to, splice.text.char_list())
    expect replica.text().char_list() == model
  }
}

// With so few symbols, phrases often overlap and repeat. The last two share their first three
// bytes.
table Symbol  | text: Str {
  plain       | "a"
  accented    | "é"
  smile       | "🙂"
  upside_down | "🙃"
}

fn spelled(symbols: [Symbol]) -> Text { symbols.map(symbol => symbol.text).join("") }

type ShortPhrase = List<Symbol> where it.size <= 3

test "a phrase is found where a plain editor would find it, and never in deleted text" (
  start: List<Symbol>,
  deleted: List<Symbol>,
  end: List<Symbol>,
  phrase: ShortPhrase,
) {
  var replica = replica_with(spelled(start + deleted + end))
  _ = make(edit replica, 0, Edit {
    place: :span(Span { from: start.size, to: start.size + deleted.size }),
  })

  (text, sought) = (spelled(start + end), spelled(phrase))
  (place, kept_before, kept_after) = each<(Place, Str, Str)>(
    (:phrase(sought), "", ""),
    (:before(sought), "", sought),
    (:after(sought), sought, ""),
  )

  request = Edit { place, text: "!" }
  if text.cut_text(sought) is (left, some(right)) {
    _ = make(edit replica, 1, request)
    expect replica.text() == "{left}{kept_before}!{kept_after}{right}"
  } else {
    expect draft(replica, Origin { author: 1 }, 0, request) fails :no_phrase(sought)
  }
}
