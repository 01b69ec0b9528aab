import ./editing { Edit, draft }
import ./identity { Author }
import ./models { Entry, in_effect, model_clashes }
import ./session { check_each_turn }

const ann = 0
const bo = 1
const cy = 2

// Some authors' copies, which get each other's edits only when a test says so.
type Desk { copies: List<Replica>, made: List<List<Operation>> = [] }

// Everyone has the text, which is edit 0.
fn Desk.new(text: Str) -> Desk {
  var desk = Desk { copies: List.filled(4, Replica.new()) }
  desk.make(ann, Edit { place: :end, text })
  desk.share()
  desk
}

// Returns the edit's number.
fn Desk.make(edit self, author: Author, request: Edit) -> ignorable Size {
  origin = Origin { author: u32(author) }
  serial = @copies[author].held.count((id, _) => id.origin == origin)
  @made.push(draft(@copies[author], origin, serial, request))
  @deliver(@made.size - 1, author)
  @made.size - 1
}

fn Desk.type_over(edit self, author: Author, from: Size, to: Size, text: Str) -> ignorable Size {
  @make(author, Edit { place: :span(Span { from, to }), text })
}

fn Desk.deliver(edit self, number: Size, author: Author) {
  for operation in @made[number] { @copies[author].receive(operation) }
}

fn Desk.share(edit self) {
  for number in 0..@made.size {
    for author in 0..@copies.size { @deliver(number, author) }
  }
}

// Returns each clash's range, and the numbers of its edits.
fn Desk.listed(self, author: Author) -> List<Text> {
  clashes_in(@copies[author]).map(clash => {
    numbers = clash.edits.filter_map(id => @made.find_where(each => each.first()?.id == id))
    "{clash.stretch.from}..{clash.stretch.to} {numbers}"
  })
}

// Ann and Bo each make an edit to "abcdef", without the other's.
fn apart(first: (Size, Size, Str), second: (Size, Size, Str)) -> List<Text> {
  var desk = Desk.new("abcdef")
  desk.type_over(ann, first.0, first.1, first.2)
  desk.type_over(bo, second.0, second.1, second.2)
  desk.share()
  desk.listed(cy)
}

test "edits collide if they share a neighbor or a character, and one of them types" {
  expect apart((0, 0, "x"), (0, 0, "y")) == ["0..2 [1, 2]"]
  expect apart((6, 6, "x"), (6, 6, "y")) == ["6..8 [1, 2]"]
  expect apart((1, 3, "x"), (3, 5, "")) == ["1..2 [1, 2]"]
  expect apart((0, 6, ""), (3, 3, "y")) == ["0..1 [1, 2]"]
  expect apart((1, 3, "x"), (4, 5, "y")) == []
  expect apart((1, 1, "x"), (2, 2, "y")) == []
  expect apart((1, 4, ""), (2, 5, "")) == []
}

test "edits overlap by their own neighbors, and not by what's hidden between those" {
  var desk = Desk.new("abcdef")
  desk.type_over(ann, 1, 5, "")
  desk.type_over(ann, 1, 1, "x")
  desk.type_over(bo, 3, 4, "")
  desk.share()
  expect desk.listed(cy) == []
}

test "a passage that several edits typed overlaps at each of its characters, and no others" {
  var desk = Desk.new("adg-j")
  desk.deliver(desk.type_over(bo, 1, 1, "bc"), ann)
  desk.type_over(ann, 4, 4, "ef")
  desk.share()
  desk.type_over(ann, 1, 6, "")
  at = each(0..9)
  desk.type_over(bo, at, at + 1, "x")
  desk.share()
  expect desk.listed(cy).size == if at <= 6 { 1 } else { 0 }
}

test "an edit that was held, but had only partly taken effect, still collides" {
  var desk = Desk.new("abc")
  desk.type_over(ann, 3, 3, "def")
  desk.deliver(desk.type_over(ann, 1, 6, "xy"), bo)

  // Inside Ann's text, Bo's edit shares no neighbor with hers.
  (at, prose, listed) = each((1, "a-xy", "1..4 [2, 3]"), (2, "ax-y", ""))
  desk.type_over(bo, at, at, "-")
  desk.share()
  expect desk.copies[bo].text() == prose and desk.listed(bo).join("") == listed
}

test "an edit that had wholly taken effect doesn't collide, though a neighbor was missing" {
  var desk = Desk.new("abc")
  desk.type_over(ann, 3, 3, "def")
  desk.deliver(desk.type_over(ann, 3, 3, "xy"), bo)

  // Bo collides only with the edit that he lacked, and only if he shares a neighbor with it.
  (at, prose, listed) = each((3, "abc-xydef", "3..9 [1, 3]"), (4, "abcx-ydef", ""))
  desk.type_over(bo, at, at, "-")
  desk.share()
  expect desk.copies[bo].text() == prose and desk.listed(bo).join("") == listed
}

test "an edit is counted before the neighbor after it has appeared" {
  var desk = Desk.new("abc")
  neighbor = desk.type_over(ann, 3, 3, "def")
  desk.type_over(bo, 1, 1, "y")
  desk.deliver(desk.type_over(ann, 1, 3, "x"), bo)
  expect desk.listed(bo) == ["1..3 [3, 2]"]
  desk.deliver(neighbor, bo)
  expect desk.listed(bo) == ["1..3 [3, 2]"]
}

test "that goes for the neighbor before it too" {
  var desk = Desk.new("def")
  neighbor = desk.type_over(ann, 0, 0, "abc")
  desk.type_over(bo, 2, 2, "y")
  desk.deliver(desk.type_over(ann, 3, 5, "x"), bo)
  expect desk.listed(bo) == ["0..2 [3, 2]"]
  desk.deliver(neighbor, bo)
  expect desk.listed(bo) == ["3..5 [3, 2]"]
}

test "two clashes that start at one character go by the authors of their first edits" {
  var desk = Desk.new("abcdef")
  (left, right) = each((ann, bo), (bo, ann))
  desk.type_over(left, 1, 2, "")
  desk.deliver(desk.type_over(right, 1, 5, ""), cy)
  desk.type_over(cy, 1, 2, "x")
  desk.deliver(1, 3)
  desk.deliver(3, 3)
  desk.type_over(3, 2, 2, "y")
  desk.share()
  expected: List<Text> = ["1..3 [1, 3]", "1..2 [2, 4]"]
  expect desk.listed(cy) == if left == ann { expected } else { expected.reversed() }
}

// Cy's edit is anywhere in "abcdef", and he hasn't seen the passage that the others clash inside.
test "an edit that was made in ignorance of a passage leaves the clashes inside it alone" {
  var desk = Desk.new("abcdef")
  (at, from) = (each(0..=6), each(0..=6))
  desk.type_over(cy, from, each(from..=6), each("", "note"))
  desk.deliver(desk.type_over(ann, at, at, "<x y>"), bo)
  for author in [ann, bo] {
    for offset in [1, 3] { desk.type_over(author, at + offset, at + offset + 1, "z") }
  }

  desk.share()
  for pair in ["[3, 5]", "[4, 6]"] { expect desk.listed(cy).any(clash => clash.ends_with(pair)) }
}

// Bo has all but some of the characters that Ann typed around the word.
test "two edits that typed over one word clash, whichever of their neighbors are missing" {
  var desk = Desk.new("teh")
  for (at, text) in [(3, "."), (0, "(")] {
    number = desk.type_over(ann, at, at, text)
    if each(false, true) { desk.deliver(number, bo) }
  }

  from = desk.copies[bo].text().find('t') else panic("Bo has the word")
  desk.type_over(bo, from + each(0..3), from + 3, "he")
  desk.deliver(desk.type_over(ann, 1, 4, "the"), bo)
  expect desk.listed(bo).size == 1 and desk.listed(bo)[0].ends_with("[4, 3]")
}

fn Desk.resolve(edit self, author: Author, text: Text?) -> ignorable Size {
  @make(author, resolution(@copies[author], 1, text))
}

test "a resolve clears its clash at once, even where its replace has to wait" {
  var desk = Desk.new("abc")
  desk.type_over(ann, 1, 1, "x")
  desk.type_over(bo, 1, 1, "y")
  desk.share()
  desk.type_over(ann, 2, 2, "-")
  desk.deliver(desk.resolve(ann, "z"), bo)
  expect desk.listed(bo) == [] and desk.copies[bo].waiting.size == 1
}

test "a resolve leaves the words that a coauthor was adding inside its stretch" {
  var desk = Desk.new("abc")
  desk.type_over(ann, 1, 1, "x")
  desk.type_over(bo, 1, 1, "y")
  desk.share()
  desk.type_over(cy, 2, 2, "new")
  desk.resolve(ann, "")
  desk.share()
  expect desk.copies[ann].text() == "anewbc" and desk.listed(ann) == ["1..4 [4, 3]"]
}

test "a resolve that changes no prose collides with nothing" {
  var desk = Desk.new("abc")
  desk.type_over(ann, 1, 1, "x")
  desk.type_over(bo, 1, 1, "y")
  desk.share()
  desk.type_over(ann, 1, 3, "")
  desk.share()
  expect desk.listed(ann) == ["1..1 [1, 2]"]
  desk.type_over(cy, 1, 1, "new")
  number = desk.resolve(ann, each<Text?>(none, ""))
  desk.share()
  expect desk.made[number].size == 1 and desk.listed(ann) == []
}

// Two authors who typed over one character are told, until a resolve has named both edits.
fn check_typed_over(diary: [Entry], replica: Replica, found: [Clash]) {
  resolves = diary.filter(entry => entry.is_held(replica)).map(entry => entry.resolves)
  typing = in_effect(diary, replica).filter(i => diary[i].typed.size > 0)
  for i in typing {
    for j in typing.filter(each => each < i) {
      (a, b) = (diary[i], diary[j])
      if a.removed.any(symbol => b.removed.has(symbol)) {
        expect resolves.any(members => members.has(i) and members.has(j))
          or found.any(clash => [a, b].all(entry => clash.edits.has(entry.operations[0].id)))
      }
    }
  }
}

test "in random sessions, every laptop has the model's clashes" (seed: u64) {
  set_time_limit(120s)
  check_each_turn(seed, (session, author) => {
    (diary, replica) = (session.diary[..], session.simulator.running_node(author).replica)
    found = clashes_in(replica)
    check_typed_over(diary, replica, found)
    expect found == model_clashes(diary, replica).map(clash => Clash {
      stretch: Span { from: clash.from, to: clash.to },
      edits: clash.members.map(number => diary[number].operations[0].id),
    })
  })
}
