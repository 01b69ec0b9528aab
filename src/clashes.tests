import ./editing { Edit, draft }

const ann = 0
const bo = 1
const cy = 2

// Some authors' copies, which get each other's edits only when a test says so.
type Desk { copies: List<Replica>, made: List<List<Operation>> = [] }

// Everyone has the text, which is edit 0.
fn Desk.new(text: Str) -> Desk {
  var desk = Desk { copies: List.filled(4, Replica.new()) }
  desk.make(ann, Edit { place: :end, text })
  desk.share()
  desk
}

// Returns the edit's number.
fn Desk.make(edit self, author: Author, change: Edit) -> ignorable Size {
  serial = @copies[author].held.count((id, _) => id.author == author)
  @made.push(draft(@copies[author], author, serial, change))
  @deliver(@made.size - 1, author)
  @made.size - 1
}

fn Desk.type_over(edit self, author: Author, from: Size, to: Size, text: Str) -> ignorable Size {
  @make(author, Edit { place: :span(Span { from, to }), text })
}

fn Desk.deliver(edit self, number: Size, author: Author) {
  for operation in @made[number] { @copies[author].receive(operation) }
}

fn Desk.share(edit self) {
  for number in 0..@made.size {
    for author in 0..@copies.size { @deliver(number, author) }
  }
}

// Returns each clash's range, and the numbers of its edits.
fn Desk.listed(self, author: Author) -> List<Text> {
  clashes_in(@copies[author]).map(clash => {
    numbers = clash.edits.filter_map(id => @made.find_where(each => each[0].id == id))
    "{clash.stretch.from}..{clash.stretch.to} {numbers}"
  })
}

// Ann and Bo each make an edit to "abcdef", without the other's.
fn apart(first: (Size, Size, Str), second: (Size, Size, Str)) -> List<Text> {
  var desk = Desk.new("abcdef")
  desk.type_over(ann, first.0, first.1, first.2)
  desk.type_over(bo, second.0, second.1, second.2)
  desk.share()
  desk.listed(cy)
}

test "edits collide if they overlap or touch, and one of them types" {
  expect apart((0, 0, "x"), (0, 0, "y")) == ["0..2 [1, 2]"]
  expect apart((6, 6, "x"), (6, 6, "y")) == ["6..8 [1, 2]"]
  expect apart((1, 3, "x"), (3, 5, "")) == ["1..2 [1, 2]"]
  expect apart((0, 6, ""), (3, 3, "y")) == ["0..1 [1, 2]"]
  expect apart((1, 3, "x"), (4, 5, "y")) == []
  expect apart((1, 1, "x"), (2, 2, "y")) == []
  expect apart((1, 4, ""), (2, 5, "")) == []
}

test "places can overlap in characters that only one of the authors still saw" {
  var desk = Desk.new("abcdef")
  desk.type_over(ann, 1, 5, "")
  desk.type_over(ann, 1, 1, "x")
  desk.type_over(bo, 3, 4, "")
  desk.share()
  expect desk.listed(cy) == ["1..2 [2, 3]"]
}

test "an edit that was held, but had only partly taken effect, still collides" {
  var desk = Desk.new("abc")
  desk.type_over(ann, 3, 3, "def")
  desk.deliver(desk.type_over(ann, 1, 6, "xy"), bo)
  desk.type_over(bo, 2, 2, "-")
  desk.share()
  expect desk.copies[bo].text() == "ax-y" and desk.listed(bo) == ["1..4 [2, 3]"]
}

test "an edit that had wholly taken effect doesn't collide, though an end of its place was missing" {
  var desk = Desk.new("abc")
  desk.type_over(ann, 3, 3, "def")
  desk.deliver(desk.type_over(ann, 3, 3, "xy"), bo)
  desk.type_over(bo, 4, 4, "-")
  desk.share()

  // Bo collides only with the edit that he lacked.
  expect desk.copies[bo].text() == "abcx-ydef" and desk.listed(bo) == ["4..9 [1, 3]"]
}

test "an edit isn't counted until both ends of its place have appeared" {
  var desk = Desk.new("abc")
  neighbor = desk.type_over(ann, 3, 3, "def")
  desk.type_over(bo, 1, 1, "y")
  desk.deliver(desk.type_over(ann, 1, 3, "x"), bo)
  expect desk.listed(bo) == []
  desk.deliver(neighbor, bo)
  expect desk.listed(bo) == ["1..3 [3, 2]"]
}

test "two clashes that start at one character go by the authors of their first edits" {
  var desk = Desk.new("abcdef")
  (left, right) = each((ann, bo), (bo, ann))
  desk.type_over(left, 1, 2, "")
  desk.deliver(desk.type_over(right, 1, 5, ""), cy)
  desk.type_over(cy, 1, 2, "x")
  desk.deliver(1, 3)
  desk.deliver(3, 3)
  desk.type_over(3, 2, 2, "y")
  desk.share()
  expected: List<Text> = ["1..3 [1, 3]", "1..2 [2, 4]"]
  expect desk.listed(cy) == if left == ann { expected } else { expected.reversed() }
}

fn Desk.resolve(edit self, author: Author, text: Text?) -> ignorable Size {
  @make(author, resolution(@copies[author], 1, text))
}

test "a resolve clears its clash at once, even where its replace has to wait" {
  var desk = Desk.new("abc")
  desk.type_over(ann, 1, 1, "x")
  desk.type_over(bo, 1, 1, "y")
  desk.share()
  desk.type_over(ann, 2, 2, "-")
  desk.deliver(desk.resolve(ann, "z"), bo)
  expect desk.listed(bo) == [] and desk.copies[bo].waiting.size == 1
}

test "a resolve leaves the words that a coauthor was adding inside its stretch" {
  var desk = Desk.new("abc")
  desk.type_over(ann, 1, 1, "x")
  desk.type_over(bo, 1, 1, "y")
  desk.share()
  desk.type_over(cy, 2, 2, "new")
  desk.resolve(ann, "")
  desk.share()
  expect desk.copies[ann].text() == "anewbc" and desk.listed(ann) == ["1..4 [4, 3]"]
}

test "a resolve that changes no prose collides with nothing" {
  var desk = Desk.new("abc")
  desk.type_over(ann, 1, 1, "x")
  desk.type_over(bo, 1, 1, "y")
  desk.share()
  desk.type_over(ann, 1, 3, "")
  desk.share()
  expect desk.listed(ann) == ["1..1 [1, 2]"]
  desk.type_over(cy, 1, 1, "new")
  number = desk.resolve(ann, each<Text?>(none, ""))
  desk.share()
  expect desk.made[number].size == 1 and desk.listed(ann) == []
}
