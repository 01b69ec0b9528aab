fn command_in(line: Str) -> Command { parse("authors ann bo\n{line}").steps[0].command }

fn edit_in(line: Str) -> Edit? {
  if command_in(line) is :act(_, :make(request)) { request } else { none }
}

test command_in {
  "network loss 20% repeat 0%"       => :set_network([:loss(20), :repeat(0)])
  "network delay 2..5"               => :set_network([:delay(Delay { shortest: 2, longest: 5 })])
  "network delay 3"                  => :set_network([:delay(Delay { shortest: 3, longest: 3 })])
  "cut bo ann"                       => :set_link(1, 0, false)
  "mend ann bo"                      => :set_link(0, 1, true)
  "wait 7"                           => :wait(7)
  "\tsettle# now"                    => :settle
  "show"                             => :show
  "bo clashes"                       => :act(1, :list_clashes)
  "bo resolve 2"                     => :act(1, :resolve(2, none))
  `bo resolve 1 with ""`             => :act(1, :resolve(1, ""))
  "bo offline"                       => :act(1, :set_online(false))
  "bo online"                        => :act(1, :set_online(true))
  "ann crash"                        => :act(0, :crash)
  "ann crash while saving"           => :act(0, :crash_while_saving)
  "ann restart"                      => :act(0, :restart)
  "bo new laptop"                    => :act(1, :new_laptop)
  `ann expect "a # \"é\"\n\\" # why` => :act(0, :expect_text("a # \"é\"\n\\"))
}

test edit_in {
  `ann append "x"`            => Edit { place: :end, text: "x", resolves: none }
  `ann append "\ud83d\ude00"` => Edit { place: :end, text: "😀", resolves: none }
  `ann insert "x" at 2`       => Edit { place: :span(caret(2)), text: "x", resolves: none }
  `ann insert "x" before "y"` => Edit { place: :before("y"), text: "x", resolves: none }
  `ann insert "x" after "y"`  => Edit { place: :after("y"), text: "x", resolves: none }
  `ann delete "1..2"`         => Edit { place: :phrase("1..2"), text: "", resolves: none }
  `ann replace 1..2 with "x"` => Edit { place: :span(Span { from: 1, to: 2 }), text: "x", resolves: none }
}

fn mistake_in(text: Str) -> Text {
  _ = parse(text) catch e { return "{e.line}: {e.message}" }
  "none"
}

fn mistake_in_step(line: Str) -> Text { mistake_in("# A draft\r\nauthors ann bo\r\n\r\n{line}") }

test mistake_in {
  ""                    => "1: {first_line_hint}"
  "\nshow"              => "2: {first_line_hint}"
  "authors ann ann"     => "1: ann is named twice"
  "authors ann wait"    => "1: wait can't be an author's name"
  "\u{feff}authors zoë" => "none"
}

test mistake_in_step {
  "cy crash"           => "4: expected an author's name, but found: cy"
  "ann"                => "4: expected an action after the author's name"
  "ann dance now"      => "4: can't read this action: dance now"
  "ann new"            => "4: can't read this action: new"
  "settle down"        => "4: can't read this command: settle down"
  "cut ann ann"        => "4: a link joins two different authors"
  `ann append "x\"`    => "4: a closing quote is missing"
  "ann append x"       => "4: expected text in quotes, with escapes as in JSON, but found: x"
  `ann delete ""`      => `4: expected a phrase to look for, but found: ""`
  "ann delete 3"       => "4: expected a phrase in quotes or a range such as 3..7, but found: 3"
  "ann delete 3..2"    => "4: expected a range that runs forward, but found: 3..2"
  "ann delete -1..2"   => "4: expected a position, but found: -1"
  "ann resolve -1"     => "4: expected a clash's number, but found: -1"
  "ann resolve 1 with" => "4: can't read this action: resolve 1 with"
  "wait 4294967296"    => "4: expected a number of ticks, up to 4294967295, but found: 4294967296"
  "network loss 101%"  => "4: expected a rate from 0% to 100%, but found: 101%"
  "network loss"       => "4: can't read this network condition: loss"
  "network delay 0"    => "4: expected a delay of at least 1, such as 3 or 1..5, but found: 0"
}

test "any line is either read or refused" (line: Text) {
  expect not mistake_in_step(line).is_empty()
}

test "any text can be typed" (text: Text) {
  expect edit_in("ann append {json.quote(text)}") == Edit { place: :end, text }
}

test "a text or a phrase is refused exactly if it has half a surrogate pair" {
  escapes: List<Text> = [`\ud83d`, `\uDE00`, `\ufffd`, `\\ud83d`, "a"]
  word = "\"" + each(escapes) + each(escapes) + "\""
  is_whole =
    word == `"\ud83d\uDE00"` or not (word.replace(`\\ud83d`, "").lower_ascii().contains(`\ud`))
  line = each("ann append {word}", "ann delete {word}", "ann expect {word}")
  expect (mistake_in_step(line) == "none") == is_whole
}

table LineEnd | text: Str {
  lf          | "\n"
  cr_lf       | "\r\n"
  cr          | "\r"
}

data Layout { comment: Text?, end: LineEnd }

test "every line is read as its own step, however it's commented and ended" (
  first: Layout,
  rest: List<Layout>,
) {
  var text = "authors ann" + first.ending(), steps = List<Step>()
  for i, layout in rest {
    text += "wait {i}" + layout.ending()
    steps.push(Step { line: i + 2, command: :wait(u32(i)) })
  }

  expect parse(text) == Script { authors: ["ann"], steps }
}

fn Layout.ending(self) -> Text {
  comment = @comment else return @end.text
  "#" + comment.replace("\r", "").replace("\n", "") + @end.text
}
