import ./editing { Edit }

const names: List<Text> = ["ann", "bo", "cy"]

test "shows who is offline, who has crashed and who is behind" {
  var simulator = Simulator.new(3, 1)
  expect describe(simulator, names)[0] == "tick 0: the copies agree"
  simulator.crash(2)
  expect describe(simulator, names)[0] == "tick 0: the running copies agree"
  simulator.network.set_online(1, false)
  simulator.make(0, Edit { place: :end, text: "Hi\n" })
  expect describe(simulator, names) == [
    "tick 0: the copies differ",
    `  ann  "Hi\n"`,
    `  bo   ""  (offline, lacks 3 operations)`,
    "  cy   (crashed)",
  ]

  for author in 0..2 { simulator.crash(author) }
  expect describe(simulator, names)[0] == "tick 0: every laptop is crashed"
}

test "names the characters that never came, and counts all that each run of them holds up" {
  var simulator = Simulator.new(3, 1)
  simulator.network.set_link(0, 2, false)
  simulator.make(0, Edit { place: :end, text: "one two" })
  simulator.wait(1)
  simulator.make(1, Edit { place: :phrase("one"), text: "1st" })
  simulator.make(1, Edit { place: :end, text: "!" })
  simulator.wait(1)
  expect describe(simulator, names)[3..] == [
    `  cy   ""  (lacks 7 operations)`,
    "       waiting for ann:1-3, to apply 3 insertions and 3 deletions",
    `         after ann:1: "1st"`,
    "       waiting for ann:7, to apply 1 insertion",
    `         after ann:7: "!"`,
  ]
}

test "characters of two authors aren't shown as one run, though their clocks are consecutive" {
  var simulator = Simulator.new(4, 1)
  for author in 0..2 {
    simulator.network.set_link(author, 3, false)
    simulator.make(author, Edit { place: :end, text: "x" })
    simulator.wait(1)
  }

  simulator.make(2, Edit { place: :phrase("xx") })
  simulator.wait(1)
  expect describe(simulator, names + ["di"])[5..] == [
    "       waiting for ann:1, to apply 1 deletion",
    "       waiting for bo:2, to apply 1 deletion",
  ]
}

test "the count of clashes is a copy's last note" {
  var simulator = Simulator.new(3, 1)
  for author in 0..2 { simulator.make(author, Edit { place: :end, text: "x" }) }
  simulator.settle()
  simulator.network.set_online(1, false)
  simulator.make(0, Edit { place: :end, text: "yz" })
  expect describe(simulator, names)[2] == `  bo   "xx"  (offline, lacks 2 operations, 1 clash)`
}

test "prose can't send control codes to the terminal" {
  expect quote("\u{1b}[2J\u{9b}\u{202e}é") == `"\u001b[2J\u009b\u202eé"`
  expect quote("\u{10fe80}") == `"\udbff\ude80"`
}

test "quoted prose reads back exactly" (text: Text) {
  expect json.try_decode<Text>(quote(text)) == text
}
