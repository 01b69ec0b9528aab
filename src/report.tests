import ./editing { Edit }
import ./models { Entry, model_clashes, model_waiting_words, spelled, without_removed }
import ./replica { Replica }
import ./session { check_each_turn, first_symbol }

const names: List<Text> = ["ann", "bo", "cy", "dee", "eve"]

test "shows who is offline, who has crashed and who is behind" {
  var simulator = Simulator.new(3, 1)
  expect describe(simulator, names)[0] == "tick 0: the copies agree"
  simulator.crash(2)
  expect describe(simulator, names)[0] == "tick 0: the running copies agree"
  simulator.network.set_online(1, false)
  simulator.make(0, Edit { place: :end, text: "Hi\n" })
  expect describe(simulator, names) == [
    "tick 0: the copies differ",
    `  ann  "Hi\n"`,
    `  bo   ""  (offline, lacks 3 operations)`,
    "  cy   (crashed)",
  ]

  for author in 0..2 { simulator.crash(author) }
  expect describe(simulator, names)[0] == "tick 0: every laptop is crashed"
}

test "names the characters that never came, and counts all that each run of them holds up" {
  var simulator = Simulator.new(3, 1)
  simulator.network.set_link(0, 2, false)
  simulator.make(0, Edit { place: :end, text: "one two" })
  simulator.wait(1)
  simulator.make(1, Edit { place: :phrase("one"), text: "1st" })
  simulator.make(1, Edit { place: :end, text: "!" })
  simulator.wait(1)
  expect describe(simulator, names)[3..] == [
    `  cy   ""  (lacks 7 operations)`,
    "       waiting for ann:1-3, to apply 3 insertions and 3 deletions",
    `         after ann:1: "1st"`,
    "       waiting for ann:7, to apply 1 insertion",
    `         after ann:7: "!"`,
  ]
}

test "characters of two authors aren't shown as one run, though their clocks are consecutive" {
  var simulator = Simulator.new(4, 1)
  for author in 0..2 {
    simulator.network.set_link(author, 3, false)
    simulator.make(author, Edit { place: :end, text: "x" })
    simulator.wait(1)
  }

  simulator.make(2, Edit { place: :phrase("xx") })
  simulator.wait(1)
  expect describe(simulator, names)[5..] == [
    "       waiting for ann:1, to apply 1 deletion",
    "       waiting for bo:2, to apply 1 deletion",
  ]
}

test "the count of clashes is a copy's last note" {
  var simulator = Simulator.new(3, 1)
  for author in 0..2 { simulator.make(author, Edit { place: :end, text: "x" }) }
  simulator.settle()
  simulator.network.set_online(1, false)
  simulator.make(0, Edit { place: :end, text: "yz" })
  expect describe(simulator, names)[2] == `  bo   "xx"  (offline, lacks 2 operations, 1 clash)`
}

test "prose can't send control codes to the terminal" {
  expect quote("\u{1b}[2J\u{9b}\u{202e}é") == `"\u001b[2J\u009b\u202eé"`
  expect quote("\u{10fe80}") == `"\udbff\ude80"`
}

test "quoted prose reads back exactly" (text: Text) {
  expect json.try_decode<Text>(quote(text)) == text
}

fn model_listing(diary: [Entry], replica: Replica) -> List<Text> {
  prose = replica.text().char_list()
  var lines = List<Text>()
  for index, clash in model_clashes(diary, replica) {
    left = spelled(prose[max(clash.from - 20, 0)..clash.from])
    middle = spelled(prose[clash.from..clash.to])
    right = spelled(prose[clash.to..min(clash.to + 20, prose.size)])
    lines.push("  {index + 1} at {clash.from}..{clash.to}: \"{left}\" \"{middle}\" \"{right}\"")
    for number in clash.members {
      entry = diary[number]
      lines.push(
        "    {names[entry.author]} "
          + match (spelled(entry.removed)[..], spelled(entry.typed)[..]) {
            ("", typed) => "inserted \"{typed}\""
            (removed, "") => "deleted \"{removed}\""
            (removed, typed) => "replaced \"{removed}\" with \"{typed}\""
          }
      )
    }
  }

  lines
}

test "in random sessions, every laptop lists the model's clashes, word for word" (seed: u64) {
  set_time_limit(120s)
  check_each_turn(seed, (session, author) => {
    replica = session.simulator.running_node(author).replica
    expect describe_clashes(session.simulator, author, names)[1..]
      == model_listing(session.diary, replica)
  })
}

// Returns what `show` prints for this author's laptop.
fn lines_about(simulator: Simulator, author: Author) -> List<Text> {
  lines = describe(simulator, names)[1..]
  starts = List<Int>.filled_by(lines.size, at => at).filter(at => not lines[at].starts_with("   "))
  end = starts.get(author + 1) else lines.size
  lines[starts[author]..end].map(line => "{line.trim()}")
}

test "in random sessions, each character that a laptop holds can be read once, even if it waits" (
  seed: u64,
) {
  set_time_limit(120s)
  check_each_turn(seed, (session, author) => {
    (diary, replica) = (session.diary[..], session.simulator.running_node(author).replica)
    lines = lines_about(session.simulator, author)
    typed = diary.filter(entry => entry.is_held(replica)).flat_map(entry => entry.typed)
    expect lines.join("").char_list().filter(symbol => Int(symbol) >= first_symbol).sorted()
      == without_removed(typed, diary, replica).sorted()
    expect lines.filter(line => line.starts_with("after "))
      == model_waiting_words(diary, replica)
        .map(((id, words)) => "after {names[id.origin.author]}:{id.clock}: \"{words}\"")
  })
}
