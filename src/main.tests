// These tests run the real main on a simulated machine. Those here are about the command itself,
// and those in end_to_end/ have a file for each feature.
import server/scenarios { CommandResult, run_command }

with scenarios

// Runs the program, with the script on its standard input.
pub fn play(script: Str, arguments: Str = "", files: [(Str, [u8])] = []) -> CommandResult {
  var result = CommandResult {}
  scenarios.run(main, autostart: false, files: files, () => {
    result = run_command(arguments, input: script)
  })

  result
}

// How a script ends if all goes well.
pub fn printing(shown: Str) -> CommandResult { CommandResult { stdout: "{shown}\n" } }

// How it ends at a step that can't be done.
pub fn stopping(message: Str, shown: Str) -> CommandResult {
  CommandResult { exit_code: 1, stdout: "{shown}\n", stderr: "merger: {message}\n" }
}

// How it ends if it can't be read.
fn refusing(message: Str) -> CommandResult {
  CommandResult { exit_code: 2, stderr: "merger: {message}\n" }
}

test "plays a script, and ends by showing the copies once" {
  script = `
    authors ann bo
    ann append "Hi"
    settle
    `

  shown = `
    tick 1: the copies agree
      ann  "Hi"
      bo   "Hi"
    `

  expect play(script + each("\n", "\nshow\n")) == printing(shown)
}

test "a trace says what happens to each message" {
  script = `
    authors ann bo
    network loss 100%
    ann append "Hi"
    network loss 0% repeat 100% delay 2
    ann append "!"
    wait 2
    cut ann bo
    wait 8
    `

  shown = `
    tick 0: ann -> bo: 2 operations lost
    tick 0: ann -> bo: 1 operation repeated
    tick 2: ann -> bo: 1 operation delivered
    tick 2: ann -> bo: 1 operation delivered
    tick 10: ann -> bo: summary unreachable
    tick 10: bo -> ann: summary unreachable
    tick 10: the copies differ
      ann  "Hi!"
      bo   ""  (lacks 2 operations)
           waiting for ann:2, to apply 1 insertion
             after ann:2: "!"
    `

  expect play(script, "--trace") == printing(shown)
}

test "a trace says when summaries pause, and tracing changes nothing else" {
  shown = `
    tick 10: nothing can be exchanged, so summaries pause until tick 5000
    tick 5001: ann -> bo: summary delivered
    tick 5001: bo -> ann: summary delivered
    tick 5005: the copies agree
      ann  ""
      bo   ""
    `

  expect play("authors ann bo\nwait 5005", "--trace") == printing(shown)

  script = `
    authors ann bo
    network loss 80% delay 1..9
    wait 5000
    ann append "Hi"
    settle
    `

  expect play(script, "--trace").stdout.ends_with(play(script).stdout)
}

test "a seed repeats a run exactly, and another seed gives another run" {
  script = `
    authors ann bo
    network loss 50% delay 1..9
    ann append "Hi"
    wait 200
    `

  expect play(script, "--trace --seed 5") == play(script, "--trace --seed 5")
  expect play(script, "--trace --seed 5") != play(script, "--trace --seed 6")
}

test "a power cut is reported when it strikes" {
  script = `
    authors ann bo
    bo crash while saving
    ann append "Hi"
    settle
    `

  shown = `
    tick 1: bo lost power while saving
    tick 1: the running copies agree
      ann  "Hi"
      bo   (crashed)
    `

  expect play(script) == printing(shown)
}

test "a step that can't be done stops the script, shows the copies and exits with 1" {
  (step, message) = each(
    (`bo append "x"`, "bo has crashed, and needs a restart"),
    ("bo clashes", "bo has crashed, and needs a restart"),
    ("bo resolve 1", "bo has crashed, and needs a restart"),
    ("ann resolve 0", "there's no clash 0, as this author's copy has 0 clashes"),
    ("ann restart", "ann is already running"),
    (`ann delete "Ho"`, `"Ho" isn't in this author's copy`),
    ("ann delete 1..3", "this author's copy ends at position 2"),
    (`ann expect "Ho"`, `expected ann to have "Ho", but found "Hi"`),
  )

  script = """
    authors ann bo
    ann append "Hi"
    bo crash
    {step}
    wait 5
    """

  shown = `
    tick 0: the running copies agree
      ann  "Hi"
      bo   (crashed)
    `

  expect play(script) == stopping("line 4: {message}", shown)
}

test "a script that can't be read plays nothing and exits with 2" {
  expect play("authors ann bo\nshow\nann dance")
    == refusing("line 3: can't read this action: dance")
  expect play("", "x") == refusing(`"x": no such file or folder`)
  expect play("", "binary", [("binary", [u8(255)])]) == refusing("the script isn't UTF-8")
}

test "a comment ends at a carriage return, so the steps after it are played" {
  result = play("authors ann # alone\rann append \"Hi\"\rann expect \"Ho\"\r")
  expect result.exit_code == 1
  expect result.stderr == "merger: line 3: expected ann to have \"Ho\", but found \"Hi\"\n"
}

test "half an emoji is refused, and not typed as another character" {
  script = `
    authors ann bo
    ann append "Hi \ud83d"
    ann append "\ude00"
    `

  expect play(script) == refusing(
    `line 2: expected whole characters, but found half a surrogate pair in: "Hi \ud83d"`
  )
}

const examples = embed "../examples/"

// Each example checks its own prose with `expect`.
test "every example ends with the prose that it expects" (seed: u64) {
  for (_, example) in examples {
    result = play("", "example --seed {seed}", [("example", example)])
    expect result.exit_code == 0 and result.stderr == ""
  }
}

fn with_tool(scene: fn()) { scenarios.run(main, autostart: false, scene) }

fn lines(texts: [Str]) -> Text { texts.join("\n") + "\n" }

// Plays a script, which has to end at that tick with this prose and these notes on every laptop.
fn expect_agreement(authors: [Str], steps: [Str], tick: Int, prose: Str, notes: Str = "") {
  copies = authors.map(name => "  {name.pad_end(3)}  \"{prose}\"{notes}\n").join("")
  expect run_command("", input: "authors {authors.join(" ")}\n" + lines(steps))
    == CommandResult { stdout: "tick {tick}: the copies agree\n{copies}" }
}

test "a new laptop starts blank, and gets its author's own edits back" {
  with_tool(() => {
    script = [
      "authors ann bo",
      `ann append "Call me"`,
      "settle",
      `bo append " Ishmael."`,
      "settle",
      "ann new laptop",
      "show",
      "settle",
    ]

    shown = [
      "tick 2: the copies differ",
      `  ann  ""  (lacks 16 operations)`,
      `  bo   "Call me Ishmael."`,
      "tick 12: the copies agree",
      `  ann  "Call me Ishmael."`,
      `  bo   "Call me Ishmael."`,
    ]

    expect run_command("", input: lines(script)) == CommandResult { stdout: lines(shown) }
  })
}

test "what was only on the old laptop is lost, and its author stays offline" {
  with_tool(() => {
    script = [
      "authors ann bo",
      `ann append "One."`,
      "settle",
      "ann offline",
      `ann append " Two."`,
      `bo insert "Zero. " at 0`,
      "ann new laptop",
      "settle",
      "show",
      "ann online",
      "settle",
    ]

    shown = [
      "tick 1: the copies differ",
      `  ann  ""  (offline, lacks 10 operations)`,
      `  bo   "Zero. One."`,
      "tick 12: the copies agree",
      `  ann  "Zero. One."`,
      `  bo   "Zero. One."`,
    ]

    expect run_command("", input: lines(script)) == CommandResult { stdout: lines(shown) }
  })
}

test "a new laptop edits, restarts and clashes as its author" {
  with_tool(() => {
    script = [
      "authors ann bo",
      `ann append "The grey cat sat."`,
      "settle",
      "ann new laptop",
      "settle",
      `ann replace "grey" with "white"`,
      `bo replace "grey" with "black"`,
      "ann crash",
      "ann restart",
      `ann expect "The white cat sat."`,
      "settle",
      "bo clashes",
    ]

    shown = [
      "tick 13: bo has 1 clash",
      `  1 at 4..14: "The " "blackwhite" " cat sat."`,
      `    ann replaced "grey" with "white"`,
      `    bo replaced "grey" with "black"`,
      "tick 13: the copies agree",
      `  ann  "The blackwhite cat sat."  (1 clash)`,
      `  bo   "The blackwhite cat sat."  (1 clash)`,
    ]

    expect run_command("", input: lines(script)) == CommandResult { stdout: lines(shown) }
  })
}

test "a new laptop is running, and has no power cut coming" {
  with_tool(() => {
    script = [
      "authors ann bo",
      `ann append "Rain fell."`,
      "settle",
      "ann crash while saving",
      "ann new laptop",
      "settle",
      `ann expect "Rain fell."`,
      "ann crash",
      "ann new laptop",
      "settle",
      "ann restart",
    ]

    shown = ["tick 22: the copies agree", `  ann  "Rain fell."`, `  bo   "Rain fell."`]

    expect run_command("", input: lines(script)) == CommandResult {
      exit_code: 1,
      stdout: lines(shown),
      stderr: "merger: line 11: ann is already running\n",
    }
  })
}

test "messages from the old laptop still arrive, and those to its author go to the new one" {
  with_tool(() => {
    script = [
      "authors ann bo",
      `bo append "Go home"`,
      "settle",
      "network delay 3",
      `ann insert "Now. " at 0`,
      `bo append "!"`,
      "ann new laptop",
      "wait 3",
      "show",
      "settle",
    ]

    shown = [
      "tick 4: the copies differ",
      `  ann  ""  (lacks 12 operations)`,
      "       waiting for bo:7, to apply 1 insertion",
      `         after bo:7: "!"`,
      `  bo   "Now. Go home!"`,
      "tick 16: the copies agree",
      `  ann  "Now. Go home!"`,
      `  bo   "Now. Go home!"`,
    ]

    expect run_command("", input: lines(script)) == CommandResult { stdout: lines(shown) }
  })
}

test "a new laptop's links stay cut, and it gets back the clashes and the resolves" {
  with_tool(() => {
    script = [
      "authors ann bo cy",
      `ann append "A red door and teh key."`,
      "settle",
      `ann replace "red" with "blue"`,
      `bo replace "red" with "green"`,
      `ann replace "teh" with "the"`,
      `bo replace "teh" with "the"`,
      "settle",
      `ann resolve 1 with "blue"`,
      "settle",
      "cut ann bo",
      "cy offline",
      "ann new laptop",
      "settle",
      "ann clashes",
      "cy online",
      "settle",
      "ann clashes",
      `ann resolve 1 with "the"`,
      "settle",
    ]

    shown = [
      "tick 3: ann has 0 clashes",
      "tick 12: ann has 1 clash",
      `  1 at 16..22: "A blue door and " "thethe" " key."`,
      `    ann replaced "teh" with "the"`,
      `    bo replaced "teh" with "the"`,
      "tick 22: the copies agree",
      `  ann  "A blue door and the key."`,
      `  bo   "A blue door and the key."`,
      `  cy   "A blue door and the key."`,
    ]

    expect run_command("", input: lines(script)) == CommandResult { stdout: lines(shown) }
  })
}

test "a new laptop can edit before it has caught up" {
  with_tool(() => {
    script = [
      "authors ann bo",
      `ann append "Chapter one."`,
      "settle",
      "bo new laptop",
      "bo offline",
      `bo append "Notes. "`,
      "bo crash",
      "bo restart",
      "show",
      "bo online",
      "settle",
    ]

    shown = [
      "tick 1: the copies differ",
      `  ann  "Chapter one."  (lacks 7 operations)`,
      `  bo   "Notes. "  (offline, lacks 12 operations)`,
      "tick 12: the copies agree",
      `  ann  "Notes. Chapter one."  (1 clash)`,
      `  bo   "Notes. Chapter one."  (1 clash)`,
    ]

    expect run_command("", input: lines(script)) == CommandResult { stdout: lines(shown) }
  })
}

test "a new laptop that seems caught up doesn't displace words that only an absent coauthor has" {
  with_tool(() => {
    steps = [
      `ann append "One."`,
      "settle",
      "cut ann bo",
      `ann append " Two."`,
      "wait 1",
      "cy offline",
      "mend ann bo",
      "ann new laptop",
      "settle",
      `ann append " Three."`,
      "ann crash",
      "ann restart",
      `ann append " Four."`,
      "cy online",
      "settle",
    ]

    expect_agreement(["ann", "bo", "cy"], steps, 22, "One. Three. Four. Two.", "  (1 clash)")
  })
}
