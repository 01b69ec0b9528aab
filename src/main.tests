// These tests run the real main on a simulated machine. Those here are about the command itself,
// and those in end_to_end/ have a file for each feature.
import server/scenarios { CommandResult, run_command }

with scenarios

// Runs the program, with the script on its standard input.
pub fn play(script: Str, arguments: Str = "", files: [(Str, [u8])] = []) -> CommandResult {
  var result = CommandResult {}
  scenarios.run(main, autostart: false, files: files, () => {
    result = run_command(arguments, input: script)
  })

  result
}

// How a script ends if all goes well.
pub fn printing(shown: Str) -> CommandResult { CommandResult { stdout: "{shown}\n" } }

// How it ends at a step that can't be done.
pub fn stopping(message: Str, shown: Str) -> CommandResult {
  CommandResult { exit_code: 1, stdout: "{shown}\n", stderr: "merger: {message}\n" }
}

// How it ends if it can't be read.
fn refusing(message: Str) -> CommandResult {
  CommandResult { exit_code: 2, stderr: "merger: {message}\n" }
}

test "plays a script, and ends by showing the copies once" {
  script = `
    authors ann bo
    ann append "Hi"
    settle
    `

  shown = `
    tick 1: the copies agree
      ann  "Hi"
      bo   "Hi"
    `

  expect play(script + each("\n", "\nshow\n")) == printing(shown)
}

test "a trace says what happens to each message" {
  script = `
    authors ann bo
    network loss 100%
    ann append "Hi"
    network loss 0% repeat 100% delay 2
    ann append "!"
    wait 2
    cut ann bo
    wait 8
    `

  shown = `
    tick 0: ann -> bo: 2 operations lost
    tick 0: ann -> bo: 1 operation repeated
    tick 2: ann -> bo: 1 operation delivered
    tick 2: ann -> bo: 1 operation delivered
    tick 10: ann -> bo: summary unreachable
    tick 10: bo -> ann: summary unreachable
    tick 10: the copies differ
      ann  "Hi!"
      bo   ""  (lacks 2 operations)
           waiting for ann:2, to apply 1 insertion
             after ann:2: "!"
    `

  expect play(script, "--trace") == printing(shown)
}

test "a trace of a script in a file goes on until the laptops have caught up" {
  script = `
    authors ann bo
    network loss 100%
    ann append "Fog"
    network loss 0% repeat 100% delay 2
    ann append "."
    wait 2
    network repeat 0% delay 1
    bo offline
    bo append "?"
    bo online
    settle
    `

  shown = `
    tick 0: ann -> bo: 3 operations lost
    tick 0: ann -> bo: 1 operation repeated
    tick 2: ann -> bo: 1 operation delivered
    tick 2: ann -> bo: 1 operation delivered
    tick 2: bo -> ann: 1 operation unreachable
    tick 11: ann -> bo: summary delivered
    tick 11: bo -> ann: summary delivered
    tick 12: bo -> ann: 1 operation delivered
    tick 12: ann -> bo: 3 operations delivered
    tick 12: the copies agree
      ann  "?Fog."  (1 clash)
      bo   "?Fog."  (1 clash)
    `

  expect play("", "night.txt --trace --seed 9", [("night.txt", script.bytes)]) == printing(shown)
}

test "a trace says when summaries pause, and tracing changes nothing else" {
  shown = `
    tick 10: nothing can be exchanged, so summaries pause until tick 5000
    tick 5001: ann -> bo: summary delivered
    tick 5001: bo -> ann: summary delivered
    tick 5005: the copies agree
      ann  ""
      bo   ""
    `

  expect play("authors ann bo\nwait 5005", "--trace") == printing(shown)

  script = `
    authors ann bo
    network loss 80% delay 1..9
    wait 5000
    ann append "Hi"
    settle
    `

  expect play(script, "--trace").stdout.ends_with(play(script).stdout)
}

test "a seed repeats a run exactly, and another seed gives another run" {
  script = `
    authors ann bo
    network loss 50% delay 1..9
    ann append "Hi"
    wait 200
    `

  expect play(script, "--trace --seed 5") == play(script, "--trace --seed 5")
  expect play(script, "--trace --seed 5") != play(script, "--trace --seed 6")
}

test "a power cut is reported when it strikes" {
  script = `
    authors ann bo
    bo crash while saving
    ann append "Hi"
    settle
    `

  shown = `
    tick 1: bo lost power while saving
    tick 1: the running copies agree
      ann  "Hi"
      bo   (crashed)
    `

  expect play(script) == printing(shown)
}

test "a step that can't be done stops the script, shows the copies and exits with 1" {
  (step, message) = each(
    (`bo append "x"`, "bo has crashed, and needs a restart"),
    ("bo clashes", "bo has crashed, and needs a restart"),
    ("bo resolve 1", "bo has crashed, and needs a restart"),
    ("ann resolve 0", "there's no clash 0, as this author's copy has 0 clashes"),
    ("ann restart", "ann is already running"),
    (`ann delete "Ho"`, `"Ho" isn't in this author's copy`),
    ("ann delete 1..3", "this author's copy ends at position 2"),
    (`ann expect "Ho"`, `expected ann to have "Ho", but found "Hi"`),
  )

  script = """
    authors ann bo
    ann append "Hi"
    bo crash
    {step}
    wait 5
    """

  shown = `
    tick 0: the running copies agree
      ann  "Hi"
      bo   (crashed)
    `

  expect play(script) == stopping("line 4: {message}", shown)
}

test "an expect that fails shows the copies, with who is crashed or offline" {
  script = `
    authors ann bo cy
    bo crash while saving
    cy offline
    ann append "Rain."
    settle
    cy expect "Rain."
    cy online
    settle
    `

  shown = `
    tick 1: bo lost power while saving
    tick 1: the copies differ
      ann  "Rain."
      bo   (crashed)
      cy   ""  (offline, lacks 5 operations)
    `

  expect play(script) == stopping(`line 6: expected cy to have "Rain.", but found ""`, shown)
}

test "a script that can't be read plays nothing and exits with 2" {
  expect play("authors ann bo\nshow\nann dance")
    == refusing("line 3: can't read this action: dance")
  expect play("", "x") == refusing(`"x": no such file or folder`)
  expect play("", "binary", [("binary", [u8(255)])]) == refusing("the script isn't UTF-8")
}

test "a mistake on the last line stops an earlier show from printing" {
  script = `
    authors ann bo
    ann append "Hi"
    show
    bo delete 2..1
    `

  expect play(script) == refusing("line 4: expected a range that runs forward, but found: 2..1")
}

test "a script can mix line ends, and have any characters in its names and its text" {
  script = `authors zoë maximilian # two`
    + "\r\n"
    + `zoë append "a\ud83d\ude42b # \u001b"`
    + "\rwait 4294967295\n"
    + `maximilian insert "\t" at 2`
    + "\rsettle\r"

  shown = `
    tick 4294967296: the copies agree
      zoë         "a🙂\tb # \u001b"
      maximilian  "a🙂\tb # \u001b"
    `

  expect play(script) == printing(shown)
}

test "a comment ends at a carriage return, so the steps after it are played" {
  result = play("authors ann # alone\rann append \"Hi\"\rann expect \"Ho\"\r")
  expect result.exit_code == 1
  expect result.stderr == "merger: line 3: expected ann to have \"Ho\", but found \"Hi\"\n"
}

test "half an emoji is refused, and not typed as another character" {
  script = `
    authors ann bo
    ann append "Hi \ud83d"
    ann append "\ude00"
    `

  expect play(script) == refusing(
    `line 2: expected whole characters, but found half a surrogate pair in: "Hi \ud83d"`
  )
}

const examples = embed "../examples/"

// Each example checks its own prose with `expect`.
test "every example ends with the prose that it expects" (seed: u64) {
  for (_, example) in examples {
    result = play("", "example --seed {seed}", [("example", example)])
    expect result.exit_code == 0 and result.stderr == ""
  }
}

const readme: Str = embed "../README.md"
const readme_script: Str = embed "../examples/clash.txt"

fn as_code_block(text: Str) -> Text {
  "\n\n" + text.lines().map(line => if line == "" { "" } else { "    {line}" }).join("\n") + "\n\n"
}

test "the script in README.md runs as shown" {
  result = play(readme_script)
  expect result.exit_code == 0
  expect readme.contains(as_code_block(readme_script))
    and readme.contains(as_code_block(result.stdout))
}
