// What a new laptop starts with, gets back and can do.
import server/scenarios
import ../main { play, printing, stopping }

with scenarios

test "a new laptop starts blank, and gets its author's own edits back" {
  script = `
    authors ann bo
    ann append "Call me"
    settle
    bo append " Ishmael."
    settle
    ann new laptop
    show
    settle
    `

  shown = `
    tick 2: the copies differ
      ann  ""  (lacks 16 operations)
      bo   "Call me Ishmael."
    tick 12: the copies agree
      ann  "Call me Ishmael."
      bo   "Call me Ishmael."
    `

  expect play(script) == printing(shown)
}

test "what was only on the old laptop is lost, and its author stays offline" {
  script = `
    authors ann bo
    ann append "One."
    settle
    ann offline
    ann append " Two."
    bo insert "Zero. " at 0
    ann new laptop
    settle
    show
    ann online
    settle
    `

  shown = `
    tick 1: the copies differ
      ann  ""  (offline, lacks 10 operations)
      bo   "Zero. One."
    tick 12: the copies agree
      ann  "Zero. One."
      bo   "Zero. One."
    `

  expect play(script) == printing(shown)
}

test "a new laptop is running, and has no power cut coming" {
  script = `
    authors ann bo
    ann append "Rain fell."
    settle
    ann crash while saving
    ann new laptop
    settle
    ann expect "Rain fell."
    ann crash
    ann new laptop
    settle
    ann restart
    `

  shown = `
    tick 22: the copies agree
      ann  "Rain fell."
      bo   "Rain fell."
    `

  expect play(script) == stopping("line 11: ann is already running", shown)
}

test "messages from the old laptop still arrive, and those to its author go to the new one" {
  script = `
    authors ann bo
    bo append "Go home"
    settle
    network delay 3
    ann insert "Now. " at 0
    bo append "!"
    ann new laptop
    wait 3
    show
    settle
    `

  shown = `
    tick 4: the copies differ
      ann  ""  (lacks 12 operations)
           waiting for bo:7, to apply 1 insertion
             after bo:7: "!"
      bo   "Now. Go home!"
    tick 16: the copies agree
      ann  "Now. Go home!"
      bo   "Now. Go home!"
    `

  expect play(script) == printing(shown)
}

test "a new laptop's links stay cut, and it gets back the clashes and the resolves" {
  script = `
    authors ann bo cy
    ann append "A red door and teh key."
    settle
    ann replace "red" with "blue"
    bo replace "red" with "green"
    ann replace "teh" with "the"
    bo replace "teh" with "the"
    settle
    ann resolve 1 with "blue"
    settle
    cut ann bo
    cy offline
    ann new laptop
    settle
    ann clashes
    cy online
    settle
    ann clashes
    ann resolve 1 with "the"
    settle
    `

  shown = `
    tick 3: ann has 0 clashes
    tick 12: ann has 1 clash
      1 at 16..22: "A blue door and " "thethe" " key."
        ann replaced "teh" with "the"
        bo replaced "teh" with "the"
    tick 22: the copies agree
      ann  "A blue door and the key."
      bo   "A blue door and the key."
      cy   "A blue door and the key."
    `

  expect play(script) == printing(shown)
}

test "a new laptop can edit before it has caught up" {
  script = `
    authors ann bo
    ann append "Chapter one."
    settle
    bo new laptop
    bo offline
    bo append "Notes. "
    bo crash
    bo restart
    show
    bo online
    settle
    `

  shown = `
    tick 1: the copies differ
      ann  "Chapter one."  (lacks 7 operations)
      bo   "Notes. "  (offline, lacks 12 operations)
    tick 12: the copies agree
      ann  "Notes. Chapter one."  (1 clash)
      bo   "Notes. Chapter one."  (1 clash)
    `

  expect play(script) == printing(shown)
}

test "a new laptop edits, restarts and clashes as its author" {
  script = `
    authors ann bo
    ann append "The grey cat sat."
    settle
    ann new laptop
    settle
    ann replace "grey" with "white"
    bo replace "grey" with "black"
    ann crash
    ann restart
    ann expect "The white cat sat."
    settle
    bo clashes
    `

  shown = `
    tick 13: bo has 1 clash
      1 at 4..14: "The " "blackwhite" " cat sat."
        ann replaced "grey" with "white"
        bo replaced "grey" with "black"
    tick 13: the copies agree
      ann  "The blackwhite cat sat."  (1 clash)
      bo   "The blackwhite cat sat."  (1 clash)
    `

  expect play(script) == printing(shown)
}

test "a new laptop that seems caught up doesn't displace words that only an absent coauthor has" {
  script = `
    authors ann bo cy
    ann append "One."
    settle
    cut ann bo
    ann append " Two."
    wait 1
    cy offline
    mend ann bo
    ann new laptop
    settle
    ann append " Three."
    ann crash
    ann restart
    ann append " Four."
    cy online
    settle
    `

  shown = `
    tick 22: the copies agree
      ann  "One. Three. Four. Two."  (1 clash)
      bo   "One. Three. Four. Two."  (1 clash)
      cy   "One. Three. Four. Two."  (1 clash)
    `

  expect play(script) == printing(shown)
}
