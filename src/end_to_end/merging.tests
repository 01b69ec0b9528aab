// Edits stay whole, and replacements stand where their passages stood.
import server/scenarios
import ../main { play, printing }

with scenarios

test "an edit at the end of a full answer isn't split by what a coauthor appends" {
  filler = "x".repeat(8190)
  script = """
    authors ann bo
    bo offline
    ann append "{filler}"
    ann delete 0..8190
    ann append "Ishmael."
    bo online
    wait 12
    bo append " The end."
    wait 100
    """

  shown = `
    tick 112: the copies agree
      ann  "Ishmael. The end."
      bo   "Ishmael. The end."
    `

  expect play(script) == printing(shown)
}

test "an edit that's longer than an answer is passed on whole, even after a restart" {
  filler = "x".repeat(16_380)
  script = """
    authors ann bo cy
    cut ann cy
    cy offline
    ann append "{filler}Ishmael."
    wait 100
    bo crash
    bo restart
    cy online
    wait 12
    cy append " The end."
    wait 100
    ann delete 0..16380
    wait 100
    """

  shown = `
    tick 312: the copies agree
      ann  "Ishmael. The end."
      bo   "Ishmael. The end."
      cy   "Ishmael. The end."
    `

  expect play(script) == printing(shown)
}

test "a replaced full stop stays before what a coauthor appends" {
  script = `
    authors ann bo
    ann append "She left."
    settle
    ann replace "." with "!"
    bo insert "had " before "left"
    bo append " Rain fell."
    settle
    `

  shown = `
    tick 2: the copies agree
      ann  "She had left! Rain fell."  (1 clash)
      bo   "She had left! Rain fell."  (1 clash)
    `

  expect play(script) == printing(shown)
}

test "words stay on their side of a replaced letter, even after a restart" {
  script = `
    authors ann bo
    ann append "I saw a cat"
    settle
    bo offline
    ann replace "I" with "We"
    bo append " on the mat"
    bo insert " never" after "I"
    bo insert "No. " before "I"
    bo online
    settle
    ann crash
    ann restart
    `

  shown = `
    tick 12: the copies agree
      ann  "No. We never saw a cat on the mat"  (1 clash)
      bo   "No. We never saw a cat on the mat"  (1 clash)
    `

  expect play(script) == printing(shown)
}

test "two replacements keep their order, and both go before a plain insertion" {
  script = `
    authors ann bo cy
    ann append "She left."
    settle
    ann replace "." with "!"
    bo replace "." with "?"
    cy insert "had " before "left"
    cy append " Rain fell."
    settle
    `

  shown = `
    tick 2: the copies agree
      ann  "She had left?! Rain fell."  (1 clash)
      bo   "She had left?! Rain fell."  (1 clash)
      cy   "She had left?! Rain fell."  (1 clash)
    `

  expect play(script) == printing(shown)
}

test "a replacement that had to wait for its anchor still goes first" {
  script = `
    authors ann bo cy dee
    cut ann dee
    ann append "Go."
    wait 1
    bo replace "." with "!"
    cy insert " home" after "Go"
    cy append " Now."
    wait 1
    show
    dee crash
    dee restart
    settle
    `

  shown = `
    tick 2: the copies differ
      ann  "Go home! Now."  (1 clash)
      bo   "Go home! Now."  (1 clash)
      cy   "Go home! Now."  (1 clash)
      dee  ""  (lacks 3 operations)
           waiting for ann:2-3, to apply 11 insertions and 1 deletion
             after ann:2: " home"
             after ann:3: "! Now."
    tick 12: the copies agree
      ann  "Go home! Now."  (1 clash)
      bo   "Go home! Now."  (1 clash)
      cy   "Go home! Now."  (1 clash)
      dee  "Go home! Now."  (1 clash)
    `

  expect play(script) == printing(shown)
}

test "a replacement goes before what a coauthor adds after the passage's first character" {
  script = `
    authors ann bo
    ann append "I see a cat"
    settle
    ann replace "a cat" with "dogs"
    bo insert "can just " before "see"
    bo insert " barking" after "see a"
    settle
    `

  shown = `
    tick 2: the copies agree
      ann  "I can just see dogs barking"  (1 clash)
      bo   "I can just see dogs barking"  (1 clash)
    `

  expect play(script) == printing(shown)
}

test "replacing an empty range is a plain insertion" {
  script = `
    authors ann bo
    ann append "a cat"
    settle
    ann replace 1..1 with " black"
    bo insert " big" at 1
    settle
    `

  shown = `
    tick 2: the copies agree
      ann  "a big black cat"  (1 clash)
      bo   "a big black cat"  (1 clash)
    `

  expect play(script) == printing(shown)
}
