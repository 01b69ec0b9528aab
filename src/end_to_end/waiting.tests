// The words that follow a character that hasn't arrived, and how they're quoted.
import server/scenarios
import ../main { play, printing }

with scenarios

test "waiting words are quoted as they were edited, with no line where none are left" {
  script = `
    authors ann bo
    ann offline
    ann append "abc"
    ann online
    ann insert "Rain \"fell\" all nihgt." after "a"
    ann replace "nihgt" with "night"
    ann delete " all"
    ann insert "cut" after "b"
    ann delete "cut"
    ann append "\nThe end."
    wait 1
    bo crash
    bo restart
    show
    settle
    `

  shown = `
    tick 1: the copies differ
      ann  "aRain \"fell\" night.bc\nThe end."
      bo   ""  (lacks 3 operations)
           waiting for ann:1-3, to apply 39 insertions and 12 deletions
             after ann:1: "Rain \"fell\" night."
             after ann:3: "\nThe end."
    tick 12: the copies agree
      ann  "aRain \"fell\" night.bc\nThe end."
      bo   "aRain \"fell\" night.bc\nThe end."
    `

  expect play(script) == printing(shown)
}

test "chapters that follow a lost space are quoted" {
  script = `
    authors ann bo
    ann append "One."
    settle
    ann offline
    ann append " "
    ann online
    ann append "Chapter two."
    ann append " Chapter three."
    wait 1
    ann new laptop
    settle
    `

  shown = `
    tick 12: the copies agree
      ann  "One."
           waiting for ann:5, to apply 27 insertions
             after ann:5: "Chapter two. Chapter three."
      bo   "One."
           waiting for ann:5, to apply 27 insertions
             after ann:5: "Chapter two. Chapter three."
    `

  expect play(script) == printing(shown)
}

test "a replacement whose anchor was lost is quoted" {
  script = `
    authors ann bo
    ann append "The cat sat."
    settle
    ann offline
    ann insert "big " before "cat"
    ann online
    ann replace "big cat sat" with "dog ran"
    wait 1
    ann new laptop
    settle
    `

  shown = `
    tick 12: the copies agree
      ann  "The ."
           waiting for ann:13-16, to apply 7 insertions and 4 deletions
             after ann:13: "dog ran"
      bo   "The ."
           waiting for ann:13-16, to apply 7 insertions and 4 deletions
             after ann:13: "dog ran"
    `

  expect play(script) == printing(shown)
}

test "words that follow a lost character wait for good, and settling still ends" {
  script = `
    authors ann bo
    ann offline
    ann append "a"
    ann online
    ann append "b"
    ann new laptop
    ann offline
    ann append "cd"
    ann online
    ann append "ef"
    ann new laptop
    ann append "Again"
    settle
    `

  shown = `
    tick 12: the copies agree
      ann  "Again"
           waiting for ann:1, to apply 1 insertion
             after ann:1: "b"
           waiting for ann:2, to apply 2 insertions
             after ann:2: "ef"
      bo   "Again"
           waiting for ann:1, to apply 1 insertion
             after ann:1: "b"
           waiting for ann:2, to apply 2 insertions
             after ann:2: "ef"
    `

  expect play(script) == printing(shown)
}

test "each of an author's laptops has its own waiting lines, the earlier one's first" {
  script = `
    authors ann bo cy
    cut ann cy
    cut bo cy
    bo append "xy"
    wait 1
    ann append "a"
    mend bo cy
    wait 1
    bo append "1"
    bo delete "xy"
    wait 1
    ann new laptop
    ann offline
    ann append "c"
    ann online
    mend ann cy
    ann append "2"
    wait 1
    show
    settle
    `

  shown = `
    tick 4: the copies differ
      ann  "c2"  (lacks 6 operations)
      bo   "a1"  (lacks 1 operation)
           waiting for ann:1, to apply 1 insertion
             after ann:1: "2"
      cy   ""  (lacks 4 operations)
           waiting for ann:3, to apply 1 insertion
             after ann:3: "1"
           waiting for ann:1, to apply 1 insertion
             after ann:1: "2"
           waiting for bo:1-2, to apply 2 deletions
    tick 12: the copies agree
      ann  "a1c2"  (1 clash)
      bo   "a1c2"  (1 clash)
      cy   "a1c2"  (1 clash)
    `

  expect play(script) == printing(shown)
}
