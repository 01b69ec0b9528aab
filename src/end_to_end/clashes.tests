// Which edits clash, and how the clashes are listed.
import server/scenarios
import ../main { play, printing }

with scenarios

test "edits that overlap clash, two deletions don't, and mending by hand clears nothing" {
  script = `
    authors ann bo
    ann append "We walk to the very big old inn."
    settle
    ann delete "very big "
    bo delete "big old "
    ann insert "(" at 0
    bo insert "h" at 1
    settle
    bo replace "(Whe" with "We"
    settle
    ann clashes
    ann replace "walk" with "walked"
    bo insert "ed" after "walk"
    settle
    ann clashes
    bo delete 9..11
    settle
    ann clashes
    `

  shown = `
    tick 3: ann has 0 clashes
    tick 4: ann has 1 clash
      1 at 3..11: "We " "walkeded" " to the inn."
        ann replaced "walk" with "walked"
        bo inserted "ed"
    tick 5: ann has 1 clash
      1 at 3..9: "We " "walked" " to the inn."
        ann replaced "walk" with "walked"
        bo inserted "ed"
    tick 5: the copies agree
      ann  "We walked to the inn."  (1 clash)
      bo   "We walked to the inn."  (1 clash)
    `

  expect play(script) == printing(shown)
}

test "an edit isn't in a clash until all of it has taken effect" {
  script = `
    authors ann bo cy
    ann append "Call me"
    settle
    cut ann cy
    ann append " Ishmael"
    wait 1
    bo replace "me Ish" with "him Is"
    wait 1
    cy clashes
    cy insert "to " before "him"
    cy clashes
    show
    mend ann cy
    settle
    cy clashes
    `

  shown = `
    tick 3: cy has 0 clashes
    tick 3: cy has 0 clashes
    tick 3: the copies differ
      ann  "Call him Ismael"  (lacks 3 operations)
      bo   "Call him Ismael"  (lacks 3 operations)
      cy   "Call to him Is"  (lacks 8 operations)
           waiting for ann:8-11, to apply 4 deletions
    tick 12: cy has 1 clash
      1 at 5..14: "Call " "to him Is" "mael"
        bo replaced "me Ish" with "him Is"
        cy inserted "to "
    tick 12: the copies agree
      ann  "Call to him Ismael"  (1 clash)
      bo   "Call to him Ismael"  (1 clash)
      cy   "Call to him Ismael"  (1 clash)
    `

  expect play(script) == printing(shown)
}

test "an offline insertion doesn't take in the clashes inside a coauthor's text" {
  script = `
    authors ann bo cy
    ann append "Dawn. Dusk."
    settle
    cy offline
    cy insert "Lunch. " before "Dusk"
    ann insert "Noon was hto. " before "Dusk"
    wait 1
    ann replace "hto" with "hot"
    bo replace "hto" with "warm"
    bo replace "oo" with "OO"
    cy online
    settle
    cy clashes
    `

  shown = `
    tick 12: cy has 2 clashes
      1 at 6..31: "Dawn. " "Lunch. NOOn was warmhot. " "Dusk."
        ann inserted "Noon was hto. "
        cy inserted "Lunch. "
      2 at 22..29: "wn. Lunch. NOOn was " "warmhot" ". Dusk."
        ann replaced "hto" with "hot"
        bo replaced "hto" with "warm"
    tick 12: the copies agree
      ann  "Dawn. Lunch. NOOn was warmhot. Dusk."  (2 clashes)
      bo   "Dawn. Lunch. NOOn was warmhot. Dusk."  (2 clashes)
      cy   "Dawn. Lunch. NOOn was warmhot. Dusk."  (2 clashes)
    `

  expect play(script) == printing(shown)
}

test "a note on a blank laptop leaves the book's other clashes as they were" {
  script = `
    authors ann bo
    ann append "A red door and teh key."
    settle
    ann replace "red" with "blue"
    bo replace "red" with "green"
    ann replace "teh" with "the"
    bo replace "teh" with "the"
    settle
    ann new laptop
    ann append "Note."
    ann replace "." with ": "
    settle
    bo clashes
    bo resolve 1
    settle
    `

  shown = `
    tick 12: bo has 3 clashes
      1 at 0..38: "" "Note: A greenblue door and thethe key." ""
        ann inserted "A red door and teh key."
        ann inserted "Note."
        ann replaced "." with ": "
      2 at 8..17: "Note: A " "greenblue" " door and thethe key"
        ann replaced "red" with "blue"
        bo replaced "red" with "green"
      3 at 27..33: " greenblue door and " "thethe" " key."
        ann replaced "teh" with "the"
        bo replaced "teh" with "the"
    tick 13: the copies agree
      ann  "Note: A greenblue door and thethe key."  (2 clashes)
      bo   "Note: A greenblue door and thethe key."  (2 clashes)
    `

  expect play(script) == printing(shown)
}

test "a clash beside a lost character is listed, and can be resolved" {
  script = `
    authors ann bo
    ann append "See teh"
    settle
    ann offline
    ann append "."
    ann online
    ann replace "teh" with "the"
    bo replace "teh" with "the"
    wait 1
    ann new laptop
    settle
    bo clashes
    bo resolve 1 with "the"
    settle
    `

  shown = `
    tick 12: bo has 1 clash
      1 at 4..10: "See " "thethe" ""
        ann replaced "teh" with "the"
        bo replaced "teh" with "the"
    tick 13: the copies agree
      ann  "See the"
      bo   "See the"
    `

  expect play(script) == printing(shown)
}

test "an author's laptops can clash, and the earlier one's edit is listed first" {
  script = `
    authors ann bo
    ann append "Draft"
    ann delete 0..5
    ann append "Old."
    ann new laptop
    ann append "New."
    settle
    ann clashes
    ann resolve 1 with "Both."
    settle
    `

  shown = `
    tick 12: ann has 1 clash
      1 at 0..8: "" "Old.New." ""
        ann inserted "Draft"
        ann deleted "Draft"
        ann inserted "Old."
        ann inserted "New."
    tick 13: the copies agree
      ann  "Both."
      bo   "Both."
    `

  expect play(script) == printing(shown)
}

test "a tie goes by the order of authors, and only then by whose laptop is newer" {
  script = `
    authors ann bo
    bo append "b"
    ann append "1"
    ann new laptop
    ann append "2"
    ann new laptop
    ann append "3"
    settle
    bo clashes
    `

  shown = `
    tick 12: bo has 1 clash
      1 at 0..4: "" "b321" ""
        ann inserted "1"
        ann inserted "2"
        ann inserted "3"
        bo inserted "b"
    tick 12: the copies agree
      ann  "b321"  (1 clash)
      bo   "b321"  (1 clash)
    `

  expect play(script) == printing(shown)
}

test "an offline insertion clashes with each of a coauthor's before the same character" {
  script = `
    authors ann bo
    ann append "Go."
    settle
    bo offline
    ann insert " on" before "."
    ann insert " now" before "."
    bo insert " home" before "."
    bo online
    settle
    ann clashes
    `

  shown = `
    tick 12: ann has 1 clash
      1 at 2..14: "Go" " home on now" "."
        ann inserted " on"
        ann inserted " now"
        bo inserted " home"
    tick 12: the copies agree
      ann  "Go home on now."  (1 clash)
      bo   "Go home on now."  (1 clash)
    `

  expect play(script) == printing(shown)
}
