// Resolving a clash, and what a resolve does and doesn't clear.
import server/scenarios
import ../main { play, printing, stopping }

with scenarios

test "two replacements of one word clash, until one author resolves them" {
  script = `
    authors ann bo
    ann append "The grey cat sat."
    settle
    ann clashes
    ann replace "grey" with "white"
    bo replace "grey" with "black"
    settle
    show
    bo clashes
    ann resolve 1 with "white"
    show
    settle
    bo clashes
    `

  shown = `
    tick 1: ann has 0 clashes
    tick 2: the copies agree
      ann  "The blackwhite cat sat."  (1 clash)
      bo   "The blackwhite cat sat."  (1 clash)
    tick 2: bo has 1 clash
      1 at 4..14: "The " "blackwhite" " cat sat."
        ann replaced "grey" with "white"
        bo replaced "grey" with "black"
    tick 2: the copies differ
      ann  "The white cat sat."
      bo   "The blackwhite cat sat."  (lacks 16 operations, 1 clash)
    tick 3: bo has 0 clashes
    tick 3: the copies agree
      ann  "The white cat sat."
      bo   "The white cat sat."
    `

  expect play(script) == printing(shown)
}

test "clashes are listed in order, and numbered afresh after each resolve" {
  script = `
    authors ann bo cy
    ann append "It was a dark night at the café. The dog barked twice. Nobody came to the door.\n"
    settle
    cy append "Dawn broke."
    cy insert "old " before "dog"
    bo replace "twice" with "once"
    ann delete "The dog barked twice. "
    ann append "Rain"
    ann append " fell."
    settle
    cy clashes
    bo resolve 1 with ""
    bo append " The end."
    bo clashes
    bo resolve 1 with "Rain fell. Dawn broke."
    settle
    `

  shown = `
    tick 2: cy has 2 clashes
      1 at 33..41: " night at the café. " "old once" "Nobody came to the d"
        ann deleted "The dog barked twice. "
        bo replaced "twice" with "once"
        cy inserted "old "
      2 at 66..87: "y came to the door.\n" "Rain fell.Dawn broke." ""
        ann inserted "Rain"
        ann inserted " fell."
        cy inserted "Dawn broke."
    tick 2: bo has 1 clash
      1 at 58..79: "y came to the door.\n" "Rain fell.Dawn broke." " The end."
        ann inserted "Rain"
        ann inserted " fell."
        cy inserted "Dawn broke."
    tick 3: the copies agree
      ann  "It was a dark night at the café. Nobody came to the door.\nRain fell. Dawn broke. The end."
      bo   "It was a dark night at the café. Nobody came to the door.\nRain fell. Dawn broke. The end."
      cy   "It was a dark night at the café. Nobody came to the door.\nRain fell. Dawn broke. The end."
    `

  expect play(script) == printing(shown)
}

test "accepting the prose is one operation, which works offline and survives a crash" {
  script = `
    authors ann bo cy
    ann append "a cat"
    settle
    ann insert "black " before "cat"
    bo insert "big " before "cat"
    settle
    cut ann cy
    cy offline
    cy resolve 1
    cy crash
    cy restart
    show
    cy online
    network repeat 100%
    settle
    ann clashes
    `

  shown = `
    tick 2: the copies agree
      ann  "a big black cat"  (lacks 1 operation, 1 clash)
      bo   "a big black cat"  (lacks 1 operation, 1 clash)
      cy   "a big black cat"  (offline)
    tick 22: ann has 0 clashes
    tick 22: the copies agree
      ann  "a big black cat"
      bo   "a big black cat"
      cy   "a big black cat"
    `

  expect play(script) == printing(shown)
}

test "two resolves of one clash can clash in turn" {
  script = `
    authors ann bo
    ann append "teh end"
    settle
    ann replace "teh" with "the"
    bo replace "teh" with "the"
    settle
    ann resolve 1 with "The"
    bo resolve 1 with "the"
    settle
    ann clashes
    bo resolve 1 with "The"
    settle
    `

  shown = `
    tick 3: ann has 1 clash
      1 at 0..6: "" "theThe" " end"
        ann replaced "thethe" with "The"
        bo replaced "thethe" with "the"
    tick 4: the copies agree
      ann  "The end"
      bo   "The end"
    `

  expect play(script) == printing(shown)
}

test "a latecomer's edit collides with edits that were resolved without it" {
  script = `
    authors ann bo cy
    ann append "The grey cat sat."
    settle
    cy offline
    cy replace "grey" with "ginger"
    ann replace "grey" with "white"
    bo replace "grey" with "off-"
    settle
    bo resolve 1
    settle
    show
    cy online
    settle
    bo clashes
    `

  shown = `
    tick 3: the copies differ
      ann  "The off-white cat sat."  (lacks 10 operations)
      bo   "The off-white cat sat."  (lacks 10 operations)
      cy   "The ginger cat sat."  (offline, lacks 18 operations)
    tick 12: bo has 1 clash
      1 at 4..19: "The " "gingeroff-white" " cat sat."
        ann replaced "grey" with "white"
        bo replaced "grey" with "off-"
        cy replaced "grey" with "ginger"
    tick 12: the copies agree
      ann  "The gingeroff-white cat sat."  (1 clash)
      bo   "The gingeroff-white cat sat."  (1 clash)
      cy   "The gingeroff-white cat sat."  (1 clash)
    `

  expect play(script) == printing(shown)
}

test "resolving a clash that isn't there stops the script" {
  script = `
    authors ann bo
    ann append "Yes."
    bo append "No."
    settle
    ann clashes
    ann resolve 2 with "Maybe."
    ann append " Never typed."
    `

  shown = `
    tick 1: ann has 1 clash
      1 at 0..7: "" "No.Yes." ""
        ann inserted "Yes."
        bo inserted "No."
    tick 1: the copies agree
      ann  "No.Yes."  (1 clash)
      bo   "No.Yes."  (1 clash)
    `

  expect play(script)
    == stopping("line 6: there's no clash 2, as this author's copy has 1 clash", shown)
}

test "two authors accept a clash as it comes back, every tick, on a slow network" {
  set_time_limit(120s)
  var script = "authors ann bo\nnetwork delay 100\n"
  for round in 1..=300 {
    script.add("ann append \"a \"\nbo append \"b \"\nwait 1\n")
    if round >= 100 { script.add("ann resolve 1\nbo resolve 1\n") }
  }

  prose = "b ".repeat(100) + "a b ".repeat(200) + "a ".repeat(100)
  shown = """
    tick 400: the copies agree
      ann  "{prose}"  (1 clash)
      bo   "{prose}"  (1 clash)
    """

  expect play(script + "settle") == printing(shown)
}

test "a resolve clears its clash while one of its deletions is still waiting" {
  script = `
    authors ann bo
    ann append "a cat"
    settle
    ann insert "big " before "cat"
    bo insert "old " before "cat"
    settle
    ann offline
    ann insert "x" after "old"
    ann online
    ann resolve 1 with "fat "
    wait 1
    bo clashes
    show
    settle
    `

  shown = `
    tick 3: bo has 0 clashes
    tick 3: the copies agree
      ann  "a fat cat"
      bo   "a fat cat"  (lacks 1 operation)
           waiting for ann:10, to apply 1 deletion
    tick 12: the copies agree
      ann  "a fat cat"
      bo   "a fat cat"
    `

  expect play(script) == printing(shown)
}

test "a clash whose stretch was deleted by hand is still listed, and can be resolved" {
  script = `
    authors ann bo cy
    ann append "one five six"
    settle
    bo insert "two four " before "five"
    settle
    cy insert "three " before "four"
    settle
    ann delete "two three four "
    bo replace "f" with "F"
    cy replace "ix" with "even"
    settle
    cy clashes
    ann delete "F"
    settle
    bo clashes
    bo resolve 1 with ""
    settle
    `

  shown = `
    tick 4: cy has 1 clash
      1 at 4..5: "one " "F" "five seven"
        ann deleted "two three four "
        bo replaced "f" with "F"
    tick 5: bo has 1 clash
      1 at 4..4: "one " "" "five seven"
        ann deleted "two three four "
        bo replaced "f" with "F"
    tick 6: the copies agree
      ann  "one five seven"
      bo   "one five seven"
      cy   "one five seven"
    `

  expect play(script) == printing(shown)
}
