# Reviews

## 2027-01-07, second review, at 05fff47: one bug

### Bug: resolving clashes on a slow network takes minutes
Two authors each add a word every tick, and each accepts the clash as it comes back:

    awk 'BEGIN {
      print "authors ann bo\nnetwork delay 100"
      for (i = 1; i <= 750; i++) {
        print "ann append \"a \"\nbo append \"b \"\nwait 1"
        if (i >= 100) print "ann resolve 1\nbo resolve 1"
      }
      print "settle"
    }' > script
    tmp/main script

**The right answer** is to finish in seconds. That's 2,802 edits, resolves included, and 3,000
characters of prose, well within the "few thousand edits" of NOTES.md. README.md gives 0.1 s for a
`resolve` when 6,000 edits all collide, growing with the square of the edits. At that rate, these 1,302
resolves would take under 30 s.

**The program** took 212 s, and 231 s on a second run. It did end with copies that agree. With
`delay 200`, and resolves from round 200, it has fewer edits, but hadn't finished when it was stopped
at 570 s. All of these were timed three at a time, on four cores:

| The same script, but | Time |
|-|-|
| with no resolves | 0.1 s |
| with `clashes` in place of each `resolve 1` | 2.7 s |
| with only Ann resolving | 7 s |
| with a delay of 10, 25 or 50, and resolves from that round | 1.6 s, 7 s, 39 s |
| with four authors, 375 rounds and a delay of 50 | 116 s |

### What else was tried, on the built program
- 5,000 random sessions of two to four authors, in which the network changes as they go: up to 100% loss
  and repeats, delays of up to 2,000,000,000 ticks, the longest wait, torn writes, resolves and new
  laptops. Once reconnected, all the copies had the same prose and clashes, and each clash quoted the
  right range. `--trace` changed no result, time never ran backward, and adding a crash with an
  immediate restart changed no line of the trace.
- Restarting after one edit of 3,000,000 emoji, and a search for a phrase that nearly matches everywhere.
- A script through a link or a pipe, the program piped into itself, closed input and a full output.
  The edges of `--seed` and of positions, control characters, a byte order mark, and `#` in quotes.
- A novel with 2,000 replacements, 50 crashes and 20 new laptops on a lossy network (52 s), a novel
  typed back to front and delivered out of order (20 s), and 3,000 edits on their way for billions
  of ticks (0.3 s).

### For the owner to decide
**A restart gets slower with the history, and README.md gives no time for it.** It takes about 0.3 s
for a novel. It took 7 s in a contrived case: Ann replaces one character and types a novel on after it,
while Bo, offline, inserts 3,000 notes right after that character. Is that quick enough?

The six cases below are still open.

## 2027-01-07, at d5d88cf: no bug found

### What was tried, on the built program
- 30,000 random scripts against a separate model of the rules in NOTES.md, with one to five authors,
  every kind of edit, resolves, cut links, crashes and new laptops. Delays were fixed, and loss was 0%
  or 100%. The whole output matched each time.
- 2,000 random sessions with 40% loss, repeats, uneven delays, torn writes and new laptops. Each edit
  landed where it was typed, and no laptop lost a character that nobody had deleted. They all ended
  with the same prose and clashes, in the order that everyone had seen.
- Every Unicode character, raw and escaped, through a merge and a restart. Odd names, quotes, escapes
  and numbers, the longest wait and delay, and a script that's empty, missing or a folder.
- Novels of 500,000 characters, timed three at a time. The slowest was 2,000 edits and then 1,000
  resolves, at 64 s. Five authors took 45 s for 3,000 edits at 30% loss, and about as long to share
  the novel at 99% loss.

### For the owner to decide
These follow NOTES.md and README.md, so they aren't counted as bugs, but each could hurt an author.
The worst is first. Each script starts with `authors ann bo`.

**1. One lost character hides for good all that was typed on after it, even though coauthors hold that.**

    ann append "One."
    settle
    ann offline
    ann append " "
    ann online
    ann append "Chapter two."
    ann append " Chapter three."
    wait 1
    ann new laptop
    settle

Only the space was on the old laptop alone, but both copies end as "One.", with "waiting for ann:5, to
apply 27 insertions". No command shows those words or brings them back. One dropped message can do
what `offline` does here. Should there be a way to get them back?

**2. In the same way, a replacement can delete its passage and never show its text.**

    ann append "The cat sat."
    settle
    ann offline
    ann insert "big " before "cat"
    ann online
    ann replace "big cat sat" with "dog ran"
    wait 1
    ann new laptop
    settle

Both copies end as "The .", with a "waiting for" line. Bo has lost "cat sat", and never sees "dog ran".
Should half of an edit be able to take effect for good?

**3. A clash next to a lost character is never reported, and nothing warns of it.**

    ann append "See teh"
    settle
    ann offline
    ann append "."
    ann online
    ann replace "teh" with "the"
    bo replace "teh" with "the"
    wait 1
    ann new laptop
    settle

The copies agree on "See thethe", with no clash and no "waiting for" line, and `bo clashes` lists none.
Should an edit be counted when its words are shown, but an end of its place is lost?

**4. Typing on a blank laptop turns all of the book's clashes into one.**

    ann append "A red door and teh key."
    settle
    ann replace "red" with "blue"
    bo replace "red" with "green"
    ann replace "teh" with "the"
    bo replace "teh" with "the"
    settle
    ann new laptop
    ann append "Note."
    settle

The note collides with every edit in the book, so the two clashes, "greenblue" and "thethe", become one
that stretches over the whole manuscript. `resolve 1` then clears both unmended, and `resolve 1 with`
replaces the whole book. Should an edit on a blank copy collide so widely?

**5. Rewriting whole chapters uses a lot of memory,** since history is never discarded. On four laptops,
a novel and 50 replacements of a 20,000-character chapter took 2.5 GB. That's far fewer edits than the
few thousand that README.md allows for. Is that enough room?

**6. "Waiting for" can print the same line twice,** as `waiting for ann:1, to apply 1 insertion`, when two
of Ann's laptops each lost a character with that clock. Should it say which laptop?

Alternating insertions ("B1 A1 B2 A2") and an accent that moves when its letter is deleted are as
README.md says. The owner has already settled both.
