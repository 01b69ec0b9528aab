# Notes

## Open questions about the spec
None.

## Rules that must always hold
1. If my laptop holds the same operations as yours, we read the same prose, show the same waiting
   words and list the same clashes. That's so whatever order they came in, whoever has crashed, and
   even if we typed at the same spot.
2. An operation that comes before the character it refers to is kept, and takes effect as soon as
   that character appears. Getting it twice changes nothing.
3. Deleting a passage or resolving a clash removes only the characters that I could see. The words
   that you were adding inside it stay.
4. An edit is saved before anyone sees it, even its author, and once saved it survives a crash.
5. No two characters ever get the same identity, even if their author crashed or got a new laptop in
   between.
6. What I type appears where I typed it, and nobody's edit reorders the text that's already there.
7. Laptops that can reach each other, even through a third, end up with all of each other's edits.
8. No laptop or message ever holds just a part of an edit, so I can't split your words unless I type
   inside them on purpose. An edit is one `append`, `insert`, `delete`, `replace` or `resolve`.
9. My replacement stands where the old passage stood, even if that was one character, and what's typed
   on after its text goes with it. What you added just before the passage stays before it, and what you
   added just after stays after.
10. No collision is cleared until someone who had both edits in one clash resolves it, and then it
    never comes back.
11. If we both typed over one character without knowing, then once both edits have taken effect they
    clash until resolved, whatever was lost around them.
12. My new laptop holds only the edits that were made on it or have reached it, and getting it takes
    nothing from a coauthor's copy.
13. Every character that my laptop holds, and holds no deletion of, is shown exactly once, in the prose
    or below "waiting for".

## Other rules

### Edits and clashes
- Replacing an empty range is a plain insertion.
- Each operation of an edit waits for its own character, so a deletion may have hidden only those of
  its characters that have arrived. An edit has wholly taken effect, and counts toward clashes, once
  none of its operations is waiting, even if its neighbors haven't appeared.
- An edit that neither removes nor types anything collides with nothing. That includes a resolve that
  accepts the prose, or that replaces an empty stretch with no text.
- A clash's stretch is the prose now shown from the first to the last character, hidden or not, that
  its edits typed or removed.
- A clash's edits go in the order of `authors`, and then oldest first, where all from an earlier laptop
  count as older. Clashes go by their first character, and on a tie, by their first edits in that same
  order.
- A resolve is one edit: the operations of its replace, if any, and then one that names the clash's
  edits and waits for nothing. So it clears their collisions even while its replace is waiting, but
  only on a laptop that it has reached. One that's lost with its laptop has cleared nothing.

### The network and crashes
- Laptops trust each other. A message may be lost, late or repeated, but is never altered or forged.
- A message is dropped if its link is down when it's sent or when it's due, or if its recipient is
  crashed when it's due. One that's on its way survives its sender's crash.
- A new edit goes out as one message, or as none if it has no operations. In answer to a summary, a
  message ends with the edit that brings it to 256 operations or more, and the answer with the edit
  that brings it to 16,384 or more, or else when nothing is lacking.
- A laptop sends its summary every 10 ticks, or every twice the longest delay if that's more. When more
  than 100 rounds in a row couldn't bring anything new, the simulator plays only the last, and
  `--trace` says so.
- `settle` first lets the messages that are on their way arrive. At 100% loss it then stops, since
  nobody can reach anybody.
- `crash while saving` waits for the next write, whether of an own edit or of a peer's operations,
  and even across a restart. The interrupted save may turn out to be on the disk, whole.
- A crashed laptop can't edit, list or resolve clashes, crash or be checked by `expect`, and a running
  one can't restart.

### The report
- "The copies agree" compares the prose of the running laptops, and "lacks" counts the operations
  that other running laptops hold.
- "Waiting for" lists only characters that haven't arrived. Those that have arrived and are waiting
  themselves are counted among the insertions that are held up. Characters from each of an author's
  laptops have lines of their own, the earlier laptop's first.
- Below its "waiting for" line, each missing character has an "after" line, oldest first. That quotes
  all the text that waits for it, directly or through other text, in the manuscript's order. If all of
  that has been deleted, there's no line.

### Scripts
- A step that can't be done stops the script, after showing the copies. A script that can't be read
  plays nothing.
- Clashes are numbered from 1, so `resolve 0` is a step that can't be done. A script can't be read if it
  has `resolve -1`, or an escape for half a surrogate pair, such as a lone `\ud83d`.
- A script's lines may end with LF, CR LF or CR.
- An author's name is any one word but a command's. A wait or a delay is at most 4,294,967,295 ticks.
