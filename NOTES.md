# Notes

## Open questions about the spec
None.

## Rules that must always hold
1. If my laptop holds the same operations as yours, we read the same prose, whatever order they
   came in, and even if we typed at the same spot.
2. An operation that comes before the character it refers to is kept, and takes effect as soon as
   that character appears. Getting it twice changes nothing.
3. Deleting a passage removes only the characters that I could see. The words that you were adding
   inside it stay.
4. An edit that was saved is still there after a crash.
5. No two characters ever get the same identity, even if their author crashed or got a new laptop in
   between.
6. What I type appears where I typed it, and nobody's edit reorders the text that's already there.
7. Laptops that can reach each other, even through a third, end up with all of each other's edits.
8. My laptop never holds just a part of your edit, so I can't split your words unless I type inside
   them on purpose. An edit is one `append`, `insert`, `delete`, `replace` or `resolve`.
9. My replacement stands where the old passage stood, even if that was one character. What you added
   just before the passage stays before it, and what you added just after stays after.
10. If my laptop holds the same operations as yours, we show the same waiting words and list the same
    clashes, whatever order they came in, and whoever has crashed.
11. No collision is cleared until someone who had both edits in one clash resolves it, and then it
    never comes back.
12. Resolving never takes away words that I hadn't seen.
13. My new laptop holds only the edits that were made on it or have reached it.
14. Getting a new laptop takes nothing from a coauthor's copy.
15. Every character that my laptop holds, and holds no deletion of, is shown exactly once, in the prose
    or below "waiting for".
16. If we both typed over one character without knowing, then once both edits have taken effect they
    clash until resolved, whatever was lost around them.

## Other rules
- Laptops trust each other. A message may be lost, late or repeated, but is never altered or forged.
- A disk keeps what it has reported saved.
- Every edit is saved as it's made, before its author or anyone else sees it. Only an edit that's being
  written as the power fails can be lost, and then it's lost whole.
- A character is one Unicode code point. An accent that's typed as a combining mark has an identity of
  its own, and deleting its letter leaves it on the one before.
- A session is a novel, a handful of authors and a few thousand edits. Larger ones needn't be quick.
- Two authors who each make several separate insertions at one spot, each in front of their last,
  may find those insertions alternating.
- A replacement is anchored on the first character that it replaces, and goes before every plain
  insertion at that anchor. What's typed on after its text goes with it.
- Replacing an empty range is a plain insertion.
- A laptop sends its summary every 10 ticks, or every twice the longest delay if that's more.
- No message has part of an edit. A new edit goes out as one message, or as none if it has no
  operations. In answer to a summary, a message ends with the edit that brings it to 256 operations or
  more, and the answer with the edit that brings it to 16,384 or more, or else when nothing is lacking.
- When more than 100 rounds of summaries in a row couldn't bring anything new, the simulator plays
  only the last, and `--trace` says so. So even the longest wait is soon over.
- Edits may arrive in any order, and each operation waits for its own character. So a deletion that's
  held whole may have hidden only those of its characters that have arrived.
- A message is dropped if its link is down when it's sent or when it's due, or if its recipient is
  crashed when it's due. One that's on its way survives its sender's crash.
- `settle` first lets the messages that are on their way arrive. At 100% loss it then stops, since
  nobody can reach anybody.
- `crash while saving` waits for the next write, whether of an own edit or of a peer's operations,
  and even across a restart. The interrupted save may turn out to be on the disk, whole.
- An edit's neighbors are the characters that its author saw just before and just after it, or the
  manuscript's start or end. Two edits overlap if they have the same neighbor before, or the same
  neighbor after, or if one removed a character that the other removed or had as a neighbor.
- Two edits collide if they overlap, at least one typed text, and each was made before the other had
  wholly taken effect on the laptop that made it. For that, it's enough that all of the other's
  operations had taken effect there, even if its neighbors hadn't appeared.
- A laptop counts an edit once all of it has taken effect, even if its neighbors haven't appeared.
- An edit that neither removes nor types anything collides with nothing. That includes a resolve that
  accepts the prose, or that replaces an empty stretch with no text.
- A clash is all the edits that are joined by collisions. Its stretch is the prose now shown from the
  first to the last character, hidden or not, that they typed or removed.
- A clash's edits go in the order of `authors`, and then oldest first. Clashes go by their first
  character, and on a tie, by their first edits in that same order.
- A resolve is one edit: the operations of its replace, if any, and then one that names the clash's
  edits and waits for nothing. So it clears their collisions even while its replace is waiting.
- Clashes are numbered from 1, so `resolve 0` is a step that can't be done. A clash's number is read
  as a position is, so a script with `resolve -1` can't be read.
- What was only on an old laptop is lost with it. So an operation that refers to a lost character waits
  for good, and a lost resolve has cleared nothing.
- A new laptop has seen only what has reached it. So its edits can collide with those that the same
  author made on an earlier one, and it lists a resolved clash until the resolve reaches it too.
- An edit on an author's earlier laptop is older than any on a later one, whatever their clocks. If
  insertions from the two tie at one anchor, the later laptop's goes first.
- "Waiting for" names a character by its author and its clock, whichever laptop it was typed on. Each
  laptop's characters have lines of their own, the earlier laptop's first.
- A crashed laptop can't edit, list or resolve clashes, crash or be checked by `expect`, and a running
  one can't restart.
- "The copies agree" compares the prose of the running laptops, and "lacks" counts the operations
  that other running laptops hold.
- "Waiting for" lists only characters that haven't arrived. Those that have arrived and are waiting
  themselves are counted among the insertions that are held up.
- Below its "waiting for" line, each missing character has an "after" line, oldest first. That quotes all
  the text that waits for it, directly or through other text, in the manuscript's order and never
  shortened. It leaves out what the laptop holds a deletion of, and if that's everything, there's no line.
- A step that can't be done stops the script, after showing the copies. A script that can't be read
  plays nothing.
- A script's lines may end with LF, CR LF or CR.
- A script can't be read if it has an escape for half a surrogate pair, such as a lone `\ud83d`.
- An author's name is any one word but a command's. A wait or a delay is at most 4,294,967,295 ticks.
