# Notes

## Open questions about the spec
- **When is an edit "saved"?** The spec doesn't say. Here every edit is saved as it's made, before
  its author or anyone else sees it. Only an edit that's being written as the power fails can be
  lost, and then it's lost whole.
- **What is a "character"?** Here it's one Unicode code point, so an accent that's typed as a
  combining mark has an identity of its own.

## Rules that must always hold
1. If my laptop holds the same operations as yours, we read the same prose, whatever order they
   came in, and even if we typed at the same spot.
2. An operation that comes before the character it refers to is kept, and takes effect as soon as
   that character appears. Getting it twice changes nothing.
3. Deleting a passage removes only the characters that I could see. The words that you were adding
   inside it stay.
4. An edit that was saved is still there after a crash.
5. No two characters ever get the same identity, even if their author crashed in between.
6. What I type appears where I typed it, and nobody's edit reorders the text that's already there.
7. Laptops that can reach each other, even through a third, end up with all of each other's edits.
