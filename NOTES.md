# Notes

## Open questions
- The spec gives no file formats. Both books are UTF-8 text, with a heading line for each chapter that says whether it's free or paid. A store's own export has to be converted to that.
- Are spaces, line breaks, invisible characters and chapter titles "master characters"? Stores reflow and retitle as they please, so they aren't: they're never compared or counted. Positions still count them.
- How short is "a short stock phrase"? Under 30 characters, or under 120 if the master uses it more than once.
- The master alone can't tell an outdated revision from a store's own edit. Both are reported, and a difference is called outdated only if an earlier edition is supplied and has the store's wording.

## Rules that must always hold
1. Every character of my master is counted exactly once, as present, altered or missing.
2. Nothing is called present unless the store really has it.
3. Every position points at the right place in the file that I supplied.
4. Moving a chapter boundary never counts as lost text.
5. A short stock phrase never establishes a match.
6. Matched text on the wrong side of the paywall is always reported, and text on the right side never is.

## Other rules
- Punctuation is text. A store's own quotation marks belong in the equivalents.
- Groups of equivalents that share a character merge, so `发 發` and `发 髮` make 發 and 髮 the same too.
- A notice is found anywhere, even across a line or a chapter boundary, and the longest one wins. It isn't skipped where it matches the master along with eight more characters, as the author wrote it there.
- Text beside a match is altered, and not missing and added, if both versions are under 30 characters, or both are at most 500 and share a third of the longer.
- Changes with fewer than four characters between them are one change, and those characters count as altered.
- A dropped character is missing and an inserted one is added, however few there are.
- If the store has a character twice, the better copy gives its status. Altered wording is reported in every copy, but text is missing only if no copy has it.
- Of two copies, the one in the shorter passage is the repeat. Where a chapter starts by going back over the last one's end, the second is.
- Misplaced passages are the least text that would have to move to put the rest in order.
- Every copy is checked against the paywall. Only unchanged wording starts or ends a paywall finding, which runs across small edits.
- A match that reaches fewer than 30 characters into a master chapter, and is followed by other text, doesn't count there if the rest of that chapter is missing.
- Text that's no longer in the master is exposed if it's free in the store and was paid in an earlier edition.
- Chapters are numbered by their place in the file, whatever their titles say.
- A master with no text is refused, but an empty export is checked. A file of 4 GiB or more is refused.
