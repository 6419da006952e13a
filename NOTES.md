# Notes

## Open questions
- The spec gives no file formats. Both books are UTF-8 text, with a heading line for each chapter that says whether it's free or paid. A store's own export has to be converted to that.
- Are spaces, line breaks, invisible characters and chapter titles "master characters"? Stores reflow and retitle as they please, so they aren't: they're never compared or counted. Positions still count them.
- How short is "a short stock phrase"? Under 30 characters, or under 120 if the master uses it more than once.
- The master alone can't tell an outdated revision from a store's own edit. Both are reported, and a difference is called outdated only if an earlier edition is supplied and has the store's wording.

## Rules that must always hold
1. Every character of my master is counted exactly once, as present, altered or missing.
2. Nothing is called present unless the store really has it.
3. Every position points at the right place in the file that I supplied.
4. Moving a chapter boundary never counts as lost text.
5. A short stock phrase never establishes a match.
6. Matched text on the wrong side of the paywall is always reported, and text on the right side never is.
