# Notes

## Open questions
None.

## Rules that must always hold
1. Every character of my master is counted exactly once, as present, altered or missing, and nothing is called present unless the store really has it.
2. Every position points at the right place in the file that I supplied.
3. Moving a chapter boundary never counts as lost text.
4. A short stock phrase never establishes a match. So one in the store's own text never makes an intact chapter exposed, missing, misplaced or repeated.
5. Matched text on the wrong side of the paywall is always reported, and text on the right side never is, so a paywall that has simply moved is found to the character. The exceptions are under "The paywall" below. They're for punctuation and stock wording that's matched across it by chance, and wording that the master has on both sides.
6. If the store has no part of my master twice, nothing is reported as repeated, and no master character is in two stretches of the chapter map.
7. Deleting everything that's reported as repeated leaves the store a copy, exact or altered, of every master character that it had.
8. A store's notice is skipped whatever number it has, and putting listed notices between the lines of a faithful copy makes none of my text missing.
9. A finding is outdated only where an earlier edition differs from my master, and the store follows that edition.
10. A finding leaves the report only if an entry has its whole wording, and an exposed or locked one never does. Accepting changes no character's status, no total and no chapter map.
11. Once I've appended everything that `--entries` prints, the same texts leave only paywall findings open, however the store divides or renumbers its chapters.

## Other rules
These are the ones that neither SPEC.md nor README.md gives.

### The files
- In every file, a line ends with LF, CR LF or CR alone.
- A master with no text is refused, but an empty export is checked. A file of 4 GiB or more is refused.
- Chapters are numbered by their place in the file, whatever their titles say.
- Punctuation is text. A store's own quotation marks belong in the equivalents.
- Groups of equivalents that share a character merge, so `发 發` and `发 髮` make 發 and 髮 the same too.

### Notices
- `｛n｝` is ordinary wording, whatever the equivalents say, and so is `{n}` with an invisible character in it.
- A notice is found anywhere, even across a line or a chapter boundary. If skipping some makes the store read as the master does there, just those are skipped, at the master's strongest break if there's a choice. That's so if no more than 32 are in doubt at once, and there are no more than 100 digits together.
- Failing an exact reading, the one with the fewest edits is taken, for up to 32 notices in a row, if they drop under 30 characters and add under 30. A notice that's only like the master's text is still skipped.
- Otherwise the longest notice wins, once its numbers have left out any digits that the next rule gives to others. It isn't skipped where it matches the master along with eight more characters, as the author wrote it there. Nor if it's matched just a small edit away from the story on one side, and the store has no other copy of it for that place.
- A number leaves its last digits to a next notice that starts with them, if the two then cover more. At either end of a notice, it leaves the story any digits that match the master along with the eight characters beyond them, even beside lost text. It's cut at the master's strongest break, so it isn't a copy of a lost line's first or last digits.
- Beside a small edit, a number is cut short only at a break in the master, or where the store then has the master's character on both sides of the cut. So a notice with another number than the author's is skipped whole, unless all of it is part of the author's.

### Matching and edits
- Text beside a match is altered, and not missing and added, if both versions are under 30 characters, or both are at most 500 and share a third of the longer.
- A dropped character is missing and an inserted one is added, however few there are. But changes with fewer than four characters between them are one change, and those characters count as altered.
- A phrase of under 30 characters at either end of a match is added if the store also has that master text elsewhere. It stays matched if it follows on past a typo of under four characters, unless that's at the end of a paragraph and the phrase doesn't complete a chapter. A whole line that the store has again, with none of its own text beside it, may be a repeat.
- A match that reaches fewer than 30 characters into a master chapter, and is followed by other text, doesn't count there if the rest of that chapter is missing.
- A passage with another's exact wording is in its own place if it goes on from the text on either side of it, with edits of under 30 characters that change at most a third. But if it comes with a neighboring line from that other place, or the store also has the passage itself, it's matched to the text that it reads as, and is exposed if that's paid.

### Repeats and order
- If the store has a character twice, the better copy gives its status. Altered wording is reported in every copy, but text is missing only if no copy has it.
- Missing text belongs right after the master text before it, in the copy that isn't the repeat.
- Of two copies, the one in the shorter passage is the repeat. Where a chapter starts by going back over the last one's end, the second is.
- The text that a repeat is split around is kept in the longest passage that has it. Altered wording is kept whole if any of it has no other copy.
- A repeat that has itself dropped a short line stays one finding, even if the kept copy has dropped it too. That line is then missing whole, though it opens and closes like the lines beside it.
- Text that's matched twice, but is under 120 characters and has no eight in a row that the master uses only once, may be chance. It's a repeat only if no unmatched store text is beside it, and the master's unmatched text lacks one of its characters. Otherwise only one copy is matched.
- A spare copy of a passage that the master has twice is matched to the master's unmatched one, or is added if that's under 120 characters. But one that's part of a longer repeat, with 30 characters that the master uses only once, stays in that repeat.
- A passage, and a stretch of the chapter map, runs across under 30 characters that this copy dropped, but ends at any that are matched out of order. The map also runs across a line that a repeat was split around.

### The paywall
- Every copy is checked against the paywall. Only unchanged wording starts or ends a paywall finding, which runs across small edits. That includes the characters that altered text has kept, if they come to 30 and a third of the longer version.
- There's no paywall finding in the three cases below, unless the store reads exactly as the master does there, and for 30 characters on each side.
  - Its matched text is under 120 characters, and each sentence of that is only punctuation, or is also within 500 characters past the master's paywall, on the side where the store has it.
  - Another has the same master wording and goes the opposite way, so the two cancel. Both stay only if the store reads exactly around both.
  - It has 30 characters or more, the master also has all of it on the store's side, and the store has no other copy for that place. Either of the master's copies may be the one that's called missing.

### Earlier editions
- Missing text isn't outdated if the edition has it nearby, even reworded. Added text isn't outdated just for a footer or other wording that the master has beside it.
- It takes 30 characters in a row for text that's no longer in the master to be exposed.

### Accepting
- In the accepted file, any spaces or tabs may indent a line or separate its fields, and invisible characters are ignored. A space inside a field is refused, and so is a comment after an entry.
- An entry that has the right form but could fit no finding, such as one whose BEFORE is too long, is unused and not refused.
- Of two entries that are the same up to equivalents, the earlier is used first. So a second `always` is unused, and so is an entry for a finding that an `always` has taken.
- An outdated finding can be accepted by an entry of its own. `--entries` always gives it one, and doesn't count it toward an `always`.
- The fourth line can be `Accepted: 0 findings`. It says `unused lines` even of one, and their numbers have no thousands commas.
