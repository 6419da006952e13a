# storecheck

A storefront that carries a Chinese serial novel cuts it into chapters of its own, so its copy can't be compared with the publisher's chapter by chapter. storecheck is a command that compares the two by their text. It tells a publisher what the store has lost, changed, repeated or moved, and whether any paid text is being given away.

## Checking a store
Give it your master text and one store's export. These commands build it, and check the small novel in example/. Run them from this folder.

    stet release -o out/storecheck
    out/storecheck example/master.txt example/store.txt --equivalents example/equivalents.txt \
      --notices example/notices.txt --earlier example/first-edition.txt

The report counts every master character as present, altered or missing, and then lists its findings. It begins like this, and ends with a map from each store chapter to stretches of the master, and each master chapter's totals. Positions are `line:column` in the files that you supplied, counted in Unicode characters from 1.

    Master: 3 chapters, 246 characters: 208 present, 1 altered, 37 missing
    Store: 3 chapters, 209 characters, 1 notice skipped
    Findings: 1 exposed, 1 missing, 1 altered (1 outdated)

    EXPOSED 32 characters: paid text that the store gives away
      master 9:3-9:34 in #3 第三章 故人 (paid)
             经全都灭了。⟦船到江心，和尚忽然摘下斗笠，露出一张她以为这辈子再也见不到的脸。⟧“信是我写的
      store  8:1-8:32 in #2 第2节 (free)
             经全都灭了。⟦船到江心，和尚忽然摘下斗笠，露出一张她以为这辈子再也见不到的脸。⟧「信是我写的

| Finding | Meaning |
|-|-|
| exposed | A free store chapter has paid text. |
| locked | A paid store chapter has free text. |
| missing | The store doesn't have some of the master's text. |
| misplaced | A passage is out of order. |
| repeated | The store has a passage more than once. |
| altered | The store words some text differently. |
| added | The store has text that's neither in the master nor a known notice. |

`--json` prints the same for other programs, with a `ledger` that gives the status of every stretch of the master. The exit code is 0 with no open findings, 1 with any, 2 if the input can't be used, and 3 if the report couldn't be written.

## The files
All are UTF-8, and example/ has one of each.
- **The master and the store's export** have a line `@chapter free TITLE` or `@chapter paid TITLE` before each chapter, so a store's own format has to be converted first. Titles, spaces, line breaks and invisible characters aren't compared or counted, though positions allow for them.
- **`--equivalents`** has a group of characters that count as the same on each line, such as `发 發 髮`. `//` starts a comment.
- **`--notices`** has one known store notice on each line, such as a plea for votes. The store's notices are skipped. Where the author wrote the same words, the author's copy is kept, even in a short line between other notices, or beside a small edit of under 30 characters.
- **`--earlier`** is an earlier edition of the master, and can be given several times. A finding is marked outdated where that edition differs from the master, and the store reads as the edition does. A loss, repeat or move that's a fault by that edition too is the store's own, and isn't marked.
- **`--accepted`** lists the findings that you've reviewed, as below.

## Notices with numbers
In the notices file, `{n}` stands for a number. It can come anywhere in a notice, and more than once.

    本章字数：{n}
    第{n}页/共{n}页
    更新时间：{n}-{n}-{n} {n}:{n}

- A number is one or more of `0123456789`, `０１２３４５６７８９` and `〇零一二两三四五六七八九十百千万`, or their equivalents, in any mix and of any length. So `本章字数：未知` isn't the first notice above.
- Commas, points and signs aren't part of a number. For `3,021`, list `本章字数：{n},{n}` too. Where several notices fit, the longest is the one that covers the most of the store's text.
- Only those three characters, exactly as written, are special. `{N}`, `{}` and `{ n }` are ordinary wording.
- A line with nothing but `{n}`, once or several times, is refused with exit 2.

Line breaks aren't compared, so a number at either end of a notice runs straight into any digits beside it. The story keeps its own, as when `本章字数：3021` is followed by `三天后`, and so does a next notice such as `一秒记住`.

## The weekly routine
Keep an accepted file for each store, so that each week's report has only what's new. It can start empty. Use the same equivalents, notices and earlier editions in each command.

    check() {
      out/storecheck example/master.txt example/store.txt --equivalents example/equivalents.txt \
        --notices example/notices.txt --earlier example/first-edition.txt --accepted accepted.txt "$@"
    }
    touch accepted.txt

    # 1. See what's new.
    check

    # 2. Print entries for that, and delete from new.txt the ones that you object to.
    check --entries > new.txt

    # 3. Append the rest. The echo ends the file's last line, in case your editor didn't.
    { echo; cat new.txt; } >> accepted.txt

Accepted findings aren't listed or counted, and don't cause exit 1. The statuses, totals and chapter map stay the same. The report gets a fourth line, such as `Accepted: 12 findings (unused lines: 2, 7)`. Those lines accepted nothing, perhaps because the store has mended the text, so you can clear them out. In JSON, `findings` has the open ones, and is followed by `accepted` and `unused_lines`.

The file has one entry on each line. Blank lines and lines that start with `//` are skipped.

    KIND [BEFORE] [MASTER] [STORE]      altered [那一夜，黑衣人] [杀] [*]
    always [MASTER] [STORE]             always [杀] [*]

MASTER and STORE are the finding's whole wording in each book, or `[]` if it has none there. BEFORE is the 30 characters before it, or all that there are. Those are the master's for a missing or altered finding, and otherwise the store's. All three leave out spaces, line breaks, invisible characters, headings and skipped notices, and are compared up to the equivalents. Brackets in the wording are written as they are.
- **`always` entries go first.** Each accepts every missing, altered or added finding with just those wordings, anywhere in the book, unless it's outdated.
- **Each other entry accepts one finding,** the first open one with its kind and all three fields. So a loss that has grown or shrunk is new, and so is the same edit somewhere else. A finding also comes back if its 30 characters before have changed.
- **Exposed and locked findings can't be accepted.** An entry for one, `always [] []` or a line of neither form is refused with exit 2.

`--entries` prints a line for each open finding, apart from exposed and locked ones, or one `always` where that would accept three or more. It has the report's exit code, and can't be used with `--json`.

A control character is spelled as its code in hexadecimal, so ESC is `\u{1b}`. If a book itself has the six characters `\u{1b}`, or another such escape, its backslash is spelled `\u{5c}`, which gives `\u{5c}u{1b}`. Any other backslash is just a backslash.

## What counts as a match
The store's text matches the master's where they share at least 30 characters, in runs of eight or more that are close together and in order. It takes 120 if the master uses that wording more than once. So a short stock phrase never makes a match, and shorter text only matches next to one. Small edits in or beside a match are reported as altered, missing or added. Matching ignores where the store's chapters end.

The findings follow from those matches.
- **Order.** The misplaced passages are the least text that would have to move. So if two short lines change places, the shorter is misplaced, and the chapter map lists each in the store's order. A stretch in the map runs across a short line that the store simply dropped.
- **Repeats.** A repeat can be deleted safely. If it has text that the other copy dropped, however short, it's split around that text, which is misplaced if it's out of order. Text that's reported as added may lie inside a repeat, and goes with it.
- **The paywall.** Matched text on the wrong side is exposed or locked. So is altered text that has kept 30 characters and a third of its length. A paywall that has simply moved, with no edit within 30 characters, is found to the character, even if that's a quotation mark.
- **Announcements.** A store's announcement is only added, even if it shares a stock phrase with the chapter before or after it.
- **Passages that the master has twice.** The store can have them twice too, and a copy that was moved is misplaced and not repeated. If one is free and the other paid, and each is matched to the store's copy on the other side, the two findings cancel. If the store has dropped one, such as a teaser or a recap, one is missing and the other isn't exposed or locked.
- **Passages that are nearly alike.** One that's in its place and has only small edits is altered, even if the master has the store's exact wording elsewhere, as a later status panel might. That other passage is still exposed if the store has it anywhere else, or has both.
- **Old text.** Text that's no longer in the master is exposed if any earlier edition had it paid and the store has it free, even if its chapter has since been rewritten and made free. That leaves out an altered version of text that's now free.

## Limits
### Short or heavily changed text
- A short line with no match beside it may be missing and added, even in its right place. A moved line that isn't matched is missing and added, or altered if it stands in for another short line.
- Text with more than about one character in five changed is reported as missing and added, and so may be a whole chapter that never has eight unchanged in a row. Such text isn't checked against the paywall, so supply the equivalents for a store in another script, and list a watermark as a notice.
- Where an edit falls right beside a cut, and the same words are on both sides of that cut, those few words may be matched to the wrong side.

### The paywall
- Paid text that's in a chapter's title, or is too short to match, isn't exposed.
- Altered text that has kept too little may be a different line altogether, so it's only exposed or locked as a small edit inside a longer finding.
- Lines open and close alike, so a quotation mark or a stock phrase may be matched across the paywall by chance, beside lines that were moved or dropped. That isn't reported if it's only punctuation, or the master has it nearby on the store's side too.

### Wording that the master has more than once
- A moved copy of under 120 characters may be missing and added, and not misplaced.
- If the store has dropped one of two copies, the text may not show which.
- Wording that's on both sides of the paywall, such as a footer, may still be reported as exposed or locked beside moved, repeated or edited text.

### Announcements and previews
- A long footer on a store's free announcement may be exposed.
- If the store cuts in mid-paragraph, and its announcement has the very words that come at that cut, those may be taken for the story's.
- A free preview of the next chapter is exposed. But if it starts just past that chapter's short first line, or ends in a `……` that the chapter has as a line nearby, the story's own text may be called repeated or misplaced too.

### Notices
- Beside lost text, the input may not settle whose a notice is, so the author's may be skipped and called missing, or the store's kept. The same goes for one between two moved passages, or beside a long stretch of unlisted store text.
- An edit to the story's digits right beside a notice's number can't be told from that number. Digits that the store changed there are called missing, any that it added are skipped, and one that it dropped may be called present if the number has the same digit at that end.

### Earlier editions
- If an earlier edition's author wrote a listed notice, the text beside it may lack its outdated mark, so an `always` can accept it.
- An outdated mark can be wrong either way, where a store's own fault meets a revision, or the edition's passage is too changed or too short to match.

### Speed
- A novel of 5 million characters takes about a second, even with a numbered notice in every chapter, and 50,000 entries add under half a second. Memory is about 50 bytes for each master character.
- A thousand notices that start with `{n}` are slow, and take about half a minute on such a novel.

## What's proved and what's only tested
The program reads the books, takes the store's notices out, and then matches stretches of the store with stretches of the master. Each such *pair* is either the same or altered, and the report is worked out from the pairs.

**The proofs cover only that working out, and accepting.** They don't show that the right text was taken out as notices, or that the right pairs were found. So text that the store has can still be called missing, and a leak that isn't matched isn't called exposed. Below, the store's text means what's left once notices are out, and "the same" allows for the equivalents.

**Some things are checked on every run.** A pair that's called the same really is, one that's called altered really differs, and no store text is in two pairs. The characters that a long rewording has kept are checked too.

**These are proved of the report,** whatever pairs were found:
- Every master character has exactly one status. It's present if it's in a pair that's the same, missing if it's in no pair, and altered otherwise. The ledger has no gap or overlap, and the totals for the book and for each chapter are right.
- The missing findings are exactly the missing characters, the altered findings are the altered pairs, and the added findings are the store text that's in no pair.
- An exposed finding is all paid in the master and free in the store, and a locked one is the reverse. It starts and ends with matched characters, and has at most 30 unmatched master characters in a row. This doesn't cover text that only an earlier edition has.
- Matched text on the wrong side of the paywall is reported, with two exceptions. It may be left out if the master also has that wording on the other side. It may also be left out if it's under 120 characters, and each of its sentences is on the other side too, or is only punctuation.
- A paywall that has simply moved is found to the character, whatever the wording. That needs the text that changed sides to be in one pair, with no edit within 30 characters. The exception is a passage that the master has on both sides: its two findings may cancel, if the other copy has crossed the opposite way and the store differs from the master around it.
- If you delete everything that's called repeated, each master character that the store had still has a copy there, exact or altered.
- If no master character is in two pairs, nothing is called repeated, and the chapter map lists no character twice.
- The map lists every present character under each store chapter where it was matched. Each stretch starts and ends at text that's paired with that chapter.
- Where the store's chapters end makes no difference to the pairs, once notices are out. Taking notices out changes no other character's position.

**These are proved of accepting:**
- Each finding is either open or accepted. An exposed or locked one is never accepted.
- A finding is accepted only if an entry has its whole wording in both books. An `always` accepts only missing, altered or added findings that aren't marked outdated. Any other entry also needs the finding's kind and the 30 characters before it.
- An `always` accepts every finding that it fits. If another entry fits any findings, at least one of them is accepted.

**One thing is proved of notices.** A notice fits just the text that has its wording, with one or more digits for each `{n}`, whatever digits and however many. That it's then found and skipped is only tested.

**Everything else is only tested:**
- Tests cover reading the files, which includes positions, sentences, equivalents, notices, entries and which characters are digits.
- They check that the store's notices are all skipped and nothing else is, that the author's copy is kept, that short lines between notices lose nothing, and that a number leaves the story its digits.
- They check that matching finds the right pairs. So it's only tested that a stock phrase makes no match, that an announcement leaves the chapters beside it intact, that an edited passage is matched in its own place, that a copy which is only divided differently loses nothing, that a moved paywall's text is in one pair, and that a store with nothing twice has no character in two pairs.
- They check which of the paywall's exceptions are really left out, and which altered text has kept enough to count as matched.
- They check that real repeats are found, that a dropped line doesn't split one, which copy is kept, what's misplaced, and where missing text belongs in the store. In the map, they check what a stretch runs across, and where a pair is divided between chapters.
- They cover everything about earlier editions, including what's marked outdated.
- They check that an entry other than `always` accepts just one finding, and which. They also check the unused lines, and that accepting leaves the totals and the map the same.
- They cover printing the reports, the exit code and what `--entries` prints. That includes that appending those entries leaves only paywall findings open, however the store is divided.

The proved rules' exact words are in src/rules.stet, src/review.stet for accepting, and src/pattern.stet for notices. `stet prove` proves them, and `stet test --scripts` runs the tests. NOTES.md has the finer rules, and src/align.stet is the place to start reading how matching works.
