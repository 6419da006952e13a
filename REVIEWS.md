# Reviews

## 2027-01-09, at 9f56ec0
Two bugs, both in faithful copies that have listed notices. Each calls text missing that the store has.

### Bugs
Both use this master and store, with their own LINE, and `storecheck master.txt store.txt --notices notices.txt`. The master is the same file without the two lines that start with 本书.

    @chapter free
    雪下了三天三夜，沈青背着师父留下的旧剑，独自走出了白鹿山的山门。
    本书由青石小说网首发，未经授权请勿转载，违者必究。读者编号：3021
    LINE
    本书由青石小说网首发，未经授权请勿转载，违者必究。读者编号：3021
    渡口的老船家说，江面封冻以前，只剩最后一班船肯往南边去了，要走就得趁早。

**1. A notice's number takes the first digits of a short line that's between two notices.**
- Input: LINE is `三天后，她终于赶到了江边的那个渡口。`, and the notice is `本书由青石小说网首发，未经授权请勿转载，违者必究。读者编号：{n}`.
- Right answer: no findings, and exit 0. Nothing was edited, and README.md says that the story keeps its own digits, with `三天后` as its example. That's the answer if the notice is listed with `3021` in place of `{n}`.
- It did: `85 present, 0 altered, 1 missing`, with the 三 at 3:1 missing, and exit 1.
- A faithful copy of 600 drawn chapters, with that notice after every paragraph, gave 408 findings, and none with the plain notice.
- It also happens with only short notices, such as `第1页/共2页`, `本章字数：3021` and `更新时间：2026-12-01 12:30` together on each side of the line.

**2. The author's own copy of a notice is skipped and called missing, in a short line between two other notices.**
- Input: LINE is `今天两更已送到，感谢各位书友的支持，求月票！`. The notices are the whole 本书 line, with its `3021`, and `求月票！`. There's no `{n}`.
- Right answer: no findings, 2 notices skipped, and exit 0. README.md says that the author's copy is kept, and none of its exceptions applies, since nothing is lost, moved, edited or unlisted. That's the answer if `求月票！` isn't listed.
- It did: 3 notices skipped, `求月票！` at 3:19-3:22 missing, and exit 1.

### For the owner to decide
README.md or NOTES.md allows each of these, but they could hurt.
1. **A disguised paid chapter can be given away unreported.** With `※` after every third character, or every fourth replaced, a paid chapter of 2,524 characters that the store has free is only missing and added. If those two findings were accepted while the store charged for it, making it free gives `Findings: none`.
2. **Short paid text isn't called exposed.** That goes for 66 characters that the master has in two paid chapters, and for a teaser of a paid chapter's first 25, where the store lacks the rest. Each is only added. Paid text in a free chapter's title gives no finding at all.
3. **An edit to digits that touch a number is hidden or misreported.** Say that a paid chapter starts with `三天后`, and the store ends the free one before it with `本章字数：{n}`.
   - `3021` and then `二十三天后` gives no findings, though the story has changed.
   - `一千零三` and then `天后` calls the dropped 三 present, and also *exposed*, which can't be accepted. This goes against rule 2 in NOTES.md.
   - `3021` and then an earlier edition's `一个月后` is altered from `三天` to `个月`, and isn't marked outdated. With a plain notice it's `一个月`, and outdated.
4. **A changed number in the author's own notice looks like a loss.** If the author has `本章字数：3021` and the store has `本章字数：3022`, all 9 characters are missing, and the report doesn't show the store's number.

### What else was tried
- 42,000 drawn stores with numbered notices, each against the same store without them, beside lost, moved, repeated and edited text. Three differed, each losing the first digit of a short line between notices, as in bug 1.
- 30,000 drawn stores with a known answer: chapters dropped, swapped, repeated, replaced or put across the paywall, in books with footers, headers, status panels or short dialogue. One differed, where a preview of 39 characters was added and not exposed.
- 60,000 mangled stores, most in tiny alphabets, with notices and earlier editions. None panicked, and `--entries` always left only paywall findings open after the store was divided again.
- A book twice over, an empty export, byte order marks, UTF-16, a file cut in mid-character, a link, a pipe, a full disk, the report fed back in, and the author's and the store's copies of a notice on each side of the paywall. Nothing was wrong.
- 5.6 million characters with a notice after every comma, or shuffled, reversed or doubled, took 1 to 8 s. Notices that start with `{n}` add up: 100 of them took 4.5 s and 1,000 took 31 s, where 1,000 plain ones took 1 s.
