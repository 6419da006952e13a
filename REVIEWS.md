# Reviews

## 2027-01-09, at 9f56ec0
Two bugs, both in faithful copies that have listed notices. Each calls text missing that the store has.

### Bugs
Both use this master and store, with their own LINE, and `storecheck master.txt store.txt --notices notices.txt`. The master is the same file without the two lines that start with 本书.

    @chapter free
    雪下了三天三夜，沈青背着师父留下的旧剑，独自走出了白鹿山的山门。
    本书由青石小说网首发，未经授权请勿转载，违者必究。读者编号：3021
    LINE
    本书由青石小说网首发，未经授权请勿转载，违者必究。读者编号：3021
    渡口的老船家说，江面封冻以前，只剩最后一班船肯往南边去了，要走就得趁早。

**1. A notice's number takes the first digits of a short line that's between two notices.**
- Input: LINE is `三天后，她终于赶到了江边的那个渡口。`, and the notice is `本书由青石小说网首发，未经授权请勿转载，违者必究。读者编号：{n}`.
- Right answer: no findings, and exit 0. Nothing was edited, and README.md says that the story keeps its own digits, with `三天后` as its example. That's the answer if the notice is listed with `3021` in place of `{n}`.
- It did: `85 present, 0 altered, 1 missing`, with the 三 at 3:1 missing, and exit 1.
- A faithful copy of 600 drawn chapters, with that notice after every paragraph, gave 408 findings, and none with the plain notice.
- It also happens with only short notices, such as `第1页/共2页`, `本章字数：3021` and `更新时间：2026-12-01 12:30` together on each side of the line.

**2. The author's own copy of a notice is skipped and called missing, in a short line between two other notices.**
- Input: LINE is `今天两更已送到，感谢各位书友的支持，求月票！`. The notices are the whole 本书 line, with its `3021`, and `求月票！`. There's no `{n}`.
- Right answer: no findings, 2 notices skipped, and exit 0. README.md says that the author's copy is kept, and none of its exceptions applies, since nothing is lost, moved, edited or unlisted. That's the answer if `求月票！` isn't listed.
- It did: 3 notices skipped, `求月票！` at 3:19-3:22 missing, and exit 1.

### For the owner to decide
README.md or NOTES.md allows each of these, but they could hurt.
1. **A disguised paid chapter can be given away unreported.** With `※` after every third character, or every fourth replaced, a paid chapter of 2,524 characters that the store has free is only missing and added. If those two findings were accepted while the store charged for it, making it free gives `Findings: none`.
2. **Short paid text isn't called exposed.** That goes for 66 characters that the master has in two paid chapters, and for a teaser of a paid chapter's first 25, where the store lacks the rest. Each is only added. Paid text in a free chapter's title gives no finding at all.
3. **An edit to digits that touch a number is hidden or misreported.** Say that a paid chapter starts with `三天后`, and the store ends the free one before it with `本章字数：{n}`.
   - `3021` and then `二十三天后` gives no findings, though the story has changed.
   - `一千零三` and then `天后` calls the dropped 三 present, and also *exposed*, which can't be accepted. This goes against rule 2 in NOTES.md.
   - `3021` and then an earlier edition's `一个月后` is altered from `三天` to `个月`, and isn't marked outdated. With a plain notice it's `一个月`, and outdated.
4. **A changed number in the author's own notice looks like a loss.** If the author has `本章字数：3021` and the store has `本章字数：3022`, all 9 characters are missing, and the report doesn't show the store's number.

### What else was tried
- 42,000 drawn stores with numbered notices, each against the same store without them, beside lost, moved, repeated and edited text. Three differed, each losing the first digit of a short line between notices, as in bug 1.
- 30,000 drawn stores with a known answer: chapters dropped, swapped, repeated, replaced or put across the paywall, in books with footers, headers, status panels or short dialogue. One differed, where a preview of 39 characters was added and not exposed.
- 60,000 mangled stores, most in tiny alphabets, with notices and earlier editions. None panicked, and `--entries` always left only paywall findings open after the store was divided again.
- A book twice over, an empty export, byte order marks, UTF-16, a file cut in mid-character, a link, a pipe, a full disk, the report fed back in, and the author's and the store's copies of a notice on each side of the paywall. Nothing was wrong.
- 5.6 million characters with a notice after every comma, or shuffled, reversed or doubled, took 1 to 8 s. Notices that start with `{n}` add up: 100 of them took 4.5 s and 1,000 took 31 s, where 1,000 plain ones took 1 s.

## 2027-01-09, at f89c4a5
A second review, of what the first left: text that a store adds, small edits in recurring text, and earlier editions. Four more bugs. The two above weren't tried again, as the code hasn't changed.

### Bugs
Each book is written on one line. `free:` or `paid:` stands for an `@chapter` line, and each word after it is a line of text. These capitals stand for lines:

    A  雪下了三天三夜，沈青背着师父留下的旧剑，独自走出了白鹿山的山门。
    B  渡口的老船家说，江面封冻以前，只剩最后一班船肯往南边去了，要走就得趁早。
    C  船到江心，和尚忽然摘下斗笠，露出一张她以为这辈子再也见不到的脸。
    D  天亮的时候，南岸的城门已经开了，卖炭的车一辆接着一辆往城里赶。
    F  本书每日两更，中午十二点和晚上八点准时发布，喜欢的朋友请收藏推荐。
    P  【境界：炼气三层】【功法：白鹿心经，已练到小成，每日可以运转九个周天】【兵器：师父留下的旧剑，剑身有缺口，尚未认主】【身法：踏雪无痕，刚刚入门，不能持久】【随身物品：干粮半袋，碎银少许，没有署名的信一封】【当前任务：赶在江面封冻以前渡江，找到写信的那个人】
    Q  the same as P, with 四层 for 三层

**1. A stock phrase in a store's announcement is matched to the next chapter, so an intact chapter is called exposed, and missing or repeated.**

    master  free: A B  paid: LINE
    store   free: A B  free: 说时迟，那时快，本书明天就要上架了。  paid: LINE

- Input: LINE is `江上起了大雾，说时迟，那时快，` and then C, all on one line. There are no options.
- Right answer: the announcement is added, and that's all. The store has every chapter whole, in order and on the right side, and a short stock phrase never establishes a match (SPEC.md, and rules 5 and 6 in NOTES.md). That's the answer if the announcement lacks the phrase.
- It did: 8 characters *exposed*, which can't be accepted, and `江上起了大雾，` missing, though the store has it at 7:1. The paid chapter's first 15 characters are called added.
- If LINE starts with `江上起了大雾，十步之外便看不见人，她刚在船头坐下。` in place of `江上起了大雾，`, the phrase is exposed and misplaced, and the real one at 7:26-7:33 is *repeated*. README.md says that a repeat can be deleted safely, but that would cut the words out of the story.
- If LINE starts with the phrase, and the announcement starts with `各位书友，` and then the phrase, it's exposed too.

**2. One changed character in a status panel makes a free chapter exposed, missing and misplaced, if the store lacks a later chapter whose panel reads that way.**

    master  free: A P B  paid: C Q D
    store   free: A Q B

- Right answer: 三 is altered to 四, and the paid chapter is missing. The panel is in its place, with 127 of its 128 characters unchanged. That's the answer with 五 for 四. If the store has the paid chapter too, there's just the altered character.
- It did: 128 characters *exposed*, all of P missing, and B misplaced. The paid chapter's Q is called present, and the changed character isn't reported as altered.
- It's still exposed with `--earlier` and an edition that's the same as the store, as when the publisher has since corrected the number.
- README.md warns that wording on both sides may be exposed beside an edit, but not that the text is then lost and out of order.

**3. A store's own loss or repeat is blamed on an earlier edition.**

    master   free: A B F  free: C F  free: D F
    earlier  free: A F    free: C F  free: D F
    store    free: A B F  free: D F

- Right answer: the second chapter is missing, and isn't outdated. Both editions have it in the same place, and the store even has the new line B. README.md marks a finding only where the store reads as that edition does.
- It did: `1 missing (1 outdated)`, with `the store follows an earlier edition here`. So a lost chapter looks like a store that's only behind.
- A footer as short as `（本章完）` does it too, if the earlier edition's first chapter lacked it and there's no B.
- It even happens with the master itself as `--earlier`. The master is `free: A B  free: C D`. The store is that without the `独自` in A, and then `free: A B` again. It gave `1 misplaced (1 outdated), 2 repeated (1 outdated)`, where nothing can be outdated.

**4. A store that's exactly an earlier edition isn't called outdated, where that edition's author wrote a listed notice.**

    master             free: A  free: B
    earlier and store  free: A 今天两更已送到，求月票！  free: B

- Input: the notices file has `求月票！`.
- Right answer: the added text is outdated, since the store is the same file as the edition. That's the answer without `--notices`.
- It did: `1 added`, with no mark. So `always [] [今天两更已送到，]` accepts it and gives exit 0, though an `always` isn't meant to accept an outdated finding.

### For the owner to decide
README.md or NOTES.md allows each of these. But an exposed finding can't be accepted, so each keeps the weekly check at exit 1 with nothing given away.
1. **Text that you made free yourself is exposed, once you cut it.** The editions are `free: A  paid: B C` and then `free: A  free: B C`, and the master is `free: A  free: B`. A store that follows the second has C exposed, if both editions are supplied.
2. **A long footer on a store's announcement is exposed.** Every chapter, free or paid, ends with the same 123 characters, and so does a free announcement that the store puts between two paid ones. That footer is exposed and repeated.
3. **An earlier edition's recap can be exposed, though that edition had it free too.** In one drawn store, with only the free chapters and a line added before the last one's ending, that ending was exposed as the next chapter's recap. With that edition as the master, it wasn't.

### What else was tried
- 8,000 drawn books, each with four stores and an earlier edition whose answer was known. About 1 in 100 had bug 3. Five had a footer or a stock phrase exposed or locked beside a repeat.
- 28,000 stores with a small edit or a censored character, in books with panels, rules of dashes, laughter, parallel lines, footers or recaps. One had 9 characters misplaced though nothing had moved, and five had a few characters at the store's end called missing and added. Half-width punctuation all through a million characters also gave two stock phrases as misplaced.
- 18,000 stores of books with headers, footers, teasers, recaps, long panels or a scene that recurs, each checked against the master, and against a revision with `--earlier`. These gave bugs 1 and 2, and the last two points for the owner.
- 1,500 weekly routines in which both books then grew. Nothing came back, and no entry was unused. Every Unicode character went through `--entries` and `--accepted`, and the three lists can have byte order marks and CR LF.
- 5.6 million characters with panels and footers, shuffled, halved, doubled, in another script or with ten editions, took under 5 s each. A million with a notice and an edit at every comma took under 3 s.
