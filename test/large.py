#!/usr/bin/env python3
"""Runs the built program on a novel of 5 million characters, and on text that's hard to match."""
import itertools
import json
import os
import random
import subprocess
import time

SCALE = int(os.environ.get("SCALE", "1"))
rng = random.Random(1)
CHARACTERS = [chr(0x4E00 + rank) for rank in range(3000)]
CUMULATIVE_FREQUENCIES = list(itertools.accumulate(1 / (rank + 5) for rank in range(3000)))
STOCK_PHRASES = ["他不由得倒吸了一口凉气，", "说时迟，那时快，", "众人面面相觑，谁也没有说话，", "", "", ""]


def prose(size):
    return "".join(rng.choices(CHARACTERS, cum_weights=CUMULATIVE_FREQUENCIES, k=size))


def chapter():
    """Returns 2,500 characters, with stock phrases all through."""
    text = prose(2500)
    return "".join(rng.choice(STOCK_PHRASES) + text[at:at + 40] + "。" for at in range(0, 2500, 40))[:2500]


def book(text, chapter_size, access):
    return "".join(
        f"@chapter {access}\n　　{text[at:at + chapter_size]}\n" for at in range(0, len(text), chapter_size)
    )


def output(name, master, store, *options):
    for path, text in [("master", master), ("store", store)]:
        with open(path, "w", encoding="utf-8") as file:
            file.write(text)
    start = time.time()
    run = subprocess.run([os.environ["PROGRAM"], "master", "store", *options], capture_output=True)
    print(f"{name}: {time.time() - start:.1f} s")
    assert run.returncode == 1, run.stderr
    return run.stdout


def check(name, master, store, *options):
    return json.loads(output(name, master, store, "--json", *options))


def sizes(report, kind):
    found = [finding for finding in report["findings"] if finding["kind"] == kind]
    return [(finding.get("master") or finding["store"])["characters"] for finding in found]


chapters = [chapter() for _ in range(2000 * SCALE)]
free, paid = "".join(chapters[:100]), "".join(chapters[100:])
master = book(free, 2500, "free") + book(paid, 2500, "paid")

# The store has a shorter chapter length, a late paywall, and one of each other fault.
damaged = chapters[101:300] + chapters[301:500] + [chapters[200]] + chapters[501:900] + [chapters[500]]
damaged += [text[:1000] + "**" + text[1002:] + "求月票！" for text in chapters[900:]]
with open("notices", "w", encoding="utf-8") as file:
    file.write("求月票！\n")
store = book(free + chapters[100], 1700, "free") + book("".join(damaged), 1700, "paid")
report = check("a damaged copy", master, store, "--notices", "notices")
for kind in ["exposed", "missing", "repeated", "misplaced"]:
    assert sizes(report, kind) == [2500], (kind, sizes(report, kind))
assert sizes(report, "altered") == [2] * len(chapters[900:])
assert sizes(report, "locked") == sizes(report, "added") == []
assert report["notices_skipped"] == len(chapters[900:])

other = "".join(chapter() for _ in chapters)
report = check("another novel with the same stock phrases", master, book(other, 1700, "free"))
assert report["totals"] == {"present": 0, "altered": 0, "missing": len(free + paid)}

text = paid[:1_000_000 * SCALE]
pieces = [text[at:at + 100] for at in range(0, len(text), 100)]
rng.shuffle(pieces)
report = check("a shuffled copy", book(text, 2500, "paid"), book("".join(pieces), 1700, "paid"))
assert report["totals"]["missing"] == 0, report["totals"]

# Two short lines change places after every paragraph.
lines = [(prose(70), prose(16), prose(14)) for _ in range(len(text) // 100)]
ending = prose(70)
ordered = "".join(paragraph + first + second for paragraph, first, second in lines) + ending
swapped = "".join(paragraph + second + first for paragraph, first, second in lines) + ending
report = check("swapped short lines", book(ordered, 2500, "paid"), book(swapped, 1700, "paid"))
assert {finding["kind"] for finding in report["findings"]} == {"misplaced"}
assert len(report["findings"]) == len(lines)

# The store drops a line after every paragraph, and then posts the whole text again.
abridged = "".join(paragraph + second for paragraph, _, second in lines) + ending
report = check("dropped lines in a repeat", book(ordered, 2500, "paid"), book(abridged + ordered, 1700, "paid"))
assert report["totals"]["missing"] == 0, report["totals"]
assert sum(sizes(report, "repeated")) == len(abridged)
assert sizes(report, "misplaced") == [16] * len(lines)

# The author ends every chapter with one of three poems, and the store has each in mid-chapter.
poems = [prose(150) for _ in range(3)]
bodies = [(body, rng.choice(poems)) for body in chapters[:len(text) // 1000]]
ended = "".join(body[:850] + poem for body, poem in bodies)
moved = "".join(body[:400] + poem + body[400:850] for (body, _), (_, poem) in zip(bodies, reversed(bodies)))
report = check("the same poems all through", book(ended, 1000, "paid"), book(moved, 1700, "paid"))
assert {finding["kind"] for finding in report["findings"]} == {"misplaced"}

# The notice is one character, and the author draws long rules with it.
with open("notices", "w", encoding="utf-8") as file:
    file.write("*\n")
ruled, redrawn = ("".join(body + "*" * size for body in chapters[:200]) for size in [900, 1900])
report = check("long rows of notices", book(ruled, 2500, "paid"), book(redrawn, 1700, "free"), "--notices", "notices")
assert report["totals"]["missing"] == 0, report["totals"]

# The author and the store both sign off every paragraph, and each has a typo just before that.
with open("notices", "w", encoding="utf-8") as file:
    file.write("（本章完）\n")
paragraphs = [prose(95) for _ in range(5 * len(text) // 100)]
signed = "".join(paragraph + "（本章完）" for paragraph in paragraphs)
misprinted = "".join(paragraph[:-5] + "*" + paragraph[-4:] + "（本章完）" * 2 for paragraph in paragraphs)
report = check("typos beside notices", book(signed, 2500, "paid"), book(misprinted, 1700, "paid"), "--notices", "notices")
assert sizes(report, "altered") == [1] * len(paragraphs) and len(report["findings"]) == len(paragraphs)
assert report["notices_skipped"] == len(paragraphs)

# A long notice follows every line, and most lines are short. The store lacks the last paragraph.
with open("notices", "w", encoding="utf-8") as file:
    file.write("本书由青石小说网首发，未经授权请勿转载，违者必究。读者编号：{n}\n求月票！\n")
lines = [rng.choice(["三天后", "", ""]) + prose(rng.choice([3, 15, 90])) + rng.choice(["求月票！", "。"]) for _ in range(125_000 * SCALE)]
ending = prose(100)
noticed = "".join(line + "本书由青石小说网首发，未经授权请勿转载，违者必究。读者编号：3021" for line in lines) + ending
report = check("short lines between notices", book("".join(lines) + ending + "完" * 100, 2500, "paid"), book(noticed, 1700, "paid"), "--notices", "notices")
assert sizes(report, "missing") == [100] and len(report["findings"]) == 1
assert report["notices_skipped"] == len(lines)

# Every chapter has a panel, for which the store has the next one's. It also announces each chapter
# with a phrase from that chapter's first line.
start, end = prose(60), prose(70)
panels = [start + chr(0x20000 + at) + end for at in range(len(chapters) + 1)]
bodies = [(prose(7) + "说时迟，那时快，" + prose(1100), prose(1100)) for _ in chapters]
paneled = "".join(f"@chapter paid\n{first}\n{panel}\n{last}\n" for (first, last), panel in zip(bodies, panels))
announced = "".join(
    f"@chapter free\n说时迟，那时快，aaaaa\n@chapter paid\n{first}\n{panel}\n{last}\n" for (first, last), panel in zip(bodies, panels[1:])
)
report = check("panels and announcements", paneled, announced)
assert sizes(report, "altered") == [1] * len(bodies) and sizes(report, "added") == [13] * len(bodies)
assert len(report["findings"]) == 2 * len(bodies)

# The chapters end alike, and an earlier edition lacks the line before that ending. The store has
# lost every third chapter, and posts the one after it twice.
footer = prose(40)
bodies = [(prose(2400), prose(60)) for _ in chapters]
current = [f"@chapter paid\n{body}\n{line}\n{footer}\n" for body, line in bodies]
with open("earlier", "w", encoding="utf-8") as file:
    file.write("".join(f"@chapter paid\n{body}\n{footer}\n" for body, _ in bodies))
faulty = "".join(text * [1, 0, 2][at % 3] for at, text in enumerate(current))
report = check("a store's own faults", "".join(current), faulty, "--earlier", "earlier")
assert sizes(report, "missing") == [2500] * len(current[1::3]) and sizes(report, "repeated") == [2500] * len(current[2::3])
assert not any(finding["outdated"] for finding in report["findings"])

laughter = "哈" * len(text)
report = check("one character over and over", book(laughter, 2500, "free"), book(("哈" * 9 + "啊") * (len(text) // 10), 1700, "free"))
assert sum(report["totals"].values()) == len(laughter)

# Last week the store had 50,000 different typos and starred out one word. Now it has new chapter
# breaks, and has lost a paragraph too.
paragraphs = [prose(48) + "杀" + prose(51) for _ in range(50_000 * SCALE)]
edited = [
    (paragraph.replace("杀", "*") if at % 10 == 0 else paragraph)[:80] + chr(0x20000 + at % 40_000) + paragraph[81:]
    for at, paragraph in enumerate(paragraphs)
]
lost, ending = "".join(chr(0x9000 + at) for at in range(100)), prose(100)
master = book("".join(paragraphs) + lost + ending, 2500, "paid")
entries = output("printing entries", master, book("".join(edited) + lost + ending, 1700, "paid"), "--entries")
assert entries.count(b"\n") == len(paragraphs) + 1 and entries.startswith("always [杀] [*]\n".encode())
with open("accepted", "wb") as file:
    file.write(entries)
store = book("".join(edited) + ending, 2100, "paid")
plain = check("a week later, with no entries", master, store)
report = check("a week later, with 50,000 entries", master, store, "--accepted", "accepted")
assert sizes(report, "missing") == [100] and report["unused_lines"] == []
assert report["findings"] + report["accepted"] == plain["findings"] and len(report["findings"]) == 1
for part in ["totals", "store_chapters", "master_chapters", "ledger"]:
    assert report[part] == plain[part], part
