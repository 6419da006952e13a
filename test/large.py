#!/usr/bin/env python3
"""Runs the built program on a novel of 5 million characters, and on text that's hard to match.

Each scenario draws its own text, so it's the same when it's run alone:

    PROGRAM=out/storecheck test/large.py shuffled_copy
"""
import functools
import itertools
import random

from harness import SCALE, check, output, run_scenarios, size_of

CHAPTER_COUNT = 2000 * SCALE
CHARACTERS = [chr(0x4E00 + rank) for rank in range(3000)]
CUMULATIVE_FREQUENCIES = list(itertools.accumulate(1 / (rank + 5) for rank in range(3000)))
STOCK_PHRASES = ["他不由得倒吸了一口凉气，", "说时迟，那时快，", "众人面面相觑，谁也没有说话，", "", "", ""]


def prose(rng, size):
    return "".join(rng.choices(CHARACTERS, cum_weights=CUMULATIVE_FREQUENCIES, k=size))


def chapter(rng):
    """Returns 2,500 characters, with stock phrases all through."""
    text = prose(rng, 2500)
    return "".join(rng.choice(STOCK_PHRASES) + text[at:at + 40] + "。" for at in range(0, 2500, 40))[:2500]


@functools.cache
def novel():
    """Returns the chapters that several scenarios start from."""
    rng = random.Random(1)
    return tuple(chapter(rng) for _ in range(CHAPTER_COUNT))


def book(text, chapter_size, access):
    return "".join(
        f"@chapter {access}\n　　{text[at:at + chapter_size]}\n" for at in range(0, len(text), chapter_size)
    )


def novel_as_master():
    """Returns the novel's file, in which the first 100 chapters are free."""
    return book("".join(novel()[:100]), 2500, "free") + book("".join(novel()[100:]), 2500, "paid")


def check_paid(name, master_text, store_text, **files):
    """Returns the report for two paid books, whose chapters have different lengths."""
    return check(name, book(master_text, 2500, "paid"), book(store_text, 1700, "paid"), **files)


def sizes(report, kind):
    return [size_of(finding) for finding in report["findings"] if finding["kind"] == kind]


def kinds(report):
    return {finding["kind"] for finding in report["findings"]}


def paragraphs_with_short_lines(rng):
    """Returns a million characters, as paragraphs that each have two short lines after them."""
    return [(prose(rng, 70), prose(rng, 16), prose(rng, 14)) for _ in range(10_000 * SCALE)]


def damaged_copy():
    """The store has a shorter chapter length, a late paywall, and one of each other fault."""
    chapters = list(novel())
    damaged = chapters[101:300] + chapters[301:500] + [chapters[200]] + chapters[501:900] + [chapters[500]]
    damaged += [text[:1000] + "**" + text[1002:] + "求月票！" for text in chapters[900:]]
    store = book("".join(chapters[:101]), 1700, "free") + book("".join(damaged), 1700, "paid")

    report = check("a damaged copy", novel_as_master(), store, notices="求月票！\n")
    for kind in ["exposed", "missing", "repeated", "misplaced"]:
        assert sizes(report, kind) == [2500], (kind, sizes(report, kind))
    assert sizes(report, "altered") == [2] * len(chapters[900:])
    assert sizes(report, "locked") == sizes(report, "added") == []
    assert report["notices_skipped"] == len(chapters[900:])


def another_novel():
    """The store has a different novel, with the same stock phrases."""
    rng = random.Random(2)
    other = "".join(chapter(rng) for _ in range(CHAPTER_COUNT))

    report = check("another novel with the same stock phrases", novel_as_master(), book(other, 1700, "free"))
    assert report["totals"] == {"present": 0, "altered": 0, "missing": 2500 * CHAPTER_COUNT}


def shuffled_copy():
    """The store has a million characters in pieces of 100, in any order."""
    text = "".join(novel()[100:100 + 400 * SCALE])
    pieces = [text[at:at + 100] for at in range(0, len(text), 100)]
    random.Random(3).shuffle(pieces)

    report = check_paid("a shuffled copy", text, "".join(pieces))
    assert report["totals"]["missing"] == 0, report["totals"]


def swapped_short_lines():
    """Two short lines change places after every paragraph."""
    rng = random.Random(4)
    lines, ending = paragraphs_with_short_lines(rng), prose(rng, 70)
    ordered = "".join(paragraph + first + second for paragraph, first, second in lines) + ending
    swapped = "".join(paragraph + second + first for paragraph, first, second in lines) + ending

    report = check_paid("swapped short lines", ordered, swapped)
    assert kinds(report) == {"misplaced"}
    assert len(report["findings"]) == len(lines)


def dropped_lines_in_a_repeat():
    """The store drops a line after every paragraph, and then posts the whole text again."""
    rng = random.Random(5)
    lines, ending = paragraphs_with_short_lines(rng), prose(rng, 70)
    ordered = "".join(paragraph + first + second for paragraph, first, second in lines) + ending
    abridged = "".join(paragraph + second for paragraph, _, second in lines) + ending

    report = check_paid("dropped lines in a repeat", ordered, abridged + ordered)
    assert report["totals"]["missing"] == 0, report["totals"]
    assert sum(sizes(report, "repeated")) == len(abridged)
    assert sizes(report, "misplaced") == [16] * len(lines)


def recurring_poems():
    """The author ends every chapter with one of three poems, and the store has each in mid-chapter."""
    rng = random.Random(6)
    choices = [prose(rng, 150) for _ in range(3)]
    bodies = [text[:850] for text in novel()[:1000 * SCALE]]
    poems = [rng.choice(choices) for _ in bodies]
    ended = "".join(body + poem for body, poem in zip(bodies, poems))
    moved = "".join(body[:400] + poem + body[400:] for body, poem in zip(bodies, reversed(poems)))

    report = check("the same poems all through", book(ended, 1000, "paid"), book(moved, 1700, "paid"))
    assert kinds(report) == {"misplaced"}


def long_rows_of_notices():
    """The notice is one character, and the author draws long rules with it."""
    ruled, redrawn = ("".join(body + "*" * size for body in novel()[:200]) for size in [900, 1900])

    report = check("long rows of notices", book(ruled, 2500, "paid"), book(redrawn, 1700, "free"), notices="*\n")
    assert report["totals"]["missing"] == 0, report["totals"]


def typos_beside_notices():
    """The author and the store both sign off every paragraph, and each has a typo just before that."""
    rng, sign_off = random.Random(7), "（本章完）"
    paragraphs = [prose(rng, 95) for _ in range(50_000 * SCALE)]
    signed = "".join(paragraph + sign_off for paragraph in paragraphs)
    misprinted = "".join(paragraph[:-5] + "*" + paragraph[-4:] + sign_off * 2 for paragraph in paragraphs)

    report = check_paid("typos beside notices", signed, misprinted, notices=f"{sign_off}\n")
    assert sizes(report, "altered") == [1] * len(paragraphs) and len(report["findings"]) == len(paragraphs)
    assert report["notices_skipped"] == len(paragraphs)


def short_lines_between_notices():
    """A long notice follows every line, and most lines are short. The store lacks the last paragraph."""
    rng, notice = random.Random(8), "本书由青石小说网首发，未经授权请勿转载，违者必究。读者编号："
    lines = [
        rng.choice(["三天后", "", ""]) + prose(rng, rng.choice([3, 15, 90])) + rng.choice(["求月票！", "。"])
        for _ in range(125_000 * SCALE)
    ]
    ending = prose(rng, 100)
    whole = "".join(lines) + ending + "完" * 100
    noticed = "".join(line + notice + "3021" for line in lines) + ending

    report = check_paid("short lines between notices", whole, noticed, notices=notice + "{n}\n求月票！\n")
    assert sizes(report, "missing") == [100] and len(report["findings"]) == 1
    assert report["notices_skipped"] == len(lines)


def panels_and_announcements():
    """Every chapter has a panel, for which the store has the next one's.

    The store also announces each chapter with a phrase from that chapter's first line.
    """
    rng, phrase = random.Random(9), "说时迟，那时快，"
    start, end = prose(rng, 60), prose(rng, 70)
    panels = [start + chr(0x20000 + at) + end for at in range(CHAPTER_COUNT + 1)]
    bodies = [(prose(rng, 7) + phrase + prose(rng, 1100), prose(rng, 1100)) for _ in range(CHAPTER_COUNT)]
    paneled = "".join(f"@chapter paid\n{first}\n{panel}\n{last}\n" for (first, last), panel in zip(bodies, panels))
    announced = "".join(
        f"@chapter free\n{phrase}aaaaa\n@chapter paid\n{first}\n{panel}\n{last}\n"
        for (first, last), panel in zip(bodies, panels[1:])
    )

    report = check("panels and announcements", paneled, announced)
    assert sizes(report, "altered") == [1] * len(bodies) and sizes(report, "added") == [13] * len(bodies)
    assert len(report["findings"]) == 2 * len(bodies)


def own_faults_beside_revisions():
    """The chapters end alike, and an earlier edition lacks the line before that ending.

    The store has lost every third chapter, and posts the one after it twice.
    """
    rng = random.Random(10)
    footer = prose(rng, 40)
    bodies = [(prose(rng, 2400), prose(rng, 60)) for _ in range(CHAPTER_COUNT)]
    current = [f"@chapter paid\n{body}\n{line}\n{footer}\n" for body, line in bodies]
    earlier = "".join(f"@chapter paid\n{body}\n{footer}\n" for body, _ in bodies)
    faulty = "".join(text * [1, 0, 2][at % 3] for at, text in enumerate(current))

    report = check("a store's own faults", "".join(current), faulty, earlier=earlier)
    assert sizes(report, "missing") == [2500] * len(current[1::3])
    assert sizes(report, "repeated") == [2500] * len(current[2::3])
    assert not any(finding["outdated"] for finding in report["findings"])


def one_character_over_and_over():
    """The master is a million of one character, and the store has another in every tenth place."""
    size = 1_000_000 * SCALE
    master, store = book("哈" * size, 2500, "free"), book(("哈" * 9 + "啊") * (size // 10), 1700, "free")

    report = check("one character over and over", master, store)
    assert sum(report["totals"].values()) == size


def a_week_of_entries():
    """Last week the store had 50,000 different typos and starred out one word.

    Now it has new chapter breaks, and has lost a paragraph too.
    """
    rng = random.Random(11)
    paragraphs = [prose(rng, 48) + "杀" + prose(rng, 51) for _ in range(50_000 * SCALE)]
    starred = [text.replace("杀", "*") if at % 10 == 0 else text for at, text in enumerate(paragraphs)]
    edited = "".join(text[:80] + chr(0x20000 + at % 40_000) + text[81:] for at, text in enumerate(starred))
    lost, ending = "".join(chr(0x9000 + at) for at in range(100)), prose(rng, 100)
    master = book("".join(paragraphs) + lost + ending, 2500, "paid")

    entries = output("printing entries", master, book(edited + lost + ending, 1700, "paid"), "--entries")
    assert entries.count("\n") == len(paragraphs) + 1 and entries.startswith("always [杀] [*]\n")

    store = book(edited + ending, 2100, "paid")
    plain = check("a week later, with no entries", master, store)
    report = check("a week later, with 50,000 entries", master, store, accepted=entries)
    assert sizes(report, "missing") == [100] and report["unused_lines"] == []
    assert report["findings"] + report["accepted"] == plain["findings"] and len(report["findings"]) == 1
    for part in ["totals", "store_chapters", "master_chapters", "ledger"]:
        assert report[part] == plain[part], part


run_scenarios(
    damaged_copy,
    another_novel,
    shuffled_copy,
    swapped_short_lines,
    dropped_lines_in_a_repeat,
    recurring_poems,
    long_rows_of_notices,
    typos_beside_notices,
    short_lines_between_notices,
    panels_and_announcements,
    own_faults_beside_revisions,
    one_character_over_and_over,
    a_week_of_entries,
)
