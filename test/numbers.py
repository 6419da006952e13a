#!/usr/bin/env python3
"""Runs the built program on a novel with a number in every chapter, and on very long numbers."""
import json
import os
import random
import subprocess
import time

SCALE = int(os.environ.get("SCALE", "1"))
rng = random.Random(1)
CHARACTERS = list("，。一两三十") + [chr(0x5000 + rank) for rank in range(3000)]
FREQUENCIES = [1 / (rank + 5) for rank in range(len(CHARACTERS))]
NOTICES = ["本章字数：{n}", "第{n}页/共{n}页", "{n}人正在阅读", "20{n}年{n}月", "{n}{n}{n}{n}票", "{n}/{n}"]


def prose(size):
    return "".join(rng.choices(CHARACTERS, FREQUENCIES, k=size))


def number(size):
    return "".join(rng.choices("0123456789", k=size))


def check(name, master, store, notices):
    """Returns the size of each finding, and how many notices were skipped."""
    for path, chapters in [("master", master), ("store", store)]:
        with open(path, "w", encoding="utf-8") as file:
            file.write("".join(f"@chapter paid\n{text}\n" for text in chapters))
    with open("notices", "w", encoding="utf-8") as file:
        file.write("\n".join(notices))
    command = [os.environ["PROGRAM"], "master", "store", "--notices", "notices", "--json"]
    start = time.time()

    # Each run takes a second or two. Work that's quadratic in a number's length would take hours.
    run = subprocess.run(command, capture_output=True, timeout=120 * SCALE)
    print(f"{name}: {time.time() - start:.1f} s", flush=True)
    report = json.loads(run.stdout)
    sizes = [(found["kind"], (found.get("master") or found["store"])["characters"]) for found in report["findings"]]
    return sizes, report["notices_skipped"]


novel = [prose(2500) for _ in range(2000 * SCALE)]
plain = [text + "\n本章字数：未知" for text in novel]
assert check("a plain notice", novel, plain, ["本章字数：未知"]) == ([], len(novel))
counted = [f"{text}\n本章字数：{rng.randrange(10_000)}" for text in novel]
assert check("a word count", novel, counted, NOTICES[:1]) == ([], len(novel))
assert check("a word count, among other notices", novel, counted, NOTICES) == ([], len(novel))

first, lost, second = prose(200) + "一", "甲" + prose(98) + "乙", "三" + prose(200)
for name, digits in [("drawn", number(1_000_000 * SCALE)), ("repeated", "20" * 500_000 * SCALE)]:
    row = f"本章字数：{digits}\n{digits}人正在阅读\n{digits}/{digits}"
    assert check(f"long numbers, {name}", [first, second], [first + row, second], NOTICES) == ([], 3)
    assert check("beside lost text", [first, lost, second], [first + row, second], NOTICES) == ([("missing", 100)], 3)
    story = [first, digits, second]
    assert check("digits that are in no notice", story, story, NOTICES) == ([], 0)
    story = [first + "本章字数：" + digits, second]
    assert check("the author's own long number", story, story, NOTICES) == ([], 0)

# These are the longest numbers for which every cut is tried, and each row is beside a typo.
misprinted = [text[:-3] + "*" + text[-2:] + f"\n{number(48)}/{number(48)}" * 4 for text in novel[:500]]
assert check("rows of numbers", novel[:500], misprinted, NOTICES) == ([("altered", 1)] * 500, 2000)
