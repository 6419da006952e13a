#!/usr/bin/env python3
"""Runs the built program on a novel with a number in every chapter, and on very long numbers.

As with large.py, the command line can name the scenarios to run.
"""
import random

from harness import SCALE, check, run_scenarios, size_of

CHARACTERS = list("，。一两三十") + [chr(0x5000 + rank) for rank in range(3000)]
FREQUENCIES = [1 / (rank + 5) for rank in range(len(CHARACTERS))]
NOTICES = ["本章字数：{n}", "第{n}页/共{n}页", "{n}人正在阅读", "20{n}年{n}月", "{n}{n}{n}{n}票", "{n}/{n}"]


def prose(rng, size):
    return "".join(rng.choices(CHARACTERS, FREQUENCIES, k=size))


def number(rng, size):
    return "".join(rng.choices("0123456789", k=size))


def book(chapters):
    return "".join(f"@chapter paid\n{text}\n" for text in chapters)


def expect(name, master, store, findings, skipped, notices=NOTICES):
    """Expects each finding's kind and size, and how many notices were skipped."""
    report = check(name, book(master), book(store), notices="\n".join(notices), exit_code=1 if findings else 0)
    assert [(finding["kind"], size_of(finding)) for finding in report["findings"]] == findings, name
    assert report["notices_skipped"] == skipped, name


def word_counts():
    """Every chapter of a novel ends with its word count."""
    rng = random.Random(1)
    novel = [prose(rng, 2500) for _ in range(2000 * SCALE)]
    plain = [text + "\n本章字数：未知" for text in novel]
    counted = [f"{text}\n本章字数：{rng.randrange(10_000)}" for text in novel]
    expect("a plain notice", novel, plain, [], len(novel), notices=["本章字数：未知"])
    expect("a word count", novel, counted, [], len(novel), notices=NOTICES[:1])
    expect("a word count, among other notices", novel, counted, [], len(novel))


def long_numbers():
    """The numbers have a million digits, and the story has digits beside them."""
    rng = random.Random(2)
    first, lost, second = prose(rng, 200) + "一", "甲" + prose(rng, 98) + "乙", "三" + prose(rng, 200)
    for name, digits in [("drawn", number(rng, 1_000_000 * SCALE)), ("repeated", "20" * 500_000 * SCALE)]:
        row = f"本章字数：{digits}\n{digits}人正在阅读\n{digits}/{digits}"
        expect(f"long numbers, {name}", [first, second], [first + row, second], [], 3)
        expect("beside lost text", [first, lost, second], [first + row, second], [("missing", 100)], 3)
        bare = [first, digits, second]
        expect("digits that are in no notice", bare, bare, [], 0)
        authored = [first + "本章字数：" + digits, second]
        expect("the author's own long number", authored, authored, [], 0)


def rows_of_numbers():
    """These are the longest numbers for which every cut is tried, and each row is beside a typo."""
    rng = random.Random(3)
    novel = [prose(rng, 2500) for _ in range(500)]
    misprinted = [text[:-3] + "*" + text[-2:] + f"\n{number(rng, 48)}/{number(rng, 48)}" * 4 for text in novel]
    expect("rows of numbers", novel, misprinted, [("altered", 1)] * 500, 2000)


run_scenarios(word_counts, long_numbers, rows_of_numbers)
