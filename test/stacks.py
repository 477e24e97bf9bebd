#!/usr/bin/env python3
"""The built program compares long stacks of paper, in which sheets were missed or typed again.

The values come from hashes, so they look random and are the same on every run.
"""
import hashlib

from batches import Batch


def answers(n, count):
    digits = hashlib.sha1(str(n).encode()).hexdigest()
    return ["NY"[int(digit, 16) % 2] for digit in digits[:count]]


def questions(count):
    return [f"Q{k}" for k in range(1, count + 1)]


def without(paper, first, last=None):
    """Leaves out the sheets with these numbers, which count from 1."""
    return paper[: first - 1] + paper[last or first :]


def flipped(sheet, *boxes):
    return [{"Y": "N", "N": "Y"}[value] if box in boxes else value for box, value in enumerate(sheet)]


def numbered_questionnaire():
    fields = ["Id"] + questions(40)
    paper = [[str(1000 + n)] + answers(n, 40) for n in range(1, 101)]

    batch = Batch(fields, without(paper, 10), without(paper, 11))
    batch.opens_with(
        "98 records verified, 2 to do",
        "- 10 Missed by the first pass 10 - Missed by the second pass",
    )
    batch.press("kk")
    batch.gives(paper)
    assert batch.report("tally").stdout.count(",0,0,0,0\n") == len(fields)

    batch = Batch(fields, paper, paper[:10] + [paper[9]] + paper[11:])
    batch.opens_with(
        "99 records verified, 2 to do",
        "- 11 Typed twice in the second pass? 11 - Missed by the second pass",
    )
    batch.press("dk")
    batch.gives(paper)

    second = list(paper)
    second[19] = ["1002"] + paper[19][1:]
    second[29] = paper[29][:5] + [""] + paper[29][5:-1]
    second[39] = flipped(paper[39], 1, 20, 40)
    batch = Batch(fields, paper, second)
    batch.opens_with(
        "97 records verified, 3 to do",
        "20 20 1 box to settle 30 30 35 values 1 box too low, from Q5 40 40 3 boxes to settle",
    )
    batch.press("1" "y1" "111")
    batch.gives(paper)


def missed_bundle():
    paper = [answers(n, 5) for n in range(1, 1001)]
    batch = Batch(questions(5), paper, without(paper, 21, 80))
    batch.opens_with("20 records verified, 61 to do", "21 - Typed twice in the first pass?")
    batch.press("k" * 60)
    batch.opens_with("80 records verified, 1 to do", "81-1000 21-940 920 sheets out of step")
    batch.press("y")
    batch.gives(paper)


def coded(count):
    return [[str(1000 + n), hashlib.md5(str(n).encode()).hexdigest()[:8]] for n in range(1, count + 1)]


def stack_started_again():
    fields, paper = ["Id", "Code"], coded(200)
    batch = Batch(fields, paper, paper[:100] + paper)
    batch.opens_with("100 records verified, 101 to do", "- 101 Typed twice in the second pass?")
    batch.press("d" * 100 + "y")
    batch.gives(paper)

    second = paper[:100] + paper
    second[279] = ["1180", paper[179][1][:-1]]
    batch = Batch(fields, paper, second)
    batch.press("d" * 100 + "y")
    batch.opens_with("199 records verified, 1 to do", "180 280 1 box to settle", "> Code")
    batch.press("1")
    batch.gives(paper)

    paper = coded(1000)
    batch = Batch(fields, paper[:500] + paper, paper)
    batch.opens_with("500 records verified, 501 to do", "501 - Typed twice in the first pass?")
    batch.press("d" * 500 + "y")
    batch.gives(paper)


numbered_questionnaire()
stack_started_again()
missed_bundle()
