#!/usr/bin/env python3
"""Runs every command on a batch of 10,000 sheets of 20 boxes, and prints how long each took."""
import json
import pathlib
import random
import time

from terminal import run, type_into

SHEETS, BOXES = 10_000, 20
rng = random.Random(1)


def stack():
    return [[str(rng.randrange(10**8)) for _ in range(BOXES)] for _ in range(SHEETS)]


def save(path, sheets):
    pathlib.Path(path).write_text(json.dumps({"sheets": sheets}))


def timed(name, step):
    start = time.monotonic()
    result = step()
    print(f"{name}: {time.monotonic() - start:.1f} s")
    return result


for batch in ["b", "unrelated"]:
    assert run("new", batch, *[f"Box {n}" for n in range(BOXES)]).returncode == 0

paper = stack()
save("b/first.draft.json", paper[:-1])
last_sheet = "\r" + "\r".join(paper[-1])
timed("type the last sheet", lambda: type_into(["first", "b"], last_sheet + "\x04y", "First pass"))

# The second clerk misses the first sheet, and makes a slip in every hundredth.
second = [list(sheet) for sheet in paper[1:]]
for sheet in second[::100]:
    sheet[3] += "0"
save("b/second.json", second)

timed("open the comparison", lambda: type_into(["compare", "b"], "q", "2 to do"))
keys = "k" "y" + "1" * 100 + "u1" "\t\t" "q"
timed("settle 100 differences", lambda: type_into(["compare", "b"], keys, "2 to do"))
records = timed("print the records", lambda: run("records", "b"))
assert records.returncode == 0
assert [line.split(",") for line in records.stdout.splitlines()[1:]] == paper
assert run("tally", "b").stdout.splitlines()[1] == "Box 3,100,0,100,0"

# This leaves only the decision to keep the first sheet.
timed("undo 101 decisions", lambda: type_into(["compare", "b"], "u" * 101 + "q", "0 to do"))
assert run("records", "b").stdout.splitlines()[1:] == [",".join(paper[0])]

# With nothing in common to go by, the search for partners is at its widest.
save("unrelated/first.json", paper)
save("unrelated/second.json", stack())
timed("compare unrelated passes", lambda: type_into(["compare", "unrelated"], "q", "20000 to do"))
