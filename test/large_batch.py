#!/usr/bin/env python3
"""Runs every command on a batch of 10,000 sheets of 20 boxes, and prints how long each took."""
import collections
import random
import time

from batches import Batch, rows

SHEETS, BOXES = 10_000, 20
FIELDS = [f"Box {n}" for n in range(BOXES)]
RIGHT = "\x1b[C"
rng = random.Random(1)


def stack():
    return [[str(rng.randrange(10**8)) for _ in range(BOXES)] for _ in range(SHEETS)]


def timed(name, step):
    start = time.monotonic()
    result = step()
    print(f"{name}: {time.monotonic() - start:.1f} s")
    return result


paper = stack()
batch = Batch(FIELDS)
batch.save("first.draft.json", paper[:-1])
timed("type the last sheet", lambda: batch.finish_first_pass("\r" + "\r".join(paper[-1])))

# The second clerk misses the first sheet, and makes a slip in every hundredth.
second = [list(sheet) for sheet in paper[1:]]
for sheet in second[::100]:
    sheet[3] += "0"
batch.save("second.json", second)

timed("open the comparison", lambda: batch.press("", "2 to do"))
timed("settle 100 differences", lambda: batch.press("k" "y" + "1" * 100 + "u1" "\t\t", "2 to do"))
timed("print the records", lambda: batch.gives(paper))
assert rows(batch.report("tally"))[0] == ["Box 3", "100", "0", "100", "0"]

# This leaves only the decision to keep the first sheet.
timed("undo 101 decisions", lambda: batch.press("u" * 101, "0 to do"))
assert rows(batch.report("records")) == [paper[0]]

# With nothing in common to go by, the search for partners is at its widest.
batch = Batch(FIELDS, paper, stack())
timed("compare unrelated passes", lambda: batch.press("", "20000 to do"))

# The second clerk gets halfway, and starts again.
batch = Batch(FIELDS, paper, paper[: SHEETS // 2] + paper)
timed("compare a restarted pass", lambda: batch.press("", "5001 to do"))

# On a form with no name or number, the second clerk swaps two sheets, and later misses 3,000.
survey = [["NY"[int(value) % 2] for value in sheet[:5]] for sheet in paper]
survey[10], survey[2000] = ["Y"] * 5, ["N"] * 5
second = survey[:4000] + survey[7000:]
second[10], second[2000] = second[2000], second[10]
batch = Batch("ABCDE", survey, second)
timed("compare a survey", lambda: batch.press("", "3002 to do"))

# Every sheet has the same value in a box that has to be unique.
same = [["1"] + sheet[1:] for sheet in paper]
batch = Batch(FIELDS, same, same)
batch.set_rules(["Box 0,unique"])
timed("open 10,000 queries", lambda: batch.press("", "10000 to do"))
timed("allow 100 of them", lambda: batch.press("a" * 100, "10000 to do"))
assert len(rows(batch.report("records"))) == 100

timed("allow the rest at once", lambda: batch.press("A", "A allow all 9900"))
assert len(rows(batch.report("records"))) == SHEETS

# Every pulse is "not done".
ward = [[f"S{n}", sheet[0], "ND", "36.5"] for n, sheet in enumerate(paper)]
batch = Batch(["Id", "Name", "Pulse", "Temp"], ward, ward)
batch.set_rules(["Id,unique", "Name,required", "Pulse,number,30,220", "Temp,number,34,42"])
timed("allow 10,000 pulses", lambda: batch.is_done_within(1, "A", "A allow all 10000"))
timed("open them again", lambda: batch.is_done_within(5))
batch.gives(ward)
timed("undo them", lambda: batch.press("u", "Done"))
assert batch.report("queries").stdout.count(",open\n") == SHEETS

# Every box breaks three rules, and all but one of the sheets are in one suggestion.
rules = ["unique", "date", "number,-9,-1", "choice,Y,N"]
batch = Batch(FIELDS)
batch.set_rules([f"{field},{rule}" for field in FIELDS for rule in rules])
batch.save("first.draft.json", paper)
timed("finish a broken pass", batch.finish_first_pass)
batch.save("second.json", paper[1:])
timed("preview 10 broken pairs", lambda: batch.press("k" + RIGHT + " " * 10, "2 to do"))
timed("allow 20 broken boxes", lambda: batch.press(RIGHT + "y" + "a" * BOXES, "2 to do"))
queries = timed("print the queries", lambda: batch.report("queries"))
assert queries.returncode == 3 and queries.stdout.count(",allowed\n") == 3 * BOXES

# A few of the random values are shared by chance, and so break the fourth rule too.
times_typed = collections.Counter(cell for sheet in paper for cell in enumerate(sheet))
shared = sum(count for count in times_typed.values() if count > 1)
assert len(rows(queries)) == 3 * BOXES * SHEETS + shared
