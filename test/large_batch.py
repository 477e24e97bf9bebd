#!/usr/bin/env python3
"""Runs every command on a batch of 10,000 sheets of 20 boxes, and prints how long each took."""
import collections
import json
import pathlib
import random
import time

from terminal import run, type_into

SHEETS, BOXES = 10_000, 20
rng = random.Random(1)


def stack():
    return [[str(rng.randrange(10**8)) for _ in range(BOXES)] for _ in range(SHEETS)]


def save(path, sheets):
    pathlib.Path(path).write_text(json.dumps({"sheets": sheets}))


def timed(name, step):
    start = time.monotonic()
    result = step()
    print(f"{name}: {time.monotonic() - start:.1f} s")
    return result


for batch in ["b", "unrelated", "same", "broken"]:
    assert run("new", batch, *[f"Box {n}" for n in range(BOXES)]).returncode == 0

paper = stack()
save("b/first.draft.json", paper[:-1])
last_sheet = "\r" + "\r".join(paper[-1])
timed("type the last sheet", lambda: type_into(["first", "b"], last_sheet + "\x04y", "First pass"))

# The second clerk misses the first sheet, and makes a slip in every hundredth.
second = [list(sheet) for sheet in paper[1:]]
for sheet in second[::100]:
    sheet[3] += "0"
save("b/second.json", second)

timed("open the comparison", lambda: type_into(["compare", "b"], "q", "2 to do"))
keys = "k" "y" + "1" * 100 + "u1" "\t\t" "q"
timed("settle 100 differences", lambda: type_into(["compare", "b"], keys, "2 to do"))
records = timed("print the records", lambda: run("records", "b"))
assert records.returncode == 0
assert [line.split(",") for line in records.stdout.splitlines()[1:]] == paper
assert run("tally", "b").stdout.splitlines()[1] == "Box 3,100,0,100,0"

# This leaves only the decision to keep the first sheet.
timed("undo 101 decisions", lambda: type_into(["compare", "b"], "u" * 101 + "q", "0 to do"))
assert run("records", "b").stdout.splitlines()[1:] == [",".join(paper[0])]

# With nothing in common to go by, the search for partners is at its widest.
save("unrelated/first.json", paper)
save("unrelated/second.json", stack())
timed("compare unrelated passes", lambda: type_into(["compare", "unrelated"], "q", "20000 to do"))

# The second clerk gets halfway, and starts again.
assert run("new", "again", *[f"Box {n}" for n in range(BOXES)]).returncode == 0
save("again/first.json", paper)
save("again/second.json", paper[: SHEETS // 2] + paper)
timed("compare a restarted pass", lambda: type_into(["compare", "again"], "q", "5001 to do"))

# On a form with no name or number, the second clerk swaps two sheets, and later misses 3,000.
assert run("new", "survey", *"ABCDE").returncode == 0
survey = [["NY"[int(value) % 2] for value in sheet[:5]] for sheet in paper]
survey[10], survey[2000] = ["Y"] * 5, ["N"] * 5
second = survey[:4000] + survey[7000:]
second[10], second[2000] = second[2000], second[10]
save("survey/first.json", survey)
save("survey/second.json", second)
timed("compare a survey", lambda: type_into(["compare", "survey"], "q", "3002 to do"))


def set_rules(batch, lines):
    pathlib.Path("rules.csv").write_text("\n".join(lines))
    assert run("rules", batch, "rules.csv").returncode == 0


# Every sheet has the same value in a box that has to be unique.
same = [["1"] + sheet[1:] for sheet in paper]
save("same/first.json", same)
save("same/second.json", same)
set_rules("same", ["Box 0,unique"])
timed("open 10,000 queries", lambda: type_into(["compare", "same"], "q", "10000 to do"))
timed("allow 100 of them", lambda: type_into(["compare", "same"], "a" * 100 + "q", "10000 to do"))
assert len(run("records", "same").stdout.splitlines()) == 1 + 100

timed("allow the rest at once", lambda: type_into(["compare", "same"], "Aq", "A allow all 9900"))
assert len(run("records", "same").stdout.splitlines()) == 1 + SHEETS

# Every pulse is "not done".
assert run("new", "ward", "Id", "Name", "Pulse", "Temp").returncode == 0
ward = [[f"S{n}", sheet[0], "ND", "36.5"] for n, sheet in enumerate(paper)]
save("ward/first.json", ward)
save("ward/second.json", ward)
set_rules("ward", ["Id,unique", "Name,required", "Pulse,number,30,220", "Temp,number,34,42"])
listed = "A allow all 10000"
timed("allow 10,000 pulses", lambda: type_into(["compare", "ward"], "A", listed, done_within=1))
timed("open them again", lambda: type_into(["compare", "ward"], "", "", done_within=5))
records = run("records", "ward")
assert records.returncode == 0
assert [line.split(",") for line in records.stdout.splitlines()[1:]] == ward
timed("undo them", lambda: type_into(["compare", "ward"], "uq", "Done"))
assert run("queries", "ward").stdout.count(",open\n") == SHEETS

# Every box breaks three rules, and all but one of the sheets are in one suggestion.
rules = ["unique", "date", "number,-9,-1", "choice,Y,N"]
set_rules("broken", [f"Box {n},{rule}" for n in range(BOXES) for rule in rules])
save("broken/first.draft.json", paper)
timed("finish a broken pass", lambda: type_into(["first", "broken"], "\x04y", "First pass"))
save("broken/second.json", paper[1:])
keys = "k" "\x1b[C" + " " * 10 + "q"
timed("preview 10 broken pairs", lambda: type_into(["compare", "broken"], keys, "2 to do"))
keys = "\x1b[C" "y" + "a" * BOXES + "q"
timed("allow 20 broken boxes", lambda: type_into(["compare", "broken"], keys, "2 to do"))
queries = timed("print the queries", lambda: run("queries", "broken"))
assert queries.returncode == 3 and queries.stdout.count(",allowed\n") == 3 * BOXES

# A few of the random values are shared by chance, and so break the fourth rule too.
times_typed = collections.Counter(cell for sheet in paper for cell in enumerate(sheet))
shared = sum(count for count in times_typed.values() if count > 1)
assert len(queries.stdout.splitlines()) == 1 + 3 * BOXES * SHEETS + shared
