#!/usr/bin/env python3
"""Two clerks and a supervisor use the built program, and then README.md's examples are followed."""
import pathlib
import shutil

from terminal import run, type_into

FINISH = "\x04y"

assert run("new", "b", "Name", "Age", "Town").returncode == 0
first = "Ann\r42\rLeeds\r\rBo\r57\rYork\r\rZoë\r19\rHull\r\rDi\r63\rBath"
type_into(["first", "b"], first + FINISH, "First pass")

# The second clerk makes a slip, skips a box and then misses a sheet.
second = "Ann\r24\rLeeds\r\r\rBo\r57\rYork\r\rDi\r63\rBath"
assert "Zoë" not in type_into(["second", "b"], second + FINISH, "Second pass")
assert run("records", "b").returncode == 3

type_into(["compare", "b"], "1" "y1" "k" "y" "q", "4 to do")
records = run("records", "b")
assert records.returncode == 0
assert records.stdout == "Name,Age,Town\nAnn,42,Leeds\nBo,57,York\nZoë,19,Hull\nDi,63,Bath\n"
assert run("tally", "b").stdout.splitlines()[1:] == ["Name,1,0,0,1", "Age,1,0,1,0", "Town,0,0,0,0"]

assert run("new", "plots", "Surname", "Town", "Plot").returncode == 0
type_into(["first", "plots"], "Okafor\rLeeds\r14\r" + FINISH, "First pass")
type_into(["second", "plots"], "Okafor\rLeds\r14\r" + FINISH, "Second pass")
type_into(["compare", "plots"], "1q", "1 to do")
assert run("records", "plots").stdout == "Surname,Town,Plot\nOkafor,Leeds,14\n"
tally = run("tally", "plots").stdout.splitlines()[1:]
assert tally == ["Town,1,0,1,0", "Surname,0,0,0,0", "Plot,0,0,0,0"], tally
pathlib.Path("rules.csv").write_text("Plot,number,1,12\n")
assert run("rules", "plots", "rules.csv").returncode == 0
assert run("queries", "plots").stdout.splitlines()[1:] == ["1,1,Plot,14,number,open"]

shutil.copytree(pathlib.Path(__file__).parent.parent / "demo", "try")
type_into(["compare", "try"], "21" "y1" "a" "k" "y" "ya" "1" "q", "6 to do")
records = run("records", "try")
assert records.returncode == 0 and len(records.stdout.splitlines()) == 13, records
queries = run("queries", "try").stdout.splitlines()[1:]
assert queries == ["4,4,Phone,,required,allowed", "9,7,Plot,40,number,allowed"], queries
