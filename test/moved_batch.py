#!/usr/bin/env python3
"""Another batch takes the name of one that a clerk has open, on a real disk."""
import os
import pathlib

from terminal import run, type_into


def start_another():
    assert run("new", "k", "Name", "Town").returncode == 0
    type_into(["first", "k"], "Bo\rYork\x1b", "First pass")


def rename():
    os.rename("k", "k2")
    start_another()


def repoint():
    os.remove("current")
    os.symlink("k", "current")


def files(batch):
    return {path.name: path.read_text() for path in pathlib.Path(batch).glob("first*")}


assert run("new", "k", "Name", "Town").returncode == 0
type_into(["first", "k"], "Ann\rLeeds\x1b", "First pass", meanwhile=rename)
assert files("k2") == {"first.draft.json": '{"sheets":[["Ann","Leeds"]]}'}

os.symlink("k2", "current")
type_into(["first", "current"], "\rDi\rBath\x04y", "First pass", meanwhile=repoint)
assert files("k2") == {"first.json": '{"sheets":[["Ann","Leeds"],["Di","Bath"]]}'}
assert files("k") == {"first.draft.json": '{"sheets":[["Bo","York"]]}'}
