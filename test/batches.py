"""Makes batches for the scripts beside this file, and runs the built program on them."""
import itertools
import json
import pathlib

from terminal import run, type_into

batch_numbers = itertools.count()


class Batch:
    """A new batch in a folder of its own. A pass that's given is written as finished."""

    def __init__(self, fields, first=None, second=None):
        self.name = f"b{next(batch_numbers)}"
        assert run("new", self.name, *fields).returncode == 0
        for side, sheets in [("first", first), ("second", second)]:
            if sheets is not None:
                self.save(f"{side}.json", sheets)

    def save(self, file, sheets):
        pathlib.Path(self.name, file).write_text(json.dumps({"sheets": sheets}))

    def set_rules(self, lines):
        pathlib.Path("rules.csv").write_text("\n".join(lines))
        assert run("rules", self.name, "rules.csv").returncode == 0

    def finish_first_pass(self, keys=""):
        type_into(["first", self.name], keys + "\x04y", "First pass")

    def press(self, keys, shown="to do"):
        """Opens the comparison page, waits for it to show the text, types the keys and quits."""
        return type_into(["compare", self.name], keys + "q", shown)

    def opens_with(self, *parts):
        shown = self.press("")
        assert all(part in shown for part in parts), shown

    def is_done_within(self, seconds, keys="", shown=""):
        type_into(["compare", self.name], keys, shown, done_within=seconds)

    def report(self, command):
        return run(command, self.name)

    def gives(self, paper):
        """Checks that nothing is waiting, and that the records are these sheets."""
        records = self.report("records")
        assert records.returncode == 0
        assert rows(records) == paper


def rows(report):
    """The cells below a report's titles, none of which may be quoted."""
    return [line.split(",") for line in report.stdout.splitlines()[1:]]
