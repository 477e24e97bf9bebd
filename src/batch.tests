import file_details
import sim
import system { FakeDisk }
import ./pairing { Row }
import ./review { Allowance, Decision, Place }
import ./rules_file
import ./samples { pair }
import ./shifts { Shift }

with Fs, Disk, FileInfo, FileControl = FakeDisk.new()

fn keyed(first: Str, second: Str) -> Batch {
  create("b", Form.new(["Name"]))
  opened = open("b")
  for (side, value) in [(Side.first, first), (Side.second, second)] {
    expect opened.passes() fails Refusal.unfinished(_)
    opened.save_draft(side, [[copy value]])
    opened.finish(side)
  }

  opened
}

test "any history reads back as it was saved" (history: History) {
  opened = keyed("Ann", "Anne")
  fingerprint = Fingerprint.new(opened.passes())
  expect opened.history(fingerprint) is none
  opened.save_history(fingerprint, history)
  expect opened.history(fingerprint) == history
}

test "each kind of decision is saved under the name that it has always had" {
  (sheets, lone) = (pair(0, 1), Row.lone(:second, 2))
  place = Place { row: sheets.row(), box: 3 }
  shift = Shift { side: :first, from: 1, to: 0, count: 2 }
  allowance = Allowance { value: "x", rules: [:date] }

  saved_pair = `{"first":0,"second":1}`
  saved_place = `{"row":` + saved_pair + `,"box":3}`
  saved_shift = `{"side":"first","from":1,"to":0,"count":2}`
  saved_allowance = `{"value":"x","rules":["date"]}`
  (decision, name, values) = each(
    (Decision.join([sheets]), "join", "[{saved_pair}]"),
    (Decision.split(sheets), "split", "{saved_pair}"),
    (Decision.shift(sheets, shift), "shift", "[{saved_pair},{saved_shift}]"),
    (Decision.settle(place, "x"), "settle", "[{saved_place},\"x\"]"),
    (Decision.keep_or_drop(lone, :keep), "rule", copy `[{"second":2},"keep"]`),
    (Decision.keep_or_drop(lone, :drop), "rule", copy `[{"second":2},"drop"]`),
    (Decision.allow(place, allowance), "allow", "[{saved_place},{saved_allowance}]"),
    (
      Decision.allow_all(place, [place.row], allowance),
      "allow_all",
      "[{saved_place},[{saved_pair}],{saved_allowance}]",
    ),
    (Decision.reject_join([sheets]), "reject_join", "[{saved_pair}]"),
    (Decision.reject_shift(sheets, shift), "reject_shift", "[{saved_pair},{saved_shift}]"),
  )
  opened = keyed("Ann", "Anne")
  history = History { in_place: [], decisions: [decision] }
  opened.save_history(Fingerprint.new(opened.passes()), history)
  expect io.read_text("b/review.json").contains("\"decisions\":[\{\"{name}\":{values}}]")
}

test "rules read back as they were saved, and damaged ones are refused" {
  opened = keyed("Ann", "Anne")
  expect opened.rules().is_empty()
  lines = "Name,unique\nName,number,-1,02.50\nName,choice,b,a\nName,date\nName,required"
  opened.save_rules(rules_file.parse(lines, opened.form))
  expect opened.rules() == rules_file.parse(lines, opened.form)

  (good, bad) = each(("02.50", "2,5"), ("unique", "time"), ("[[", "[[],["))
  io.save("b/rules.json", io.read_text("b/rules.json").replace(good, bad))
  expect opened.rules() fails Refusal.damaged("rules.json", _)
}

test "decisions apply only to the passes that they were about" {
  opened = keyed("Ann", "Anne")
  decision = Decision.settle(Place { row: pair(0, 0).row(), box: 0 }, "Ann")
  history = History { in_place: [0], decisions: [decision] }
  opened.save_history(Fingerprint.new(opened.passes()), history)
  expect history.replay(opened.passes()).records()[0].values == ["Ann"]

  io.save("b/second.json", `{"sheets":[["Bo"]]}`)
  expect opened.history(Fingerprint.new(opened.passes())) fails Refusal.passes_changed
}

test "a finished pass is never replaced" {
  opened = keyed("Ann", "Anne")
  opened.save_draft(:first, [["Bo"]])
  expect opened.finish(:first) fails io.Error { reason: :exists, .. }
  expect opened.passes().first == [["Ann"]]
}

test "a crash, a failing disk or a power cut while a pass is finished never loses it" {
  create("b", Form.new(["Name"]))
  (earlier, whole): (List<Sheet>, List<Sheet>) = ([["Ann"]], [["Ann"], ["Bo"]])
  open("b").save_draft(:first, earlier)
  is_finished = simulate(() => sim.with_crashes(() => {
    {
      opened = open("b")
      _ = opened.resume(:first)
      opened.save_draft(:first, whole)
      opened.finish(:first)
    } catch _ {
      return false
    }

    true
  }))

  Disk.restart(Sim.below(9))
  opened = open("b")
  if opened.is_finished(:first) {
    expect opened.read_sheets("first.json") == whole
  } else {
    expect not is_finished and [earlier, whole].has(opened.resume(:first))
  }
}

type Replacement = folder_renamed | folder_removed | link_repointed | folder_emptied

// Makes "current" the name of another batch, which is in the folder that's returned.
fn replace_batch(how: Replacement) -> Path {
  match how {
    :folder_renamed => io.rename("b", "earlier")
    :folder_removed => io.remove_tree("b")
    :link_repointed => {
      io.remove("current")
      file_details.make_symlink("c", "current")
    }
    :folder_emptied => for name in io.list_names("b") { io.remove("b/{name}") }
  }

  folder: Path = if how is :link_repointed { "c" } else { "b" }
  create(folder, Form.new(["Name"]))
  open(folder).save_draft(:first, [["Bo"]])
  folder
}

fn contents(folder: Path) -> List<(Text, Text)> {
  io.list_names(folder).map(name => (copy name, io.read_text("{folder}/{name}")))
}

type Change = draft | finish | rules | history

fn Batch.make(self, change: Change) {
  match change {
    :draft => @save_draft(:first, [["Di"]])
    :finish => @finish(:first)
    :rules => @save_rules(rules_file.parse("Name,required", @form))
    :history => {
      @save_history(Fingerprint.new(samples.passes_of("Ann", "Ann")), History { in_place: [0] })
    }
  }
}

test "no change reaches a batch that has taken the place of the one that was opened" {
  create("b", Form.new(["Name"]))
  file_details.make_symlink("b", "current")
  opened = open("current")
  _lock = opened.lock()
  opened.save_draft(:first, [["Ann"]])
  own_before = contents("b")

  (how, change) = (each(Replacement.all), each(Change.all))
  other = replace_batch(how)
  before = contents(other)
  match how {
    :folder_renamed | :link_repointed => {
      opened.make(change)
      expect contents(if how is :folder_renamed { "earlier" } else { "b" }) != own_before
    }
    :folder_removed | :folder_emptied => expect opened.make(change) fails Refusal.replaced
  }

  expect contents(other) == before
}
