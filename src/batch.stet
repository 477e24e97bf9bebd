// A batch's folder, which holds everything about one stack of paper.
//
//     form.json           the fields
//     rules.json          the fields' rules, if any have been set
//     first.draft.json    a pass that's being typed
//     first.json          that pass once it's finished, which is never written again
//     second.*            the same for the second pass
//     review.json         the supervisor's decisions
import codec
import io
import json { Json }
import sha256
import ./form { Form }
import ./history { History }
import ./passes { Passes, Sheet, Side }
import ./rules { Rules }

pub type Refusal =
  | already_a_batch
  | not_a_batch
  | in_use
  | replaced
  | finished(Side)
  | unfinished(Side)
  | passes_changed
  | damaged(file: Text, reason: LogLine)

pub Refusal is Shown {
  fn text(self) -> LogLine {
    match self {
      :already_a_batch => "that folder already holds a batch"
      :not_a_batch => "that folder doesn't hold a batch"
      :in_use => "someone else has this batch open"
      :replaced => "the batch is no longer in its folder"
      :finished(side) => "the {side} pass is finished, so it can't be opened again"
      :unfinished(side) => "the {side} pass has to be finished before this"
      :passes_changed =>
        "the passes have changed since review.json was begun; move it away to start again"
      :damaged(file, reason) => "{file} is damaged: {reason}"
    }
  }
}

// The folder is held open, so it's the same one whatever becomes of its name. So is form.json,
// which tells this batch from another that's put in the same folder.
pub type Batch { folder: io.Folder, form_file: io.File, pub readonly form: Form }

data SavedPass { sheets: List<Sheet> }
SavedPass is Json { is_saved = true }

// `passes` is a fingerprint of the passes that the decisions were about.
data SavedReview { passes: Text, history: History }
SavedReview is Json { is_saved = true }

data SavedRules { rules: Rules }
SavedRules is Json { is_saved = true }

pub fn create(folder: Path, form: Form) {
  io.make_folders(folder)
  io.save_new("{folder}/form.json", json.encode(form)) catch io.Error { reason: :exists, .. } {
    fail Refusal.already_a_batch
  }
}

pub fn open(path: Path) -> Batch {
  (folder, form_file) = {
    found = io.Folder.open_to_edit(path)
    file = found.open("form.json")
    (found, file)
  } catch io.Error { reason: :missing, .. } {
    fail Refusal.not_a_batch
  }

  saved = form_file.read_all()
  form = json.decode_saved<Form>(saved) catch e { fail Refusal.damaged("form.json", "{e}") }
  Batch { folder, form_file, form }
}

fn Batch.check_not_replaced(self) {
  present = @folder.stat("form.json") else fail Refusal.replaced
  if not present.is_same_file(@form_file.stat()) { fail Refusal.replaced }
}

fn Batch.save(self, name: Str, contents: [u8]) {
  @check_not_replaced()
  @folder.save(name, contents)
}

// Whoever changes the batch holds this, for as long as their screen is open if they have one.
pub fn Batch.lock(self) -> io.Lock {
  @folder.lock(0s) catch io.Error { reason: :busy, .. } { fail Refusal.in_use }
}

pub fn Batch.rules(self) -> Rules {
  // A clerk's screen calls this, so it mustn't read a pass.
  claim never uses files except [io.Folder.read]
  claim before io.Folder.read(_, name, _) { name == "rules.json" }

  bytes = @folder.read("rules.json") catch io.Error { reason: :missing, .. } { return Rules {} }

  saved = json.decode_saved<SavedRules>(bytes) catch e { fail Refusal.damaged("rules.json", "{e}") }
  if saved.rules.by_box.size != @form.fields.size {
    fail Refusal.damaged("rules.json", "it doesn't fit the form")
  }

  saved.rules
}

pub fn Batch.save_rules(self, take rules: Rules) {
  require rules.by_box.size == @form.fields.size

  @save("rules.json", json.encode(SavedRules { rules }))
}

fn draft_name(side: Side) -> Text {
  claim result == if side is :first { "first.draft.json" } else { "second.draft.json" }

  "{side.name}.draft.json"
}

fn finished_name(side: Side) -> Text { "{side.name}.json" }

fn Batch.is_finished(self, side: Side) -> Bool { @folder.exists(finished_name(side)) }

// Returns what this clerk has typed so far. The passes are typed one after the other, so by the
// time that the second clerk can begin, the first pass can no longer be opened.
pub fn Batch.resume(self, side: Side) -> List<Sheet> {
  claim never uses files except [Batch.is_finished, Batch.read_sheets]
  claim before Batch.read_sheets(_, name) { name == draft_name(side) }
  claim if succeeds {
    Batch.is_finished(side: side) returned false
      and (side is :first or Batch.is_finished(side: Side.first) returned true)
  }

  if @is_finished(side) { fail Refusal.finished(side) }
  if side is :second and not @is_finished(:first) { fail Refusal.unfinished(:first) }
  @read_sheets(draft_name(side)) catch io.Error { reason: :missing, .. } { List<Sheet>() }
}

fn Batch.read_sheets(self, name: Str) -> List<Sheet> {
  bytes = @folder.read(name)
  saved = json.decode_saved<SavedPass>(bytes) catch e { fail Refusal.damaged(name, "{e}") }
  if saved.sheets.find_where(sheet => sheet.size != @form.fields.size) is some(at) {
    fail Refusal.damaged(name, "sheet {at + 1} doesn't fit the form")
  }

  saved.sheets
}

pub fn Batch.save_draft(self, side: Side, take sheets: List<Sheet>) {
  @save(draft_name(side), json.encode(SavedPass { sheets }))
}

// The saved draft becomes the finished pass in one step, which can't replace another.
pub fn Batch.finish(self, side: Side) {
  claim never uses files except [Batch.check_not_replaced, io.Folder.rename_new]

  @check_not_replaced()
  @folder.rename_new(draft_name(side), finished_name(side))
}

// Nobody sees the passes side by side until neither can change.
pub fn Batch.passes(self) -> Passes {
  claim before Batch.read_sheets(_, _) {
    Batch.is_finished(side: Side.first) returned true
      and Batch.is_finished(side: Side.second) returned true
  }

  claim if succeeds {
    result.box_count == @form.fields.size
      and (any Batch.read_sheets(_, name) returned sheets {
        name == "first.json" and sheets == result.first
      })
      and any Batch.read_sheets(_, name) returned sheets {
        name == "second.json" and sheets == result.second
      }
  }

  for side in Side.all {
    if not @is_finished(side) { fail Refusal.unfinished(side) }
  }

  Passes {
    box_count: @form.fields.size,
    first: @read_sheets(finished_name(:first)),
    second: @read_sheets(finished_name(:second)),
  }
}

// Tells these passes from any others, such as a second pass that was deleted and typed again.
pub type Fingerprint { digest: Text }

pub fn Fingerprint.new(passes: Passes) -> Fingerprint {
  Fingerprint { digest: codec.hex(sha256.sha256(json.encode([passes.first, passes.second]))) }
}

// Returns none if nothing has been decided yet.
pub fn Batch.history(self, passes: Fingerprint) -> History? {
  bytes = @folder.read("review.json") catch io.Error { reason: :missing, .. } { return none }
  saved = json.decode_saved<SavedReview>(bytes) catch e {
    fail Refusal.damaged("review.json", "{e}")
  }

  if saved.passes != passes.digest { fail Refusal.passes_changed }
  saved.history
}

pub fn Batch.save_history(self, passes: Fingerprint, take history: History) {
  @save("review.json", json.encode(SavedReview { passes: passes.digest, history }))
}
