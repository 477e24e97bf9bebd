// twice: keys a stack of paper forms twice, and compares the two passes.
import cli
import io
import extra/term_ui as ui
import ./batch { Batch, Fingerprint }
import ./comparison { Comparison }
import ./comparison_page { Page }
import ./findings { Advice }
import ./form { Form }
import ./history { History }
import ./keying { Keying }
import ./keying_page
import ./passes { Side }
import ./reports
import ./review { Review }
import ./rules_file
import ./screen

// Keys a stack of paper forms twice, and compares the two passes. BATCH is a folder.
type Command =
  | new(batch: cli.File, field: List<Text>)  // start a batch, naming the form's boxes from the top
  | rules(batch: cli.File, file: cli.File)   // replace the fields' rules with those in a CSV file
  | first(batch: cli.File)                   // type the first pass
  | second(batch: cli.File)                  // type the second pass
  | compare(batch: cli.File)                 // settle the differences between the passes
  | records(batch: cli.File)                 // print the verified records as CSV
  | tally(batch: cli.File)                   // print the most troublesome fields as CSV
  | queries(batch: cli.File)                 // print the values that break rules as CSV

Command is cli.Cli

// A name can come to mean another batch, so an open batch is only ever changed through its folder.
claim never uses files except [
  files.read,
  batch.create,
  batch.open,
  io.Folder.lock,
  io.Folder.save,
  io.Folder.rename_new,
]

// The exit code of a report that's printed while the supervisor still has work to do.
const incomplete = 3

fn exit_code(ending: ui.Ending) -> u8 {
  match ending {
    :quit => 0
    :interrupted => 130  // as a shell reports Ctrl-C
  }
}

fn set_rules(opened: Batch, file: Path) {
  // Nothing but the rules is written, and only if no screen is open and every line is good.
  claim never uses files except [files.read, Batch.lock, Batch.save_rules]
  claim before Batch.save_rules(_, saved) {
    Batch.lock returned _ and last rules_file.parse returned parsed and saved == parsed
  }

  rules = rules_file.parse(io.read_text(file), opened.form)
  _lock = opened.lock()
  opened.save_rules(rules)
}

fn save_keying(opened: Batch, edit keying: Keying) {
  // Work counts as saved only once all of it has been written.
  claim if old keying.is_unsaved and (succeeds or not keying.is_unsaved) {
    any Batch.save_draft(_, side, sheets) returned _ {
      side == keying.side and sheets == keying.typed_sheets()
    }
  }

  if keying.is_unsaved {
    opened.save_draft(keying.side, keying.typed_sheets())
    keying.mark_saved()
  }
}

fn key_pass(opened: Batch, side: Side) -> u8 {
  // A clerk's screen reads only the rules and that clerk's own draft.
  claim never uses files except [
    Batch.lock,
    Batch.rules,
    Batch.resume,
    Batch.save_draft,
    Batch.finish,
  ]
  claim before Batch.resume(_, resumed) { resumed == side }
  claim before Batch.finish(_, finished) { finished == side and last save_keying returned _ }

  claim never uses Keying.mark_saved except [save_keying]

  _lock = opened.lock()
  var keying = Keying.new(opened.form, side, opened.resume(side), opened.rules())
  ending = screen.run(
    edit keying,
    (edit state, edit provider) => with ui.View = edit provider { keying_page.show(edit state) },
    (edit state) => save_keying(opened, edit state),
  )
  if ending is :quit and keying.is_finished {
    opened.finish(side)
    Console.print("The {side.name} pass is finished.")
  }

  exit_code(ending)
}

fn save_comparison(opened: Batch, fingerprint: Fingerprint, edit comparison: Comparison) {
  claim if old comparison.is_unsaved and (succeeds or not comparison.is_unsaved) {
    any Batch.save_history(_, _, history) returned _ { history == comparison.history }
  }

  if comparison.is_unsaved {
    opened.save_history(fingerprint, comparison.history)
    comparison.mark_saved()
  }
}

fn compare(opened: Batch) -> u8 {
  // The supervisor's screen writes nothing but the history.
  claim never uses files except [files.read, Batch.lock, Batch.save_history]

  claim never uses Comparison.mark_saved except [save_comparison]

  _lock = opened.lock()
  passes = opened.passes()
  fingerprint = Fingerprint.new(passes)
  var page =
    Page.new(Comparison.new(opened.form, passes, opened.history(fingerprint), opened.rules()))
  ending = screen.run(
    edit page,
    (edit state, edit provider) => with ui.View = edit provider {
      comparison_page.show(edit state)
    },
    (edit state) => save_comparison(opened, fingerprint, edit state.comparison),
  )
  exit_code(ending)
}

// Returns the review as the supervisor left it.
fn read_review(opened: Batch) -> Review {
  claim before History.replay(history, passes, rules) {
    (last Batch.passes returned finished and passes == finished)
      and (last Batch.rules returned present and rules == present)
      and last Batch.history returned saved
      and if saved is some(decided) { history == decided } else { history.decisions.is_empty() }
  }

  claim if succeeds {
    last History.replay returned review and identical(result, review)
  }

  passes = opened.passes()
  history = opened.history(Fingerprint.new(passes))
    else History { in_place: Advice.new(passes).plan.in_place }
  history.replay(passes, opened.rules())
}

const left_out: LogLine = "twice: this leaves out sheets that the supervisor hasn't settled yet"
const still_waiting: LogLine = "twice: there are sheets that the supervisor hasn't settled yet"

fn print_report(opened: Batch, report: fn(Form, Review) -> Text, warning: LogLine) -> u8 {
  review = read_review(opened)
  io.write_stdout(report(opened.form, review))
  if review.waiting_count() == 0 { return 0 }
  io.report(incomplete, warning)
}

fn run(command: Command) -> u8 {
  claim batch.open.calls.size <= 1

  // A report prints its own CSV of the saved review and nothing else, and its exit code says
  // whether any sheet is still waiting.
  claim if succeeds and command is :records(_) | :tally(_) | :queries(_) {
    any batch.open returned opened {
      last read_review returned review
        and result == (if review.waiting_count() == 0 { 0 } else { 3 })
        and io.printed() == match command {
          :records(_) => reports.records_csv(opened.form, review).bytes
          :tally(_) => reports.tally_csv(opened.form, review).bytes
          else => reports.queries_csv(opened.form, review).bytes
        }
    }
  }

  match command {
    :new(folder, names) => {
      batch.create(folder.path(), Form.new(names))
      0
    }
    :rules(folder, file) => {
      set_rules(batch.open(folder.path()), file.path())
      0
    }
    :first(folder) => key_pass(batch.open(folder.path()), :first)
    :second(folder) => key_pass(batch.open(folder.path()), :second)
    :compare(folder) => compare(batch.open(folder.path()))
    :records(folder) => print_report(batch.open(folder.path()), reports.records_csv, left_out)
    :tally(folder) => print_report(batch.open(folder.path()), reports.tally_csv, left_out)
    :queries(folder) => print_report(batch.open(folder.path()), reports.queries_csv, still_waiting)
  }
}

fn main() -> u8 {
  command = cli.read<Command>("twice") catch e { return cli.report(e) }
  run(command) catch e { io.report(1, "twice: {e}") }
}
