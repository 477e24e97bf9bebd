// These tests run the real main on a simulated machine.
import file_details
import json
import extra/tui
import server/scenarios {
  CommandResult, HostProcess, becomes_true, power_loss, read_file, run_command, set_disk_fault,
  start_command, wait, write_file,
}
import ./samples {
  low_pulse, passes_of, plot_fields, plots, rating_fields, ratings, ratings_with_a_skip,
  visit_fields, visit_rules, ward, ward_fields, ward_rules,
}

const finish_keys = "\x04y"

fn with_batch(scene: fn()) {
  scenarios.run(main, autostart: false, other_programs: file_tools, () => {
    expect run_command("new b Name Town") == CommandResult {}
    scene()
  })
}

fn refused(message: Str) -> CommandResult {
  CommandResult { exit_code: 1, stderr: "twice: {message}\n" }
}

fn screen_of(app: HostProcess) -> Text {
  var pane = tui.Pane.new(80, 24, 0)
  _ = pane.push(app.terminal_output().bytes)
  pane.frame(0).text()
}

// Types the keys, and waits for the screen to show the text.
fn press(app: HostProcess, keys: Str, expected: Str) {
  app.type_text(keys)
  expect becomes_true(2s, () => screen_of(app).contains(expected))
}

// Types the keys, and waits for the screen to show these words, however they're wrapped.
fn press_and_read(app: HostProcess, keys: Str, expected: Str) {
  app.type_text(keys)
  expect becomes_true(2s, () => screen_of(app).words().list().join(" ").contains(expected))
}

fn open_page(arguments: Str, expected: Str) -> HostProcess {
  app = start_command(arguments, has_terminal: true)
  expect becomes_true(2s, () => screen_of(app).contains(expected))
  app
}

// Types keys that have to close the screen, with no error.
fn leave(app: HostProcess, keys: Str) {
  app.type_text(keys)
  expect app.wait_for_exit(2s) == 0
}

fn key_whole_pass(side: Side, keys: Str) {
  leave(open_page("{side.name} b", side.title), keys + finish_keys)
}

// Opens the comparison page, which has to show the text, and types the keys.
fn decide_and_quit(keys: Str, shown: Str = "to do") {
  leave(open_page("compare b", shown), "{keys}q")
}

fn write_form(fields: Str) {
  write_file("b/form.json", json.encode(Form.new(samples.sheet(fields))))
}

// Writes two finished passes, which are given as they are to `samples.passes_of`.
fn write_passes(first: Str, second: Str) {
  typed = passes_of(first, second)
  for side in Side.all {
    write_file("b/{side.name}.json", `{"sheets":` + json.encode(typed.sheets(side)) + "}")
  }
}

fn write_batch(fields: Str, first: Str, second: Str) {
  write_form(fields)
  write_passes(first, second)
}

test "a new batch never replaces another" with scenarios {
  with_batch(() => {
    expect run_command("new b Age") == refused("that folder already holds a batch")
    expect read_file("b/form.json") == `{"fields":["Name","Town"]}`
  })
}

test "a batch needs a usable form" with scenarios {
  with_batch(() => {
    expect run_command("new c") == refused("a form needs at least one field")
    expect run_command("new c Age Age") == refused("two fields are called Age")
    expect read_file("c/form.json") is none
  })
}

test "the second clerk never sees the first pass" with scenarios {
  with_batch(() => {
    expect run_command("second b") == refused("the first pass has to be finished before this")
    key_whole_pass(:first, "Ann\rLeeds")
    expect run_command("first b")
      == refused("the first pass is finished, so it can't be opened again")

    clerk = open_page("second b", "Second pass: sheet 1 of 1")
    press(clerk, "Bo\rYork\x1b[5~\x1b[6~\x04", "It has 1 sheet.")
    expect not clerk.terminal_output().contains("Ann")
    expect read_file("b/first.json") == `{"sheets":[["Ann","Leeds"]]}`
  })
}

test "typing survives Esc, Ctrl-C, a signal and a power cut" with scenarios {
  with_batch(() => {
    escaped = open_page("first b", "sheet 1 of 1")
    leave(escaped, "Ann\x1b")

    interrupted = open_page("first b", "Ann")
    interrupted.type_text("Leeds\x03")
    expect interrupted.wait_for_exit(2s) == 130

    stopped = open_page("first b", "Leeds")
    press(stopped, "\rBo", "Bo")
    stopped.signal(:term)
    _ = stopped.wait_for_exit(2s)

    press(open_page("first b", "Bo"), "York", "York")
    wait(1s)
    power_loss()
    expect read_file("b/first.draft.json") == `{"sheets":[["Ann","Leeds"],["Bo","York"]]}`
  })
}

test "a clerk resumes after their last value, and not where they left" with scenarios {
  with_batch(() => {
    write_form("Name,Town,Rent")
    earlier = open_page("first b", "sheet 1 of 1")
    press(earlier, "Ann\rLeeds\r\r\r", "sheet 2 of 2")
    leave(earlier, "\x1b")
    leave(open_page("first b", "First pass: sheet 1 of 1"), "Bo\x1b")
    expect read_file("b/first.draft.json") == `{"sheets":[["Ann","Leeds","Bo"]]}`
  })
}

test "two clerks can't type over each other" with scenarios {
  with_batch(() => {
    clerk = open_page("first b", "sheet 1")
    press(clerk, "Ann", "Ann")
    expect run_command("first b") == refused("someone else has this batch open")
    leave(clerk, finish_keys)
    expect read_file("b/first.json") == `{"sheets":[["Ann",""]]}`
  })
}

test "a full disk is shown until a save works, and stops a pass from finishing" with scenarios {
  with_batch(() => {
    clerk = open_page("first b", "sheet 1")
    set_disk_fault(:full)
    press(clerk, "Ann", "Not saved")
    set_disk_fault(:ok)
    expect becomes_true(2s, () => not screen_of(clerk).contains("Not saved"))

    set_disk_fault(:full)
    press(clerk, "e{finish_keys}", "Not saved")
    expect clerk.exit_code() is none
    clerk.type_text("\x03")
    expect clerk.wait_for_exit(2s) == 1 and read_file("b/first.json") is none
    expect read_file("b/first.draft.json") == `{"sheets":[["Ann",""]]}`
  })
}

test "what can't be opened is refused, and left alone" with scenarios {
  with_batch(() => {
    expect run_command("first c") == refused("that folder doesn't hold a batch")
    expect run_command("first b").stderr.contains("can't use the terminal")
    write_file("b/first.draft.json", `{"sheets":[["Ann"]]}`)
    expect run_command("first b")
      == refused(`"first.draft.json" is damaged: sheet 1 doesn't fit the form`)
    expect read_file("b/first.draft.json") == `{"sheets":[["Ann"]]}`
  })
}

test "nothing shows a pass before both are finished" with scenarios {
  with_batch(() => {
    key_whole_pass(:first, "Ann\rLeeds")
    expect run_command("{each("compare", "records", "tally", "queries")} b")
      == refused("the second pass has to be finished before this")
  })
}

test "passes that agree need no supervisor" with scenarios {
  with_batch(() => {
    for side in Side.all { key_whole_pass(side, "Lee, Ann\rLeeds") }
    expect run_command("records b") == CommandResult { stdout: "Name,Town\n\"Lee, Ann\",Leeds\n" }
  })
}

test "records leave out differences and unaccepted realignments, and say so" with scenarios {
  with_batch(() => {
    write_passes("Ann,Leeds Bo,York Cy,Hull Di,Bath", "Ann,Leeds Bo,Yrok Di,Bath Cy,Hull")
    expect run_command("records b") == CommandResult {
      exit_code: 3,
      stdout: "Name,Town\nAnn,Leeds\n",
      stderr: "twice: this leaves out sheets that the supervisor hasn't settled yet\n",
    }
  })
}

test "one supervisor at a time settles differences, which outlast a power cut" with scenarios {
  with_batch(() => {
    write_passes("Ann,Leeds Bo,York", "Ann,Leds Bo,Yrok")
    originals = (read_file("b/first.json"), read_file("b/second.json"))
    press(open_page("compare b", "2 to do"), "1", "1 to do")
    expect run_command("compare b") == refused("someone else has this batch open")
    wait(1s)
    expect run_command("records b").stdout == "Name,Town\nAnn,Leeds\n"
    power_loss()

    decide_and_quit("1", shown: "1 to do")
    expect run_command("records b") == CommandResult { stdout: "Name,Town\nAnn,Leeds\nBo,York\n" }
    expect run_command("tally b").stdout
      == "Field,Trouble,First wrong,Second wrong,Shifts\nTown,2,0,2,0\nName,0,0,0,0\n"
    expect (read_file("b/first.json"), read_file("b/second.json")) == originals
  })
}

// Leaves a batch whose one difference has been settled with the first pass's value.
fn settle_one_difference() {
  write_passes("Ann,Leeds", "Ann,Leds")
  decide_and_quit("1", shown: "1 to do")
  expect run_command("records b") == CommandResult { stdout: "Name,Town\nAnn,Leeds\n" }
}

// The simulated machine's `mv`, `rm` for a whole folder, and `ln` for a symbolic link.
fn file_tools(name: Str) -> u8 {
  {
    match (name, Env.args()) {
      ("mv", [from, to]) => io.rename("{from}", "{to}")
      ("rm", [folder]) => io.remove_tree("{folder}")
      ("ln", [from, to]) => file_details.make_symlink("{from}", "{to}")
      else => return 2
    }
  } catch _ {
    return 1
  }

  0
}

fn rename(from: Str, to: Str) {
  expect run_command("{from} {to}", program: "mv").exit_code == 0
}

// Points the link `current` at a batch.
fn point_at(batch: Str) {
  expect run_command("{batch} link", program: "ln").exit_code == 0
  rename("link", "current")
}

test "a clerk goes on saving to a batch that's renamed, and not to the next" with scenarios {
  with_batch(() => {
    earlier = open_page("first b", "sheet 1")
    press(earlier, "Ann\rLeeds", "Leeds")
    wait(1s)
    rename("b", "b2")
    expect run_command("new b Name Town") == CommandResult {}
    later = open_page("first b", "sheet 1")
    leave(later, "Bo\rYork\r\rCy\rHull\x1b")

    leave(earlier, "\r\rDi\rBath\x1b")
    expect read_file("b/first.draft.json") == `{"sheets":[["Bo","York"],["Cy","Hull"]]}`
    expect read_file("b2/first.draft.json") == `{"sheets":[["Ann","Leeds"],["Di","Bath"]]}`
  })
}

test "a clerk finishes the batch that a link led to when it was opened" with scenarios {
  with_batch(() => {
    expect run_command("new c Name Town") == CommandResult {}
    write_file("c/first.draft.json", `{"sheets":[["Bo","York"]]}`)
    point_at("b")
    clerk = open_page("first current", "sheet 1")
    point_at("c")
    leave(clerk, "Ann\rLeeds{finish_keys}")
    expect read_file("c/first.json") is none
    expect read_file("c/first.draft.json") == `{"sheets":[["Bo","York"]]}`
    expect read_file("b/first.json") == `{"sheets":[["Ann","Leeds"]]}`
  })
}

test "a supervisor decides about the batch that a link led to when it was opened" with scenarios {
  with_batch(() => {
    settle_one_difference()
    rename("b", "c")
    expect run_command("new b Name Town") == CommandResult {}
    write_passes("Bo,York", "Bo,Yrok")
    point_at("b")
    supervisor = open_page("compare current", "1 to do")
    point_at("c")
    leave(supervisor, "1q")
    expect run_command("records c") == CommandResult { stdout: "Name,Town\nAnn,Leeds\n" }
    expect run_command("records b") == CommandResult { stdout: "Name,Town\nBo,York\n" }
  })
}

test "a clerk is warned if the batch is deleted, and it isn't made again" with scenarios {
  with_batch(() => {
    clerk = open_page("first b", "sheet 1")
    press(clerk, "Ann\r", "Ann")
    expect becomes_true(2s, () => read_file("b/first.draft.json") is not none)
    expect run_command("b", program: "rm").exit_code == 0
    press(clerk, "Leeds", "Not saved: the batch is no longer in its folder.")
    clerk.type_text("\x1b")
    wait(2s)
    expect clerk.exit_code() is none
    clerk.type_text("\x03")
    expect clerk.wait_for_exit(2s) == 1

    // A folder can't be moved if it isn't there.
    expect run_command("b c", program: "mv").exit_code == 1
  })
}

test "a pass that's a link is refused" with scenarios {
  with_batch(() => {
    write_passes("Ann,Leeds", "Ann,Leeds")
    expect run_command("records b").exit_code == 0
    rename("b/first.json", "good.json")
    expect run_command("../good.json b/first.json", program: "ln").exit_code == 0
    records = run_command("records b")
    expect records.exit_code == 1 and records.stdout == ""
  })
}

test "a decision can be undone in a later session, and that's saved too" with scenarios {
  with_batch(() => {
    settle_one_difference()
    supervisor = open_page("compare b", "0 to do")
    press(supervisor, "u", "1 to do")
    leave(supervisor, "q")
    records = run_command("records b")
    expect records.exit_code == 3 and records.stdout == "Name,Town\n"
  })
}

const plots_with_a_slip = plots.replace("Lindqvist", "Lindquist")

test "undoing an earlier session's work is announced, and a new page has no notice" with scenarios {
  with_batch(() => {
    write_batch(plot_fields, plots, plots_with_a_slip)
    decide_and_quit("2\t\x1b[C1", shown: "1 to do")

    supervisor = open_page("compare b", "Done")
    expect not screen_of(supervisor).contains("Undid")
    press_and_read(supervisor, "u", `"Lindqvist" was taken back, and "Lindquist" is verified now.`)
    expect screen_of(supervisor).contains("Done")
    press_and_read(supervisor, "u", `"Lindquist" was taken back, and the box is waiting again.`)
    shown = screen_of(supervisor)
    supervisor.type_text("u")
    wait(2s)
    expect screen_of(supervisor) == shown and run_command("records b").exit_code == 3
    leave(supervisor, "q")
    expect not screen_of(open_page("compare b", "1 to do")).contains("Undid")
  })
}

test "a notice is shown along with the warning that saving has failed" with scenarios {
  with_batch(() => {
    write_batch(plot_fields, plots, plots_with_a_slip)
    supervisor = open_page("compare b", "1 to do")
    set_disk_fault(:full)
    press(supervisor, "e{"x".repeat(500)}\ru", "Not saved")
    for part in ["Undid settling Name", "waiting again.", "> Name", "1 use first", "without it."] {
      press_and_read(supervisor, "", part)
    }

    set_disk_fault(:ok)
    expect becomes_true(2s, () => not screen_of(supervisor).contains("Not saved"))
    expect screen_of(supervisor).contains("Undid settling Name")
  })
}

test "a supervisor can't quit while a decision is unsaved" with scenarios {
  with_batch(() => {
    write_passes("Ann,Leeds", "Ann,Leds")
    supervisor = open_page("compare b", "1 to do")
    set_disk_fault(:full)
    press(supervisor, "2q", "Not saved")
    wait(2s)
    expect supervisor.exit_code() is none
    set_disk_fault(:ok)
    leave(supervisor, "q")
    expect run_command("records b") == CommandResult { stdout: "Name,Town\nAnn,Leds\n" }
  })
}

test "decisions that can't be trusted are refused, and left alone" with scenarios {
  with_batch(() => {
    settle_one_difference()
    saved = read_file("b/review.json") else panic("the decision was saved")
    misfit = "twice: the supervisor's decisions don't fit these passes"
    (file, contents, message) = each(
      ("b/second.json", copy `{"sheets":[["Bo","York"]]}`, "twice: the passes have changed"),
      ("b/review.json", copy saved[..saved.size - 1], `twice: "review.json" is damaged`),
      ("b/review.json", saved.replace(`"box":1`, `"box":2`), misfit),
      ("b/review.json", saved.replace(`"in_place":[0]`, `"in_place":[0,0]`), misfit),
      ("b/review.json", saved.replace(`"in_place":[0]`, `"in_place":[0,1]`), misfit),
    )
    write_file(file, contents)
    before = read_file("b/review.json")
    for command in ["compare", "records", "tally", "queries"] {
      ended = run_command("{command} b")
      expect ended.exit_code == 1 and ended.stdout == "" and ended.stderr.starts_with(message)
    }

    expect read_file("b/review.json") == before
  })
}

// This review moves the second pass's values, though it's the first's that would be suggested.
const saved_review = `{"passes":"d4401a47c9cbf764887079edd6b38e4fb74f6ead4eab3588f4e5b2d5826bd5ac",`
  + `"history":{"in_place":[0,1,2,3],"decisions":[`
  + `{"shift":[{"first":1,"second":1},{"side":"second","from":2,"to":3,"count":4}]},`
  + `{"settle":[{"row":{"first":1,"second":1},"box":2},""]}]}}`

test "a saved review gives the records that were decided, whatever would be suggested"
    with scenarios {
  with_batch(() => {
    write_batch(rating_fields, ratings_with_a_skip, ratings)
    write_file("b/review.json", saved_review)
    decide_and_quit("", shown: "4 records verified, 0 to do")
    expect read_file("b/review.json") == saved_review
    expect run_command("records b") == CommandResult {
      stdout: "Id,Q1,Q2,Q3,Q4,Q5,Q6\n"
        + "101,3,4,2,5,1,3\n102,4,,1,5,2,3\n103,2,5,3,1,4,2\n104,5,2,4,3,5,1\n",
    }
  })
}

fn run_rules(lines: Str) -> CommandResult {
  write_file("rules.csv", lines)
  run_command("rules b rules.csv")
}

test "rules aren't replaced by a file with a bad line, or while a screen is open" with scenarios {
  with_batch(() => {
    expect run_rules("Name,required") == CommandResult {}
    saved = read_file("b/rules.json")
    expect run_rules("Town,required\nWeight,required")
      == refused("line 2: the form has no field called Weight")
    expect run_command("rules b missing.csv").exit_code == 1

    (command, shown) = each(("first", "sheet 1"), ("compare", "Done"))
    if command == "compare" { write_passes("Ann,Leeds", "Ann,Leeds") }
    _page = open_page("{command} b", shown)
    expect run_rules("Town,required") == refused("someone else has this batch open")
    expect saved is not none and read_file("b/rules.json") == saved
  })
}

// Returns the exit code that the reports share, the number of records, and the queries.
fn reported() -> (Int, Int, List<Text>) {
  (records, queries) = (run_command("records b"), run_command("queries b"))
  expect queries.exit_code == records.exit_code
  expect run_command("tally b").exit_code == records.exit_code
  lines = queries.stdout.lines().map(line => copy line)
  expect lines[0] == "First,Second,Field,Value,Rule,State"
  (records.exit_code, records.stdout.lines().size - 1, lines[1..])
}

test "a value that breaks a rule holds its sheet back, until the rule is removed" with scenarios {
  with_batch(() => {
    write_batch(visit_fields, low_pulse, low_pulse)
    expect reported() == (0, 4, [])
    expect run_rules(visit_rules) == CommandResult {}
    expect reported() == (3, 3, ["2,2,Pulse,27,number,open"])

    // The batch has its own copy of the file that this overwrites.
    expect run_rules("{visit_rules}Id,unique")
      == refused("line 6: there's already a unique rule for Id")
    expect reported() == (3, 3, ["2,2,Pulse,27,number,open"])
    expect run_rules("") == CommandResult {}
    expect reported() == (0, 4, [])
  })
}

test "a sheet that both clerks typed twice is two records, unless `unique` queries it"
    with scenarios {
  with_batch(() => {
    typed = "Ann,Leeds,42 Bo,York,57 Bo,York,57 Cy,Hull,19"
    write_batch("Name,Town,Rent", typed, typed)
    expect run_command("records b")
      == CommandResult { stdout: "Name,Town,Rent\n{typed.replace(" ", "\n")}\n" }
    _ = run_rules("Name,unique")
    expect run_command("records b").stdout == "Name,Town,Rent\nAnn,Leeds,42\nCy,Hull,19\n"
    expect reported() == (3, 2, ["2,2,Name,Bo,unique,open", "3,3,Name,Bo,unique,open"])
  })
}

test "`unique` goes by the exact text, even of a number" with scenarios {
  with_batch(() => {
    typed = "Ann,Leeds,14 Bo,York,014 Cy,Hull,14.0"
    write_batch("Name,Town,Rent", typed, typed)
    expect run_rules("Rent,unique\nRent,number,1,36") == CommandResult {}
    expect reported() == (0, 3, [])
    expect run_command("records b").stdout == "Name,Town,Rent\n{typed.replace(" ", "\n")}\n"
  })
}

test "queries go by sheet, then by box, and then in the file's order" with scenarios {
  with_batch(() => {
    paper = ",Okafor,,,N S2,Lindqvist,2026-02-30,27,y ,Haddad,,88, S2,Whitlock,2026-06-23,95,Y"
    write_batch(visit_fields, paper, paper)
    _ = run_rules("{visit_rules}Id,choice,S1")
    expect reported().2 == [
      "1,1,Id,,required,open",
      "2,2,Id,S2,unique,open",
      "2,2,Id,S2,choice,open",
      "2,2,Seen,2026-02-30,date,open",
      "2,2,Pulse,27,number,open",
      "2,2,Smoker,y,choice,open",
      "3,3,Id,,required,open",
      "4,4,Id,S2,unique,open",
      "4,4,Id,S2,choice,open",
    ]
  })
}

test "a queried value that's corrected counts against both clerks" with scenarios {
  with_batch(() => {
    write_batch(visit_fields, low_pulse, low_pulse)
    _ = run_rules(visit_rules)
    decide_and_quit("1e57\r")
    expect reported() == (0, 4, [])
    expect run_command("tally b").stdout.lines()[1] == "Pulse,2,1,1,0"
  })
}

test "an allowance is saved, and stands for as long as its rule is the same" with scenarios {
  with_batch(() => {
    write_batch(visit_fields, low_pulse, low_pulse)
    _ = run_rules(visit_rules)
    decide_and_quit("a")
    allowed = reported()
    expect allowed == (0, 4, ["2,2,Pulse,27,number,allowed"])
    expect run_command("records b").stdout.contains("S2,Lindqvist,2026-04-11,27,Y")
    expect run_command("tally b").stdout.count(",0,0,0,0\n") == 5

    expect run_rules(visit_rules.lines().reversed().join("\n")) == CommandResult {}
    expect reported() == allowed
    _ = run_rules(visit_rules.replace("30,220", "40,220"))
    expect reported() == (3, 3, ["2,2,Pulse,27,number,open"])
    _ = run_rules(visit_rules)
    expect reported() == allowed

    said = "Undid allowing Pulse on the first pass's sheet 2 and the second's sheet 2. "
      + `The allowance for "27" was taken back, and the box is queried, with "27" in it.`
    press_and_read(open_page("compare b", "Done"), "u", said)
  })
}

test "what `A` allowed is saved, and stands for as long as its rule is the same" with scenarios {
  with_batch(() => {
    write_batch(ward_fields, ward, ward)
    _ = run_rules(ward_rules)
    decide_and_quit("A")
    queries: List<Text> = [
      "1,1,Pulse,ND,number,allowed",
      "2,2,Pulse,27,number,open",
      "3,3,Pulse,ND,number,allowed",
      "4,4,Pulse,nd,number,open",
      "5,5,Pulse,ND,number,allowed",
      "5,5,Temp,ND,number,open",
    ]
    expect reported() == (3, 3, queries)
    expect run_command("records b").stdout
      == "{ward_fields}\nS1,Okafor,ND,36.5\nS3,Haddad,ND,37.1\nS6,Moreau,72,36.9\n"
    expect run_command("tally b").stdout.count(",0,0,0,0\n") == 4

    _ = run_rules(ward_rules.replace("30,220", "40,220"))
    expect reported() == (3, 1, queries.map(line => line.replace("allowed", "open")))

    // Without the rule, undoing doesn't bring the queries back.
    _ = run_rules("")
    said = `Undid allowing Pulse on 3 sheets. The allowance for "ND" was taken back from each. `
      + `On the first pass's sheet 1 and the second's sheet 1, "ND" is verified now.`
    press_and_read(open_page("compare b", "Done"), "u", said)
  })
}

test "a pass that breaks rules is kept as typed, and marks nothing in the other" with scenarios {
  with_batch(() => {
    write_form(visit_fields)
    expect run_rules(visit_rules) == CommandResult {}
    typed = "S1,Okafor,2026-03-02,720,N S1,Lindqvist,2026-04-11,64,Y"
    keys = typed.replace(",", "\r").replace(" ", "\r\r")
    first = open_page("first b", "First pass")
    press(first, "{keys}\x04", "3 boxes break rules, first on sheet 1.")
    leave(first, "y")
    expect read_file("b/first.json") == `{"sheets":` + json.encode(passes_of(typed, "").first) + "}"

    second = open_page("second b", "Second pass")
    press(second, "S1\rOkafor", "Okafor")
    expect not second.terminal_output().contains("unique")
  })
}
