import random
import ./comparison { Comparison, settle }
import ./desks { Desk, down, explored_keys, left, right, up }
import ./passes { Passes, Sheet, Side }
import ./review { Allowance }
import ./rules { Rules }
import ./samples { ann, bo, cy, haddad, lindqvist, plot_fields, plots, whitlock }

// Both passes have the plots, except that the second has `typed` in place of `written`.
fn plots_with(written: Str, typed: Str) -> Desk {
  Desk.of(plot_fields, plots, plots.replace(written, typed))
}

test "undoing a correction on a sheet that isn't listed says what became of the box" {
  var desk = plots_with("Lindqvist", "Lindquist")
  said = "Undid settling Town on the first pass's sheet 1 and the second's sheet 1. "
    + `"Bath" was taken back, and "Leeds" is verified now.`
  expect desk.notice_after("\t{left}{down}eBath\r\t\tu") == said
  expect desk.press("").contains("> Name Lindqvist Lindquist ?")
  expect desk.records().starts_with("Okafor,Leeds,")
  for key in [down, up, "\t"] { expect desk.notice_after(key) == said }
  expect desk.notice_after("1") == "" and desk.records() == plots
}

test "undoing a drop says that the sheet is back, even when nothing is left to do" {
  var desk = plots_with(whitlock, "")
  expect desk.notice_after("k\t{right}{right}{right}d\t\tu")
    == "Undid dropping the first pass's sheet 4. It's now kept."
  expect desk.press("").contains("Done") and desk.records() == plots
  expect desk.notice_after("u") == "Undid keeping the first pass's sheet 4. It's now waiting."
  expect desk.records() == plots.replace(" {whitlock}", "")
}

test "a value that's taken back may be blank, or too long to show" {
  var desk = Desk.of(plot_fields, plots, plots)
  start = "Undid settling Rent on the first pass's sheet 3 and the second's sheet 3."
  end = `was taken back, and "42" is verified now.`
  expect desk.notice_after("\t{right}{right}{down}{down}{down}e\ru") == "{start} (blank) {end}"
  said = desk.notice_after("e{"x".repeat(500)}\ru")
  expect said.starts_with("{start} \"xxx") and said.ends_with("x…\" {end}")
  expect desk.notice_lines().size <= 3
}

test "undoing says that a pairing was accepted or rejected" {
  var desk = plots_with("{lindqvist} {haddad}", "{haddad} {lindqvist}")
  pairs = "2 pairs, starting with the first pass's sheet 2 and the second's sheet 3"
  expect desk.notice_after("yu") == "Undid pairing {pairs}."
  expect desk.notice_after("n") == ""
  expect desk.notice_after("p\ru")
    == "Undid pairing the first pass's sheet 2 and the second's sheet 3."
  expect desk.notice_after("u") == "Undid rejecting a pairing of {pairs}."
}

test "undoing says that a shift was accepted or rejected, or its sheets split" {
  var desk = plots_with(haddad, "Haddad,,Hull,27,42")
  sheets = "the first pass's sheet 3 and the second's sheet 3"
  expect desk.notice_after("yu") == "Undid accepting a shift on {sheets}."
  expect desk.notice_after("nu") == "Undid rejecting a shift on {sheets}."
  expect desk.notice_after("su") == "Undid splitting {sheets}."
}

test "a sheet may be dropped again by an undo, or kept because each of its boxes was settled" {
  (keys, said) = each(
    ("d\t{right}ku", "Undid keeping the second pass's sheet 2. It's now dropped."),
    ("222\t{right}du", "Undid dropping the second pass's sheet 2. It's now kept."),
    ("22du", "Undid dropping the second pass's sheet 2. It's now waiting."),
  )
  var desk = Desk.of("Name,Age,Town", ann, "{ann} {bo}")
  expect desk.notice_after(keys) == said
}

test "saved decisions that no key makes are announced too" {
  var desk = plots_with(whitlock, "")
  lone = Row.lone(:first, 3)
  desk.page.comparison.decide(:keep_or_drop(lone, :drop))
  settle(edit desk.page.comparison, lone, "Whit")
  desk.page.comparison.decide(:join([]))
  expect desk.notice_after("u") == "Undid pairing no sheets."
  expect desk.notice_after("u").ends_with(`"Whit" was taken back, and the sheet is dropped.`)
}

test "every undo is announced, and the notice is true until a new decision removes it" (seed: u16) {
  var rng = random.new(seed)
  var desk = Desk.of(
    "Name,Age,Town",
    "{ann} {bo} {cy} Di,63,Bath Ed,71,Ely",
    ",Ann,42 Cy,91,Hull {bo} Di,63,Bath Flo,,Ripon",
    rules: each("", "Name,unique\nName,choice,Ann,Bo,Cy\nAge,number,20,60\nAge,required"),
  )
  choices = explored_keys + ["u", "u", "\t", "eOdd\r", "e\r", "ex", "v", "p"]
  var undone: Decision? = none
  for _ in 0..40 {
    made = copy desk.page.comparison.history.decisions
    _ = desk.press_one_of(choices, edit rng)
    count = desk.page.comparison.history.decisions.size
    if count < made.size { undone = made[count] }
    if count > made.size { undone = none }
    if undone is some(decision) {
      expect_announced(desk.notice(), decision, desk.page.comparison)
    } else {
      expect desk.notice() == ""
    }
  }
}

fn expect_announced(said: Str, undone: Decision, now: Comparison) {
  (kind, row) = match undone {
    :settle(place, _) => ("settling", place.row)
    :allow(place, _) | :allow_all(place, _, _) => ("allowing", place.row)
    :keep_or_drop(lone, :keep) => ("keeping", lone)
    :keep_or_drop(lone, :drop) => ("dropping", lone)
    :split(pair) => ("splitting", pair.row())
    :join(pairs) => ("pairing", pairs[0].row())
    :reject_join(pairs) => ("rejecting a pairing", pairs[0].row())
    :shift(pair, _) => ("accepting a shift", pair.row())
    :reject_shift(pair, _) => ("rejecting a shift", pair.row())
  }

  expect said.starts_with("Undid {kind} ")
  for side in Side.all {
    expect named_sheet(said, side) == row.sheet(side).map(at => at + 1)
  }

  match undone {
    :settle(place, value)
        | :allow(place, Allowance { value, .. })
        | :allow_all(place, _, Allowance { value, .. }) => {
      expect said.contains(" {now.form.fields[place.box]} ")
      plain = said.replace("(blank)", `""`)
      expect plain.contains(" \"{value}\" was taken back")
      if now.review.verified(place) is some(verified) {
        expect plain.ends_with(" \"{verified}\" is verified now.")
      } else if now.review.value(place) is some(queried) {
        expect plain.ends_with("the box is queried, with \"{queried}\" in it.")
      } else {
        expect plain.ends_with("the box is waiting again.")
      }
    }
    :keep_or_drop(_, _) => {
      is_a_record = now.review.records().any(record => record.row == row)
      expect said.ends_with("now kept.") == is_a_record
      expect said.ends_with("now dropped.") == now.review.is_dropped(row)
      expect said.ends_with("now waiting.") == now.review.is_waiting(row)
    }
    :join(pairs) | :reject_join(pairs) => {
      expect said.contains(" {pairs.size} pairs") == (pairs.size > 1)
    }
    else => {}
  }
}

fn named_sheet(said: Str, side: Side) -> Int? {
  plain = said.replace(" pass's", "'s").replace(".", "")
  rest = try plain.cut_text("the {side.name}'s sheet ").1
  rest.cut(' ').0.to_int()
}

test "a notice shortens only names and values, and takes no room from the boxes or the keys" {
  long = each("w", "two words ", "漢", "a\n\tb").repeat(each(1, 7, 45, 250)) + "end"
  size = each((80, 24), (40, 24), (80, 13), (200, 50))

  // The advice quotes the long value, so the boxes have little room to begin with.
  original: List<Text> = ["x", "b", "c", "d"]
  typed = Passes { box_count: 4, first: [original, [long, "b", "c", "d"]], second: [original] }
  var comparison = Comparison.new(Form.new([long, "B", "C", "D"]), typed, none)
  lone = Row.lone(:first, 1)
  settle(edit comparison, lone, long)
  var desk = Desk.showing(comparison, size)
  before = desk.screen_after(up)
  settle(edit desk.page.comparison, lone, "not {long}")
  after = desk.screen_after("u")
  expect after.cut_text("╭").1 == before.cut_text("╭").1

  lines = desk.notice_lines()
  said = lines.join(" ")
  expect said.starts_with("Undid settling ") and said.contains(" on the first pass's sheet 2. ")
  expect said.contains(`" was taken back, and "`) and said.ends_with(`" is verified now.`)
  expect said.count("end") + said.count("…") == 3
  if size.0 >= 80 { expect lines.size <= 3 }
}

test "a notice leaves the keys on a short screen that says Done, or shows the tally" {
  var desk = Desk.of(plot_fields, plots, plots, (80, each(3..=8)))
  screen = desk.press("\te{"x".repeat(300)}\r\t\tu{each("", "\t\t")}")
  expect screen.ends_with("tab next view q quit")
}

test "the notice for `A` fits in three lines, even on the last of 10,000 sheets" {
  long = each("w", "two words ", "漢").repeat(50)
  paper: List<Sheet> = List.filled(10_000, [long])
  passes = Passes { box_count: 1, first: paper, second: paper }
  queried = Review.new(passes, List.filled_by(10_000, at => at), Rules { by_box: [[:date]] })
  rows = queried.pairing.rows()
  place = Place { row: rows[9999], box: 0 }
  undone = Decision.allow_all(place, rows, Allowance { value: long, rules: [:date] })
  form = Form.new([long])
  expect line_count(words(undone, form, queried, value_width(undone, form, queried, 80)), 80) <= 3
}
