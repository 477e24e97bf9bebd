import random
import ./desks { Desk, down, escape, explored_keys, right, up }
import ./passes { Side }
import ./samples { ann, bo, cy, plot_fields, plots, sheet, ward_with_repeated_id }

pub fn has_dialog(page: Page) -> Bool { page.dialog is not :closed }

test "a difference is settled by choosing a pass or typing the value" {
  var desk = Desk.new("Anne,24,Leeds {bo} Cy,19,Hul")
  screen = desk.press("")
  expect screen.contains("1 record verified, 2 to do") and screen.contains("> Name Ann Anne ?")
  expect desk.press("2").contains("Name Ann Anne Anne (settled)")
  expect desk.records() == bo
  expect desk.press("1e q1 \r").contains("Every sheet is verified")
  expect desk.records() == "Anne,42,Leeds {bo} Cy,19,q1"
}

test "a value that both clerks got wrong can be corrected" {
  var desk = Desk.new("Ann,24,Leeds {bo} {cy}")
  _ = desk.press("{up}eAmy\r1")
  expect desk.records() == "Amy,42,Leeds {bo} {cy}"
}

test "canceling or undoing leaves a difference open" {
  var desk = Desk.new("Ann,24,Leeds {bo} Cy,91,Hull")
  expect desk.press("{right}ex{escape}").contains("> Age 19 91 ?")
  expect desk.press("1u").contains("> Age 19 91 ?") and desk.records() == bo
}

test "a shift can be taken the other way, or rejected" {
  var desk = Desk.new("{ann} ,Bo,57 {cy}")
  expect desk.press("o").contains("The first pass's marked values look 1 box too high")
  _ = desk.press("y2")
  expect desk.records() == "{ann} ,Bo,57 {cy}"
  expect desk.press("uun").contains("3 boxes to settle")
}

test "a shift that's turned round is described the same way in the list" {
  var desk = Desk.new("{ann} ,Bo,57 {cy}")
  screen = desk.press("o")
  expect screen.contains("2 2 2 values 1 box too high") and not screen.contains("too low")
}

test "a missed sheet is corrected and kept, and a repeated one is dropped" {
  var desk = Desk.new("{ann} {ann} {cy}")
  expect desk.press("").contains("Typed twice in the second pass?")
  expect desk.press("d").contains("First pass #2 Second pass: none")
  _ = desk.press("eBob\rk")
  expect desk.records() == "{ann} Bob,57,York {cy}"
}

const symptom_fields = "Name,Fever,Cough,Rash,Nausea"
const okafor = "Okafor,N,N,N,N"
const symptoms = "Smith,N,N,N,N Patel,Y,N,N,Y {okafor} Chen,N,Y,N,N"

test "a missed sheet with someone else's answers isn't called a copy" {
  var desk = Desk.of(symptom_fields, symptoms, symptoms.replace(okafor, ""))
  screen = desk.press("")
  expect screen.contains("3 - Missed, or typed twice?")
  expect screen.contains(`sheet 1 in the same pass, but Name is "Smith" there and "Okafor" here.`)
  expect screen.contains("Check the paper") and not screen.contains("Drop it")
  _ = desk.press("ky")
  expect desk.records() == symptoms
}

test "a repeated sheet is a copy of its equal, and not of an earlier one that's nearly equal" {
  var desk = Desk.of(symptom_fields, symptoms.replace(okafor, "{okafor} {okafor}"), symptoms)
  screen = desk.press("")
  expect screen.contains("4 - Typed twice in the first pass?")
  expect screen.contains("This looks like a copy of sheet 3 in the same pass. Drop it unless")
  _ = desk.press("dy")
  expect desk.records() == symptoms
}

test "a sheet that was repeated with a slip can still be dropped" {
  var desk = Desk.of(symptom_fields, symptoms.replace(okafor, "Patle,Y,N,N,Y {okafor}"), symptoms)
  screen = desk.press("")
  expect screen.contains("3 - Missed, or typed twice?")
  expect screen.contains(`sheet 2 in the same pass, but Name is "Patel" there and "Patle" here.`)
  _ = desk.press("dy")
  expect desk.records() == symptoms
}

test "a sheet that one clerk repeated and the other missed isn't a copy once its equal is dropped" {
  var desk = Desk.of("Name,Age,Town", "{ann} {bo} {bo}", ann)
  expect desk.press("").contains("This looks like a copy of sheet 3 in the same pass. Drop it")
  screen = desk.press("d")
  expect screen.contains("3 - Missed by the second pass") and not screen.contains("Drop it")
  _ = desk.press("k")
  expect desk.records() == "{ann} {bo}"
}

test "a sheet isn't suspected of repeating one that was dropped for its slip" {
  var desk = Desk.of(symptom_fields, "Chen,N,Y,N,N Okafro,N,N,N,N {okafor}", "Chen,N,Y,N,N")
  expect desk.press("").contains("2 - Missed, or typed twice?")
  expect desk.press("d").contains("3 - Missed by the second pass")
}

test "sheets can be split and paired by hand" {
  var desk = Desk.new("Ann,24,Leeds Di,63,Bath {cy}")
  expect desk.press("s").contains("4 to do")
  expect desk.press("p{escape}").contains("4 to do")
  expect desk.press("p").contains("#1 Ann | 42 | Leeds")
  expect desk.press("{down}\r").contains("First pass #2 Second pass #1")
  _ = desk.press("111")
  expect desk.records() == "{bo} {cy}"
}

test "a kept sheet is counted as a record, even if it's then suggested for a partner" {
  var desk = Desk.of("Name,Age,Town", "{ann} {bo}", bo)
  screen = desk.press("p\r{right}ks")
  expect screen.contains("1 record verified, 2 to do")
    and screen.contains("2 1 1 sheet out of step")
  expect desk.records() == bo
  expect desk.press("\t").contains("2 1 1 sheet out of step 2 - Verified")
}

test "a sheet can't be paired with one that has a partner" {
  var desk = Desk.new("{ann} {bo}")
  expect desk.press("p\r").contains("Every sheet there has a partner")
}

test "each kind of finding lists just the keys that work on it" {
  (second, keys, listed) = each(
    ("{bo} {ann} {cy}", "", "y accept n reject space next pair v view box"),
    ("{ann} ,Bo,57 {cy}", "", "y accept n reject o move the other pass s split pair v view box"),
    (
      "{ann} ,Bo,57 {cy}",
      "y",
      "1 use first e type it s split pair t show as typed v view box u undo",
    ),
    ("{ann} ,Bo,57 {cy}", "yt", "e type it s split pair t show as moved v view box u undo"),
    ("{ann} {bo} Cy,91,Hull", "", "1 use first 2 use second e type it s split pair v view box"),
    ("{ann} {bo}", "", "1 use first e type it k keep sheet d drop sheet p pair it v view box"),
    (
      "{ann} {bo}",
      "k\t{right}{right}",
      "1 use first e type it d drop sheet p pair it v view box u undo",
    ),
    ("{ann} {bo}", "d\t{right}{right}", "k keep sheet p pair it v view box u undo"),
    ("{ann} {bo}", "d", "u undo"),
  )
  var desk = Desk.new(second, (120, 24))
  expect desk.press(keys).cut_text("╯ ").1 == "{listed} tab next view q quit"
}

test "Tab goes to every sheet, and then to the tally" {
  var desk = Desk.new("{ann} Bo,75,York {cy}")
  expect desk.press("1\t").contains("1 1 Verified 2 2 Verified 3 3 Verified")
  expect desk.press("{right}{down}{down}eYorke\r").contains("> Town York York Yorke (settled)")
  expect desk.press("\tu").contains("Town 2 1 1 0 Age 1 0 1 0 Name 0 0 0 0")
  expect desk.press("\t").contains("[To do]")
}

test "any keys on any screen leave a history that rebuilds the same review" (
  choices: List<u8>,
  columns: u8,
  rows: u8,
) {
  var desk = Desk.of(
    "Name,Age,Town",
    "{ann} {bo} {cy}",
    ",Cy,19 Bo,75,York Bo,75,York Di,63,Bath",
    (Int(columns), Int(rows) % 40),
    each("", "Name,unique\nName,required\nAge,number,20,60\nTown,choice,Leeds"),
  )
  originals = copy desk.page.comparison.review.passes
  _ = desk.press("")
  for choice in choices.first_items(60) {
    events = desk.session.active_events().filter(event => event != :key(:char('q'), :plain))
    desk.session.send_event(events[choice % events.size])
    _ = desk.press("")
  }

  comparison = desk.page.comparison
  expect comparison.history.replay(originals, comparison.review.rules) == comparison.review
  expect comparison.record_count == comparison.review.records().size
  expect (comparison.open_count == 0) == (comparison.review.waiting_count() == 0)
}

// Returns the selected line's two values and what's beside them, each of which has to be one word.
// Then comes the next word, which is the box's mark if it has one.
fn selected_cells(screen: Str) -> List<Text> {
  line =
    screen.replace("(not typed)", "(moved)").replace("↑ ", "").replace("↓ ", "").cut_text("> ").1
  var cells: List<Text> = (line else panic("a box is selected")).words()
    .map(word => if word == "(blank)" { "" } else { copy word })

  // The column of a pass that has no sheet is empty.
  for side in Side.all {
    if screen.contains("{side.title}: none") { cells.insert(Int(side) + 1, "(no sheet)") }
  }

  cells[1..5]
}

test "a key decides what the screen shows, and undo retraces every review" (seed: u16) {
  var rng = random.new(seed)
  some_rules = "A,date\nB,unique\nG,choice,u"
  (alike, rules) = each(("", ""), ("", some_rules), ("a,b,1,2,3,4,5 a,b,6,7,8,9,0", some_rules))
  var desk = Desk.of(
    "A,B,C,D,E,F,G",
    "{alike} a,b,c,d,e,f,g h,i,j,k,l,m,n o,p,q,r,s,t,u",
    "{alike} ,a,b,c,,d,e o,p,q,r,s,t,x",
    rules: rules,
  )
  var earlier = List<review.Review>()
  _ = desk.press("")
  for _ in 0..40 {
    (before, shown) = (copy desk.page.comparison, desk.words())
    key = desk.press_one_of(explored_keys, edit rng)
    after = desk.page.comparison
    made =
      after.history.decisions[min(before.history.decisions.size, after.history.decisions.size)..]
    if key == "u" and earlier.pop() is some(previous) {
      expect after.review == previous
    } else if made is [decision] {
      earlier.push(before.review)
      expect_shown(shown, key, decision, before, after)
    } else {
      expect after.review == before.review and after.history == before.history
    }
  }
}

fn expect_shown(screen: Str, key: Str, decision: Decision, before: Comparison, after: Comparison) {
  match decision {
    :settle(place, value) => {
      expect screen.contains("> {before.form.fields[place.box]} ")
      expect value == selected_cells(screen)[if key == "1" { 0 } else { 1 }]
    }
    :shift(pair, shift) => {
      expect key == "y" and screen.contains("The {shift.side.name} pass's marked values")
      expect screen.contains(
        if shift.to < shift.from { "Move them up?" } else { "Move them down?" }
      )
      typed = before.review.passes.sheets(shift.side)[pair.sheet(shift.side)]
      arrow = if shift.to < shift.from { "↑" } else { "↓" }
      expect typed[shift.from..shift.from + shift.count].all(
        value => screen.contains("{arrow} {value} ")
      )
      place = Place { row: pair.row(), box: before.box }
      value = after.review.value(place)
      expect selected_cells(screen)[2] == (value else "?")
      expect (selected_cells(screen)[3] == "(queried)") == after.review.is_queried(place)
    }
    :allow(place, allowance) => {
      expect key == "a" and screen.contains("> {before.form.fields[place.box]} ")
      expect allowance.value == selected_cells(screen)[2] and screen.contains("a allow it")
      expect before.review.is_queried(place) and after.review.verified(place) == allowance.value
    }
    :allow_all(place, rows, allowance) => {
      expect key == "A" and screen.contains("> {before.form.fields[place.box]} ")
      expect allowance.value == selected_cells(screen)[2]
      expect screen.contains("A allow all {rows.size} ") and rows.has(place.row)
      for row in rows {
        alike = Place { row, box: place.box }
        expect before.review.is_queried(alike) and after.review.verified(alike) == allowance.value
      }
    }
    :rule(_, ruling) => expect screen.contains("{key} {ruling.name} sheet")
    :split(_) => expect key == "s"
    :join(_) => expect key == "p\r" or (key == "y" and screen.contains("Pair the first pass's"))
    :reject_join(_) | :reject_shift(_, _) => expect key == "n" and after.review == before.review
  }
}

test "no key of a lone sheet is parted from its words" {
  var desk = Desk.of(plot_fields, plots, plots, (each(80, 40), 24))
  screen = desk.screen_after("\ts")
  listed = "2 use second,e type it,k keep sheet,d drop sheet,p pair it,v view box,u undo,"
    + "tab next view,q quit"
  for key in listed.split(',') { expect screen.contains(key) }
}

test "each key of the page and its dialogs is whole, at every width that has room for it" {
  (keys, narrowest, listed) = each(
    ("", 21, "y accept,n reject,o move the other pass,s split pair,v view box,q quit"),
    ("y", 15, "1 use first,e type it,t show as typed,u undo,tab next view,q quit"),
    ("{right}", 13, "k keep sheet,d drop sheet,p pair it,v view box,tab next view,q quit"),
    ("\t\t", 13, "tab next view,q quit"),
    ("v", 14, "↑ ↓ scroll,Esc close"),
    ("ye", 16, "Enter settle,Esc cancel"),
    ("sp", 22, "enter pair,escape cancel"),
  )
  var desk = Desk.new("{ann} ,Bo,57")
  _ = desk.press(keys)
  for columns in narrowest..=110 {
    desk.session.resize((columns, 24))
    screen = desk.screen_after("")
    for key in listed.split(',') { expect screen.contains(key) }
  }
}

test "a correction that also clears an earlier sheet goes on to the next finding" {
  var desk = Desk.of_ward(ward_with_repeated_id, ward_with_repeated_id)
  screen = desk.press("{right}{right}eS3\r")
  expect screen.contains("3 to do") and screen.contains("2 2 Queried 4 4 Queried 5 5 Queried")
  expect screen.contains("First pass #4")
}

test "a drop that also clears an earlier sheet goes on to the next finding, or else the last" {
  (rest, next) = each(("{cy} Di,63,Bath", 4), (copy "", 2))
  var desk = Desk.of("Name,Age,Town", "{ann} {bo} {ann} {rest}", ann, rules: "Name,unique")
  expect desk.press("{right}k").contains("1 1 Queried")
  expect desk.press("d").contains("First pass #{next} ")
}

test "the next finding may be a suggestion, or a sheet that only the second pass has" {
  (start, di, ed) = ("{ann} Ann,57,York", "Di,63,Bath", "Ed,71,Ely")
  (rest, next) = each(
    ("{di} {cy}", "First pass #3 Second pass #4"),
    ("Flo,88,Ripon {di}", "First pass: none Second pass #3"),
  )
  var desk =
    Desk.of("Name,Age,Town", "{start} {cy} {di} {ed}", "{start} {rest}", rules: "Name,unique")
  expect desk.press("{right}eBo\r").contains(next)
}
