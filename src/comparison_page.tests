import random
import ./desks { Desk, down, escape, explored_keys, left, right, up }
import ./passes { Side }
import ./samples {
  ann, bo, cy, last_visit, low_pulse, numbered_words, plot_fields, plots, sheet, visits, ward,
}

pub fn has_dialog(page: Page) -> Bool { page.dialog is not :closed }

test "a difference is settled by choosing a pass or typing the value" {
  var desk = Desk.new("Anne,24,Leeds {bo} Cy,19,Hul")
  screen = desk.press("")
  expect screen.contains("1 record verified, 2 to do") and screen.contains("> Name Ann Anne ?")
  expect desk.press("2").contains("Name Ann Anne Anne (settled)")
  expect desk.records() == bo
  expect desk.press("1e q1 \r").contains("Every sheet is verified")
  expect desk.records() == "Anne,42,Leeds {bo} Cy,19,q1"
}

test "a value that both clerks got wrong can be corrected" {
  var desk = Desk.new("Ann,24,Leeds {bo} {cy}")
  _ = desk.press("{up}eAmy\r1")
  expect desk.records() == "Amy,42,Leeds {bo} {cy}"
}

test "canceling or undoing leaves a difference open" {
  var desk = Desk.new("Ann,24,Leeds {bo} Cy,91,Hull")
  expect desk.press("{right}ex{escape}").contains("> Age 19 91 ?")
  expect desk.press("1u").contains("> Age 19 91 ?") and desk.records() == bo
}

test "a shift can be taken the other way, or rejected" {
  var desk = Desk.new("{ann} ,Bo,57 {cy}")
  expect desk.press("o").contains("The first pass's marked values look 1 box too high")
  _ = desk.press("y2")
  expect desk.records() == "{ann} ,Bo,57 {cy}"
  expect desk.press("uun").contains("3 boxes to settle")
}

test "a shift that's turned round is described the same way in the list" {
  var desk = Desk.new("{ann} ,Bo,57 {cy}")
  screen = desk.press("o")
  expect screen.contains("2 2 2 values 1 box too high") and not screen.contains("too low")
}

test "a missed sheet is corrected and kept, and a repeated one is dropped" {
  var desk = Desk.new("{ann} {ann} {cy}")
  expect desk.press("").contains("Typed twice in the second pass?")
  expect desk.press("d").contains("First pass #2 Second pass: none")
  _ = desk.press("eBob\rk")
  expect desk.records() == "{ann} Bob,57,York {cy}"
}

const symptom_fields = "Name,Fever,Cough,Rash,Nausea"
const okafor = "Okafor,N,N,N,N"
const symptoms = "Smith,N,N,N,N Patel,Y,N,N,Y {okafor} Chen,N,Y,N,N"

test "a missed sheet with someone else's answers isn't called a copy" {
  var desk = Desk.of(symptom_fields, symptoms, symptoms.replace(okafor, ""))
  screen = desk.press("")
  expect screen.contains("3 - Missed, or typed twice?")
  expect screen.contains(`sheet 1 in the same pass, but Name is "Smith" there and "Okafor" here.`)
  expect screen.contains("Check the paper") and not screen.contains("Drop it")
  _ = desk.press("ky")
  expect desk.records() == symptoms
}

test "a repeated sheet is a copy of its equal, and not of an earlier one that's nearly equal" {
  var desk = Desk.of(symptom_fields, symptoms.replace(okafor, "{okafor} {okafor}"), symptoms)
  screen = desk.press("")
  expect screen.contains("4 - Typed twice in the first pass?")
  expect screen.contains("This looks like a copy of sheet 3 in the same pass. Drop it unless")
  _ = desk.press("dy")
  expect desk.records() == symptoms
}

test "a sheet that was repeated with a slip can still be dropped" {
  var desk = Desk.of(symptom_fields, symptoms.replace(okafor, "Patle,Y,N,N,Y {okafor}"), symptoms)
  screen = desk.press("")
  expect screen.contains("3 - Missed, or typed twice?")
  expect screen.contains(`sheet 2 in the same pass, but Name is "Patel" there and "Patle" here.`)
  _ = desk.press("dy")
  expect desk.records() == symptoms
}

test "a sheet that one clerk repeated and the other missed isn't a copy once its equal is dropped" {
  var desk = Desk.of("Name,Age,Town", "{ann} {bo} {bo}", ann)
  expect desk.press("").contains("This looks like a copy of sheet 3 in the same pass. Drop it")
  screen = desk.press("d")
  expect screen.contains("3 - Missed by the second pass") and not screen.contains("Drop it")
  _ = desk.press("k")
  expect desk.records() == "{ann} {bo}"
}

test "a sheet isn't suspected of repeating one that was dropped for its slip" {
  var desk = Desk.of(symptom_fields, "Chen,N,Y,N,N Okafro,N,N,N,N {okafor}", "Chen,N,Y,N,N")
  expect desk.press("").contains("2 - Missed, or typed twice?")
  expect desk.press("d").contains("3 - Missed by the second pass")
}

test "sheets can be split and paired by hand" {
  var desk = Desk.new("Ann,24,Leeds Di,63,Bath {cy}")
  expect desk.press("s").contains("4 to do")
  expect desk.press("p{escape}").contains("4 to do")
  expect desk.press("p").contains("#1 Ann | 42 | Leeds")
  expect desk.press("{down}\r").contains("First pass #2 Second pass #1")
  _ = desk.press("111")
  expect desk.records() == "{bo} {cy}"
}

test "a kept sheet is counted as a record, even if it's then suggested for a partner" {
  var desk = Desk.of("Name,Age,Town", "{ann} {bo}", bo)
  screen = desk.press("p\r{right}ks")
  expect screen.contains("1 record verified, 2 to do")
    and screen.contains("2 1 1 sheet out of step")
  expect desk.records() == bo
  expect desk.press("\t").contains("2 1 1 sheet out of step 2 - Verified")
}

test "a sheet can't be paired with one that has a partner" {
  var desk = Desk.new("{ann} {bo}")
  expect desk.press("p\r").contains("Every sheet there has a partner")
}

test "each kind of finding lists just the keys that work on it" {
  (second, keys, listed) = each(
    ("{bo} {ann} {cy}", "", "y accept n reject space next pair v view box"),
    ("{ann} ,Bo,57 {cy}", "", "y accept n reject o move the other pass s split pair v view box"),
    (
      "{ann} ,Bo,57 {cy}",
      "y",
      "1 use first e type it s split pair t show as typed v view box u undo",
    ),
    ("{ann} ,Bo,57 {cy}", "yt", "e type it s split pair t show as moved v view box u undo"),
    ("{ann} {bo} Cy,91,Hull", "", "1 use first 2 use second e type it s split pair v view box"),
    ("{ann} {bo}", "", "1 use first e type it k keep sheet d drop sheet p pair it v view box"),
    (
      "{ann} {bo}",
      "k\t{right}{right}",
      "1 use first e type it d drop sheet p pair it v view box u undo",
    ),
    ("{ann} {bo}", "d\t{right}{right}", "k keep sheet p pair it v view box u undo"),
    ("{ann} {bo}", "d", "u undo"),
  )
  var desk = Desk.new(second, (120, 24))
  expect desk.press(keys).cut_text("╯ ").1 == "{listed} tab next view q quit"
}

test "Tab goes to every sheet, and then to the tally" {
  var desk = Desk.new("{ann} Bo,75,York {cy}")
  expect desk.press("1\t").contains("1 1 Verified 2 2 Verified 3 3 Verified")
  expect desk.press("{right}{down}{down}eYorke\r").contains("> Town York York Yorke (settled)")
  expect desk.press("\tu").contains("Town 2 1 1 0 Age 1 0 1 0 Name 0 0 0 0")
  expect desk.press("\t").contains("[To do]")
}

test "any keys on any screen leave a history that rebuilds the same review" (
  choices: List<u8>,
  columns: u8,
  rows: u8,
) {
  var desk = Desk.of(
    "Name,Age,Town",
    "{ann} {bo} {cy}",
    ",Cy,19 Bo,75,York Bo,75,York Di,63,Bath",
    (Int(columns), Int(rows) % 40),
    each("", "Name,unique\nName,required\nAge,number,20,60\nTown,choice,Leeds"),
  )
  originals = copy desk.page.comparison.review.passes
  _ = desk.press("")
  for choice in choices.first_items(60) {
    events = desk.session.active_events().filter(event => event != :key(:char('q'), :plain))
    desk.session.send_event(events[choice % events.size])
    _ = desk.press("")
  }

  comparison = desk.page.comparison
  expect comparison.history.replay(originals, comparison.review.rules) == comparison.review
  expect comparison.record_count == comparison.review.records().size
  expect (comparison.open_count == 0) == (comparison.review.waiting_count() == 0)
}

// Returns the selected line's two values and what's beside them, each of which has to be one word.
// Then comes the next word, which is the box's mark if it has one.
fn selected_cells(screen: Str) -> List<Text> {
  line =
    screen.replace("(not typed)", "(moved)").replace("↑ ", "").replace("↓ ", "").cut_text("> ").1
  var cells: List<Text> = (line else panic("a box is selected")).words()
    .map(word => if word == "(blank)" { "" } else { copy word })

  // The column of a pass that has no sheet is empty.
  for side in Side.all {
    if screen.contains("{side.title}: none") { cells.insert(Int(side) + 1, "(no sheet)") }
  }

  cells[1..5]
}

test "a key decides what the screen shows, and undo retraces every review" (seed: u16) {
  var rng = random.new(seed)
  some_rules = "A,date\nB,unique\nG,choice,u"
  (alike, rules) = each(("", ""), ("", some_rules), ("a,b,1,2,3,4,5 a,b,6,7,8,9,0", some_rules))
  var desk = Desk.of(
    "A,B,C,D,E,F,G",
    "{alike} a,b,c,d,e,f,g h,i,j,k,l,m,n o,p,q,r,s,t,u",
    "{alike} ,a,b,c,,d,e o,p,q,r,s,t,x",
    rules: rules,
  )
  var earlier = List<review.Review>()
  _ = desk.press("")
  for _ in 0..40 {
    (before, shown) = (copy desk.page.comparison, desk.words())
    key = desk.press_one_of(explored_keys, edit rng)
    after = desk.page.comparison
    made =
      after.history.decisions[min(before.history.decisions.size, after.history.decisions.size)..]
    if key == "u" and earlier.pop() is some(previous) {
      expect after.review == previous
    } else if made is [decision] {
      earlier.push(before.review)
      expect_shown(shown, key, decision, before, after)
    } else {
      expect after.review == before.review and after.history == before.history
    }
  }
}

fn expect_shown(screen: Str, key: Str, decision: Decision, before: Comparison, after: Comparison) {
  match decision {
    :settle(place, value) => {
      expect screen.contains("> {before.form.fields[place.box]} ")
      expect value == selected_cells(screen)[if key == "1" { 0 } else { 1 }]
    }
    :shift(pair, shift) => {
      expect key == "y" and screen.contains("The {shift.side.name} pass's marked values")
      expect screen.contains(
        if shift.to < shift.from { "Move them up?" } else { "Move them down?" }
      )
      typed = before.review.passes.sheets(shift.side)[pair.sheet(shift.side)]
      arrow = if shift.to < shift.from { "↑" } else { "↓" }
      expect typed[shift.from..shift.from + shift.count].all(
        value => screen.contains("{arrow} {value} ")
      )
      place = Place { row: pair.row(), box: before.box }
      value = after.review.value(place)
      expect selected_cells(screen)[2] == (value else "?")
      expect (selected_cells(screen)[3] == "(queried)") == after.review.is_queried(place)
    }
    :allow(place, allowance) => {
      expect key == "a" and screen.contains("> {before.form.fields[place.box]} ")
      expect allowance.value == selected_cells(screen)[2] and screen.contains("a allow it")
      expect before.review.is_queried(place) and after.review.verified(place) == allowance.value
    }
    :allow_all(place, rows, allowance) => {
      expect key == "A" and screen.contains("> {before.form.fields[place.box]} ")
      expect allowance.value == selected_cells(screen)[2]
      expect screen.contains("A allow all {rows.size} ") and rows.has(place.row)
      for row in rows {
        alike = Place { row, box: place.box }
        expect before.review.is_queried(alike) and after.review.verified(alike) == allowance.value
      }
    }
    :rule(_, ruling) => expect screen.contains("{key} {ruling.name} sheet")
    :split(_) => expect key == "s"
    :join(_) => expect key == "p\r" or (key == "y" and screen.contains("Pair the first pass's"))
    :reject_join(_) | :reject_shift(_, _) => expect key == "n" and after.review == before.review
  }
}

test "no key of a lone sheet is parted from its words" {
  var desk = Desk.of(plot_fields, plots, plots, (each(80, 40), 24))
  screen = desk.screen_after("\ts")
  listed = "2 use second,e type it,k keep sheet,d drop sheet,p pair it,v view box,u undo,"
    + "tab next view,q quit"
  for key in listed.split(',') { expect screen.contains(key) }
}

test "each key of the page and its dialogs is whole, at every width that has room for it" {
  (keys, narrowest, listed) = each(
    ("", 21, "y accept,n reject,o move the other pass,s split pair,v view box,q quit"),
    ("y", 15, "1 use first,e type it,t show as typed,u undo,tab next view,q quit"),
    ("{right}", 13, "k keep sheet,d drop sheet,p pair it,v view box,tab next view,q quit"),
    ("\t\t", 13, "tab next view,q quit"),
    ("v", 14, "↑ ↓ scroll,Esc close"),
    ("ye", 16, "Enter settle,Esc cancel"),
    ("sp", 22, "enter pair,escape cancel"),
  )
  var desk = Desk.new("{ann} ,Bo,57")
  _ = desk.press(keys)
  for columns in narrowest..=110 {
    desk.session.resize((columns, 24))
    screen = desk.screen_after("")
    for key in listed.split(',') { expect screen.contains(key) }
  }
}

test "a queried box says what its rule wants, until it's settled with a value that passes" {
  var desk = Desk.of_visits(low_pulse, low_pulse)
  marked = "> Pulse 27 27 27 (queried) ! must be a number from 30 to 220"
  expect desk.press("").contains(marked) and desk.press("").contains("2 2 Queried")
  expect desk.press("1").contains(marked) and desk.queries() == "2,2,Pulse,27,number,open"
  expect desk.press("e57\r").contains("4 records verified, 0 to do") and desk.queries() == ""
  expect desk.press("\t\t").contains("Shifts Pulse 2 1 1 0")
  expect desk.notice_after("\tu")
    .ends_with(`"57" was taken back, and the box is queried, with "27" in it.`)
}

const repeated_id = visits.replace("S3", "S1")

test "sheets that share a unique value name each other, and come and go together" {
  var desk = Desk.of_visits(repeated_id, repeated_id)
  marked = "> Id S1 S1 S1 (queried) ! must be unique, but the first pass's sheet"
  expect desk.press("").contains("{marked} 3 has it too")
  expect desk.press(right).contains("{marked} 1 has it too")
  expect desk.press("eS3\r").contains("Done") and desk.records() == visits
  expect desk.press("u").contains("2 records verified, 2 to do")
  expect desk.queries() == "1,1,Id,S1,unique,open 3,3,Id,S1,unique,open"
  _ = desk.press("eS4\r")
  expect desk.queries() == "3,3,Id,S4,unique,open 4,4,Id,S4,unique,open"
}

test "a lone sheet counts for `unique` only while it's kept" {
  var desk = Desk.of_visits("{visits} {last_visit}", visits)
  expect desk.records() == visits and desk.queries() == ""
  expect desk.press("k").contains("3 records verified, 2 to do")
  expect desk.queries() == "4,4,Id,S4,unique,open 5,,Id,S4,unique,open"

  // What was settled on a sheet doesn't count once it's dropped, either.
  expect desk.press(each("d", "1d")).contains("Done")
  expect desk.records() == visits and desk.queries() == ""
}

test "a kept sheet that's queried is listed beside its suggestion, and doesn't keep that alive" {
  odd = "S2,Lindqvist,2026-04-11,27,y"
  var desk = Desk.of_visits("{last_visit} {odd}", odd)
  expect desk.press("p\r{right}k{left}s").contains("2 1 1 sheet out of step 2 - Queried")
  expect desk.press("{right}{right}e57\r").contains("> Smoker y y (queried)")
  desk.page.comparison.decide(:rule(Row.lone(:second, 0), :drop))
  expect not desk.press("").contains("out of step")
}

test "a long list of choices leaves room for the boxes, and can be viewed whole" {
  choices = numbered_words("c", 100)
  var desk = Desk.of_visits(visits, visits, "Id,choice,{choices.join(",")}")
  screen = desk.press("")
  expect screen.contains(`! must be a choice of "c0c", "c1c"`) and screen.contains("Smoker N N N")
  whole = desk.press("v")
  expect choices.all(choice => whole.contains(choice))
}

test "allowing a shared value lets just that sheet through" {
  var desk = Desk.of_visits(repeated_id, repeated_id)
  expect desk.press("a").contains("3 records verified, 1 to do")
  expect desk.queries() == "1,1,Id,S1,unique,allowed 3,3,Id,S1,unique,open"
  screen = desk.press("\t{left}{left}a")
  expect screen.contains("> Id S1 S1 S1 (allowed) Name") and not screen.contains("a allow it")
  expect desk.press("u").contains("2 records verified, 2 to do")
}

test "allowing goes on to the next box that needs a look, and undo comes back" {
  paper = visits.replace("2026-04-11,64,Y", "2026-02-30,27,y")
  var desk = Desk.of_visits(paper, paper)
  expect desk.press("{down}a").contains("27 (allowed) > Smoker")
  expect desk.press("u").contains("> Pulse 27 27 27 (queried)")
}

test "an allowance doesn't cover another value, or the sheet without its partner" {
  (keys, query) = each(("e28\r", "2,2,Pulse,28,number,open"), ("sk", ",2,Pulse,27,number,open"))
  var desk = Desk.of_visits(low_pulse, low_pulse)
  _ = desk.press("\ta{keys}")
  expect desk.queries() == query
}

test "an allowance doesn't cover a rule that's broken only later" {
  var desk = Desk.of_visits(visits, visits, "Id,unique\nId,choice,S2,S3,S4")
  _ = desk.press("\ta{right}eS1\r")
  expect desk.queries().starts_with("1,1,Id,S1,unique,open 1,1,Id,S1,choice,allowed ")
  expect desk.press("a{left}a").contains("4 records verified, 0 to do")
}

test "a value that a shift would line up is marked, but isn't queried until that's accepted" {
  paper = visits.replace("88", "27")
  shifted = paper.replace("Haddad,2026-05-19,27,N", ",Haddad,2026-05-19,27")
  var desk = Desk.of_visits(paper, shifted)
  expect desk.page.comparison.findings
    == Desk.of_visits(paper, shifted, "").page.comparison.findings
  var screen = desk.press("{down}{down}a")
  expect screen.contains("> Pulse 27 ↑ 2026-05-19 27 (queried) ! must be a number from 30 to 220")
  expect desk.press("v").contains("If accepted 27 (queried)") and desk.queries() == ""
  _ = desk.press(escape)

  screen = desk.press("y{down}")
  expect screen.contains("> Smoker N (not typed) ?") and desk.press("a") == screen
  expect desk.queries() == "3,3,Pulse,27,number,open"
  expect desk.press("1").contains("> Pulse")
  expect desk.press("a").contains("Done") and desk.records() == paper
}

test "a pairing's preview marks a value that it would share, even with another of its pairs" {
  (id, other) = each(("S1", 1), ("S3", 3))
  paper = visits.replace("S2", id).words().list()
  var desk = Desk.of_visits(paper.join(" "), [paper[0], paper[2], paper[1], paper[3]].join(" "))
  expect desk.press("")
    .contains("{id} (queried) ! must be unique, but the first pass's sheet {other} has it too")
  expect desk.queries() == ""
}

test "a pairing's preview doesn't hold a kept sheet's values against that very sheet" {
  var desk = Desk.of("Name,Age,Town", "{ann} {bo}", bo, rules: "Name,unique")
  screen = desk.press("p\r{right}ks{right}")
  expect screen.contains("If accepted > Name Bo Bo Bo Age") and desk.records() == bo
}

test "the page opens with what the rule wants in view, even at the end of a long form" {
  words = numbered_words("w", 30).join(",")
  var desk = Desk.of(words, words, words, rules: "w29w,date\nw29w,number,30,220")
  expect desk.press("")
    .replace(" ┃", "")
    .contains(
      "w29w (queried) ! must be a real date, as YYYY-MM-DD ! must be a number from 30 to 220"
    )
}

const ward_with_repeated_id =
  ward.replace("Okafor,ND", "Okafor,72").replace("S3,Haddad,ND", "S1,Haddad,72")

test "a correction that also clears an earlier sheet goes on to the next finding" {
  var desk = Desk.of_ward(ward_with_repeated_id, ward_with_repeated_id)
  screen = desk.press("{right}{right}eS3\r")
  expect screen.contains("3 to do") and screen.contains("2 2 Queried 4 4 Queried 5 5 Queried")
  expect screen.contains("First pass #4")
}

test "a drop that also clears an earlier sheet goes on to the next finding, or else the last" {
  (rest, next) = each(("{cy} Di,63,Bath", 4), (copy "", 2))
  var desk = Desk.of("Name,Age,Town", "{ann} {bo} {ann} {rest}", ann, rules: "Name,unique")
  expect desk.press("{right}k").contains("1 1 Queried")
  expect desk.press("d").contains("First pass #{next} ")
}

test "the next finding may be a suggestion, or a sheet that only the second pass has" {
  (start, di, ed) = ("{ann} Ann,57,York", "Di,63,Bath", "Ed,71,Ely")
  (rest, next) = each(
    ("{di} {cy}", "First pass #3 Second pass #4"),
    ("Flo,88,Ripon {di}", "First pass: none Second pass #3"),
  )
  var desk =
    Desk.of("Name,Age,Town", "{start} {cy} {di} {ed}", "{start} {rest}", rules: "Name,unique")
  expect desk.press("{right}eBo\r").contains(next)
}

test "`A` allows a value all the way down its field, and goes on from the selected sheet" {
  (moves, sheet, box) = each((0, 2, "Pulse"), (2, 4, "Pulse"), (4, 5, "Temp"))
  var desk = Desk.of_ward()
  before = desk.press(right.repeat(moves))
  expect before.contains("1 record verified, 5 to do") and before.contains("> Pulse ND")
  expect before.contains("a allow it A allow all 3 s split pair")
  after = desk.press("A")
  expect after.contains("3 records verified, 3 to do") and desk.ids() == "S1 S3 S6"
  expect after.contains("First pass #{sheet}") and after.contains("> {box} ")
}

test "`A` goes to the last finding if none follows, and stays put among all sheets" {
  paper = ward.replace("ND,ND", "ND,36.0")
  (view, sheet) = each(("", 4), ("\t", 5))
  var desk = Desk.of_ward(paper, paper)
  expect desk.press("{view}{right.repeat(4)}A").contains("First pass #{sheet}")
  expect desk.ids() == "S1 S3 S5 S6"
}

test "`A` needs another sheet that's queried with the same value in the same field" {
  var desk = Desk.of_ward()
  screen = desk.press(each(copy right, right.repeat(4) + down, copy up, "a{right}a{right}", "\ta"))
  expect not screen.contains("allow all") and desk.press("A") == screen
}

test "`A` doesn't count a box that's already allowed, and its undo leaves that allowed" {
  var desk = Desk.of_ward()
  expect desk.press("a{right}").contains("A allow all 2 ")
  _ = desk.press("Au")
  expect desk.ids() == "S1 S6"
}

test "a box that gets the value after `A` is queried as usual" {
  var desk = Desk.of_ward(second: ward.replace("Haddad,ND", "Haddad,NO"))
  expect desk.press("").contains("A allow all 2 ")
  expect desk.press("A{right}1").contains("> Pulse ND NO ND (queried)") and desk.ids() == "S1 S6"
}

test "`A` reaches a sheet that has a box to settle" {
  var desk = Desk.of_ward(second: ward.replace("Haddad", "Hadad"))
  expect desk.press("").contains("A allow all 3 ")
  expect desk.press("A").contains("2 records verified")
  expect desk.press("{right}1").contains("3 records verified")
}

test "`A` reaches a sheet that has a suggestion waiting, but does nothing while that's shown" {
  var desk = Desk.of("A,B,C,D", "x,a,b,c x,d,e,f", "x,a,b,c x,,d,e", rules: "A,date")
  suggestion = desk.press("{right}{up}")
  expect suggestion.contains("> A x x x (queried)") and suggestion.contains("y accept")
  expect not suggestion.contains("allow all") and desk.press("A") == suggestion
  expect desk.press(left).contains("A allow all 2 ") and desk.press("A").contains("y accept")
  expect desk.queries() == "1,1,A,x,date,allowed 2,2,A,x,date,allowed"
}

test "`A` doesn't reach a value that a pairing would give" {
  first = "x,a,b,c x,d,e,f x,g,h,i x,j,k,l"
  var desk = Desk.of("A,B,C,D", first, "x,a,b,c x,d,e,f x,j,k,l x,g,h,i", rules: "A,date")
  expect desk.press("").contains("A allow all 2 ")
  expect desk.press("Ay").contains("2 records verified, 2 to do")
}

test "`A` allows a value that has to be unique" {
  var desk = Desk.of_ward(ward_with_repeated_id, ward_with_repeated_id)
  screen = desk.press(right.repeat(each(0, 2)))
  expect screen.contains("> Id S1") and screen.contains("A allow all 2 ")
  expect desk.press("A").contains("3 records verified") and desk.ids() == "S1 S1 S6"
}

test "`A` allows a blank" {
  paper = ward.replace("Okafor", "").replace("Moreau", "")
  var desk = Desk.of_ward(paper, paper)
  expect desk.press("").contains("A allow all 2 ")
  expect desk.press("A").contains("(allowed) > Pulse") and desk.ids() == "S6"
}

test "one undo takes back all that `A` allowed, and returns to where it was pressed" {
  var desk = Desk.of_ward()
  expect desk.notice_after("{right}{right}Au")
    == `Undid allowing Pulse on 3 sheets. The allowance for "ND" was taken back from each. `
      + `On the first pass's sheet 3 and the second's sheet 3, the box is queried, with "ND" in it.`
  screen = desk.press("")
  expect screen.contains("First pass #3") and screen.contains("> Pulse")
  expect desk.page.comparison.review == Desk.of_ward().page.comparison.review
}

test "`A` gives the review that `a` on each of the counted boxes would" (seed: u16) {
  var rng = random.new(seed)
  var desk = Desk.of(
    "A,B,C,D,E",
    "x,,a,b,c x,,d,e,f x,y,g,h,i y,y,j,k,l x,,m,n,o",
    "x,,a,b,c x,,d,e,z x,y,,g,h y,y,j,k,l",
    rules: "A,date\nA,unique\nB,required\nB,unique",
  )
  choices = explored_keys + ["\t", "ex\r", "ey\r", "e\r"]
  for _ in 0..20 {
    _ = desk.press_one_of(choices, edit rng)
    screen = desk.words()
    var expected = copy desk.page.comparison.review
    if screen.contains("allow all") {
      finding = desk.page.comparison.current() else panic("a box is selected")
      count =
        allow_one_by_one(edit expected, Place { row: finding.row(), box: desk.page.comparison.box })
      expect count > 1 and screen.contains("A allow all {count} ")
    }

    _ = desk.press("A")
    expect desk.page.comparison.review == expected
    if screen.contains("allow all") and rng.below(3) > 0 { _ = desk.press("u") }
  }
}

// Returns how many boxes it allowed.
fn allow_one_by_one(edit reviewed: review.Review, selected: Place) -> Int {
  var count = 0
  for row in reviewed.pairing.rows() {
    place = Place { row, box: selected.box }
    allowance = reviewed.needed_allowance(place) else continue
    if reviewed.value(selected) != allowance.value { continue }
    reviewed.apply(:allow(place, allowance))
    count += 1
  }

  count
}
