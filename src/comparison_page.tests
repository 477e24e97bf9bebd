import ./desks { Desk, down, escape, right, up }
import ./samples { ann, bo, cy, sheet, ward_with_repeated_id }

pub fn has_dialog(page: Page) -> Bool { page.dialog is not :closed }

test "a difference is settled by choosing a pass or typing the value" {
  var desk = Desk.new("Anne,24,Leeds {bo} Cy,19,Hul")
  screen = desk.press("")
  expect screen.contains("1 record verified, 2 to do") and screen.contains("> Name Ann Anne ?")
  expect desk.press("2").contains("Name Ann Anne Anne (settled)")
  expect desk.records() == bo
  expect desk.press("1e q1 \r").contains("Every sheet is verified")
  expect desk.records() == "Anne,42,Leeds {bo} Cy,19,q1"
}

test "a value that both clerks got wrong can be corrected" {
  var desk = Desk.new("Ann,24,Leeds {bo} {cy}")
  _ = desk.press("{up}eAmy\r1")
  expect desk.records() == "Amy,42,Leeds {bo} {cy}"
}

test "canceling or undoing leaves a difference open" {
  var desk = Desk.new("Ann,24,Leeds {bo} Cy,91,Hull")
  expect desk.press("{right}ex{escape}").contains("> Age 19 91 ?")
  expect desk.press("1u").contains("> Age 19 91 ?") and desk.records() == bo
}

test "a shift can be taken the other way, or rejected" {
  var desk = Desk.new("{ann} ,Bo,57 {cy}")
  expect desk.press("o").contains("The first pass's marked values look 1 box too high")
  _ = desk.press("y2")
  expect desk.records() == "{ann} ,Bo,57 {cy}"
  expect desk.press("uun").contains("3 boxes to settle")
}

test "a shift that's turned round is described the same way in the list" {
  var desk = Desk.new("{ann} ,Bo,57 {cy}")
  screen = desk.press("o")
  expect screen.contains("2 2 2 values 1 box too high") and not screen.contains("too low")
}

test "Tab goes to every sheet, and then to the tally" {
  var desk = Desk.new("{ann} Bo,75,York {cy}")
  expect desk.press("1\t").contains("1 1 Verified 2 2 Verified 3 3 Verified")
  expect desk.press("{right}{down}{down}eYorke\r").contains("> Town York York Yorke (settled)")
  expect desk.press("\tu").contains("Town 2 1 1 0 Age 1 0 1 0 Name 0 0 0 0")
  expect desk.press("\t").contains("[To do]")
}

test "any keys on any screen leave a history that rebuilds the same review" (
  choices: List<u8>,
  columns: u8,
  rows: u8,
) {
  var desk = Desk.of(
    "Name,Age,Town",
    "{ann} {bo} {cy}",
    ",Cy,19 Bo,75,York Bo,75,York Di,63,Bath",
    (Int(columns), Int(rows) % 40),
    each("", "Name,unique\nName,required\nAge,number,20,60\nTown,choice,Leeds"),
  )
  originals = copy desk.page.comparison.review.passes
  _ = desk.press("")
  for choice in choices.first_items(60) {
    events = desk.session.active_events().filter(event => event != :key(:char('q'), :plain))
    desk.session.send_event(events[choice % events.size])
    _ = desk.press("")
  }

  comparison = desk.page.comparison
  expect comparison.history.replay(originals, comparison.review.rules) == comparison.review
  expect comparison.listing.record_count == comparison.review.records().size
  expect (comparison.listing.open_count == 0) == (comparison.review.waiting_count() == 0)
}

test "a correction that also clears an earlier sheet goes on to the next finding" {
  var desk = Desk.of_ward(ward_with_repeated_id, ward_with_repeated_id)
  screen = desk.press("{right}{right}eS3\r")
  expect screen.contains("3 to do") and screen.contains("2 2 Queried 4 4 Queried 5 5 Queried")
  expect screen.contains("First pass #4")
}

test "a drop that also clears an earlier sheet goes on to the next finding, or else the last" {
  (rest, next) = each(("{cy} Di,63,Bath", 4), (copy "", 2))
  var desk = Desk.of("Name,Age,Town", "{ann} {bo} {ann} {rest}", ann, rules: "Name,unique")
  expect desk.press("{right}k").contains("1 1 Queried")
  expect desk.press("d").contains("First pass #{next} ")
}

test "the next finding may be a suggestion, or a sheet that only the second pass has" {
  (start, di, ed) = ("{ann} Ann,57,York", "Di,63,Bath", "Ed,71,Ely")
  (rest, next) = each(
    ("{di} {cy}", "First pass #3 Second pass #4"),
    ("Flo,88,Ripon {di}", "First pass: none Second pass #3"),
  )
  var desk =
    Desk.of("Name,Age,Town", "{start} {cy} {di} {ed}", "{start} {rest}", rules: "Name,unique")
  expect desk.press("{right}eBo\r").contains(next)
}
