// What the supervisor's decisions about whole sheets do to the records.
import ./desks { Desk, down, escape, right }
import ./samples { ann, bo, cy }

fn of_tenants(first: Str, second: Str) -> Desk { Desk.of("Name,Town,Rent", first, second) }

// Whether the reports would exit with 0, and the records are these.
fn Desk.ends_with(self, records: Str) -> Bool {
  @page.comparison.review.waiting_count() == 0 and @records() == records
}

test "a sheet that was typed last is moved back, and then the others" {
  (top, rest) = ("Ann,Leeds,42", "Bo,York,57 Cy,Hull,19 Di,Bath,63")
  var desk = of_tenants("{top} {rest}", "{rest} {top}")
  expect desk.listed() == ["1 | 4 | 1 sheet out of order", "2-4 | 1-3 | 3 sheets out of step"]
  expect desk.press("").contains(
    "The clerks typed this at different points in the stack. "
      + "Pair the first pass's 1 with the second's 4?"
  )
  _ = desk.press("yy")
  expect desk.ends_with("{top} {rest}")
}

test "keeping every sheet of a rejected swap doubles its records" {
  var desk = of_tenants("Ann,Leeds,42 Bo,York,57 Cy,Hull,19", "Bo,York,57 Ann,Leeds,42 Cy,Hull,19")
  _ = desk.press("n")
  expect desk.listed() == [
    "- | 1 | Missed by the first pass",
    "- | 2 | Missed by the first pass",
    "1 | - | Missed by the second pass",
    "2 | - | Missed by the second pass",
  ]
  _ = desk.press("kkkk")
  expect desk.ends_with("Bo,York,57 Ann,Leeds,42 Ann,Leeds,42 Bo,York,57 Cy,Hull,19")
}

fn with_bo_and_zed() -> Desk {
  of_tenants("Ann,Leeds,42 Bo,York,57", "Ann,Leeds,42 Zed,Ely,57")
}

test "pairing a lone sheet sets its corrections aside, until it's split off again" {
  var desk = with_bo_and_zed()
  expect desk.listed() == ["- | 2 | Missed by the first pass", "2 | - | Missed by the second pass"]
  expect desk.press("{right}{down}{down}e53\r").contains("Rent 57 53 (settled)")
  expect desk.press("p\r").contains("Rent 57 57 57")
  expect desk.listed() == ["2 | 2 | 2 boxes to settle"]
  expect desk.press("s{right}").contains("Rent 57 53 (settled)")
}

test "splitting a pair brings back a drop from before it was paired" {
  var desk = with_bo_and_zed()
  _ = desk.press("dp\rs")
  expect desk.listed() == ["2 | - | Missed by the second pass"]
  _ = desk.press("k")
  expect desk.ends_with("Ann,Leeds,42 Bo,York,57")
}

test "sheets can be split and paired by hand" {
  var desk = Desk.new("Ann,24,Leeds Di,63,Bath {cy}")
  expect desk.press("s").contains("4 to do")
  expect desk.press("p{escape}").contains("4 to do")
  expect desk.press("p").contains("#1 Ann | 42 | Leeds")
  expect desk.press("{down}\r").contains("First pass #2 Second pass #1")
  _ = desk.press("111")
  expect desk.records() == "{bo} {cy}"
}

test "a kept sheet is counted as a record, even if it's then suggested for a partner" {
  var desk = Desk.of("Name,Age,Town", "{ann} {bo}", bo)
  screen = desk.press("p\r{right}ks")
  expect screen.contains("1 record verified, 2 to do")
    and screen.contains("2 1 1 sheet out of step")
  expect desk.records() == bo
  expect desk.press("\t").contains("2 1 1 sheet out of step 2 - Verified")
}

test "a sheet can't be paired with one that has a partner" {
  var desk = Desk.new("{ann} {bo}")
  expect desk.press("p\r").contains("Every sheet there has a partner")
}
