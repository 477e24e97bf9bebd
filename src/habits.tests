import random
import ./desks { Desk }
import ./findings { Advice, open_after, shifted, stack, too_low }
import ./passes { Sheet }
import ./review { Review }
import ./samples { pair, rating_fields, ratings, ratings_with_a_skip }

test "the pass whose values look out of place is the one to move" {
  expect open_after(shifted, stack, []) == [:shift(pair(1, 1), Shift { ..too_low, side: :first })]
}

test "with as many blanks on each sheet, it's the pass whose values look out of place" {
  repeated = "Ann,42,a@b,x Bo,Bo,57,c@d Cy,19,e@f,z"
  expect open_after(stack, repeated, []) == [:shift(pair(1, 1), too_low)]
  expect open_after(repeated, stack, []) == [:shift(pair(1, 1), Shift { ..too_low, side: :first })]
}

test "a blank counts in a box that's blank on half of the sheets, and not on more" {
  (last, is_first_moved) = each(("202,9,9,9,9", true), ("202,,9,9,9", false))
  first = "101,,1,2,3 303,,7,7,7 202,9,9,9,9"
  second = "101,1,2,3,4 303,,7,7,7 {last}"
  :shift(_, shift) = open_after(first, second, [])[0] else panic("the first sheets are out of step")
  expect (shift.side == :first) == is_first_moved
}

test "the clerk who skipped a rating has their values moved up" {
  (first, second, side, key) = each(
    (copy ratings_with_a_skip, copy ratings, "first", "2"),
    (copy ratings, copy ratings_with_a_skip, "second", "1"),
  )
  var desk = Desk.of(rating_fields, first, second)
  screen = desk.press("")
  expect screen.contains("1 to do") and screen.contains("4 values 1 box too low, from Q2")
  expect screen.contains("The {side} pass's marked values look 1 box too low. Move them up?")
  accepted = desk.press("y")
  expect accepted.contains("1 box to settle") and accepted.contains("> Q6")
  _ = desk.press(key)
  expect desk.records() == ratings
}

test "the clerk who left a rating out has their values moved down" {
  var desk = Desk.of(rating_fields, ratings, ratings.replace("103,2,5,3,1,4,2", "103,2,3,1,4,2,"))
  screen = desk.press("")
  expect screen.contains("1 to do") and screen.contains("4 values 1 box too high, from Q2")
  expect screen.contains("The second pass's marked values look 1 box too high. Move them down?")
  accepted = desk.press("y")
  expect accepted.contains("1 box to settle") and accepted.contains("> Q2")
  _ = desk.press("1")
  expect desk.records() == ratings
}

test "the supervisor can say that a blank rating is on the paper" {
  var desk = Desk.of(rating_fields, ratings_with_a_skip, ratings)
  expect desk.press("o")
    .contains("second pass's marked values look 1 box too high. Move them down?")
  _ = desk.press("y1")
  expect desk.records() == ratings_with_a_skip
}

test "a blank in a box that's usually blank isn't held against a clerk" {
  paper = "101,3,4,2,5,1, 102,4,1,5,2,3, 103,2,5,3,1,4, 104,5,2,4,3,5,"
  skipped = paper.replace("102,4,1,5,2,3,", "102,4,,1,5,2,3")
  var desk = Desk.of("Id,Q1,Q2,Q3,Q4,Q5,Note", skipped, paper)
  expect desk.press("").contains("The first pass's marked values look 1 box too low. Move them up?")
  _ = desk.press("y2")
  expect desk.records() == paper
}

// Returns two passes over a few rating forms, on which each box is left blank never, sometimes or
// mostly. On every sheet, one clerk or the other gets up to three boxes out of step.
fn rating_passes(edit rng: random.Rng) -> Passes {
  blank_odds = List.filled_by(10, _ => [0, 0, 2, 3][rng.below(4)])
  var first = List<Sheet>(), second = List<Sheet>()
  for number in 0..=rng.below(6) {
    answers: Sheet = blank_odds.map(odds => if rng.below(4) < odds { "" } else { "{rng.below(5)}" })
    at = rng.below(answers.size - 3)
    blanks: Sheet = List.filled(rng.below(3) + 1, "")
    slipped = if rng.below(2) == 0 {
      answers[..at] + blanks + answers[at..answers.size - blanks.size]
    } else {
      answers[..at] + answers[at + blanks.size..] + blanks
    }

    id: Sheet = ["{number}".repeat(4)]
    first.push(id + answers)
    second.push(id + slipped)
    if rng.below(2) == 0 { swap(edit first[number], edit second[number]) }
  }

  Passes { box_count: 11, first, second }
}

// A slow model of the telling blanks on one sheet: those from the top of the run to its bottom, in
// boxes that aren't mostly blank.
fn counted_blanks(passes: Passes, sheets: Pair, shift: Shift, side: Side) -> Int {
  typed = passes.first + passes.second
  run = List
    .filled_by(passes.box_count, box => box)
    .filter(box => shift.takes(box) or shift.fills(box))
  var count = 0
  for box in run[0]..=run[run.size - 1] {
    if typed.count(sheet => sheet[box] == "") > typed.count(sheet => sheet[box] != "") { continue }
    if passes.sheets(side)[sheets.sheet(side)][box] == "" { count += 1 }
  }

  count
}

test "the sheet suggested for moving never has fewer telling blanks than its partner" (seed: u16) {
  var rng = random.new(seed)
  passes = rating_passes(edit rng)
  advice = Advice.new(passes)
  review = Review.new(passes, List.filled_by(passes.first.size, at => at))
  for finding in advice.findings(review, []) {
    :shift(sheets, shift) = finding else continue
    expect counted_blanks(passes, sheets, shift, shift.side)
      >= counted_blanks(passes, sheets, shift, shift.side.other())
  }
}
