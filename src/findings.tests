import random
import ./history { History }
import ./passes { Sheet, Side }
import ./review { Ruling }
import ./samples { pair, passes_of }

fn open_after(first: Str, second: Str, take decisions: List<Decision>) -> List<Finding> {
  passes = passes_of(first, second)
  advice = Advice.new(passes)
  history = History { in_place: advice.plan.in_place, decisions }
  advice.findings(history.replay(passes), history.decisions).filter(finding => finding.is_open())
}

const stack = "Ann,42,a@b,x Bo,57,c@d,y Cy,19,e@f,z"
const missed = "Bo,57,c@d,y Cy,91,e@f,z"
const shifted = "Ann,42,a@b,x ,Bo,57,c@d Cy,19,e@f,z"
const too_low = Shift { side: :second, from: 1, to: 0, count: 3 }

test "the sheets after a missed one are a single finding until that's answered" {
  run: List<Pair> = [pair(1, 0), pair(2, 1)]
  lone = Row.lone(:first, 0)
  expect open_after(stack, missed, [])
    == [:lone(lone), :realign(Realignment { cause: :out_of_step([lone]), pairs: run })]
  expect open_after(stack, missed, [:join(run)]) == [:lone(lone), :differences(pair(2, 1), 1)]
  expect open_after(stack, missed, [:reject_join(run)]).map(finding => finding is :lone(_))
    == [true; 5]
}

test "a suggestion outlasts the pairing by hand of one of its sheets" {
  expect open_after(stack, missed, [:join([pair(0, 0)])]).any(finding => {
    finding is :realign(realignment) and realignment.pairs == [pair(2, 1)]
  })
}

test "a pair that was split isn't suggested again" {
  decisions: List<Decision> = [:join([pair(1, 0)]), :split(pair(1, 0))]
  expect open_after("Ann,42 Bo,57", "Bo,57", decisions).all(finding => finding is :lone(_))
}

test "a pair isn't suggested once both of its sheets are kept or dropped" {
  ruling = each(Ruling.all)
  (first, second) = (Row.lone(:first, 1), Row.lone(:second, 0))
  one: List<Decision> = [:rule(Row.lone(:first, 0), :keep), :rule(first, ruling)]
  expect open_after("Ann,42 Bo,57", "Bo,57", one) is [:realign(_)]
  expect open_after("Ann,42 Bo,57", "Bo,57", one + [:rule(second, :keep)]) == []
}

test "a shifted run is a single finding until that's answered" {
  sheets = pair(1, 1)
  expect open_after(stack, shifted, []) == [:shift(sheets, too_low)]
  expect open_after(stack, shifted, [:shift(sheets, too_low)]) == [:differences(sheets, 1)]
  expect open_after(stack, shifted, [:reject_shift(sheets, too_low)]) == [:differences(sheets, 4)]
}

test "a shift isn't offered if it clashes with one that was accepted" {
  accepted = Decision.shift(pair(1, 1), Shift { ..too_low, count: 1 })
  expect open_after(stack, shifted, [accepted]) == [:differences(pair(1, 1), 3)]
}

test "the pass whose values look out of place is the one to move" {
  expect open_after(shifted, stack, []) == [:shift(pair(1, 1), Shift { ..too_low, side: :first })]
}

test "with as many blanks on each sheet, it's the pass whose values look out of place" {
  repeated = "Ann,42,a@b,x Bo,Bo,57,c@d Cy,19,e@f,z"
  expect open_after(stack, repeated, []) == [:shift(pair(1, 1), too_low)]
  expect open_after(repeated, stack, []) == [:shift(pair(1, 1), Shift { ..too_low, side: :first })]
}

test "a blank counts in a box that's blank on half of the sheets, and not on more" {
  (last, is_first_moved) = each(("202,9,9,9,9", true), ("202,,9,9,9", false))
  first = "101,,1,2,3 303,,7,7,7 202,9,9,9,9"
  second = "101,1,2,3,4 303,,7,7,7 {last}"
  :shift(_, shift) = open_after(first, second, [])[0] else panic("the first sheets are out of step")
  expect (shift.side == :first) == is_first_moved
}

// Returns two passes over a few rating forms, on which each box is left blank never, sometimes or
// mostly. On every sheet, one clerk or the other gets up to three boxes out of step.
fn rating_passes(edit rng: random.Rng) -> Passes {
  blank_odds = List.filled_by(10, _ => [0, 0, 2, 3][rng.below(4)])
  var first = List<Sheet>(), second = List<Sheet>()
  for number in 0..=rng.below(6) {
    answers: Sheet = blank_odds.map(odds => if rng.below(4) < odds { "" } else { "{rng.below(5)}" })
    at = rng.below(answers.size - 3)
    blanks: Sheet = List.filled(rng.below(3) + 1, "")
    slipped = if rng.below(2) == 0 {
      answers[..at] + blanks + answers[at..answers.size - blanks.size]
    } else {
      answers[..at] + answers[at + blanks.size..] + blanks
    }

    id: Sheet = ["{number}".repeat(4)]
    first.push(id + answers)
    second.push(id + slipped)
    if rng.below(2) == 0 { swap(edit first[number], edit second[number]) }
  }

  Passes { box_count: 11, first, second }
}

// A slow model of the telling blanks on one sheet: those from the top of the run to its bottom, in
// boxes that aren't mostly blank.
fn counted_blanks(passes: Passes, sheets: Pair, shift: Shift, side: Side) -> Int {
  typed = passes.first + passes.second
  run = List
    .filled_by(passes.box_count, box => box)
    .filter(box => shift.takes(box) or shift.fills(box))
  var count = 0
  for box in run[0]..=run[run.size - 1] {
    if typed.count(sheet => sheet[box] == "") > typed.count(sheet => sheet[box] != "") { continue }
    if passes.sheets(side)[sheets.sheet(side)][box] == "" { count += 1 }
  }

  count
}

test "the sheet suggested for moving never has fewer telling blanks than its partner" (seed: u16) {
  var rng = random.new(seed)
  passes = rating_passes(edit rng)
  advice = Advice.new(passes)
  review = Review.new(passes, List.filled_by(passes.first.size, at => at))
  for finding in advice.findings(review, []) {
    :shift(sheets, shift) = finding else continue
    expect counted_blanks(passes, sheets, shift, shift.side)
      >= counted_blanks(passes, sheets, shift, shift.side.other())
  }
}
