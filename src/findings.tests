import random
import ./history { History }
import ./passes { Sheet, Side }
import ./review { Ruling }
import ./samples { differing_boxes, pair, passes_of, trial }

fn open_after(first: Str, second: Str, take decisions: List<Decision>) -> List<Finding> {
  passes = passes_of(first, second)
  advice = Advice.new(passes)
  history = History { in_place: advice.plan.in_place, decisions }
  advice.findings(history.replay(passes), history.decisions).filter(finding => finding.is_open())
}

const stack = "Ann,42,a@b,x Bo,57,c@d,y Cy,19,e@f,z"
const missed = "Bo,57,c@d,y Cy,91,e@f,z"
const shifted = "Ann,42,a@b,x ,Bo,57,c@d Cy,19,e@f,z"
const too_low = Shift { side: :second, from: 1, to: 0, count: 3 }

test "the sheets after a missed one are a single finding until that's answered" {
  run: List<Pair> = [pair(1, 0), pair(2, 1)]
  lone = Row.lone(:first, 0)
  expect open_after(stack, missed, [])
    == [:lone(lone), :realign(Realignment { cause: :out_of_step([lone]), pairs: run })]
  expect open_after(stack, missed, [:join(run)]) == [:lone(lone), :differences(pair(2, 1), 1)]
  expect open_after(stack, missed, [:reject_join(run)]).map(finding => finding is :lone(_))
    == [true; 5]
}

test "a suggestion outlasts the pairing by hand of one of its sheets" {
  expect open_after(stack, missed, [:join([pair(0, 0)])]).any(finding => {
    finding is :realign(realignment) and realignment.pairs == [pair(2, 1)]
  })
}

test "a pair that was split isn't suggested again" {
  decisions: List<Decision> = [:join([pair(1, 0)]), :split(pair(1, 0))]
  expect open_after("Ann,42 Bo,57", "Bo,57", decisions).all(finding => finding is :lone(_))
}

test "a pair isn't suggested once both of its sheets are kept or dropped" {
  ruling = each(Ruling.all)
  (first, second) = (Row.lone(:first, 1), Row.lone(:second, 0))
  one: List<Decision> = [:rule(Row.lone(:first, 0), :keep), :rule(first, ruling)]
  expect open_after("Ann,42 Bo,57", "Bo,57", one) is [:realign(_)]
  expect open_after("Ann,42 Bo,57", "Bo,57", one + [:rule(second, :keep)]) == []
}

test "a shifted run is a single finding until that's answered" {
  sheets = pair(1, 1)
  expect open_after(stack, shifted, []) == [:shift(sheets, too_low)]
  expect open_after(stack, shifted, [:shift(sheets, too_low)]) == [:differences(sheets, 1)]
  expect open_after(stack, shifted, [:reject_shift(sheets, too_low)]) == [:differences(sheets, 4)]
}

test "a shift isn't offered if it clashes with one that was accepted" {
  accepted = Decision.shift(pair(1, 1), Shift { ..too_low, count: 1 })
  expect open_after(stack, shifted, [accepted]) == [:differences(pair(1, 1), 3)]
}

test "the pass whose values look out of place is the one to move" {
  expect open_after(shifted, stack, []) == [:shift(pair(1, 1), Shift { ..too_low, side: :first })]
}

test "with as many blanks on each sheet, it's the pass whose values look out of place" {
  repeated = "Ann,42,a@b,x Bo,Bo,57,c@d Cy,19,e@f,z"
  expect open_after(stack, repeated, []) == [:shift(pair(1, 1), too_low)]
  expect open_after(repeated, stack, []) == [:shift(pair(1, 1), Shift { ..too_low, side: :first })]
}

test "a blank counts in a box that's blank on half of the sheets, and not on more" {
  (last, is_first_moved) = each(("202,9,9,9,9", true), ("202,,9,9,9", false))
  first = "101,,1,2,3 303,,7,7,7 202,9,9,9,9"
  second = "101,1,2,3,4 303,,7,7,7 {last}"
  :shift(_, shift) = open_after(first, second, [])[0] else panic("the first sheets are out of step")
  expect (shift.side == :first) == is_first_moved
}

// Returns two passes over a few rating forms, on which each box is left blank never, sometimes or
// mostly. On every sheet, one clerk or the other gets up to three boxes out of step.
fn rating_passes(edit rng: random.Rng) -> Passes {
  blank_odds = List.filled_by(10, _ => [0, 0, 2, 3][rng.below(4)])
  var first = List<Sheet>(), second = List<Sheet>()
  for number in 0..=rng.below(6) {
    answers: Sheet = blank_odds.map(odds => if rng.below(4) < odds { "" } else { "{rng.below(5)}" })
    at = rng.below(answers.size - 3)
    blanks: Sheet = List.filled(rng.below(3) + 1, "")
    slipped = if rng.below(2) == 0 {
      answers[..at] + blanks + answers[at..answers.size - blanks.size]
    } else {
      answers[..at] + answers[at + blanks.size..] + blanks
    }

    id: Sheet = ["{number}".repeat(4)]
    first.push(id + answers)
    second.push(id + slipped)
    if rng.below(2) == 0 { swap(edit first[number], edit second[number]) }
  }

  Passes { box_count: 11, first, second }
}

// A slow model of the telling blanks on one sheet: those from the top of the run to its bottom, in
// boxes that aren't mostly blank.
fn counted_blanks(passes: Passes, sheets: Pair, shift: Shift, side: Side) -> Int {
  typed = passes.first + passes.second
  run = List
    .filled_by(passes.box_count, box => box)
    .filter(box => shift.takes(box) or shift.fills(box))
  var count = 0
  for box in run[0]..=run[run.size - 1] {
    if typed.count(sheet => sheet[box] == "") > typed.count(sheet => sheet[box] != "") { continue }
    if passes.sheets(side)[sheets.sheet(side)][box] == "" { count += 1 }
  }

  count
}

test "the sheet suggested for moving never has fewer telling blanks than its partner" (seed: u16) {
  var rng = random.new(seed)
  passes = rating_passes(edit rng)
  advice = Advice.new(passes)
  review = Review.new(passes, List.filled_by(passes.first.size, at => at))
  for finding in advice.findings(review, []) {
    :shift(sheets, shift) = finding else continue
    expect counted_blanks(passes, sheets, shift, shift.side)
      >= counted_blanks(passes, sheets, shift, shift.side.other())
  }
}

test "slips never move a sheet, even where both clerks are prone to the same ones" (seed: u16) {
  expect_slips_in_place(seed)
}

test "two such coincidences in a row don't vouch for each other" { expect_slips_in_place(45715) }

fn expect_slips_in_place(seed: u16) {
  var rng = random.new(seed)
  var first = trial(rng.between(5, 60)), second = copy first
  for at in 0..first.size {
    if rng.below(4) > 0 { continue }
    edit sheet = if rng.below(2) == 0 { first[at] } else { second[at] }
    sheet[rng.below(5)] += "0"
  }

  plan = Advice.new(Passes { box_count: 5, first, second }).plan
  expect plan.realignments == [] and plan.in_place.size == first.size
}

// Returns two passes over a form that has few possible answers, so that sheets are often alike by
// chance. No two boxes can hold the same value, so nothing looks shifted.
fn muddled_passes(edit rng: random.Rng) -> Passes {
  (box_count, choices) = (rng.between(1, 6), rng.between(2, 4))
  paper: List<Sheet> = List.filled_by(rng.between(2, 40), _ => {
    List.filled_by(box_count, box => "{box * 10 + rng.below(choices)}")
  })

  typed = List.filled_by(2, _ => {
    var sheets = copy paper
    for _ in 0..rng.below(6) {
      (at, other, box) = (rng.below(sheets.size), rng.below(sheets.size), rng.below(box_count))
      match rng.below(5) {
        0 => sheets.swap(at, other)
        1 if sheets.size > 1 => _ = sheets.remove(at)
        2 => sheets.insert(at, copy sheets[other])
        else => sheets[at][box] = "{box * 10 + rng.below(choices + 1)}"
      }
    }

    sheets
  })

  Passes { box_count, first: typed[0], second: typed[1] }
}

test "a swap is suggested only if the sheets agree better exchanged" (seed: u16, is_saved: Bool) {
  expect_swaps_agree_better(seed, is_saved)
}

test "a saved review's pairs don't leave equal sheets looking swapped" {
  expect_swaps_agree_better(26286, true)
}

fn expect_swaps_agree_better(seed: u16, is_saved: Bool) {
  var rng = random.new(seed)
  passes = muddled_passes(edit rng)
  for finding in opening_findings(passes, is_saved, edit rng) {
    :realign(realignment) = finding else continue
    if realignment.cause is not :swapped { continue }
    [a, b] = realignment.pairs else panic("a swap has two pairs")
    (first_a, first_b) = (passes.first[a.first], passes.first[b.first])
    (second_a, second_b) = (passes.second[a.second], passes.second[b.second])
    expect differing_boxes(first_a, second_a).size + differing_boxes(first_b, second_b).size
      < differing_boxes(first_a, second_b).size + differing_boxes(first_b, second_a).size
  }
}

// Returns the sheets that some earlier version might have begun a review with.
fn any_in_place(passes: Passes, edit rng: random.Rng) -> List<Size> {
  List
    .filled_by(min(passes.first.size, passes.second.size), at => Size(at))
    .filter(_ => rng.below(2) == 0)
}

fn opening_findings(passes: Passes, is_saved: Bool, edit rng: random.Rng) -> List<Finding> {
  saved = any_in_place(passes, edit rng)
  advice = if is_saved { Advice.new(passes, saved) } else { Advice.new(passes) }
  advice.findings(Review.new(passes, advice.plan.in_place), [])
}

test "a saved review keeps its pairs, and no sheet is left alone that needn't be" (seed: u16) {
  var rng = random.new(seed)
  passes = muddled_passes(edit rng)
  fresh = Advice.new(passes).plan
  expect Advice.new(passes, fresh.in_place).plan == fresh

  saved = any_in_place(passes, edit rng)
  review = Review.new(passes, saved)
  offered = Advice.new(passes, saved).findings(review, []).flat_map(finding => {
    if finding is :realign(realignment) { realignment.pairs } else { [] }
  })

  wanted =
    fresh.in_place.map(at => pair(at, at)) + fresh.realignments.flat_map(each_one => each_one.pairs)
  for sheets in wanted.filter(each_pair => review.pairing.can_join(each_pair)) {
    expect Side.all.all(side => offered.any(other => other.sheet(side) == sheets.sheet(side)))
  }
}

test "a sheet is never listed alone while its equal is listed alone in the other pass" (
  seed: u16,
  is_saved: Bool,
  is_shuffled: Bool,
) {
  var rng = random.new(seed)
  var passes = muddled_passes(edit rng)
  if is_shuffled {
    var second = copy passes.second
    rng.shuffle(edit second)
    passes = Passes { ..passes, second }
  }

  found = opening_findings(passes, is_saved, edit rng)
  lone = Side.all.map(side => found.filter_map(finding => {
    :lone(row) = finding else return none
    copy passes.sheets(side)[try row.sheet(side)]
  }))

  expect not lone[0].any(sheet => lone[1].has(sheet))
}

fn yes_or_no(count: Size, edit rng: random.Rng) -> List<Sheet> {
  List.filled_by(count, _ => List.filled_by(5, _ => if rng.below(2) == 0 { "Y" } else { "N" }))
}

fn expect_swap_found(first: [Sheet], a: Size, b: Size) {
  var second = copy first
  second.swap(a, b)
  plan = Advice.new(Passes { box_count: 5, first, second }).plan
  paired = plan.in_place.map(at => pair(at, at)) + plan.realignments.flat_map(found => found.pairs)
  expect paired.count(sheets => first[sheets.first] == second[sheets.second]) == first.size

  if first[a] == first[b] {
    expect plan.realignments == []
    return
  }

  // Moving one sheet past a row of equal ones gives the very same passes, so either name will do.
  if b > a + 1 and [a, b].any(end => first[a + 1..b].all(sheet => sheet == first[end])) { return }
  expect plan.realignments
    == if b == a + 2 {
      [Realignment { cause: :reversed, pairs: [pair(a, b), pair(a + 1, a + 1), pair(b, a)] }]
    } else {
      [Realignment { cause: :swapped, pairs: [pair(a, b), pair(b, a)] }]
    }
}

test "any two different sheets of a yes-or-no form that are swapped are one finding" (seed: u16) {
  var rng = random.new(seed)
  first = yes_or_no(rng.between(50, 300), edit rng)
  a = rng.below(first.size - 1)
  expect_swap_found(first, a, rng.between(a + 1, first.size - 1))
}

test "a swap leaves the sheets between in place, even if one equals a swapped sheet" {
  (seed, a, b) = each((5401, 67, 71), (442, 59, 64))
  var rng = random.new(seed)
  expect_swap_found(yes_or_no(rng.between(50, 300), edit rng), a, b)
}

test "a sheet that's swapped with the last of a row of equal ones is paired with its equal" {
  expect_swap_found(passes_of("Y,Y,Y,Y,Y {"N,N,N,N,N ".repeat(3)}", "").first, 0, 3)
}

test "among many slips on a yes-or-no form, two that mirror each other aren't a swap" (seed: u16) {
  expect_no_swap_among_slips(seed)
}

test "nor are they if one happens to make a unique sheet" { expect_no_swap_among_slips(8608) }

fn expect_no_swap_among_slips(seed: u16) {
  var rng = random.new(seed)
  first = yes_or_no(300, edit rng)
  var second = copy first
  for at in 0..300 by 10 {
    edit value = second[at][rng.below(5)]
    value = if value == "Y" { "N" } else { "Y" }
  }

  expect Advice.new(Passes { box_count: 5, first, second }).plan.in_place.size == 300
}

test "slips don't put the passes out of step on paper that repeats" (seed: u16) {
  expect_repeating_paper_in_place(seed)
}

test "nor do slips that spoil most of the repeats" { expect_repeating_paper_in_place(21467) }

fn expect_repeating_paper_in_place(seed: u16) {
  var rng = random.new(seed)
  var first = samples.low_bits(rng.between(70, 200)), second = copy first
  for at in 0..first.size by 2 {
    if rng.below(5) > 0 { continue }

    // Slips in the same box of two equal papers would really agree better exchanged.
    box = rng.below(5)
    if box < 2 { first[at][box] = "?" } else { second[at][box] = "?" }
  }

  expect Advice.new(Passes { box_count: 5, first, second }).plan.in_place.size == first.size
}

test "the only unusual sheet doesn't put the passes out of step by being swapped" {
  var paper = samples.low_bits(100)
  paper[9][0] = ""
  expect_swap_found(paper, 9, 84)
}

test "a swap of two quite different sheets is found even if one has a slip" {
  var rng = random.new(1)
  var first = yes_or_no(200, edit rng)
  (a, b) = (10, each(11, 150))
  first[a] = samples.sheet(each("Y,Y,Y,Y,Y", "Y,Y,Y,Y,unsure"))
  first[b] = samples.sheet("N,N,N,N,N")
  var second = copy first
  second.swap(a, b)
  second[a][0] = "Y"
  expect Advice.new(Passes { box_count: 5, first, second }).plan.realignments
    == [Realignment { cause: :swapped, pairs: [pair(a, b), pair(b, a)] }]
}
