import random
import ./desks { Desk, right }
import ./matching
import ./passes { Passes, Sheet }
import ./random_passes { muddled_passes, opening_findings, yes_or_no }
import ./realignments { Realignment }
import ./reports
import ./samples { ann, bo, cy, differing_boxes, pair, passes_of, trial, trial_fields, written }

test "swapped sheets can be looked over, and stay out of the records until accepted" {
  var desk = Desk.new("{bo} {ann} {cy}")
  expect desk.press("").contains("First pass #1 Second pass #2 If accepted > Name Ann Ann Ann")
  expect desk.press(" 12").contains("First pass #2 Second pass #1") and desk.records() == cy
  _ = desk.press("y")
  expect desk.records() == "{ann} {bo} {cy}"
  expect desk.press("un").contains("4 to do") and desk.records() == cy
}

test "a swap of sheets that are much alike is found, even with a slip" {
  has_slip = each(false, true)
  var first = trial(20), second = trial(20)
  second.swap(1, 13)
  if has_slip { first[1][4] = "366" }
  var desk = Desk.of(trial_fields, written(first), written(second))
  expect desk.listed() == ["2, 14 | 14, 2 | Swapped sheets"]
  _ = desk.press("y")
  if has_slip {
    expect desk.listed() == ["2 | 14 | 1 box to settle"] and desk.press("").contains("> Temp")
    _ = desk.press("2")
  }

  expect desk.listed() == [] and desk.records() == written(trial(20))
}

test "on a form with no name or number, a swap is one finding" {
  paper = samples.low_bits(100)
  has_slip = each(false, true)
  var second = copy paper
  second.swap(9, 84)
  if has_slip { second[49][2] = "Y" }
  var desk = Desk.of("Q1,Q2,Q3,Q4,Q5", written(paper), written(second))
  expect desk.listed()[0] == "10, 85 | 85, 10 | Swapped sheets"
  expect desk.listed()[1..] == if has_slip { ["50 | 50 | 1 box to settle"] } else { [] }
  expect desk.press("").contains("{if has_slip { 97 } else { 98 }} records verified")
  _ = desk.press(if has_slip { "y{right}1" } else { "y" })
  expect desk.listed() == [] and desk.records() == written(paper)
}

test "the same slip by each clerk, on different sheets, isn't a swap" {
  var first = trial(20), second = trial(20)
  (first[1][4], second[13][4]) = ("366", "366")
  var desk = Desk.of(trial_fields, written(first), written(second))
  expect desk.press("").contains("18 records verified")
  expect desk.listed() == ["2 | 2 | 1 box to settle", "14 | 14 | 1 box to settle"]
  expect desk.press("21").contains("Done") and desk.records() == written(trial(20))
  expect reports.tally_csv(desk.page.comparison.form, desk.page.comparison.review).lines()[1..]
    == ["Temp,2,1,1,0", "Subject,0,0,0,0", "Visit,0,0,0,0", "Date,0,0,0,0", "Pulse,0,0,0,0"]
}

test "a swap is suggested only if the sheets agree better exchanged" (seed: u16, is_saved: Bool) {
  expect_swaps_agree_better(seed, is_saved)
}

test "a saved review's pairs don't leave equal sheets looking swapped" {
  expect_swaps_agree_better(26286, true)
}

fn expect_swaps_agree_better(seed: u16, is_saved: Bool) {
  var rng = random.new(seed)
  passes = muddled_passes(edit rng)
  for finding in opening_findings(passes, is_saved, edit rng) {
    :realign(realignment) = finding else continue
    if realignment.cause is not :swapped { continue }
    [a, b] = realignment.pairs else panic("a swap has two pairs")
    (first_a, first_b) = (passes.first[a.first], passes.first[b.first])
    (second_a, second_b) = (passes.second[a.second], passes.second[b.second])
    expect differing_boxes(first_a, second_a).size + differing_boxes(first_b, second_b).size
      < differing_boxes(first_a, second_b).size + differing_boxes(first_b, second_a).size
  }
}

fn expect_swap_found(first: [Sheet], a: Size, b: Size) {
  var second = copy first
  second.swap(a, b)
  plan = matching.plan(Passes { box_count: 5, first, second }, none)
  paired = plan.in_place.map(at => pair(at, at)) + plan.realignments.flat_map(found => found.pairs)
  expect paired.count(sheets => first[sheets.first] == second[sheets.second]) == first.size

  if first[a] == first[b] {
    expect plan.realignments == []
    return
  }

  // Moving one sheet past a row of equal ones gives the very same passes, so either name will do.
  if b > a + 1 and [a, b].any(end => first[a + 1..b].all(sheet => sheet == first[end])) { return }
  expect plan.realignments
    == if b == a + 2 {
      [Realignment { cause: :reversed, pairs: [pair(a, b), pair(a + 1, a + 1), pair(b, a)] }]
    } else {
      [Realignment { cause: :swapped, pairs: [pair(a, b), pair(b, a)] }]
    }
}

test "any two different sheets of a yes-or-no form that are swapped are one finding" (seed: u16) {
  var rng = random.new(seed)
  first = yes_or_no(rng.between(50, 300), edit rng)
  a = rng.below(first.size - 1)
  expect_swap_found(first, a, rng.between(a + 1, first.size - 1))
}

test "a swap leaves the sheets between in place, even if one equals a swapped sheet" {
  (seed, a, b) = each((5401, 67, 71), (442, 59, 64))
  var rng = random.new(seed)
  expect_swap_found(yes_or_no(rng.between(50, 300), edit rng), a, b)
}

test "a sheet that's swapped with the last of a row of equal ones is paired with its equal" {
  expect_swap_found(passes_of("Y,Y,Y,Y,Y {"N,N,N,N,N ".repeat(3)}", "").first, 0, 3)
}

test "the only unusual sheet doesn't put the passes out of step by being swapped" {
  var paper = samples.low_bits(100)
  paper[9][0] = ""
  expect_swap_found(paper, 9, 84)
}

test "a swap of two quite different sheets is found even if one has a slip" {
  var rng = random.new(1)
  var first = yes_or_no(200, edit rng)
  (a, b) = (10, each(11, 150))
  first[a] = samples.sheet(each("Y,Y,Y,Y,Y", "Y,Y,Y,Y,unsure"))
  first[b] = samples.sheet("N,N,N,N,N")
  var second = copy first
  second.swap(a, b)
  second[a][0] = "Y"
  expect matching.plan(Passes { box_count: 5, first, second }, none).realignments
    == [Realignment { cause: :swapped, pairs: [pair(a, b), pair(b, a)] }]
}

test "slips never move a sheet, even where both clerks are prone to the same ones" (seed: u16) {
  expect_slips_in_place(seed)
}

test "two such coincidences in a row don't vouch for each other" { expect_slips_in_place(45715) }

fn expect_slips_in_place(seed: u16) {
  var rng = random.new(seed)
  var first = trial(rng.between(5, 60)), second = copy first
  for at in 0..first.size {
    if rng.below(4) > 0 { continue }
    edit sheet = if rng.below(2) == 0 { first[at] } else { second[at] }
    sheet[rng.below(5)] += "0"
  }

  plan = matching.plan(Passes { box_count: 5, first, second }, none)
  expect plan.realignments == [] and plan.in_place.size == first.size
}

test "among many slips on a yes-or-no form, two that mirror each other aren't a swap" (seed: u16) {
  expect_no_swap_among_slips(seed)
}

test "nor are they if one happens to make a unique sheet" { expect_no_swap_among_slips(8608) }

fn expect_no_swap_among_slips(seed: u16) {
  var rng = random.new(seed)
  first = yes_or_no(300, edit rng)
  var second = copy first
  for at in 0..300 by 10 {
    edit value = second[at][rng.below(5)]
    value = if value == "Y" { "N" } else { "Y" }
  }

  expect matching.plan(Passes { box_count: 5, first, second }, none).in_place.size == 300
}
