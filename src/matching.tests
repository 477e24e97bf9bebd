import random
import ./comparison { Comparison }
import ./desks { Desk }
import ./findings { Advice }
import ./form { Form }
import ./history { History }
import ./passes { Sheet, Side }
import ./random_passes { any_in_place, muddled_passes, opening_findings }
import ./realignments { Realignment }
import ./review { Review }
import ./samples { differing_boxes, pair, passes_of, sheet, trial, trial_fields, written }

fn pairs(passes: Passes) -> List<Pair> {
  var matcher = Matcher.new(passes)
  matcher.join_all()
  matcher.pairing.pairs()
}

fn matched(first: Str, second: Str) -> List<(Size, Size)> {
  pairs(passes_of(first, second)).map(pair => (pair.first, pair.second))
}

const stack = "Ann,Leeds,42 Bo,York,57 Cy,Hull,19"

test "sheets are found whether they're mistyped, shifted, missed or swapped" {
  expect matched(stack, "Anne,Leds,42 ,Bo,York Cy,Hull,19") == [(0, 0), (1, 1), (2, 2)]
  expect matched(stack, "Ann,Leeds,42 Cy,Hull,91") == [(0, 0), (2, 1)]
  expect matched(stack, "Cy,Hul,19 Bo,York,57 Ann,Leeds,42") == [(0, 2), (1, 1), (2, 0)]
  expect matched(stack, "") == []
}

test "two different sheets in the same place aren't a pair" {
  expect matched(stack, "Ann,Leeds,42 Di,Bath,63 Cy,Hull,19") == [(0, 0), (2, 2)]
}

test "of a sheet that was typed twice, the later copy is left over" {
  expect matched(stack, "Ann,Leeds,42 {stack}") == [(0, 0), (1, 2), (2, 3)]
}

test "on a form with one box, a wrong value is a difference" {
  expect matched("1 2 2 3", "1 1 2 3") == [(0, 0), (1, 1), (2, 2), (3, 3)]
  expect matched("Y Y Y Y", "Y N Y Y") == [(0, 0), (1, 1), (2, 2), (3, 3)]
}

// If two papers differ in just two boxes, one slip can leave a copy exactly as like both of them.
const twin_boxes = 2

type Paper = register | survey

// A survey's answers are all digits from 1 to 5, so no value says which sheet it's on.
fn Paper.value(self, edit rng: random.Rng) -> Text {
  if self is :survey { "{rng.below(5) + 1}" } else { "{rng.below(1_000_000)}" }
}

test "every sheet's copy is found in a pass that's full of mistakes" (
  seed: u16,
  paper: Paper,
  is_reversed: Bool,
) {
  expect_every_copy_found(seed, paper, is_reversed)
}

test "a chance likeness doesn't beat a real one in a reversed survey" {
  expect_every_copy_found(each(1, 17243, 33947), :survey, true)
}

test "twin papers are still all paired" { expect_every_copy_found(3488, :survey, true) }

fn expect_every_copy_found(seed: u16, paper: Paper, is_reversed: Bool) {
  var rng = random.new(seed)
  first: List<Sheet> = List.filled_by(60, _ => List.filled_by(12, _ => paper.value(edit rng)))

  // These are the papers that the second clerk types, in order.
  var order = List.filled_by(60, at => at)
  for _ in 0..3 { _ = order.remove(rng.below(order.size)) }
  for _ in 0..2 { order.swap(rng.below(order.size), rng.below(order.size)) }
  if is_reversed { order.reverse() }

  second = order.map(at => {
    var sheet = copy first[at]
    match rng.below(8) {
      0 | 1 => sheet[rng.below(12)] = paper.value(edit rng)
      2 => {
        sheet.insert(rng.below(12), "")
        sheet.truncate(12)
      }
      else => {}
    }

    sheet
  })

  found = pairs(Passes { box_count: 12, first, second })
  expect found.size == order.size
  for pair in found {
    source = order[pair.second]
    expect differing_boxes(first[pair.first], first[source]).size <= twin_boxes
  }
}

table Questionnaire | box_count: Size | choices: Str {
  long              | 40              | "Y,N"
  short             | 12              | "Y,N"
  ratings           | 10              | "1,2,3,4,5"
  tick_boxes        | 12              | "X,,,"
}

// Each sheet has an Id, and then its answers.
fn Questionnaire.filled_in(self, edit rng: random.Rng) -> List<Sheet> {
  choices = samples.sheet(@choices)
  lowest = [1, 95, 1001][rng.below(3)]
  List.filled_by(60, at => {
    id: Sheet = ["{lowest + at}"]
    id + List.filled_by(@box_count, _ => copy choices[rng.below(choices.size)])
  })
}

test "two people's sheets aren't paired, unless they're almost identical" (
  seed: u16,
  form: Questionnaire,
  is_out_of_step: Bool,
  is_retyped: Bool,
) {
  var rng = random.new(seed)
  paper = form.filled_in(edit rng)
  at = rng.between(1, 50)
  other = at + [1, 1, 2, 9][rng.below(4)]
  var first = copy paper, second = copy paper
  if is_retyped {
    second[other] = paper[at]
  } else {
    _ = first.remove(at)
    _ = second.remove(other)
  }

  if is_out_of_step { _ = second.remove(0) }
  for pair in pairs(Passes { box_count: form.box_count + 1, first, second }) {
    expect differing_boxes(first[pair.first], second[pair.second]).size <= twin_boxes
  }
}

test "a numbered sheet that's badly typed is still paired" (seed: u16, form: Questionnaire) {
  var rng = random.new(seed)
  first = form.filled_in(edit rng)
  var second = copy first
  for box in 1..=form.box_count / 2 { second[10][box] = first[0][box] }
  second[20][0] += "00"
  second[30].insert(rng.below(form.box_count), "")
  _ = second[30].pop()
  expect plan(Passes { box_count: form.box_count + 1, first, second }, none).in_place.size == 60
}

test "a copy that's typed far from its place isn't a slip for another number" {
  rest = "96,N,N,N,N 99,Y,Y,N,Y 106,N,Y,Y,Y"
  expect matched("95,Y,Y,N,N {rest}", "{rest} 99,Y,Y,N,Y") == [(1, 0), (2, 1), (3, 2)]
}

test "sheet 41 isn't sheet 1 with a slip in its number" {
  expect matched("1,Y,Y,N,N 2,N,N,N,Y 40,N,Y,Y,Y", "2,N,N,N,Y 40,N,Y,Y,Y 41,Y,Y,N,Y")
    == [(1, 0), (2, 1)]
}

type Bundle = missed | typed_again | started_again

test "a bundle of any size that's missed or typed again is one realignment" (
  seed: u16,
  bundle: Bundle,
  is_numbered: Bool,
  is_first: Bool,
) {
  var rng = random.new(seed)
  paper: List<Sheet> = List.filled_by(300, at => List.filled_by(5, box => {
    if is_numbered and box == 0 { "{at}" } else { "{rng.below(2)}" }
  }))

  size = rng.between(1, 200)
  start = if bundle is :started_again { 0 } else { rng.below(paper.size - size - 20) }
  var typed = if bundle is :missed {
    paper[..start] + paper[start + size..]
  } else {
    paper[..start + size] + paper[start..]
  }

  // A slip further on mustn't hide it.
  typed[typed.size - 10][4] = "2"

  (first, second) = if is_first { (typed, paper) } else { (paper, typed) }
  passes = Passes { box_count: 5, first, second }
  found = pairs(passes)
  expect found.size == min(first.size, second.size)
  expect found.count(pair => first[pair.first] != second[pair.second]) == 1
  expect plan(passes, none).realignments is [Realignment { cause: :out_of_step(_), .. }]
}

test "slips don't put the passes out of step on paper that repeats" (seed: u16) {
  expect_repeating_paper_in_place(seed)
}

test "nor do slips that spoil most of the repeats" { expect_repeating_paper_in_place(21467) }

fn expect_repeating_paper_in_place(seed: u16) {
  var rng = random.new(seed)
  var first = samples.low_bits(rng.between(70, 200)), second = copy first
  for at in 0..first.size by 2 {
    if rng.below(5) > 0 { continue }

    // Slips in the same box of two equal papers would really agree better exchanged.
    box = rng.below(5)
    if box < 2 { first[at][box] = "?" } else { second[at][box] = "?" }
  }

  expect plan(Passes { box_count: 5, first, second }, none).in_place.size == first.size
}

test "a sheet is never listed alone while its equal is listed alone in the other pass" (
  seed: u16,
  is_saved: Bool,
  is_shuffled: Bool,
) {
  var rng = random.new(seed)
  var passes = muddled_passes(edit rng)
  if is_shuffled {
    var second = copy passes.second
    rng.shuffle(edit second)
    passes = Passes { ..passes, second }
  }

  found = opening_findings(passes, is_saved, edit rng)
  lone = Side.all.map(side => found.filter_map(finding => {
    :lone(row) = finding else return none
    copy passes.sheets(side)[try row.sheet(side)]
  }))

  expect not lone[0].any(sheet => lone[1].has(sheet))
}

test "a saved review keeps its pairs, and no sheet is left alone that needn't be" (seed: u16) {
  var rng = random.new(seed)
  passes = muddled_passes(edit rng)
  fresh = plan(passes, none)
  expect plan(passes, fresh.in_place) == fresh

  saved = any_in_place(passes, edit rng)
  review = Review.new(passes, saved)
  offered = Advice.new(passes, saved).findings(review, []).flat_map(finding => {
    if finding is :realign(realignment) { realignment.pairs } else { [] }
  })

  wanted =
    fresh.in_place.map(at => pair(at, at)) + fresh.realignments.flat_map(each_one => each_one.pairs)
  for sheets in wanted.filter(each_pair => review.pairing.can_join(each_pair)) {
    expect Side.all.all(side => offered.any(other => other.sheet(side) == sheets.sheet(side)))
  }
}

test "a review that was saved with two slips unpaired is asked about those sheets" {
  var first = trial(20), second = trial(20)
  (first[1][4], second[13][4]) = ("366", "366")
  saved = History { in_place: List.filled_by(20, at => Size(at)).filter(at => at is not 1 | 13) }
  comparison =
    Comparison.new(Form.new(sheet(trial_fields)), Passes { box_count: 5, first, second }, saved)
  var desk = Desk.showing(comparison)
  expect desk.listed() == ["2 | 2 | 1 sheet to pair", "14 | 14 | 1 sheet to pair"]
  expect desk.press("").contains("same number in both passes. Pair the first pass's 2 with")
  expect desk.press("y2y1").contains("Done") and desk.records() == written(trial(20))
}
