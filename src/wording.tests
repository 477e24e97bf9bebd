import random
import ./desks { Desk }
import ./passes { Passes, Sheet }
import ./samples { ann, bo, cy, di, differing_boxes, pair, passes_of }

fn against_four(second: Str) -> Desk { Desk.of("Name,Age,Town", "{ann} {bo} {cy} {di}", second) }

test "each kind of mistake is called by its name" {
  (second, listed): (Text, List<Text>) = each(
    ("{ann} Bo,75,York {cy} {di}", ["2 | 2 | 1 box to settle"]),
    ("{ann} ,Bo,57 {cy} {di}", ["2 | 2 | 2 values 1 box too low, from Name"]),
    ("{ann} Bo,York, {cy} {di}", ["2 | 2 | 2 boxes to settle"]),
    ("{ann} {cy} {bo} {di}", ["2, 3 | 3, 2 | Swapped sheets"]),
    ("{di} {cy} {bo} {ann}", ["1-4 | 4-1 | 4 sheets in reverse order"]),
    ("{bo} {cy} {di}", ["1 | - | Missed by the second pass", "2-4 | 1-3 | 3 sheets out of step"]),
    ("{ann} {bo} {cy} {di} {di}", ["- | 5 | Typed twice in the second pass?"]),
  )
  expect against_four(second).listed() == listed
}

test "a realignment says what caused it" {
  comparison = against_four("{ann} {cy} {di}").page.comparison
  expect explanation(comparison.findings[1], comparison.form, comparison.review)
    == "The second pass has no copy of the first's sheet 2. "
      + "Pair the first pass's 3, 4 with the second's 2, 3?"
}

test "a sheet that may have been typed again later, with a slip, says what differs" {
  (again, difference) = each(
    ("a,b,c,x,", `D is "d" there and "x" here.`),
    ("a,b,c,d,x", `E is blank there and "x" here.`),
    ("e,f,,h,i", `C is "g" there and blank here.`),
  )
  form = Form.new(["A", "B", "C", "D", "E"])
  review = Review.new(passes_of("a,b,c,d, e,f,g,h,i", "a,b,c,d, e,f,g,h,i {again}"))
  finding = Finding.lone(Row.lone(:second, 2))
  expect headline(finding, form, review) == "Missed, or typed twice?"
  expect explanation(finding, form, review).ends_with(difference)
}

test "a missed serial number isn't a copy of the one with the same results" {
  form = Form.new(["Serial", "Fit", "Finish", "Seal"])
  passes = passes_of("P101,ok,ok,ok P102,ok,no,no P103,ok,ok,ok", "P101,ok,ok,ok P102,ok,no,no")
  expect explanation(:lone(Row.lone(:first, 2)), form, Review.new(passes))
    == `Check the paper. This matches sheet 1 in the same pass, but Serial is "P101" there and "P103" here.`
}

test "a sheet that was dropped and then paired can have a copy again" {
  var review = Review.new(passes_of("{ann} {ann}", ann))
  review.apply(:rule(Row.lone(:first, 0), :drop))
  review.apply(:join([pair(0, 0)]))
  expect headline(:lone(Row.lone(:first, 1)), Form.new(["Name", "Age", "Town"]), review)
    == "Typed twice in the first pass?"
}

// Returns a few sheets that have most of their answers in common.
fn similar_sheets(edit rng: random.Rng) -> List<Sheet> {
  marks: List<Text> = ["", "y", "Y", "N"]
  usual: Sheet = List.filled_by(5, _ => copy marks[rng.below(marks.size)])
  List.filled_by(rng.below(6) + 1, _ => {
    usual.map(value => copy if rng.below(6) == 0 { marks[rng.below(marks.size)] } else { value })
  })
}

test "only a sheet that equals another in its own pass is called a copy, or advised dropped" (
  seed: u16,
  side: Side,
) {
  var rng = random.new(seed)
  form = Form.new(["A", "B", "C", "D", "E"])
  ours = similar_sheets(edit rng)
  theirs = ours.reversed() + ours
  (first, second) = if side is :first { (ours, theirs) } else { (theirs, ours) }
  review = Review.new(Passes { box_count: 5, first, second })
  for lone, sheet in ours {
    finding = Finding.lone(Row.lone(side, lone))
    (heading, advice) = (headline(finding, form, review), explanation(finding, form, review))
    others = List.filled_by(ours.size, at => at).filter(at => at != lone)
    if others.first_where(at => ours[at] == sheet) is some(equal) {
      expect heading == "Typed twice in the {side.name} pass?"
      expect advice.contains("a copy of sheet {equal + 1} in")
      continue
    }

    words = "{heading} {advice}".lower_ascii()
    expect not words.contains("copy") and not words.contains("drop")
    if sheet.count(value => value != "") > 3
        and others.first_where(at => differing_boxes(ours[at], sheet).size == 1) is some(near) {
      field = form.fields[differing_boxes(ours[near], sheet)[0]]
      expect heading == "Missed, or typed twice?"
      expect advice.contains("sheet {near + 1} in the same pass, but {field} is")
    } else {
      expect heading == "Missed by the {side.other().name} pass"
    }
  }
}

test "dropping each sheet that's said to be typed twice never loses the last of them" (
  seed: u16,
  side: Side,
) {
  var rng = random.new(seed)
  form = Form.new(["A", "B", "C", "D", "E"])
  ours = similar_sheets(edit rng)
  (first, second) = if side is :first { (ours, List<Sheet>()) } else { (List<Sheet>(), ours) }
  var review = Review.new(Passes { box_count: 5, first, second }), rows = review.pairing.rows()
  drops_near_matches = rng.below(2) == 0
  rng.shuffle(edit rows)
  for row in rows {
    heading = headline(:lone(row), form, review)
    is_dropped = heading.starts_with("Typed twice")
      or (drops_near_matches and heading == "Missed, or typed twice?")
    review.apply(:rule(row, if is_dropped { :drop } else { :keep }))
  }

  kept = review.records().map(record => record.values)
  expect not kept.is_empty()
  if not drops_near_matches { expect kept.sorted() == Set.of(ours).keys().sorted() }
}
