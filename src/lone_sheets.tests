import random
import ./desks { Desk }
import ./findings { Finding }
import ./form { Form }
import ./passes { Passes, Sheet }
import ./samples { ann, bo, cy, differing_boxes, pair, passes_of }
import ./wording { explanation, headline }

test "a missed sheet is corrected and kept, and a repeated one is dropped" {
  var desk = Desk.new("{ann} {ann} {cy}")
  expect desk.press("").contains("Typed twice in the second pass?")
  expect desk.press("d").contains("First pass #2 Second pass: none")
  _ = desk.press("eBob\rk")
  expect desk.records() == "{ann} Bob,57,York {cy}"
}

const symptom_fields = "Name,Fever,Cough,Rash,Nausea"
const okafor = "Okafor,N,N,N,N"
const symptoms = "Smith,N,N,N,N Patel,Y,N,N,Y {okafor} Chen,N,Y,N,N"

test "a missed sheet with someone else's answers isn't called a copy" {
  var desk = Desk.of(symptom_fields, symptoms, symptoms.replace(okafor, ""))
  screen = desk.press("")
  expect screen.contains("3 - Missed, or typed twice?")
  expect screen.contains(`sheet 1 in the same pass, but Name is "Smith" there and "Okafor" here.`)
  expect screen.contains("Check the paper") and not screen.contains("Drop it")
  _ = desk.press("ky")
  expect desk.records() == symptoms
}

test "a repeated sheet is a copy of its equal, and not of an earlier one that's nearly equal" {
  var desk = Desk.of(symptom_fields, symptoms.replace(okafor, "{okafor} {okafor}"), symptoms)
  screen = desk.press("")
  expect screen.contains("4 - Typed twice in the first pass?")
  expect screen.contains("This looks like a copy of sheet 3 in the same pass. Drop it unless")
  _ = desk.press("dy")
  expect desk.records() == symptoms
}

test "a sheet that was repeated with a slip can still be dropped" {
  var desk = Desk.of(symptom_fields, symptoms.replace(okafor, "Patle,Y,N,N,Y {okafor}"), symptoms)
  screen = desk.press("")
  expect screen.contains("3 - Missed, or typed twice?")
  expect screen.contains(`sheet 2 in the same pass, but Name is "Patel" there and "Patle" here.`)
  _ = desk.press("dy")
  expect desk.records() == symptoms
}

test "a sheet that one clerk repeated and the other missed isn't a copy once its equal is dropped" {
  var desk = Desk.of("Name,Age,Town", "{ann} {bo} {bo}", ann)
  expect desk.press("").contains("This looks like a copy of sheet 3 in the same pass. Drop it")
  screen = desk.press("d")
  expect screen.contains("3 - Missed by the second pass") and not screen.contains("Drop it")
  _ = desk.press("k")
  expect desk.records() == "{ann} {bo}"
}

test "a sheet isn't suspected of repeating one that was dropped for its slip" {
  var desk = Desk.of(symptom_fields, "Chen,N,Y,N,N Okafro,N,N,N,N {okafor}", "Chen,N,Y,N,N")
  expect desk.press("").contains("2 - Missed, or typed twice?")
  expect desk.press("d").contains("3 - Missed by the second pass")
}

test "a sheet that may have been typed again later, with a slip, says what differs" {
  (again, difference) = each(
    ("a,b,c,x,", `D is "d" there and "x" here.`),
    ("a,b,c,d,x", `E is blank there and "x" here.`),
    ("e,f,,h,i", `C is "g" there and blank here.`),
  )
  form = Form.new(["A", "B", "C", "D", "E"])
  review = Review.new(passes_of("a,b,c,d, e,f,g,h,i", "a,b,c,d, e,f,g,h,i {again}"))
  finding = Finding.lone(Row.lone(:second, 2))
  expect headline(finding, form, review) == "Missed, or typed twice?"
  expect explanation(finding, form, review).ends_with(difference)
}

test "a missed serial number isn't a copy of the one with the same results" {
  form = Form.new(["Serial", "Fit", "Finish", "Seal"])
  passes = passes_of("P101,ok,ok,ok P102,ok,no,no P103,ok,ok,ok", "P101,ok,ok,ok P102,ok,no,no")
  expect explanation(:lone(Row.lone(:first, 2)), form, Review.new(passes))
    == `Check the paper. This matches sheet 1 in the same pass, but Serial is "P101" there and "P103" here.`
}

test "a sheet that was dropped and then paired can have a copy again" {
  var review = Review.new(passes_of("{ann} {ann}", ann))
  review.apply(:keep_or_drop(Row.lone(:first, 0), :drop))
  review.apply(:join([pair(0, 0)]))
  expect headline(:lone(Row.lone(:first, 1)), Form.new(["Name", "Age", "Town"]), review)
    == "Typed twice in the first pass?"
}

// Returns a few sheets that have most of their answers in common.
fn similar_sheets(edit rng: random.Rng) -> List<Sheet> {
  marks: List<Text> = ["", "y", "Y", "N"]
  usual: Sheet = List.filled_by(5, _ => copy marks[rng.below(marks.size)])
  List.filled_by(rng.below(6) + 1, _ => {
    usual.map(value => copy if rng.below(6) == 0 { marks[rng.below(marks.size)] } else { value })
  })
}

test "only a sheet that equals another in its own pass is called a copy, or advised dropped" (
  seed: u16,
  side: Side,
) {
  var rng = random.new(seed)
  form = Form.new(["A", "B", "C", "D", "E"])
  ours = similar_sheets(edit rng)
  theirs = ours.reversed() + ours
  (first, second) = if side is :first { (ours, theirs) } else { (theirs, ours) }
  review = Review.new(Passes { box_count: 5, first, second })
  for lone, sheet in ours {
    finding = Finding.lone(Row.lone(side, lone))
    (heading, advice) = (headline(finding, form, review), explanation(finding, form, review))
    others = List.filled_by(ours.size, at => at).filter(at => at != lone)
    if others.first_where(at => ours[at] == sheet) is some(equal) {
      expect heading == "Typed twice in the {side.name} pass?"
      expect advice.contains("a copy of sheet {equal + 1} in")
      continue
    }

    words = "{heading} {advice}".lower_ascii()
    expect not words.contains("copy") and not words.contains("drop")
    if sheet.count(value => value != "") > 3
        and others.first_where(at => differing_boxes(ours[at], sheet).size == 1) is some(near) {
      field = form.fields[differing_boxes(ours[near], sheet)[0]]
      expect heading == "Missed, or typed twice?"
      expect advice.contains("sheet {near + 1} in the same pass, but {field} is")
    } else {
      expect heading == "Missed by the {side.other().name} pass"
    }
  }
}

test "dropping each sheet that's said to be typed twice never loses the last of them" (
  seed: u16,
  side: Side,
) {
  var rng = random.new(seed)
  form = Form.new(["A", "B", "C", "D", "E"])
  ours = similar_sheets(edit rng)
  (first, second) = if side is :first { (ours, List<Sheet>()) } else { (List<Sheet>(), ours) }
  var review = Review.new(Passes { box_count: 5, first, second }), rows = review.pairing.rows()
  drops_near_matches = rng.below(2) == 0
  rng.shuffle(edit rows)
  for row in rows {
    heading = headline(:lone(row), form, review)
    is_dropped = heading.starts_with("Typed twice")
      or (drops_near_matches and heading == "Missed, or typed twice?")
    review.apply(:keep_or_drop(row, if is_dropped { :drop } else { :keep }))
  }

  kept = review.records().map(record => record.values)
  expect not kept.is_empty()
  if not drops_near_matches { expect kept.sorted() == Set.of(ours).keys().sorted() }
}
