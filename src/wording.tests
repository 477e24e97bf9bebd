import ./desks { Desk }
import ./samples { ann, bo, cy, di }

fn against_four(second: Str) -> Desk { Desk.of("Name,Age,Town", "{ann} {bo} {cy} {di}", second) }

test "each kind of mistake is called by its name" {
  (second, listed): (Text, List<Text>) = each(
    ("{ann} Bo,75,York {cy} {di}", ["2 | 2 | 1 box to settle"]),
    ("{ann} ,Bo,57 {cy} {di}", ["2 | 2 | 2 values 1 box too low, from Name"]),
    ("{ann} Bo,York, {cy} {di}", ["2 | 2 | 2 boxes to settle"]),
    ("{ann} {cy} {bo} {di}", ["2, 3 | 3, 2 | Swapped sheets"]),
    ("{di} {cy} {bo} {ann}", ["1-4 | 4-1 | 4 sheets in reverse order"]),
    ("{bo} {cy} {di}", ["1 | - | Missed by the second pass", "2-4 | 1-3 | 3 sheets out of step"]),
    ("{ann} {bo} {cy} {di} {di}", ["- | 5 | Typed twice in the second pass?"]),
  )
  expect against_four(second).listed() == listed
}

test "a realignment says what caused it" {
  comparison = against_four("{ann} {cy} {di}").page.comparison
  expect explanation(comparison.listing.findings[1], comparison.form, comparison.review)
    == "The second pass has no copy of the first's sheet 2. "
      + "Pair the first pass's 3, 4 with the second's 2, 3?"
}
