import ./comparison { Comparison }
import ./samples { passes_of }

// Returns a line for each finding, when the first pass is always the same.
fn worded(second: Str, words: fn(Finding, Form, Passes) -> Text) -> List<Text> {
  (form, passes) = (Form.new(["Name", "Age", "Town"]), passes_of("{ann} {bo} {cy} {di}", second))
  Comparison.new(form, passes, none).findings.map(finding => words(finding, form, passes))
}

fn listed(second: Str) -> List<Text> {
  worded(second, (finding, form, passes) => {
    numbers = Side.all.map(side => sheet_numbers(finding, side)).join(" | ")
    "{numbers} | {headline(finding, form, passes)}"
  })
}

const ann = "Ann,42,Leeds"
const bo = "Bo,57,York"
const cy = "Cy,19,Hull"
const di = "Di,63,Bath"

test "each kind of mistake is called by its name" {
  expect listed("{ann} Bo,75,York {cy} {di}") == ["2 | 2 | 1 box to settle"]
  expect listed("{ann} ,Bo,57 {cy} {di}") == ["2 | 2 | 2 values 1 box too low, from Name"]
  expect listed("{ann} Bo,York, {cy} {di}") == ["2 | 2 | 2 boxes to settle"]
  expect listed("{ann} {cy} {bo} {di}") == ["2, 3 | 3, 2 | Swapped sheets"]
  expect listed("{di} {cy} {bo} {ann}") == ["1-4 | 4-1 | 4 sheets in reverse order"]
  expect listed("{bo} {cy} {di}")
    == ["1 | - | Missed by the second pass", "2-4 | 1-3 | 3 sheets out of step"]
  expect listed("{ann} {bo} {cy} {di} {di}") == ["- | 5 | Typed twice in the second pass?"]
}

test "a realignment says what caused it" {
  expect worded("{ann} {cy} {di}", (finding, _, passes) => explanation(finding, passes))[1]
    == "The second pass has no copy of the first's sheet 2. "
      + "Pair the first pass's 3, 4 with the second's 2, 3?"
}

test "a sheet that was typed again later, with a slip, isn't called missed" {
  passes = passes_of("a,b,c,d e,f,g,h", "a,b,c,d e,f,g,h a,b,c,x")
  expect explanation(:lone(Row.lone(:second, 2)), passes).contains("a copy of sheet 1")
}
