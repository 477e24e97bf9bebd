import ./passes { Passes, Sheet }
import ./review { Allowance }
import ./rules { Rules }

test "the notice for `A` fits in three lines, even on the last of 10,000 sheets" {
  long = each("w", "two words ", "漢").repeat(50)
  paper: List<Sheet> = List.filled(10_000, [long])
  passes = Passes { box_count: 1, first: paper, second: paper }
  queried = Review.new(passes, List.filled_by(10_000, at => at), Rules { by_box: [[:date]] })
  rows = queried.pairing.rows()
  place = Place { row: rows[9999], box: 0 }
  undone = Decision.allow_all(place, rows, Allowance { value: long, rules: [:date] })
  form = Form.new([long])
  expect line_count(words(undone, form, queried, value_width(undone, form, queried, 80)), 80) <= 3
}
