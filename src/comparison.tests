import ./samples { pair, passes_of }

fn comparison_of(first: Str, second: Str) -> Comparison {
  Comparison.new(Form.new(["Name", "Town", "Age"]), passes_of(first, second), none)
}

fn with_slips() -> Comparison {
  comparison_of("Ann,Leeds,42 Bo,York,57 Cy,Hull,19", "Anne,Leeds,24 Bo,York,57 Cy,Hul,19")
}

test "settling goes on to the next difference, and then to the next sheet" {
  var comparison = with_slips()
  expect (comparison.open_count, comparison.record_count, comparison.box) == (2, 1, 0)
  comparison.settle(pair(0, 0).row(), "Ann")
  expect comparison.current() == :differences(pair(0, 0), 1) and comparison.box == 2
  comparison.settle(pair(0, 0).row(), "42")
  expect comparison.current() == :differences(pair(2, 2), 1) and comparison.box == 1
  comparison.settle(pair(2, 2).row(), "Hull")
  expect comparison.current() is none and comparison.record_count == 3
}

test "undoing goes back to the box that was settled" {
  var comparison = with_slips()
  comparison.settle(pair(0, 0).row(), "Ann")
  comparison.settle(pair(0, 0).row(), "42")
  comparison.undo()
  expect comparison.current() == :differences(pair(0, 0), 1) and comparison.box == 2
  comparison.undo()
  comparison.undo()
  expect comparison.review == with_slips().review
}

test "listing every sheet keeps the selection" {
  var comparison = with_slips()
  comparison.select(1)
  comparison.list_all(true)
  expect comparison.findings.size == 3 and comparison.selected == 2
}
