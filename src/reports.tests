import ./passes

test "any values come back from the records as they were typed" (values: List<Text>) {
  sheets: List<List<Text>> = values.map(value => [copy value])
  review = Review.new(
    passes.Passes { box_count: 1, first: sheets, second: sheets },
    List.filled_by(sheets.size, at => at),
  )
  expect csv.rows(records_csv(Form.new(["Note"]), review), ',')[1..] == sheets
}
