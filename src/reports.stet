// The records and the tally, as CSV.
import csv
import ./form { Form }
import ./review { Review }
import ./tally

// The values are written exactly as they were verified, with nothing added for a spreadsheet.
pub fn records_csv(form: Form, review: Review) -> Text {
  var writer = csv.Writer.for_programs(',', line_ending: :lf)
  writer.write_row(form.fields)
  for record in review.records() { writer.write_row(record.values) }
  writer.take_text()
}

pub const tally_titles: List<Text> = ["Field", "Trouble", "First wrong", "Second wrong", "Shifts"]

// A cell for each of `tally_titles`, for each field.
pub fn tally_rows(form: Form, review: Review) -> List<List<Text>> {
  tally.of(review).map(trouble => {
    counts = [trouble.total(), trouble.first_wrong, trouble.second_wrong, trouble.shifts]
    [copy form.fields[trouble.box]] + counts.map(count => "{count}")
  })
}

pub fn tally_csv(form: Form, review: Review) -> Text {
  var writer = csv.Writer.for_programs(',', line_ending: :lf)
  writer.write_row(tally_titles)
  for row in tally_rows(form, review) { writer.write_row(row) }
  writer.take_text()
}
