// The records, the tally and the queries, as CSV.
import csv
import ./form { Form }
import ./numbering
import ./review { Query, Review }
import ./tally

pub fn records_csv(form: Form, review: Review) -> Text {
  require form.fields.size == review.passes.box_count

  claim csv.rows(result, ',') == [form.fields] + review.records().map(record => record.values)

  csv_of(form.fields, review.records().map(record => record.values))
}

pub const tally_titles: List<Text> = ["Field", "Trouble", "First wrong", "Second wrong", "Shifts"]

// A cell for each of `tally_titles`, for each field.
pub fn tally_rows(form: Form, review: Review) -> List<List<Text>> {
  require form.fields.size == review.passes.box_count

  claim result.size == tally.of(review).size
  claim every at, trouble in tally.of(review) {
    result[at] is [field, total, first, second, shifts]
      and field == form.fields[trouble.box]
      and total == "{trouble.first_wrong + trouble.second_wrong + trouble.shifts}"
      and first == "{trouble.first_wrong}"
      and second == "{trouble.second_wrong}"
      and shifts == "{trouble.shifts}"
  }

  tally.of(review).map(trouble => {
    counts = [trouble.total(), trouble.first_wrong, trouble.second_wrong, trouble.shifts]
    [copy form.fields[trouble.box]] + counts.map(count => "{count}")
  })
}

pub fn tally_csv(form: Form, review: Review) -> Text {
  require form.fields.size == review.passes.box_count

  claim csv.rows(result, ',') == [tally_titles] + tally_rows(form, review)

  csv_of(tally_titles, tally_rows(form, review))
}

const query_titles: List<Text> = ["First", "Second", "Field", "Value", "Rule", "State"]

pub fn queries_csv(form: Form, review: Review) -> Text {
  require form.fields.size == review.passes.box_count

  claim csv.rows(result, ',')
    == [query_titles] + review.queries().map(query => query_row(form, query))

  csv_of(query_titles, review.queries().map(query => query_row(form, query)))
}

fn query_row(form: Form, query: Query) -> List<Text> {
  [
    numbering.in_pass(query.place.row, :first) else "",
    numbering.in_pass(query.place.row, :second) else "",
    form.fields[query.place.box],
    query.value,
    query.rule.kind(),
    if query.is_open { "open" } else { "allowed" },
  ]
}

// The values are written exactly as they are, with nothing added for a spreadsheet.
fn csv_of(titles: [Text], rows: [List<Text>]) -> Text {
  proved require titles.size > 0 and every row in rows { row.size > 0 }

  claim csv.rows(result, ',') == [titles] + rows

  var writer = csv.Writer.for_programs(',', line_ending: :lf)
  spec all = [titles] + rows
  writer.write_row(titles)
  proof csv.written_table_grows(writer.pending_text(), "", all, 0, writer)
  for at, row in rows {
    // What has been written so far reads back as the titles and the earlier rows.
    invariant csv.is_written_table(writer.pending_text(), all[..at + 1], ',', false)

    spec before = writer.pending_text()
    writer.write_row(row)
    proof csv.written_table_grows(writer.pending_text(), before, all, at + 1, writer)
  }

  proof csv.written_table_reads_back(writer.pending_text(), all, ',', false)
  writer.take_text()
}
