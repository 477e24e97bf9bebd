// How the page and the reports refer to sheets. People count them from 1, and the code from 0.
import ./pairing { Row }
import ./passes { Side }

pub fn number(sheet: Size) -> Text { "{sheet + 1}" }

// The number of a row's sheet in one pass, or none if that pass hasn't got it.
pub fn in_pass(row: Row, side: Side) -> Text? { number(try row.sheet(side)) }

// The row's number in the first pass that has it.
pub fn in_holder(row: Row) -> Text {
  in_pass(row, row.holder()) else panic("every row has a sheet")
}

// Names one sheet of the row, as in "the first pass's sheet 3".
pub fn one_sheet(row: Row) -> Text { "the {row.holder().name} pass's sheet {in_holder(row)}" }

// Names the row's sheet, or both of them if it's a pair.
pub fn all_sheets(row: Row) -> Text {
  pair = row.pair() else return one_sheet(row)
  "{one_sheet(row)} and the second's sheet {number(pair.second)}"
}

expect all_sheets(Row.lone(:second, 0)) == "the second pass's sheet 1"

expect all_sheets(Row { first: 2, second: 4 })
  == "the first pass's sheet 3 and the second's sheet 5"
