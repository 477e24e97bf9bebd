// Says which decision an undo took back. It's worded afresh from the review whenever it's drawn.
import extra/term_ui as ui
import extra/tui { Run, Style }
import ./form { Form }
import ./numbering { all_sheets }
import ./pairing { Pair, Row }
import ./review { Decision, Place, Review }

const usual_lines = 3

// A name or a value isn't shortened to fewer columns than this, even if that takes more lines.
const narrowest_value = 12

pub fn show(undone: Decision, form: Form, review: Review) {
  ui.with_size(height: :fit, (columns, _) => {
    notice = words(undone, form, review, value_width(undone, form, review, columns))
    ui.text(notice, style: Style { color: :magenta, bold: true })
  })
}

// Returns how many columns each name and value can have, on a screen this wide.
fn value_width(undone: Decision, form: Form, review: Review, columns: Size) -> Size {
  lines = max(usual_lines, line_count(words(undone, form, review, narrowest_value), columns))
  var width = lines * columns
  while width > narrowest_value {
    if line_count(words(undone, form, review, width), columns) <= lines { return width }
    width = width * 9 / 10
  }

  narrowest_value
}

fn line_count(text: Str, columns: Size) -> Size { tui.wrap([Run { text }], columns).size }

// `review` is the one that the undo gave back. Names and values are shortened to `width` columns.
fn words(undone: Decision, form: Form, review: Review, width: Size) -> Text {
  // What it says of a lone sheet is what the records have.
  claim if undone is :keep_or_drop(row, _) {
    result.ends_with("now kept.") == review.has_record(row)
      and result.ends_with("now dropped.") == review.is_dropped(row)
      and result.ends_with("now waiting.") == review.is_waiting(row)
  }

  // It gives a box's value as verified or queried, and says that it's waiting only if it has none.
  spec lead = if undone is :allow_all(_, _, _) { ", " } else { " and " }
  claim if undone is :settle(place, _) | :allow(place, _) | :allow_all(place, _, _)
      and review.has(place)
      and not review.is_dropped(place.row) {
    if review.verified(place) is some(value) {
      result.ends_with("{lead}{quoted(value, width)} is verified now.")
    } else if review.value(place) is some(value) {
      result.ends_with("{lead}the box is queried, with {quoted(value, width)} in it.")
    } else {
      result.ends_with("{lead}the box is waiting again.")
    }
  }

  match undone {
    :settle(place, value) => {
      "Undid settling {shortened(form.fields[place.box], width)} on {all_sheets(place.row)}. "
        + "{quoted(value, width)} was taken back, and {box_state(review, place, width)}."
    }
    :allow(place, allowance) => {
      "Undid allowing {shortened(form.fields[place.box], width)} on {all_sheets(place.row)}. "
        + "The allowance for {quoted(allowance.value, width)} was taken back, and {box_state(review, place, width)}."
    }
    :allow_all(place, rows, allowance) => {
      "Undid allowing {shortened(form.fields[place.box], width)} on {rows.size.with_noun("sheet", "sheets")}. "
        + "The allowance for {quoted(allowance.value, width)} was taken back from each. "
        + "On {all_sheets(place.row)}, {box_state(review, place, width)}."
    }
    :keep_or_drop(row, :keep) =>
      "Undid keeping {all_sheets(row)}. It's now {sheet_state(review, row)}."
    :keep_or_drop(row, :drop) =>
      "Undid dropping {all_sheets(row)}. It's now {sheet_state(review, row)}."
    :split(pair) => "Undid splitting {all_sheets(pair.row())}."
    :join(pairs) => "Undid pairing {paired_sheets(pairs)}."
    :reject_join(pairs) => "Undid rejecting a pairing of {paired_sheets(pairs)}."
    :shift(pair, _) => "Undid accepting a shift on {all_sheets(pair.row())}."
    :reject_shift(pair, _) => "Undid rejecting a shift on {all_sheets(pair.row())}."
  }
}

fn box_state(review: Review, place: Place, width: Size) -> Text {
  // No key settles a box of a dropped sheet, but a saved review may.
  if review.is_dropped(place.row) { return "the sheet is dropped" }
  value = review.value(place) else return "the box is waiting again"
  if review.is_queried(place) {
    return "the box is queried, with {quoted(value, width)} in it"
  }

  "{quoted(value, width)} is verified now"
}

// A lone sheet whose boxes were all settled one by one is kept too.
fn sheet_state(review: Review, row: Row) -> Text {
  if review.is_dropped(row) {
    "dropped"
  } else if review.has_record(row) {
    "kept"
  } else {
    "waiting"
  }
}

fn paired_sheets(pairs: [Pair]) -> Text {
  match pairs {
    [] => "no sheets"
    [pair] => all_sheets(pair.row())
    [pair, ..] => "{pairs.size} pairs, starting with {all_sheets(pair.row())}"
  }
}

fn quoted(value: Str, width: Size) -> Text {
  if value.is_empty() { "(blank)" } else { "\"{shortened(value, width)}\"" }
}

// Line breaks and tabs become spaces, so that they take no more room than their width.
fn shortened(text: Str, width: Size) -> Text {
  var line = ""
  for char in tui.truncate(text, width).chars {
    line.push_char(if char.is_space() { ' ' } else { char })
  }

  line
}
