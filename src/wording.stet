// Findings in a supervisor's words.
import ./findings { Finding }
import ./form { Form }
import ./lone_sheets
import ./numbering
import ./passes { Side }
import ./realignments { Realignment }
import ./review { Query, Review }
import ./rule_marks
import ./shifts { Shift }

// The finding's sheets in one pass, such as "7", "5-40" or "3, 9".
pub fn sheet_numbers(finding: Finding, side: Side) -> Text {
  :realign(realignment) = finding else return numbering.in_pass(finding.row(), side) else "-"
  sheets = realignment.pairs.map(pair => pair.sheet(side))
  if sheets.size <= 2 {
    return sheets.map(sheet => numbering.number(sheet)).join(", ")
  }

  "{numbering.number(sheets[0])}-{numbering.number(sheets[sheets.size - 1])}"
}

pub fn headline(finding: Finding, form: Form, review: Review) -> Text {
  claim result.starts_with("Typed twice") == is_repeat(finding, review)
  claim if finding is :lone(_) and not is_repeat(finding, review) { result.starts_with("Missed") }

  match finding {
    :realign(realignment) => {
      count = realignment.pairs.size.with_noun("sheet", "sheets")
      match realignment.cause {
        :swapped => "Swapped sheets"
        :reversed => "{count} in reverse order"
        :moved => "{count} out of order"
        :unpaired => "{count} to pair"
        :out_of_step(_) => "{count} out of step"
      }
    }
    :shift(_, shift) => {
      start = form.fields[shift.top()]
      "{shift.count.with_noun("value", "values")} {displacement(shift)}, from {start}"
    }
    :differences(_, count) => "{count.with_noun("box", "boxes")} to settle"
    :lone(row) => match lone_sheets.diagnose(review, row) {
      :copy_of(_) => "Typed twice in the {row.holder().name} pass?"
      :near_copy_of(_) => "Missed, or typed twice?"
      :missed => "Missed by the {row.holder().other().name} pass"
    }
    :queried(_) => "Queried"
    :verified(_) => "Verified"
    :dropped(_) => "Dropped"
  }
}

pub fn explanation(finding: Finding, form: Form, review: Review) -> Text {
  claim result.starts_with("This looks like a copy") == is_repeat(finding, review)
  claim if finding is :lone(row) and lone_sheets.diagnose(review, row) is :copy_of(sheet) {
    result.starts_with("This looks like a copy of sheet {sheet + 1} in")
  }

  // Taking the advice to drop a sheet never loses the last copy of it.
  claim if finding is :lone(row) and result.starts_with("This looks like a copy") {
    sheets = review.passes.sheets(row.holder())
    row.sheet(row.holder()) is some(lone) and any at, other in sheets {
      at != lone and other == sheets[lone] and not lone_sheets.is_left_out(review, row.holder(), at)
    }
  }

  // The advice for any other lone sheet is only ever to check the paper.
  claim if finding is :lone(row) and not is_repeat(finding, review) {
    if lone_sheets.diagnose(review, row) is :near_copy_of(near) {
      result
        == "Check the paper. This matches sheet {near.sheet + 1} in the same pass, "
          + "but {form.fields[near.box]} is {quoted(near.there)} there and {quoted(near.here)} here."
    } else {
      not result.contains("copy") and not result.contains("Drop") and not result.contains("drop")
    }
  }

  // The question names the pass whose values would move, and which way.
  claim if finding is :shift(_, shift) {
    mover = if shift.side is :first { "first" } else { "second" }
    way = if shift.to < shift.from { "up" } else { "down" }
    result.starts_with(
      "The {mover} pass's marked values look {displacement(shift)}. Move them {way}?"
    )
  }

  match finding {
    :realign(realignment) => {
      first = sheet_numbers(finding, :first)
      second = sheet_numbers(finding, :second)
      "{cause(realignment)} Pair the first pass's {first} with the second's {second}?"
    }
    :shift(_, shift) => {
      direction = shift.direction().name
      "The {shift.side.name} pass's marked values look {displacement(shift)}. Move them {direction}? "
        + "Check the paper, since it may be the {shift.side.other().name} pass that's out."
    }
    :differences(_, _) => "Check the paper, and settle each box that's marked with a ?."
    :lone(row) => match lone_sheets.diagnose(review, row) {
      :copy_of(sheet) => {
        "This looks like a copy of sheet {numbering.number(sheet)} in the same pass. "
          + "Drop it unless the paper has both."
      }
      :near_copy_of(near) => {
        "Check the paper. This matches sheet {numbering.number(near.sheet)} in the same pass, "
          + "but {form.fields[near.box]} is {quoted(near.there)} there and {quoted(near.here)} here."
      }
      :missed => {
        "Only the {row.holder().name} pass has this sheet. "
          + "Check every box against the paper before you keep it."
      }
    }
    :queried(_) => "Correct each queried box, or allow its value if the paper really says so."
    :verified(_) => "This sheet is in the records."
    :dropped(_) => "This sheet is left out of the records."
  }
}

// What the rule wants, and for `unique`, another sheet that has the value.
pub fn complaint(query: Query, review: Review) -> Text {
  wanted = rule_marks.wants(query.rule)
  if query.rule is not :unique { return wanted }
  other = review.other_holder(query.place) else panic("the value is shared")
  "{wanted}, but {numbering.one_sheet(other)} has it too"
}

// Whether the finding is a lone sheet that equals another of its own pass in every box, and that
// one hasn't been dropped.
pub spec fn is_repeat(finding: Finding, review: Review) -> Bool {
  :lone(row) = finding else return false
  sheets = if row.first is none { review.passes.second } else { review.passes.first }
  lone = (row.first else row.second) else return false
  lone < sheets.size and any at, other in sheets {
    at != lone and other == sheets[lone] and not lone_sheets.is_left_out(review, row.holder(), at)
  }
}

fn cause(realignment: Realignment) -> Text {
  // A realignment's advice begins with its cause, and `explanation` claims that only a copy's
  // advice begins "This looks like a copy". The size keeps what follows from completing the word.
  claim result.size >= "This".size and not result.starts_with("This")

  match realignment.cause {
    :swapped => "These two sheets changed places."
    :reversed => "One clerk typed these from the back of the stack."
    :moved => "The clerks typed this at different points in the stack."
    :unpaired => "These have the same number in both passes."
    :out_of_step([]) => "A sheet that's out of order has changed the numbering."
    :out_of_step([row]) => {
      side = row.holder()
      "The {side.other().name} pass has no copy of the {side.name}'s sheet {numbering.in_holder(row)}."
    }
    :out_of_step(rows) => "{rows.size} sheets before these are in one pass only."
  }
}

fn displacement(shift: Shift) -> Text {
  claim result.ends_with(if shift.to < shift.from { " too low" } else { " too high" })

  boxes = shift.distance().with_noun("box", "boxes")
  "{boxes} too {if shift.direction() is :up { "low" } else { "high" }}"
}

fn quoted(value: Str) -> Text {
  if value.is_empty() { "blank" } else { "\"{value}\"" }
}
