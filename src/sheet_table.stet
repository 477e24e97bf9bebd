// One piece of paper, with the two passes side by side.
import unicode
import extra/term_ui as ui
import extra/tui { Run, Style }
import ./comparison { Comparison }
import ./findings { Finding }
import ./history
import ./numbering
import ./pairing { Pair, Row }
import ./passes { Side }
import ./review { Decision, Place, Query, Review }
import ./rule_marks
import ./shifts { Shift }
import ./slips
import ./wording

// A longer name wraps.
const widest_label = 20

const muted = Style { dim: true }
const differing = Style { color: :red, bold: true, underline: true }
const suggested = Style { color: :cyan }

pub fn show(edit comparison: Comparison, finding: Finding) {
  row = shown_row(comparison, finding)
  fields = comparison.form.fields
  widest = fields.map(field => unicode.display_width(field)).max() else 0
  label_width: ui.Length = :fixed(min(widest, widest_label))
  ui.row(gap: 1, style: Style { bold: true }, () => {
    ui.label("", width: :fixed(1))
    ui.label("", width: label_width)
    for side in Side.all { ui.label(column_title(row, side), width: :fill) }
    ui.label(outcome_title(finding), width: :fill)
  })

  outcomes = Outcomes.new(comparison.review, finding)
  box = ui.list("boxes", fields.size, comparison.box, takes_focus: false, at => {
    place = Place { row, box: at }
    outcome = outcomes.at(place)
    ui.row(gap: 1, () => {
      ui.label(if at == comparison.box { ">" } else { "" }, width: :fixed(1))
      ui.styled_text([Run { text: fields[at] }], width: label_width)
      for side in Side.all {
        ui.styled_text(marked(comparison, finding, place, side), width: :fill)
      }

      ui.styled_text(outcome.value, width: :fill)
    })

    for words in outcome.complaints { ui.column(padding: (2, 0), () => rule_marks.show(words)) }
  })

  comparison.box = box
}

// The selected box with one column below another, for values that are too long for the table.
pub fn show_box(comparison: Comparison, finding: Finding) {
  place = Place { row: shown_row(comparison, finding), box: comparison.box }
  ui.text(comparison.form.fields[place.box], style: Style { bold: true })
  for side in Side.all {
    ui.label(column_title(place.row, side), style: muted)
    ui.styled_text(marked(comparison, finding, place, side))
  }

  outcome = Outcomes.new(comparison.review, finding).at(place)
  ui.label(outcome_title(finding), style: muted)
  ui.styled_text(outcome.value)
  for words in outcome.complaints { ui.text(words, style: rule_marks.style) }
}

fn shown_row(comparison: Comparison, finding: Finding) -> Row {
  :realign(realignment) = finding else return finding.row()
  realignment.pairs[comparison.shown_pair].row()
}

fn outcome_title(finding: Finding) -> Text {
  if finding is :realign(_) | :shift(_, _) { "If accepted" } else { "Verified" }
}

fn column_title(row: Row, side: Side) -> Text {
  number = numbering.in_pass(row, side) else return "{side.title}: none"
  "{side.title} #{number}"
}

// A cell, marked where it would move or where it differs from the other pass's.
fn marked(comparison: Comparison, finding: Finding, place: Place, side: Side) -> List<Run> {
  if place.row.sheet(side) is none { return [] }
  text = cell(comparison, finding, place, side)
  :shift(_, shift) =
    finding else return compared(text, cell(comparison, finding, place, side.other()))

  if shift.side == side and shift.takes(place.box) { moving(text, shift) } else { plain(text) }
}

// What one pass's column shows. A run that's marked for moving is shown as it was typed, since
// those are the values that would move, even if an earlier shift has landed on their boxes.
pub fn cell(comparison: Comparison, finding: Finding, place: Place, side: Side) -> Text? {
  claim if place.row.sheet(side) is some(sheet) and comparison.review.has(place) {
    if comparison.shows_as_typed
        or (finding is :shift(_, shift)
          and shift.side == side
          and shift.from <= place.box < shift.from + shift.count) {
      result == comparison.review.passes.sheets(side)[sheet][place.box]
    } else {
      result == comparison.review.reading(place, side)
    }
  }

  is_marked = finding is :shift(_, shift) and shift.side == side and shift.takes(place.box)
  review = comparison.review
  value(
    review,
    place,
    side,
    if comparison.shows_as_typed or is_marked { [] } else { review.shifts_on(place.row) },
  )
}

// What a pass has in a box after these shifts. Its sheets needn't be paired yet.
fn value(review: Review, place: Place, side: Side, accepted: [Shift]) -> Text? {
  sheet = review.passes.sheets(side)[try place.row.sheet(side)]
  sheet[try shifts.source(accepted, side, place.box)]
}

fn plain(text: Str?, style: Style = Style {}) -> List<Run> {
  match text {
    none => [Run { text: "(not typed)", style: muted }]
    some("") => [Run { text: "(blank)", style: muted }]
    some(typed) => [Run { text: typed, style }]
  }
}

fn moving(text: Str?, shift: Shift) -> List<Run> {
  arrow = Run { text: if shift.direction() is :up { "↑ " } else { "↓ " }, style: suggested }
  [arrow] + plain(text, suggested)
}

// Marks the part of a value that differs from the other pass's.
fn compared(text: Str?, other: Str?) -> List<Run> {
  (some(ours), some(theirs)) = (text, other) else return plain(text)
  if ours.is_empty() { return plain(text) }

  letters = unicode.graphemes(ours).list()
  (start, end) = slips.common_ends(letters, unicode.graphemes(theirs).list())
  [
    Run { text: letters[..start].join("") },
    Run { text: letters[start..letters.size - end].join(""), style: differing },
    Run { text: letters[letters.size - end..].join("") },
  ]
}

// What the last column shows for a box, and what each rule wants that it's queried for.
data Outcome { value: List<Run>, complaints: List<Text> }

// Works out the last column for a finding. The rules judge a suggestion's boxes in `accepted`,
// which is a copy of the review that has accepted it. That's none if the review itself will do.
type Outcomes { review: read Review, finding: read Finding, accepted: Review? }

fn Outcomes.new(review: Review, finding: Finding) -> Outcomes {
  accepted = if not review.rules.is_empty() and finding.acceptance() is some(decision) {
    history.applied(review, decision)
  } else {
    none
  }

  Outcomes { review, finding, accepted }
}

fn Outcomes.at(self, place: Place) -> Outcome {
  judged = @accepted else @review
  queries = judged.queries_at(place)
  Outcome {
    value: outcome_value(@review, @finding, place, queries),
    complaints: queries
      .filter(query => query.is_open)
      .map(query => wording.complaint(query, judged)),
  }
}

// The box's value, or for a suggestion, what the passes would then agree on.
fn outcome_value(review: Review, finding: Finding, place: Place, queries: [Query]) -> List<Run> {
  open: List<Run> = [Run { text: "?", style: Style { color: :yellow, bold: true } }]
  if finding is :dropped(_) { return [Run { text: "(dropped)", style: muted }] }
  if queries.first_where(query => query.is_open) is some(query) {
    return plain(query.value, rule_marks.style)
      + [Run { text: " (queried)", style: rule_marks.style }]
  }

  if queries.first() is some(query) { return vouched_for(query.value, "allowed") }
  if review.settled.get(place) is some(settled) { return vouched_for(settled, "settled") }
  if finding is not :realign(_) | :shift(_, _) {
    return plain(review.verified(place) else return open, Style { color: :green })
  }

  plain(would_agree(review, finding, place) else return open, suggested)
}

fn vouched_for(text: Str, how: Str) -> List<Run> {
  plain(text, Style { color: :green, bold: true }) + [Run { text: " ({how})", style: muted }]
}

fn would_agree(review: Review, finding: Finding, place: Place) -> Text? {
  var accepted = copy review.shifts_on(place.row)
  if finding is :shift(_, shift) { accepted.push(shift) }
  agreed = try value(review, place, :first, accepted)
  if value(review, place, :second, accepted) == agreed { agreed } else { none }
}

// What's shown under "If accepted" is what accepting gives, in a box that isn't settled already.
pub proof fn the_preview_comes_true(
  review: Review,
  finding: Finding,
  decision: Decision,
  pair: Pair,
  box: Size,
) {
  require box < review.passes.box_count
  require match finding {
    :shift(sheets, shift) => pair == sheets and decision == :shift(sheets, shift)
    :realign(realignment) => realignment.pairs.has(pair) and decision == :join(realignment.pairs)
    else => false
  }

  spec place = Place { row: pair.row(), box }
  claim if history.applied(review, decision) is some(after) and not review.settled.has(place) {
    if would_agree(review, finding, place) returns previewed { after.value(place) == previewed }
  }
}
