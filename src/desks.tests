// A supervisor's page on a simulated terminal, for the tests that press its keys.
import random
import extra/term_ui as ui
import ./comparison { Comparison }
import ./comparison_page { Page }
import ./form { Form }
import ./passes { Side }
import ./reports
import ./rules_file
import ./samples {
  ann, bo, cy, passes_of, sheet, visit_fields, visit_rules, ward, ward_fields, ward_rules,
}
import ./wording

pub const up = "\x1b[A"
pub const down = "\x1b[B"
pub const right = "\x1b[C"
pub const left = "\x1b[D"
pub const escape = "\x1b"

// The keys that decide or move, to be drawn at random. `y` is drawn twice as often.
pub const explored_keys: List<Text> = [
  "y",
  "y",
  "n",
  "o",
  "t",
  "1",
  "2",
  "a",
  "A",
  "s",
  "k",
  "d",
  "u",
  "p\r",
  up,
  down,
  right,
  left,
]

// `screen` is what was drawn after the latest keys.
pub type Desk { pub page: Page, pub session: ui.Session, screen: Text = "" }

pub fn Desk.showing(take comparison: Comparison, size: (Int, Int) = (80, 24)) -> Desk {
  Desk { page: Page.new(comparison), session: ui.Session.new(size) }
}

pub fn Desk.of(
  fields: Str,
  first: Str,
  second: Str,
  size: (Int, Int) = (80, 24),
  rules: Str = "",
) -> Desk {
  form = Form.new(sheet(fields))
  comparison = Comparison.new(form, passes_of(first, second), none, rules_file.parse(rules, form))
  Desk.showing(comparison, size)
}

// The first pass is Ann, Bo and Cy, and has no mistakes.
pub fn Desk.new(second: Str, size: (Int, Int) = (80, 24)) -> Desk {
  Desk.of("Name,Age,Town", "{ann} {bo} {cy}", second, size)
}

pub fn Desk.of_visits(first: Str, second: Str, rules: Str = visit_rules) -> Desk {
  Desk.of(visit_fields, first, second, rules: rules)
}

pub fn Desk.of_ward(first: Str = ward, second: Str = ward) -> Desk {
  Desk.of(ward_fields, first, second, rules: ward_rules)
}

fn Desk.send(edit self, keys: Str) {
  @session.send_keys(keys, uses_alt: false)
  frame = @session.render((edit provider) => with ui.View = edit provider {
    comparison_page.show(edit @page)
  })

  @screen = frame.text()
}

// Each of these three types the keys, and then reads the screen.
pub fn Desk.press(edit self, keys: Str) -> Text {
  @send(keys)
  @words()
}

pub fn Desk.screen_after(edit self, keys: Str) -> Text {
  @send(keys)
  @screen
}

pub fn Desk.notice_after(edit self, keys: Str) -> Text {
  @send(keys)
  @notice()
}

// Types one of the choices, closes any dialog that it leaves open, and returns the choice.
pub fn Desk.press_one_of(edit self, choices: [Text], edit rng: random.Rng) -> Text {
  keys = choices[rng.below(choices.size)]
  @send(keys)
  if comparison_page.has_dialog(@page) { @send(escape) }
  keys
}

// What's on the screen, with single spaces between its words.
pub fn Desk.words(self) -> Text { @screen.replace("│", "").words().list().join(" ") }

// The notice after an undo as one line, which is empty if there's none.
pub fn Desk.notice(self) -> Text { @notice_lines().join(" ") }

pub fn Desk.notice_lines(self) -> List<Text> {
  above_panel = @screen.cut_text("╭").0.lines()
  start = above_panel.find_where(line => line.starts_with("Undid")) else return []
  above_panel[start..].map(line => copy line.trim())
}

// Returns a line for each finding, with its sheets in each pass and its heading.
pub fn Desk.listed(self) -> List<Text> {
  comparison = @page.comparison
  comparison.listing.findings.map(finding => {
    numbers = Side.all.map(side => wording.sheet_numbers(finding, side)).join(" | ")
    "{numbers} | {wording.headline(finding, comparison.form, comparison.review)}"
  })
}

pub fn Desk.records(self) -> Text {
  samples.written(@page.comparison.review.records().map(record => record.values))
}

// The first value of each record.
pub fn Desk.ids(self) -> Text {
  @page.comparison.review.records().map(record => record.values[0]).join(" ")
}

pub fn Desk.queries(self) -> Text {
  reports.queries_csv(@page.comparison.form, @page.comparison.review).lines()[1..].join(" ")
}
