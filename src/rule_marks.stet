// Says what a broken rule wants, in the same words to the clerks and the supervisor.
import extra/term_ui as ui
import extra/tui { Run, Style }
import ./rules { Rule }

pub const style = Style { color: :red, bold: true }

// A long list of choices mustn't crowd out the boxes.
const most_lines = 3

pub fn wants(rule: Rule) -> Text {
  match rule {
    :required => "a value is required"
    :number(low, high) => "must be a number from {low} to {high}"
    :date => "must be a real date, as YYYY-MM-DD"
    :choice(choices) => "must be a choice of {choices.map(choice => "\"{choice}\"").join(", ")}"
    :unique => "must be unique"
  }
}

pub fn show(words: Str) {
  ui.column(height: :at_most(most_lines), () => ui.styled_text([Run { text: "! {words}", style }]))
}
