// Lists a screen's keys. Unlike `ui.key_help`, it keeps each on one line with its words.
import extra/term_ui as ui
import extra/tui { Run }

// A key's name, and what it does.
pub type Entry = (Text, Text)

const gap = "  "

pub fn show(entries: [Entry]) {
  ui.component("keys", () => ui.with_size(height: :fit, (columns, _) => {
    var line = List<Run>()
    for (key, help) in entries {
      runs = [Run { text: "{key} " }, Run { text: help, style: ui.theme().muted }]
      if not line.is_empty() and tui.row_width(line) + gap.size + tui.row_width(runs) > columns {
        ui.styled_text(replace(edit line, []))
      }

      if not line.is_empty() { line.push(Run { text: gap }) }
      line.extend(runs)
    }

    ui.styled_text(line)
  }))
}
