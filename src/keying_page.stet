// The form that a clerk types into.
import unicode
import extra/term_ui as ui
import extra/tui { Event, Style }
import ./key_list
import ./keying { Keying }
import ./passes
import ./rule_marks

// A longer name wraps.
const widest_label = 30

pub fn show(edit keying: Keying) {
  if not keying.is_confirming { ui.intercept_keys(event => move(edit keying, event)) }

  title = "{keying.side.title}: sheet {keying.sheet + 1} of {keying.sheets.size}"
  ui.panel(title, height: :fill, padding: (1, 0), () => boxes(edit keying))
  if keying.has_overrun {
    ui.text(
      "That wasn't kept: the sheet has no more boxes. Is a value in the wrong box?",
      style: Style { color: :red, bold: true },
    )
  }

  key_list.show([
    ("Enter", "next box"),
    ("↑↓", "box"),
    ("PgUp PgDn", "sheet"),
    ("Ctrl-D", "finish pass"),
    ("Esc", "save and leave"),
  ])
  if keying.is_confirming { finish_dialog(edit keying) }
}

// Returns false for an event that the current box should get.
fn move(edit keying: Keying, event: Event) -> Bool {
  match event {
    :key(:enter | :tab, :plain) => keying.next_box()
    :key(:down, _) => if not keying.is_at_end() { keying.next_box() }
    :key(:up, _) | :key(:tab, :shift) => keying.previous_box()
    :key(:page_down, _) => keying.next_sheet()
    :key(:page_up, _) => keying.previous_sheet()
    :key(:char('d'), :ctrl) => keying.is_confirming = true
    :key(:escape, _) => ui.quit()
    :key(:char(_), :plain) | :paste(_) if keying.is_at_end() => keying.overrun()
    else => return false
  }

  true
}

fn boxes(edit keying: Keying) {
  count = keying.form.fields.size
  widest = keying.form.fields.map(field => unicode.display_width(field)).max() else 0
  label_width = min(widest, widest_label)
  selected = ui.list("boxes", count + 1, keying.box, takes_focus: false, box => {
    if box == count { return end_of_sheet(keying) }
    ui.row(gap: 2, () => {
      ui.text(keying.form.fields[box], align: :right, width: :fixed(label_width))
      if box == keying.box {
        input(edit keying)
      } else {
        ui.label(keying.sheets[keying.sheet][box], width: :fill)
      }

      marks(keying, box)
    })
  })

  if selected != keying.box { keying.go_to(keying.sheet, selected) }
}

fn input(edit keying: Keying) {
  name = "sheet {keying.sheet} box {keying.box}"
  var typed = copy keying.typed
  _ = ui.text_input(name, edit typed)
  ui.autofocus(name)
  if typed != keying.typed { keying.set_box(typed) }
}

fn marks(keying: Keying, box: Size) {
  broken = keying.marks(box)
  if broken.is_empty() { return }
  ui.column(width: :fill, () => {
    for rule in broken { rule_marks.show(rule_marks.wants(rule)) }
  })
}

fn end_of_sheet(keying: Keying) {
  hint = if keying.is_at_end() { ": press Enter for the next one" } else { "" }
  ui.label("End of sheet{hint}", style: ui.theme().muted)
}

fn finish_dialog(edit keying: Keying) {
  ui.dialog("finish", "Finish the {keying.side.name} pass?", gap: 1, () => {
    count = keying.sheets.count(sheet => not passes.is_blank(sheet))
    if count == 0 {
      ui.text("Nothing has been typed yet.")
    } else {
      ui.text(
        "It has {count.with_noun("sheet", "sheets")}. You won't be able to see or change it again."
      )
      warn_of_broken_rules(keying)
      if ui.is_pressed(:char('y')) {
        keying.is_finished = true
        ui.quit()
      }
    }

    if ui.is_pressed(:escape) or ui.is_pressed(:char('n')) {
      (keying.is_confirming, keying.is_finished) = (false, false)
    }

    var listed: List<key_list.Entry> = [("escape", "keep typing")]
    if count > 0 { listed.insert(0, ("y", "finish")) }
    key_list.show(listed)
  })
}

fn warn_of_broken_rules(keying: Keying) {
  counts = keying.broken_counts()
  first = counts.find_where(count => count > 0) else return
  broken = counts.sum().with_noun("box breaks a rule", "boxes break rules")
  ui.text("{broken}, first on sheet {first + 1}.", style: rule_marks.style)
}
