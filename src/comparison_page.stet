// The page on which the supervisor goes through the findings.
import extra/term_ui as ui
import extra/tui { Color, Style }
import ./comparison { Comparison }
import ./findings { Finding }
import ./key_list
import ./keys
import ./numbering
import ./pairing { Pair, Row }
import ./passes
import ./reports
import ./review { Decision, Place }
import ./sheet_table
import ./undo_notice
import ./wording

type Dialog = closed | viewing | typing(Text) | pairing(candidates: List<Pair>, selected: Size)

table Tab     | title: Str {
  to_do       | "To do"
  every_sheet | "All sheets"
  tally       | "Tally"
}

pub type Page {
  pub comparison: Comparison,
  tab: Tab = :to_do,
  dialog: Dialog = :closed,
  tally_row: Size = 0,
}

pub fn Page.new(take comparison: Comparison) -> Page { Page { comparison } }

const finding_columns = [
  ui.TableColumn { title: "First", width: :fixed(12) },
  ui.TableColumn { title: "Second", width: :fixed(12) },
  ui.TableColumn { title: "Finding (← → to choose, ↑ ↓ for its boxes)" },
]

pub fn show(edit page: Page) {
  // Only a key or a dialog decides anything.
  claim if not (Page.press called or Comparison.decide called) {
    identical(page.comparison.review, old page.comparison.review)
      and page.comparison.history == old page.comparison.history
      and page.comparison.undone == old page.comparison.undone
  }

  claim never uses Comparison.decide except [Page.press, value_dialog, pairing_dialog]
  claim never uses Comparison.undo except [Page.press]
  claim never uses Page.press except [review_keys]

  // The keys come before the lists, which would otherwise take the arrows.
  if page.tab is not :tally { review_keys(edit page) }
  if ui.is_pressed(:tab) { page.next_tab() }
  if ui.is_pressed(:char('q')) { ui.quit() }

  header(page)
  body(edit page)
  key_list.show(listed_keys(page))
  dialog(edit page)
}

fn listed_keys(page: Page) -> List<key_list.Entry> {
  // A dialog takes every key, and lists its own.
  if page.dialog is not :closed { return [] }

  views: List<key_list.Entry> = [("tab", "next view"), ("q", "quit")]
  if page.tab is :tally { views } else { keys.listed(page.comparison) + views }
}

fn Page.next_tab(edit self) {
  @tab = Tab.all[(Int(@tab) + 1) % Tab.all.size]
  @comparison.list_all(@tab is :every_sheet)
}

fn header(page: Page) {
  ui.row(gap: 2, () => {
    for tab in Tab.all {
      if tab == page.tab {
        ui.label("[{tab.title}]", style: Style { bold: true })
      } else {
        ui.label(" {tab.title} ", style: ui.theme().muted)
      }
    }

    ui.spacer()
    records = page.comparison.listing.record_count.with_noun("record", "records")
    ui.label("{records} verified, {page.comparison.listing.open_count} to do")
  })
}

fn body(edit page: Page) {
  if page.tab is :tally or page.comparison.listing.findings.is_empty() {
    return in_spare_rows(() => {
      notice(page.comparison)
      if page.tab is :tally { tally_table(edit page) } else { done_panel() }
    })
  }

  // The notice takes its rows from the list, so that it never crowds out a box.
  ui.column(height: :percent(28), () => {
    in_spare_rows(() => finding_list(edit page.comparison))
    notice(page.comparison)
  })

  finding_panel(edit page.comparison)
}

// Draws in the rows that the rest of the column leaves, however few those are.
fn in_spare_rows(draw: fn()) { ui.with_size((_, _) => draw()) }

fn notice(comparison: Comparison) {
  claim before undo_notice.show(decision, form, review) {
    comparison.undone == decision
      and form == comparison.form
      and identical(review, comparison.review)
  }

  undone = comparison.undone else return
  undo_notice.show(undone, comparison.form, comparison.review)
}

fn tally_table(edit page: Page) {
  rows = reports.tally_rows(page.comparison.form, page.comparison.review)
  var columns = List<ui.TableColumn>()
  for at, title in reports.tally_titles {
    columns.push(ui.TableColumn {
      title,
      width: if at == 0 { :fill } else { :fit },
      align: cell_align(at),
    })
  }

  ui.panel("The most troublesome fields, in what's settled so far", padding: (1, 0), () => {
    page.tally_row = ui.table_list(
      "tally",
      columns,
      rows.size,
      page.tally_row,
      takes_focus: false,
      (row, column) => { ui.text(rows[row][column], align: cell_align(column)) },
    )
  })
}

fn cell_align(column: Int) -> ui.Align {
  if column == 0 { :left } else { :right }
}

fn done_panel() {
  ui.panel("Done", height: :fill, padding: (1, 0), () => {
    ui.text("Every sheet is verified or dropped. Print the records with: twice records BATCH")
  })
}

fn finding_panel(edit comparison: Comparison) {
  // The heading, the advice and the boxes are all about the finding that the keys act on.
  claim before ui.panel(title: title) {
    (old comparison).current() is some(finding)
      and title == wording.headline(finding, old comparison.form, old comparison.review)
  }

  claim before ui.text(advice) {
    (old comparison).current() is some(finding)
      and advice == wording.explanation(finding, old comparison.form, old comparison.review)
  }

  claim before sheet_table.show(_, finding) { (old comparison).current() == finding }

  finding = comparison.current() else panic("the list isn't empty")
  ui.panel(headline(comparison, finding), height: :fill, padding: (1, 0), () => {
    ui.text(wording.explanation(finding, comparison.form, comparison.review))
    ui.separator()
    sheet_table.show(edit comparison, finding)
  })
}

fn headline(comparison: Comparison, finding: Finding) -> Text {
  wording.headline(finding, comparison.form, comparison.review)
}

table color(finding: Finding) -> Color {
  :realign(_) or :shift(_, _)    => :cyan
  :differences(_, _) or :lone(_) => :yellow
  :queried(_)                    => :red
  :verified(_) or :dropped(_)    => :usual
}

fn finding_list(edit comparison: Comparison) {
  selected = ui.table_list(
    "findings",
    finding_columns,
    comparison.listing.findings.size,
    comparison.selected,
    takes_focus: false,
    (row, column) => {
      finding = comparison.shown(row)
      text = match column {
        0 => wording.sheet_numbers(finding, :first)
        1 => wording.sheet_numbers(finding, :second)
        else => headline(comparison, finding)
      }

      ui.label(text, style: Style { color: color(finding) })
    },
  )
  if selected != comparison.selected { comparison.select(selected) }
}

fn review_keys(edit page: Page) {
  claim before Page.press(shown, key) {
    identical(shown, old page) and last pressed_key returned some(pressed) and pressed == key
  }

  claim if pressed_key returned some(_) { Page.press.calls.size == 1 }

  if pressed_key(page.comparison) is some(key) { page.press(key) }
  if page.comparison.current() is not none { movement_keys(edit page.comparison) }
}

// Returns the key that was pressed, if it works here.
fn pressed_key(comparison: Comparison) -> Char? {
  claim if result is some(key) {
    last ui.is_pressed(pressed, _, _) returned true and pressed == :char(key)
  }

  claim if result is none { ui.is_pressed never returned true }

  for key in keys.all {
    if keys.offer(comparison, key) is not none and ui.is_pressed(:char(key)) { return key }
  }

  none
}

fn Page.press(edit self, key: Char) {
  spec before = old @comparison
  claim if shown_decision(before, key) is some(decision) {
    @comparison.has_decided(before, decision)
  } else if key == 'u' {
    @comparison.has_undone(before)
  } else {
    identical(@comparison.review, before.review)
      and @comparison.history == before.history
      and @comparison.undone == before.undone
  }

  claim if key == 'o' and before.current() is some(:shift(pair, shift)) {
    @comparison.current() is some(:shift(same, turned))
      and same == pair
      and turned.side != shift.side
      and (turned.from, turned.to, turned.count) == (shift.to, shift.from, shift.count)
  }

  claim if key is 't' | 'v' | ' ' {
    @comparison.current() == before.current() and @comparison.box == before.box
  }

  offer = keys.offer(@comparison, key) else return
  match take offer.action {
    :decide(decision) => @comparison.decide(decision)
    :undo => @comparison.undo()
    :show_pair(position) => @comparison.shown_pair = position
    :turn_round => @comparison.is_flipped = not @comparison.is_flipped
    :show_as_typed(is_shown) => @comparison.shows_as_typed = is_shown
    :show_in_full => @dialog = :viewing
    :ask_for_value => @dialog = :typing("")
    :ask_for_partner(row) => @dialog = :pairing(@comparison.possible_pairs(row), 0)
  }
}

// The decision that a key stands for, going by the finding and the values that are on the page.
spec fn shown_decision(comparison: Comparison, key: Char) -> Decision? {
  finding = try comparison.current()
  place = Place { row: finding.row(), box: comparison.box }
  match (key, finding) {
    ('y', :realign(realignment)) => :join(realignment.pairs)
    ('n', :realign(realignment)) => :reject_join(realignment.pairs)
    ('y', :shift(pair, shift)) => :shift(pair, shift)
    ('n', :shift(pair, shift)) => :reject_shift(pair, shift)
    ('1', :differences(_, _) | :lone(_) | :queried(_) | :verified(_))
        if not comparison.shows_as_typed => {
      :settle(place, try sheet_table.cell(comparison, finding, place, :first))
    }
    ('2', :differences(_, _) | :lone(_) | :queried(_) | :verified(_))
        if not comparison.shows_as_typed => {
      :settle(place, try sheet_table.cell(comparison, finding, place, :second))
    }
    ('a', :differences(_, _) | :lone(_) | :queried(_) | :verified(_)) => {
      :allow(place, try comparison.review.needed_allowance(place))
    }
    ('A', :differences(_, _) | :lone(_) | :queried(_) | :verified(_)) => {
      rows = comparison.review.queried_alike(place)
      if rows.size < 2 { return none }
      :allow_all(place, rows, try comparison.review.needed_allowance(place))
    }
    ('s', :shift(pair, _) | :differences(pair, _)) => :split(pair)
    ('s', :queried(row) | :verified(row)) => :split(try row.pair())
    ('k', :lone(row) | :dropped(row)) => :keep_or_drop(row, :keep)
    ('d', :lone(row) | :queried(row) | :verified(row)) if row.pair() is none =>
      :keep_or_drop(row, :drop)
    else => none
  }
}

// No key stands for a decision that would be refused. That leaves out accepting a realignment,
// since it's only tested that one names each sheet once.
pub proof fn shown_decisions_fit(comparison: Comparison, key: Char) {
  require comparison.box < comparison.review.passes.box_count

  claim if shown_decision(comparison, key) is some(decision) {
    decision is :join(_) or comparison.review.fits(decision)
  }
}

fn movement_keys(edit comparison: Comparison) {
  (selected, box) = (comparison.selected, comparison.box)
  if ui.is_pressed(:left) and selected > 0 { comparison.select(selected - 1) }
  if ui.is_pressed(:right) and selected + 1 < comparison.listing.findings.size {
    comparison.select(selected + 1)
  }

  if ui.is_pressed(:up) and box > 0 { comparison.box = box - 1 }
  if ui.is_pressed(:down) and box + 1 < comparison.form.fields.size { comparison.box = box + 1 }
}

fn dialog(edit page: Page) {
  // A value is typed for the selected box.
  claim before value_dialog(_, place, _) {
    (old page.comparison).current()?.row() == place.row and place.box == old page.comparison.box
  }

  finding = page.comparison.current() else return
  row = finding.row()
  match page.dialog {
    :closed => {}
    :viewing => box_dialog(edit page, finding)
    :typing(value) => value_dialog(edit page, Place { row, box: page.comparison.box }, value)
    :pairing(candidates, selected) => pairing_dialog(edit page, row, candidates, selected)
  }
}

fn box_dialog(edit page: Page, finding: Finding) {
  ui.dialog("box", "The whole box", width: :percent(100), height: :percent(100), () => {
    ui.scroll("values", () => sheet_table.show_box(page.comparison, finding))
    if ui.is_pressed(:escape) { page.dialog = :closed }
    key_list.show([("↑ ↓", "scroll"), ("Esc", "close")])
  })
}

fn value_dialog(edit page: Page, place: Place, take value: Text) {
  // It only settles that box, and only at Enter.
  claim before Comparison.decide(_, decision) {
    last ui.text_input returned true and decision is :settle(settled, _) and settled == place
  }

  field = page.comparison.form.fields[place.box]
  ui.dialog("value", "What does the paper say?", gap: 1, () => {
    ui.text(field)
    is_entered = ui.text_input("value", edit value, placeholder: "(blank)")
    page.dialog = :typing(value)
    if is_entered { page.comparison.decide(:settle(place, passes.tidy(value))) }
    if is_entered or ui.is_pressed(:escape) { page.dialog = :closed }
    key_list.show([("Enter", "settle"), ("Esc", "cancel")])
  })
}

fn pairing_dialog(edit page: Page, row: Row, candidates: [Pair], selected: Size) {
  claim before Comparison.decide(_, decision) {
    ui.is_pressed(:enter) returned true and decision is :join([pair]) and candidates.has(pair)
  }

  side = row.holder().other()
  sheets = page.comparison.review.passes.sheets(side)
  title = "Pair it with which sheet of the {side.name} pass?"
  var chosen = selected, is_entered = false, is_canceled = false
  ui.dialog("pairing", title, width: :percent(80), gap: 1, () => {
    if candidates.is_empty() {
      ui.text("Every sheet there has a partner. Split one from it first.")
    }

    chosen = ui.list("sheets", candidates.size, selected, height: :at_most(10), at => {
      sheet = candidates[at].sheet(side)
      ui.label("#{numbering.number(sheet)}  {sheets[sheet].join(" | ")}")
    })

    is_entered = not candidates.is_empty() and ui.is_pressed(:enter)
    is_canceled = ui.is_pressed(:escape)
    var listed: List<key_list.Entry> = [("escape", "cancel")]
    if not candidates.is_empty() { listed.insert(0, ("enter", "pair")) }
    key_list.show(listed)
  })

  if chosen != selected { page.dialog = :pairing(candidates, chosen) }
  if is_entered { page.comparison.decide(:join([candidates[chosen]])) }
  if is_entered or is_canceled { page.dialog = :closed }
}
