// One clerk's work in progress. It holds nothing of the other pass.
import ./form { Form }
import ./passes { Sheet, Side }
import ./rules { Rule, Rules }

pub type Keying {
  pub readonly form: Form,
  rules: Rules,
  pub readonly side: Side,
  // This includes the sheet on the screen, even while that's blank.
  pub readonly sheets: List<Sheet>,
  pub readonly sheet: Size,
  // The place after the last box is the end of the sheet.
  pub readonly box: Size = 0,
  // The current box as it's being typed, before it's tidied.
  pub readonly typed: Text = "",
  // Whether the current box has been changed since the clerk came to it.
  is_typing: Bool = false,
  // The furthest sheet and box that the clerk has been to.
  furthest: (Size, Size),
  // Whether something was typed at the end of the sheet, where there's no box to hold it.
  pub readonly has_overrun: Bool = false,
  is_overrunning: Bool = false,
  pub is_confirming: Bool = false,
  pub is_finished: Bool = false,
  pub readonly is_unsaved: Bool = false,
}
  // Moving among the boxes and sheets loses nothing that was typed.
  claim every method except [set_box] { typed_in(@sheets) == typed_in(old @sheets) }

  // Nor does it make typed work count as saved.
  claim every method except [mark_saved] {
    if old @is_unsaved { @is_unsaved }
  }

pub spec fn typed_in(sheets: [Sheet]) -> [Sheet] {
  sheets.filter(sheet => any value in sheet { value != "" })
}

// Carries on after the last value that was typed.
pub fn Keying.new(
  take form: Form,
  side: Side,
  take sheets: List<Sheet>,
  take rules: Rules,
) -> Keying {
  claim result.side == side and typed_in(result.sheets) == typed_in(old sheets)

  if sheets.is_empty() { sheets.push(blank_sheet(form)) }
  last = sheets.size - 1
  box = if sheets[last].find_last_where(value => not value.is_empty()) is some(at) {
    at + 1
  } else {
    0
  }

  Keying { form, rules, side, sheets, sheet: last, box, furthest: (last, box) }
}

fn blank_sheet(form: Form) -> Sheet { List.filled(form.fields.size, "") }

pub fn Keying.is_at_end(self) -> Bool { @box == @form.fields.size }

// The pass so far. A sheet with nothing on it isn't part of it.
pub fn Keying.typed_sheets(self) -> List<Sheet> {
  claim result == typed_in(@sheets)

  @sheets.filter(sheet => not passes.is_blank(sheet))
}

pub fn Keying.set_box(edit self, typed: Str) {
  require not @is_at_end()

  claim @is_unsaved and @sheets.size == old @sheets.size
  claim every at, sheet in old @sheets {
    @sheets[at] == if at == @sheet { sheet.with_item_at(@box, passes.tidy(typed)) } else { sheet }
  }

  @typed = typed
  @sheets[@sheet][@box] = passes.tidy(typed)
  (@is_typing, @is_unsaved) = (true, true)
}

pub fn Keying.mark_saved(edit self) { @is_unsaved = false }

pub fn Keying.go_to(edit self, sheet: Size, box: Size) {
  require sheet < @sheets.size and box <= @form.fields.size

  (@sheet, @box) = (sheet, box)
  @typed = if @is_at_end() { "" } else { @sheets[sheet][box] }
  (@is_typing, @has_overrun, @is_overrunning) = (false, false, false)
  if (sheet, box) > @furthest { @furthest = (sheet, box) }
}

pub fn Keying.overrun(edit self) { (@has_overrun, @is_overrunning) = (true, true) }

// A clerk who is a box out reaches the end of the sheet with a value still to type. The Enter after
// that value doesn't turn the sheet, or the mistake would run on through the rest of the stack.
pub fn Keying.next_box(edit self) {
  if not @is_at_end() {
    @go_to(@sheet, @box + 1)
  } else if @is_overrunning {
    @is_overrunning = false
  } else {
    @next_sheet()
  }
}

pub fn Keying.previous_box(edit self) {
  if @box > 0 { @go_to(@sheet, @box - 1) }
}

pub fn Keying.next_sheet(edit self) {
  if @sheet == @sheets.size - 1 {
    if passes.is_blank(@sheets[@sheet]) { return @go_to(@sheet, 0) }
    @sheets.push(blank_sheet(@form))
  }

  @go_to(@sheet + 1, 0)
}

pub fn Keying.previous_sheet(edit self) {
  if @sheet > 0 { @go_to(@sheet - 1, 0) }
}

// Returns the rules that a box of the current sheet is marked with.
pub fn Keying.marks(self, box: Size) -> List<Rule> {
  if not @has_moved_past(box) { return [] }
  value = @sheets[@sheet][box]
  @rules.on(box).filter(rule => {
    is_shared = rule is :unique and @sheets.count(sheet => sheet[box] == value) > 1
    rule.is_broken_by(value, is_shared)
  })
}

fn Keying.has_moved_past(self, box: Size) -> Bool {
  if box == @box and @is_typing { return false }
  (@sheet, box) < @furthest or not @sheets[@sheet][box].is_empty()
}

// Returns how many boxes on each sheet would break a rule, if the pass were finished now.
pub fn Keying.broken_counts(self) -> List<Int> {
  var counts = List.filled(@sheets.size, 0)
  for box, listed in @rules.by_box {
    var times_typed = Map<Text, Int>()
    if listed.has(:unique) {
      for sheet in @sheets { times_typed.increment(sheet[box]) }
    }

    for at, sheet in @sheets {
      is_shared = times_typed.get(sheet[box]) is some(count) and count > 1
      is_broken = listed.any(rule => rule.is_broken_by(sheet[box], is_shared))
      if is_broken and not passes.is_blank(sheet) { counts[at] += 1 }
    }
  }

  counts
}
