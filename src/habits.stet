// What each box usually holds, for guessing which of two clerks has a run of values in the right
// boxes. A clerk who gets out of step usually leaves a *telling blank*, which is one among the
// run's boxes, in a box that's usually filled.
import unicode
import ./pairing { Pair }
import ./passes { Passes, Side }
import ./shifts { Shift }

pub type Habits {
  // How often each box has held each value, and each shape of value.
  values: Map<(Size, Text), Int>,
  shapes: Map<(Size, Text), Int>,
  // Whether each box is blank on more than half of all the sheets, so that a blank there says
  // nothing.
  is_mostly_blank: List<Bool>,
}

pub fn Habits.new(passes: Passes) -> Habits {
  claim result.knows_the_blanks(passes)

  is_mostly_blank = List.filled_by(passes.box_count, box => {
    blanks = passes.first.count(sheet => sheet[box].is_empty())
      + passes.second.count(sheet => sheet[box].is_empty())
    2 * blanks > passes.first.size + passes.second.size
  })

  var habits = Habits { values: Map(), shapes: Map(), is_mostly_blank }
  for side in Side.all {
    for sheet in passes.sheets(side) {
      for box, value in sheet {
        habits.values.increment((box, value))
        habits.shapes.increment((box, shape(value)))
      }
    }
  }

  habits
}

// Writes each run of letters as a, and each run of digits as 9.
fn shape(value: Str) -> Text {
  var found = "", last: Char? = none
  for char in value.chars {
    kind = if char.is_digit() { '9' } else if unicode.is_letter(char) { 'a' } else { char }
    if last != kind { found.push_char(kind) }
    last = kind
  }

  found
}

// Returns the shift or its other way, whichever moves the sheet with more telling blanks. In a tie,
// it's the one that moves the values that look more out of place.
pub fn Habits.likelier(self, passes: Passes, pair: Pair, shift: Shift) -> Shift {
  require pair.first < passes.first.size and pair.second < passes.second.size
  require shift.fits(passes.box_count)

  claim result == shift or result == shift.other_way()
  claim if @knows_the_blanks(passes) { follows_the_blanks(passes, pair, result) }

  other = shift.other_way()
  lead = @count_telling_blanks(passes, pair, shift) - @count_telling_blanks(passes, pair, other)
  if lead != 0 {
    return if lead > 0 { shift } else { other }
  }

  if @fit(passes, pair, other) < @fit(passes, pair, shift) { other } else { shift }
}

// Counts those on the sheet that this shift would move, as it was typed.
fn Habits.count_telling_blanks(self, passes: Passes, pair: Pair, shift: Shift) -> Size {
  require pair.first < passes.first.size and pair.second < passes.second.size
  require shift.fits(passes.box_count)

  claim if @knows_the_blanks(passes) {
    result == telling_blank_count(passes, pair, shift, shift.side)
  }

  sheet = passes.sheets(shift.side)[pair.sheet(shift.side)]
  var count = 0
  for box in shift.top()..shift.bottom() + 1 {
    if sheet[box].is_empty() and not @is_mostly_blank[box] { count += 1 }
  }

  count
}

// How usual the values that this shift would move are, in the boxes where they were typed.
fn Habits.fit(self, passes: Passes, pair: Pair, shift: Shift) -> Int {
  sheet = passes.sheets(shift.side)[pair.sheet(shift.side)]
  var total = 0
  for box in shift.from..shift.from + shift.count {
    total += @values[(box, sheet[box])] + @shapes[(box, shape(sheet[box]))]
  }

  total
}

// The sheet that this shift moves has at least as many telling blanks as its partner.
pub spec fn follows_the_blanks(passes: Passes, pair: Pair, shift: Shift) -> Bool {
  pair.first < passes.first.size
    and pair.second < passes.second.size
    and shift.fits(passes.box_count)
    and telling_blank_count(passes, pair, shift, shift.side)
      >= telling_blank_count(passes, pair, shift, shift.side.other())
}

// Where just one sheet has a telling blank, that sheet is the one suggested for moving, whichever
// pass it's in.
pub proof fn a_telling_blank_decides(passes: Passes, pair: Pair, suggested: Shift, side: Side) {
  require follows_the_blanks(passes, pair, suggested)
  require has_telling_blank(passes, pair, suggested, side)
    and not has_telling_blank(passes, pair, suggested, side.other())

  claim suggested.side == side

  telling_blanks_are_counted(passes, pair, suggested, side)
}

proof fn telling_blanks_are_counted(passes: Passes, pair: Pair, shift: Shift, side: Side) {
  require pair.first < passes.first.size and pair.second < passes.second.size
  require shift.fits(passes.box_count)

  claim has_telling_blank(passes, pair, shift, side)
    == (telling_blank_count(passes, pair, shift, side) > 0)

  (top, end) = run_span(shift)
  prove every box in top..end {
    if is_telling_blank(passes, pair, side, box) {
      telling_blank_count(passes, pair, shift, side) > 0
    }
  } by {
    prove range_list(top, end)[box - top] == box
  }
}

spec fn telling_blank_count(passes: Passes, pair: Pair, shift: Shift, side: Side) -> Int {
  (top, end) = run_span(shift)
  range_list(top, end).count(box => is_telling_blank(passes, pair, side, box))
}

spec fn has_telling_blank(passes: Passes, pair: Pair, shift: Shift, side: Side) -> Bool {
  (top, end) = run_span(shift)
  any box in top..end { is_telling_blank(passes, pair, side, box) }
}

// The run's top box, and the one just below its bottom.
spec fn run_span(shift: Shift) -> (Int, Int) {
  (min(shift.from, shift.to), max(shift.from, shift.to) + shift.count)
}

spec fn is_telling_blank(passes: Passes, pair: Pair, side: Side, box: Int) -> Bool {
  passes.sheets(side)[pair.sheet(side)][box].is_empty() and is_usually_filled(passes, box)
}

pub spec fn Habits.knows_the_blanks(self, passes: Passes) -> Bool {
  @is_mostly_blank.size == passes.box_count
    and every box in 0..passes.box_count { @is_mostly_blank[box] != is_usually_filled(passes, box) }
}

spec fn is_usually_filled(passes: Passes, box: Size) -> Bool {
  sheets = passes.first + passes.second
  2 * sheets.count(sheet => sheet[box].is_empty()) <= sheets.size
}

expect shape("Zoë Ng, 2027-01-06") == "a a, 9-9-9"
