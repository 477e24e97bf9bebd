// What each box usually holds, for guessing which of two clerks has a run of values in the right
// boxes.
import unicode
import ./pairing { Pair }
import ./passes { Passes, Side }
import ./shifts { Shift }

// How often each box has held each value, and each shape of value.
pub type Habits { values: Map<(Size, Text), Int>, shapes: Map<(Size, Text), Int> }

pub fn Habits.new(passes: Passes) -> Habits {
  var habits = Habits { values: Map(), shapes: Map() }
  for side in Side.all {
    for sheet in passes.sheets(side) {
      for box, value in sheet {
        habits.values.increment((box, value))
        habits.shapes.increment((box, shape(value)))
      }
    }
  }

  habits
}

// Writes each run of letters as a, and each run of digits as 9.
fn shape(value: Str) -> Text {
  var found = "", last: Char? = none
  for char in value.chars {
    kind = if char.is_digit() { '9' } else if unicode.is_letter(char) { 'a' } else { char }
    if last != kind { found.push_char(kind) }
    last = kind
  }

  found
}

// Returns the shift or its other way, whichever moves the values that look more out of place.
pub fn Habits.likelier(self, passes: Passes, pair: Pair, shift: Shift) -> Shift {
  other = shift.other_way()
  if @fit(passes, pair, other) < @fit(passes, pair, shift) { other } else { shift }
}

// Where just one sheet has a blank among a run's boxes, in a box that's usually filled, that sheet
// is the one suggested for moving, whichever pass it's in.
pub proof fn a_gap_decides(passes: Passes, pair: Pair, shift: Shift, side: Side) {
  require pair.first < passes.first.size and pair.second < passes.second.size
  require shift.fits(passes.box_count)
  require has_gap(passes, pair, shift, side) and not has_gap(passes, pair, shift, side.other())

  claim Habits.new(passes).likelier(passes, pair, shift)
    == if shift.side == side { shift } else { shift.other_way() }
}

spec fn has_gap(passes: Passes, pair: Pair, shift: Shift, side: Side) -> Bool {
  any box in min(shift.from, shift.to)..max(shift.from, shift.to) + shift.count {
    passes.sheets(side)[pair.sheet(side)][box].is_empty() and is_usually_filled(passes, box)
  }
}

spec fn is_usually_filled(passes: Passes, box: Size) -> Bool {
  sheets = passes.first + passes.second
  2 * sheets.count(sheet => sheet[box].is_empty()) <= sheets.size
}

// How usual the values that this shift would move are, in the boxes where they were typed.
fn Habits.fit(self, passes: Passes, pair: Pair, shift: Shift) -> Int {
  sheet = passes.sheets(shift.side)[pair.sheet(shift.side)]
  var total = 0
  for box in shift.from..shift.from + shift.count {
    total += @values[(box, sheet[box])] + @shapes[(box, shape(sheet[box]))]
  }

  total
}

expect shape("Zoë Ng, 2027-01-06") == "a a, 9-9-9"
