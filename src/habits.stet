// What each box usually holds, for guessing which of two clerks has a run of values in the right
// boxes.
import unicode
import ./pairing { Pair }
import ./passes { Passes, Side }
import ./shifts { Shift }

// How often each box has held each value, and each shape of value.
pub type Habits { values: Map<(Size, Text), Int>, shapes: Map<(Size, Text), Int> }

pub fn Habits.new(passes: Passes) -> Habits {
  var habits = Habits { values: Map(), shapes: Map() }
  for side in Side.all {
    for sheet in passes.sheets(side) {
      for box, value in sheet {
        habits.values.increment((box, value))
        habits.shapes.increment((box, shape(value)))
      }
    }
  }

  habits
}

// Writes each run of letters as a, and each run of digits as 9.
fn shape(value: Str) -> Text {
  var found = "", last: Char? = none
  for char in value.chars {
    kind = if char.is_digit() { '9' } else if unicode.is_letter(char) { 'a' } else { char }
    if last != kind { found.push_char(kind) }
    last = kind
  }

  found
}

// Returns the shift or its other way, whichever moves the values that look more out of place.
pub fn Habits.likelier(self, passes: Passes, pair: Pair, shift: Shift) -> Shift {
  other = shift.other_way()
  if @fit(passes, pair, other) < @fit(passes, pair, shift) { other } else { shift }
}

// How usual the values that this shift would move are, in the boxes where they were typed.
fn Habits.fit(self, passes: Passes, pair: Pair, shift: Shift) -> Int {
  sheet = passes.sheets(shift.side)[pair.sheet(shift.side)]
  var total = 0
  for box in shift.from..shift.from + shift.count {
    total += @values[(box, sheet[box])] + @shapes[(box, shape(sheet[box]))]
  }

  total
}

expect shape("Zoë Ng, 2027-01-06") == "a a, 9-9-9"
