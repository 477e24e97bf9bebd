import random
import ./samples { sheet }

// Returns each shift's from, to and count.
fn found(first: Str, second: Str) -> List<(Size, Size, Size)> {
  find(sheet(first), sheet(second)).map(shift => (shift.from, shift.to, shift.count))
}

test "a shift has the same top and bottom whichever way it's taken" {
  shift = Shift { side: :second, from: 4, to: 2, count: 3 }
  (taken, direction) = each((shift, Direction.up), (shift.other_way(), Direction.down))
  expect (taken.top(), taken.bottom(), taken.distance(), taken.direction()) == (2, 6, 2, direction)
}

test "a run that's a box too low or too high is one shift" {
  expect found("a,b,c,d,e", "a,,b,c,d") == [(2, 1, 3)]
  expect found("a,b,c,d,e", "a,c,d,e,") == [(1, 2, 3)]
  expect found("a,b,c,,e", "a,,b,c,e") == [(2, 1, 2)]
  expect found("Y,N,Y,Y", "Y,Y,N,Y") == [(1, 0, 3)]  // The first Y was typed twice.
  expect found("a,b,c,d,e", ",,a,b,c") == [(2, 0, 3)]
}

test "a run is still one shift with a slip, a blank or a repeated value in it" {
  expect found("Ann,Leeds,42,x", ",Ann,Leds,42") == [(1, 0, 3)]
  expect found("a,,b,c,x", ",a,,b,c") == [(1, 0, 4)]
  expect found("a,b,Y,Y,x", ",a,b,Y,Y") == [(1, 0, 4)]
}

test "a skipped box is one shift among readings that are all alike" {
  expect found("36.5,36.8,36.6,36.9,36.7", "36.5,,36.8,36.6,36.9") == [(2, 1, 3)]
}

test "a shift leaves alone the values that agree beside it, even if they're alike" {
  expect found("a,b,101,102,103", ",a,b,102,103") == [(1, 0, 2)]
  expect found("101,102,a,b,c", "101,a,b,c,") == [(1, 2, 3)]
}

test "two skipped boxes are two shifts" {
  expect found("a,b,c,d,e,f,g", ",a,b,c,,d,e") == [(1, 0, 3), (5, 3, 2)]
}

test "one value is a shift only between blank boxes" {
  expect found("a,b,,c", "a,,b,c") == [(2, 1, 1)]
  expect found("a,b,c,d", "a,x,b,d") == []
}

test "slips and agreement aren't shifts" {
  expect found("Ann,Leeds,42", "Anne,Leds,24") == []
  expect found("Y,Y,Y,Y", "Y,N,Y,Y") == []
  expect found("a,a,,", "a,a,,") == []
}

// Any two of these could be taken for a slip of each other, or none could.
type Values = alike | unlike

test "a run that's out of step is found exactly, however alike the sheet's values are" (
  seed: u16,
  values: Values,
) {
  var rng = random.new(seed)
  var paper: List<Text> =
    List.filled_by(10, at => if values is :alike { "36.{at}" } else { "{at}" })
  rng.shuffle(edit paper)

  distance = rng.below(3) + 1
  count = rng.below(paper.size - distance - 1) + 2
  top = rng.below(paper.size - distance - count + 1)
  (from, to) = if rng.below(2) == 0 { (top + distance, top) } else { (top, top + distance) }
  var typed = copy paper
  for at in 0..count { typed[to + at] = "" }
  for at in 0..count { typed[from + at] = paper[to + at] }

  expect find(paper, typed) == [Shift { side: :second, from, to, count }]
  expect find(typed, paper) == [Shift { side: :second, from: to, to: from, count }]
}

type Mark = blank | a | b | c

test "the shifts of a sheet can all be accepted, each either way" (boxes: List<(Mark, Mark)>) {
  shifts = find(boxes.map(box => box.0.text()), boxes.map(box => box.1.text()))
  for at, shift in shifts {
    expect shift.fits(boxes.size)
    for other in shifts[..at] {
      expect not shift.clashes_with(other)
      expect not shift.other_way().clashes_with(other.other_way())
    }
  }
}

fn Mark.text(self) -> Text {
  if self is :blank { "" } else { @name }
}
