// Finds runs of values that one clerk entered too high or too low on a sheet.
import ./passes { Side }
import ./slips { Spelling }

// How many boxes out a run is looked for.
pub const farthest = 3

// The nearest come first, so that they win a tie.
const offsets: List<Int> = List.filled_by(farthest, at => at + 1).flat_map(boxes => [boxes, -boxes])

// On one pass's sheet, the `count` values that begin in box `from` belong in the boxes from `to`.
pub data Shift { side: Side, from: Size, to: Size, count: Size }

// The way that a shift moves its values on the sheet.
pub type Direction = up | down

pub fn Shift.direction(self) -> Direction {
  if @to < @from { :up } else { :down }
}

// How many boxes the values move by.
pub fn Shift.distance(self) -> Size { (@from - @to).abs() }

// The highest and the lowest box that the run occupies, before or after it's moved. Claims spell
// these and the direction out from `from` and `to`, so that they check them too.
pub fn Shift.top(self) -> Size { min(@from, @to) }
pub fn Shift.bottom(self) -> Int { max(@from, @to) + @count - 1 }

pub fn Shift.fits(self, box_count: Size) -> Bool {
  @count > 0 and @from != @to and max(@from, @to) + @count <= box_count
}

pub fn Shift.takes(self, box: Size) -> Bool { @from <= box < @from + @count }
pub fn Shift.fills(self, box: Size) -> Bool { @to <= box < @to + @count }

// Two sheets that are out of step can be lined up by moving either one. Only the paper can say
// which.
pub fn Shift.other_way(self) -> Shift {
  Shift { side: @side.other(), from: @to, to: @from, count: @count }
}

// Returns whether the two would move the same value, or fill the same box.
pub fn Shift.clashes_with(self, other: Shift) -> Bool {
  @side == other.side
    and (@takes(other.from) or other.takes(@from) or @fills(other.to) or other.fills(@to))
}

// Every run stays on the sheet, and no two move the same value or fill the same box.
pub spec fn can_stand_together(accepted: [Shift], box_count: Int) -> Bool {
  every at, shift in accepted {
    shift.count > 0
      and shift.from != shift.to
      and shift.from + shift.count <= box_count
      and shift.to + shift.count <= box_count
      and every earlier in 0..at { are_apart(accepted[earlier], shift) }
  }
}

pub spec fn are_apart(a: Shift, b: Shift) -> Bool {
  a.side != b.side
    or ((a.from + a.count <= b.from or b.from + b.count <= a.from)
      and (a.to + a.count <= b.to or b.to + b.count <= a.to))
}

// Whether what a pass typed in one box stands in the other. A value in a run goes as far as the run
// does, and any other stays where it is, unless a run lands on it.
pub spec fn carries(accepted: [Shift], side: Side, typed_in: Int, box: Int) -> Bool {
  (any shift in accepted {
    shift.side == side
      and shift.from <= typed_in < shift.from + shift.count
      and box - typed_in == shift.to - shift.from
  })
    or (typed_in == box and every shift in accepted {
      shift.side != side
        or not (shift.from <= box < shift.from + shift.count
          or shift.to <= box < shift.to + shift.count)
    })
}

// Returns the box in which a pass typed what now stands in `box`, or none if a shift left it empty.
pub fn source(accepted: [Shift], side: Side, box: Size) -> Size? {
  claim if result is some(typed_in) { carries(accepted, side, typed_in, box) }

  if accepted.first_where(shift => shift.side == side and shift.fills(box)) is some(shift) {
    return box - shift.to + shift.from
  }

  if accepted.any(shift => shift.side == side and shift.takes(box)) { none } else { box }
}

// The first pass's boxes `start..end` go with the second's that are `offset` lower. `gain` is how
// many more values that lines up than leaving them where they are.
data Run { start: Int, end: Int, offset: Int, gain: Int }

// A box is none once a run has used it, so that no two runs share one.
type Search { first: List<Spelling?>, second: List<Spelling?> }

// Returns shifts that would line the second sheet up with the first, from the top down.
pub fn find(first: [Text], second: [Text]) -> List<Shift> {
  require first.size == second.size

  var search = Search {
    first: first.map(value => some(slips.spelling(value))),
    second: second.map(value => some(slips.spelling(value))),
  }

  var shifts = List<Shift>()
  while search.best_run() is some(best) {
    run = search.widened(best)
    for box in run.start..run.end {
      search.first[box] = none
      search.second[box + run.offset] = none
    }

    shifts.push(Shift {
      side: :second,
      from: run.start + run.offset,
      to: run.start,
      count: run.end - run.start,
    })
  }

  shifts.sorted_by(shift => shift.to)
}

fn Search.is_free(self, box: Int, offset: Int) -> Bool {
  @first.get(box) is some(some(_)) and @second.get(box + offset) is some(some(_))
}

// Two blank boxes are no evidence of anything. Nor is a mere likeness if either value has its equal
// nearby, since on a form of readings or dates, each value is like its neighbors.
fn Search.lines_up(self, box: Int, offset: Int) -> Bool {
  @first.get(box) is some(some(a))
    and @second.get(box + offset) is some(some(b))
    and not a.is_empty()
    and (a == b
      or (slips.are_alike(a, b)
        and not is_near(a, box, @second)
        and not is_near(b, box + offset, @first)))
}

// Whether the sheet has this value within a shift's reach of the box.
fn is_near(value: Spelling, box: Int, sheet: [Spelling?]) -> Bool {
  sheet[max(box - farthest, 0)..min(box + farthest + 1, sheet.size)].any(other => other == value)
}

fn Search.best_run(self) -> Run? {
  var best: Run? = none
  for offset in offsets {
    var start = 0, gain = 0
    for box in 0..@first.size {
      if gain <= 0 { (start, gain) = (box, 0) }
      if not @is_free(box, offset) {
        gain = 0
        continue
      }

      gain += Int(@lines_up(box, offset)) - Int(@lines_up(box, 0))
      run = Run { start, end: box + 1, offset, gain }
      if gain > (best?.gain else 0) and @is_convincing(run) { best = run }
    }
  }

  best
}

// One value could line up by chance, unless each clerk left blank the box that the other used.
fn Search.is_convincing(self, run: Run) -> Bool {
  run.gain > 1
    or (run.end == run.start + 1
      and @first[run.start + run.offset] is some([])
      and @second[run.start] is some([]))
}

// Takes in repeated values at the ends, which line up either way and so added nothing to the gain.
fn Search.widened(self, take run: Run) -> Run {
  while @lines_up(run.start - 1, run.offset) { run.start -= 1 }
  while @lines_up(run.end, run.offset) { run.end += 1 }
  run
}
