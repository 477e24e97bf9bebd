// How alike two sheets are, allowing for slips and for a run of values in the wrong boxes.
import ./pairing { Pair }
import ./passes { Passes, Sheet }
import ./shifts
import ./slips { Spelling }

// Values that differ only in case have the same id.
pub type ValueId = Size

// Sheets that have the same ids in every box are of the same kind.
pub type Kind = Size

// This many sheets may have equals in a pass of any size, without its counting as repetitive.
const a_few_equals = 40

pub type Likeness {
  pub readonly first: List<List<ValueId>>,
  pub readonly second: List<List<ValueId>>,
  pub readonly first_kinds: List<Kind>,
  pub readonly second_kinds: List<Kind>,
  // Whether many of the papers have equals, as on a short form with no name or number.
  pub readonly is_repetitive: Bool,
  spellings: List<Spelling>,
  // A rare value says more about which sheet it's on than a common one, and a blank says nothing.
  weights: List<Int>,
}

pub fn Likeness.new(passes: Passes) -> Likeness {
  var ids = Map<Spelling, ValueId>()
  first = numbered(passes.first, edit ids)
  second = numbered(passes.second, edit ids)
  spellings = ids.keys()

  var kinds = Map<List<ValueId>, Kind>()
  first_kinds = first.map(sheet => kinds.get_or_insert(sheet, kinds.size))
  second_kinds = second.map(sheet => kinds.get_or_insert(sheet, kinds.size))

  var sheet_counts = List.filled(spellings.size, 0)
  for sheet in first + second {
    for id in Set.of(sheet) { sheet_counts[id] += 1 }
  }

  weights = List.filled_by(spellings.size, id => {
    if spellings[id].is_empty() {
      0
    } else {
      binary_digits((first.size + second.size) / sheet_counts[id])
    }
  })

  is_repetitive = has_many_equals(first_kinds) and has_many_equals(second_kinds)
  Likeness { first, second, first_kinds, second_kinds, is_repetitive, spellings, weights }
}

// Whether over a third of the sheets have an equal in their own pass, and that's more than a few.
fn has_many_equals(kinds: [Kind]) -> Bool {
  var counts = Map<Kind, Int>()
  for kind in kinds { counts.increment(kind) }
  kinds.count(kind => counts[kind] > 1) > max(kinds.size / 3, a_few_equals)
}

fn numbered(sheets: [Sheet], edit ids: Map<Spelling, ValueId>) -> List<List<ValueId>> {
  sheets.map(sheet => sheet.map(value => ids.get_or_insert(slips.spelling(value), ids.size)))
}

fn binary_digits(number: Int) -> Int { number.to_radix(2, 0).size }

// Returns how much of what's written on the two sheets lines up, from 0 to 100.
pub fn Likeness.percent(self, pair: Pair) -> Int {
  (a, b) = (@first[pair.first][..], @second[pair.second][..])
  if a == b { return 100 }

  total = a.sum(id => @weights[id]) + b.sum(id => @weights[id])
  in_place = List.filled_by(a.size, box => @credit(a[box], b[box]))
  var best_gain = 0
  for drop in 1..=shifts.farthest {
    best_gain =
      max(best_gain, max(@run_gain(a, b, drop, in_place), @run_gain(b, a, drop, in_place)))
  }

  100 * (in_place.sum() + best_gain) / total
}

// Returns the most credit to be gained from one run of values that's `drop` boxes lower on one
// sheet.
fn Likeness.run_gain(self, high: [ValueId], low: [ValueId], drop: Int, in_place: [Int]) -> Int {
  var gain = 0, best = 0
  for box in 0..high.size - drop {
    shifted = @credit(high[box], low[box + drop])
    is_in_run = shifted > 0 or high[box] == low[box + drop]
    gain = if is_in_run { max(gain + shifted - in_place[box], 0) } else { 0 }

    // The run also uses the boxes just below its end, which can't earn their credit in place too.
    if gain > best {
      best = max(best, gain - in_place[box + 1..box + 1 + drop].sum())
    }
  }

  best
}

fn Likeness.credit(self, a: ValueId, b: ValueId) -> Int {
  if a == b { return 2 * @weights[a] }
  if @are_alike(a, b) { (@weights[a] + @weights[b]) * 2 / 3 } else { 0 }
}

pub fn Likeness.are_alike(self, a: ValueId, b: ValueId) -> Bool {
  slips.are_alike(@spellings[a], @spellings[b])
}

// Whether they differ only in their last two characters, as nearby serial numbers do.
pub fn Likeness.are_in_a_series(self, a: ValueId, b: ValueId) -> Bool {
  size = @spellings[a].size
  @spellings[b].size == size and @spellings[a].common_prefix(@spellings[b]).size >= size - 2
}

pub fn Likeness.is_blank(self, id: ValueId) -> Bool { @spellings[id].is_empty() }

pub fn Likeness.are_equal(self, pair: Pair) -> Bool {
  @first_kinds[pair.first] == @second_kinds[pair.second]
}

pub fn Likeness.differ_in_one_box_at_most(self, pair: Pair) -> Bool {
  var differences = 0
  for box, id in @first[pair.first] { differences += Int(id != @second[pair.second][box]) }
  differences <= 1
}

// Counts the boxes in which two sheets differ. A shifted run counts as one, plus the boxes that
// it's out by, wherever that makes the count less.
pub fn Likeness.differences(self, pair: Pair) -> Int {
  (a, b) = (@first[pair.first][..], @second[pair.second][..])

  // `above[box]` is the count for the boxes above this one. Each run has the count for the boxes
  // down to this one, if that's in a run which is so many boxes lower on that sheet.
  var above = List.filled_by(a.size + 1, box => box)
  var runs = List.filled(2 * shifts.farthest, Int(a.size))
  for box in 0..a.size {
    above[box + 1] = min(above[box + 1], above[box] + Int(a[box] != b[box]))
    for at, edit run in runs {
      drop = at / 2 + 1
      if box + drop >= a.size { break }
      is_equal = if at % 2 == 0 { a[box] == b[box + drop] } else { a[box + drop] == b[box] }
      run = min(run, above[box] + 1 + drop) + Int(not is_equal)
      above[box + drop + 1] = min(above[box + drop + 1], run)
    }
  }

  above[a.size]
}
