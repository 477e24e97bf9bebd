// Whether a sheet that only one pass has looks typed twice, or missed by the other clerk. Only the
// sheets of its own pass count, and not those that have been dropped.
import ./pairing { Row }
import ./passes { Side }
import ./review { Review }
import ./slips

// A sheet with no more values than this can match another in all but one by chance.
const few_values = 3

pub type Diagnosis = copy_of(Size) | near_copy_of(NearMatch) | missed

// A sheet that differs from the lone one in just this box, which holds `there` in place of `here`.
// The lone sheet may be a repeat of it with a slip, or someone else's with the same answers.
pub data NearMatch { sheet: Size, box: Size, there: Text, here: Text }

pub fn diagnose(review: Review, row: Row) -> Diagnosis {
  spec side = row.holder()
  spec sheets = review.passes.sheets(side)

  // Nothing is called a copy but a sheet that equals another in every box, and the earliest that
  // hasn't been dropped is named.
  claim if row.sheet(side) is some(lone) {
    end = if result is :copy_of(at) { at } else { sheets.size }
    (if result is :copy_of(at) {
      at != lone and sheets[at] == sheets[lone] and not is_left_out(review, side, at)
    })
      and every at in 0..end {
        at == lone or sheets[at] != sheets[lone] or is_left_out(review, side, at)
      }
  }

  claim if result is :near_copy_of(near) {
    row.sheet(side) is some(lone)
      and not is_left_out(review, side, near.sheet)
      and near.there == sheets[near.sheet][near.box]
      and near.here == sheets[lone][near.box]
      and every box, value in sheets[lone] {
        (sheets[near.sheet][box] != value) == (box == near.box)
      }
  }

  lone = row.sheet(row.holder()) else return :missed
  if earliest_equal(review, row.holder(), lone) is some(at) { return :copy_of(at) }
  if earliest_near_match(review, row.holder(), lone) is some(near) { return :near_copy_of(near) }
  :missed
}

// Whether a sheet is one that the supervisor has dropped.
pub spec fn is_left_out(review: Review, side: Side, sheet: Size) -> Bool {
  row = Row.lone(side, sheet)
  review.pairing.has(row) and review.fates.get(row) == :drop
}

fn earliest_equal(review: Review, side: Side, lone: Size) -> Size? {
  sheets = review.passes.sheets(side)
  for at, other in sheets {
    if at != lone
        and other == sheets[lone]
        and not review.is_dropped(review.pairing.row_of(side, at)) {
      return at
    }
  }

  none
}

fn earliest_near_match(review: Review, side: Side, lone: Size) -> NearMatch? {
  sheets = review.passes.sheets(side)
  values = sheets[lone]
  if values.count(value => not value.is_empty()) <= few_values { return none }
  for sheet, other in sheets {
    (box, matching_below) = slips.common_ends(other, values)
    if box + matching_below == values.size - 1
        and not review.is_dropped(review.pairing.row_of(side, sheet)) {
      return NearMatch { sheet, box, there: other[box], here: values[box] }
    }
  }

  none
}
