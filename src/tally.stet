// Which fields gave the clerks the most trouble. Only what the supervisor has confirmed counts, so
// a missed sheet or a shifted run isn't held against every field that it touched.
import ./passes { Side }
import ./review { Review }

pub data Trouble {
  box: Size,
  // Values that a pass had wrong.
  first_wrong: Int = 0,
  second_wrong: Int = 0,
  // Shifted runs that began at this box.
  shifts: Int = 0,
}

pub fn Trouble.total(self) -> Int { @first_wrong + @second_wrong + @shifts }

// Lists every field, the most troublesome first, and otherwise in the form's order.
pub fn of(review: Review) -> List<Trouble> {
  var tally = List.filled_by(review.passes.box_count, box => Trouble { box })
  for place, value in review.settled {
    if not review.has(place) or review.is_dropped(place.row) { continue }
    for side in Side.all {
      if review.reading(place, side) is some(typed) and typed != value {
        edit trouble = tally[place.box]
        if side is :first { trouble.first_wrong += 1 } else { trouble.second_wrong += 1 }
      }
    }
  }

  for row, accepted in review.shifts {
    if not review.pairing.has(row) { continue }
    for shift in accepted { tally[min(shift.from, shift.to)].shifts += 1 }
  }

  tally.sorted_by(trouble => -trouble.total())
}
