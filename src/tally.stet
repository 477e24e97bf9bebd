// Which fields gave the clerks the most trouble. Only what the supervisor has confirmed counts, so
// a missed sheet or a shifted run isn't held against every field that it touched.
import ./pairing { Row }
import ./shifts { Shift }
import ./passes { Side }
import ./review { Place, Review }

pub data Trouble {
  box: Size,
  // Values that a pass had wrong.
  first_wrong: Int = 0,
  second_wrong: Int = 0,
  // Shifted runs that began at this box.
  shifts: Int = 0,
}

pub fn Trouble.total(self) -> Int { @first_wrong + @second_wrong + @shifts }

// Lists every field, the most troublesome first, and otherwise in the form's order.
pub fn of(review: Review) -> List<Trouble> {
  claim result.size == review.passes.box_count
  claim every box in 0..review.passes.box_count { result.count(trouble => trouble.box == box) == 1 }
  claim every trouble in result {
    trouble.box < review.passes.box_count
      and trouble.first_wrong == overruled(review, trouble.box, :first)
      and trouble.second_wrong == overruled(review, trouble.box, :second)
      and trouble.shifts == shifts_from(review, trouble.box)
  }

  claim every at in 1..result.size { comes_before(result[at - 1], result[at]) }

  var tally = List.filled_by(review.passes.box_count, box => Trouble { box })
  for place, value in review.settled {
    invariant every box, trouble in tally {
      trouble.first_wrong + overruled_in(_rest, review, box, :first)
          == overruled(review, box, :first)
        and trouble.second_wrong + overruled_in(_rest, review, box, :second)
          == overruled(review, box, :second)
    }

    if not review.has(place) or review.is_dropped(place.row) { continue }
    for side in Side.all {
      if review.reading(place, side) is some(typed) and typed != value {
        edit trouble = tally[place.box]
        if side is :first { trouble.first_wrong += 1 } else { trouble.second_wrong += 1 }
      }
    }
  }

  for row, accepted in review.shifts {
    invariant every box, trouble in tally {
      trouble.shifts + shifts_in(_rest, review, box) == shifts_from(review, box)
    }

    if not review.pairing.has(row) { continue }
    spec before = tally
    for at, shift in accepted {
      invariant every box, trouble in tally {
        trouble.shifts == before[box].shifts + begun_at(accepted[..at], box)
      }

      tally[shift.top()].shifts += 1
    }
  }

  tally.sorted_by(trouble => -trouble.total())
}

// How many of one pass's values in this box the supervisor has replaced with another.
pub spec fn overruled(review: Review, box: Int, side: Side) -> Int {
  overruled_in(SpecMap.of(review.settled), review, box, side)
}

spec fn overruled_in(settled: SpecMap<Place, Text>, review: Review, box: Int, side: Side) -> Int {
  settled.entry_list().count(entry => {
    entry.key.box == box and overrules(review, entry.key, entry.value, side)
  })
}

pub spec fn overrules(review: Review, place: Place, value: Str, side: Side) -> Bool {
  review.has(place)
    and review.fates.get(place.row) != :drop
    and review.reading(place, side) is some(typed)
    and typed != value
}

// How many accepted shifts begin at this box, on sheets that are still paired.
pub spec fn shifts_from(review: Review, box: Int) -> Int {
  shifts_in(SpecMap.of(review.shifts), review, box)
}

spec fn shifts_in(accepted: SpecMap<Row, List<Shift>>, review: Review, box: Int) -> Int {
  accepted.entry_list()
    .sum(entry => if review.pairing.has(entry.key) { begun_at(entry.value, box) } else { 0 })
}

spec fn begun_at(accepted: [Shift], box: Int) -> Int {
  accepted.count(shift => min(shift.from, shift.to) == box)
}

pub spec fn comes_before(a: Trouble, b: Trouble) -> Bool {
  lead = a.first_wrong + a.second_wrong + a.shifts - b.first_wrong - b.second_wrong - b.shifts
  lead > 0 or (lead == 0 and a.box < b.box)
}
