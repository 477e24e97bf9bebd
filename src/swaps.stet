// Finds swaps that no unique value gives away. The passes then disagree at two places, and each
// place has the sheet that the other lacks.
import ./likeness { Likeness }
import ./lineup { Lineup }
import ./pairing { Pair, Pairing }

// On a short form, two slips can mirror each other by chance, and the more slips there are, the
// likelier that is. So sheets that differ in one box, or in two, count as swapped only if the
// passes have at most this many places that disagree at all, or by two.
const most_places = 3
const most_double_slips = 8

// How many places on each side are tried, of those that have the right sheet.
const places_each_side = 40

// Each of the two places is the sheets that stand there now.
pub data Swap { places: [Pair; 2], gain: Int }

// Returns the best first. Several may share a sheet.
pub fn find(likeness: Likeness, pairing: Pairing) -> List<Swap> {
  places = disagreements(likeness, pairing)
  double_slips = places.count(place => likeness.differences(place) == 2)
  least_gain = if double_slips <= most_double_slips { 4 } else { 6 }
  by_second = places.group_by(place => likeness.second_kinds[place.second])

  var found = List<Swap>()
  for here in places {
    others = by_second.get(likeness.first_kinds[here.first]) else continue
    middle = others.partition_point(other => other.first < here.first)
    for there in others[
      max(middle - places_each_side, 0)..min(middle + places_each_side, others.size)
    ] {
      gain = likeness.gain_by_exchange(here, there)
      is_mirrored = here.exchanged(there).all(pair => likeness.are_equal(pair))
      if gain >= least_gain or (is_mirrored and places.size <= most_places) {
        found.push(Swap { places: [here, there], gain })
      }
    }
  }

  found.sorted_by(swap => -swap.gain)
}

// For each pair that may be half of a swap, returns the other half if it has one slip at most.
pub fn other_halves(likeness: Likeness, pairing: Pairing) -> List<Pair> {
  lineup = Lineup.new(pairing)
  var halves = List<Pair>()
  for pair in pairing.pairs() {
    for here in lineup.places(:first, pair.first) {
      for there in lineup.places(:second, pair.second) {
        halves.push(Pair { first: there.first, second: here.second })
      }
    }
  }

  halves.filter(half => pairing.can_join(half) and likeness.differ_in_one_box_at_most(half))
}

// Whether these sheets are still each other's partners, or have none.
pub fn is_open(pairing: Pairing, place: Pair) -> Bool {
  pairing.has(place.row()) or pairing.can_join(place)
}

fn disagreements(likeness: Likeness, pairing: Pairing) -> List<Pair> {
  lineup = Lineup.new(pairing)
  var found = List<Pair>()
  for first in 0..pairing.of_first.size {
    for place in lineup.places(:first, first) {
      if is_open(pairing, place) and not likeness.are_equal(place) { found.push(place) }
    }
  }

  found
}
