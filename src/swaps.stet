// Judges whether two sheets changed places. The passes then disagree at two places, and each place
// has the sheet that the other lacks. A place is the pair of sheets that stand level in the stacks.
//
// The evidence for a swap is its gain: how many fewer differences the two places would have if they
// exchanged partners. Two slips can mirror each other and show a gain too, so more is asked of a
// swap where that's likely.
import ./gaps { Gap }
import ./likeness { Likeness }
import ./lineup { Lineup }
import ./pairing { Pair, Pairing }
import ./realignments

// The gain of swapping back two sheets that differ in so many boxes, and have no slips. Each of
// those boxes is a difference at both places.
const one_box_gain = 2
const two_box_gain = 2 * one_box_gain
const three_box_gain = 3 * one_box_gain

// The more slips there are, the likelier it is that two mirror each other. So sheets that differ in
// one box count as swapped only if at most `most_places` disagree at all, and those that differ in
// two only if at most `most_double_slips` disagree by two.
const most_places = 3
const most_double_slips = 8

// How many places on each side are tried, of those that have the right sheet.
const places_each_side = 40

fn gain(likeness: Likeness, a: Pair, b: Pair) -> Int {
  exchanged = a.exchanged(b).sum(pair => likeness.differences(pair))
  likeness.differences(a) + likeness.differences(b) - exchanged
}

// If a gap's sheets are equal in all but two places, at worst those two were swapped. This pairs
// the rest where they stand, even if a swapped sheet has an equal among them.
pub fn pin_the_others(edit pairing: Pairing, likeness: Likeness) {
  for Gap { firsts, seconds } in gaps.of(pairing) {
    if firsts.size != seconds.size { continue }
    places = List.filled_by(firsts.size, at => Pair { first: firsts[at], second: seconds[at] })
    equal = places.filter(pair => likeness.are_equal(pair))
    if places.size - equal.size <= 2 { pairing.join_instead(equal) }
  }
}

// Whether two sheets that share something unique only look swapped, because each clerk made the
// same slip on a different sheet. They then agree as well with the sheets in their own places. On a
// repetitive form, a gain of one box may be chance too, so that's left for `exchange` to judge.
pub fn is_coincidence(pair: Pair, pairing: Pairing, lineup: Lineup, likeness: Likeness) -> Bool {
  (ours, theirs) = (lineup.places(:first, pair.first), lineup.places(:second, pair.second))
  if ours.has(pair) or theirs.has(pair) { return false }
  by_chance = if likeness.is_repetitive { one_box_gain } else { 0 }
  ours.any(a => theirs.any(b => {
    pairing.can_join(a) and pairing.can_join(b) and gain(likeness, a, b) <= by_chance
  }))
}

// For each pair that may be half of a swap, returns the other half if it has one slip at most.
pub fn other_halves(pairing: Pairing, likeness: Likeness) -> List<Pair> {
  lineup = Lineup.new(pairing)
  var halves = List<Pair>()
  for pair in pairing.pairs() {
    for here in lineup.places(:first, pair.first) {
      for there in lineup.places(:second, pair.second) {
        halves.push(Pair { first: there.first, second: here.second })
      }
    }
  }

  halves.filter(half => pairing.can_join(half) and likeness.differ_in_one_box_at_most(half))
}

// Makes the swaps that no unique value gave away, the best first, if both new pairs are plausible.
pub fn exchange(edit pairing: Pairing, likeness: Likeness, is_plausible: fn(Pair) -> Bool) {
  for swap in find(pairing, likeness) {
    exchanged = swap.places[0].exchanged(swap.places[1])
    if swap.places.all(place => is_open(pairing, place))
        and exchanged.all(pair => is_plausible(pair)) {
      pairing.join_instead(exchanged)
    }
  }
}

data Swap { places: [Pair; 2], gain: Int }

// Returns the best first. Several may share a sheet.
fn find(pairing: Pairing, likeness: Likeness) -> List<Swap> {
  places = disagreements(pairing, likeness)
  double_slips = places.count(place => likeness.differences(place) == 2)
  least_gain = if double_slips <= most_double_slips { two_box_gain } else { three_box_gain }
  by_second = places.group_by(place => likeness.second_kinds[place.second])

  var found = List<Swap>()
  for here in places {
    others = by_second.get(likeness.first_kinds[here.first]) else continue
    middle = others.partition_point(other => other.first < here.first)
    nearest = others[max(middle - places_each_side, 0)..min(middle + places_each_side, others.size)]
    for there in nearest {
      swap = Swap { places: [here, there], gain: gain(likeness, here, there) }
      is_mirrored = here.exchanged(there).all(pair => likeness.are_equal(pair))
      if swap.gain >= least_gain or (is_mirrored and places.size <= most_places) {
        found.push(swap)
      }
    }
  }

  found.sorted_by(swap => -swap.gain)
}

fn disagreements(pairing: Pairing, likeness: Likeness) -> List<Pair> {
  lineup = Lineup.new(pairing)
  var found = List<Pair>()
  for first in 0..pairing.of_first.size {
    for place in lineup.places(:first, first) {
      if is_open(pairing, place) and not likeness.are_equal(place) { found.push(place) }
    }
  }

  found
}

// Whether these sheets are still each other's partners, or have none.
fn is_open(pairing: Pairing, place: Pair) -> Bool {
  pairing.has(place.row()) or pairing.can_join(place)
}

// However two pairs came to cross, they may be suggested as a swap only if they agree better that
// way. This puts back any others, unless one is `fixed`. Doing so can leave more that look swapped,
// but each time fewer pairs cross.
pub fn put_back_needless(edit pairing: Pairing, likeness: Likeness, fixed: Set<Pair>) {
  var is_done = false
  while not is_done {
    is_done = true
    for suggested in realignments.plan(pairing.pairs()).realignments {
      if suggested.cause is :swapped
          and suggested.pairs is [a, b]
          and not (fixed.has(a) or fixed.has(b))
          and gain(likeness, a, b) >= 0 {
        pairing.join_instead(a.exchanged(b))
        is_done = false
      }
    }
  }
}
