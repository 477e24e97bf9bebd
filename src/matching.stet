// Works out which sheets of the two passes are copies of the same piece of paper. Sure matches are
// made first, and then say where to look for the rest, so that no sheet is compared with all
// others.
import ./chains { Link }
import ./likeness { Kind, Likeness, ValueId }
import ./lineup { Lineup }
import ./pairing { Pair, Pairing }
import ./passes { Passes }
import ./realignments { Plan }
import ./strangers { Names }
import ./stretches
import ./swaps

// Sheets that are this alike, in percent, are a pair wherever they are.
const sure = 60

// Sheets that are this alike are a pair if they're in the same part of both stacks.
const plausible = 35

// How many unmatched sheets are tried on each side of where a partner is expected.
const reach = 40

// This is too little to outweigh a difference. It only keeps a run of pairs in one piece.
const unbroken_bonus = 1

type Matcher {
  likeness: Likeness,
  names: Names,
  // Whether many of the papers have equals, as on a short form with no name or number.
  is_repetitive: Bool,
  pairing: Pairing,
}

// Returns the likeliest pairs. No sheet is in two of them. `saved` has the sheets that a saved
// review began with paired, which stay so even if they wouldn't be paired today.
pub fn plan(passes: Passes, saved: [Size]?) -> Plan {
  var matcher = Matcher.new(passes)

  // A review that names a sheet which isn't there is refused when it's replayed.
  shorter = min(passes.first.size, passes.second.size)
  in_place = (saved else matcher.sure_in_place()).filter(sheet => sheet < shorter)
  matcher.tidy_around(in_place.map(sheet => Pair { first: sheet, second: sheet }))
  var found = realignments.plan(matcher.pairing.pairs())
  found.begin_with(in_place)
  found
}

// Returns the sheets that are paired without asking. Putting a swap back can join strangers.
fn Matcher.sure_in_place(self) -> List<Size> {
  realignments.plan(@pairing.pairs()).in_place
    .filter(sheet => not @are_strangers(Pair { first: sheet, second: sheet }))
}

fn Matcher.are_strangers(self, pair: Pair) -> Bool { @names.are_strangers(@likeness, pair) }

fn Matcher.new(passes: Passes) -> Matcher {
  likeness = Likeness.new(passes)
  var matcher = Matcher {
    names: Names.new(likeness),
    is_repetitive: has_many_equals(likeness.first_kinds) and has_many_equals(likeness.second_kinds),
    likeness,
    pairing: Pairing.new(passes.first.size, passes.second.size),
  }

  matcher.join_all()
  matcher
}

fn Matcher.join_all(edit self) {
  @join_stretches()
  @join_around_swaps()
  @join_by_clues()
  if @is_repetitive {
    // Any sheet is like many others, so likeness alone isn't enough to move one.
    @join_in_order(100, rivals: [])
    @join_best_first(@sure_links(swaps.other_halves(@likeness, @pairing)))
  } else {
    leftovers = @sure_links(@nearby_leftovers())
    @join_in_order(sure, rivals: leftovers)
    @join_best_first(leftovers)
  }

  @join_in_order(plausible, rivals: [])
  @join_swaps()
  @tidy_around([])
}

// Joins the `fixed` pairs, and then puts right what must never be suggested for the others.
fn Matcher.tidy_around(edit self, fixed: [Pair]) {
  @join_instead(fixed)
  @join_equals()
  @undo_needless_swaps(Set.of(fixed))
}

// The sheets at the top come first, so that if a clerk starts again, the later copies are left
// over.
fn Matcher.join_stretches(edit self) {
  for at in 0..@likeness.first_kinds.common_prefix(@likeness.second_kinds).size {
    @pairing.join(Pair { first: at, second: at })
  }

  // If the paper repeats, a stretch can turn up in the wrong place. So it has to outweigh the
  // sheets that are equal where they stand, though one of those proves nothing by itself.
  found = stretches.pairs(@likeness)
  var candidates = copy found
  for at in 0..min(@pairing.of_first.size, @pairing.of_second.size) {
    candidates.add(Pair { first: at, second: at })
  }

  links = candidates.filter_map(pair => {
    if @pairing.can_join(pair) and @likeness.are_equal(pair) { @link(pair, sure) } else { none }
  })

  for pair in chains.heaviest(links, unbroken_bonus) {
    if found.has(pair) { @pairing.join(pair) }
  }
}

// If a gap's sheets are equal in all but two places, at worst those two were swapped. The rest stay
// where they are, even if a swapped sheet has an equal among them.
fn Matcher.join_around_swaps(edit self) {
  for Gap { firsts, seconds } in @gaps() {
    if firsts.size != seconds.size { continue }
    places = List.filled_by(firsts.size, at => Pair { first: firsts[at], second: seconds[at] })
    equal = places.filter(pair => @likeness.are_equal(pair))
    if places.size - equal.size <= 2 { @join_instead(equal) }
  }
}

// Equal sheets come first, so that they can say where the others belong.
fn Matcher.join_by_clues(edit self) {
  links = @sure_links(@share_something_unique().filter(pair => @pairing.can_join(pair)))
  for are_equal in [true, false] {
    lineup = Lineup.new(@pairing)
    @join_best_first(links.filter(link => {
      @likeness.are_equal(link.pair) == are_equal and not @is_coincidence(link.pair, lineup)
    }))
  }
}

// Each clerk can make the same slip on a different sheet. Those two sheets then share something
// unique, but agree just as well with the ones that stand in their places. On a repetitive form,
// two slips can even mirror each other, which `join_swaps` judges.
fn Matcher.is_coincidence(self, pair: Pair, lineup: Lineup) -> Bool {
  (ours, theirs) = (lineup.places(:first, pair.first), lineup.places(:second, pair.second))
  if ours.has(pair) or theirs.has(pair) { return false }
  by_chance = if @is_repetitive { 2 } else { 0 }
  ours.any(a => theirs.any(b => {
    @pairing.can_join(a) and @pairing.can_join(b) and @likeness.gain_by_exchange(a, b) <= by_chance
  }))
}

fn Matcher.join_swaps(edit self) {
  for swap in swaps.find(@likeness, @pairing) {
    exchanged = swap.places[0].exchanged(swap.places[1])
    if swap.places.all(place => swaps.is_open(@pairing, place))
        and exchanged.all(pair => @link(pair, plausible) is not none) {
      @join_instead(exchanged)
    }
  }
}

// Leaves no sheet alone while its equal is alone in the other pass.
fn Matcher.join_equals(edit self) {
  var waiting = free_sheets(@pairing.of_second, 0, @pairing.of_second.size)
    .reversed()
    .group_by(second => @likeness.second_kinds[second])
  for first in free_sheets(@pairing.of_first, 0, @pairing.of_first.size) {
    edit equals = waiting.get(@likeness.first_kinds[first]) else continue
    if equals.pop() is some(second) { @pairing.join(Pair { first, second }) }
  }
}

// A swap stands only if its sheets agree better exchanged. Putting one back can leave others that
// look swapped, but each time fewer pairs cross.
fn Matcher.undo_needless_swaps(edit self, fixed: Set<Pair>) {
  var is_done = false
  while not is_done {
    is_done = true
    for suggested in realignments.plan(@pairing.pairs()).realignments {
      if suggested.cause is :swapped
          and suggested.pairs is [a, b]
          and not (fixed.has(a) or fixed.has(b))
          and @likeness.gain_by_exchange(a, b) >= 0 {
        @join_instead(a.exchanged(b))
        is_done = false
      }
    }
  }
}

// Takes these sheets from any partners that they have.
fn Matcher.join_instead(edit self, wanted: [Pair]) {
  for pair in wanted {
    if @pairing.of_first[pair.first] is some(second) { @pairing.split(Pair { ..pair, second }) }
    if @pairing.of_second[pair.second] is some(first) { @pairing.split(Pair { ..pair, first }) }
    @pairing.join(pair)
  }
}

// Each link's weight is how alike its sheets are.
fn Matcher.sure_links(self, candidates: [Pair]) -> List<Link> {
  candidates.filter_map(pair => {
    weight = @likeness.percent(pair)
    if weight >= sure and not @are_strangers(pair) { Link { pair, weight } } else { none }
  })
}

fn Matcher.join_best_first(edit self, links: [Link]) {
  for link in links.sorted_by(link => -link.weight) {
    if @pairing.can_join(link.pair) { @pairing.join(link.pair) }
  }
}

// Returns the pairs that have a value, or all of their values, in common with no other sheet.
fn Matcher.share_something_unique(self) -> List<Pair> {
  in_second = sole_holders(@likeness.second)
  var found = Set<Pair>()
  for clue, holder in sole_holders(@likeness.first) {
    if holder is some(first) and in_second.get(clue) is some(some(second)) {
      found.add(Pair { first, second })
    }
  }

  found.keys()
}

type Clue = value(ValueId) | sheet(List<ValueId>)

// Gives the sheet that has each clue, or none if several have it.
fn sole_holders(sheets: [List<ValueId>]) -> Map<Clue, Size?> {
  var holders = Map<Clue, Size?>()
  for at, sheet in sheets {
    for clue in sheet.map(id => Clue.value(id)) + [Clue.sheet(sheet)] {
      edit holder = holders.get_or_insert(clue, at)
      if holder != at { holder = none }
    }
  }

  holders
}

// Pairs the free sheets between each two pairs that are in order, without crossing. A chance
// likeness mustn't take a sheet from its real partner, so a pair has to be as good as its `rivals`.
fn Matcher.join_in_order(edit self, threshold: Int, rivals: [Link]) {
  var needed_by_first = List.filled(@pairing.of_first.size, threshold)
  var needed_by_second = List.filled(@pairing.of_second.size, threshold)
  for rival in rivals {
    Pair { first, second } = rival.pair
    needed_by_first[first] = max(needed_by_first[first], rival.weight)
    needed_by_second[second] = max(needed_by_second[second], rival.weight)
  }

  var links = List<Link>()
  for Gap { firsts, seconds } in @gaps() {
    for at, first in firsts {
      for second in worth_trying(seconds, at, firsts.size) {
        needed = max(needed_by_first[first], needed_by_second[second])
        if @link(Pair { first, second }, needed) is some(link) { links.push(link) }
      }
    }
  }

  for pair in chains.heaviest(links, unbroken_bonus) { @pairing.join(pair) }
}

// The free sheets between two pairs that are in order.
data Gap { firsts: List<Size>, seconds: List<Size> }

fn Matcher.gaps(self) -> List<Gap> {
  end = Pair { first: @pairing.of_first.size, second: @pairing.of_second.size }
  var gaps = List<Gap>(), from = Pair { first: 0, second: 0 }
  for to in chains.longest(@pairing.pairs()) + [end] {
    gaps.push(Gap {
      firsts: free_sheets(@pairing.of_first, from.first, to.first),
      seconds: free_sheets(@pairing.of_second, from.second, to.second),
    })

    from = to
  }

  gaps
}

// One difference is less trouble than two lone sheets, however unlike the values are. The weight is
// a square so that one good pair beats two poor ones.
fn Matcher.link(self, pair: Pair, threshold: Int) -> Link? {
  percent = @likeness.percent(pair)
  if percent < threshold and not @likeness.differ_in_one_box_at_most(pair) { return none }
  if @are_strangers(pair) { return none }
  Link { pair, weight: percent * percent + 1 + unbroken_bonus * @joined_neighbors(pair) }
}

// Counts the pairs that this one would directly follow or precede, or else the ends of the stacks.
fn Matcher.joined_neighbors(self, pair: Pair) -> Int {
  [-1, 1].count(step => match @pairing.of_first.get(pair.first + step) {
    some(partner) => partner is some(second) and second == pair.second + step
    none => @pairing.of_second.get(pair.second + step) is none
  })
}

// Proposes, for each free sheet, the free ones near the partner of the sheet before it.
fn Matcher.nearby_leftovers(self) -> List<Pair> {
  seconds = free_sheets(@pairing.of_second, 0, @pairing.of_second.size)
  var candidates = List<Pair>(), expected = 0
  for first, partner in @pairing.of_first {
    if partner is some(second) {
      expected = seconds.partition_point(free => free < second)
    } else {
      for second in around(seconds, expected) { candidates.push(Pair { first, second }) }
    }
  }

  candidates
}

// Whether over a third of the sheets have an equal in their own pass, and that's more than a few.
fn has_many_equals(kinds: [Kind]) -> Bool {
  var counts = Map<Kind, Int>()
  for kind in kinds { counts.increment(kind) }
  kinds.count(kind => counts[kind] > 1) > max(kinds.size / 3, reach)
}

fn free_sheets(partners: [Size?], start: Size, end: Size) -> List<Size> {
  var free = List<Size>()
  for sheet in start..end {
    if partners[sheet] is none { free.push(sheet) }
  }

  free
}

// Returns the likely partners for the one at `at` among `count` free sheets. The passes may drift
// apart evenly, or stay in step with either end of the gap because a whole bundle was missed.
fn worth_trying(seconds: [Size], at: Size, count: Size) -> List<Size> {
  evenly = at * seconds.size / count
  in_step = [at, at + seconds.size - count].filter(other => (other - evenly).abs() > reach)
  around(seconds, evenly) + in_step.filter_map(other => seconds.get(other))
}

fn around(sheets: [Size], middle: Int) -> [Size] {
  sheets[max(middle - reach, 0)..min(middle + reach + 1, sheets.size)]
}
