// Works out which sheets of the two passes are copies of the same piece of paper. It only proposes
// pairs, which realignments.stet then explains as mistakes. `Matcher.join_all` gives its stages in
// order.
import ./chains { Link }
import ./clues
import ./gaps
import ./likeness { Likeness }
import ./lineup { Lineup }
import ./pairing { Pair, Pairing }
import ./passes { Passes }
import ./realignments { Plan }
import ./strangers { Names }
import ./stretches
import ./swaps

// Likeness is in percent.
const complete = 100

// Sheets that are this alike are a pair wherever they are.
const sure = 60

// Sheets that are this alike are a pair if they're in the same part of both stacks.
const plausible = 35

// This is too little to outweigh a difference. It only keeps a run of pairs in one piece.
const unbroken_bonus = 1

type Matcher { likeness: Likeness, names: Names, pairing: Pairing }

// Returns the likeliest pairs. No sheet is in two of them. `saved` has the sheets that a saved
// review began with paired.
pub fn plan(passes: Passes, saved: [Size]?) -> Plan {
  var matcher = Matcher.new(passes)
  matcher.join_all()
  matcher.fit_to_review(saved else matcher.paired_without_asking())
}

fn Matcher.new(passes: Passes) -> Matcher {
  likeness = Likeness.new(passes)
  Matcher {
    names: Names.new(likeness),
    likeness,
    pairing: Pairing.new(passes.first.size, passes.second.size),
  }
}

// The stages go from the strongest evidence to the weakest. The first three only join sheets that
// are still free, so a weak match can't take a sheet from a strong one. The last two may part
// pairs, since what they look for only shows once the stacks are lined up.
fn Matcher.join_all(edit self) {
  // Equal sheets in the same order say where each other sheet's place is.
  @join_stretches()
  swaps.pin_the_others(edit @pairing, @likeness)

  // A clue can move a sheet any distance, so it's checked against those places.
  @join_by_clues()

  // This compares many sheets, so it waits until the gaps are as small as they can be.
  @join_by_likeness()

  // On a short form, that can pair each of two swapped sheets with the one in its place.
  swaps.exchange(edit @pairing, @likeness, pair => {
    percent_if_pairable(@likeness, @names, pair, plausible) is not none
  })

  // Any earlier stage can leave a false finding, so this one is last.
  @rule_out_false_findings()
}

// Returns the sheets that a new review begins with paired. Putting a swap back can join strangers,
// and the supervisor has to be asked about those.
fn Matcher.paired_without_asking(self) -> List<Size> {
  realignments.plan(@pairing.pairs()).in_place
    .filter(sheet => not @are_strangers(Pair.in_place(sheet)))
}

// Returns the plan for a review that begins with just these sheets paired. A saved review may have
// been begun by an earlier version, so it can have pairs that the matcher didn't make, and lack
// some that it did.
fn Matcher.fit_to_review(edit self, begun_with: [Size]) -> Plan {
  // A review that names a sheet which isn't there is refused when it's replayed.
  shorter = min(@pairing.of_first.size, @pairing.of_second.size)
  in_place = begun_with.filter(sheet => sheet < shorter)

  // The review's pairs stand, and the sheets that they displace are judged again.
  fixed = in_place.map(sheet => Pair.in_place(sheet))
  @pairing.join_instead(fixed)
  @rule_out_false_findings(Set.of(fixed))

  // The pairs that it lacks are suggested.
  found = realignments.plan(@pairing.pairs())
  paired = Set.of(in_place)
  lacking = realignments.unpaired(found.in_place.filter(sheet => not paired.has(sheet)))
  Plan { in_place, realignments: found.realignments + lacking }
}

// The sheets at the top come first, so that if a clerk starts again, the later copies are left
// over.
fn Matcher.join_stretches(edit self) {
  for at in 0..@likeness.first_kinds.common_prefix(@likeness.second_kinds).size {
    @pairing.join(Pair.in_place(at))
  }

  // If the paper repeats, a stretch can turn up in the wrong place. So it has to outweigh the
  // sheets that are equal where they stand, though one of those proves nothing by itself.
  found = stretches.pairs(@likeness)
  var candidates = copy found
  for at in 0..min(@pairing.of_first.size, @pairing.of_second.size) {
    candidates.add(Pair.in_place(at))
  }

  links = candidates.filter_map(pair => {
    if @pairing.can_join(pair) and @likeness.are_equal(pair) { @link(pair, sure) } else { none }
  })

  for pair in chains.heaviest(links, unbroken_bonus) {
    if found.has(pair) { @pairing.join(pair) }
  }
}

// Equal sheets come first, so that they can say where the others belong.
fn Matcher.join_by_clues(edit self) {
  links = @sure_links(clues.pairs(@likeness).filter(pair => @pairing.can_join(pair)))
  for are_equal in [true, false] {
    lineup = Lineup.new(@pairing)
    @join_best_first(links.filter(link => {
      @likeness.are_equal(link.pair) == are_equal
        and not swaps.is_coincidence(link.pair, @pairing, lineup, @likeness)
    }))
  }
}

// Sure matches come first, so that they can narrow the gaps for the ones that are only plausible.
fn Matcher.join_by_likeness(edit self) {
  if @likeness.is_repetitive {
    // Any sheet is like many others, so likeness alone isn't enough to move one.
    @join_in_order(complete, rivals: [])
    @join_best_first(@sure_links(swaps.other_halves(@pairing, @likeness)))
  } else {
    leftovers = @sure_links(gaps.nearby_leftovers(@pairing))
    @join_in_order(sure, rivals: leftovers)
    @join_best_first(leftovers)
  }

  @join_in_order(plausible, rivals: [])
}

// No sheet may be called missed while its equal is alone in the other pass, and no swap may be
// suggested that gains nothing. Joining equals can make such a swap, so that comes first. The
// `fixed` pairs are left as they are.
fn Matcher.rule_out_false_findings(edit self, fixed: Set<Pair> = Set()) {
  @join_lone_equals()
  swaps.put_back_needless(edit @pairing, @likeness, fixed)
}

fn Matcher.join_lone_equals(edit self) {
  free = gaps.whole_stack(@pairing)
  var waiting = free.seconds.reversed().group_by(second => @likeness.second_kinds[second])
  for first in free.firsts {
    edit equals = waiting.get(@likeness.first_kinds[first]) else continue
    if equals.pop() is some(second) { @pairing.join(Pair { first, second }) }
  }
}

fn Matcher.are_strangers(self, pair: Pair) -> Bool { @names.are_strangers(@likeness, pair) }

// Each link's weight is how alike its sheets are.
fn Matcher.sure_links(self, candidates: [Pair]) -> List<Link> {
  candidates.filter_map(pair => {
    weight = @likeness.percent(pair)
    if weight >= sure and not @are_strangers(pair) { Link { pair, weight } } else { none }
  })
}

fn Matcher.join_best_first(edit self, links: [Link]) {
  for link in links.sorted_by(link => -link.weight) {
    if @pairing.can_join(link.pair) { @pairing.join(link.pair) }
  }
}

// Pairs the free sheets between each two pairs that are in order, without crossing. A chance
// likeness mustn't take a sheet from its real partner, so a pair has to be as good as its `rivals`.
fn Matcher.join_in_order(edit self, threshold: Int, rivals: [Link]) {
  var needed_by_first = List.filled(@pairing.of_first.size, threshold)
  var needed_by_second = List.filled(@pairing.of_second.size, threshold)
  for rival in rivals {
    Pair { first, second } = rival.pair
    needed_by_first[first] = max(needed_by_first[first], rival.weight)
    needed_by_second[second] = max(needed_by_second[second], rival.weight)
  }

  var links = List<Link>()
  for gap in gaps.of(@pairing) {
    for at, first in gap.firsts {
      for second in gap.worth_trying(at) {
        needed = max(needed_by_first[first], needed_by_second[second])
        if @link(Pair { first, second }, needed) is some(link) { links.push(link) }
      }
    }
  }

  for pair in chains.heaviest(links, unbroken_bonus) { @pairing.join(pair) }
}

// Returns how alike two sheets are, if that's enough for them to be partners. One difference is
// less trouble than two lone sheets, however unlike the values are.
fn percent_if_pairable(likeness: Likeness, names: Names, pair: Pair, threshold: Int) -> Int? {
  percent = likeness.percent(pair)
  if percent < threshold and not likeness.differ_in_one_box_at_most(pair) { return none }
  if names.are_strangers(likeness, pair) { none } else { percent }
}

// The weight is a square so that one good pair beats two poor ones.
fn Matcher.link(self, pair: Pair, threshold: Int) -> Link? {
  percent = try percent_if_pairable(@likeness, @names, pair, threshold)
  Link { pair, weight: percent * percent + 1 + unbroken_bonus * @joined_neighbors(pair) }
}

// Counts the pairs that this one would directly follow or precede, or else the ends of the stacks.
fn Matcher.joined_neighbors(self, pair: Pair) -> Int {
  [-1, 1].count(step => match @pairing.of_first.get(pair.first + step) {
    some(partner) => partner is some(second) and second == pair.second + step
    none => @pairing.of_second.get(pair.second + step) is none
  })
}
