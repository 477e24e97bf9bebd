// What the supervisor is shown: one finding for each suggestion, and one for each other piece of
// paper. A suggestion stands in for all the mismatches that it would explain.
import ./habits { Habits }
import ./matching
import ./pairing { Pair, Row }
import ./passes { Passes, Side }
import ./realignments { Plan, Realignment }
import ./review { Decision, Review }
import ./shifts { Shift }

pub type Finding =
  | realign(Realignment)
  | shift(Pair, Shift)
  // A pair of sheets, and how many of its boxes have no value yet.
  | differences(Pair, Int)
  | lone(Row)
  // Every box has a value, but some are queried.
  | queried(Row)
  | verified(Row)
  | dropped(Row)

pub fn Finding.is_open(self) -> Bool { self is not :verified(_) | :dropped(_) }

// The piece of paper that it's about, or the first of them.
pub fn Finding.row(self) -> Row {
  match self {
    :realign(realignment) => realignment.pairs[0].row()
    :shift(pair, _) | :differences(pair, _) => pair.row()
    :lone(row) | :queried(row) | :verified(row) | :dropped(row) => row
  }
}

// The row that gives it its place in the list. A realignment's sheets aren't paired yet.
pub fn Finding.listed_at(self) -> Row {
  if self is :realign(realignment) { Row.lone(:first, realignment.pairs[0].first) } else { @row() }
}

// The decision that accepts it, if it's a suggestion.
pub fn Finding.acceptance(self) -> Decision? {
  match self {
    :realign(realignment) => :join(realignment.pairs)
    :shift(pair, shift) => :shift(pair, shift)
    else => none
  }
}

pub fn Finding.rejection(self) -> Decision? {
  match self {
    :realign(realignment) => :reject_join(realignment.pairs)
    :shift(pair, shift) => :reject_shift(pair, shift)
    else => none
  }
}

// Whether what the finding says is so. A shift can be accepted either way round, and is suggested
// the way that the blanks choose.
pub spec fn Finding.is_true_of(self, review: Review) -> Bool {
  match self {
    :realign(realignment) => every pair in realignment.pairs { review.pairing.can_join(pair) }
    :shift(pair, shift) => review.is_waiting(pair.row())
      and review.can_shift(pair.row(), shift)
      and review.can_shift(pair.row(), shift.other_way())
      and habits.follows_the_blanks(review.passes, pair, shift)
    :differences(pair, _) => review.pairing.has(pair.row()) and review.is_waiting(pair.row())
    :lone(row) => review.pairing.has(row) and row.pair() is none and review.is_waiting(row)
    :queried(row) => review.pairing.has(row) and review.is_complete(row) and review.is_waiting(row)
    :verified(row) => review.has_record(row)
    :dropped(row) => review.pairing.has(row) and review.is_dropped(row)
  }
}

// What can be worked out once, from the passes alone.
pub type Advice { pub readonly plan: Plan, habits: Habits }

pub spec fn Advice.is_about(self, passes: Passes) -> Bool { @habits.knows_the_blanks(passes) }

// `saved` has the sheets that a saved review began with paired.
pub fn Advice.new(passes: Passes, saved: [Size]? = none) -> Advice {
  claim result.is_about(passes)

  Advice { plan: matching.plan(passes, saved), habits: Habits.new(passes) }
}

// What the supervisor has turned down, and so isn't suggested again.
type Answered { pairs: Set<Pair> = Set(), shifts: Set<(Pair, Shift)> = Set() }

fn Answered.new(decisions: [Decision]) -> Answered {
  var answered = Answered {}
  for decision in decisions {
    match decision {
      :reject_join(pairs) => answered.pairs.extend(pairs)
      :split(pair) => answered.pairs.add(pair)
      :reject_shift(pair, shift) => {
        answered.shifts.extend([(pair, shift), (pair, shift.other_way())])
      }
      :join(_)
        | :shift(_, _)
        | :settle(_, _)
        | :keep_or_drop(_, _)
        | :allow(_, _)
        | :allow_all(_, _, _) => {}
    }
  }

  answered
}

// `decisions` are the ones that led to this review.
pub fn Advice.findings(self, review: Review, decisions: [Decision]) -> List<Finding> {
  claim if @is_about(review.passes) {
    every finding in result { finding.is_true_of(review) }
  }

  claim result.count(finding => finding is :verified(_))
    == review.pairing.rows().count(row => review.has_record(row))

  // A suggestion may stand in for a sheet that's waiting, but can't make it seem that all is done.
  claim result.any(finding => finding.is_open())
    or every row in review.pairing.rows() { not review.is_waiting(row) }

  answered = Answered.new(decisions)
  var leaders = Map<Row, Finding>(), covered = Set<Row>()
  for planned in @plan.realignments {
    invariant every row, leader in leaders {
      leader is :realign(_)
        and leader.is_true_of(review)
        and row.first is not none
        and review.pairing.has(row)
    }

    invariant covered.is_empty() or not leaders.is_empty()

    realignment = what_is_left(planned, review, answered) else continue
    leaders[Row.lone(:first, realignment.pairs[0].first)] = :realign(realignment)
    for pair in realignment.pairs {
      covered.extend([Row.lone(:first, pair.first), Row.lone(:second, pair.second)])
    }
  }

  var found = List<Finding>()
  rows = review.pairing.rows()
  queried = review.queried_rows()
  for at, row in rows {
    invariant found.count(finding => finding is :verified(_))
      == rows[..at].count(done => review.has_record(done))
    invariant found.any(finding => finding.is_open()) or every done in rows[..at] {
      not leaders.has(done) and (covered.has(done) or not review.is_waiting(done))
    }

    invariant if @is_about(review.passes) {
      every finding in found { finding.is_true_of(review) }
    }

    if leaders.get(row) is some(leader) { found.push(leader) }
    finding = @about(review, row, answered, queried.has(row))
    if not (finding is :lone(_) and covered.has(row)) { found.push(finding) }
  }

  prove every row, _ in leaders { rows.has(row) }
  prove found.any(finding => finding.is_open()) or leaders.is_empty()
  prove found.any(finding => finding.is_open()) or every row in rows { not review.is_waiting(row) }
  found
}

// Pairing one of its sheets by hand doesn't spoil the suggestion for the others.
fn what_is_left(planned: Realignment, review: Review, answered: Answered) -> Realignment? {
  pairs = planned.pairs.filter(pair => {
    review.pairing.can_join(pair)
      and not answered.pairs.has(pair)
      and Side.all.any(side => is_undecided(review, Row.lone(side, pair.sheet(side))))
  })

  if pairs.is_empty() { return none }
  is_half_a_swap = planned.cause is :swapped and pairs.size == 1
  Realignment { cause: if is_half_a_swap { :moved } else { planned.cause }, pairs }
}

// Queries don't count here, since rules mustn't change what's suggested.
fn is_undecided(review: Review, lone: Row) -> Bool {
  not review.is_dropped(lone) and not review.is_complete(lone)
}

fn Advice.about(self, review: Review, row: Row, answered: Answered, is_queried: Bool) -> Finding {
  require review.pairing.has(row)
  proved require is_queried == review.has_queried_box(row)

  claim result is not :realign(_) and result.row() == row
  claim result.is_open() == review.is_waiting(row)
    and (result is :verified(_)) == review.has_record(row)
  claim if @is_about(review.passes) { result.is_true_of(review) }

  if review.is_dropped(row) { return :dropped(row) }
  if review.is_complete(row) {
    return if is_queried { :queried(row) } else { :verified(row) }
  }

  pair = row.pair() else return :lone(row)

  for shift in shifts.find(review.passes.first[pair.first], review.passes.second[pair.second]) {
    // One that has been accepted, either way, clashes with itself.
    can_accept = review.can_shift(row, shift) and review.can_shift(row, shift.other_way())
    if can_accept and not answered.shifts.has((pair, shift)) {
      return :shift(pair, @habits.likelier(review.passes, pair, shift))
    }
  }

  :differences(pair, review.unsettled_count(row))
}
