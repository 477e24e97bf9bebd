// Which of a review's values break the batch's rules. Nothing is stored, so no query is ever stale.
//
// To judge one box by `unique` takes a look at every sheet. So whatever goes through all the sheets
// uses `queried_rows` or `queries`, which take that look just once.
part of review

// A rule that a box's value breaks. It's open unless the supervisor has allowed that.
pub data Query { place: Place, value: Str, rule: read Rule, is_open: Bool }

// Returns the value that the rules judge. A dropped sheet has none.
pub fn Review.judged(self, place: Place) -> Str? {
  if @has(place) and not @is_dropped(place.row) { @value(place) } else { none }
}

// Returns a box's value, if it's one that no other sheet may have.
fn Review.unique_value(self, place: Place) -> Str? {
  if not @rules.on(place.box).has(:unique) { return none }
  value = try @judged(place)
  if value.is_empty() { none } else { value }
}

// Whether a box's value has to be unique, and another sheet has it.
spec fn Review.is_shared(self, place: Place) -> Bool {
  any row: Row { @shares(place, row) }
}

spec fn Review.shares(self, place: Place, row: Row) -> Bool {
  @rules.on(place.box).has(:unique)
    and @judged(place) is some(value)
    and value != ""
    and row != place.row
    and @judged(Place { row, box: place.box }) == value
}

// Returns the earliest other row that has this box's value, if that has to be unique.
pub fn Review.other_holder(self, place: Place) -> Row? {
  claim never panics
  claim terminates
  claim (result is not none) == @is_shared(place)
  claim if result is some(row) {
    row != place.row and @judged(Place { row, box: place.box }) == @judged(place)
  }

  value = try @unique_value(place)
  @pairing.first_row_where(row => {
    row != place.row and @judged(Place { row, box: place.box }) == value
  })
}

// Returns each box that has an `other_holder`, with one of the rows that share its value.
fn Review.shared_places(self) -> Map<Place, Row> {
  claim every place: Place { result.has(place) == @is_shared(place) }

  var shared = Map<Place, Row>()
  rows = @pairing.rows()
  for box in 0..@passes.box_count {
    invariant every place, other in shared { @shares(place, other) }
    invariant every place: Place {
      if place.box < box and @is_shared(place) { shared.has(place) }
    }

    if not @rules.on(box).has(:unique) { continue }
    var earliest = Map<Text, Row>()
    spec before = shared
    for at, row in rows {
      invariant every place, other in shared { @shares(place, other) }
      invariant every place, _ in before { shared.has(place) }
      invariant every held, holder in earliest { @unique_value(Place { row: holder, box }) == held }

      invariant every done in rows[..at] {
        if @unique_value(Place { row: done, box }) is some(held) {
          earliest.get(held) is some(holder)
            and (holder == done
              or (shared.has(Place { row: done, box }) and shared.has(Place { row: holder, box })))
        }
      }

      value = @unique_value(Place { row, box }) else continue
      other = earliest.get_or_insert(value, row)
      if other != row {
        shared[Place { row, box }] = other
        shared[Place { row: other, box }] = row
      }
    }
  }

  shared
}

// Returns the rules that a box breaks, in the order that they were written.
pub fn Review.queries_at(self, place: Place) -> List<Query> {
  claim result.any(query => query.is_open) == @is_queried(place)

  @queries_at_given(place, @other_holder(place) is not none)
}

fn Review.queries_at_given(self, place: Place, is_shared: Bool) -> List<Query> {
  claim if is_shared == @is_shared(place) {
    every query in result { query.is_true_of(self) }
  }

  @rules.on(place.box).filter_map(rule => {
    value = try @judged(place)
    if not rule.is_broken_by(value, is_shared) { return none }
    @query(place, value, rule)
  })
}

// `rule` is one that the box's value breaks. No other code decides whether a query is open.
fn Review.query(self, place: Place, value: Str, rule: Rule) -> Query {
  Query { place, value, rule, is_open: not @allows(place, value, rule) }
}

fn Review.allows(self, place: Place, value: Str, rule: Rule) -> Bool {
  @allowances_at(place).any(made => {
    made.value == value and made.rules.any(allowed => allowed.is_same_as(rule))
  })
}

// Returns what would let a queried box through, or none if it isn't queried.
pub fn Review.needed_allowance(self, place: Place) -> Allowance? {
  claim (result is not none) == @is_queried(place)
  claim if result is some(needed) { @is_needed(place, needed) }

  found = @queries_at(place)
  open = try found.first_where(query => query.is_open)
  Allowance { value: open.value, rules: found.map(query => copy query.rule) }
}

// Whether an allowance is for a box's value, against just the rules that it breaks there.
pub spec fn Review.is_needed(self, place: Place, needed: Allowance) -> Bool {
  @judged(place) == needed.value and every rule: Rule {
    needed.rules.has(rule)
      == (@rules.on(place.box).has(rule) and rule.is_broken_by(needed.value, @is_shared(place)))
  }
}

// Returns each row that's queried with this box's value in the same field, in the records' order.
pub fn Review.queried_alike(self, place: Place) -> List<Row> {
  claim result
    == @pairing.rows().filter(row => @is_queried_like(Place { row, box: place.box }, place))
  claim every row: Row {
    result.has(row) == @is_queried_like(Place { row, box: place.box }, place)
  }

  value = @judged(place) else return []

  // A value breaks the same rules on every sheet that has it, even `unique`.
  is_shared = @other_holder(place) is not none
  broken = @rules.on(place.box).filter(rule => rule.is_broken_by(value, is_shared))
  prove every row in @pairing.rows() {
    @is_queried_like(Place { row, box: place.box }, place)
      == (@judged(Place { row, box: place.box }) == value
        and broken.any(rule => @query(Place { row, box: place.box }, value, rule).is_open))
  } by {
    equal_values_are_shared_alike(self, Place { row, box: place.box }, place)
  }

  @pairing.rows().filter(row => {
    alike = Place { row, box: place.box }
    @judged(alike) == value and broken.any(rule => @query(alike, value, rule).is_open)
  })
}

pub spec fn Review.is_queried_like(self, place: Place, selected: Place) -> Bool {
  place.box == selected.box and @judged(place) == @judged(selected) and @is_queried(place)
}

proof fn equal_values_are_shared_alike(review: Review, a: Place, b: Place) {
  claim if a.box == b.box and review.judged(a) == review.judged(b) {
    review.is_shared(a) == review.is_shared(b)
  }

  // If they're on different sheets, each is the other's reason for being shared.
  prove if a.box == b.box and review.judged(a) == review.judged(b) {
    review.shares(a, b.row) == review.shares(b, a.row)
  }
}

pub fn Review.is_queried(self, place: Place) -> Bool {
  claim never panics
  claim terminates
  claim result
    == (@judged(place) is some(value) and any rule in @rules.on(place.box) {
      rule.is_broken_by(value, @is_shared(place)) and not @allows(place, value, rule)
    })

  @is_queried_given(place, @other_holder(place) is not none)
}

fn Review.is_queried_given(self, place: Place, is_shared: Bool) -> Bool {
  claim never panics
  claim terminates

  value = @judged(place) else return false
  @rules.on(place.box)
    .any(rule => rule.is_broken_by(value, is_shared) and @query(place, value, rule).is_open)
}

// Lists every query, by sheet as the records go, and then by box.
pub fn Review.queries(self) -> List<Query> {
  claim every query in result { query.is_true_of(self) }

  shared = @shared_places()
  var found = List<Query>()
  for row in @pairing.rows() {
    invariant every query in found { query.is_true_of(self) }

    for box in 0..@passes.box_count {
      place = Place { row, box }
      found.append(@queries_at_given(place, shared.has(place)))
    }
  }

  found
}

// Whether the box's value does break the rule, and the query is open unless that was allowed.
spec fn Query.is_true_of(self, review: Review) -> Bool {
  review.judged(@place) == @value
    and review.rules.on(@place.box).has(@rule)
    and @rule.is_broken_by(@value, review.is_shared(@place))
    and @is_open != review.allows(@place, @value, @rule)
}

pub fn Review.queried_rows(self) -> Set<Row> {
  claim every row: Row { result.has(row) == @has_queried_box(row) }

  if @rules.is_empty() { return Set() }
  shared = @shared_places()
  var queried = Set<Row>()
  rows = @pairing.rows()
  for at, row in rows {
    invariant every found in queried { @has_queried_box(found) }
    invariant every done in rows[..at] { queried.has(done) == @has_queried_box(done) }

    if @has_queried_box_given(row, shared) { queried.add(row) }
  }

  queried
}

fn Review.has_queried_box_given(self, row: Row, shared: Map<Place, Row>) -> Bool {
  proved require every place: Place { shared.has(place) == @is_shared(place) }

  claim result == @has_queried_box(row)

  any box in 0..@passes.box_count {
    @is_queried_given(Place { row, box }, shared.has(Place { row, box }))
  }
}

pub fn Review.has_queried_box(self, row: Row) -> Bool {
  claim never panics
  claim terminates

  any box in 0..@passes.box_count { @is_queried(Place { row, box }) }
}

// No record has a value that breaks a rule, unless that very value was allowed there against that
// rule. For `unique`, it's enough that any other record has the value.
pub proof fn no_record_breaks_a_rule(
  review: Review,
  record: Record,
  other: Record,
  box: Size,
  rule: Rule,
) {
  require record.is_true_of(review) and review.has_record(record.row)
  require other.is_true_of(review) and review.has_record(other.row)
  require box < review.passes.box_count and review.rules.on(box).has(rule)

  spec value = record.values[box]
  claim if rule.is_broken_by(value, other.row != record.row and other.values[box] == value) {
    any made in review.allowances_at(Place { row: record.row, box }) {
      made.value == value and any allowed in made.rules { allowed.is_same_as(rule) }
    }
  }
}

// Allowing a queried box always verifies the value that it has.
pub proof fn allowing_lets_it_through(review: Review, place: Place, allowance: Allowance) {
  require review.has(place) and review.needed_allowance(place) == allowance

  claim if history.applied(review, :allow(place, allowance)) is some(after) {
    after.verified(place) == allowance.value
  }
}

// Allowing all gives each box that's queried alike the allowance that `a` would.
// It leaves every other box as it was, and changes nothing but allowances.
pub proof fn allowing_all_allows_each(
  review: Review,
  selected: Place,
  allowance: Allowance,
  after: Review,
  place: Place,
) {
  require review.has(selected) and review.needed_allowance(selected) == allowance
  require identical(
    history.applied(review, :allow_all(selected, review.queried_alike(selected), allowance)),
    some(after),
  )

  claim after.is_like(review)
  claim if review.is_queried_like(place, selected) {
    after.allowances_at(place) == review.allowances_at(place) + [allowance]
      and review.is_needed(place, allowance)
  } else {
    after.allowances_at(place) == review.allowances_at(place)
  }

  // No other field, and no other value, gets into the records on the strength of it.
  claim if review.has(place) and after.verified(place) != review.verified(place) {
    place.box == selected.box and after.verified(place) == review.value(selected)
  }

  // None of the boxes that were counted is still queried.
  claim if review.is_queried_like(place, selected) { after.verified(place) == allowance.value }

  spec rows = review.queried_alike(selected)
  prove (place.box == selected.box and rows.has(place.row))
    == review.is_queried_like(place, selected)
  if review.is_queried_like(place, selected) {
    alike_boxes_need_one_allowance(review, selected, allowance, place)
  }
}

proof fn alike_boxes_need_one_allowance(
  review: Review,
  selected: Place,
  allowance: Allowance,
  place: Place,
) {
  require review.needed_allowance(selected) == allowance and review.is_queried_like(place, selected)

  claim not review.allowances_at(place).has(allowance)
  claim review.is_needed(place, allowance)

  equal_values_are_shared_alike(review, place, selected)
}

// Whether two reviews differ in nothing but their rules and allowances.
pub spec fn Review.is_like(self, other: Review) -> Bool {
  identical(@passes, other.passes)
    and identical(@pairing, other.pairing)
    and identical(@shifts, other.shifts)
    and identical(@settled, other.settled)
    and identical(@fates, other.fates)
}

// Rules and allowances change no value. They only hold a sheet back or let it through.
pub proof fn rules_only_hold_back(ruled: Review, plain: Review, place: Place) {
  require ruled.is_like(plain) and plain.rules.is_empty() and plain.has(place)

  claim ruled.value(place) == plain.verified(place)
  claim ruled.has_record(place.row)
    == (plain.has_record(place.row) and not ruled.has_queried_box(place.row))
}
