// Defines when a box's value is queried for breaking one of the batch's rules. Nothing is stored,
// so no query is ever stale. Whatever goes through all the sheets should use sweeps.stet instead.
part of review

// A rule that a box's value breaks. It's open unless the supervisor has allowed that.
pub data Query { place: Place, value: Str, rule: read Rule, is_open: Bool }

// Returns the value that the rules judge. A dropped sheet has none.
pub fn Review.judged(self, place: Place) -> Str? {
  if @has(place) and not @is_dropped(place.row) { @value(place) } else { none }
}

// Returns a box's value, if it's one that no other sheet may have.
fn Review.unique_value(self, place: Place) -> Str? {
  if not @rules.on(place.box).has(:unique) { return none }
  value = try @judged(place)
  if value.is_empty() { none } else { value }
}

// Whether a box's value has to be unique, and another sheet has it.
spec fn Review.is_shared(self, place: Place) -> Bool {
  any row: Row { @shares(place, row) }
}

spec fn Review.shares(self, place: Place, row: Row) -> Bool {
  @rules.on(place.box).has(:unique)
    and @judged(place) is some(value)
    and value != ""
    and row != place.row
    and @judged(Place { row, box: place.box }) == value
}

// Returns the earliest other row that has this box's value, if that has to be unique.
pub fn Review.other_holder(self, place: Place) -> Row? {
  claim never panics
  claim terminates
  claim (result is not none) == @is_shared(place)
  claim if result is some(row) {
    row != place.row and @judged(Place { row, box: place.box }) == @judged(place)
  }

  value = try @unique_value(place)
  @pairing.first_row_where(row => {
    row != place.row and @judged(Place { row, box: place.box }) == value
  })
}

// Returns the rules that a box breaks, in the order that they were written.
pub fn Review.queries_at(self, place: Place) -> List<Query> {
  claim result.any(query => query.is_open) == @is_queried(place)

  @queries_at_given(place, @other_holder(place) is not none)
}

fn Review.queries_at_given(self, place: Place, is_shared: Bool) -> List<Query> {
  claim if is_shared == @is_shared(place) {
    every query in result { query.is_true_of(self) }
  }

  @rules.on(place.box).filter_map(rule => {
    value = try @judged(place)
    if not rule.is_broken_by(value, is_shared) { return none }
    @query(place, value, rule)
  })
}

// `rule` is one that the box's value breaks. No other code decides whether a query is open.
fn Review.query(self, place: Place, value: Str, rule: Rule) -> Query {
  Query { place, value, rule, is_open: not @allows(place, value, rule) }
}

fn Review.allows(self, place: Place, value: Str, rule: Rule) -> Bool {
  @allowances_at(place).any(made => {
    made.value == value and made.rules.any(allowed => allowed.is_same_as(rule))
  })
}

// Whether the box's value does break the rule, and the query is open unless that was allowed.
spec fn Query.is_true_of(self, review: Review) -> Bool {
  review.judged(@place) == @value
    and review.rules.on(@place.box).has(@rule)
    and @rule.is_broken_by(@value, review.is_shared(@place))
    and @is_open != review.allows(@place, @value, @rule)
}

// Whether the box has an open query.
pub fn Review.is_queried(self, place: Place) -> Bool {
  claim never panics
  claim terminates
  claim result
    == (@judged(place) is some(value) and any rule in @rules.on(place.box) {
      rule.is_broken_by(value, @is_shared(place)) and not @allows(place, value, rule)
    })

  @is_queried_given(place, @other_holder(place) is not none)
}

fn Review.is_queried_given(self, place: Place, is_shared: Bool) -> Bool {
  claim never panics
  claim terminates

  value = @judged(place) else return false
  @rules.on(place.box)
    .any(rule => rule.is_broken_by(value, is_shared) and @query(place, value, rule).is_open)
}

pub fn Review.has_queried_box(self, row: Row) -> Bool {
  claim never panics
  claim terminates

  any box in 0..@passes.box_count { @is_queried(Place { row, box }) }
}

// Returns what would let a queried box through, or none if it isn't queried.
pub fn Review.needed_allowance(self, place: Place) -> Allowance? {
  claim (result is not none) == @is_queried(place)
  claim if result is some(needed) { @is_needed(place, needed) }

  found = @queries_at(place)
  open = try found.first_where(query => query.is_open)
  Allowance { value: open.value, rules: found.map(query => copy query.rule) }
}

// Whether an allowance is for a box's value, against just the rules that it breaks there.
pub spec fn Review.is_needed(self, place: Place, needed: Allowance) -> Bool {
  @judged(place) == needed.value and every rule: Rule {
    needed.rules.has(rule)
      == (@rules.on(place.box).has(rule) and rule.is_broken_by(needed.value, @is_shared(place)))
  }
}

// Whether a box is queried with the selected box's value, in the same field.
pub spec fn Review.is_queried_like(self, place: Place, selected: Place) -> Bool {
  place.box == selected.box and @judged(place) == @judged(selected) and @is_queried(place)
}
