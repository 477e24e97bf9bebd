// Which of a review's values break the batch's rules. Nothing is stored, so no query is ever stale.
//
// To judge one box by `unique` takes a look at every sheet. So whatever goes through all the sheets
// uses `queried_rows` or `queries`, which take that look just once.
part of review

// A rule that a box's value breaks. It's open unless the supervisor has allowed that.
pub data Query { place: Place, value: Str, rule: read Rule, is_open: Bool }

// Returns the value that the rules judge. A dropped sheet has none.
pub fn Review.judged(self, place: Place) -> Str? {
  if @has(place) and not @is_dropped(place.row) { @value(place) } else { none }
}

// Returns a box's value, if it's one that no other sheet may have.
fn Review.unique_value(self, place: Place) -> Str? {
  if not @rules.on(place.box).has(:unique) { return none }
  value = try @judged(place)
  if value.is_empty() { none } else { value }
}

// Returns the earliest other row that has this box's value, if that has to be unique.
pub fn Review.other_holder(self, place: Place) -> Row? {
  value = try @unique_value(place)
  @pairing.rows().first_where(row => {
    row != place.row and @judged(Place { row, box: place.box }) == value
  })
}

// Returns each box that has an `other_holder`, with one of the rows that share its value.
fn Review.shared_places(self) -> Map<Place, Row> {
  var shared = Map<Place, Row>()
  for box in 0..@passes.box_count {
    if not @rules.on(box).has(:unique) { continue }
    var earliest = Map<Text, Row>()
    for row in @pairing.rows() {
      value = @unique_value(Place { row, box }) else continue
      if earliest.get(value) is some(other) {
        shared[Place { row, box }] = other
        shared[Place { row: other, box }] = row
      } else {
        earliest[value] = row
      }
    }
  }

  shared
}

// Returns the rules that a box breaks, in the order that they were written.
pub fn Review.queries_at(self, place: Place) -> List<Query> {
  @queries_given(place, @other_holder(place) is not none)
}

fn Review.queries_given(self, place: Place, is_shared: Bool) -> List<Query> {
  @rules.on(place.box).filter_map(rule => {
    value = try @judged(place)
    if not rule.is_broken_by(value, is_shared) { return none }
    Query { place, value, rule, is_open: not @allows(place, value, rule) }
  })
}

fn Review.allows(self, place: Place, value: Str, rule: Rule) -> Bool {
  @allowances_at(place).any(made => {
    made.value == value and made.rules.any(allowed => allowed.is_same_as(rule))
  })
}

// Returns what would let a queried box through, or none if it isn't queried.
pub fn Review.needed_allowance(self, place: Place) -> Allowance? {
  found = @queries_at(place)
  open = try found.first_where(query => query.is_open)
  Allowance { value: open.value, rules: found.map(query => copy query.rule) }
}

pub fn Review.is_queried(self, place: Place) -> Bool {
  @is_queried_given(place, @other_holder(place) is not none)
}

fn Review.is_queried_given(self, place: Place, is_shared: Bool) -> Bool {
  @queries_given(place, is_shared).any(query => query.is_open)
}

// Lists every query, by sheet as the records go, and then by box.
pub fn Review.queries(self) -> List<Query> {
  shared = @shared_places()
  var found = List<Query>()
  for row in @pairing.rows() {
    for box in 0..@passes.box_count {
      place = Place { row, box }
      found.append(@queries_given(place, shared.has(place)))
    }
  }

  found
}

pub fn Review.queried_rows(self) -> Set<Row> {
  if @rules.is_empty() { return Set() }
  shared = @shared_places()
  Set.of(@pairing.rows().filter(row => any box in 0..@passes.box_count {
    @is_queried_given(Place { row, box }, shared.has(Place { row, box }))
  }))
}
