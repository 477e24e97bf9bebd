// What's proved of rules and allowances as a whole. None of this is built into the program.
part of review

// No record has a value that breaks a rule, unless that very value was allowed there against that
// rule. For `unique`, it's enough that any other record has the value.
pub proof fn no_record_breaks_a_rule(
  review: Review,
  record: Record,
  other: Record,
  box: Size,
  rule: Rule,
) {
  require record.is_true_of(review) and review.has_record(record.row)
  require other.is_true_of(review) and review.has_record(other.row)
  require box < review.passes.box_count and review.rules.on(box).has(rule)

  spec value = record.values[box]
  claim if rule.is_broken_by(value, other.row != record.row and other.values[box] == value) {
    any made in review.allowances_at(Place { row: record.row, box }) {
      made.value == value and any allowed in made.rules { allowed.is_same_as(rule) }
    }
  }
}

// Rules and allowances change no value. They only hold a sheet back or let it through.
pub proof fn rules_only_hold_back(ruled: Review, plain: Review, place: Place) {
  require ruled.is_like(plain) and plain.rules.is_empty() and plain.has(place)

  claim ruled.value(place) == plain.verified(place)
  claim ruled.has_record(place.row)
    == (plain.has_record(place.row) and not ruled.has_queried_box(place.row))
}

// Allowing a queried box always verifies the value that it has.
pub proof fn allowing_lets_it_through(review: Review, place: Place, allowance: Allowance) {
  require review.has(place) and review.needed_allowance(place) == allowance

  claim if history.applied(review, :allow(place, allowance)) is some(after) {
    after.verified(place) == allowance.value
  }
}

// Allowing all gives each box that's queried alike the allowance that `a` would.
// It leaves every other box as it was, and changes nothing but allowances.
pub proof fn allowing_all_allows_each(
  review: Review,
  selected: Place,
  allowance: Allowance,
  after: Review,
  place: Place,
) {
  require review.has(selected) and review.needed_allowance(selected) == allowance
  require identical(
    history.applied(review, :allow_all(selected, review.queried_alike(selected), allowance)),
    some(after),
  )

  claim after.is_like(review)
  claim if review.is_queried_like(place, selected) {
    after.allowances_at(place) == review.allowances_at(place) + [allowance]
      and review.is_needed(place, allowance)
  } else {
    after.allowances_at(place) == review.allowances_at(place)
  }

  // No other field, and no other value, gets into the records on the strength of it.
  claim if review.has(place) and after.verified(place) != review.verified(place) {
    place.box == selected.box and after.verified(place) == review.value(selected)
  }

  // None of the boxes that were counted is still queried.
  claim if review.is_queried_like(place, selected) { after.verified(place) == allowance.value }

  spec rows = review.queried_alike(selected)
  prove (place.box == selected.box and rows.has(place.row))
    == review.is_queried_like(place, selected)
  if review.is_queried_like(place, selected) {
    alike_boxes_need_one_allowance(review, selected, allowance, place)
  }
}

proof fn alike_boxes_need_one_allowance(
  review: Review,
  selected: Place,
  allowance: Allowance,
  place: Place,
) {
  require review.needed_allowance(selected) == allowance and review.is_queried_like(place, selected)

  claim not review.allowances_at(place).has(allowance)
  claim review.is_needed(place, allowance)

  equal_values_are_shared_alike(review, place, selected)
}

proof fn equal_values_are_shared_alike(review: Review, a: Place, b: Place) {
  claim if a.box == b.box and review.judged(a) == review.judged(b) {
    review.is_shared(a) == review.is_shared(b)
  }

  // If they're on different sheets, each is the other's reason for being shared.
  prove if a.box == b.box and review.judged(a) == review.judged(b) {
    review.shares(a, b.row) == review.shares(b, a.row)
  }
}
