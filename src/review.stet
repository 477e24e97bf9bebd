// The two passes, what the supervisor has decided about them, and which values that makes verified.
// A review changes only by a Decision.
//
// This file and queries.stet define what one box or one row is. sweeps.stet has the fast ways to
// ask about all of them. A function whose name ends in `_given` answers as the one without that
// ending does, for a caller that has already worked out the slow part.
part queries, rule_lemmas, sweeps

import json { Json }
import ./history
import ./pairing { Pair, Pairing, Row }
import ./passes { Passes, Side }
import ./rules { Rule, Rules }
import ./shifts { Shift }

// One box on one piece of paper. It names both sheets, so what's settled for one pairing never
// applies to another.
pub data Place { row: Row, box: Size }

// What becomes of a sheet that only one pass has. `keep` settles its values as they were typed.
pub type Fate = keep | drop

// The paper really has this value, though it breaks these rules.
pub data Allowance { value: Text, rules: List<Rule> }

pub type Decision =
  | join(List<Pair>)
  | split(Pair)
  | shift(Pair, Shift)
  | settle(Place, Text)
  | keep_or_drop(Row, Fate)
  | allow(Place, Allowance)
  // The box that was selected, and every row on which that field's value is allowed.
  | allow_all(Place, List<Row>, Allowance)
  // These are kept only so that the suggestion isn't made again.
  | reject_join(List<Pair>)
  | reject_shift(Pair, Shift)

// Saved reviews use this name.
pub Decision is Json { keep_or_drop as "rule" }

// The box that was selected, if the decision is about a box.
pub fn Decision.place(self) -> Place? {
  if self is :settle(place, _) | :allow(place, _) | :allow_all(place, _, _) { place } else { none }
}

// The piece of paper that the decision is about, or the first of them.
pub fn Decision.row(self) -> Row? {
  match self {
    :join(pairs) | :reject_join(pairs) => pairs.first()?.row()
    :split(pair) | :shift(pair, _) | :reject_shift(pair, _) => pair.row()
    :keep_or_drop(row, _) => row
    else => @place()?.row
  }
}

// The decision is about a row or a box that isn't there, or would use a sheet or a value twice.
pub data Misfit {}

pub Misfit is Shown {
  fn text(self) -> LogLine { "the supervisor's decisions don't fit these passes" }
}

pub data Record { row: Row, values: List<Text> }

pub type Review {
  pub readonly passes: Passes,
  pub readonly rules: Rules,
  pub readonly pairing: Pairing,
  pub readonly shifts: Map<Row, List<Shift>> = Map(),
  pub readonly settled: Map<Place, Text> = Map(),
  pub readonly fates: Map<Row, Fate> = Map(),
  pub readonly allowances: Map<Place, List<Allowance>> = Map(),
}
  claim @pairing.of_first.size == @passes.first.size
  claim @pairing.of_second.size == @passes.second.size

  // Only a sheet that has no partner is ever kept on one clerk's word, or dropped.
  claim every row, _ in @fates { row.first is none or row.second is none }

  claim every _, accepted in @shifts { shifts.can_stand_together(accepted, @passes.box_count) }

  // Both original passes are kept.
  claim every method { identical(@passes, old @passes) }
  claim every method { @rules == old @rules }

// Pairs each sheet in `in_place` with the one that has the same number.
pub fn Review.new(
  take passes: Passes,
  in_place: [Size] = [],
  take rules: Rules = Rules {},
) -> Review {
  claim if succeeds { identical(result.passes, old passes) and is_as_typed(result) }
  claim if succeeds { result.rules == old rules }

  var pairing = Pairing.new(passes.first.size, passes.second.size)
  for sheet in in_place {
    pair = Pair { first: sheet, second: sheet }
    if not pairing.can_join(pair) { fail Misfit {} }
    pairing.join(pair)
  }

  Review { passes, rules, pairing }
}

pub spec fn is_as_typed(review: Review) -> Bool {
  review.settled.is_empty()
    and review.fates.is_empty()
    and review.shifts.is_empty()
    and review.allowances.is_empty()
    and every sheet, partner in review.pairing.of_first {
      partner is none or partner == some(sheet)
    }
}

// Whether a decision is about a row and boxes that are there, and uses no sheet or value twice.
pub spec fn Review.fits(self, decision: Decision) -> Bool {
  match decision {
    :join(pairs) => every at, pair in pairs {
      @pairing.can_join(pair) and every earlier in 0..at {
        pairs[earlier].first != pair.first and pairs[earlier].second != pair.second
      }
    }
    :split(pair) => @pairing.has(pair.row())
    :shift(pair, shift) => @pairing.has(pair.row())
      and shifts.can_stand_together([shift], @passes.box_count)
      and every accepted in @shifts_on(pair.row()) { shifts.are_apart(accepted, shift) }
    :settle(place, _) | :allow(place, _) => @has(place)
    :allow_all(place, rows, _) => @has(place) and every row in rows { @pairing.has(row) }
    :keep_or_drop(row, _) => @pairing.has(row) and (row.first is none or row.second is none)
    :reject_join(_) | :reject_shift(_, _) => true
  }
}

pub fn Review.apply(edit self, decision: Decision) {
  claim succeeds == (old self).fits(decision)
  claim if fails or decision is :reject_join(_) | :reject_shift(_, _) { identical(self, old self) }

  // Nothing is settled, allowed, kept, dropped, moved or paired except by a decision that says so.
  claim every place: Place {
    @settled.get(place)
      == if succeeds and decision is :settle(at, value) and at == place {
        some(value)
      } else {
        (old @settled).get(place)
      }
  }

  claim every row: Row {
    @fates.get(row)
      == if succeeds and decision is :keep_or_drop(at, fate) and at == row {
        some(fate)
      } else {
        (old @fates).get(row)
      }
  }

  claim every row: Row {
    if succeeds and decision is :shift(pair, shift) and pair.row() == row {
      @shifts_on(row) == (old self).shifts_on(row) + [shift]
    } else {
      @shifts_on(row) == (old self).shifts_on(row)
    }
  }

  claim every place: Place {
    if succeeds and decision is :allow(at, allowance) and at == place {
      @allowances_at(place) == (old self).allowances_at(place) + [allowance]
    } else if succeeds
        and decision is :allow_all(at, rows, allowance)
        and at.box == place.box
        and rows.has(place.row)
        and not (old self).allowances_at(place).has(allowance) {
      @allowances_at(place) == (old self).allowances_at(place) + [allowance]
    } else {
      @allowances_at(place) == (old self).allowances_at(place)
    }
  }

  claim if decision is :allow(_, _) | :allow_all(_, _, _) { @is_like(old self) }

  claim decision is :join(_) | :split(_) or identical(@pairing, old @pairing)
  claim every pair: Pair {
    @pairing.has(pair.row()) == match decision {
      :join(pairs) if succeeds and pairs.has(pair) => true
      :split(parted) if succeeds and parted == pair => false
      else => (old @pairing).has(pair.row())
    }
  }

  match decision {
    :join(pairs) => {
      var joined = copy @pairing
      for pair in pairs {
        if not joined.can_join(pair) { fail Misfit {} }
        joined.join(pair)
      }

      @pairing = joined
    }
    :split(pair) => {
      if not @pairing.has(pair.row()) { fail Misfit {} }
      @pairing.split(pair)
    }
    :shift(pair, shift) => {
      if not @can_shift(pair.row(), shift) { fail Misfit {} }
      @shifts.get_or_insert(pair.row(), []).push(shift)
    }
    :settle(place, value) => {
      if not @has(place) { fail Misfit {} }
      @settled[place] = value
    }
    :keep_or_drop(row, fate) => {
      if not @pairing.has(row) or row.pair() is not none { fail Misfit {} }
      @fates[row] = fate
    }
    :allow(place, allowance) => {
      if not @has(place) { fail Misfit {} }
      @allowances.get_or_insert(place, []).push(allowance)
    }
    :allow_all(place, rows, allowance) => {
      if not @has(place) or not rows.all(row => @pairing.has(row)) { fail Misfit {} }
      for row in rows {
        @allowances.get_or_insert(Place { row, box: place.box }, []).push_unique(allowance)
      }
    }
    :reject_join(_) | :reject_shift(_, _) => {}
  }
}

// Whether two reviews differ in nothing but their rules and allowances.
pub spec fn Review.is_like(self, other: Review) -> Bool {
  identical(@passes, other.passes)
    and identical(@pairing, other.pairing)
    and identical(@shifts, other.shifts)
    and identical(@settled, other.settled)
    and identical(@fates, other.fates)
}

pub fn Review.has(self, place: Place) -> Bool {
  @pairing.has(place.row) and place.box < @passes.box_count
}

pub fn Review.shifts_on(self, row: Row) -> [Shift] {
  if @shifts.get(row) is some(accepted) { accepted } else { [] }
}

pub fn Review.allowances_at(self, place: Place) -> [Allowance] {
  if @allowances.get(place) is some(made) { made } else { [] }
}

pub fn Review.can_shift(self, row: Row, shift: Shift) -> Bool {
  @pairing.has(row)
    and shift.fits(@passes.box_count)
    and not @shifts_on(row).any(accepted => accepted.clashes_with(shift))
}

// What one pass has for a box, after the shifts that were accepted. It's none if the pass has no
// sheet there, or if the box's value was moved away. That isn't a blank, since nobody typed it.
pub fn Review.reading(self, place: Place, side: Side) -> Str? {
  require @has(place)

  claim if place.row.sheet(side) is some(at) {
    (every box, typed in @passes.sheets(side)[at] {
      if @carries(place, side, box) { result == typed }
    }) and (result is none or any box in 0..@passes.box_count { @carries(place, side, box) })
  } else {
    result is none
  }

  sheet = @passes.sheets(side)[try place.row.sheet(side)]
  sheet[try shifts.source(@shifts_on(place.row), side, place.box)]
}

// Whether the accepted shifts put what this pass typed in `box` at this place.
pub spec fn Review.carries(self, place: Place, side: Side, box: Int) -> Bool {
  shifts.carries(@shifts_on(place.row), side, box, place.box)
}

// However many shifts are accepted, no typed value counts for two boxes, and no box has two values.
pub proof fn no_value_is_used_twice(review: Review, a: Place, b: Place, side: Side) {
  require a.row == b.row

  claim every from_a: Size {
    every from_b: Size {
      if review.carries(a, side, from_a) and review.carries(b, side, from_b) {
        (from_a == from_b) == (a.box == b.box)
      }
    }
  }
}

// What a box ends up with, whatever the rules say of it.
pub fn Review.value(self, place: Place) -> Str? {
  require @has(place)

  // What the supervisor has settled stands. Otherwise a pair's value is the one that both agree on.
  claim if @settled.get(place) is some(value) {
    result == value
  } else if place.row.pair() is not none {
    result
      == if @reading(place, :first) == @reading(place, :second) {
        @reading(place, :first)
      } else {
        none
      }
  } else {
    typed = @reading(place, if place.row.first is none { :second } else { :first })
    result == if @fates.get(place.row) == :keep { typed } else { none }
  }

  if @settled.get(place) is some(value) { return value }
  first = @reading(place, :first)
  second = @reading(place, :second)
  if @fates.get(place.row) == :keep { return first else second }
  if first == second { first } else { none }
}

// A box's value, unless that's queried.
pub fn Review.verified(self, place: Place) -> Str? {
  require @has(place)

  claim never panics
  claim terminates

  if @is_queried(place) { none } else { @value(place) }
}

// A value that the supervisor never vouched for was typed by both clerks, each in the one box that
// the accepted shifts carry to this place. With no shifts, that's the place's own box.
pub proof fn both_clerks_typed_it(review: Review, place: Place, side: Side) {
  require review.has(place)
  require not review.settled.has(place) and review.fates.get(place.row) != :keep

  claim if review.verified(place) is some(value) {
    place.row.sheet(side) is some(sheet) and any box, typed in review.passes.sheets(side)[sheet] {
      review.carries(place, side, box) and typed == value
    }
  }

  claim if review.verified(place) is some(value) and place.row.sheet(side) is some(sheet) {
    review.shifts_on(place.row).any(shift => shift.side == side and shift.fills(place.box))
      or review.passes.sheets(side)[sheet][place.box] == value
  }
}

// Whether every box has a value, though some may be queried.
pub fn Review.is_complete(self, row: Row) -> Bool {
  require @pairing.has(row)

  every box in 0..@passes.box_count { @value(Place { row, box }) is not none }
}

pub fn Review.is_verified(self, row: Row) -> Bool {
  require @pairing.has(row)

  claim never panics
  claim terminates
  claim result == (@is_complete(row) and not @has_queried_box(row))

  every box in 0..@passes.box_count { @verified(Place { row, box }) is not none }
}

pub fn Review.unsettled_count(self, row: Row) -> Int {
  require @pairing.has(row)

  var count = 0
  for box in 0..@passes.box_count { count += Int(@value(Place { row, box }) is none) }
  count
}

// Returns the boxes that have no value yet, or are queried.
pub fn Review.open_boxes(self, row: Row) -> List<Size> {
  require @pairing.has(row)

  var open = List<Size>()
  for box in 0..@passes.box_count {
    if @verified(Place { row, box }) is none { open.push(box) }
  }

  open
}

// Each piece of paper is exactly one of these three: dropped, a record, or waiting. A drop belongs
// to the lone row, so a sheet that's dropped and then given a partner is back in the records.
pub fn Review.is_dropped(self, row: Row) -> Bool { @fates.get(row) == :drop }

pub fn Review.has_record(self, row: Row) -> Bool {
  @pairing.has(row) and not @is_dropped(row) and @is_verified(row)
}

pub fn Review.is_waiting(self, row: Row) -> Bool { not @has_record(row) and not @is_dropped(row) }

// Whether the record has just the verified values of its row.
spec fn Record.is_true_of(self, review: Review) -> Bool {
  review.pairing.has(@row)
    and @values.size == review.passes.box_count
    and every box in 0..@values.size { review.verified(Place { row: @row, box }) == @values[box] }
}
