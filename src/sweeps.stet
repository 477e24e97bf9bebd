// The fast ways through a whole review. Nothing is defined here.
//
// To judge one box by `unique` takes a look at every sheet, so asking the definitions in
// review.stet and queries.stet about each row in turn would be slow. These take that look just
// once, and their claims say which definition they agree with.
part of review

// Returns a record for each row that wasn't dropped, and whose values are all verified.
pub fn Review.records(self) -> List<Record> {
  claim result.map(record => record.row) == @pairing.rows().filter(row => @has_record(row))
  claim every record in result { record.is_true_of(self) }

  queried = @queried_rows()
  @pairing.rows()
    .filter(row => not @is_dropped(row) and not @is_waiting_given(row, queried))
    .map(row => @record(row))
}

fn Review.record(self, row: Row) -> Record {
  proved require @has_record(row)

  claim result.row == row and result.is_true_of(self)

  values = List.filled_by(@passes.box_count, box => {
    copy (@value(Place { row, box }) else panic("every box is verified"))
  })

  Record { row, values }
}

pub fn Review.waiting_count(self) -> Size {
  // No sheet goes missing: each piece of paper is a record, was dropped, or is counted here.
  claim if @records() returns records {
    result + records.size + @pairing.rows().count(row => @fates.get(row) == :drop)
      == @pairing.rows().size
  }

  queried = @queried_rows()
  proof each_row_is_counted_once(self, @pairing.rows(), queried)
  @pairing.rows().count(row => @is_waiting_given(row, queried))
}

fn Review.is_waiting_given(self, row: Row, queried: Set<Row>) -> Bool {
  claim if queried.has(row) == @has_queried_box(row) { result == @is_waiting(row) }

  if @is_dropped(row) { return false }
  not (@pairing.has(row) and @is_complete(row)) or queried.has(row)
}

proof fn each_row_is_counted_once(review: Review, rows: [Row], queried: Set<Row>) {
  require every row: Row { queried.has(row) == review.has_queried_box(row) }

  claim rows.count(row => review.is_waiting_given(row, queried))
      + rows.count(row => review.has_record(row))
      + rows.count(row => review.fates.get(row) == :drop)
    == rows.size

  if rows.size > 0 {
    each_row_is_counted_once(review, rows[..rows.size - 1], queried)
  }
}

pub fn Review.queried_rows(self) -> Set<Row> {
  claim every row: Row { result.has(row) == @has_queried_box(row) }

  if @rules.is_empty() { return Set() }
  shared = @shared_places()
  var queried = Set<Row>()
  rows = @pairing.rows()
  for at, row in rows {
    invariant every found in queried { @has_queried_box(found) }
    invariant every done in rows[..at] { queried.has(done) == @has_queried_box(done) }

    if @has_queried_box_given(row, shared) { queried.add(row) }
  }

  queried
}

fn Review.has_queried_box_given(self, row: Row, shared: Map<Place, Row>) -> Bool {
  proved require every place: Place { shared.has(place) == @is_shared(place) }

  claim result == @has_queried_box(row)

  any box in 0..@passes.box_count {
    @is_queried_given(Place { row, box }, shared.has(Place { row, box }))
  }
}

// Lists every query, by sheet as the records go, and then by box.
pub fn Review.queries(self) -> List<Query> {
  claim every query in result { query.is_true_of(self) }

  shared = @shared_places()
  var found = List<Query>()
  for row in @pairing.rows() {
    invariant every query in found { query.is_true_of(self) }

    for box in 0..@passes.box_count {
      place = Place { row, box }
      found.append(@queries_at_given(place, shared.has(place)))
    }
  }

  found
}

// Returns each box that has an `other_holder`, with one of the rows that share its value.
fn Review.shared_places(self) -> Map<Place, Row> {
  claim every place: Place { result.has(place) == @is_shared(place) }

  var shared = Map<Place, Row>()
  rows = @pairing.rows()
  for box in 0..@passes.box_count {
    invariant every place, other in shared { @shares(place, other) }
    invariant every place: Place {
      if place.box < box and @is_shared(place) { shared.has(place) }
    }

    if not @rules.on(box).has(:unique) { continue }
    var earliest = Map<Text, Row>()
    spec before = shared
    for at, row in rows {
      invariant every place, other in shared { @shares(place, other) }
      invariant every place, _ in before { shared.has(place) }
      invariant every held, holder in earliest { @unique_value(Place { row: holder, box }) == held }

      invariant every done in rows[..at] {
        if @unique_value(Place { row: done, box }) is some(held) {
          earliest.get(held) is some(holder)
            and (holder == done
              or (shared.has(Place { row: done, box }) and shared.has(Place { row: holder, box })))
        }
      }

      value = @unique_value(Place { row, box }) else continue
      other = earliest.get_or_insert(value, row)
      if other != row {
        shared[Place { row, box }] = other
        shared[Place { row: other, box }] = row
      }
    }
  }

  shared
}

// Returns each row that's queried with this box's value in the same field, in the records' order.
pub fn Review.queried_alike(self, place: Place) -> List<Row> {
  claim result
    == @pairing.rows().filter(row => @is_queried_like(Place { row, box: place.box }, place))
  claim every row: Row {
    result.has(row) == @is_queried_like(Place { row, box: place.box }, place)
  }

  value = @judged(place) else return []

  // A value breaks the same rules on every sheet that has it, even `unique`.
  is_shared = @other_holder(place) is not none
  broken = @rules.on(place.box).filter(rule => rule.is_broken_by(value, is_shared))
  prove every row in @pairing.rows() {
    @is_queried_like(Place { row, box: place.box }, place)
      == (@judged(Place { row, box: place.box }) == value
        and broken.any(rule => @query(Place { row, box: place.box }, value, rule).is_open))
  } by {
    equal_values_are_shared_alike(self, Place { row, box: place.box }, place)
  }

  @pairing.rows().filter(row => {
    alike = Place { row, box: place.box }
    @judged(alike) == value and broken.any(rule => @query(alike, value, rule).is_open)
  })
}
