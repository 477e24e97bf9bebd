// Which sheets of the two passes are taken to be the same piece of paper. Sheets are numbered from
// 0 in the order that they were typed.
import ./passes { Side }

pub data Pair { first: Size, second: Size }

// One piece of paper: a pair of sheets, or a sheet that only one pass has.
pub data Row { first: Size?, second: Size? }

// The two sheets that have this number.
pub fn Pair.in_place(sheet: Size) -> Pair { Pair { first: sheet, second: sheet } }

pub fn Pair.row(self) -> Row { Row { first: @first, second: @second } }

pub fn Pair.sheet(self, side: Side) -> Size {
  if side is :first { @first } else { @second }
}

// Returns the two pairs that these become if they exchange partners.
pub fn Pair.exchanged(self, other: Pair) -> [Pair; 2] {
  [Pair { first: @first, second: other.second }, Pair { first: other.first, second: @second }]
}

pub fn Row.lone(side: Side, sheet: Size) -> Row {
  match side {
    :first => Row { first: sheet, second: none }
    :second => Row { first: none, second: sheet }
  }
}

pub fn Row.pair(self) -> Pair? { Pair { first: try @first, second: try @second } }

pub fn Row.sheet(self, side: Side) -> Size? {
  match side {
    :first => @first
    :second => @second
  }
}

// The pass that has a lone sheet.
pub fn Row.holder(self) -> Side {
  if @first is none { :second } else { :first }
}

pub fn Row.shares_sheet(self, other: Row) -> Bool {
  Side.all.any(side => @sheet(side) is not none and @sheet(side) == other.sheet(side))
}

// Each sheet's partner in the other pass.
pub type Pairing { pub readonly of_first: List<Size?>, pub readonly of_second: List<Size?> }
  claim points_back(@of_first, @of_second) and points_back(@of_second, @of_first)

spec fn points_back(partners: [Size?], others: [Size?]) -> Bool {
  every sheet in 0..partners.size {
    if partners[sheet] is some(partner) { partner < others.size and others[partner] == some(sheet) }
  }
}

pub fn Pairing.new(first_count: Size, second_count: Size) -> Pairing {
  Pairing { of_first: List.filled(first_count, none), of_second: List.filled(second_count, none) }
}

// Returns whether the row is one of the pieces of paper, as the sheets are paired now.
pub fn Pairing.has(self, row: Row) -> Bool {
  if row.first is some(first) {
    return first < @of_first.size and @of_first[first] == row.second
  }

  row.second is some(second) and second < @of_second.size and @of_second[second] is none
}

// The piece of paper that a sheet is, as the sheets are paired now.
pub fn Pairing.row_of(self, side: Side, sheet: Size) -> Row {
  require sheet < if side is :first { @of_first.size } else { @of_second.size }

  claim @has(result) and result.sheet(side) == sheet

  match side {
    :first => Row { first: sheet, second: @of_first[sheet] }
    :second => Row { first: @of_second[sheet], second: sheet }
  }
}

// No sheet is in two rows, so none has two partners, and none is both paired and alone.
pub proof fn no_sheet_is_in_two_rows(pairing: Pairing, a: Row, b: Row, side: Side) {
  require pairing.has(a) and pairing.has(b)
  require a.sheet(side) is not none and a.sheet(side) == b.sheet(side)

  claim a == b
}

pub fn Pairing.can_join(self, pair: Pair) -> Bool {
  @has(Row.lone(:first, pair.first)) and @has(Row.lone(:second, pair.second))
}

pub fn Pairing.join(edit self, pair: Pair) {
  require @can_join(pair)

  claim @has(pair.row())
  claim @of_first.size == old @of_first.size and @of_second.size == old @of_second.size

  @of_first[pair.first] = pair.second
  @of_second[pair.second] = pair.first
}

pub fn Pairing.split(edit self, pair: Pair) {
  require @has(pair.row())

  claim @can_join(pair)
  claim @of_first.size == old @of_first.size and @of_second.size == old @of_second.size

  @of_first[pair.first] = none
  @of_second[pair.second] = none
}

// Joins each pair, after taking its sheets from any partners that they have.
pub fn Pairing.join_instead(edit self, wanted: [Pair]) {
  for pair in wanted {
    if @of_first[pair.first] is some(second) { @split(Pair { ..pair, second }) }
    if @of_second[pair.second] is some(first) { @split(Pair { ..pair, first }) }
    @join(pair)
  }
}

// Lists the rows in the order of the first pass. A sheet that the first pass missed comes after the
// one that was typed before it.
pub fn Pairing.rows(self) -> List<Row> {
  claim every row in result { @has(row) }
  claim every row: Row {
    if @has(row) { result.has(row) }
  }

  claim every sheet in 0..@of_first.size { result.count(row => row.first == some(sheet)) == 1 }
  claim every sheet in 0..@of_second.size { result.count(row => row.second == some(sheet)) == 1 }

  var rows = List<Row>()
  for first, second in @of_first {
    // A sheet of the second pass is listed along with its partner.
    invariant every sheet in 0..@of_second.size {
      rows.count(row => row.second == some(sheet))
        == Int(@of_second[sheet] is some(partner) and partner < first)
    }

    rows.push(Row { first, second })
  }

  for second, first in @of_second {
    // The lone ones are added in order.
    invariant every sheet in 0..@of_second.size {
      rows.count(row => row.second == some(sheet))
        == Int(sheet < second or @of_second[sheet] is not none)
    }

    if first is none { rows.push(Row { first, second }) }
  }

  places = places_in_first(@of_second)
  rows.sort_by(row => if row.first is some(first) {
    Int(first)
  } else {
    places[row.second else panic("every row has a sheet")]
  })

  rows
}

// In the order of the first pass.
pub fn Pairing.pairs(self) -> List<Pair> {
  var pairs = List<Pair>()
  for first, partner in @of_first {
    if partner is some(second) { pairs.push(Pair { first, second }) }
  }

  pairs
}

// Looks through the first pass's sheets in order, and then those that only the second has.
pub fn Pairing.first_row_where(self, is_wanted: fn(Row) -> Bool) -> Row? {
  for first, second in @of_first {
    if is_wanted(Row { first, second }) { return Row { first, second } }
  }

  for second, first in @of_second {
    if first is none and is_wanted(Row { first, second }) { return Row { first, second } }
  }

  none
}

// For each sheet of the second pass, the partner of the latest one up to there that has a partner.
fn places_in_first(of_second: [Size?]) -> List<Int> {
  var places = List<Int>(), place = -1
  for partner in of_second {
    place = partner else place
    places.push(place)
  }

  places
}

test "a missed sheet is listed where it belongs" {
  var pairing = Pairing.new(3, 4)
  pairing.join(Pair { first: 0, second: 1 })
  pairing.join(Pair { first: 2, second: 3 })
  expect pairing.rows().map(row => (row.first, row.second))
    == [(none, 0), (0, 1), (none, 2), (1, none), (2, 3)]
}

test "a sheet can be paired again only after it's split" {
  var pairing = Pairing.new(2, 2)
  pairing.join(Pair { first: 0, second: 1 })
  expect not pairing.can_join(Pair { first: 0, second: 0 })
  expect not pairing.can_join(Pair { first: 1, second: 1 })
  expect not pairing.can_join(Pair { first: 1, second: 2 })
  pairing.split(Pair { first: 0, second: 1 })
  expect pairing.can_join(Pair { first: 1, second: 1 })
}
