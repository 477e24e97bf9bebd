// Where a sheet's partner is expected, going by the nearest pairs that are in order.
import ./chains
import ./pairing { Pair, Pairing }
import ./passes { Side }

// `end` is just past the last sheet of each pass.
pub type Lineup { in_order: List<Pair>, end: Pair }

pub fn Lineup.new(pairing: Pairing) -> Lineup {
  Lineup {
    in_order: chains.longest(pairing.pairs()),
    end: Pair { first: pairing.of_first.size, second: pairing.of_second.size },
  }
}

// Pairs the sheet with the one that stands in its place in the other pass, counting on from the
// pair before it and back from the pair after it. Those differ if a sheet was missed in between.
pub fn Lineup.places(self, side: Side, sheet: Size) -> List<Pair> {
  earlier = @in_order.partition_point(pair => pair.sheet(side) < sheet)
  later = @in_order.partition_point(pair => pair.sheet(side) <= sheet)
  before = @in_order[..earlier].last() else Pair { first: 0, second: 0 }
  after = @in_order[later..].first() else @end

  var places = List<Pair>()
  for guide in [before, after] {
    distance = sheet - guide.sheet(side)
    (first, second) = (guide.first + distance, guide.second + distance)
    if 0 <= first < @end.first and 0 <= second < @end.second {
      places.push_unique(Pair { first, second })
    }
  }

  places
}

test "a sheet has two places if the numbering changes around it" {
  var pairing = Pairing.new(6, 7)
  pairing.join(Pair { first: 1, second: 1 })
  lineup = Lineup.new(pairing)
  expect lineup.places(:first, 0) == [Pair { first: 0, second: 0 }]
  expect lineup.places(:first, 3) == [Pair { first: 3, second: 3 }, Pair { first: 3, second: 4 }]
  expect lineup.places(:second, 6) == [Pair { first: 5, second: 6 }]
}
