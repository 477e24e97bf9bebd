import ./samples { pair, passes_of }

fn review_of(first: Str, second: Str, pairs: [Pair]) -> Review {
  var review = Review.new(passes_of(first, second))
  review.apply(:join(copy pairs))
  review
}

fn Review.lines(self) -> List<Text> { @records().map(record => record.values.join(",")) }

test "a record is held back until its difference is settled" {
  var review = review_of("Ann,Leeds Bo,York", "Ann,leeds Bo,York", [pair(0, 0), pair(1, 1)])
  expect review.lines() == ["Bo,York"]
  review.apply(:settle(Place { row: pair(0, 0).row(), box: 1 }, "Leek"))
  expect review.lines() == ["Ann,Leek", "Bo,York"]
}

test "a lone sheet waits to be kept, even if its only open box is blank" {
  var review = review_of("Ann,", "Bo,York", [])
  review.apply(:settle(Place { row: Row.lone(:first, 0), box: 0 }, "Anne"))
  expect review.lines().is_empty()
  review.apply(:keep_or_drop(Row.lone(:first, 0), :keep))
  review.apply(:keep_or_drop(Row.lone(:second, 0), :keep))
  expect review.lines() == ["Bo,York", "Anne,"]
  review.apply(:keep_or_drop(Row.lone(:first, 0), :drop))
  expect review.lines() == ["Bo,York"]
}

test "what was settled or kept doesn't follow a sheet to another partner" {
  var review = review_of("Ann", "Anne Bo", [pair(0, 0)])
  review.apply(:settle(Place { row: pair(0, 0).row(), box: 0 }, "Ann"))
  review.apply(:keep_or_drop(Row.lone(:second, 1), :keep))
  review.apply(:split(pair(0, 0)))
  review.apply(:join([pair(0, 1)]))
  expect review.lines().is_empty()
}

test "a shift verifies what it lines up, but not the box that it empties" {
  var review = review_of("a,b,c,", "a,,b,c", [pair(0, 0)])
  shift = Shift { side: :second, from: 2, to: 1, count: 2 }
  (accepted, emptied, line) = each((shift, 3, "a,b,c,x"), (shift.other_way(), 1, "a,x,b,c"))
  review.apply(:shift(pair(0, 0), accepted))
  expect review.lines().is_empty()
  expect review.apply(:shift(pair(0, 0), accepted)) fails Misfit {}
  review.apply(:settle(Place { row: pair(0, 0).row(), box: emptied }, "x"))
  expect review.lines() == [line]
}

test "a decision that doesn't fit is refused" {
  var review = review_of("a b", "a b", [pair(0, 0)])
  allowance = Allowance { value: "a", rules: [:date] }
  decision = each(
    Decision.join([pair(1, 0)]),
    Decision.join([pair(1, 1), pair(1, 1)]),
    Decision.join([pair(2, 1)]),
    Decision.shift(pair(0, 0), Shift { side: :first, from: 0, to: 1, count: 1 }),
    Decision.split(pair(1, 1)),
    Decision.settle(Place { row: pair(0, 0).row(), box: 1 }, "x"),
    Decision.settle(Place { row: Row { first: none, second: none }, box: 0 }, "x"),
    Decision.allow_all(Place { row: pair(0, 0).row(), box: 1 }, [pair(0, 0).row()], allowance),
    Decision.allow_all(
      Place { row: pair(0, 0).row(), box: 0 },
      [pair(0, 0).row(), pair(1, 1).row()],
      allowance,
    ),
    Decision.keep_or_drop(pair(0, 0).row(), :drop),
    Decision.keep_or_drop(Row.lone(:first, 0), :keep),
  )
  expect review.apply(decision) fails Misfit {}
}
