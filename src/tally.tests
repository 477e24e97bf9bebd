import ./pairing { Row }
import ./review { Place }
import ./samples { pair, passes_of }
import ./shifts { Shift }

fn settle(edit review: Review, sheet: Size, box: Size, value: Str) {
  review.apply(:settle(Place { row: pair(sheet, sheet).row(), box }, value))
}

test "each wrong value counts against its pass, and a shift counts once" {
  var review = Review.new(passes_of("a,b,c d,e,f g,h,i", "a,b,C ,d,e G,h,I"), [0, 1, 2])
  settle(edit review, 0, 2, "c")
  review.apply(:shift(pair(1, 1), Shift { side: :second, from: 1, to: 0, count: 2 }))
  settle(edit review, 1, 2, "f")
  settle(edit review, 2, 2, "j")
  expect of(review) == [
    Trouble { box: 2, first_wrong: 1, second_wrong: 2 },
    Trouble { box: 0, shifts: 1 },
    Trouble { box: 1 },
  ]
}

test "sheets that were split or dropped no longer count" {
  var review = Review.new(passes_of("a,b", ",a"), [0])
  review.apply(:shift(pair(0, 0), Shift { side: :second, from: 1, to: 0, count: 1 }))
  settle(edit review, 0, 1, "c")
  review.apply(:split(pair(0, 0)))
  review.apply(:settle(Place { row: Row.lone(:first, 0), box: 0 }, "x"))
  review.apply(:keep_or_drop(Row.lone(:first, 0), :drop))
  expect of(review) == [Trouble { box: 0 }, Trouble { box: 1 }]
}
