// The key `A`, which allows a value on every sheet that's queried with it.
import random
import ./desks { Desk, down, explored_keys, left, right, up }
import ./review { Place, Review }
import ./samples { ward, ward_with_repeated_id }

test "`A` allows a value all the way down its field, and goes on from the selected sheet" {
  (moves, sheet, box) = each((0, 2, "Pulse"), (2, 4, "Pulse"), (4, 5, "Temp"))
  var desk = Desk.of_ward()
  before = desk.press(right.repeat(moves))
  expect before.contains("1 record verified, 5 to do") and before.contains("> Pulse ND")
  expect before.contains("a allow it A allow all 3 s split pair")
  after = desk.press("A")
  expect after.contains("3 records verified, 3 to do") and desk.ids() == "S1 S3 S6"
  expect after.contains("First pass #{sheet}") and after.contains("> {box} ")
}

test "`A` goes to the last finding if none follows, and stays put among all sheets" {
  paper = ward.replace("ND,ND", "ND,36.0")
  (view, sheet) = each(("", 4), ("\t", 5))
  var desk = Desk.of_ward(paper, paper)
  expect desk.press("{view}{right.repeat(4)}A").contains("First pass #{sheet}")
  expect desk.ids() == "S1 S3 S5 S6"
}

test "`A` needs another sheet that's queried with the same value in the same field" {
  var desk = Desk.of_ward()
  screen = desk.press(each(copy right, right.repeat(4) + down, copy up, "a{right}a{right}", "\ta"))
  expect not screen.contains("allow all") and desk.press("A") == screen
}

test "`A` doesn't count a box that's already allowed, and its undo leaves that allowed" {
  var desk = Desk.of_ward()
  expect desk.press("a{right}").contains("A allow all 2 ")
  _ = desk.press("Au")
  expect desk.ids() == "S1 S6"
}

test "a box that gets the value after `A` is queried as usual" {
  var desk = Desk.of_ward(second: ward.replace("Haddad,ND", "Haddad,NO"))
  expect desk.press("").contains("A allow all 2 ")
  expect desk.press("A{right}1").contains("> Pulse ND NO ND (queried)") and desk.ids() == "S1 S6"
}

test "`A` reaches a sheet that has a box to settle" {
  var desk = Desk.of_ward(second: ward.replace("Haddad", "Hadad"))
  expect desk.press("").contains("A allow all 3 ")
  expect desk.press("A").contains("2 records verified")
  expect desk.press("{right}1").contains("3 records verified")
}

test "`A` reaches a sheet that has a suggestion waiting, but does nothing while that's shown" {
  var desk = Desk.of("A,B,C,D", "x,a,b,c x,d,e,f", "x,a,b,c x,,d,e", rules: "A,date")
  suggestion = desk.press("{right}{up}")
  expect suggestion.contains("> A x x x (queried)") and suggestion.contains("y accept")
  expect not suggestion.contains("allow all") and desk.press("A") == suggestion
  expect desk.press(left).contains("A allow all 2 ") and desk.press("A").contains("y accept")
  expect desk.queries() == "1,1,A,x,date,allowed 2,2,A,x,date,allowed"
}

test "`A` doesn't reach a value that a pairing would give" {
  first = "x,a,b,c x,d,e,f x,g,h,i x,j,k,l"
  var desk = Desk.of("A,B,C,D", first, "x,a,b,c x,d,e,f x,j,k,l x,g,h,i", rules: "A,date")
  expect desk.press("").contains("A allow all 2 ")
  expect desk.press("Ay").contains("2 records verified, 2 to do")
}

test "`A` allows a value that has to be unique" {
  var desk = Desk.of_ward(ward_with_repeated_id, ward_with_repeated_id)
  screen = desk.press(right.repeat(each(0, 2)))
  expect screen.contains("> Id S1") and screen.contains("A allow all 2 ")
  expect desk.press("A").contains("3 records verified") and desk.ids() == "S1 S1 S6"
}

test "`A` allows a blank" {
  paper = ward.replace("Okafor", "").replace("Moreau", "")
  var desk = Desk.of_ward(paper, paper)
  expect desk.press("").contains("A allow all 2 ")
  expect desk.press("A").contains("(allowed) > Pulse") and desk.ids() == "S6"
}

test "one undo takes back all that `A` allowed, and returns to where it was pressed" {
  var desk = Desk.of_ward()
  expect desk.notice_after("{right}{right}Au")
    == `Undid allowing Pulse on 3 sheets. The allowance for "ND" was taken back from each. `
      + `On the first pass's sheet 3 and the second's sheet 3, the box is queried, with "ND" in it.`
  screen = desk.press("")
  expect screen.contains("First pass #3") and screen.contains("> Pulse")
  expect desk.page.comparison.review == Desk.of_ward().page.comparison.review
}

test "`A` gives the review that `a` on each of the counted boxes would" (seed: u16) {
  var rng = random.new(seed)
  var desk = Desk.of(
    "A,B,C,D,E",
    "x,,a,b,c x,,d,e,f x,y,g,h,i y,y,j,k,l x,,m,n,o",
    "x,,a,b,c x,,d,e,z x,y,,g,h y,y,j,k,l",
    rules: "A,date\nA,unique\nB,required\nB,unique",
  )
  choices = explored_keys + ["\t", "ex\r", "ey\r", "e\r"]
  for _ in 0..20 {
    _ = desk.press_one_of(choices, edit rng)
    screen = desk.words()
    var expected = copy desk.page.comparison.review
    if screen.contains("allow all") {
      finding = desk.page.comparison.current() else panic("a box is selected")
      count =
        allow_one_by_one(edit expected, Place { row: finding.row(), box: desk.page.comparison.box })
      expect count > 1 and screen.contains("A allow all {count} ")
    }

    _ = desk.press("A")
    expect desk.page.comparison.review == expected
    if screen.contains("allow all") and rng.below(3) > 0 { _ = desk.press("u") }
  }
}

// Returns how many boxes it allowed.
fn allow_one_by_one(edit reviewed: Review, selected: Place) -> Int {
  var count = 0
  for row in reviewed.pairing.rows() {
    place = Place { row, box: selected.box }
    allowance = reviewed.needed_allowance(place) else continue
    if reviewed.value(selected) != allowance.value { continue }
    reviewed.apply(:allow(place, allowance))
    count += 1
  }

  count
}
