// What the supervisor sees of a value that breaks a rule, and how it's corrected or allowed.
import ./desks { Desk, down, escape, left, right }
import ./pairing { Row }
import ./samples { ann, bo, last_visit, low_pulse, numbered_words, visits }

test "a queried box says what its rule wants, until it's settled with a value that passes" {
  var desk = Desk.of_visits(low_pulse, low_pulse)
  marked = "> Pulse 27 27 27 (queried) ! must be a number from 30 to 220"
  expect desk.press("").contains(marked) and desk.press("").contains("2 2 Queried")
  expect desk.press("1").contains(marked) and desk.queries() == "2,2,Pulse,27,number,open"
  expect desk.press("e57\r").contains("4 records verified, 0 to do") and desk.queries() == ""
  expect desk.press("\t\t").contains("Shifts Pulse 2 1 1 0")
  expect desk.notice_after("\tu")
    .ends_with(`"57" was taken back, and the box is queried, with "27" in it.`)
}

const repeated_id = visits.replace("S3", "S1")

test "sheets that share a unique value name each other, and come and go together" {
  var desk = Desk.of_visits(repeated_id, repeated_id)
  marked = "> Id S1 S1 S1 (queried) ! must be unique, but the first pass's sheet"
  expect desk.press("").contains("{marked} 3 has it too")
  expect desk.press(right).contains("{marked} 1 has it too")
  expect desk.press("eS3\r").contains("Done") and desk.records() == visits
  expect desk.press("u").contains("2 records verified, 2 to do")
  expect desk.queries() == "1,1,Id,S1,unique,open 3,3,Id,S1,unique,open"
  _ = desk.press("eS4\r")
  expect desk.queries() == "3,3,Id,S4,unique,open 4,4,Id,S4,unique,open"
}

test "a lone sheet counts for `unique` only while it's kept" {
  var desk = Desk.of_visits("{visits} {last_visit}", visits)
  expect desk.records() == visits and desk.queries() == ""
  expect desk.press("k").contains("3 records verified, 2 to do")
  expect desk.queries() == "4,4,Id,S4,unique,open 5,,Id,S4,unique,open"

  // What was settled on a sheet doesn't count once it's dropped, either.
  expect desk.press(each("d", "1d")).contains("Done")
  expect desk.records() == visits and desk.queries() == ""
}

test "a kept sheet that's queried is listed beside its suggestion, and doesn't keep that alive" {
  odd = "S2,Lindqvist,2026-04-11,27,y"
  var desk = Desk.of_visits("{last_visit} {odd}", odd)
  expect desk.press("p\r{right}k{left}s").contains("2 1 1 sheet out of step 2 - Queried")
  expect desk.press("{right}{right}e57\r").contains("> Smoker y y (queried)")
  desk.page.comparison.decide(:keep_or_drop(Row.lone(:second, 0), :drop))
  expect not desk.press("").contains("out of step")
}

test "a long list of choices leaves room for the boxes, and can be viewed whole" {
  choices = numbered_words("c", 100)
  var desk = Desk.of_visits(visits, visits, "Id,choice,{choices.join(",")}")
  screen = desk.press("")
  expect screen.contains(`! must be a choice of "c0c", "c1c"`) and screen.contains("Smoker N N N")
  whole = desk.press("v")
  expect choices.all(choice => whole.contains(choice))
}

test "allowing a shared value lets just that sheet through" {
  var desk = Desk.of_visits(repeated_id, repeated_id)
  expect desk.press("a").contains("3 records verified, 1 to do")
  expect desk.queries() == "1,1,Id,S1,unique,allowed 3,3,Id,S1,unique,open"
  screen = desk.press("\t{left}{left}a")
  expect screen.contains("> Id S1 S1 S1 (allowed) Name") and not screen.contains("a allow it")
  expect desk.press("u").contains("2 records verified, 2 to do")
}

test "allowing goes on to the next box that needs a look, and undo comes back" {
  paper = visits.replace("2026-04-11,64,Y", "2026-02-30,27,y")
  var desk = Desk.of_visits(paper, paper)
  expect desk.press("{down}a").contains("27 (allowed) > Smoker")
  expect desk.press("u").contains("> Pulse 27 27 27 (queried)")
}

test "an allowance doesn't cover another value, or the sheet without its partner" {
  (keys, query) = each(("e28\r", "2,2,Pulse,28,number,open"), ("sk", ",2,Pulse,27,number,open"))
  var desk = Desk.of_visits(low_pulse, low_pulse)
  _ = desk.press("\ta{keys}")
  expect desk.queries() == query
}

test "an allowance doesn't cover a rule that's broken only later" {
  var desk = Desk.of_visits(visits, visits, "Id,unique\nId,choice,S2,S3,S4")
  _ = desk.press("\ta{right}eS1\r")
  expect desk.queries().starts_with("1,1,Id,S1,unique,open 1,1,Id,S1,choice,allowed ")
  expect desk.press("a{left}a").contains("4 records verified, 0 to do")
}

test "a value that a shift would line up is marked, but isn't queried until that's accepted" {
  paper = visits.replace("88", "27")
  shifted = paper.replace("Haddad,2026-05-19,27,N", ",Haddad,2026-05-19,27")
  var desk = Desk.of_visits(paper, shifted)
  expect desk.page.comparison.listing.findings
    == Desk.of_visits(paper, shifted, "").page.comparison.listing.findings
  var screen = desk.press("{down}{down}a")
  expect screen.contains("> Pulse 27 ↑ 2026-05-19 27 (queried) ! must be a number from 30 to 220")
  expect desk.press("v").contains("If accepted 27 (queried)") and desk.queries() == ""
  _ = desk.press(escape)

  screen = desk.press("y{down}")
  expect screen.contains("> Smoker N (not typed) ?") and desk.press("a") == screen
  expect desk.queries() == "3,3,Pulse,27,number,open"
  expect desk.press("1").contains("> Pulse")
  expect desk.press("a").contains("Done") and desk.records() == paper
}

test "a pairing's preview marks a value that it would share, even with another of its pairs" {
  (id, other) = each(("S1", 1), ("S3", 3))
  paper = visits.replace("S2", id).words().list()
  var desk = Desk.of_visits(paper.join(" "), [paper[0], paper[2], paper[1], paper[3]].join(" "))
  expect desk.press("")
    .contains("{id} (queried) ! must be unique, but the first pass's sheet {other} has it too")
  expect desk.queries() == ""
}

test "a pairing's preview doesn't hold a kept sheet's values against that very sheet" {
  var desk = Desk.of("Name,Age,Town", "{ann} {bo}", bo, rules: "Name,unique")
  screen = desk.press("p\r{right}ks{right}")
  expect screen.contains("If accepted > Name Bo Bo Bo Age") and desk.records() == bo
}

test "the page opens with what the rule wants in view, even at the end of a long form" {
  words = numbered_words("w", 30).join(",")
  var desk = Desk.of(words, words, words, rules: "w29w,date\nw29w,number,30,220")
  expect desk.press("")
    .replace(" ┃", "")
    .contains(
      "w29w (queried) ! must be a real date, as YYYY-MM-DD ! must be a number from 30 to 220"
    )
}
