import ./desks { Desk, down, escape }
import ./form { Form }
import ./passes { Passes }
import ./samples { ann, bo, cy, numbered_words }

test "a long value is wrapped, so a difference at its end can be seen" {
  var desk = Desk.new("Ann,42,Leeds-by-the-long-and-winding-road-END {bo} {cy}")
  expect desk.press(down).contains("END")
}

test "a difference at the end of a value that's taller than the page can be seen" {
  comment = "the-quick-brown-fox-".repeat(15)
  var desk = Desk.of("Name,Comment", "Ann,{comment}-100", "Ann,{comment}-900")
  screen = desk.press("v")
  expect screen.contains("100") and screen.contains("900")
}

test "every word of a box can be read, however long it is and however small the screen" {
  count = each(1, 60, 200)
  (first, second) = (numbered_words("a", count), numbered_words("b", count))
  typed = Passes {
    box_count: 2,
    first: [["Ann", first.join(" ")]],
    second: [["Ann", second.join(" ")]],
  }

  comparison = Comparison.new(Form.new(["Name", "Comment"]), typed, none)
  var desk = Desk.showing(comparison, each((80, 24), (50, 14)))
  var seen = desk.press("v")
  for _ in 0..count / 3 { seen += desk.press(down) }
  expect (first + second).all(word => seen.contains(word))
}

test "viewing a box decides nothing, whatever is pressed meanwhile" {
  var desk = Desk.new("{bo} {ann} {cy}")
  expect desk.press(" {down}v").contains("Age First pass #2 57 Second pass #1 57 If accepted 57")
  expect desk.press("y\r{escape}").contains("> Age 57 57 57") and desk.records() == cy
}

test "questions that begin with the same words can be told apart" {
  question = "How satisfied were you with the"
  var desk = Desk.of("Name,{question} price,{question} service", "Ann,1,2", "Ann,1,4")
  screen = desk.press("")
  expect screen.contains("price") and screen.contains("service")
}

test "the whole of a field's name is shown beside its values, above a typed one and in the tally" {
  words = numbered_words("n", each(1..=30))
  var desk = Desk.of("Name,{words.join(" ")}", "Ann,1", "Ann,2")
  screen = desk.press(each("", "e", "\t\t"))
  expect words.all(word => screen.contains(word))
}

test "a shift is previewed, accepted and then shown as it was typed" {
  var desk = Desk.new("{ann} ,Bo,57 {cy}")
  expect desk.press("").contains("> Name Bo (blank) Bo Age 57 ↑ Bo 57 Town York ↑ 57 ?")
  expect desk.press("y").contains("Name Bo Bo Bo Age 57 57 57 > Town York (not typed) ?")
  expect desk.press("2t12").contains("Name Bo (blank) Bo Age 57 Bo 57 > Town York 57 ?")
  _ = desk.press("t1")
  expect desk.records() == "{ann} {bo} {cy}"
}

test "a second shift marks the values that it would move, and not those that the first put there" {
  var desk = Desk.of("A,B,C,D,E,F,G", "a,b,c,d,e,f,g", ",a,b,c,,d,e")
  expect desk.press("oyo").contains("C b b b > D ↓ d c c E ↓ e (blank) ? F f d d G g e e")
  expect desk.press("y").contains("D c c c E (not typed) (blank) ? F d d d G e e e")
}
