import ./form { Form }
import ./passes { Sheet }
import ./rules_file
import ./samples { numbered_words, visit_fields, visit_rules }

const up = "\x1b[A"
const page_up = "\x1b[5~"
const page_down = "\x1b[6~"
const control_d = "\x04"
const control_u = "\x15"

type Desk { keying: Keying, session: ui.Session }

fn Desk.new(
  fields: [Text],
  take sheets: List<Sheet> = [],
  size: (Int, Int) = (80, 12),
  rules: Str = "",
) -> Desk {
  form = Form.new(fields)
  keying = Keying.new(form, :first, sheets, rules_file.parse(rules, form))
  Desk { keying, session: ui.Session.new(size) }
}

// Types the keys, and returns what's on the screen.
fn Desk.press(edit self, keys: Str) -> Text {
  @session.send_keys(keys)
  @session.render((edit provider) => with ui.View = edit provider { show(edit @keying) }).text()
}

fn after_typing(keys: Str) -> List<Sheet> {
  var desk = Desk.new(["Name", "Town"])
  _ = desk.press(keys)
  desk.keying.typed_sheets()
}

test "Enter goes through the boxes, and once more turns the sheet" {
  expect after_typing("Ann\rLeeds\r\r Bo \r\r\r") == [["Ann", "Leeds"], ["Bo", ""]]
}

test "a clerk can go back to a box or a sheet" {
  expect after_typing("An\rLeeds{up}n\t\t\rBo{page_up}\r{control_u}York{page_down}b")
    == [["Ann", "York"], ["Bob", ""]]
}

test "blank sheets are left out" {
  expect after_typing("\r\r\rAnn{page_down}{page_down}Bo{page_up}{control_u}") == [["Bo", ""]]
}

test "values that are a box too low don't run on to the next sheet" {
  var desk = Desk.new(["Name", "Town"])
  expect desk.press("\rAnn\rLeeds\r").contains("That wasn't kept")
  expect not desk.press("\rBo\rYork").contains("That wasn't kept")
  expect desk.keying.typed_sheets() == [["", "Ann"], ["Bo", "York"]]
}

test "a pass carries on after its last value" {
  var desk = Desk.new(["Name", "Town"], [["Ann", "Leeds"], ["Bo", ""]])
  expect desk.press("York").contains("First pass: sheet 2 of 2")
  expect desk.keying.typed_sheets() == [["Ann", "Leeds"], ["Bo", "York"]]
}

test "finishing asks first, and an empty pass can't be finished" {
  var desk = Desk.new(["Name"])
  expect desk.press("{control_d}y").contains("Nothing has been typed")
    and not desk.keying.is_finished
  expect desk.press("nAn{control_d}").contains("It has 1 sheet.")
  _ = desk.press("nn{control_d}y")
  expect desk.keying.is_finished and desk.session.has_quit()
  expect desk.keying.typed_sheets() == [["Ann"]]
}

test "no key is lost on a form that's longer than the screen" (rows: u8) {
  values = List.filled_by(20, box => "v{box}")
  var desk = Desk.new(values, size: (40, Int(rows) % 16))
  _ = desk.press("{values.join("\r")}\r\r".repeat(2))
  expect desk.keying.typed_sheets() == [values, values]
}

test "questions that begin with the same words can be told apart" {
  var desk = Desk.new(["price", "service"].map(end => "How satisfied were you with the {end}"))
  screen = desk.press("")
  expect screen.contains("price") and screen.contains("service")
}

test "the whole of the current box's name is shown" {
  words = numbered_words("n", each(1..=30))
  var desk = Desk.new(["Name", words.join(" ")])
  screen = desk.press("\r")
  expect words.all(word => screen.contains(word))
}

test "each of a clerk's keys is whole, at every width that has room for it" {
  (keys, narrowest, listed) = each(
    ("", 18, "Enter next box,↑↓ box,PgUp PgDn sheet,Ctrl-D finish pass,Esc save and leave"),
    ("A{control_d}", 22, "y finish,escape keep typing"),
  )
  for columns in narrowest..=90 {
    var desk = Desk.new(["Name"], size: (columns, 24))
    screen = desk.press(keys)
    for key in listed.split(',') { expect screen.contains(key) }
  }
}

fn Desk.of_visits(take sheets: List<Sheet> = []) -> Desk {
  Desk.new(samples.sheet(visit_fields), sheets, (80, 24), visit_rules)
}

// Types the keys, and returns the lines that have a mark.
fn Desk.marked_after(edit self, keys: Str) -> List<Text> {
  screen = @press(keys).replace("│", "")
  screen.lines().filter(line => line.contains("!")).map(line => line.words().list().join(" "))
}

test "a box is marked once it has been left, and not while it's being typed" {
  var desk = Desk.of_visits()
  (pulse, id) = ("Pulse 720 ! must be a number from 30 to 220", "Id S1 ! must be unique")
  expect desk.marked_after("S1\rOkafor\r2026-03-02\r720") == []
  expect desk.marked_after("\r") == [pulse]
  expect desk.marked_after("N\r\rS1") == []
  expect desk.marked_after("\r") == [id]
  expect desk.marked_after(page_up) == [id, pulse]
  expect desk.marked_after("\r\r\r{control_u}7") == [id]
  expect desk.marked_after("2\r") == [id] and desk.keying.sheets[0][3] == "72"
}

test "a required box isn't marked until the clerk has been beyond it" {
  var desk = Desk.new(["Name", "Town", "Age"], rules: "Town,required")
  expect desk.marked_after("Ann\r") == [] and desk.marked_after(up) == []
  expect desk.marked_after(each("\r\r{up}{up}", "{page_down}{page_up}"))
    == ["Town ! a value is required"]
}

test "a pass that's carried on has its marks" {
  var desk = Desk.of_visits([samples.sheet(",Okafor,,,")])
  expect desk.marked_after("") == ["Id ! a value is required"]
}

test "finishing counts each box once, even the current one, but none on a blank sheet" {
  var desk = Desk.new(["Id"], size: (80, 24), rules: "Id,required\nId,unique\nId,number,1,9")
  expect not desk.press("1\r\r{control_d}").contains("rule")
  expect desk.press("nx{control_d}").contains("1 box breaks a rule, first on sheet 2.")
  expect desk.marked_after("n\r\rx\r").size == 2
  expect desk.press(control_d).contains("2 boxes break rules, first on sheet 2.")
}
