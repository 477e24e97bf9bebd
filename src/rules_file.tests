import ./samples { visit_fields, visit_rules }

fn parsed(text: Str) -> Rules { parse(text, Form.new(samples.sheet(visit_fields))) }

test "each field has its rules in the file's order" {
  expect parsed(visit_rules).by_box
    == [[:required, :unique], [], [:date], [:number("30", "220")], [:choice(["Y", "N"])]]
  expect parsed("Id,unique\nId,number,-1,-1.0").on(0) == [:unique, :number("-1", "-1.0")]
}

test "a byte order mark, blank lines, spaces and empty cells at the end are ignored" {
  untidy = "\u{feff} \"ID\" ,required,,\r\n\r\n \t\r\n,,,\r\npulse, number , 30,\" 220 \", \r\n"
    + "Seen,date\nSmoker,choice, \"Y\" ,N,\n\nId,unique"
  expect parsed(untidy) == parsed(visit_rules)
  expect parsed("{visit_rules}name, required,,").on(1) == [:required]
  expect parsed(each("", "\u{feff}", "\n \n")).is_empty()
}

test "a choice may hold a comma, and is spelled as a typed value would be" {
  expect parsed("Name,choice,\"Lee, Ann\",Zoe\u{308}").on(1) == [:choice(["Lee, Ann", "Zoë"])]
}

test "a bad line is named" {
  (line, problem) = each(
    ("Weight,required", Problem.unknown_field("Weight")),
    (",required", Problem.unknown_field("")),
    ("Name,time", Problem.unknown_rule),
    ("Name", Problem.unknown_rule),
    ("Name,number,9,1", Problem.reversed_limits),
    ("Name,number,-1,-9", Problem.reversed_limits),
    ("Name,number,1", Problem.needs_limits),
    ("Name,number,1,2,3", Problem.needs_limits),
    ("Name,number,1,1e2", Problem.needs_limits),
    ("Name,choice", Problem.needs_choices),
    ("Name,choice,Y,,N", Problem.needs_choices),
    ("Name,required,yes", Problem.takes_nothing("required")),
    ("Id,unique", Problem.repeated("Id", "unique")),
    ("pulse,number,1,2", Problem.repeated("Pulse", "number")),
    ("Name,choice,\"Y\nName,date", Problem.not_csv(:unclosed_quote)),
  )
  expect parsed("{visit_rules}{line}\n") fails BadLine { line: 6, problem }
}

test "blank lines, and line breaks in a cell, count toward a line's number" {
  expect parsed("\nName,choice,\"a\nb\"\n\nName,time") fails BadLine { line: 5, .. }
}
