// Reads rules from CSV, in which each line is a field's name, a rule and the rule's arguments.
import csv
import unicode
import ./form { Form }
import ./passes
import ./rules { Limit, Rule, Rules }

pub type Problem =
  | not_csv(csv.ErrorKind)
  | unknown_field(Text)
  | unknown_rule
  | takes_nothing(kind: Text)
  | needs_limits
  | reversed_limits
  | needs_choices
  | repeated(field: Text, kind: Text)

pub data BadLine { line: Size, problem: Problem }

pub BadLine is Shown {
  fn text(self) -> LogLine { "line {@line}: {reason(@problem)}" }
}

fn reason(problem: Problem) -> LogLine {
  match problem {
    :not_csv(kind) => "{kind.message()}"
    :unknown_field(name) => "the form has no field called {name}"
    :unknown_rule => "the rule has to be required, number, date, choice or unique"
    :takes_nothing(kind) => "nothing can follow {kind}"
    :needs_limits => "number needs two limits, written like 30 or -2.5"
    :reversed_limits => "the lower limit has to come first"
    :needs_choices => "choice needs one or more choices, and none can be blank"
    :repeated(field, kind) => "there's already a {kind} rule for {field}"
  }
}

pub fn parse(text: Str, form: Form) -> Rules {
  names = form.fields.map(field => unicode.name_key(field))
  var by_box = List.filled(names.size, List<Rule>())
  for (line, cells) in numbered_lines(text) {
    box = names.find(unicode.name_key(cells[0]))
      else fail BadLine { line, problem: :unknown_field(cells[0]) }
    rule = parse_rule(cells[1..]) catch problem { fail BadLine { line, problem } }
    if by_box[box].any(earlier => earlier.kind() == rule.kind()) {
      fail BadLine { line, problem: :repeated(form.fields[box], rule.kind()) }
    }

    by_box[box].push(rule)
  }

  Rules { by_box }
}

// Returns the cells of each line that has any. They're tidied as a clerk's values are, or a choice
// might be one that nobody could type.
fn numbered_lines(text: Str) -> List<(Size, List<Text>)> {
  strict = csv.repair(text, ',', csv.Leniency { trim_around_quotes: true })
  var reader = csv.reader(strict, ','), lines = List<(Size, List<Text>)>()
  while reader.next() catch e { fail BadLine { line: e.line, problem: :not_csv(e.kind) } } {
    cells = reader.row.map(cell => passes.tidy(cell))
    last = cells.find_last_where(cell => not cell.is_empty()) else continue
    lines.push((reader.line, cells[..last + 1]))
  }

  lines
}

fn parse_rule(cells: [Text]) -> Rule {
  match cells {
    ["required"] => :required
    ["date"] => :date
    ["unique"] => :unique
    ["required" | "date" | "unique", ..] => fail Problem.takes_nothing(cells[0])
    ["number", ..] => parse_limits(cells[1..])
    ["choice", ..] => {
      if cells.size == 1 or cells.has("") { fail Problem.needs_choices }
      :choice(cells[1..])
    }
    else => fail Problem.unknown_rule
  }
}

fn parse_limits(cells: [Text]) -> Rule {
  [some(low), some(high)] = cells.map(cell => Limit.of(cell)) else fail Problem.needs_limits
  if not rules.number_of(low).is_at_most(rules.number_of(high)) { fail Problem.reversed_limits }
  :number(low, high)
}
