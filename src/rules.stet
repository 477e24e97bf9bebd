// What a field's values have to be like.
import time
import ./numbers { Number }

// A limit, as it was written.
pub type Limit = Text where numbers.parse(it) is not none

pub type Rule = required | number(low: Limit, high: Limit) | date | choice(List<Text>) | unique

// Each box's rules, in the order that they were written. A batch that was never given any has no
// lists at all.
pub data Rules { by_box: List<List<Rule>> = [] }

pub fn Rules.on(self, box: Size) -> [Rule] {
  if box < @by_box.size { @by_box[box] } else { [] }
}

pub fn Rules.is_empty(self) -> Bool { @by_box.all(listed => listed.is_empty()) }

pub fn number_of(limit: Limit) -> Number { numbers.parse(limit) else panic("a limit is a number") }

// The word for it in a rules file.
pub fn Rule.kind(self) -> Str {
  match self {
    :required => "required"
    :number(_, _) => "number"
    :date => "date"
    :choice(_) => "choice"
    :unique => "unique"
  }
}

// `is_shared` says whether another sheet has this value in the same field.
pub fn Rule.is_broken_by(self, value: Str, is_shared: Bool) -> Bool {
  claim never panics
  claim terminates
  claim if value.is_empty() { result == (self is :required) }
  claim if self is :unique { result == (is_shared and value != "") }
  claim if self is :choice(listed) {
    result == (value != "" and every choice in listed { choice != value })
  }

  if value.is_empty() { return self is :required }
  match self {
    :required => false
    :number(low, high) => {
      number = numbers.parse(value) else return true
      not (number_of(low).is_at_most(number) and number.is_at_most(number_of(high)))
    }
    :date => not (time.Date.parse(value) is some(date) and date.year > 0)
    :choice(choices) => not choices.has(value)
    :unique => is_shared
  }
}

// A rule is the same however its limits are spelled, and in whatever order its choices come.
pub fn Rule.is_same_as(self, other: Rule) -> Bool {
  claim never panics
  claim terminates

  if self == other { return true }
  match (self, other) {
    (:number(low, high), :number(other_low, other_high)) => {
      number_of(low) == number_of(other_low) and number_of(high) == number_of(other_high)
    }
    (:choice(ours), :choice(theirs)) => in_order(ours) == in_order(theirs)
    else => false
  }
}

fn in_order(choices: [Text]) -> List<Text> {
  var sorted = choices.sorted()
  sorted.dedup()
  sorted
}
