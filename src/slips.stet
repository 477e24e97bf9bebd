// How alike two values are. This guides suggestions and highlighting, and never verifies anything.
import unicode

// A slip is a wrong, missing or extra character, or two that have changed places.
const longest_slip = 2

// Returns how many items the two have in common at the start, and how many more at the end.
pub fn common_ends<T: Equal>(a: [T], b: [T]) -> (Size, Size) {
  claim result.0 + result.1 <= min(a.size, b.size)
  claim every at in 0..result.0 { a[at] == b[at] }
  claim every at in a.size - result.1..a.size { a[at] == b[at - a.size + b.size] }
  claim result.0 == min(a.size, b.size) or a[result.0] != b[result.0]

  shorter = min(a.size, b.size)
  var start: Size = 0, end: Size = 0
  while start < shorter and a[start] == b[start] { start += 1 }
  while start + end < shorter and a[a.size - 1 - end] == b[b.size - 1 - end] { end += 1 }
  (start, end)
}

// A value with its case folded away, ready to be compared many times.
pub type Spelling = List<Char>

pub fn spelling(value: Str) -> Spelling { unicode.fold_simple(value).char_list() }

// Returns whether two values are the same but for one slip, which leaves at least half of them.
pub fn are_alike(a: [Char], b: [Char]) -> Bool {
  (start, end) = common_ends(a, b)
  changed = max(a.size, b.size) - start - end
  changed <= longest_slip and changed <= start + end
}

test "a slip is told from another value" {
  (a, b, is_slip) = each(
    ("Leeds", "LEEDS", true),
    ("Leeds", "Leds", true),
    ("1234", "1324", true),
    ("Zoë", "Zoe", true),
    ("Leeds", "York", false),
    ("Y", "N", false),
    ("", "7", false),
    ("1234567", "2234568", false),
  )
  expect are_alike(spelling(a), spelling(b)) == is_slip
  expect are_alike(spelling(b), spelling(a)) == is_slip
}
