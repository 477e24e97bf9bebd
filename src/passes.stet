// What the clerks type.
import unicode

// One value for each of the form's boxes.
pub type Sheet = List<Text>

pub table Side | title: Str {
  first        | "First pass"
  second       | "Second pass"
}

// Takes out the differences that nobody could see on a screen, so that they aren't reported.
pub fn tidy(typed: Str) -> Text { unicode.nfc(unicode.trim(typed)) }

pub fn is_blank(sheet: [Text]) -> Bool { sheet.all(value => value.is_empty()) }

expect tidy("  Zoe\u{308} van Dam\u{a0}") == "Zoë van Dam"
