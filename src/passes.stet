// What the clerks type.
import unicode

// One value for each of the form's boxes.
pub type Sheet = List<Text>

pub table Side | title: Str {
  first        | "First pass"
  second       | "Second pass"
}

pub fn Side.other(self) -> Side {
  if self is :first { :second } else { :first }
}

// Both passes, once they're finished.
pub data Passes { box_count: Size, first: List<Sheet>, second: List<Sheet> }
  where first.all(sheet => sheet.size == box_count), second.all(sheet => sheet.size == box_count)

pub fn Passes.sheets(self, side: Side) -> [Sheet] {
  match side {
    :first => @first
    :second => @second
  }
}

// Takes out the differences that nobody could see on a screen, so that they aren't reported.
pub fn tidy(typed: Str) -> Text { unicode.nfc(unicode.trim(typed)) }

pub fn is_blank(sheet: [Text]) -> Bool { sheet.all(value => value.is_empty()) }

expect tidy("  Zoe\u{308} van Dam\u{a0}") == "Zoë van Dam"
