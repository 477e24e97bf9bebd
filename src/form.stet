// The paper form that every sheet in a batch is a copy of.
import json { Json }
import unicode

// The name of each box, from the top of the sheet down.
pub type Form { pub readonly fields: List<Text> } where fields.size > 0

pub Form is Json { is_saved = true }

pub type FormError = no_fields | blank_name | repeated_name(Text)

pub FormError is Shown {
  fn text(self) -> LogLine {
    match self {
      :no_fields => "a form needs at least one field"
      :blank_name => "a field's name can't be blank"
      :repeated_name(name) => "two fields are called {name}"
    }
  }
}

// The names become the columns of the records, so they have to tell the boxes apart.
pub fn Form.new(names: [Text]) -> Form {
  var fields = List<Text>(), seen = Set<Text>()
  for name in names {
    field = unicode.trim(name)
    if field.is_empty() { fail FormError.blank_name }
    if not seen.add(unicode.name_key(field)) { fail FormError.repeated_name(field) }
    fields.push(field)
  }

  if fields.is_empty() { fail FormError.no_fields }
  Form { fields }
}

expect Form.new([" Name ", "Town"]).fields == ["Name", "Town"]
expect Form.new([]) fails FormError.no_fields
expect Form.new(["Name", " "]) fails FormError.blank_name
expect Form.new(["Name", "NAME"]) fails FormError.repeated_name("NAME")
