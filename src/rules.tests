test "a number has to be within its limits, exactly" {
  pulse = Rule.number("30", "220")
  for value in ["30", "220", "072", "220.0"] { expect not pulse.is_broken_by(value, false) }
  for value in ["29.99", "220.000000000000000000001", "-72", "1e2", "72."] {
    expect pulse.is_broken_by(value, false)
  }
}

test "a date has to be real, and written in full" {
  for value in ["2024-02-29", "2000-02-29", "0001-01-01", "9999-12-31"] {
    expect not Rule.date.is_broken_by(value, false)
  }

  value = each("2100-02-29", "2026-02-30", "2026-13-01", "0000-01-01", "2026-3-2", "+026-03-02")
  expect Rule.date.is_broken_by(value, false)
}

test "a choice has to match exactly" {
  smoker = Rule.choice(["Y", "N"])
  expect not smoker.is_broken_by(each("Y", "N"), false)
  expect smoker.is_broken_by(each("y", "YN"), false)
}

test "a blank breaks only `required`, and a shared value only `unique`" {
  rule = each(Rule.required, Rule.number("1", "9"), Rule.choice(["5"]), Rule.unique)
  expect rule.is_broken_by("", true) == (rule is :required)
  expect rule.is_broken_by("5", true) == (rule is :unique)
  expect not rule.is_broken_by("5", false) and not Rule.date.is_broken_by("", true)
}

test "a rule with other limits or choices is another rule" {
  (pulse, smoker) = (Rule.number("30", "220"), Rule.choice(["Y", "N"]))
  expect pulse.is_same_as(:number("030", "220.0")) and smoker.is_same_as(:choice(["N", "Y", "N"]))
  expect not pulse.is_same_as(each(Rule.number("3", "220"), Rule.number("30", "22"), Rule.date))
  expect not smoker.is_same_as(each(Rule.choice(["Y"]), Rule.choice(["Y", "N", "?"])))
}
