// Numbers as they're written on a form. They're compared digit by digit, exactly at any length.

// Zeros that add nothing are left out, and zero has no sign, so equal numbers are `==`.
pub type Number { is_negative: Bool, whole: Str, fraction: Str }

// Reads an optional minus, digits, and optionally a point and more digits.
pub fn parse(text: Str) -> Number? {
  (before, after) = text.trim_prefix("-").cut('.')
  if not is_digits(before) or (after is some(digits) and not is_digits(digits)) { return none }

  var whole = before, fraction = after else ""
  while whole.strip_prefix("0") is some(rest) {
    decreases whole.size

    whole = rest
  }

  while fraction.strip_suffix("0") is some(rest) {
    decreases fraction.size

    fraction = rest
  }

  is_zero = whole.is_empty() and fraction.is_empty()
  Number { is_negative: text.starts_with("-") and not is_zero, whole, fraction }
}

fn is_digits(text: Str) -> Bool {
  not text.is_empty() and text.bytes.all(byte => byte.is_digit())
}

pub fn Number.is_at_most(self, other: Number) -> Bool {
  if @is_negative != other.is_negative { return @is_negative }
  ours = (@whole.size, @whole, @fraction)
  theirs = (other.whole.size, other.whole, other.fraction)
  if @is_negative { ours >= theirs } else { ours <= theirs }
}
