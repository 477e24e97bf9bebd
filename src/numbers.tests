import decimal { Unbounded }

test "nothing else is a number" {
  text =
    each("", "-", ".", "1.", ".5", "-.5", "+1", "--1", "1-", "1e2", "1,000", "1.2.3", " 1", "٣")
  expect parse(text) is none
}

test "numbers compare as exact decimals do" {
  var written = List<Text>()
  for sign in ["", "-"] {
    for whole in ["0", "00", "9", "09", "10", "19", "100", "99999999999999999999999"] {
      for fraction in ["", ".0", ".05", ".5", ".50", ".55", ".000000000000000000001"] {
        written.push("{sign}{whole}{fraction}")
      }
    }
  }

  for a in written {
    for b in written {
      (some(ours), some(theirs)) = (parse(a), parse(b)) else panic("both are numbers")
      order = exact(a).compare(exact(b))
      expect ours.is_at_most(theirs) == (order <= 0) and (ours == theirs) == (order == 0)
    }
  }
}

fn exact(text: Str) -> Unbounded { Unbounded.read(text) else panic("it's a number") }
