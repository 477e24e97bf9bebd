import ./samples { pair, passes_of }

// Compares the first of these sheets with the way that the second clerk typed it.
fn are_told_apart(paper: Str, typed: Str) -> Bool {
  likeness = Likeness.new(passes_of(paper, "{typed} {paper.cut(' ').1 else ""}"))
  Names.new(likeness).are_strangers(likeness, pair(0, 0))
}

test "sheets that share a name aren't strangers, whatever else differs" {
  paper = "Ann,Y,Y,Y,Y,Y Bo,Y,Y,Y,Y,Y Cy,N,N,N,N,N"
  expect not are_told_apart(paper, "Ann,N,N,N,N,N")
}

test "an answer that only one sheet happens to have isn't a name" {
  expect are_told_apart("Ann,Y,Y,Y Bo,N,N,N Cy,N,N,N", "Di,Y,N,Y")
}

test "a different name counts as three differences, unless it's mistyped or shifted" {
  paper = "Ann,Leeds,42 Bo,Leeds,42 Cy,Hull,19"
  expect are_told_apart(paper, "Di,Leeds,19")
  expect not are_told_apart(paper, each("Di,Leeds,42", "Anne,Hull,19", "Leeds,42,"))
}

test "a serial number isn't a slip for the next" {
  paper = "1010,Y,Y,Y,Y,Y,Y,Y 1012,Y,Y,Y,Y,Y,Y,Y 1013,N,N,N,N,N,N,N"
  expect not are_told_apart(paper, "1011,N,Y,Y,Y,Y,Y,Y")
  expect are_told_apart(paper, "1011,N,Y,Y,N,Y,Y,Y")
  expect not are_told_apart(paper, "{each("1910", "101")},N,Y,Y,N,Y,Y,Y")
}

test "without names, sheets may have three differences, and one for every eight filled boxes" {
  (extra, allowed) = each(("", 3), (",,", 3), (",Y", 4))
  paper = "Y,Y,Y,Y,Y,Y,Y{extra} N,Y,N,Y,N,Y,N{extra} Y,N,Y,N,Y,N,Y{extra}"
  count = each(0..=7)
  typed = "N,".repeat(count) + "Y,".repeat(7 - count)
  expect are_told_apart(paper, typed.trim_suffix(",") + extra) == (count > allowed)
}
