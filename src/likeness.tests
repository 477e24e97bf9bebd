import ./samples { pair, passes_of }

test "a slip or a shift leaves two sheets alike, and another sheet isn't" {
  likeness = Likeness.new(
    passes_of("Ann,Leeds,42,x", "ann,LEEDS,42,x Anne,Leds,42,x ,Ann,Leeds,42 Bo,York,57,y")
  )
  expect likeness.percent(pair(0, 0)) == 100
  expect likeness.percent(pair(0, 1)) == 66 and likeness.percent(pair(0, 2)) > 70
  expect likeness.percent(pair(0, 3)) == 0
}

test "blanks and values that are on every sheet count for little" {
  stack = "Ann,Leeds,UK,,, Bo,York,UK,,, Cy,Hull,UK,,, Di,Bath,UK,,,"
  expect Likeness.new(passes_of(stack, stack)).percent(pair(0, 1)) < 20
}

test "blank sheets can be compared" {
  likeness = Likeness.new(passes_of(",", ", a,"))
  expect likeness.percent(pair(0, 0)) == 100 and likeness.percent(pair(0, 1)) == 0
}

test "a shifted run is one difference, plus the boxes that it's out by" {
  (typed, count) = each(
    ("a,b,c,d,e,f,g,h", 0),
    ("a,x,c,d,e,f,g,y", 2),
    ("a,,b,c,d,e,f,g", 2),
    ("a,c,d,x,f,g,h,", 3),
    (",,,a,b,c,d,e", 4),
    (",a,b,d,f,g,h,", 4),
    ("s,t,u,v,w,x,y,z", 8),
  )
  expect Likeness.new(passes_of("a,b,c,d,e,f,g,h", typed)).differences(pair(0, 0)) == count
  expect Likeness.new(passes_of(typed, "a,b,c,d,e,f,g,h")).differences(pair(0, 0)) == count
}
