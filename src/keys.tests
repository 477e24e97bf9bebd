import random
import ./desks { Desk, explored_keys, right }
import ./samples { ann, bo, cy, plot_fields, plots }

test "each kind of finding lists just the keys that work on it" {
  (second, keys, listed) = each(
    ("{bo} {ann} {cy}", "", "y accept n reject space next pair v view box"),
    ("{ann} ,Bo,57 {cy}", "", "y accept n reject o move the other pass s split pair v view box"),
    (
      "{ann} ,Bo,57 {cy}",
      "y",
      "1 use first e type it s split pair t show as typed v view box u undo",
    ),
    ("{ann} ,Bo,57 {cy}", "yt", "e type it s split pair t show as moved v view box u undo"),
    ("{ann} {bo} Cy,91,Hull", "", "1 use first 2 use second e type it s split pair v view box"),
    ("{ann} {bo}", "", "1 use first e type it k keep sheet d drop sheet p pair it v view box"),
    (
      "{ann} {bo}",
      "k\t{right}{right}",
      "1 use first e type it d drop sheet p pair it v view box u undo",
    ),
    ("{ann} {bo}", "d\t{right}{right}", "k keep sheet p pair it v view box u undo"),
    ("{ann} {bo}", "d", "u undo"),
  )
  var desk = Desk.new(second, (120, 24))
  expect desk.press(keys).cut_text("╯ ").1 == "{listed} tab next view q quit"
}

test "no key of a lone sheet is parted from its words" {
  var desk = Desk.of(plot_fields, plots, plots, (each(80, 40), 24))
  screen = desk.screen_after("\ts")
  listed = "2 use second,e type it,k keep sheet,d drop sheet,p pair it,v view box,u undo,"
    + "tab next view,q quit"
  for key in listed.split(',') { expect screen.contains(key) }
}

test "each key of the page and its dialogs is whole, at every width that has room for it" {
  (keys, narrowest, listed) = each(
    ("", 21, "y accept,n reject,o move the other pass,s split pair,v view box,q quit"),
    ("y", 15, "1 use first,e type it,t show as typed,u undo,tab next view,q quit"),
    ("{right}", 13, "k keep sheet,d drop sheet,p pair it,v view box,tab next view,q quit"),
    ("\t\t", 13, "tab next view,q quit"),
    ("v", 14, "↑ ↓ scroll,Esc close"),
    ("ye", 16, "Enter settle,Esc cancel"),
    ("sp", 22, "enter pair,escape cancel"),
  )
  var desk = Desk.new("{ann} ,Bo,57")
  _ = desk.press(keys)
  for columns in narrowest..=110 {
    desk.session.resize((columns, 24))
    screen = desk.screen_after("")
    for key in listed.split(',') { expect screen.contains(key) }
  }
}

test "a key decides what the screen shows, and undo retraces every review" (seed: u16) {
  var rng = random.new(seed)
  some_rules = "A,date\nB,unique\nG,choice,u"
  (alike, rules) = each(("", ""), ("", some_rules), ("a,b,1,2,3,4,5 a,b,6,7,8,9,0", some_rules))
  var desk = Desk.of(
    "A,B,C,D,E,F,G",
    "{alike} a,b,c,d,e,f,g h,i,j,k,l,m,n o,p,q,r,s,t,u",
    "{alike} ,a,b,c,,d,e o,p,q,r,s,t,x",
    rules: rules,
  )
  var earlier = List<Review>()
  _ = desk.press("")
  for _ in 0..40 {
    (before, shown) = (copy desk.page.comparison, desk.words())
    key = desk.press_one_of(explored_keys, edit rng)
    after = desk.page.comparison
    made =
      after.history.decisions[min(before.history.decisions.size, after.history.decisions.size)..]
    if key == "u" and earlier.pop() is some(previous) {
      expect after.review == previous
    } else if made is [decision] {
      earlier.push(before.review)
      expect_shown(shown, key, decision, before, after)
    } else {
      expect after.review == before.review and after.history == before.history
    }
  }
}

fn expect_shown(screen: Str, key: Str, decision: Decision, before: Comparison, after: Comparison) {
  match decision {
    :settle(place, value) => {
      expect screen.contains("> {before.form.fields[place.box]} ")
      expect value == selected_cells(screen)[if key == "1" { 0 } else { 1 }]
    }
    :shift(pair, shift) => {
      expect key == "y" and screen.contains("The {shift.side.name} pass's marked values")
      expect screen.contains(
        if shift.to < shift.from { "Move them up?" } else { "Move them down?" }
      )
      typed = before.review.passes.sheets(shift.side)[pair.sheet(shift.side)]
      arrow = if shift.to < shift.from { "↑" } else { "↓" }
      expect typed[shift.from..shift.from + shift.count].all(
        value => screen.contains("{arrow} {value} ")
      )
      place = Place { row: pair.row(), box: before.box }
      value = after.review.value(place)
      expect selected_cells(screen)[2] == (value else "?")
      expect (selected_cells(screen)[3] == "(queried)") == after.review.is_queried(place)
    }
    :allow(place, allowance) => {
      expect key == "a" and screen.contains("> {before.form.fields[place.box]} ")
      expect allowance.value == selected_cells(screen)[2] and screen.contains("a allow it")
      expect before.review.is_queried(place) and after.review.verified(place) == allowance.value
    }
    :allow_all(place, rows, allowance) => {
      expect key == "A" and screen.contains("> {before.form.fields[place.box]} ")
      expect allowance.value == selected_cells(screen)[2]
      expect screen.contains("A allow all {rows.size} ") and rows.has(place.row)
      for row in rows {
        alike = Place { row, box: place.box }
        expect before.review.is_queried(alike) and after.review.verified(alike) == allowance.value
      }
    }
    :keep_or_drop(_, fate) => expect screen.contains("{key} {fate.name} sheet")
    :split(_) => expect key == "s"
    :join(_) => expect key == "p\r" or (key == "y" and screen.contains("Pair the first pass's"))
    :reject_join(_) | :reject_shift(_, _) => expect key == "n" and after.review == before.review
  }
}

// Returns the selected line's two values and what's beside them, each of which has to be one word.
// Then comes the next word, which is the box's mark if it has one.
fn selected_cells(screen: Str) -> List<Text> {
  line =
    screen.replace("(not typed)", "(moved)").replace("↑ ", "").replace("↓ ", "").cut_text("> ").1
  var cells: List<Text> = (line else panic("a box is selected")).words()
    .map(word => if word == "(blank)" { "" } else { copy word })

  // The column of a pass that has no sheet is empty.
  for side in Side.all {
    if screen.contains("{side.title}: none") { cells.insert(Int(side) + 1, "(no sheet)") }
  }

  cells[1..5]
}
