import random
import ./passes { Sheet, Side }
import ./samples { pair, passes_of }

fn comparison_of(first: Str, second: Str) -> Comparison {
  Comparison.new(Form.new(["Name", "Town", "Age"]), passes_of(first, second), none)
}

fn with_slips() -> Comparison {
  comparison_of("Ann,Leeds,42 Bo,York,57 Cy,Hull,19", "Anne,Leeds,24 Bo,York,57 Cy,Hul,19")
}

// Settles the selected box of this row, as the page does.
pub fn settle(edit comparison: Comparison, row: Row, value: Str) {
  comparison.decide(:settle(Place { row, box: comparison.box }, value))
}

test "settling goes on to the next difference, and then to the next sheet" {
  var comparison = with_slips()
  expect (comparison.listing.open_count, comparison.listing.record_count, comparison.box)
    == (2, 1, 0)
  settle(edit comparison, pair(0, 0).row(), "Ann")
  expect comparison.current() == :differences(pair(0, 0), 1) and comparison.box == 2
  settle(edit comparison, pair(0, 0).row(), "42")
  expect comparison.current() == :differences(pair(2, 2), 1) and comparison.box == 1
  settle(edit comparison, pair(2, 2).row(), "Hull")
  expect comparison.current() is none and comparison.listing.record_count == 3
}

test "undoing goes back to the box that was settled" {
  var comparison = with_slips()
  settle(edit comparison, pair(0, 0).row(), "Ann")
  settle(edit comparison, pair(0, 0).row(), "42")
  comparison.undo()
  expect comparison.current() == :differences(pair(0, 0), 1) and comparison.box == 2
  comparison.undo()
  comparison.undo()
  expect comparison.review == with_slips().review
}

test "undoing a correction on a sheet that isn't listed leaves another sheet's open box selected" {
  var comparison = with_slips()
  comparison.list_all(true)
  comparison.select(1)
  comparison.box = 1
  settle(edit comparison, pair(1, 1).row(), "Yorke")
  comparison.list_all(false)
  comparison.select(0)
  comparison.undo()
  expect comparison.current() == :differences(pair(0, 0), 2) and comparison.box == 0
}

test "undo selects the box that was settled, or else one that's waiting" (seed: u16) {
  var rng = random.new(seed), comparison = with_slips(), places = List<Place>()
  comparison.list_all(true)
  for _ in 0..4 {
    (sheet, box) = (rng.below(3), rng.below(3))
    comparison.select(sheet)
    comparison.box = box
    settle(edit comparison, pair(sheet, sheet).row(), "x")
    places.push(Place { row: pair(sheet, sheet).row(), box })
  }

  for undone in places.reversed() {
    comparison.list_all(rng.below(2) == 0)
    comparison.undo()
    finding = comparison.current() else continue
    selected = Place { row: finding.row(), box: comparison.box }
    expect selected == undone or comparison.review.verified(selected) is none
  }
}

test "listing every sheet keeps the selection" {
  var comparison = with_slips()
  comparison.select(1)
  comparison.list_all(true)
  expect comparison.listing.findings.size == 3 and comparison.selected == 2
}

// One clerk's pass over the paper: what was typed, and which paper each sheet came from.
type Clerk { sheets: List<Sheet> = [], papers: List<Size> = [] }

// The clerk makes mistakes only on every other paper, so that the two never make the same one.
fn Clerk.new(paper: [Sheet], side: Side, edit rng: random.Rng) -> Clerk {
  var clerk = Clerk {}
  for at, original in paper {
    var sheet = copy original, copies = 1
    if at % 2 == Int(side) {
      match rng.below(10) {
        0 => copies = 0
        1 => copies = 2
        2 | 3 => sheet[rng.below(sheet.size)] += "x"
        4 => {
          sheet.insert(rng.below(sheet.size), "")
          _ = sheet.pop()
        }
        5 => {
          _ = sheet.remove(rng.below(sheet.size))
          sheet.push("")
        }
        else => {}
      }
    }

    clerk.sheets.grow_by(copies, sheet)
    clerk.papers.grow_by(copies, at)
  }

  (a, b) = (rng.below(clerk.sheets.size), rng.below(clerk.sheets.size))
  clerk.sheets.swap(a, b)
  clerk.papers.swap(a, b)
  clerk
}

// Deals with the selected finding by looking at the paper, and takes every realignment on trust.
fn supervise(edit comparison: Comparison, finding: Finding, paper: [Sheet], clerks: [Clerk]) {
  row = finding.row()
  source = paper_of(row, clerks)
  match finding {
    :realign(realignment) => comparison.decide(:join(realignment.pairs))
    :shift(sheets, shift) => {
      is_wrong = clerks[Int(shift.side)].sheets[sheets.sheet(shift.side)] != paper[source]
      comparison.decide(:shift(sheets, if is_wrong { shift } else { shift.other_way() }))
    }
    :lone(_) if clerks[Int(row.holder().other())].papers.has(source) => {
      comparison.decide(:keep_or_drop(row, :drop))
    }
    :lone(_) => comparison.decide(:keep_or_drop(row, :keep))
    else => settle(edit comparison, row, paper[source][comparison.box])
  }
}

fn paper_of(row: Row, clerks: [Clerk]) -> Size {
  clerks[Int(row.holder())].papers[row.sheet(row.holder()) else panic("every row has a sheet")]
}

test "whatever the clerks get wrong, the records end up the same as the paper" (seed: u16) {
  var rng = random.new(seed)
  paper: List<Sheet> = List.filled_by(30, _ => List.filled_by(6, _ => "{rng.below(1_000_000_000)}"))
  clerks = Side.all.map(side => Clerk.new(paper, side, edit rng))
  passes = Passes { box_count: 6, first: clerks[0].sheets, second: clerks[1].sheets }
  var comparison = Comparison.new(Form.new(["a", "b", "c", "d", "e", "f"]), passes, none)
  while comparison.current() is some(finding) { supervise(edit comparison, finding, paper, clerks) }
  expect comparison.review.records().map(record => record.values).sorted() == paper.sorted()
}
