// The rule for telling one paper, badly typed, from two people's. Likeness alone can't, since
// strangers agree on half of a yes-or-no form, and their numbers are only a digit apart.
import ./likeness { Likeness, ValueId }
import ./pairing { Pair }

// Sheets that share no name may have this many differences, and one more for every eight boxes that
// either has filled.
const most_differences = 3
const boxes_per_difference = 8

// A different name counts as this many more differences.
const penalty_for_name = 2

// For each sheet, the boxes that hold a name. That's a value which no other sheet of the pass has
// there, apart from exact copies, in a field where most sheets have such a value.
pub type Names { first: List<List<Size>>, second: List<List<Size>> }

pub fn Names.new(likeness: Likeness) -> Names {
  Names {
    first: name_boxes(likeness, likeness.first),
    second: name_boxes(likeness, likeness.second),
  }
}

fn name_boxes(likeness: Likeness, sheets: [List<ValueId>]) -> List<List<Size>> {
  var boxes = List.filled(sheets.size, List<Size>())
  for box in 0..(sheets.first()?.size else 0) {
    var holders = Map<ValueId, Size?>()
    for at, sheet in sheets {
      edit holder = holders.get_or_insert(sheet[box], at)
      if holder is some(earliest) and earliest != at and sheets[earliest] != sheet { holder = none }
    }

    is_own =
      sheets.map(sheet => holders[sheet[box]] is not none and not likeness.is_blank(sheet[box]))
    if 2 * is_own.count(own => own) <= sheets.size { continue }
    for at, own in is_own {
      if own { boxes[at].push(box) }
    }
  }

  boxes
}

// Two sheets are strangers unless they share a name or have few differences.
pub fn Names.are_strangers(self, likeness: Likeness, pair: Pair) -> Bool {
  (a, b) = (likeness.first[pair.first][..], likeness.second[pair.second][..])
  (in_a, in_b) = (@first[pair.first][..], @second[pair.second][..])
  if in_a.any(box => in_b.any(other => a[box] == b[other])) { return false }

  var filled = 0
  for box, id in a {
    filled += Int(not likeness.is_blank(id) or not likeness.is_blank(b[box]))
  }

  to_spare = most_differences + filled / boxes_per_difference - likeness.differences(pair)
  if to_spare < 0 { return true }

  named = in_a.filter(box => in_b.has(box))
  to_spare < penalty_for_name
    and not named.is_empty()
    and not named.any(box => looks_like_a_slip(likeness, pair, box))
}

// One of the two names has been shifted there from another box, or is the other one mistyped. So
// 1920 is a slip for 1020, but 1021 isn't if the sheets beside it have numbers like those.
fn looks_like_a_slip(likeness: Likeness, pair: Pair, box: Size) -> Bool {
  (a, b) = (likeness.first[pair.first][..], likeness.second[pair.second][..])
  if a.has(b[box]) or b.has(a[box]) { return true }

  beside = [-1, 1].flat_map(step => {
    [likeness.first.get(pair.first + step), likeness.second.get(pair.second + step)].filter_map(
      sheet => (try sheet)[box]
    )
  })

  likeness.are_alike(a[box], b[box]) and [a[box], b[box]].any(name => {
    not beside.any(other => likeness.are_in_a_series(name, other))
  })
}
