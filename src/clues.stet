// Finds sheets that give each other away, wherever they are in the two stacks.
import ./likeness { Likeness, ValueId }
import ./pairing { Pair }

type Clue = value(ValueId) | sheet(List<ValueId>)

// Returns the pairs that have a value, or all of their values, in common with no other sheet.
pub fn pairs(likeness: Likeness) -> List<Pair> {
  in_second = sole_holders(likeness.second)
  var found = Set<Pair>()
  for clue, holder in sole_holders(likeness.first) {
    if holder is some(first) and in_second.get(clue) is some(some(second)) {
      found.add(Pair { first, second })
    }
  }

  found.keys()
}

// Gives the sheet that has each clue, or none if several have it.
fn sole_holders(sheets: [List<ValueId>]) -> Map<Clue, Size?> {
  var holders = Map<Clue, Size?>()
  for at, sheet in sheets {
    for clue in sheet.map(id => Clue.value(id)) + [Clue.sheet(sheet)] {
      edit holder = holders.get_or_insert(clue, at)
      if holder != at { holder = none }
    }
  }

  holders
}
