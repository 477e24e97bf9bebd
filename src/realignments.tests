import ./samples { pair }

// Plans for a second pass that typed the first's sheets in this order.
fn plan_for(order: [Size]) -> Plan {
  plan(List.filled_by(order.size, at => pair(order[at], at)).sorted_by(found => found.first))
}

fn causes(order: [Size]) -> List<(Cause, Size)> {
  plan_for(order).realignments.map(realignment => (realignment.cause, realignment.pairs.size))
}

test "sheets that are in place need no suggestion" {
  expect plan_for([0, 1]) == Plan { in_place: [0, 1] }
}

test "each mistake is one suggestion, however many sheets it displaces" {
  expect causes([0, 2, 1, 3]) == [(:swapped, 2)]
  expect causes([4, 1, 2, 3, 0]) == [(:swapped, 2)]
  expect causes([4, 3, 2, 1, 0]) == [(:reversed, 5)]
  expect causes([0, 2, 3, 4, 5]) == [(:out_of_step([Row.lone(:first, 1)]), 4)]
  expect plan([pair(0, 1)]).realignments[0].cause == :out_of_step([Row.lone(:second, 0)])
}

test "a swap after a missed sheet doesn't split the sheets around it" {
  expect causes([1, 2, 4, 3, 5]) == [(:out_of_step([Row.lone(:first, 0)]), 3), (:swapped, 2)]
}

test "a sheet that was typed late isn't called missed" {
  expect causes([1, 2, 3, 0]) == [(:moved, 1), (:out_of_step([]), 3)]
}

type Sheet = Size where it < 12

test "every pair is planned once, and only equal numbers skip the supervisor" (drawn: List<Sheet>) {
  order = Set.of(drawn.map(sheet => Size(sheet))).keys()
  found = plan_for(order)
  planned = found.in_place.map(sheet => pair(sheet, sheet))
    + found.realignments.flat_map(realignment => realignment.pairs)
  expect planned.sorted_by(each_pair => each_pair.second).map(each_pair => each_pair.first) == order
}
