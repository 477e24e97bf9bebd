import ./history { History }
import ./review { Fate }
import ./samples { pair, passes_of }

pub fn open_after(first: Str, second: Str, take decisions: List<Decision>) -> List<Finding> {
  passes = passes_of(first, second)
  advice = Advice.new(passes)
  history = History { in_place: advice.plan.in_place, decisions }
  advice.findings(history.replay(passes), history.decisions).filter(finding => finding.is_open())
}

pub const stack = "Ann,42,a@b,x Bo,57,c@d,y Cy,19,e@f,z"
const missed = "Bo,57,c@d,y Cy,91,e@f,z"
pub const shifted = "Ann,42,a@b,x ,Bo,57,c@d Cy,19,e@f,z"
pub const too_low = Shift { side: :second, from: 1, to: 0, count: 3 }

test "the sheets after a missed one are a single finding until that's answered" {
  run: List<Pair> = [pair(1, 0), pair(2, 1)]
  lone = Row.lone(:first, 0)
  expect open_after(stack, missed, [])
    == [:lone(lone), :realign(Realignment { cause: :out_of_step([lone]), pairs: run })]
  expect open_after(stack, missed, [:join(run)]) == [:lone(lone), :differences(pair(2, 1), 1)]
  expect open_after(stack, missed, [:reject_join(run)]).map(finding => finding is :lone(_))
    == [true; 5]
}

test "a suggestion outlasts the pairing by hand of one of its sheets" {
  expect open_after(stack, missed, [:join([pair(0, 0)])]).any(finding => {
    finding is :realign(realignment) and realignment.pairs == [pair(2, 1)]
  })
}

test "a pair that was split isn't suggested again" {
  decisions: List<Decision> = [:join([pair(1, 0)]), :split(pair(1, 0))]
  expect open_after("Ann,42 Bo,57", "Bo,57", decisions).all(finding => finding is :lone(_))
}

test "a pair isn't suggested once both of its sheets are kept or dropped" {
  fate = each(Fate.all)
  (first, second) = (Row.lone(:first, 1), Row.lone(:second, 0))
  one: List<Decision> = [:keep_or_drop(Row.lone(:first, 0), :keep), :keep_or_drop(first, fate)]
  expect open_after("Ann,42 Bo,57", "Bo,57", one) is [:realign(_)]
  expect open_after("Ann,42 Bo,57", "Bo,57", one + [:keep_or_drop(second, :keep)]) == []
}

test "a shifted run is a single finding until that's answered" {
  sheets = pair(1, 1)
  expect open_after(stack, shifted, []) == [:shift(sheets, too_low)]
  expect open_after(stack, shifted, [:shift(sheets, too_low)]) == [:differences(sheets, 1)]
  expect open_after(stack, shifted, [:reject_shift(sheets, too_low)]) == [:differences(sheets, 4)]
}

test "a shift isn't offered if it clashes with one that was accepted" {
  accepted = Decision.shift(pair(1, 1), Shift { ..too_low, count: 1 })
  expect open_after(stack, shifted, [accepted]) == [:differences(pair(1, 1), 3)]
}
