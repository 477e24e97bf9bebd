// Explains a matching as a few mistakes in handling the paper, each of which can be accepted or
// rejected by itself.
import ./chains
import ./pairing { Pair, Row }

pub type Cause =
  | swapped
  | reversed
  | moved
  // These sheets have the same number in both passes, but the review didn't begin with them paired.
  | unpaired
  // These sheets are in order, but numbered differently. The rows are the sheets just before them
  // that only one pass has, and there are none if it's because of a sheet that was moved.
  | out_of_step(List<Row>)

pub data Realignment { cause: Cause, pairs: List<Pair> } where pairs.size > 0

// `in_place` has the sheets that need no realignment, since their partner has the same number.
pub data Plan { in_place: List<Size> = [], realignments: List<Realignment> = [] }

// The pairs have to be in the order of the first pass. Each ends up in the plan exactly once.
pub fn plan(pairs: [Pair]) -> Plan {
  var plan = Plan {}, rest = List<Pair>()
  for run in runs(pairs, (a, b) => b.first == a.first + 1 and b.second == a.second - 1) {
    match run.size {
      1 => rest.append(run)
      2 => plan.suggest(:swapped, run)
      else => plan.suggest(:reversed, run)
    }
  }

  in_order = chains.longest(rest)
  placed = Set.of(in_order)
  plan.add_strays(rest.filter(pair => not placed.has(pair)))
  plan.add_in_order(in_order, pairs)
  plan.realignments.sort_by(realignment => realignment.pairs[0].first)
  plan
}

// Suggests pairing each of these sheets with the one that has the same number, a run at a time.
pub fn unpaired(sheets: [Size]) -> List<Realignment> {
  runs(sheets.map(sheet => Pair.in_place(sheet)), (a, b) => b.first == a.first + 1)
    .map(run => Realignment { cause: :unpaired, pairs: run })
}

fn Plan.suggest(edit self, take cause: Cause, take pairs: List<Pair>) {
  @realignments.push(Realignment { cause, pairs })
}

// Two sheets that have changed places have the same sum of numbers, however far apart they are.
fn Plan.add_strays(edit self, strays: [Pair]) {
  var singles = List<Pair>()
  for run in runs(strays, (a, b) => b.first == a.first + 1 and b.second == a.second + 1) {
    if run.size == 1 { singles.append(run) } else { @suggest(:moved, run) }
  }

  for _, group in singles.group_by(pair => Int(pair.first) + pair.second) {
    if group.size == 2 {
      @suggest(:swapped, group)
    } else {
      for pair in group { @suggest(:moved, [pair]) }
    }
  }
}

fn Plan.add_in_order(edit self, in_order: [Pair], matched: [Pair]) {
  firsts = Set.of(matched.map(pair => pair.first))
  seconds = Set.of(matched.map(pair => pair.second))
  var from = Pair { first: 0, second: 0 }
  for run in runs(in_order, (a, b) => b.second - b.first == a.second - a.first) {
    to = run[0]
    if to.first == to.second {
      @in_place.append(run.map(pair => pair.first))
    } else {
      var missed = List<Row>()
      for sheet in from.first..to.first {
        if not firsts.has(sheet) { missed.push(Row.lone(:first, sheet)) }
      }

      for sheet in from.second..to.second {
        if not seconds.has(sheet) { missed.push(Row.lone(:second, sheet)) }
      }

      @suggest(:out_of_step(missed), run)
    }

    from = run[run.size - 1]
  }
}

// Splits the pairs wherever one doesn't continue from the one before it.
fn runs(pairs: [Pair], continues: fn(Pair, Pair) -> Bool) -> List<List<Pair>> {
  var found = List<List<Pair>>()
  for at, pair in pairs {
    if at == 0 or not continues(pairs[at - 1], pair) { found.push([]) }
    found[found.size - 1].push(pair)
  }

  found
}
