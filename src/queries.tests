import random
import ./findings { Advice }
import ./form { Form }
import ./history { History }
import ./reports
import ./rules_file

const values: List<Text> = ["", "1", "2", "3", "4"]

// A box, a rule as it's written, and the values that break it on any sheet.
data Sample { box: Size, written: Text, broken_by: List<Text> }

fn some_rules(edit rng: random.Rng) -> List<Sample> {
  var all = List<Sample>()
  for box in 0..3 {
    high = rng.below(2) + 2
    all.push(Sample { box, written: "number,1,{high}", broken_by: values[high + 1..] })
    all.push(Sample { box, written: "required", broken_by: [""] })
    all.push(Sample { box, written: "unique", broken_by: [] })
  }

  rng.shuffle(edit all)
  all[..rng.below(6)]
}

fn some_sheets(edit rng: random.Rng) -> List<List<Text>> {
  List.filled_by(2, _ => List.filled_by(3, _ => copy values[rng.below(values.size)]))
}

// A slow model of the queries: each box, value and rule that it breaks, in the order that they're
// printed. It works from a review that has no rules and no allowances.
fn breaches(plain: Review, samples: [Sample]) -> List<(Place, Text, Text)> {
  rows = plain.pairing.rows().filter(row => not plain.is_dropped(row))
  var found = List<(Place, Text, Text)>()
  for row in rows {
    for box in 0..3 {
      value = plain.verified(Place { row, box }) else continue
      holders = rows.count(other => plain.verified(Place { row: other, box }) == value)
      for sample in samples.filter(sample => sample.box == box) {
        is_repeated = sample.written == "unique" and value != "" and holders > 1
        if is_repeated or sample.broken_by.has(value) {
          found.push((Place { row, box }, value, sample.written))
        }
      }
    }
  }

  found
}

fn some_decision(place: Place, edit rng: random.Rng) -> Decision {
  pair = Pair {
    first: place.row.first else rng.below(4),
    second: place.row.second else rng.below(4),
  }

  match rng.below(6) {
    0 => if place.row.pair() is none { :join([pair]) } else { :split(pair) }
    1 => :shift(pair, Shift { side: :second, from: 1, to: 0, count: 2 })
    2 => :keep_or_drop(place.row, :keep)
    3 => :keep_or_drop(place.row, :drop)
    else => :settle(place, values[rng.below(values.size)])
  }
}

test "rules only hold back the sheets that a slow model says, whatever is decided" (seed: u16) {
  var rng = random.new(seed)
  form = Form.new(["0", "1", "2"])
  agreed = some_sheets(edit rng)
  passes = Passes {
    box_count: 3,
    first: agreed + some_sheets(edit rng),
    second: agreed + some_sheets(edit rng),
  }

  advice = Advice.new(passes)
  var plain = Review.new(passes, [0, 1]), history = History { in_place: [0, 1] }
  var samples = some_rules(edit rng), allowed = Set<(Place, Text, Text)>()
  for _ in 0..30 {
    if rng.below(8) == 0 { samples = some_rules(edit rng) }
    lines = samples.map(sample => "{sample.box},{sample.written}").join("\n")
    ruled = history.replay(passes, rules_file.parse(lines, form))
    broken = breaches(plain, samples)
    expect reports.queries_csv(form, ruled).lines()[1..].map(line => copy line)
      == broken.map(breach => listed(breach, allowed.has(breach)))

    held = broken.filter(breach => not allowed.has(breach)).map(breach => breach.0.row)
    expect ruled.records() == plain.records().filter(record => not held.has(record.row))
    expect ruled.waiting_count() + ruled.records().size
      == plain.waiting_count() + plain.records().size
    expect advice.findings(ruled, history.decisions)
      == advice.findings(plain, history.decisions).map(finding => {
        if finding is :verified(row) and held.has(row) {
          findings.Finding.queried(row)
        } else {
          copy finding
        }
      })

    rows = plain.pairing.rows()
    place = Place { row: rows[rng.below(rows.size)], box: rng.below(3) }
    if ruled.needed_allowance(place) is some(allowance) and rng.below(3) > 0 {
      // `A` reaches each box that has an open query on this value in this field.
      var places = broken
        .filter(
          breach => breach.0.box == place.box
            and breach.1 == allowance.value
            and not allowed.has(breach)
        )
        .map(breach => breach.0)
      places.dedup()
      expect ruled.queried_alike(place) == places.map(alike => alike.row)
      if rng.below(2) == 0 {
        history.decisions.push(:allow_all(place, ruled.queried_alike(place), allowance))
      } else {
        history.decisions.push(:allow(place, allowance))
        places = [place]
      }

      allowed.extend(broken.filter(breach => places.has(breach.0)))
    } else {
      decision = some_decision(place, edit rng)
      plain.apply(decision) catch _ { continue }
      history.decisions.push(decision)
    }
  }
}

fn listed(breach: (Place, Text, Text), is_allowed: Bool) -> Text {
  (place, value, written) = breach
  sheets = Side.all.map(side => place.row.sheet(side).map(at => "{at + 1}") else "").join(",")
  "{sheets},{place.box},{value},{written.cut(',').0},{if is_allowed { "allowed" } else { "open" }}"
}
