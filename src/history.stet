// Everything that the supervisor has decided, in order. A review is rebuilt from this, the two
// passes and the rules, so it's all that the page saves, and undoing is forgetting its last
// decision.
import ./passes { Passes }
import ./review { Decision, Review }
import ./rules { Rules }

pub data History {
  // The sheets that start out paired with the one that has the same number.
  in_place: List<Size>,
  decisions: List<Decision> = [],
}

pub fn History.replay(self, take passes: Passes, take rules: Rules = Rules {}) -> Review {
  claim if succeeds {
    identical(result.passes, old passes) and result.rules == old rules
  }

  // Until the supervisor decides something, nothing is realigned or settled.
  claim if succeeds and @decisions.is_empty() { review.is_as_typed(result) }

  claim if succeeds { @leads_to(result) }

  var replayed = Review.new(passes, @in_place, rules)
  for at, decision in @decisions {
    invariant identical(outcome(old passes, old rules, @in_place, @decisions[..at]), some(replayed))

    replayed.apply(decision)
  }

  replayed
}

// Whether this is the review that these decisions make of its passes.
pub spec fn History.leads_to(self, reached: Review) -> Bool {
  identical(outcome(reached.passes, reached.rules, @in_place, @decisions), some(reached))
}

// It's none if one of the decisions doesn't fit.
pub spec fn outcome(
  passes: Passes,
  rules: Rules,
  in_place: [Size],
  decisions: [Decision],
) -> Review? {
  last = decisions.last() else return begun(passes, rules, in_place)
  applied(try outcome(passes, rules, in_place, decisions[..decisions.size - 1]), last)
}

// Claims can't call what edits its argument, so these two stand for the steps of a replay.
fn begun(passes: Passes, rules: Rules, in_place: [Size]) -> Review? {
  Review.new(passes, in_place, rules) catch _ { return none }
}

pub fn applied(before: Review, decision: Decision) -> Review? {
  var after = copy before
  after.apply(decision) catch _ { return none }
  after
}
