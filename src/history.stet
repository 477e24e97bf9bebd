// Everything that the supervisor has decided, in order. A review is rebuilt from this and the two
// passes, so it's all that has to be saved, and undoing is forgetting its last decision.
import ./passes { Passes }
import ./review { Decision, Review }

pub data History {
  // The sheets that start out paired with the one that has the same number.
  in_place: List<Size>,
  decisions: List<Decision> = [],
}

pub fn History.replay(self, take passes: Passes) -> Review {
  claim if succeeds { identical(result.passes, old passes) }

  // Until the supervisor decides something, nothing is realigned or settled.
  claim if succeeds and @decisions.is_empty() { review.is_as_typed(result) }

  var replayed = Review.new(passes, @in_place)
  for decision in @decisions { replayed.apply(decision) }
  replayed
}
