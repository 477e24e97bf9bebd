// Passes that are drawn at random. Some tests pin a seed that once found a bug, so a change to how
// these draw their numbers would lose those inputs.
import random
import ./findings { Advice, Finding }
import ./passes { Passes, Sheet }
import ./review { Review }

// Returns two passes over a form that has few possible answers, so that sheets are often alike by
// chance. No two boxes can hold the same value, so nothing looks shifted.
pub fn muddled_passes(edit rng: random.Rng) -> Passes {
  (box_count, choices) = (rng.between(1, 6), rng.between(2, 4))
  paper: List<Sheet> = List.filled_by(rng.between(2, 40), _ => {
    List.filled_by(box_count, box => "{box * 10 + rng.below(choices)}")
  })

  typed = List.filled_by(2, _ => {
    var sheets = copy paper
    for _ in 0..rng.below(6) {
      (at, other, box) = (rng.below(sheets.size), rng.below(sheets.size), rng.below(box_count))
      match rng.below(5) {
        0 => sheets.swap(at, other)
        1 if sheets.size > 1 => _ = sheets.remove(at)
        2 => sheets.insert(at, copy sheets[other])
        else => sheets[at][box] = "{box * 10 + rng.below(choices + 1)}"
      }
    }

    sheets
  })

  Passes { box_count, first: typed[0], second: typed[1] }
}

// Returns the sheets that some earlier version might have begun a review with.
pub fn any_in_place(passes: Passes, edit rng: random.Rng) -> List<Size> {
  List
    .filled_by(min(passes.first.size, passes.second.size), at => Size(at))
    .filter(_ => rng.below(2) == 0)
}

// The findings before any decision, in a new review or a saved one.
pub fn opening_findings(passes: Passes, is_saved: Bool, edit rng: random.Rng) -> List<Finding> {
  saved = any_in_place(passes, edit rng)
  advice = if is_saved { Advice.new(passes, saved) } else { Advice.new(passes) }
  advice.findings(Review.new(passes, advice.plan.in_place), [])
}

// A form of five yes-or-no answers, with no name or number.
pub fn yes_or_no(count: Size, edit rng: random.Rng) -> List<Sheet> {
  List.filled_by(count, _ => List.filled_by(5, _ => if rng.below(2) == 0 { "Y" } else { "N" }))
}
