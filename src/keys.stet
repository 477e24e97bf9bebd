// Which of the supervisor's keys work on the selected finding, and what each asks for.
import ./comparison { Comparison }
import ./findings { Finding }
import ./pairing { Row }
import ./passes { Side }
import ./review { Decision, Place, Review }

// In the order that they're listed on the page.
pub const all: List<Char> = [
  'y', 'n', ' ', 'o', '1', '2', 'e', 'a', 'A', 's', 'k', 'd', 'p', 't', 'v', 'u',
]

pub type Action =
  | decide(Decision)
  | undo
  | show_pair(Size)
  | turn_round
  | show_as_typed(Bool)
  | show_in_full
  | ask_for_value
  | ask_for_partner(Row)

pub data Offer { help: Text, action: Action }

// Returns the name and the help of each key that works here.
pub fn listed(comparison: Comparison) -> List<(Text, Text)> {
  all.filter_map(key => {
    name: Text = if key == ' ' { "space" } else { "{key}" }
    (name, (try offer(comparison, key)).help)
  })
}

// Returns none if the key does nothing here.
pub fn offer(comparison: Comparison, key: Char) -> Offer? {
  // The count that's listed is of the very rows that would be allowed.
  claim if result is some(offered) and offered.action is :decide(:allow_all(place, rows, _)) {
    offered.help == "allow all {rows.size}" and rows == comparison.review.queried_alike(place)
  }

  if key == 'u' and not comparison.history.decisions.is_empty() { return Offer("undo", :undo) }
  finding = try comparison.current()
  (row, place) = (finding.row(), selected_box(comparison, finding))
  review = comparison.review
  match key {
    'y' => Offer("accept", :decide(try finding.acceptance()))
    'n' => Offer("reject", :decide(try finding.rejection()))
    ' ' => next_pair(comparison, finding)
    'o' if finding is :shift(_, _) => Offer("move the other pass", :turn_round)
    '1' => use_pass(comparison, try place, :first)
    '2' => use_pass(comparison, try place, :second)
    'e' if place is not none => Offer("type it", :ask_for_value)
    'a' => allow(review, try place)
    'A' => allow_all(review, try place)
    's' if finding is not :realign(_) => Offer("split pair", :decide(:split(try row.pair())))
    'k' if finding is :lone(_) | :dropped(_) =>
      Offer("keep sheet", :decide(:keep_or_drop(row, :keep)))
    'd' if row.pair() is none and finding is not :dropped(_) => {
      Offer("drop sheet", :decide(:keep_or_drop(row, :drop)))
    }
    'p' if row.pair() is none => Offer("pair it", :ask_for_partner(row))
    't' if not review.shifts_on(row).is_empty() => {
      help = if comparison.shows_as_typed { "show as moved" } else { "show as typed" }
      Offer(help, :show_as_typed(not comparison.shows_as_typed))
    }
    'v' => Offer("view box", :show_in_full)
    else => none
  }
}

fn Offer.new(help: Str, take action: Action) -> Offer { Offer { help, action } }

// Nothing can be decided about a box of a suggestion or a dropped sheet.
fn selected_box(comparison: Comparison, finding: Finding) -> Place? {
  if finding is not :differences(_, _) | :lone(_) | :queried(_) | :verified(_) { return none }
  Place { row: finding.row(), box: comparison.box }
}

fn next_pair(comparison: Comparison, finding: Finding) -> Offer? {
  :realign(realignment) = finding else return none
  if realignment.pairs.size < 2 { return none }
  Offer("next pair", :show_pair((comparison.shown_pair + 1) % realignment.pairs.size))
}

// This chooses a value as it's been moved, so it's off while that isn't what's shown.
fn use_pass(comparison: Comparison, place: Place, side: Side) -> Offer? {
  if comparison.shows_as_typed { return none }
  Offer("use {side.name}", :decide(:settle(place, try comparison.review.reading(place, side))))
}

fn allow(review: Review, place: Place) -> Offer? {
  Offer("allow it", :decide(:allow(place, try review.needed_allowance(place))))
}

fn allow_all(review: Review, place: Place) -> Offer? {
  allowance = try review.needed_allowance(place)
  rows = review.queried_alike(place)
  if rows.size < 2 { return none }
  Offer("allow all {rows.size}", :decide(:allow_all(place, rows, allowance)))
}
