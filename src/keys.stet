// Which of the supervisor's keys work on the selected finding, and what each asks for.
import ./comparison { Comparison }
import ./findings { Finding }
import ./pairing { Row }
import ./passes { Side }
import ./review { Allowance, Decision, Place }

// In the order that they're listed on the page.
pub const all: List<Char> = [
  'y', 'n', ' ', 'o', '1', '2', 'e', 'a', 'A', 's', 'k', 'd', 'p', 't', 'v', 'u',
]

pub type Action =
  | decide(Decision)
  | settle(Row, Text)
  | allow(Place, Allowance)
  | allow_all(Place, List<Row>, Allowance)
  | undo
  | show_pair(Size)
  | turn_round
  | show_as_typed(Bool)
  | show_in_full
  | ask_for_value
  | ask_for_partner(Row)

pub data Offer { help: Text, action: Action }

// Returns the name and the help of each key that works here.
pub fn listed(comparison: Comparison) -> List<(Text, Text)> {
  all.filter_map(key => {
    name: Text = if key == ' ' { "space" } else { "{key}" }
    (name, (try offer(comparison, key)).help)
  })
}

// Returns none if the key does nothing here.
pub fn offer(comparison: Comparison, key: Char) -> Offer? {
  // The count that's listed is of the very rows that would be allowed.
  claim if result is some(offered) and offered.action is :allow_all(place, rows, _) {
    offered.help == "allow all {rows.size}" and rows == comparison.review.queried_alike(place)
  }

  if key == 'u' and not comparison.history.decisions.is_empty() { return Offer("undo", :undo) }
  finding = try comparison.current()
  match key {
    'y' | 'n' | ' ' | 'o' => for_suggestion(comparison, finding, key)
    '1' | '2' | 'e' | 'a' | 'A' => for_box(comparison, finding, key)
    's' | 'k' | 'd' | 'p' => for_sheet(finding, key)
    't' if not comparison.review.shifts_on(finding.row()).is_empty() => {
      help = if comparison.shows_as_typed { "show as moved" } else { "show as typed" }
      Offer(help, :show_as_typed(not comparison.shows_as_typed))
    }
    'v' => Offer("view box", :show_in_full)
    else => none
  }
}

fn Offer.new(help: Str, take action: Action) -> Offer { Offer { help, action } }

fn for_suggestion(comparison: Comparison, finding: Finding, key: Char) -> Offer? {
  match (finding, key) {
    (:realign(realignment), 'y') => Offer("accept", :decide(:join(realignment.pairs)))
    (:realign(realignment), 'n') => Offer("reject", :decide(:reject_join(realignment.pairs)))
    (:realign(realignment), ' ') if realignment.pairs.size > 1 => {
      Offer("next pair", :show_pair((comparison.shown_pair + 1) % realignment.pairs.size))
    }
    (:shift(pair, shift), 'y') => Offer("accept", :decide(:shift(pair, shift)))
    (:shift(pair, shift), 'n') => Offer("reject", :decide(:reject_shift(pair, shift)))
    (:shift(_, _), 'o') => Offer("move the other pass", :turn_round)
    else => none
  }
}

fn for_box(comparison: Comparison, finding: Finding, key: Char) -> Offer? {
  if finding is not :differences(_, _) | :lone(_) | :queried(_) | :verified(_) { return none }
  if key == 'e' { return Offer("type it", :ask_for_value) }
  place = Place { row: finding.row(), box: comparison.box }
  if key == 'a' {
    return Offer("allow it", :allow(place, try comparison.review.needed_allowance(place)))
  }

  if key == 'A' {
    allowance = try comparison.review.needed_allowance(place)
    rows = comparison.review.queried_alike(place)
    if rows.size < 2 { return none }
    return Offer("allow all {rows.size}", :allow_all(place, rows, allowance))
  }

  // These keys choose a value as it's been moved, so they're off while that isn't what's shown.
  if comparison.shows_as_typed { return none }
  side = if key == '1' { Side.first } else { Side.second }
  value = try comparison.review.reading(place, side)
  Offer("use {side.name}", :settle(finding.row(), value))
}

fn for_sheet(finding: Finding, key: Char) -> Offer? {
  if finding is :realign(_) { return none }
  row = finding.row()
  match (row.pair(), key) {
    (some(pair), 's') => Offer("split pair", :decide(:split(pair)))
    (none, 'k') if finding is not :queried(_) | :verified(_) =>
      Offer("keep sheet", :decide(:rule(row, :keep)))
    (none, 'd') if finding is not :dropped(_) => Offer("drop sheet", :decide(:rule(row, :drop)))
    (none, 'p') => Offer("pair it", :ask_for_partner(row))
    else => none
  }
}
