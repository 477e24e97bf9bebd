// The supervisor's work in progress: the review, and which finding and box they're looking at.
import ./findings { Advice, Finding }
import ./form { Form }
import ./history { History }
import ./listing { Listing }
import ./pairing { Pair, Row }
import ./passes { Passes }
import ./review { Decision, Place, Review }
import ./rules { Rules }

pub type Comparison {
  pub readonly form: Form,
  advice: Advice,
  pub readonly history: History,
  pub readonly review: Review,
  pub readonly listing: Listing,
  // Whether the listing also has the sheets that need nothing more.
  pub readonly lists_all: Bool = false,
  pub readonly selected: Size = 0,
  pub box: Size = 0,
  // Whether the selected shift is being shown the other way round from how it was suggested.
  pub is_flipped: Bool = false,
  // Which pair of the selected realignment is being shown.
  pub shown_pair: Size = 0,
  // Whether the selected sheets are shown without the shifts that were accepted.
  pub shows_as_typed: Bool = false,
  pub readonly is_unsaved: Bool = false,
  // The decision that was last taken back, until another is made. It isn't saved.
  pub readonly undone: Decision? = none,
}
  // What's on the screen is what the saved history would give back.
  claim @history.leads_to(@review)

  claim @advice.is_about(@review.passes)
  claim every finding in @listing.findings { finding.is_true_of(@review) }
  claim @listing.is_counted(@review)

  // Finding, listing and looking at suggestions changes nothing.
  claim every method except [decide, undo] {
    identical(@review, old @review) and identical(@history, old @history)
  }

  claim every method { @review.rules == old @review.rules }

  // An undo's notice is about sheets and boxes that are there, and stays until the next change.
  claim if @undone is some(decision) { @review.fits(decision) }
  claim every method except [decide, undo] { @undone == old @undone }

  // Only a save makes a decision count as saved.
  claim every method except [mark_saved] {
    if old @is_unsaved { @is_unsaved }
  }

// `saved` is none for a batch that hasn't been reviewed yet.
pub fn Comparison.new(
  take form: Form,
  take passes: Passes,
  take saved: History?,
  take rules: Rules = Rules {},
) -> Comparison {
  claim if succeeds and old saved is none { review.is_as_typed(result.review) }
  claim if succeeds and old saved is some(decided) { result.history == decided }
  claim if succeeds {
    identical(result.review.passes, old passes) and result.review.rules == old rules
  }

  claim if succeeds { result.undone is none }

  advice = Advice.new(passes, saved?.in_place)
  history = saved else History { in_place: advice.plan.in_place }
  replayed = history.replay(passes, rules)
  listing = Listing.new(advice, replayed, history, lists_all: false)
  var comparison = Comparison { form, advice, history, review: replayed, listing }
  comparison.select(0)
  comparison
}

// Returns the selected finding as it's shown, or none if the list is empty.
pub fn Comparison.current(self) -> Finding? {
  if @selected < @listing.findings.size { @shown(@selected) } else { none }
}

pub fn Comparison.shown(self, position: Size) -> Finding {
  finding = @listing.findings[position]
  if @is_flipped and position == @selected and finding is :shift(pair, shift) {
    :shift(pair, shift.other_way())
  } else {
    finding
  }
}

// Starts at the first box that needs a look.
pub fn Comparison.select(edit self, position: Size) {
  (@selected, @shown_pair, @is_flipped, @shows_as_typed) = (position, 0, false, false)
  @box = match @listing.findings.get(position) {
    some(:shift(_, shift)) => shift.top()
    some(:differences(pair, _)) => @review.open_boxes(pair.row())[0]
    some(:queried(row)) => @review.open_boxes(row)[0]
    else => 0
  }
}

pub fn Comparison.list_all(edit self, lists_all: Bool) {
  row = @current()?.row()
  @lists_all = lists_all
  @listing = Listing.new(@advice, @review, @history, @lists_all)
  @follow(row)
}

// The page offers only decisions that fit the selected finding.
pub fn Comparison.decide(edit self, take decision: Decision) {
  claim @has_decided(old self, old decision)

  @review.apply(decision) catch _ { panic("the page offered a decision that doesn't fit") }
  (row, place) = (decision.row(), decision.place())
  goes_down_the_stack = place is not none or decision is :keep_or_drop(_, :drop)
  @history.decisions.push(decision)
  @undone = none
  @is_unsaved = true
  @listing = Listing.new(@advice, @review, @history, @lists_all)

  // Earlier sheets may have left the list too, so the old position can't be relied on.
  if goes_down_the_stack and row is some(decided) { @selected = @position_after(decided) }
  @follow(row)
  if place is some(decided) { @go_on_from(decided) }
}

// Whether just this decision has been made since `before`, and is waiting to be saved.
pub spec fn Comparison.has_decided(self, before: Comparison, decision: Decision) -> Bool {
  identical(history.applied(before.review, decision), some(@review))
    and identical(@review.passes, before.review.passes)
    and @review.rules == before.review.rules
    and @history.in_place == before.history.in_place
    and @history.decisions == before.history.decisions + [decision]
    and @is_unsaved
    and @undone is none
}

pub fn Comparison.mark_saved(edit self) { @is_unsaved = false }

// Selects the next box that needs a look, if the sheet is still shown.
fn Comparison.go_on_from(edit self, place: Place) {
  if @current()?.row() == place.row {
    open = @review.open_boxes(place.row)
    @box = open.first_where(later => later > place.box) else open.first() else place.box
  }
}

// Pairs this lone sheet with each lone one of the other pass, those with most in common first.
pub fn Comparison.possible_pairs(self, row: Row) -> List<Pair> {
  claim if @review.pairing.has(row) and row.pair() is none {
    every pair in result {
      pair.row().shares_sheet(row) and @review.pairing.can_join(pair)
    }
  }

  pairs = @review.pairing.rows().filter_map(other => {
    if other.pair() is not none { return none }
    Row { first: row.first else other.first, second: row.second else other.second }.pair()
  })

  pairs.sorted_by(pair => {
    values = @review.passes.second[pair.second]
    -@review.passes.first[pair.first].count(value => not value.is_empty() and values.has(value))
  })
}

pub fn Comparison.undo(edit self) {
  claim @has_undone(old self)

  undone = @history.decisions.pop() else return
  @review = @history.replay(@review.passes, @review.rules) catch _ {
    panic("these decisions fitted before")
  }

  @undone = undone
  @is_unsaved = true
  @listing = Listing.new(@advice, @review, @history, @lists_all)
  @follow(undone.row())
  if undone.place() is some(place) and @current()?.row() == place.row { @box = place.box }
}

// Whether the latest decision, if there was one, has been forgotten since `before`, and is the one
// that's announced.
pub spec fn Comparison.has_undone(self, before: Comparison) -> Bool {
  made = before.history.decisions
  identical(@review.passes, before.review.passes)
    and @review.rules == before.review.rules
    and @history.in_place == before.history.in_place
    and @history.decisions == made[..max(made.size - 1, 0)]
    and (made.is_empty() or @is_unsaved)
    and if made.is_empty() { @undone == before.undone } else { @undone == made[made.size - 1] }
}

// Undoing gives back the review from before the decision, whatever was looked at in between, and
// whatever was decided and undone, in this session or a later one.
pub proof fn undo_gives_back(
  before: Comparison,
  decision: Decision,
  decided: Comparison,
  later: Comparison,
  undone: Comparison,
) {
  require decided.has_decided(before, decision)
  require later.history == decided.history and identical(later.review.passes, decided.review.passes)
  require later.review.rules == decided.review.rules
  require undone.has_undone(later)

  claim identical(undone.review, before.review) and undone.history == before.history
  claim undone.undone == decision
}

// Selects the finding about `wanted`, or if that's gone, the one that has taken its place.
fn Comparison.follow(edit self, wanted: Row?) {
  claim @is_unsaved == old @is_unsaved

  // A kept sheet's queries come before a suggestion that it's part of.
  found = @listing.findings.find_where(finding => finding is :queried(row) and wanted == row)
    else @listing.findings.find_where(
      finding => wanted is some(row) and finding.row().shares_sheet(row)
    )
  @select(found else min(@selected, max(@listing.findings.size - 1, 0)))
}

// Returns where the findings after this row begin, which is the list's end if there are none.
fn Comparison.position_after(self, row: Row) -> Size {
  rows = @review.pairing.rows()
  at = rows.find(row) else panic("the row is one of the review's")
  passed = Set.of(rows[..at + 1])
  @listing.findings.partition_point(finding => passed.has(finding.listed_at()))
}
