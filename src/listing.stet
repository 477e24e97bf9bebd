// The list of findings on the page, and the counts above it.
import ./findings { Advice, Finding }
import ./history { History }
import ./review { Review }

pub data Listing { findings: List<Finding>, open_count: Size, record_count: Size }

// With `lists_all`, the findings include the sheets that need nothing more.
pub fn Listing.new(advice: Advice, review: Review, history: History, lists_all: Bool) -> Listing {
  claim if advice.is_about(review.passes) {
    every finding in result.findings { finding.is_true_of(review) }
  }

  claim result.is_counted(review)

  all = advice.findings(review, history.decisions)
  open_count = all.count(finding => finding.is_open())
  record_count = all.count(finding => finding is :verified(_))
  listed = if lists_all { all } else { all.filter(finding => finding.is_open()) }
  Listing { findings: listed, open_count, record_count }
}

// The header's count of records is right, and the page says that all is done only if it is.
pub spec fn Listing.is_counted(self, review: Review) -> Bool {
  @record_count == review.pairing.rows().count(row => review.has_record(row))
    and if @open_count == 0 or @findings.is_empty() {
      every row in review.pairing.rows() { not review.is_waiting(row) }
    }
}
