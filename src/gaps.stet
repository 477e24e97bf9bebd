// Where to look for the partner of a sheet that has none yet. The pairs that are already made say
// where, so that no sheet is compared with all of the others.
import ./chains
import ./pairing { Pair, Pairing }

// How many free sheets are tried on each side of where a partner is expected.
const sheets_each_side = 40

// The free sheets between two pairs that are in order.
pub data Gap { firsts: List<Size>, seconds: List<Size> }

// Lists the gaps from the top of the stack down.
pub fn of(pairing: Pairing) -> List<Gap> {
  end = Pair { first: pairing.of_first.size, second: pairing.of_second.size }
  var found = List<Gap>(), from = Pair { first: 0, second: 0 }
  for to in chains.longest(pairing.pairs()) + [end] {
    found.push(Gap {
      firsts: free_sheets(pairing.of_first, from.first, to.first),
      seconds: free_sheets(pairing.of_second, from.second, to.second),
    })

    from = to
  }

  found
}

// Every free sheet of both passes, wherever it is.
pub fn whole_stack(pairing: Pairing) -> Gap {
  Gap {
    firsts: free_sheets(pairing.of_first, 0, pairing.of_first.size),
    seconds: free_sheets(pairing.of_second, 0, pairing.of_second.size),
  }
}

// Returns the likely partners of `firsts[at]`. The passes may drift apart evenly, or stay in step
// with either end of the gap because a whole bundle was missed.
pub fn Gap.worth_trying(self, at: Size) -> List<Size> {
  evenly = at * @seconds.size / @firsts.size
  in_step = [at, at + @seconds.size - @firsts.size].filter(
    other => (other - evenly).abs() > sheets_each_side
  )
  around(@seconds, evenly) + in_step.filter_map(other => @seconds.get(other))
}

// Proposes, for each free sheet, the free ones near the partner of the sheet before it. They may be
// in another gap, so this can find a sheet that's out of order.
pub fn nearby_leftovers(pairing: Pairing) -> List<Pair> {
  seconds = free_sheets(pairing.of_second, 0, pairing.of_second.size)
  var candidates = List<Pair>(), expected = 0
  for first, partner in pairing.of_first {
    if partner is some(second) {
      expected = seconds.partition_point(free => free < second)
    } else {
      for second in around(seconds, expected) { candidates.push(Pair { first, second }) }
    }
  }

  candidates
}

fn free_sheets(partners: [Size?], start: Size, end: Size) -> List<Size> {
  var free = List<Size>()
  for sheet in start..end {
    if partners[sheet] is none { free.push(sheet) }
  }

  free
}

fn around(sheets: [Size], middle: Int) -> [Size] {
  sheets[max(middle - sheets_each_side, 0)..min(middle + sheets_each_side + 1, sheets.size)]
}
