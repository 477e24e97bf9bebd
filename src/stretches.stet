// Finds stretches of sheets that both passes have, however far apart. A sheet that has equals could
// be anyone's, but several of them in a row can only be the same papers.
import ./likeness { Kind, Likeness }
import ./pairing { Pair }

// Two passes have about one chance in 2 to this power of sharing a stretch by accident.
const spare_bits = 8.0

// If a stretch needs more sheets than this to stand out, they're all much the same.
const longest = 64

// A clerk may type a stretch several times. One that's found more often is a pattern in the paper.
const most_copies = 4

// Returns the equal sheets that are part of a stretch. A sheet may be in several pairs.
pub fn pairs(likeness: Likeness) -> List<Pair> {
  (first, second) = (likeness.first_kinds[..], likeness.second_kinds[..])
  var counts = Map<Kind, Int>()
  for kind in first + second { counts.increment(kind) }
  total = F64(first.size + second.size)
  needed = 2.0 * total.log2() + spare_bits
  surprises = Map.of_pairs(counts.map((kind, count) => (kind, (total / F64(count)).log2())))
  in_second = starts(second, surprises, needed)

  var found = Set<Pair>()
  for stretch, ours in starts(first, surprises, needed) {
    theirs = in_second.get(stretch) else continue
    if max(ours.size, theirs.size) > most_copies { continue }
    for a in ours {
      for b in theirs {
        for at in 0..stretch.size { found.add(Pair { first: a + at, second: b + at }) }
      }
    }
  }

  found.keys()
}

// Takes from each sheet on just enough sheets to have the `needed` bits of surprise, and returns
// where each such stretch starts.
fn starts(kinds: [Kind], surprises: Map<Kind, F64>, needed: F64) -> Map<List<Kind>, List<Size>> {
  var found = Map<List<Kind>, List<Size>>()
  for start in 0..kinds.size {
    var end = start, bits = 0.0
    while bits < needed and end < min(start + longest, kinds.size) {
      bits += surprises[kinds[end]]
      end += 1
    }

    if bits >= needed { found.get_or_insert(kinds[start..end], []).push(start) }
  }

  found
}
