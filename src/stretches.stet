// Finds stretches of sheets that both passes have, however far apart. A sheet that has equals could
// be anyone's, but several of them in a row can only be the same papers.
import ./likeness { Kind, Likeness }
import ./pairing { Pair }

// Two passes have about one chance in 2 to this power of sharing a stretch by accident.
const spare_bits = 8.0

// If a stretch needs more sheets than this to stand out, they're all much the same.
const longest = 64

// A clerk may type a stretch this many times. One that's found more often is a pattern in the
// paper.
const most_copies = 4

// The sheets at which each stretch starts.
type Starts = Map<List<Kind>, List<Int>>

// Returns the equal sheets that are part of a stretch. A sheet may be in several pairs.
pub fn pairs(likeness: Likeness) -> Set<Pair> {
  (first, second) = (likeness.first_kinds[..], likeness.second_kinds[..])
  var counts = Map<Kind, Int>()
  for kind in first + second { counts.increment(kind) }
  total = F64(first.size + second.size)
  needed = 2.0 * total.log2() + spare_bits
  surprises = Map.of_pairs(counts.map((kind, count) => (kind, (total / F64(count)).log2())))
  (in_first, in_second) = (starts(first, surprises, needed), starts(second, surprises, needed))

  // One clerk may have started again, but if both passes repeat, it's probably the paper.
  is_patterned = often_repeats(in_first) and often_repeats(in_second)

  var found = Set<Pair>()
  for stretch, ours in in_first {
    theirs = in_second.get(stretch) else continue
    is_pattern = is_patterned or max(ours.size, theirs.size) > most_copies
    for a in ours {
      // A pattern fits in many places, so it counts only in step with the top or the bottom.
      ends = [a, a + second.size - first.size]
      in_step = ends.filter(b => second.slice(b, b + stretch.size) == stretch)
      for b in if is_pattern { in_step } else { theirs } {
        for at in 0..stretch.size { found.add(Pair { first: a + at, second: b + at }) }
      }
    }
  }

  found
}

fn often_repeats(found: Starts) -> Bool {
  counts = found.map((_, at) => at.size)
  4 * counts.filter(count => count > 1).sum() > counts.sum()
}

// A stretch begins at each sheet, and is just long enough to have the `needed` bits of surprise.
fn starts(kinds: [Kind], surprises: Map<Kind, F64>, needed: F64) -> Starts {
  var found: Starts = Map()
  for start in 0..kinds.size {
    var end = start, bits = 0.0
    while bits < needed and end < min(start + longest, kinds.size) {
      bits += surprises[kinds[end]]
      end += 1
    }

    if bits >= needed { found.get_or_insert(kinds[start..end], []).push(start) }
  }

  found
}
