// Picks out the pairs that are in the same order in both passes.
import ./pairing { Pair }

pub data Link { pair: Pair, weight: Int }

// A chain's total weight, and the position of its last link.
data Tip { total: Int, link: Size }

// Returns the pairs with the greatest total weight whose sheets rise in both passes, in that order.
// Every weight has to be positive. Each pair that directly follows another in both passes earns the
// `bonus` too.
pub fn heaviest(take links: List<Link>, bonus: Size = 0) -> List<Pair> {
  // Links that share a first sheet come last to first, so that one can't follow another.
  links.sort_by(link => (link.pair.first, -link.pair.second))
  end = (links.map(link => link.pair.second).max() else return []) + 1

  // This is a Fenwick tree, in which a chain is filed under its last second sheet, plus 1.
  var tips: List<Tip?> = List.filled(end + 1, none), previous = List<Size?>()

  // The chain that ends with the latest link to each second sheet, filed in the same way.
  var latest = copy tips
  for at, link in links {
    var before = best_before(tips, links, link.pair.second)
    if latest[link.pair.second] is some(beside)
        and links[beside.link].pair.first + 1 == link.pair.first {
      unbroken = Tip { ..beside, total: beside.total + bonus }
      if is_better(unbroken, before, links) { before = unbroken }
    }

    previous.push(before?.link)
    tip = Tip { total: (before?.total else 0) + link.weight, link: at }
    var node = link.pair.second + 1
    latest[node] = tip
    while node < tips.size {
      if is_better(tip, tips[node], links) { tips[node] = tip }
      node += node & -node
    }
  }

  var chain = List<Pair>(), next = best_before(tips, links, end)?.link
  while next is some(at) {
    chain.push(links[at].pair)
    next = previous[at]
  }

  chain.reversed()
}

fn best_before(tips: [Tip?], links: [Link], second: Int) -> Tip? {
  var best: Tip? = none, node = second
  while node > 0 {
    if tips[node] is some(tip) and is_better(tip, best, links) { best = tip }
    node -= node & -node
  }

  best
}

// A tie goes to the earlier sheets, so that a sheet's second copy is the one that's left over.
fn is_better(tip: Tip, other: Tip?, links: [Link]) -> Bool {
  rival = other else return true
  (a, b) = (links[tip.link].pair, links[rival.link].pair)
  (tip.total, -a.first - a.second) > (rival.total, -b.first - b.second)
}

// Returns the most pairs that are in order.
pub fn longest(pairs: [Pair]) -> List<Pair> {
  heaviest(pairs.map(pair => Link { pair, weight: 1 }))
}
