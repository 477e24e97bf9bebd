import ./samples { pair }

type Small = Int where 0 <= it <= 5

fn follows(before: Pair, after: Pair) -> Bool {
  before.first < after.first and before.second < after.second
}

// Tries every chain.
fn best_total(links: [Link], after: Pair?) -> Int {
  var best = 0
  for link in links {
    if after is some(last) and not follows(last, link.pair) { continue }
    best = max(best, link.weight + best_total(links, link.pair))
  }

  best
}

test "no chain is heavier than the one that's found" (drawn: List<(Small, Small, u8)>) {
  weights = Map.of(drawn, ((first, second, weight)) => (pair(first, second), Int(weight) + 1))
  links = weights.map((key, weight) => Link { pair: key, weight })
  chain = heaviest(links)
  for at in 1..chain.size { expect follows(chain[at - 1], chain[at]) }
  expect chain.sum(link => weights[link]) == best_total(links, none)
}

test "a tie goes to the earlier sheet" {
  expect longest([pair(0, 0), pair(0, 1)]) == [pair(0, 0)]
  expect longest([pair(1, 0), pair(0, 0)]) == [pair(0, 0)]
}
