import ./samples { pair }

type Small = Int where 0 <= it <= 5

fn follows(before: Pair, after: Pair) -> Bool {
  before.first < after.first and before.second < after.second
}

fn is_unbroken(before: Pair?, after: Pair) -> Bool {
  before is some(last) and last.first + 1 == after.first and last.second + 1 == after.second
}

// Tries every chain.
fn best_total(links: [Link], after: Pair?, bonus: Int) -> Int {
  var best = 0
  for link in links {
    if after is some(last) and not follows(last, link.pair) { continue }
    earned = link.weight + bonus * Int(is_unbroken(after, link.pair))
    best = max(best, earned + best_total(links, link.pair, bonus))
  }

  best
}

test "no chain is heavier than the one that's found" (drawn: List<(Small, Small, u8)>, bonus: u8) {
  weights = Map.of(drawn, ((first, second, weight)) => (pair(first, second), Int(weight) + 1))
  links = weights.map((key, weight) => Link { pair: key, weight })
  chain = heaviest(links, bonus)
  var total = chain.sum(link => weights[link])
  for at in 1..chain.size {
    expect follows(chain[at - 1], chain[at])
    if is_unbroken(chain[at - 1], chain[at]) { total += bonus }
  }

  expect total == best_total(links, none, bonus)
}

test "a tie goes to the earlier sheet" {
  expect longest([pair(0, 0), pair(0, 1)]) == [pair(0, 0)]
  expect longest([pair(1, 0), pair(0, 0)]) == [pair(0, 0)]
}
