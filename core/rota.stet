// Divides a budget by percentages, so that no part shrinks when the budget grows.
//
// Rounding each part by itself can't do that. With two shares of 40, going from a budget of 4 to 5
// would give each of them one more, and take one away from what's left. So the places are dealt out
// one at a time, by Balinski and Young's quota method, in an order that repeats every hundred.

pub type Percent = Int where 0 <= it <= 100

// `turns` has the index of the share that gets each place. What the shares leave over takes its
// turns too, under the index after their last.
pub type Rota { pub readonly shares: List<Percent>, turns: List<Size> }

pub fn Rota.new(take shares: List<Percent>) -> Rota {
  require shares.sum() <= 100

  var parts = copy shares
  parts.push(100 - shares.sum())
  var given = List.filled(parts.size, 0), turns = List<Size>()
  for dealt in 0..100 {
    next = most_urgent(parts, given, budget: dealt + 1) else panic("the parts add up to 100")
    given[next] += 1
    turns.push(next)
  }

  Rota { shares, turns }
}

// Says how many of a budget's places go to one of the shares.
pub fn Rota.places(self, index: Size, budget: Size) -> Size {
  if @shares[index] == 0 { return 0 }

  budget / 100 * @shares[index] + @turns[..budget % 100].count(turn => turn == index)
}

// Of the parts that have less than their exact share of a budget, finds the one whose next place
// falls due first.
fn most_urgent(parts: [Percent], given: [Int], budget: Int) -> Size? {
  var best: Size? = none
  for index, share in parts {
    if given[index] * 100 >= budget * share { continue }
    if best is some(other) and (given[other] + 1) * share <= (given[index] + 1) * parts[other] {
      continue
    }

    best = index
  }

  best
}
