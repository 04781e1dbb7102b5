// Divides a budget by percentages, so that no part shrinks when the budget grows.
//
// Rounding each part by itself can't do that. With two shares of 40, going from a budget of 4 to 5
// would give each of them one more, and take one away from what's left. So the places are dealt out
// one at a time, by Balinski and Young's quota method, in an order that repeats every hundred.

part proofs/rota

pub type Percent = Int where 0 <= it <= 100

// `turns` has the index of the share that gets each place. What the shares leave over takes its
// turns too, under the index after their last.
pub type Rota { pub readonly shares: List<Percent>, turns: List<Size> }
  claim @turns.size == 100
  claim every index, share in @shares {
    every budget in 0..=100 { is_rounded(@turns[..budget].count_of(index), budget, share) }
  }

// Says that a number of places is a share of a budget, rounded up or down.
pub spec fn is_rounded(places: Int, budget: Int, share: Int) -> Bool {
  (places - 1) * 100 < budget * share < (places + 1) * 100
}

// Says whose turn comes after a budget has been dealt out.
pub spec fn Rota.next(self, budget: Size) -> Int { @turns[budget % 100] }

// Says how many of a budget's places are a share's turns.
pub spec fn Rota.dealt(self, index: Int, budget: Size) -> Int {
  claim result >= 0

  if budget == 0 { 0 } else { @dealt(index, budget - 1) + Int(@next(budget - 1) == index) }
}

pub fn Rota.new(take shares: List<Percent>) -> Rota {
  require shares.sum() <= 100
  claim result.shares == shares
  claim never panics

  var parts = copy shares
  parts.push(100 - shares.sum())
  var given = List.filled(parts.size, 0), turns = List<Size>()
  proof starts_on_course(parts, given)
  for dealt in 0..100 {
    invariant turns.size == dealt and is_on_course(parts, given, dealt)
    invariant every index, count in given { count == turns.count_of(index) and count <= dealt }
    invariant every index, share in parts {
      every budget in 0..=dealt { is_rounded(turns[..budget].count_of(index), budget, share) }
    }

    proof one_is_due(parts, given, dealt)
    next = most_urgent(parts, given, budget: dealt + 1) else panic("the parts add up to 100")
    proof stays_on_course(parts, given, dealt, next)
    given[next] += 1
    turns.push(next)
    proof on_course_is_rounded(parts, given, dealt + 1)
  }

  Rota { shares, turns }
}

// Says how many of a budget's places go to one of the shares.
pub fn Rota.places(self, index: Size, budget: Size) -> Size {
  require index < @shares.size
  claim result == @dealt(index, budget)

  proof @dealt_is_rounded(index, budget)
  if @shares[index] == 0 { return 0 }

  budget / 100 * @shares[index] + @turns[..budget % 100].count(turn => turn == index)
}

// Of the parts that have less than their exact share of a budget, finds the one whose next place
// falls due first.
fn most_urgent(parts: [Percent], given: [Int], budget: Percent) -> Size? {
  require parts.size == given.size, every count in given { 0 <= count <= 100 }
  claim is_most_urgent(result, parts, given, budget, among: parts.size)

  var best: Size? = none
  for index, share in parts {
    if given[index] * 100 >= budget * share { continue }
    if best is some(other) and (given[other] + 1) * share <= (given[index] + 1) * parts[other] {
      continue
    }

    best = index
  }

  best
}
