// Why dealing each place to the most urgent part keeps all of them within one place of their
// shares.
part of rota

spec fn is_most_urgent(
  best: Size?,
  parts: [Percent],
  given: [Int],
  budget: Int,
  among: Int,
) -> Bool {
  require among <= parts.size, parts.size == given.size

  chosen = best else return every index in 0..among { given[index] * 100 >= budget * parts[index] }
  chosen < among and given[chosen] * 100 < budget * parts[chosen] and every index in 0..among {
    given[index] * 100 >= budget * parts[index]
      or (given[chosen] + 1) * parts[index] <= (given[index] + 1) * parts[chosen]
  }
}

// Says how many more places a part needs, to have its share of a budget, rounded down.
spec fn lack(share: Int, given: Int, budget: Int) -> Int { max(0, budget * share / 100 - given) }

spec fn lacks(parts: [Percent], given: [Int], budget: Int) -> [Int] {
  require parts.size == given.size

  range_list(0, parts.size).map(index => lack(parts[index], given[index], budget))
}

// No part has too many, and there are enough places left for what they need of any larger budget.
spec fn is_on_course(parts: [Percent], given: [Int], dealt: Int) -> Bool {
  parts.size == given.size
    and parts.sum() == 100
    and given.sum() == dealt
    and dealt >= 0
    and (every index, count in given { 0 <= count and (count - 1) * 100 < dealt * parts[index] })
    and every budget in dealt..=100 { lacks(parts, given, budget).sum() <= budget - dealt }
}

proof fn shares_add_up(parts: [Percent], factor: Int, amounts: [Int]) {
  require amounts.size == parts.size
  require every index, share in parts { amounts[index] * 100 <= factor * share }
  claim amounts.sum() * 100 <= factor * parts.sum()

  if parts.size > 0 {
    shares_add_up(parts[..parts.size - 1], factor, amounts[..parts.size - 1])
  }
}

proof fn starts_on_course(parts: [Percent], given: [Int]) {
  require parts.size == given.size, parts.sum() == 100, every count in given { count == 0 }
  claim is_on_course(parts, given, 0)

  prove every budget in 0..=100 { lacks(parts, given, budget).sum() <= budget } by {
    shares_add_up(parts, budget, lacks(parts, given, budget))
  }
}

proof fn one_is_due(parts: [Percent], given: [Int], dealt: Int) {
  require is_on_course(parts, given, dealt)
  claim not is_most_urgent(none, parts, given, dealt + 1, among: parts.size)

  if is_most_urgent(none, parts, given, dealt + 1, among: parts.size) {
    shares_add_up(parts, -(dealt + 1), given.map(count => -count))
  }
}

proof fn stays_on_course(parts: [Percent], given: [Int], dealt: Int, next: Size) {
  require is_on_course(parts, given, dealt)
  require is_most_urgent(next, parts, given, dealt + 1, among: parts.size)

  spec after = given.with_item_at(next, given[next] + 1)
  claim is_on_course(parts, after, dealt + 1)

  prove every budget in dealt + 1..=100 { lacks(parts, after, budget).sum() < budget - dealt } by {
    if lack(parts[next], given[next], budget) > 0 {
      prove lacks(parts, after, budget) == lacks(parts, given, budget)
        .with_item_at(next, lack(parts[next], given[next], budget) - 1)
    } else {
      // Nothing that's due lacks a place yet, and the others have their share of the next budget.
      prove every index, share in parts {
        lack(share, after[index], budget) * 100 <= (budget - dealt - 1) * share
      } by {
        if given[index] * 100 < (dealt + 1) * share {
          less_urgent_lacks_nothing(parts[next], given[next], share, given[index], budget)
        }
      }

      shares_add_up(parts, budget - dealt - 1, lacks(parts, after, budget))
    }
  }
}

proof fn less_urgent_lacks_nothing(
  share: Percent,
  given: Int,
  other: Percent,
  others: Int,
  budget: Int,
) {
  require share > 0, given >= 0, others >= 0, budget >= 0
  require (given + 1) * other <= (others + 1) * share, lack(share, given, budget) == 0
  claim lack(other, others, budget) == 0
}

proof fn on_course_is_rounded(parts: [Percent], given: [Int], dealt: Int) {
  require is_on_course(parts, given, dealt), dealt <= 100
  claim every index, share in parts { is_rounded(given[index], dealt, share) }

  prove lacks(parts, given, dealt).sum() <= 0
}

pub proof fn Rota.dealt_is_rounded(self, index: Size, budget: Size) {
  require index < @shares.size
  decreases budget
  claim @dealt(index, budget)
    == budget / 100 * @shares[index] + @turns[..budget % 100].count_of(index)
  claim is_rounded(@dealt(index, budget), budget, @shares[index])

  prove is_rounded(@turns[..100].count_of(index), 100, @shares[index])
  prove is_rounded(@turns[..budget % 100].count_of(index), budget % 100, @shares[index])

  if budget > 0 { @dealt_is_rounded(index, budget - 1) }
}
