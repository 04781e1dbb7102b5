// Laws about several calls. This file is only here for its proofs, and users can't import it.
import ./core/shortlist { Entry, Shortlist, count_up_to, low_ranks_come_first }

pub data Candidate { rank: Int, is_alive: Bool }

// Thins any stream of particles by the calls that an Effect makes.
pub fn thin(candidates: [Candidate], budget: Size) -> List<Entry<Int>> {
  claim result.size == min(budget, candidates.count(each => each.is_alive))
  claim result.sorted((a, b) => a.rank < b.rank)
  claim every limit: Int {
    count_up_to(result, limit)
      == min(budget, candidates.count(each => each.is_alive and each.rank <= limit))
  }

  var shortlist = Shortlist<Int>.new(budget)
  for at, candidate in candidates {
    invariant every limit: Int {
      shortlist.kept_up_to(limit)
        == min(budget, candidates[..at].count(each => each.is_alive and each.rank <= limit))
    }

    shortlist.offer(candidate.rank, () => if candidate.is_alive { at } else { none })
  }

  kept = shortlist.finish()
  prove count_up_to(kept, Int.max_value()) == kept.size
  kept
}

pub proof fn larger_budgets_only_add(candidates: [Candidate], smaller: Size, larger: Size) {
  require smaller <= larger

  spec few = thin(candidates, smaller)
  spec many = thin(candidates, larger)

  claim few.size <= many.size
  claim every i in 0..few.size { few[i].rank == many[i].rank } by {
    low_ranks_come_first(few, few[i].rank)
    low_ranks_come_first(many, few[i].rank)
    low_ranks_come_first(few, many[i].rank)
    low_ranks_come_first(many, many[i].rank)
  }
}
