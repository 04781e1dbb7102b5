// Picks the items with the lowest ranks from a stream, and holds at most about twice as many as
// it's asked for.

pub data Entry<T: Plain> { rank: Int, item: T }

// Once the budget has been filled, `cutoff` is a rank that's too high to be kept.
pub type Shortlist<T: Plain> { pub readonly budget: Size, entries: List<Entry<T>>, cutoff: Int? }
  claim if @cutoff is some(cutoff) { count_up_to(@entries, cutoff) >= @budget }

pub spec fn count_up_to<T: Plain>(entries: [Entry<T>], limit: Int) -> Int {
  entries.count(entry => entry.rank <= limit)
}

// Says how many of the final items would rank no higher than `limit`, if no more were offered.
pub spec fn Shortlist.kept_up_to(self, limit: Int) -> Int {
  min(@budget, count_up_to(@entries, limit))
}

pub fn Shortlist.new(budget: Size) -> Shortlist<T> {
  claim result.budget == budget
  claim every limit: Int { result.kept_up_to(limit) == 0 }

  Shortlist { budget, entries: [], cutoff: none }
}

// Calls `make` only if an item of this rank could still be kept. It may return none to withdraw.
pub fn Shortlist.offer(edit self, rank: Int, make: pure fn() -> T?) {
  claim @budget == old @budget
  claim every limit: Int {
    @kept_up_to(limit)
      == min(@budget, (old self).kept_up_to(limit) + Int(rank <= limit and make() is not none))
  }

  if @cutoff is some(cutoff) and rank >= cutoff { return }

  item = make() else return
  @entries.push(Entry { rank, item })
  if @entries.size > 2 * @budget {
    keep_lowest(edit @entries, @budget)
    @cutoff = @entries.last()?.rank else Int.min_value()
  }
}

// Returns the chosen entries, from the lowest rank up. Of two that tie, the earlier comes first.
pub fn Shortlist.finish(take self) -> List<Entry<T>> {
  claim result.size <= old @budget
  claim result.sorted((a, b) => a.rank < b.rank)
  claim every limit: Int { count_up_to(result, limit) == (old self).kept_up_to(limit) }

  var entries = take @entries
  keep_lowest(edit entries, @budget)
  entries
}

fn keep_lowest<T: Plain>(edit entries: List<Entry<T>>, budget: Size) {
  claim entries.size == min(budget, old entries.size)
  claim entries.sorted((a, b) => a.rank < b.rank)
  claim every limit: Int {
    count_up_to(entries, limit) == min(budget, count_up_to(old entries, limit))
  }

  entries.sort_by_int(entry => entry.rank)
  entries.truncate(budget)
}

pub proof fn low_ranks_come_first<T: Plain>(entries: [Entry<T>], limit: Int) {
  require entries.sorted((a, b) => a.rank < b.rank)
  claim every i in 0..entries.size {
    (entries[i].rank <= limit) == (i < count_up_to(entries, limit))
  }
}
