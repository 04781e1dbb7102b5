// Picks the items with the lowest ranks from a stream, and holds at most about twice as many as
// it's asked for.
import ./ordering { inserted, lowest, place_of }

pub data Entry<T: Plain> { rank: Int, item: T }

// Once the budget has been filled, `cutoff` is a rank that's too high to be kept.
pub type Shortlist<T: Plain> { pub readonly budget: Size, entries: List<Entry<T>>, cutoff: Int? }
  claim if @cutoff is some(cutoff) { place_of(@entries, cutoff, by_rank) >= @budget }

pub spec fn by_rank<T: Plain>(entry: Entry<T>) -> Int { entry.rank }

// Says which entries would be chosen, if no more were added.
pub spec fn Shortlist.kept(self) -> [Entry<T>] { lowest(@entries, @budget, by_rank) }

// Says which would be chosen after one more.
pub spec fn Shortlist.kept_with(self, entry: Entry<T>) -> [Entry<T>] {
  inserted(@kept(), entry, by_rank).first_items(@budget)
}

pub fn Shortlist.new(budget: Size) -> Shortlist<T> {
  claim result.budget == budget and result.kept().size == 0

  Shortlist { budget, entries: [], cutoff: none }
}

// If this is false, an item of that rank needn't be made, since adding it would change nothing.
pub fn Shortlist.could_keep(self, rank: Int) -> Bool {
  claim result or every item: T { identical(@kept_with(Entry { rank, item }), @kept()) }

  cutoff = @cutoff else return true
  proof if rank >= cutoff {
    ordering.lowest_are_under_limit(@entries, @budget, cutoff, by_rank)
  }

  rank < cutoff
}

pub fn Shortlist.add(edit self, entry: Entry<T>) {
  claim @budget == old @budget
  claim identical(@kept(), (old self).kept_with(entry))

  proof ordering.lowest_of_one_more(@entries, entry, @budget, by_rank)
  @entries.push(entry)
  if @entries.size > 2 * @budget {
    keep_lowest(edit @entries, @budget)
    @cutoff = @entries.last()?.rank else Int.min_value()
  }
}

// Returns the chosen entries, from the lowest rank up. Of two that tie, the earlier comes first.
pub fn Shortlist.finish(take self) -> List<Entry<T>> {
  claim identical(result, (old self).kept())

  var entries = take @entries
  keep_lowest(edit entries, @budget)
  entries
}

fn keep_lowest<T: Plain>(edit entries: List<Entry<T>>, budget: Size) {
  claim entries.size == min(budget, old entries.size)
  claim entries.sorted((a, b) => a.rank < b.rank)
  claim identical(entries, lowest(old entries, budget, by_rank))
  claim identical(entries, lowest(entries, budget, by_rank))

  entries.sort_by_int(entry => entry.rank)
  proof ordering.stable_sort_is_ordered(entries, old entries, (a, b) => a.rank < b.rank, by_rank)
  entries.truncate(budget)
  proof ordering.ordering_twice_changes_nothing(entries, by_rank)
}
