// What each kind of query does with the births that the search finds.
part of bursts

// The search takes one of these in place of a closure, since a proof can't follow a closure through
// a recursion.
trait Collector {
  // Says that this is what comes of adding some births to an earlier collector, in order.
  spec has_added(self, earlier: Self, births: [Birth]) -> Bool

  add(edit self, run: Run)
    claim @has_added(old self, run.births())

  // If this is true, the search may say how many births some parents lead to, and not make them.
  only_counts(self) -> Bool { false }

  add_broods(edit self, _parents: Serial, _brood: Count) {
    panic("this collector needs each birth")
  }

  // The search stops once this is true.
  has_enough(self) -> Bool { false }
}

// Keeps every birth.
type Listing { births: List<Birth> = [] }

Listing is Collector {
  spec fn has_added(self, earlier: Listing, births: [Birth]) -> Bool {
    identical(@births, earlier.births + births)
  }

  fn add(edit self, run: Run) {
    for serial in run.serials.first..run.serials.end {
      invariant identical(@births, old @births + run.births()[..serial - run.serials.first])

      @births.push(run.birth(serial))
    }
  }
}

type Count = Int where it >= 0

// Counts the births without making them. The total is none once it's too large for an Int.
type Counting { total: Count? = 0 }

Counting is Collector {
  spec fn has_added(self, earlier: Counting, births: [Birth]) -> Bool {
    before = earlier.total else return @total is none
    sum = before + births.size
    if @total is some(total) { total == sum } else { sum > Int.max_value() }
  }

  fn add(edit self, run: Run) {
    total = @total else return
    @total = Count.of(i128(total) + run.serials.end - run.serials.first)
  }

  fn only_counts(self) -> Bool { true }

  fn add_broods(edit self, parents: Serial, brood: Count) {
    total = @total else return
    @total = with_broods(total, parents, brood)
  }

  fn has_enough(self) -> Bool { @total is none }
}

// Keeps the living particles that have the lowest ids. Ids are random, so those are a fair sample,
// and ids never change, so it's mostly the same sample from one frame to the next.
type Thinning {
  now: Int,
  shortlist: Shortlist<Birth>,
  offered: ProofOnly<List<Birth>> = proof_only([]),
}
  claim identical(@shortlist.kept(), lowest_living(@offered, @now, @shortlist.budget))

Thinning is Collector {
  spec fn has_added(self, earlier: Thinning, births: [Birth]) -> Bool {
    @now == earlier.now
      and @shortlist.budget == earlier.shortlist.budget
      and identical(@offered, earlier.offered + births)
  }

  fn add(edit self, run: Run) {
    for serial in run.serials.first..run.serials.end {
      spec done = @offered + run.births()[..serial - run.serials.first]

      invariant identical(@shortlist.kept(), lowest_living(done, @now, @shortlist.budget))

      spec next = run.origin.nth(run.serials.schedule, serial)
      proof lowest_living_of_one_more(done, next, @now, @shortlist.budget)
      prove identical(@offered + run.births()[..serial + 1 - run.serials.first], done + [next])

      rank = rank_of(run.id(serial))
      if not @shortlist.could_keep(rank) { continue }

      birth = run.birth(serial)
      if birth.is_alive_at(@now) { @shortlist.add(Entry { rank, item: birth }) }
    }

    @offered = proof_only(@offered + run.births())
  }
}

// Shifts an id into Int's range, keeping the order.
fn rank_of(id: u64) -> Int { Int(i128(id) - (1 << 63)) }
