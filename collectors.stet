// What each kind of query does with the births that the search finds.
part of bursts

// The search takes one of these in place of a closure, since a proof can't follow a closure through
// a recursion.
trait Collector {
  // Says that this is what comes of adding some births to an earlier collector, in order.
  spec has_added(self, earlier: Self, births: [Birth]) -> Bool

  add(edit self, run: Run)
    claim @has_added(old self, run.births())

  // Adds all that some of a run's parents lead to, from `serial` on, and returns the first parent
  // that's left for the search to follow. A collector that needs each birth leaves them all.
  add_broods<Look: Owned>(
    edit self,
    effect: Effect<Look>,
    lineage: [Generation],
    run: Run,
    serial: Serial,
    from: Length,
  ) -> Serial {
    proved require effect.can_look_ahead(lineage, run, serial, from)
    claim serial <= result <= run.serials.end
    claim @has_added(old self, effect.descendants(lineage, run.births_between(serial, result)))

    proof effect.no_births_no_descendants(lineage, run.births_between(serial, serial))
    serial
  }

  // The search stops once this is true.
  has_enough(self) -> Bool { false }
}

// Keeps every birth.
type Listing { births: List<Birth> = [] }

Listing is Collector {
  spec fn has_added(self, earlier: Listing, births: [Birth]) -> Bool {
    identical(@births, earlier.births + births)
  }

  fn add(edit self, run: Run) {
    for serial in run.serials.first..run.serials.end {
      invariant identical(@births, old @births + run.births()[..serial - run.serials.first])

      @births.push(run.birth(serial))
    }
  }
}

// Returns the births in a span, by time and then by id.
fn Effect.sorted_births(self, seed: Int, from: Duration, to: Duration) -> List<Birth> {
  claim identical(result, @listed(seed, from.micros(), to.micros()))

  var listing = Listing {}
  @search_all(seed, Span.new(from.micros(), to.micros()), edit listing)

  var births = take listing.births
  spec found = births
  births.sort_by(birth => (birth.time, birth.id))
  proof {
    nothing_is_born_before_zero(@all_births(seed), from.micros(), to.micros())
    ordering.stable_sort_is_ordered(
      births,
      found,
      (a, b) => (a.time, a.id) < (b.time, b.id),
      time_then_id,
    )
  }

  births
}

type Count = Int where it >= 0

// Counts the births without making them. The total is none once it's too large for an Int.
type Counting { total: Count? = 0 }

Counting is Collector {
  spec fn has_added(self, earlier: Counting, births: [Birth]) -> Bool {
    before = earlier.total else return @total is none
    sum = before + births.size
    if @total is some(total) { total == sum } else { sum > Int.max_value() }
  }

  fn add(edit self, run: Run) {
    total = @total else return
    @total = Count.of(i128(total) + run.serials.end - run.serials.first)
  }

  fn add_broods<Look: Owned>(
    edit self,
    effect: Effect<Look>,
    lineage: [Generation],
    run: Run,
    serial: Serial,
    from: Length,
  ) -> Serial {
    (next, brood) = effect.equal_broods(lineage, run, serial, from)
    if @total is some(total) { @total = with_broods(total, next - serial, brood) }
    next
  }

  fn has_enough(self) -> Bool { @total is none }
}

// Keeps the living particles that have the lowest ids. Ids are random, so those are a fair sample,
// and ids never change, so it's mostly the same sample from one frame to the next.
type Thinning {
  now: Int,
  shortlist: Shortlist<Birth>,
  offered: ProofOnly<List<Birth>> = proof_only([]),
}
  claim identical(@shortlist.kept(), lowest_living(@offered, @now, @shortlist.budget))

Thinning is Collector {
  spec fn has_added(self, earlier: Thinning, births: [Birth]) -> Bool {
    @now == earlier.now
      and @shortlist.budget == earlier.shortlist.budget
      and identical(@offered, earlier.offered + births)
  }

  fn add(edit self, run: Run) {
    for serial in run.serials.first..run.serials.end {
      spec done = @offered + run.births()[..serial - run.serials.first]

      invariant identical(@shortlist.kept(), lowest_living(done, @now, @shortlist.budget))

      spec next = run.origin.nth(run.serials.schedule, serial)
      proof lowest_living_of_one_more(done, next, @now, @shortlist.budget)
      prove identical(@offered + run.births()[..serial + 1 - run.serials.first], done + [next])

      rank = rank_of(run.id(serial))
      if not @shortlist.could_keep(rank) { continue }

      birth = run.birth(serial)
      if birth.is_alive_at(@now) { @shortlist.add(Entry { rank, item: birth }) }
    }

    @offered = proof_only(@offered + run.births())
  }
}

// Shifts an id into Int's range, keeping the order.
fn rank_of(id: u64) -> Int { Int(i128(id) - (1 << 63)) }

// Of some layers' living particles, finds the `count` that have the lowest ids.
fn Effect.find_lowest_living(
  self,
  seed: Int,
  tier: [Size],
  now: Int,
  count: Size,
) -> List<Entry<Birth>> {
  claim identical(result.map(entry => entry.item), @living_in(seed, tier, now).first_items(count))

  var thinning = Thinning { now, shortlist: Shortlist.new(count) }
  for at, index in tier {
    invariant identical(
      alive_at(thinning.offered, now),
      alive_at(@histories(seed, tier[..at]), now),
    )

    span = births_alive_at(now, @layers[index].emitter.life)
    @search(seed, index, span, edit thinning)
    proof @living_are_in_span(seed, index, now, span)
  }

  proof lowest_living_are_by_id(thinning.offered, now, count)
  thinning.shortlist.finish()
}

// Returns the span in which a particle must have been born, to be alive now.
fn births_alive_at(now: Int, life: Range<Duration>) -> Span {
  claim every birth: Birth {
    if birth.life <= life.high.micros() and birth.is_alive_at(now) {
      result.from <= birth.time < result.to
    }
  }

  Span.new(now + 1 - life.high.micros(), now + 1)
}
