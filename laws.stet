// The spec's promises about several calls, for any effect, seed and times.
part of bursts

// A budget is filled if it can be, and keeps the very particles that start a larger budget's list.
// `larger` may be none, for no budget at all.
pub proof fn Effect.larger_budgets_only_add(
  self,
  seed: Int,
  time: Duration,
  smaller: Size,
  larger: Size?,
) {
  require smaller <= (larger else smaller)
  claim if @particles_at(seed, time, smaller) returns few
      and @particles_at(seed, time, larger) returns many {
    few.size == min(smaller, many.size) and few.is_prefix_of(many)
  }
}

// The lists for two adjoining spans join to make the list for both, down to the last field.
pub proof fn Effect.births_add_up(self, seed: Int, from: Duration, middle: Duration, to: Duration) {
  require from <= middle <= to
  claim if @births(seed, from, middle) returns early
      and @births(seed, middle, to) returns late
      and @births(seed, from, to) returns whole {
    identical(early + late, whole)
  }

  sorted_spans_join(@all_births(seed), from.micros(), middle.micros(), to.micros())
}

pub proof fn Effect.count_is_of_births(self, seed: Int, from: Duration, to: Duration) {
  claim if @births(seed, from, to) returns births and @count_births(seed, from, to) returns count {
    births.size == count
  }
}

pub proof fn Effect.counts_add_up(self, seed: Int, from: Duration, middle: Duration, to: Duration) {
  require from <= middle <= to
  claim if @count_births(seed, from, middle) returns early
      and @count_births(seed, middle, to) returns late
      and @count_births(seed, from, to) returns whole {
    early + late == whole
  }

  spans_share_births(@all_births(seed), from.micros(), middle.micros(), to.micros())
}

proof fn spans_share_births(births: [Birth], from: Int, middle: Int, to: Int) {
  require from <= middle <= to
  claim born_during(births, from, middle).size + born_during(births, middle, to).size
    == born_during(births, from, to).size
}

proof fn sorted_spans_join(births: [Birth], from: Int, middle: Int, to: Int) {
  require from <= middle <= to
  claim identical(
    ordering.ordered(born_during(births, from, middle), time_then_id)
      + ordering.ordered(born_during(births, middle, to), time_then_id),
    ordering.ordered(born_during(births, from, to), time_then_id),
  )

  if births.last() is some(last) {
    earlier = births[..births.size - 1]
    sorted_spans_join(earlier, from, middle, to)
    ordering.ordering_sorts(born_during(earlier, from, middle), time_then_id)
    ordering.ordering_sorts(born_during(earlier, middle, to), time_then_id)
    early = ordering.ordered(born_during(earlier, from, middle), time_then_id)
    late = ordering.ordered(born_during(earlier, middle, to), time_then_id)
    if last.time < middle {
      ordering.inserts_on_the_left(early, late, last, time_then_id)
    } else {
      ordering.inserts_on_the_right(early, late, last, time_then_id)
    }
  }
}
