// The facts about histories that the laws rest on.
part of bursts

proof fn spans_share_births(births: [Birth], from: Int, middle: Int, to: Int) {
  require from <= middle <= to
  claim born_during(births, from, middle).size + born_during(births, middle, to).size
    == born_during(births, from, to).size
}

proof fn sorted_spans_join(births: [Birth], from: Int, middle: Int, to: Int) {
  require from <= middle <= to
  claim identical(
    ordering.ordered(born_during(births, from, middle), time_then_id)
      + ordering.ordered(born_during(births, middle, to), time_then_id),
    ordering.ordered(born_during(births, from, to), time_then_id),
  )

  if births.last() is some(last) {
    earlier = births[..births.size - 1]
    sorted_spans_join(earlier, from, middle, to)
    ordering.ordering_sorts(born_during(earlier, from, middle), time_then_id)
    ordering.ordering_sorts(born_during(earlier, middle, to), time_then_id)
    early = ordering.ordered(born_during(earlier, from, middle), time_then_id)
    late = ordering.ordered(born_during(earlier, middle, to), time_then_id)
    if last.time < middle {
      ordering.inserts_on_the_left(early, late, last, time_then_id)
    } else {
      ordering.inserts_on_the_right(early, late, last, time_then_id)
    }
  }
}

// A life is given as a Duration, and this is the most microseconds that one of those can hold.
const longest_life = 1 << 60

// Says that a particle is alive, and that a Duration can hold its life.
spec fn can_be_shown(birth: Birth, now: Int) -> Bool {
  is_alive(birth, now) and birth.life <= longest_life
}

proof fn Effect.living_can_be_shown(self, seed: Int, now: Int) {
  claim every birth in @living(seed, @tiers, now) { can_be_shown(birth, now) }

  prove every layer in 0..@layers.size {
    every birth in @history(seed, layer) { birth.life <= longest_life }
  } by {
    @history_is_allowed(seed, layer)
  }

  prove every tier in @tiers {
    every birth in @living_in(seed, tier, now) { can_be_shown(birth, now) }
  } by {
    prove every other in @histories(seed, tier) { other.life <= longest_life }
    ordering.ordering_sorts(alive_at(@histories(seed, tier), now), by_id)
  }
}

proof fn Effect.birth_is_in_a_history(self, seed: Int, layers: Int, birth: Birth) {
  require layers <= @layers.size, @first_histories(seed, layers).count_of(birth) > 0
  decreases layers
  claim birth.layer < layers and @history(seed, birth.layer).count_of(birth) > 0

  if layers > 0 {
    @history_is_allowed(seed, layers - 1)
    if @history(seed, layers - 1).count_of(birth) == 0 {
      @birth_is_in_a_history(seed, layers - 1, birth)
    }
  }
}

proof fn Effect.birth_is_in_its_tier(self, seed: Int, tier: [Size], now: Int, birth: Birth) {
  require birth.layer < @layers.size, @history(seed, birth.layer).count_of(birth) > 0
  require tier.has(birth.layer), is_alive(birth, now)
  claim @living_in(seed, tier, now).count_of(birth) > 0

  if tier.find(birth.layer) is some(at) {
    prove identical(
      @histories(seed, tier),
      @histories(seed, tier[..at]) + @history(seed, birth.layer) + @histories(seed, tier[at + 1..]),
    )
  }

  ordering.ordering_sorts(alive_at(@histories(seed, tier), now), by_id)
}

proof fn Effect.birth_is_among_living(self, seed: Int, now: Int, birth: Birth) {
  require @all_births(seed).count_of(birth) > 0, is_alive(birth, now)
  claim @living(seed, @tiers, now).count_of(birth) > 0

  @birth_is_in_a_history(seed, @layers.size, birth)
  if @tiers.find_where(tier => tier.has(birth.layer)) is some(at) {
    @birth_is_in_its_tier(seed, @tiers[at], now, birth)
    @living_in_tiers(seed, now, at)
  }
}

proof fn Effect.listed_are_among_living(self, seed: Int, from: Int, to: Int, now: Int) {
  claim every birth in @listed(seed, from, to) { from <= birth.time < to }
  claim every birth in @listed(seed, from, to) {
    if is_alive(birth, now) {
      any other in @living(seed, @tiers, now) { identical(other, birth) }
    }
  }

  ordering.ordering_sorts(born_during(@all_births(seed), from, to), time_then_id)
  prove every birth in @listed(seed, from, to) {
    if is_alive(birth, now) { @living(seed, @tiers, now).count_of(birth) > 0 }
  } by {
    @birth_is_among_living(seed, now, birth)
  }
}
