// Why searching each layer for its lowest ids finds just the reserved particles.
part of bursts

// The lowest ids of each layer that there are places for, a layer at a time.
spec fn Effect.reserved_by_layer(self, seed: Int, tier: [Size], now: Int, budget: Size) -> [Birth] {
  tier.flat_map(layer => @reserved_for(seed, layer, now, budget))
}

spec fn Effect.reserved_for(self, seed: Int, layer: Size, now: Int, budget: Size) -> [Birth] {
  living = @living_in(seed, [layer], now)
  living[..min(@allotment(budget).places(layer), living.size)]
}

spec fn is_by_layer(births: [Birth]) -> Bool {
  every j in 0..births.size {
    every i in 0..j { births[i].layer <= births[j].layer }
  }
}

// This is the order of a tier. Where two ids clash, the earlier layer's comes first.
spec fn is_by_id_and_layer(births: [Birth]) -> Bool {
  every j in 0..births.size {
    every i in 0..j { may_precede(births[i], births[j]) }
  }
}

spec fn may_precede(a: Birth, b: Birth) -> Bool {
  a.id < b.id or (a.id == b.id and a.layer <= b.layer)
}

proof fn ties_go_by_layer(births: [Birth]) {
  require is_by_layer(births)
  claim is_by_id_and_layer(ordering.ordered(births, by_id))

  if births.last() is some(last) {
    earlier = births[..births.size - 1]
    ties_go_by_layer(earlier)
    ordering.ordering_sorts(earlier, by_id)
    sorted = ordering.ordered(earlier, by_id)
    prove every birth in sorted { birth.layer <= last.layer }
    ordering.low_keys_come_first(sorted, last.id, by_id)
  }
}

proof fn Allotment.reserved_keeps_order(self, births: [Birth]) {
  require is_by_id_and_layer(births)
  claim is_by_id_and_layer(@reserved(births))

  if births.last() is some(last) {
    earlier = births[..births.size - 1]
    @reserved_keeps_order(earlier)
    @reserved_are_listed(earlier)
    prove every birth in @reserved(earlier) { may_precede(birth, last) }
  }
}

// There's only one way to merge some layers' lists into that order.
proof fn merges_agree(a: [Birth], b: [Birth]) {
  require is_by_id_and_layer(a), is_by_id_and_layer(b)
  require every layer: Int { identical(of_layer(a, layer), of_layer(b, layer)) }
  decreases a.size
  claim identical(a, b)

  if a.last() is some(last) { last_is_in_both(a, b) }
  if b.last() is some(last) { last_is_in_both(b, a) }
  if a.last() is some(x) and b.last() is some(y) {
    (rest_a, rest_b) = (a[..a.size - 1], b[..b.size - 1])

    // Each is in the other list too, so neither can come after the other.
    prove identical(x, y)
    merges_agree(rest_a, rest_b)
  }
}

proof fn last_is_in_both(a: [Birth], b: [Birth]) {
  require a.size > 0, is_by_id_and_layer(b)

  spec last = a[a.size - 1]

  require identical(of_layer(a, last.layer), of_layer(b, last.layer))

  claim b.size > 0 and may_precede(last, b[b.size - 1])
}

proof fn Effect.histories_of_tier(self, seed: Int, tier: [Size], now: Int) {
  require is_tier_of(tier, @layers)

  spec living = alive_at(@histories(seed, tier), now)
  claim is_by_layer(living) and every birth in living { tier.has(birth.layer) }

  if tier.last() is some(last) {
    earlier = tier[..tier.size - 1]
    @histories_of_tier(seed, earlier, now)
    @history_is_allowed(seed, last)
    prove every birth in alive_at(@history(seed, last), now) { birth.layer == last }
  }
}

proof fn Effect.layer_of_histories(self, seed: Int, tier: [Size], now: Int, layer: Int) {
  require is_tier_of(tier, @layers)

  spec living = alive_at(@histories(seed, tier), now)
  claim identical(
    of_layer(living, layer),
    if any index in tier { index == layer } { alive_at(@history(seed, layer), now) } else { [] },
  )

  if tier.last() is some(last) {
    earlier = tier[..tier.size - 1]
    @layer_of_histories(seed, earlier, now, layer)
    @history_is_allowed(seed, last)
    own = alive_at(@history(seed, last), now)
    prove every birth in own { birth.layer == last }
    prove identical(of_layer(own, layer), if layer == last { own } else { [] })
  }
}

proof fn Effect.layer_of_tier(self, seed: Int, tier: [Size], now: Int, layer: Int) {
  require is_tier_of(tier, @layers)
  claim identical(
    of_layer(@living_in(seed, tier, now), layer),
    if any index in tier { index == layer } { @living_in(seed, [layer], now) } else { [] },
  )

  @layer_of_histories(seed, tier, now, layer)
  ordering.ordering_filtered(
    alive_at(@histories(seed, tier), now),
    by_id,
    birth => birth.layer == layer,
  )
}

proof fn Effect.reserved_for_is_in_order(self, seed: Int, layer: Size, now: Int, budget: Size) {
  require layer < @layers.size

  spec own = @reserved_for(seed, layer, now, budget)
  claim every birth in own { birth.layer == layer }
  claim identical(ordering.ordered(own, by_id), own)

  @histories_of_tier(seed, [layer], now)
  ordering.ordering_sorts(alive_at(@histories(seed, [layer]), now), by_id)
  prove every birth in @living_in(seed, [layer], now) { birth.layer == layer }
  ordering.ordering_twice_changes_nothing(own, by_id)
}

proof fn Effect.reserved_come_by_layer(self, seed: Int, tier: [Size], now: Int, budget: Size) {
  require is_tier_of(tier, @layers)

  spec by_layer = @reserved_by_layer(seed, tier, now, budget)
  claim is_by_layer(by_layer) and every birth in by_layer { tier.has(birth.layer) }

  if tier.last() is some(last) {
    earlier = tier[..tier.size - 1]
    @reserved_come_by_layer(seed, earlier, now, budget)
    @reserved_for_is_in_order(seed, last, now, budget)
  }
}

proof fn Effect.layer_of_reserved(
  self,
  seed: Int,
  tier: [Size],
  now: Int,
  budget: Size,
  layer: Int,
) {
  require is_tier_of(tier, @layers)

  spec by_layer = @reserved_by_layer(seed, tier, now, budget)
  claim identical(
    of_layer(by_layer, layer),
    if any index in tier { index == layer } { @reserved_for(seed, layer, now, budget) } else { [] },
  )

  if tier.last() is some(last) {
    earlier = tier[..tier.size - 1]
    @layer_of_reserved(seed, earlier, now, budget, layer)
    @reserved_for_is_in_order(seed, last, now, budget)
    own = @reserved_for(seed, last, now, budget)
    prove identical(of_layer(own, layer), if layer == last { own } else { [] })
  }
}

proof fn Effect.sorting_merges_reserved(self, seed: Int, tier: [Size], now: Int, budget: Size) {
  require is_tier_of(tier, @layers)

  spec by_layer = @reserved_by_layer(seed, tier, now, budget)
  spec living = @living_in(seed, tier, now)
  spec reserved = @allotment(budget).reserved(living)
  claim identical(ordering.ordered(by_layer, by_id), reserved)

  @reserved_come_by_layer(seed, tier, now, budget)
  ties_go_by_layer(by_layer)
  @histories_of_tier(seed, tier, now)
  @allotment(budget).reserved_keeps_order(living)
  prove every layer: Int {
    identical(of_layer(ordering.ordered(by_layer, by_id), layer), of_layer(reserved, layer))
  } by {
    ordering.ordering_filtered(by_layer, by_id, birth => birth.layer == layer)
    @layer_of_reserved(seed, tier, now, budget, layer)
    @layer_of_tier(seed, tier, now, layer)
    @allotment(budget).reserved_of_layer(living, layer)
    if any index in tier { index == layer } { @reserved_for_is_in_order(seed, layer, now, budget) }
  }

  merges_agree(ordering.ordered(by_layer, by_id), reserved)
}

// A layer's particles are all in its own tier.
proof fn Effect.layer_of_living(self, seed: Int, now: Int, layer: Size, tiers: Size) {
  require tiers <= @tiers.size
  decreases tiers
  claim identical(
    of_layer(@living(seed, @tiers[..tiers], now), layer),
    if any at in 0..tiers { @tiers[at].has(layer) } { @living_in(seed, [layer], now) } else { [] },
  )

  if tiers > 0 {
    @layer_of_living(seed, now, layer, tiers - 1)
    @layer_of_tier(seed, @tiers[tiers - 1], now, layer)
    @is_in_one_tier(layer, tiers - 1)
  }
}

proof fn Effect.is_in_one_tier(self, layer: Size, at: Size) {
  require at < @tiers.size
  claim if @tiers[at].has(layer) {
    every earlier in 0..at { not @tiers[earlier].has(layer) }
  }
}

proof fn Allotment.reserved_join(self, early: [Birth], late: [Birth]) {
  require every birth in late { of_layer(early, birth.layer).size == 0 }
  decreases late.size
  claim identical(@reserved(early + late), @reserved(early) + @reserved(late))

  if late.last() is some(last) {
    rest = late[..late.size - 1]
    @reserved_join(early, rest)
  }
}

proof fn Effect.reserved_in_tiers(self, seed: Int, now: Int, budget: Size, at: Size) {
  require at < @tiers.size

  spec allotment = @allotment(budget)
  spec early = @living(seed, @tiers[..at], now)
  spec late = @living_in(seed, @tiers[at], now)
  claim identical(
    allotment.reserved(@living(seed, @tiers[..at + 1], now)),
    allotment.reserved(early) + allotment.reserved(late),
  )

  @histories_of_tier(seed, @tiers[at], now)
  ordering.ordering_sorts(alive_at(@histories(seed, @tiers[at]), now), by_id)
  prove every birth in late { of_layer(early, birth.layer).size == 0 } by {
    @is_in_one_tier(birth.layer, at)
    @layer_of_living(seed, now, birth.layer, at)
  }

  allotment.reserved_join(early, late)
}
