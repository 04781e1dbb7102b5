// Why searching each layer for its lowest ids finds just the particles that the shares cover.
part of bursts

spec fn Effect.is_tier(self, tier: [Size]) -> Bool {
  tier.strictly_sorted((a, b) => a < b) and every layer in tier { layer < @layers.size }
}

// The lowest ids of each layer that there are places for, a layer at a time.
spec fn Effect.firsts(self, seed: Int, tier: [Size], now: Int, budget: Size) -> [Birth] {
  tier.flat_map(layer => @firsts_of(seed, layer, now, budget))
}

spec fn Effect.firsts_of(self, seed: Int, layer: Size, now: Int, budget: Size) -> [Birth] {
  living = @living_in(seed, [layer], now)
  living[..min(@allotment(budget).places(layer), living.size)]
}

spec fn is_by_layer(births: [Birth]) -> Bool {
  every j in 0..births.size {
    every i in 0..j { births[i].layer <= births[j].layer }
  }
}

// This is the order of a tier. Where two ids clash, the earlier layer's comes first.
spec fn is_by_id_and_layer(births: [Birth]) -> Bool {
  every j in 0..births.size {
    every i in 0..j { may_precede(births[i], births[j]) }
  }
}

spec fn may_precede(a: Birth, b: Birth) -> Bool {
  a.id < b.id or (a.id == b.id and a.layer <= b.layer)
}

proof fn ties_go_by_layer(births: [Birth]) {
  require is_by_layer(births)
  claim is_by_id_and_layer(ordering.ordered(births, by_id))

  if births.last() is some(last) {
    earlier = births[..births.size - 1]
    ties_go_by_layer(earlier)
    ordering.ordering_sorts(earlier, by_id)
    sorted = ordering.ordered(earlier, by_id)
    prove every birth in sorted { birth.layer <= last.layer }
    ordering.low_keys_come_first(sorted, last.id, by_id)
  }
}

proof fn Allotment.covered_keeps_order(self, births: [Birth]) {
  require is_by_id_and_layer(births)
  claim is_by_id_and_layer(@covered(births))

  if births.last() is some(last) {
    earlier = births[..births.size - 1]
    @covered_keeps_order(earlier)
    @covered_are_listed(earlier)
    prove every birth in @covered(earlier) { may_precede(birth, last) }
  }
}

// There's only one way to merge some layers' lists into that order.
proof fn merges_agree(a: [Birth], b: [Birth]) {
  require is_by_id_and_layer(a), is_by_id_and_layer(b)
  require every layer: Int { identical(of_layer(a, layer), of_layer(b, layer)) }
  decreases a.size
  claim identical(a, b)

  if a.last() is some(last) { last_is_in_both(a, b) }
  if b.last() is some(last) { last_is_in_both(b, a) }
  if a.last() is some(x) and b.last() is some(y) {
    (rest_a, rest_b) = (a[..a.size - 1], b[..b.size - 1])

    // Each is in the other list too, so neither can come after the other.
    prove identical(x, y)
    merges_agree(rest_a, rest_b)
  }
}

proof fn last_is_in_both(a: [Birth], b: [Birth]) {
  require a.size > 0, is_by_id_and_layer(b)

  spec last = a[a.size - 1]

  require identical(of_layer(a, last.layer), of_layer(b, last.layer))

  claim b.size > 0 and may_precede(last, b[b.size - 1])
}

proof fn Effect.histories_of_tier(self, seed: Int, tier: [Size], now: Int) {
  require @is_tier(tier)

  spec living = alive_at(@histories(seed, tier), now)
  claim is_by_layer(living) and every birth in living { tier.has(birth.layer) }

  if tier.last() is some(last) {
    earlier = tier[..tier.size - 1]
    @histories_of_tier(seed, earlier, now)
    @history_is_allowed(seed, last)
    prove every birth in alive_at(@history(seed, last), now) { birth.layer == last }
  }
}

proof fn Effect.layer_of_histories(self, seed: Int, tier: [Size], now: Int, layer: Int) {
  require @is_tier(tier)

  spec living = alive_at(@histories(seed, tier), now)
  claim identical(
    of_layer(living, layer),
    if any index in tier { index == layer } { alive_at(@history(seed, layer), now) } else { [] },
  )

  if tier.last() is some(last) {
    earlier = tier[..tier.size - 1]
    @layer_of_histories(seed, earlier, now, layer)
    @history_is_allowed(seed, last)
    own = alive_at(@history(seed, last), now)
    prove identical(living, alive_at(@histories(seed, earlier), now) + own)
    prove every birth in own { birth.layer == last }
    prove identical(of_layer(own, layer), if layer == last { own } else { [] })
  }
}

proof fn Effect.layer_of_tier(self, seed: Int, tier: [Size], now: Int, layer: Int) {
  require @is_tier(tier)
  claim identical(
    of_layer(@living_in(seed, tier, now), layer),
    if any index in tier { index == layer } { @living_in(seed, [layer], now) } else { [] },
  )

  @layer_of_histories(seed, tier, now, layer)
  ordering.ordering_filtered(
    alive_at(@histories(seed, tier), now),
    by_id,
    birth => birth.layer == layer,
  )
}

proof fn Effect.firsts_of_one(self, seed: Int, layer: Size, now: Int, budget: Size) {
  require layer < @layers.size

  spec firsts = @firsts_of(seed, layer, now, budget)
  claim every birth in firsts { birth.layer == layer }
  claim identical(ordering.ordered(firsts, by_id), firsts)

  @histories_of_tier(seed, [layer], now)
  ordering.ordering_sorts(alive_at(@histories(seed, [layer]), now), by_id)
  prove every birth in @living_in(seed, [layer], now) { birth.layer == layer }
  ordering.ordering_twice_changes_nothing(firsts, by_id)
}

proof fn Effect.firsts_of_tier(self, seed: Int, tier: [Size], now: Int, budget: Size) {
  require @is_tier(tier)

  spec firsts = @firsts(seed, tier, now, budget)
  claim is_by_layer(firsts) and every birth in firsts { tier.has(birth.layer) }

  if tier.last() is some(last) {
    earlier = tier[..tier.size - 1]
    @firsts_of_tier(seed, earlier, now, budget)
    @firsts_of_one(seed, last, now, budget)
  }
}

proof fn Effect.layer_of_firsts(self, seed: Int, tier: [Size], now: Int, budget: Size, layer: Int) {
  require @is_tier(tier)

  spec firsts = @firsts(seed, tier, now, budget)
  claim identical(
    of_layer(firsts, layer),
    if any index in tier { index == layer } { @firsts_of(seed, layer, now, budget) } else { [] },
  )

  if tier.last() is some(last) {
    earlier = tier[..tier.size - 1]
    @layer_of_firsts(seed, earlier, now, budget, layer)
    @firsts_of_one(seed, last, now, budget)
    own = @firsts_of(seed, last, now, budget)
    prove identical(of_layer(own, layer), if layer == last { own } else { [] })
  }
}

proof fn Effect.firsts_are_covered(self, seed: Int, tier: [Size], now: Int, budget: Size) {
  require @is_tier(tier)

  spec firsts = @firsts(seed, tier, now, budget)
  spec living = @living_in(seed, tier, now)
  spec covered = @allotment(budget).covered(living)
  claim identical(ordering.ordered(firsts, by_id), covered)

  @firsts_of_tier(seed, tier, now, budget)
  ties_go_by_layer(firsts)
  @histories_of_tier(seed, tier, now)
  @allotment(budget).covered_keeps_order(living)
  prove every layer: Int {
    identical(of_layer(ordering.ordered(firsts, by_id), layer), of_layer(covered, layer))
  } by {
    ordering.ordering_filtered(firsts, by_id, birth => birth.layer == layer)
    @layer_of_firsts(seed, tier, now, budget, layer)
    @layer_of_tier(seed, tier, now, layer)
    @allotment(budget).covered_of_layer(living, layer)
    if any index in tier { index == layer } { @firsts_of_one(seed, layer, now, budget) }
  }

  merges_agree(ordering.ordered(firsts, by_id), covered)
}

// A layer's particles are all in its own tier.
proof fn Effect.layer_of_living(self, seed: Int, now: Int, layer: Size, tiers: Size) {
  require tiers <= @tiers.size
  decreases tiers
  claim identical(
    of_layer(@living(seed, @tiers[..tiers], now), layer),
    if any at in 0..tiers { @tiers[at].has(layer) } { @living_in(seed, [layer], now) } else { [] },
  )

  if tiers > 0 {
    @layer_of_living(seed, now, layer, tiers - 1)
    @layer_of_tier(seed, @tiers[tiers - 1], now, layer)
    @is_in_one_tier(layer, tiers - 1)
  }
}

proof fn Effect.is_in_one_tier(self, layer: Size, at: Size) {
  require at < @tiers.size
  claim if @tiers[at].has(layer) {
    every earlier in 0..at { not @tiers[earlier].has(layer) }
  }
}

proof fn Allotment.covered_join(self, early: [Birth], late: [Birth]) {
  require every birth in late { of_layer(early, birth.layer).size == 0 }
  decreases late.size
  claim identical(@covered(early + late), @covered(early) + @covered(late))

  if late.last() is some(last) {
    rest = late[..late.size - 1]
    @covered_join(early, rest)
  }
}

proof fn Effect.covered_in_tiers(self, seed: Int, now: Int, budget: Size, at: Size) {
  require at < @tiers.size

  spec allotment = @allotment(budget)
  spec early = @living(seed, @tiers[..at], now)
  spec late = @living_in(seed, @tiers[at], now)
  claim identical(
    allotment.covered(@living(seed, @tiers[..at + 1], now)),
    allotment.covered(early) + allotment.covered(late),
  )

  @histories_of_tier(seed, @tiers[at], now)
  ordering.ordering_sorts(alive_at(@histories(seed, @tiers[at]), now), by_id)
  prove every birth in late { of_layer(early, birth.layer).size == 0 } by {
    @is_in_one_tier(birth.layer, at)
    @layer_of_living(seed, now, birth.layer, at)
  }

  allotment.covered_join(early, late)
}
