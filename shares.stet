// Finds the reserved particles, which are those that the emitters' shares of a budget keep,
// whatever their priorities.
part of bursts

spec fn is_rota_of<Look: Owned>(rota: Rota?, layers: [Layer<Look>]) -> Bool {
  shares = rota?.shares else return has_no_shares(layers)
  not has_no_shares(layers)
    and shares.size == layers.size
    and every index, layer in layers { shares[index] == layer.emitter.budget_share }
}

spec fn has_no_shares<Look: Owned>(layers: [Layer<Look>]) -> Bool {
  every layer in layers { layer.emitter.budget_share == 0 }
}

// Returns none if no layer has a share, so that such an effect pays nothing for them.
fn rota_of<Look: Owned>(layers: [Layer<Look>]) -> Rota? {
  claim is_rota_of(result, layers)

  if layers.all(layer => layer.emitter.budget_share == 0) { return none }

  Rota.new(layers.map(layer => Percent(layer.emitter.budget_share)))
}

// Returns the reserved particles, in the order that a frame lists them.
fn Effect.find_reserved(self, seed: Int, now: Int, budget: Size) -> List<Birth> {
  spec allotment = @allotment(budget)
  claim identical(result, allotment.reserved(@living(seed, @tiers, now)))

  proof if @rota is none { allotment.reserves_nothing(@living(seed, @tiers, now)) }
  rota = @rota else return []
  var births = List<Birth>()
  for at, tier in @tiers {
    // Tiers share no layer, so each can be done by itself.
    invariant identical(births, allotment.reserved(@living(seed, @tiers[..at], now)))

    proof @reserved_in_tiers(seed, now, budget, at)
    births.append(@find_reserved_in(seed, tier, now, rota, budget))
  }

  births
}

// Does the same for one tier.
fn Effect.find_reserved_in(
  self,
  seed: Int,
  tier: [Size],
  now: Int,
  rota: Rota,
  budget: Size,
) -> List<Birth> {
  proved require identical(@rota, some(rota)), is_tier_of(tier, @layers)
  claim identical(result, @allotment(budget).reserved(@living_in(seed, tier, now)))

  var births = List<Birth>()
  for at, index in tier {
    invariant identical(births, @reserved_by_layer(seed, tier[..at], now, budget))

    places = rota.places(index, budget)
    if places > 0 {
      births.append(@find_lowest_living(seed, [index], now, places).map(entry => entry.item))
    }
  }

  spec found = births
  births.sort_by(birth => birth.id)
  proof {
    ordering.stable_sort_is_ordered(births, found, (a, b) => a.id < b.id, by_id)
    @sorting_merges_reserved(seed, tier, now, budget)
  }

  births
}
