// Finds the particles that the emitters' shares of a budget keep, whatever their priorities.
part of bursts

// Returns none if no layer has a share, so that such an effect pays nothing for them.
fn rota_of<Look: Owned>(layers: [Layer<Look>]) -> Rota? {
  if layers.all(layer => layer.emitter.budget_share == 0) { return none }

  Rota.new(layers.map(layer => Percent(layer.emitter.budget_share)))
}

// Returns the living particles that have a place set aside, in the order that a frame lists them.
fn Effect.reserved(self, seed: Int, now: Int, budget: Size) -> List<Birth> {
  rota = @rota else return []
  var births = List<Birth>()
  for tier in @tiers { births.append(@reserved_in(seed, tier, now, rota, budget)) }

  births
}

fn Effect.reserved_in(
  self,
  seed: Int,
  tier: [Size],
  now: Int,
  rota: Rota,
  budget: Size,
) -> List<Birth> {
  var births = List<Birth>()
  for index in tier {
    places = rota.places(index, budget)
    if places > 0 {
      births.append(@living(seed, [index], now, places).map(entry => entry.item))
    }
  }

  births.sort_by_int(birth => rank_of(birth.id))
  births
}
