// Says which particles an effect has, from the start to the end of time, whatever is asked of it.
// The queries are proved against this. It never runs, so it searches for nothing and skips nothing.
// It shares the dice, the motion, a schedule's proved count and the rota's proved turns with the
// code, and must stay apart from the rest.
part of bursts

// Every birth of the effect, a layer at a time.
spec fn Effect.all_births(self, seed: Int) -> [Birth] { @first_histories(seed, @layers.size) }

spec fn Effect.first_histories(self, seed: Int, layers: Int) -> [Birth] {
  require layers <= @layers.size

  if layers <= 0 {
    []
  } else {
    @first_histories(seed, layers - 1) + @history(seed, layers - 1)
  }
}

// Every birth of one layer. A child layer fires once for each birth in its parent layer.
spec fn Effect.history(self, seed: Int, layer: Size) -> [Birth] {
  require layer < @layers.size
  decreases layer

  parent = @layers[layer].parent else return @emitted(layer, opening(seed))
  @offspring(parent, layer, @history(seed, parent))
}

spec fn opening(seed: Int) -> Firing {
  at_rest = Body { position: vec2(0.0, 0.0), velocity: vec2(0.0, 0.0) }
  key = dice.branch(u64.wrap(seed), 0)
  Firing { key, parent: none, time: 0, lasts: endless, mount: :fixed(at_rest) }
}

spec fn Effect.offspring(self, parent: Size, child: Size, parents: [Birth]) -> [Birth] {
  require parent < @layers.size, child < @layers.size

  parents.flat_map(birth => @emitted(child, @layers[parent].fired_by(@layers[child].role, birth)))
}

// A particle carries its trails from its birth until its death, and fires its death children when
// and where it dies.
spec fn Layer.fired_by(self, role: Role, birth: Birth) -> Firing {
  if role is :trail {
    return Firing {
      key: dice.roll(birth.id, :trails),
      parent: birth.id,
      time: birth.time,
      lasts: birth.life,
      mount: :riding(@emitter.flight(birth)),
    }
  }

  Firing {
    key: dice.roll(birth.id, :death_children),
    parent: birth.id,
    time: capped(birth.time + birth.life),
    lasts: endless,
    mount: :fixed(@emitter.flight(birth).at(birth.life)),
  }
}

// Every birth that one firing of a layer makes.
spec fn Effect.emitted(self, layer: Size, firing: Firing) -> [Birth] {
  require layer < @layers.size

  @layers[layer].sources.flat_map(source => @emitted_by(layer, firing, source))
}

spec fn Effect.emitted_by(self, layer: Size, firing: Firing, source: Source) -> [Birth] {
  require layer < @layers.size

  origin = @origin_of(layer, firing, source)
  origin.births(source.schedule, 0, source.schedule.born_before(firing.lasts))
}

spec fn Effect.origin_of(self, layer: Size, firing: Firing, source: Source) -> Origin {
  require layer < @layers.size

  key = dice.branch(firing.key, source.key)
  Origin { layer, life: @layers[layer].emitter.life, firing, key }
}

// The particles whose serial numbers are from `first` until just before `end`.
spec fn Origin.births(self, schedule: Schedule, first: Int, end: Int) -> [Birth] {
  range_list(first, end).map(serial => @nth(schedule, serial))
}

spec fn Origin.nth(self, schedule: Schedule, serial: Int) -> Birth {
  id = dice.branch(@key, u64.wrap(serial))
  Birth {
    id,
    layer: @layer,
    parent: @firing.parent,
    time: capped(@firing.time + schedule.due(serial)),
    elapsed: capped(schedule.due(serial)),
    life: dice.between(dice.roll(id, :life), @life.low.micros(), @life.high.micros()),
    carrier: @firing.mount.at(capped(schedule.due(serial))),
  }
}

// Fits a time into a Length. No Duration reaches `endless`, so no query can see what's put there.
spec fn capped(time: Int) -> Length { max(0, min(time, endless)) }

// The births from `from` until just before `to`.
spec fn born_during(births: [Birth], from: Int, to: Int) -> [Birth] {
  births.filter(birth => from <= birth.time < to)
}

// The births that `births` has to list.
spec fn Effect.listed(self, seed: Int, from: Int, to: Int) -> [Birth] {
  ordering.ordered(born_during(@all_births(seed), from, to), time_then_id)
}

spec fn time_then_id(birth: Birth) -> Int { birth.time * (1 << 64) + birth.id }

// All the living particles of some tiers, shown or not, in the order that a frame lists them.
spec fn Effect.living(self, seed: Int, tiers: [List<Size>], now: Int) -> [Birth] {
  tiers.flat_map(tier => @living_in(seed, tier, now))
}

spec fn Effect.living_in(self, seed: Int, tier: [Size], now: Int) -> [Birth] {
  ordering.ordered(alive_at(@histories(seed, tier), now), by_id)
}

spec fn Effect.histories(self, seed: Int, layers: [Size]) -> [Birth] {
  layers.flat_map(layer => if layer < @layers.size { @history(seed, layer) } else { [] })
}

spec fn is_alive(birth: Birth, now: Int) -> Bool { birth.time <= now < birth.time + birth.life }

spec fn alive_at(births: [Birth], now: Int) -> [Birth] {
  births.filter(birth => is_alive(birth, now))
}

spec fn by_id(birth: Birth) -> Int { birth.id }

// Those of the living that `particles_at` has to show.
spec fn Effect.shown(self, seed: Int, now: Int, budget: Size?) -> [Birth] {
  living = @living(seed, @tiers, now)
  limit = budget else return living
  allotment = @allotment(limit)
  allotment.thinned(living, allotment.spare(living))
}

// The places that one budget sets aside for each layer.
spec data Allotment { rota: Rota?, budget: Size }

spec fn Effect.allotment(self, budget: Size) -> Allotment { Allotment { rota: @rota, budget } }

spec fn Allotment.places(self, layer: Int) -> Int {
  if @rota is some(rota) { rota.dealt(layer, @budget) } else { 0 }
}

spec fn of_layer(births: [Birth], layer: Int) -> [Birth] {
  births.filter(birth => birth.layer == layer)
}

// A particle is reserved if it gets one of its layer's places, given those that are listed before
// it.
spec fn Allotment.reserves(self, earlier: [Birth], birth: Birth) -> Bool {
  of_layer(earlier, birth.layer).size < @places(birth.layer)
}

spec fn Allotment.reserved(self, births: [Birth]) -> [Birth] {
  claim result.size <= births.size

  last = births.last() else return []
  earlier = births[..births.size - 1]
  if @reserves(earlier, last) { @reserved(earlier) + [last] } else { @reserved(earlier) }
}

// The rest of the budget, with the places that a layer has too few particles to use.
spec fn Allotment.spare(self, births: [Birth]) -> Int { @budget - @reserved(births).size }

// The particles that are reserved, and the first `spare` of the others.
spec fn Allotment.thinned(self, births: [Birth], spare: Int) -> [Birth] {
  last = births.last() else return []
  earlier = births[..births.size - 1]
  is_kept = @reserves(earlier, last) or earlier.size - @reserved(earlier).size < spare
  if is_kept { @thinned(earlier, spare) + [last] } else { @thinned(earlier, spare) }
}
