// Why a search along a lineage finds all of a layer's births in a span, and no others.
part of bursts

spec fn Effect.is_lineage(self, lineage: [Generation]) -> Bool {
  lineage.size > 0 and every generation in lineage { generation.layer < @layers.size }
}

spec fn Generation.wanted(self, births: [Birth]) -> [Birth] {
  born_during(births, @span.from, @span.to)
}

// The births of the last generation that some of the first lead to, keeping to each one's span.
spec fn Effect.descendants(self, lineage: [Generation], births: [Birth]) -> [Birth] {
  require @is_lineage(lineage)
  decreases lineage.size

  if lineage.size == 1 { return births }
  children = @offspring(lineage[0].layer, lineage[1].layer, births)
  @descendants(lineage[1..], lineage[1].wanted(children))
}

spec fn Effect.found_along(self, seed: Int, lineage: [Generation]) -> [Birth] {
  require @is_lineage(lineage)

  @descendants(lineage, lineage[0].wanted(@history(seed, lineage[0].layer)))
}

proof fn Effect.no_births_no_descendants(self, lineage: [Generation], births: [Birth]) {
  require @is_lineage(lineage), births.size == 0
  decreases lineage.size
  claim @descendants(lineage, births).size == 0

  if lineage.size > 1 {
    children = @offspring(lineage[0].layer, lineage[1].layer, births)
    @no_births_no_descendants(lineage[1..], lineage[1].wanted(children))
  }
}

// Says that a birth has a life that its layer allows.
spec fn Layer.allows(self, birth: Birth) -> Bool {
  @emitter.life.low.micros() <= birth.life <= @emitter.life.high.micros()
}

// Says that a birth is one of those that a source makes after a firing.
spec fn is_due(birth: Birth, firing: Firing, schedule: Schedule) -> Bool {
  any serial: Serial {
    schedule.start <= schedule.due(serial) < schedule.end
      and birth.time == capped(firing.time + schedule.due(serial))
  }
}

proof fn Effect.emitted_on_schedule(self, layer: Size, firing: Firing) {
  require layer < @layers.size
  claim every birth in @emitted(layer, firing) {
    birth.layer == layer
      and @layers[layer].allows(birth)
      and any source in @layers[layer].sources { is_due(birth, firing, source.schedule) }
  }
}

proof fn Effect.history_is_allowed(self, seed: Int, layer: Size) {
  require layer < @layers.size
  claim every birth in @history(seed, layer) {
    birth.layer == layer and @layers[layer].allows(birth)
  }

  @emitted_on_schedule(layer, opening(seed))
}

proof fn Effect.emitted_while_active(self, layer: Size, firing: Firing) {
  require layer < @layers.size

  spec active = @layers[layer].active
  claim every birth in @emitted(layer, firing) {
    active.from < active.to
      and capped(firing.time + active.from) <= birth.time < firing.time + active.to
  }

  @emitted_on_schedule(layer, firing)
}

proof fn Effect.idle_layer_has_no_history(self, seed: Int, layer: Size) {
  require layer < @layers.size, @layers[layer].active.is_empty()
  claim @history(seed, layer).size == 0

  prove every firing: Firing { @emitted(layer, firing).size == 0 } by {
    @emitted_while_active(layer, firing)
  }
}

// Leaving out the parents that are born outside their span loses no child that's wanted.
proof fn Effect.wanted_parents_suffice(
  self,
  parent: Generation,
  child: Generation,
  births: [Birth],
) {
  require parent.layer < @layers.size, child.layer < @layers.size
  require every birth in births { @layers[parent.layer].allows(birth) }
  require parent.span == births_of_parents(
    child.span,
    @layers[child.layer].role.delay(@layers[parent.layer].emitter.life),
    @layers[child.layer].active,
  )

  decreases births.size
  claim identical(
    child.wanted(@offspring(parent.layer, child.layer, parent.wanted(births))),
    child.wanted(@offspring(parent.layer, child.layer, births)),
  )

  if births.last() is some(last) {
    earlier = births[..births.size - 1]
    @wanted_parents_suffice(parent, child, earlier)
    firing = @layers[parent.layer].fired_by(@layers[child.layer].role, last)
    @emitted_while_active(child.layer, firing)
    prove parent.span.from <= last.time < parent.span.to
      or child.wanted(@emitted(child.layer, firing)).size == 0
  }
}

proof fn Effect.emitted_while_it_lasts(self, layer: Size, firing: Firing) {
  require layer < @layers.size
  claim every birth in @emitted(layer, firing) {
    birth.parent == firing.parent
      and birth.elapsed < firing.lasts
      and birth.time == capped(firing.time + birth.elapsed)
      and identical(birth.carrier, firing.mount.at(birth.elapsed))
  }

  // Without this, the proof needs a long search.
  prove every source in @layers[layer].sources {
    every serial in 0..source.schedule.born_before(firing.lasts) {
      0 <= source.schedule.due(serial) < firing.lasts
    }
  }
}

// A search needn't fire a trail that's over before its span starts.
proof fn Effect.ended_trail_has_no_descendants(self, lineage: [Generation], firing: Firing) {
  require @is_lineage(lineage), firing.time + firing.lasts <= lineage[0].span.from

  spec wanted = lineage[0].wanted(@emitted(lineage[0].layer, firing))
  claim @descendants(lineage, wanted).size == 0

  @emitted_while_it_lasts(lineage[0].layer, firing)
  @no_births_no_descendants(lineage, wanted)
}
