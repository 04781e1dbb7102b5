// Why the parents that a search jumps over have no descendants that it wants.
part of bursts

// Says that a birth at this time leads to nothing, whatever lives it and its descendants draw.
spec fn Effect.is_useless_birth(self, lineage: [Generation], time: Int) -> Bool {
  require @is_lineage(lineage)
  decreases (lineage.size, 0)

  Generation { layer, span } = lineage[0]
  if time < span.from or time >= span.to { return true }

  if lineage.size == 1 { return false }

  delay = @layers[lineage[1].layer].role.delay(@layers[layer].emitter.life)
  every fired in time + delay.low.micros()..=time + delay.high.micros() {
    @is_useless_firing(lineage[1..], fired)
  }
}

spec fn Effect.is_useless_firing(self, lineage: [Generation], time: Int) -> Bool {
  require @is_lineage(lineage)
  decreases (lineage.size, 2)

  every source in @layers[lineage[0].layer].sources {
    @is_useless_source(lineage, source.schedule, time)
  }
}

spec fn Effect.is_useless_source(
  self,
  lineage: [Generation],
  schedule: Schedule,
  time: Int,
) -> Bool {
  require @is_lineage(lineage)
  decreases (lineage.size, 1)

  every serial: Serial {
    schedule.due(serial) >= schedule.end or @is_useless_birth(lineage, time + schedule.due(serial))
  }
}

// Says that these are births that the first generation wants, and that they're all useless.
spec fn Effect.are_useless(self, lineage: [Generation], births: [Birth]) -> Bool {
  require @is_lineage(lineage)

  Generation { layer, span } = lineage[0]
  every birth in births {
    span.from <= birth.time < span.to
      and @layers[layer].allows(birth)
      and @is_useless_birth(lineage, birth.time)
  }
}

proof fn Effect.useless_births_have_no_descendants(self, lineage: [Generation], births: [Birth]) {
  require @is_lineage(lineage), @are_useless(lineage, births)
  decreases lineage.size
  claim @descendants(lineage, births).size == 0

  if lineage.size > 1 {
    parent = lineage[0].layer
    child = lineage[1]
    role = @layers[child.layer].role
    prove every birth in births {
      @are_useless(
        lineage[1..],
        child.wanted(@emitted(child.layer, @layers[parent].fired_by(role, birth))),
      )
    } by {
      @useless_firing_emits_useless_births(lineage[1..], @layers[parent].fired_by(role, birth))
    }

    @useless_births_have_no_descendants(
      lineage[1..],
      child.wanted(@offspring(parent, child.layer, births)),
    )
  }
}

proof fn Effect.useless_firing_emits_useless_births(self, lineage: [Generation], firing: Firing) {
  require @is_lineage(lineage)
  require firing.time == endless or @is_useless_firing(lineage, firing.time)
  claim @are_useless(lineage, lineage[0].wanted(@emitted(lineage[0].layer, firing)))

  layer = lineage[0].layer
  @emitted_on_schedule(layer, firing)
  prove every birth in lineage[0].wanted(@emitted(layer, firing)) {
    @is_useless_birth(lineage, birth.time)
  } by {
    // If a birth were useful, no source of this useless firing could have made it.
    prove every source in @layers[layer].sources { not is_due(birth, firing, source.schedule) }
  }
}
