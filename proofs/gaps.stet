// Why the parents that a search jumps over have no descendants that it wants.
part of bursts

// Says that a birth at this time leads to nothing, whatever lives it and its descendants draw.
spec fn Effect.is_useless_birth(self, lineage: [Generation], time: Int) -> Bool {
  require @is_lineage(lineage)
  decreases (lineage.size, 0)

  Generation { layer, span } = lineage[0]
  if time < span.from or time >= span.to { return true }

  life = @layers[layer].emitter.life
  lineage.size > 1 and every death in time + life.low.micros()..=time + life.high.micros() {
    @is_useless_firing(lineage[1..], death)
  }
}

spec fn Effect.is_useless_firing(self, lineage: [Generation], time: Int) -> Bool {
  require @is_lineage(lineage)
  decreases (lineage.size, 2)

  every source in @layers[lineage[0].layer].sources {
    @is_useless_source(lineage, source.schedule, time)
  }
}

spec fn Effect.is_useless_source(
  self,
  lineage: [Generation],
  schedule: Schedule,
  time: Int,
) -> Bool {
  require @is_lineage(lineage)
  decreases (lineage.size, 1)

  every serial: Serial {
    schedule.due(serial) >= schedule.end or @is_useless_birth(lineage, time + schedule.due(serial))
  }
}
