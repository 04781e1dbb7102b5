// Looks ahead for the end of a quiet gap, so that a search can jump over the parents whose children
// are all between births. This works from the schedules and the ranges of lives, and makes no
// particles. A birth or a firing is useful if it could lead to a birth that the search wants.
part of bursts

// Returns a time before which no birth of the first generation is useful, counting from `from`.
fn Effect.next_useful_birth(self, lineage: [Generation], from: Length) -> Length {
  claim terminates
  decreases (lineage.size, 0)

  Generation { layer, span } = lineage[0]
  if from < span.from { return span.from }
  if from >= span.to { return endless }
  if lineage.size == 1 { return from }

  life = @layers[layer].emitter.life

  // allow(deep-input): This goes only as deep as the caller has nested its emitters.
  death = @next_useful_firing(lineage[1..], from + life.low.micros())
  max(from, death - life.high.micros())
}

// Returns a time before which no firing of the first generation is useful, counting from `from`.
fn Effect.next_useful_firing(self, lineage: [Generation], from: Length) -> Length {
  decreases (lineage.size, 1)

  Generation { layer, span } = lineage[0]
  var earliest: Length = endless
  for source in @layers[layer].sources {
    serials = source.schedule.born_in(0, span.to - from)
    var serial = serials.first
    while serial < serials.end {
      useful = @next_useful_birth(lineage, from + serials.birth_time(serial))
      if useful >= span.to { break }

      // Of the births that come by then, the last needs the firing to be put off least.
      serial = source.schedule.born_before(useful - from + 1)
      earliest = min(earliest, useful - serials.birth_time(serial - 1))
      if earliest == from { return from }
    }
  }

  earliest
}
