// Looks ahead for the end of a quiet gap, so that a search can jump over the parents whose children
// are all between births. This works from the schedules and the ranges of lives, and makes no
// particles. A birth or a firing is useful if it could lead to a birth that the search wants.
part of bursts

// Returns the first of a run's parents that could be useful, from `serial` on. None of those is
// born before `from`.
fn Effect.skip_gap(self, lineage: [Generation], run: Run, serial: Serial, from: Length) -> Serial {
  proved require @can_look_ahead(lineage, run, serial, from)
  claim serial <= result <= run.serials.end
  claim @descendants(lineage, run.births_between(serial, result)).size == 0

  useful = @next_useful_birth(lineage, from)
  next = run.first_born_from(useful).clamp(serial, run.serials.end)
  proof @useless_births_have_no_descendants(lineage, run.births_between(serial, next))
  next
}

// Returns a time before which no birth of the first generation is useful, counting from `from`.
fn Effect.next_useful_birth(self, lineage: [Generation], from: Length) -> Length {
  proved require @is_lineage(lineage)
  claim result >= from
  claim every time in from..result { @is_useless_birth(lineage, time) }
  claim terminates
  decreases (lineage.size, 0)

  Generation { layer, span } = lineage[0]
  if from < span.from { return span.from }
  if from >= span.to { return endless }
  if lineage.size == 1 { return from }

  delay = @layers[lineage[1].layer].role.delay(@layers[layer].emitter.life)

  // allow(deep-input): This goes only as deep as the caller has nested its emitters.
  firing = @next_useful_firing(lineage[1..], from + delay.low.micros())
  max(from, firing - delay.high.micros())
}

// Returns a time before which no firing of the first generation is useful, counting from `from`.
fn Effect.next_useful_firing(self, lineage: [Generation], from: Length) -> Length {
  proved require @is_lineage(lineage)
  claim result >= from
  claim every time in from..result { @is_useless_firing(lineage, time) }
  decreases (lineage.size, 2)

  sources = @layers[lineage[0].layer].sources
  var earliest: Length = endless
  for source in sources {
    earliest = min(earliest, @next_useful_start(lineage, source.schedule, from))
    if earliest == from { return from }
  }

  earliest
}

// Does the same for one of that generation's rates or bursts.
fn Effect.next_useful_start(
  self,
  lineage: [Generation],
  schedule: Schedule,
  from: Length,
) -> Length {
  proved require @is_lineage(lineage)
  claim result >= from
  claim every time in from..result { @is_useless_source(lineage, schedule, time) }
  decreases (lineage.size, 1)

  span = lineage[0].span
  serials = schedule.born_in(0, span.to - from)
  var serial = serials.first, earliest: Length = endless
  while serial < serials.end and earliest > from {
    invariant every time in from..earliest {
      every earlier: Serial {
        if earlier < serial { @is_useless_birth(lineage, time + schedule.due(earlier)) }
      }
    }

    useful = @next_useful_birth(lineage, from + serials.birth_time(serial))
    proof serials_are_in_order(schedule, serial)
    if useful >= span.to { break }

    // Of the births that come by then, the last needs the firing to be put off least.
    serial = schedule.born_before(useful - from + 1)
    proof serials_are_in_order(schedule, serial - 1)
    earliest = min(earliest, useful - serials.birth_time(serial - 1))
  }

  earliest
}
