// Why the search gives its collector just the descendants along a lineage, in order.
part of bursts

spec fn Run.births(self) -> [Birth] { @births_between(@serials.first, @serials.end) }

spec fn Run.births_between(self, first: Int, end: Int) -> [Birth] {
  @origin.births(@serials.schedule, first, end)
}

// Says that a run is of a generation's layer, and is within its span.
spec fn Effect.is_wanted(self, generation: Generation, run: Run) -> Bool {
  require generation.layer < @layers.size

  run.origin.life == @layers[generation.layer].emitter.life
    and every serial in run.serials.first..run.serials.end {
      time = run.origin.firing.time + run.serials.schedule.due(serial)
      generation.span.from <= time < generation.span.to
    }
}

// Says that none of a run's parents is born before `from`, starting with the one at `serial`.
spec fn Effect.can_look_ahead(
  self,
  lineage: [Generation],
  run: Run,
  serial: Int,
  from: Int,
) -> Bool {
  @is_lineage(lineage)
    and @is_wanted(lineage[0], run)
    and run.serials.first <= serial <= run.serials.end
    and every later in serial..run.serials.end {
      from <= run.origin.firing.time + run.serials.schedule.due(later)
    }
}

proof fn Origin.births_join(self, schedule: Schedule, first: Int, middle: Int, end: Int) {
  require first <= middle <= end
  claim identical(
    @births(schedule, first, end),
    @births(schedule, first, middle) + @births(schedule, middle, end),
  )
}

// A run is the part of its source's births that's in the span it was made for.
proof fn Origin.run_is_all_of_span(self, serials: Serials, span: Span) {
  spec schedule = serials.schedule
  spec all = @births(schedule, 0, schedule.born_before(@firing.lasts))
  spec run = @births(schedule, serials.first, serials.end)

  require serials == schedule.born_in(
    min(span.from - @firing.time, @firing.lasts),
    min(span.to - @firing.time, @firing.lasts),
  )

  claim identical(run, born_during(all, span.from, span.to))

  (first, end, last) = (serials.first, serials.end, schedule.born_before(@firing.lasts))
  prove first <= end <= last
  @births_join(schedule, 0, first, last)
  @births_join(schedule, first, end, last)
  prove born_during(@births(schedule, 0, first), span.from, span.to).size == 0
  prove born_during(@births(schedule, end, last), span.from, span.to).size == 0
  prove identical(born_during(run, span.from, span.to), run)
}

proof fn Effect.descendants_join(self, lineage: [Generation], early: [Birth], late: [Birth]) {
  require @is_lineage(lineage)
  decreases lineage.size
  claim identical(
    @descendants(lineage, early + late),
    @descendants(lineage, early) + @descendants(lineage, late),
  )

  if lineage.size > 1 {
    (parent, child) = (lineage[0].layer, lineage[1])
    @descendants_join(
      lineage[1..],
      child.wanted(@offspring(parent, child.layer, early)),
      child.wanted(@offspring(parent, child.layer, late)),
    )
  }
}

// The descendants of a run's particles before the serial number `next`.
spec fn Effect.followed(self, lineage: [Generation], run: Run, next: Int) -> [Birth] {
  require @is_lineage(lineage)

  @descendants(lineage, run.births_between(run.serials.first, next))
}

proof fn Effect.followed_further(self, lineage: [Generation], run: Run, from: Int, to: Int) {
  require @is_lineage(lineage), run.serials.first <= from <= to
  claim identical(
    @followed(lineage, run, to),
    @followed(lineage, run, from) + @descendants(lineage, run.births_between(from, to)),
  )

  @descendants_join(
    lineage,
    run.births_between(run.serials.first, from),
    run.births_between(from, to),
  )
}

proof fn Effect.followed_one_more(self, lineage: [Generation], run: Run, serial: Int) {
  require @is_lineage(lineage), lineage.size > 1, run.serials.first <= serial

  spec birth = run.origin.nth(run.serials.schedule, serial)
  spec firing = @layers[lineage[0].layer].fired_by(@layers[lineage[1].layer].role, birth)
  claim identical(
    @followed(lineage, run, serial + 1),
    @followed(lineage, run, serial)
      + @descendants(lineage[1..], lineage[1].wanted(@emitted(lineage[1].layer, firing))),
  )

  @followed_further(lineage, run, serial, serial + 1)
  prove identical(
    @offspring(lineage[0].layer, lineage[1].layer, [birth]),
    @emitted(lineage[1].layer, firing),
  )
}

// The descendants of what the first few sources make after a firing.
spec fn Effect.descended(
  self,
  lineage: [Generation],
  firing: Firing,
  sources: [Source],
) -> [Birth] {
  require @is_lineage(lineage)

  births = sources.flat_map(source => @emitted_by(lineage[0].layer, firing, source))
  @descendants(lineage, lineage[0].wanted(births))
}

proof fn Effect.descended_one_more(
  self,
  lineage: [Generation],
  firing: Firing,
  sources: [Source],
  at: Int,
) {
  require @is_lineage(lineage), 0 <= at < sources.size

  spec next = lineage[0].wanted(@emitted_by(lineage[0].layer, firing, sources[at]))
  claim identical(
    @descended(lineage, firing, sources[..at + 1]),
    @descended(lineage, firing, sources[..at]) + @descendants(lineage, next),
  )

  earlier = sources[..at].flat_map(source => @emitted_by(lineage[0].layer, firing, source))
  @descendants_join(lineage, lineage[0].wanted(earlier), next)
}

proof fn nothing_is_born_before_zero(births: [Birth], from: Int, to: Int) {
  claim identical(born_during(births, max(from, 0), max(to, 0)), born_during(births, from, to))
}
