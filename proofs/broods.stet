// Why a count can multiply over a stretch of parents.
part of bursts

// How many wanted births of the last generation some of the first lead to.
spec fn Effect.brood_of(self, lineage: [Generation], births: [Birth]) -> Int {
  require @is_lineage(lineage)

  @descendants(lineage, lineage[0].wanted(births)).size
}

proof fn Effect.brood_of_one(self, lineage: [Generation], birth: Birth) {
  require @is_lineage(lineage)

  spec parent = lineage[0]
  claim @brood_of(lineage, [birth])
    == if not (parent.span.from <= birth.time < parent.span.to) {
      0
    } else if lineage.size == 1 {
      1
    } else {
      firing = @layers[parent.layer].fired_by(@layers[lineage[1].layer].role, birth)
      @brood_of(lineage[1..], @emitted(lineage[1].layer, firing))
    }

  if not (parent.span.from <= birth.time < parent.span.to) {
    @no_births_no_descendants(lineage, parent.wanted([birth]))
  }
}

proof fn Effect.broods_add_up(self, lineage: [Generation], early: [Birth], late: [Birth]) {
  require @is_lineage(lineage)
  claim @brood_of(lineage, early + late) == @brood_of(lineage, early) + @brood_of(lineage, late)

  @descendants_join(lineage, lineage[0].wanted(early), lineage[0].wanted(late))
}

proof fn Effect.equal_broods_multiply(self, lineage: [Generation], births: [Birth], brood: Int) {
  require @is_lineage(lineage), every birth in births { @brood_of(lineage, [birth]) == brood }
  decreases births.size
  claim @brood_of(lineage, births) == births.size * brood

  if births.last() is some(last) {
    earlier = births[..births.size - 1]
    @equal_broods_multiply(lineage, earlier, brood)
    @broods_add_up(lineage, earlier, [last])
  } else {
    @no_births_no_descendants(lineage, lineage[0].wanted(births))
  }
}

proof fn Effect.broods_of_one_more_source(self, lineage: [Generation], sources: [Source], at: Int) {
  require @is_lineage(lineage), 0 <= at < sources.size
  claim every firing: Firing {
    @descended(lineage, firing, sources[..at + 1]).size
      == @descended(lineage, firing, sources[..at]).size
        + @brood_of(lineage, @emitted_by(lineage[0].layer, firing, sources[at]))
  } by {
    @descended_one_more(lineage, firing, sources, at)
  }
}

// Those of a schedule's first `count` particles that are born while their firing lasts.
spec fn Origin.first_births(self, schedule: Schedule, count: Int) -> [Birth] {
  @births(schedule, 0, min(count, schedule.born_before(@firing.lasts)))
}

// Says that those lead to `brood` births, if the schedule is fired at any time from `from` until
// just before `until`, and for at least `shortest`.
spec fn Effect.starts_lead_to(
  self,
  lineage: [Generation],
  schedule: Schedule,
  count: Int,
  from: Int,
  until: Int,
  shortest: Length,
  brood: Int,
) -> Bool {
  require @is_lineage(lineage)

  every origin: Origin {
    if @is_fired_during(lineage, origin, from, until, shortest) {
      @brood_of(lineage, origin.first_births(schedule, count)) == brood
    }
  }
}

spec fn Effect.is_fired_during(
  self,
  lineage: [Generation],
  origin: Origin,
  from: Int,
  until: Int,
  shortest: Length,
) -> Bool {
  require @is_lineage(lineage)

  origin.life == @layers[lineage[0].layer].emitter.life
    and from <= origin.firing.time < until
    and origin.firing.lasts >= shortest
}

proof fn Effect.brood_of_longer_run(
  self,
  lineage: [Generation],
  origin: Origin,
  schedule: Schedule,
  serial: Int,
  next: Int,
  brood: Int,
) {
  spec made = schedule.born_before(origin.firing.lasts)

  require @is_lineage(lineage), 0 <= serial <= next, brood == 0 or next <= made
  require every each in serial..next { @brood_of(lineage, [origin.nth(schedule, each)]) == brood }

  claim @brood_of(lineage, origin.first_births(schedule, next))
    == @brood_of(lineage, origin.first_births(schedule, serial)) + (next - serial) * brood

  (middle, end) = (min(serial, made), min(next, made))
  origin.births_join(schedule, 0, middle, end)
  @broods_add_up(lineage, origin.births(schedule, 0, middle), origin.births(schedule, middle, end))
  @equal_broods_multiply(lineage, origin.births(schedule, middle, end), brood)
}

// The particles from `serial` until just before `next` are all born in one stretch.
proof fn Effect.starts_lead_further(
  self,
  lineage: [Generation],
  schedule: Schedule,
  serial: Serial,
  next: Serial,
  from: Length,
  until: Length,
  shortest: Length,
  brood: Int,
  stretch: Stretch,
) {
  require @is_lineage(lineage), serial < next
  require stretch.brood == 0 or next <= schedule.born_before(shortest)
  require @starts_lead_to(lineage, schedule, serial, from, until, shortest, brood)
  require every birth: Birth {
    if @layers[lineage[0].layer].allows(birth)
        and from + schedule.due(serial) <= birth.time < stretch.until {
      @brood_of(lineage, [birth]) == stretch.brood
    }
  }

  spec sooner = min(until, stretch.until - schedule.due(next - 1))
  spec total = brood + (next - serial) * stretch.brood
  claim @starts_lead_to(lineage, schedule, next, from, sooner, shortest, total)

  serials_are_in_order(schedule, serial)
  serials_are_in_order(schedule, next - 1)
  prove every origin: Origin {
    if @is_fired_during(lineage, origin, from, sooner, shortest) {
      @brood_of(lineage, origin.first_births(schedule, next)) == total
    }
  } by {
    @brood_of_longer_run(lineage, origin, schedule, serial, next, stretch.brood)
  }
}

// The particles from `serial` on are all born after the span.
proof fn Effect.late_births_add_nothing(
  self,
  lineage: [Generation],
  schedule: Schedule,
  serial: Serial,
  from: Length,
  until: Length,
  shortest: Length,
  brood: Int,
) {
  spec all = schedule.born_before(endless)

  require @is_lineage(lineage), schedule.born_before(lineage[0].span.to - from) <= serial <= all
  require @starts_lead_to(lineage, schedule, serial, from, until, shortest, brood)

  claim @starts_lead_to(lineage, schedule, all, from, until, shortest, brood)

  prove every origin: Origin {
    if @is_fired_during(lineage, origin, from, until, shortest) {
      @brood_of(lineage, origin.first_births(schedule, all)) == brood
    }
  } by {
    @brood_of_longer_run(lineage, origin, schedule, serial, all, 0)
  }
}

proof fn Effect.run_of_equal_broods(
  self,
  lineage: [Generation],
  run: Run,
  from: Int,
  to: Int,
  brood: Int,
) {
  require @is_lineage(lineage), @is_wanted(lineage[0], run)
  require run.serials.first <= from <= to <= run.serials.end
  require every serial in from..to {
    @brood_of(lineage, [run.origin.nth(run.serials.schedule, serial)]) == brood
  }

  claim @descendants(lineage, run.births_between(from, to)).size == (to - from) * brood

  births = run.births_between(from, to)
  @equal_broods_multiply(lineage, births, brood)
  prove identical(lineage[0].wanted(births), births)
}
