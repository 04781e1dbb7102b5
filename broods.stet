// Looks ahead for a stretch of parents that each lead to equally many of the births that a search
// wants, so that a count can multiply. Like gaps.stet, this works from the schedules and the ranges
// of lives, and makes no particles.
part of bursts

// Each birth or firing in a stretch leads to `brood` births, whatever lives are drawn. It ends just
// before `until`.
type Stretch { until: Length, brood: Count }

// This is the answer where a brood depends on the lives, or is too large for an Int.
fn Stretch.empty(from: Length) -> Stretch { Stretch { until: from, brood: 0 } }

// Finds a run's parents, from `serial` on, whose broods are sure to equal that of one born at
// `from`. Returns the serial number after them, and that brood.
fn Effect.equal_broods(
  self,
  lineage: [Generation],
  run: Run,
  serial: Serial,
  from: Length,
) -> (Serial, Count) {
  proved require @can_look_ahead(lineage, run, serial, from)
  claim serial <= result.0 <= run.serials.end
  claim @descendants(lineage, run.births_between(serial, result.0)).size
    == (result.0 - serial) * result.1

  Stretch { until, brood } = @stretch_of_births(lineage, from)
  next = run.first_born_from(until).clamp(serial, run.serials.end)
  proof @run_of_equal_broods(lineage, run, serial, next, brood)
  (next, brood)
}

// Returns the stretch of the first generation's births that starts at `from`.
fn Effect.stretch_of_births(self, lineage: [Generation], from: Length) -> Stretch {
  proved require @is_lineage(lineage)
  claim result.until >= from
  claim every birth: Birth {
    if @layers[lineage[0].layer].allows(birth) and from <= birth.time < result.until {
      @brood_of(lineage, [birth]) == result.brood
    }
  } by {
    @brood_of_one(lineage, birth)
  }

  claim terminates
  decreases (lineage.size, 0)

  Generation { layer, span } = lineage[0]
  if from < span.from { return Stretch { until: span.from, brood: 0 } }
  if from >= span.to { return Stretch { until: endless, brood: 0 } }
  if lineage.size == 1 { return Stretch { until: span.to, brood: 1 } }

  (life, role) = (@layers[layer].emitter.life, @layers[lineage[1].layer].role)
  (delay, shortest) = (role.delay(life), role.lasts(life.low.micros()))

  // allow(deep-input): This goes only as deep as the caller has nested its emitters.
  Stretch { until, brood } = @stretch_of_firings(lineage[1..], from + delay.low.micros(), shortest)
  Stretch { until: (until - delay.high.micros()).clamp(from, span.to), brood }
}

// Does the same for that generation's firings, each of which lasts for at least `shortest`.
fn Effect.stretch_of_firings(
  self,
  lineage: [Generation],
  from: Length,
  shortest: Length,
) -> Stretch {
  proved require @is_lineage(lineage)
  claim result.until >= from
  claim every firing: Firing {
    if from <= firing.time < result.until and firing.lasts >= shortest {
      @brood_of(lineage, @emitted(lineage[0].layer, firing)) == result.brood
    }
  }

  decreases (lineage.size, 2)

  sources = @layers[lineage[0].layer].sources
  proof @no_births_no_descendants(lineage, lineage[0].wanted([]))
  var until: Length = endless, brood = 0
  for at, source in sources {
    invariant until >= from and every firing: Firing {
      if from <= firing.time < until and firing.lasts >= shortest {
        @descended(lineage, firing, sources[..at]).size == brood
      }
    }

    proof @broods_of_one_more_source(lineage, sources, at)
    starts = @stretch_of_starts(lineage, source.schedule, from, shortest)
    if starts.until == from { return starts }

    until = min(until, starts.until)
    brood = brood.checked_add(starts.brood) else return Stretch.empty(from)
  }

  Stretch { until, brood }
}

// Does the same for one of its rates or bursts. That can be put off for as long as each of its
// births stays in the stretch that it's in.
fn Effect.stretch_of_starts(
  self,
  lineage: [Generation],
  schedule: Schedule,
  from: Length,
  shortest: Length,
) -> Stretch {
  proved require @is_lineage(lineage)
  claim result.until >= from
  claim @starts_lead_to(
    lineage,
    schedule,
    schedule.born_before(endless),
    from,
    result.until,
    shortest,
    result.brood,
  )
  decreases (lineage.size, 1)

  proof @no_births_no_descendants(lineage, lineage[0].wanted([]))
  serials = schedule.born_in(0, lineage[0].span.to - from)
  var serial = serials.first, until: Length = endless, brood = 0
  while serial < serials.end {
    // The particles so far lead to `brood` births, for any firing before `until`.
    invariant @starts_lead_to(lineage, schedule, serial, from, until, shortest, brood)

    births = @stretch_of_births(lineage, from + serials.birth_time(serial))
    next = schedule.born_before(births.until - from)
    if next <= serial { return Stretch.empty(from) }

    // A trail might end before these are all born, so its brood depends on its parent's life.
    if births.brood > 0 and next > schedule.born_before(shortest) { return Stretch.empty(from) }

    proof @starts_lead_further(
      lineage, schedule, serial, next, from, until, shortest, brood, births,
    )
    until = min(until, births.until - serials.birth_time(next - 1))
    brood = with_broods(brood, next - serial, births.brood) else return Stretch.empty(from)
    serial = next
  }

  proof @late_births_add_nothing(lineage, schedule, serial, from, until, shortest, brood)
  Stretch { until, brood }
}

// Returns total + parents * brood, or none if that's too large for an Int.
fn with_broods(total: Count, parents: Serial, brood: Count) -> Count? {
  spec exact = total + parents * brood
  claim if result is some(sum) { sum == exact } else { exact > Int.max_value() }

  total.checked_add(try Int.of(try parents.checked_mul(i128(brood))))
}
