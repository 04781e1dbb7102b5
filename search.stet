// Finds the particles that are born in a span of time, without looking at the rest. Times here are
// in microseconds.
part of bursts

// An emitter that has been checked.
type Layer<Look: Owned> { emitter: Emitter<Look>, sources: List<Source> }

// One of an emitter's rates or bursts. Its key sets its particles' ids apart from the others'.
type Source { key: u64, schedule: Schedule }

// The time from `from` until just before `to`.
type Span { from: Micros, to: Micros }

// Some particles that one source makes in a row.
type Run { layer: Size, key: u64, serials: Serials }

type Birth { id: u64, layer: Size, time: Length, life: Length }

// `place` is the emitter's index in its list. Keys depend on nothing else, so that editing one
// emitter, or adding a rate or a burst, doesn't reshuffle the other particles.
fn Layer.new(take emitter: Emitter<Look>, place: Size) -> Layer<Look> {
  rates_key = dice.branch(u64(place), 0)
  bursts_key = dice.branch(u64(place), 1)
  var sources = List<Source>()
  for index, rate in emitter.rates {
    sources.push(Source { key: dice.branch(rates_key, u64(index)), schedule: rate.schedule() })
  }

  for index, burst in emitter.bursts {
    sources.push(Source { key: dice.branch(bursts_key, u64(index)), schedule: burst.schedule() })
  }

  Layer { emitter, sources }
}

fn Rate.schedule(self) -> Schedule {
  end = @until?.micros() else endless
  Schedule { start: @from.micros(), end, count: @count, period: @per.micros(), spacing: :even }
}

fn Burst.schedule(self) -> Schedule {
  start = @at.micros()
  until = @until?.micros() else endless
  (period, end) = match @repeat_every {
    some(interval) => (interval.micros(), until)
    none => (1, min(start + 1, until))
  }

  Schedule { start, end, count: @count, period, spacing: :together }
}

// Returns the span in which a particle must have been born, to be alive now.
fn Layer.births_alive_at(self, now: Int) -> Span {
  Span { from: now + 1 - @emitter.life.high.micros(), to: now + 1 }
}

// Visits all of one layer's births in a span, a run at a time.
fn Effect.each_run<Look: Owned, E>(self, seed: Int, layer: Size, span: Span, visit: fn(Run) fails E)
    fails E {
  seed_key = dice.branch(u64.wrap(seed), 0)
  for source in @layers[layer].sources {
    serials = source.schedule.born_in(span.from, span.to)
    visit(Run { layer, key: dice.branch(seed_key, source.key), serials })
  }
}

fn Layer.birth(self, run: Run, serial: i128) -> Birth {
  id = dice.branch(run.key, u64.wrap(serial))
  life = @emitter.life
  Birth {
    id,
    layer: run.layer,
    time: run.serials.birth_time(serial),
    life: dice.between(dice.roll(id, :life), life.low.micros(), life.high.micros()),
  }
}

fn Birth.is_alive_at(self, now: Int) -> Bool { @time <= now < @time + @life }
