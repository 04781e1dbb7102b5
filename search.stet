// Finds the particles that are born in a span of time, without looking at the rest. Times here are
// in microseconds since the effect began.
part of bursts

// The time from `from` until just before `to`.
type Span { from: Length, to: Length }

// Nothing is born before 0, so that part of a span is left out.
fn Span.new(from: Int, to: Int) -> Span { Span { from: max(from, 0), to: max(to, 0) } }

fn Span.is_empty(self) -> Bool { @to <= @from }

// What set an emitter off: its parent's death, or else the start of the effect.
type Firing { key: u64, parent: u64?, time: Length, body: Body }

// Some particles that one source makes in a row, after one firing.
type Run { layer: Size, firing: Firing, key: u64, serials: Serials }

fn Run.id(self, serial: i128) -> u64 { dice.branch(@key, u64.wrap(serial)) }

type Birth { id: u64, layer: Size, firing: Firing, time: Length, life: Length }

fn Birth.is_alive_at(self, now: Int) -> Bool { @time <= now < @time + @life }

// Returns the span in which a particle must have been born, to be alive now.
fn births_alive_at(now: Int, life: Range<Duration>) -> Span {
  claim every birth: Birth {
    if birth.life <= life.high.micros() and birth.is_alive_at(now) {
      result.from <= birth.time < result.to
    }
  }

  Span.new(now + 1 - life.high.micros(), now + 1)
}

// Returns the span in which a parent must have been born, to have a child that's born in `span`.
// `life` is the parent's, and `active` is the child layer's.
fn births_of_parents(span: Span, life: Range<Duration>, active: Span) -> Span {
  claim every parent: Birth {
    every delay in active.from..active.to {
      if life.low.micros() <= parent.life <= life.high.micros()
          and span.from <= parent.time + parent.life + delay < span.to {
        result.from <= parent.time < result.to
      }
    }
  }

  Span.new(
    span.from - life.high.micros() - (active.to - 1),
    span.to - life.low.micros() - active.from,
  )
}

// Finds the living particles of some layers that have the lowest ids. Ids are random, so those are
// a fair sample, and ids never change, so it's mostly the same sample from one frame to the next.
fn Effect.living(self, seed: Int, tier: [Size], now: Int, budget: Size) -> List<Entry<Birth>> {
  claim result.size <= budget

  var shortlist = Shortlist<Birth>.new(budget)
  for index in tier {
    layer = @layers[index]
    @each_run(seed, index, births_alive_at(now, layer.emitter.life), run => {
      for serial in run.serials.first..run.serials.end {
        shortlist.offer(rank_of(run.id(serial)), () => {
          birth = layer.birth(run, serial)
          if birth.is_alive_at(now) { birth } else { none }
        })
      }
    })
  }

  shortlist.finish()
}

// Shifts an id into Int's range, keeping the order.
fn rank_of(id: u64) -> Int { Int(i128(id) - (1 << 63)) }

// A layer, and the span in which its births matter.
type Generation { layer: Size, span: Span }

// Visits all of one layer's births in a span, a run at a time.
fn Effect.each_run<Look: Owned, E>(self, seed: Int, layer: Size, span: Span, visit: fn(Run) fails E)
    fails E {
  lineage = @lineage(layer, span) else return
  at_rest = Body { position: Vec2.zero(), velocity: Vec2.zero() }
  start = Firing { key: dice.branch(u64.wrap(seed), 0), parent: none, time: 0, body: at_rest }
  _ = @descend(lineage, start, visit)
}

// Works back from a layer's births to those of its ancestors that could have led to them, and lists
// the oldest generation first. Returns none if it finds that there can't be any.
fn Effect.lineage(self, layer: Size, span: Span) -> List<Generation>? {
  claim terminates

  var lineage = List<Generation>(), child = Generation { layer, span }
  loop {
    decreases child.layer

    active = @layers[child.layer].active
    if child.span.is_empty() or active.is_empty() { return none }
    lineage.push(child)
    parent = @layers[child.layer].parent else break
    life = @layers[parent].emitter.life
    child = Generation { layer: parent, span: births_of_parents(child.span, life, active) }
  }

  lineage.reverse()
  lineage
}

// Fires the first generation's emitter, and follows each death down to the last generation. Returns
// whether it found any births there.
fn Effect.descend<Look: Owned, E>(
  self,
  lineage: [Generation],
  firing: Firing,
  visit: fn(Run) fails E,
) -> Bool fails E {
  claim terminates

  Generation { layer: index, span } = lineage[0]
  layer = @layers[index]
  var has_found = false
  for source in layer.sources {
    serials = source.schedule.born_in(span.from - firing.time, span.to - firing.time)
    run = Run { layer: index, firing, key: dice.branch(firing.key, source.key), serials }
    if lineage.size == 1 {
      visit(run)
      if serials.first < serials.end { has_found = true }
      continue
    }

    var serial = serials.first
    while serial < serials.end {
      birth = layer.birth(run, serial)
      serial += 1

      // allow(deep-input): This goes only as deep as the caller has nested its emitters.
      if @descend(lineage[1..], layer.death(birth), visit) {
        has_found = true
      } else {
        // Looking ahead only after a miss keeps it from slowing a busy effect.
        useful = @next_useful_birth(lineage, birth.time)
        serial = max(serial, source.schedule.born_before(useful - firing.time))
      }
    }
  }

  has_found
}

fn Layer.birth(self, run: Run, serial: i128) -> Birth {
  id = run.id(serial)
  life = @emitter.life
  Birth {
    id,
    layer: run.layer,
    firing: run.firing,
    time: run.firing.time + run.serials.birth_time(serial),
    life: dice.between(dice.roll(id, :life), life.low.micros(), life.high.micros()),
  }
}

fn Layer.death(self, birth: Birth) -> Firing {
  Firing {
    key: dice.roll(birth.id, :children),
    parent: birth.id,
    time: birth.time + birth.life,
    body: @emitter.body_at(birth, birth.life),
  }
}
