// Finds the particles that are born in a span of time, without looking at the rest. Times here are
// in microseconds since the effect began.
part of bursts

// The time from `from` until just before `to`.
type Span { from: Length, to: Length }

// Nothing is born before 0, so that part of a span is left out.
fn Span.new(from: Int, to: Int) -> Span { Span { from: max(from, 0), to: max(to, 0) } }

fn Span.is_empty(self) -> Bool { @to <= @from }

// What set an emitter off: its parent's birth or death, or else the start of the effect. It makes
// nothing once `lasts` has passed.
type Firing { key: u64, parent: u64?, time: Length, lasts: Length, mount: Mount }

// What the particles of one source have in common, after one firing.
type Origin { layer: Size, life: Range<Duration>, firing: Firing, key: u64 }
  where 0s <= life.low <= life.high

// Some of those particles, which are born in a row.
type Run { origin: Origin, serials: Serials }

fn Run.id(self, serial: i128) -> u64 { dice.branch(@origin.key, u64.wrap(serial)) }

fn Run.birth(self, serial: i128) -> Birth {
  claim identical(result, @origin.nth(@serials.schedule, serial))

  Origin { layer, life, firing, .. } = @origin
  id = @id(serial)
  elapsed = @serials.birth_time(serial)
  Birth {
    id,
    layer,
    parent: firing.parent,
    time: firing.time + elapsed,
    elapsed,
    life: dice.between(dice.roll(id, :life), life.low.micros(), life.high.micros()),
    carrier: firing.mount.at(elapsed),
  }
}

// A frame sorts one of these for each particle, so it keeps only what it needs of its firing.
type Birth {
  id: u64,
  layer: Size,
  parent: u64?,
  time: Length,
  // This is the time since its emitter fired.
  elapsed: Length,
  life: Length,
  // This is the position and the velocity that its emitter's own are added to.
  carrier: Body,
}

fn Birth.is_alive_at(self, now: Int) -> Bool { @time <= now < @time + @life }

// Returns the span in which a particle must have been born, to be alive now.
fn births_alive_at(now: Int, life: Range<Duration>) -> Span {
  claim every birth: Birth {
    if birth.life <= life.high.micros() and birth.is_alive_at(now) {
      result.from <= birth.time < result.to
    }
  }

  Span.new(now + 1 - life.high.micros(), now + 1)
}

// Returns the span in which a parent must have been born, to have a child that's born in `span`.
// `delay` is from the parent's birth until the child layer fires, and `active` is that layer's.
fn births_of_parents(span: Span, delay: Range<Duration>, active: Span) -> Span {
  claim every parent: Birth {
    every fired in parent.time + delay.low.micros()..=parent.time + delay.high.micros() {
      every elapsed in active.from..active.to {
        if span.from <= fired + elapsed < span.to { result.from <= parent.time < result.to }
      }
    }
  }

  Span.new(
    span.from - delay.high.micros() - (active.to - 1),
    span.to - delay.low.micros() - active.from,
  )
}

// Of some layers' living particles, finds the `count` that have the lowest ids.
fn Effect.find_lowest_living(
  self,
  seed: Int,
  tier: [Size],
  now: Int,
  count: Size,
) -> List<Entry<Birth>> {
  claim identical(result.map(entry => entry.item), @living_in(seed, tier, now).first_items(count))

  var thinning = Thinning { now, shortlist: Shortlist.new(count) }
  for at, index in tier {
    invariant identical(
      alive_at(thinning.offered, now),
      alive_at(@histories(seed, tier[..at]), now),
    )

    span = births_alive_at(now, @layers[index].emitter.life)
    @search(seed, index, span, edit thinning)
    proof @living_are_in_span(seed, index, now, span)
  }

  proof lowest_living_are_by_id(thinning.offered, now, count)
  thinning.shortlist.finish()
}

fn Effect.sorted_births(self, seed: Int, from: Duration, to: Duration) -> List<Birth> {
  claim identical(result, @listed(seed, from.micros(), to.micros()))

  var listing = Listing {}
  @search_all(seed, Span.new(from.micros(), to.micros()), edit listing)

  var births = take listing.births
  spec found = births
  births.sort_by(birth => (birth.time, birth.id))
  proof {
    nothing_is_born_before_zero(@all_births(seed), from.micros(), to.micros())
    ordering.stable_sort_is_ordered(
      births,
      found,
      (a, b) => (a.time, a.id) < (b.time, b.id),
      time_then_id,
    )
  }

  births
}

fn Effect.search_all(self, seed: Int, span: Span, edit collector: any Collector) {
  claim collector.has_added(old collector, born_during(@all_births(seed), span.from, span.to))

  for index in 0..@layers.size {
    invariant collector.has_added(
      old collector,
      born_during(@first_histories(seed, index), span.from, span.to),
    )

    @search(seed, index, span, edit collector)
  }
}

// A layer, and the span in which its births matter.
type Generation { layer: Size, span: Span }

// Collects all of one layer's births in a span, a run at a time.
fn Effect.search(self, seed: Int, layer: Size, span: Span, edit collector: any Collector) {
  require layer < @layers.size
  claim collector.has_added(old collector, born_during(@history(seed, layer), span.from, span.to))

  lineage = @lineage(layer, span) else return
  key = dice.branch(u64.wrap(seed), 0)
  mount = Mount.fixed(resting_at(Vec2.zero()))
  start = Firing { key, parent: none, time: 0, lasts: endless, mount }
  _ = @descend(lineage, start, edit collector)
}

// Works back from a layer's births to those of its ancestors that could have led to them, and lists
// the oldest generation first. Returns none if it finds that there can't be any.
fn Effect.lineage(self, layer: Size, span: Span) -> List<Generation>? {
  require layer < @layers.size
  claim terminates
  claim if result is some(lineage) {
    @is_lineage(lineage) and @layers[lineage[0].layer].parent is none
  }

  claim every seed: Int {
    wanted = born_during(@history(seed, layer), span.from, span.to)
    if result is some(lineage) {
      identical(@found_along(seed, lineage), wanted)
    } else {
      wanted.size == 0
    }
  }

  var lineage: List<Generation> = [Generation { layer, span }]
  loop {
    invariant @is_lineage(lineage)
    invariant every seed: Int {
      identical(@found_along(seed, lineage), born_during(@history(seed, layer), span.from, span.to))
    }

    decreases lineage[0].layer

    child = lineage[0]
    active = @layers[child.layer].active
    if child.span.is_empty() or active.is_empty() {
      prove every seed: Int { @found_along(seed, lineage).size == 0 } by {
        if active.is_empty() { @idle_layer_has_no_history(seed, child.layer) }
        @no_births_no_descendants(lineage, child.wanted(@history(seed, child.layer)))
      }

      return none
    }

    index = @layers[child.layer].parent else return lineage
    delay = @layers[child.layer].role.delay(@layers[index].emitter.life)
    parent = Generation { layer: index, span: births_of_parents(child.span, delay, active) }
    spec shorter = lineage
    lineage.insert(0, parent)
    prove every seed: Int {
      identical(@found_along(seed, lineage), @found_along(seed, shorter))
    } by {
      @history_is_allowed(seed, index)
      @wanted_parents_suffice(parent, child, @history(seed, index))
    }
  }
}

// Fires the first generation's emitter, and follows each birth down to the last generation. Returns
// whether it found any births there.
fn Effect.descend(
  self,
  lineage: [Generation],
  firing: Firing,
  edit collector: any Collector,
) -> Bool {
  proved require @is_lineage(lineage)
  claim collector.has_added(
    old collector,
    @descendants(lineage, lineage[0].wanted(@emitted(lineage[0].layer, firing))),
  )
  claim terminates
  decreases (lineage.size, 1)

  Generation { layer: index, span } = lineage[0]
  layer = @layers[index]
  proof @no_births_no_descendants(lineage, lineage[0].wanted([]))
  from = min(span.from - firing.time, firing.lasts)
  to = min(span.to - firing.time, firing.lasts)
  var has_found = false
  for at, source in layer.sources {
    invariant collector.has_added(old collector, @descended(lineage, firing, layer.sources[..at]))

    serials = source.schedule.born_in(from, to)
    proof {
      @origin_of(index, firing, source).run_is_all_of_span(serials, span)
      @descended_one_more(lineage, firing, layer.sources, at)
    }

    // Most of a long list of bursts have nothing in the span, and a run copies the firing.
    if serials.first == serials.end { continue }

    key = dice.branch(firing.key, source.key)
    run = Run { origin: Origin { layer: index, life: layer.emitter.life, firing, key }, serials }

    // allow(deep-input): This goes only as deep as the caller has nested its emitters.
    if @follow(lineage, run, edit collector) { has_found = true }
  }

  has_found
}

// Where the parents' lives vary, many can miss with no gap to jump. So after looking ahead in vain,
// the search tries this many before it looks again.
const pause_in_looking = 16

// Does the same for one run of the first generation. It looks for a gap only after a parent has led
// to nothing, so that a busy effect isn't slowed. A count also jumps over parents that have equal
// broods.
fn Effect.follow(self, lineage: [Generation], run: Run, edit collector: any Collector) -> Bool {
  proved require @is_lineage(lineage), @is_wanted(lineage[0], run)
  claim collector.has_added(old collector, @descendants(lineage, run.births()))
  decreases (lineage.size, 0)

  Serials { schedule, first, end } = run.serials
  if lineage.size == 1 {
    collector.add(run)
    return first < end
  }

  layer = @layers[lineage[0].layer]
  role = @layers[lineage[1].layer].role
  var serial = first, next_look = first, has_found = false
  while serial < end and not collector.has_enough() {
    invariant collector.has_added(old collector, @followed(lineage, run, serial))

    birth = run.birth(serial)

    // It takes much less to see that a trail is over than to work out its parent's flight.
    is_over = role is :trail and birth.time + birth.life <= lineage[1].span.from
    is_hit = not is_over and @descend(lineage[1..], layer.fire(role, birth), edit collector)
    proof {
      if is_over {
        @ended_trail_has_no_descendants(lineage[1..], layer.fired_by(role, birth))
      }

      @followed_one_more(lineage, run, serial)
      serials_are_in_order(schedule, serial)
    }

    serial += 1
    if is_hit { has_found = true }
    if serial < next_look or serial == end { continue }

    var next = serial
    if not is_hit {
      useful = @next_useful_birth(lineage, birth.time)
      next = schedule.born_before(useful - run.origin.firing.time).clamp(serial, end)
      proof @followed_over_gap(lineage, run, serial, next)
    } else if collector.only_counts() {
      Stretch { until, brood } = @stretch_of_births(lineage, birth.time)
      next = schedule.born_before(until - run.origin.firing.time).clamp(serial, end)
      proof @followed_over_stretch(lineage, run, serial, next, brood)
      collector.add_broods(next - serial, brood)
    }

    if next == serial { next_look = serial + pause_in_looking }
    serial = next
  }

  proof @followed_further(lineage, run, serial, end)
  has_found
}

// Returns how one of this layer's particles sets off a child that has this role.
fn Layer.fire(self, role: Role, birth: Birth) -> Firing {
  claim identical(result, @fired_by(role, birth))

  Birth { id, time, life, .. } = birth
  flight = @emitter.flight(birth)
  lasts = role.lasts(life)
  if role is :trail {
    Firing { key: dice.roll(id, :trails), parent: id, time, lasts, mount: :riding(flight) }
  } else {
    mount = Mount.fixed(flight.at(life))
    Firing { key: dice.roll(id, :death_children), parent: id, time: time + life, lasts, mount }
  }
}
