// Finds the particles that are born in a span of time, without looking at the rest. It works back
// to the ancestors that could have led to them (lineage.stet), and then follows those down.
part of bursts

// Collects every layer's births in a span.
fn Effect.search_all(self, seed: Int, span: Span, edit collector: any Collector) {
  claim collector.has_added(old collector, born_during(@all_births(seed), span.from, span.to))

  for index in 0..@layers.size {
    invariant collector.has_added(
      old collector,
      born_during(@first_histories(seed, index), span.from, span.to),
    )

    @search(seed, index, span, edit collector)
  }
}

// Collects all of one layer's births in a span, a run at a time.
fn Effect.search(self, seed: Int, layer: Size, span: Span, edit collector: any Collector) {
  require layer < @layers.size
  claim collector.has_added(old collector, born_during(@history(seed, layer), span.from, span.to))

  lineage = @lineage(layer, span) else return
  key = dice.branch(u64.wrap(seed), 0)
  mount = Mount.fixed(resting_at(Vec2.zero()))
  start = Firing { key, parent: none, time: 0, lasts: endless, mount }
  _ = @descend(lineage, start, edit collector)
}

// Fires the first generation's emitter, and follows each birth down to the last generation. Returns
// whether it found any births there.
fn Effect.descend(
  self,
  lineage: [Generation],
  firing: Firing,
  edit collector: any Collector,
) -> Bool {
  proved require @is_lineage(lineage)
  claim collector.has_added(
    old collector,
    @descendants(lineage, lineage[0].wanted(@emitted(lineage[0].layer, firing))),
  )
  claim terminates
  decreases (lineage.size, 1)

  Generation { layer: index, span } = lineage[0]
  layer = @layers[index]
  proof @no_births_no_descendants(lineage, lineage[0].wanted([]))
  from = min(span.from - firing.time, firing.lasts)
  to = min(span.to - firing.time, firing.lasts)
  var has_found = false
  for at, source in layer.sources {
    invariant collector.has_added(old collector, @descended(lineage, firing, layer.sources[..at]))

    serials = source.schedule.born_in(from, to)
    proof {
      @origin_of(index, firing, source).run_is_all_of_span(serials, span)
      @descended_one_more(lineage, firing, layer.sources, at)
    }

    // Most of a long list of bursts have nothing in the span, and a run copies the firing.
    if serials.first == serials.end { continue }

    key = dice.branch(firing.key, source.key)
    run = Run { origin: Origin { layer: index, life: layer.emitter.life, firing, key }, serials }
    if lineage.size == 1 {
      collector.add(run)
      has_found = true
      continue
    }

    // allow(deep-input): This goes only as deep as the caller has nested its emitters.
    if @follow(lineage, run, edit collector) { has_found = true }
  }

  has_found
}

// Does the same for one run of the first generation, whose particles are the parents of the second.
fn Effect.follow(self, lineage: [Generation], run: Run, edit collector: any Collector) -> Bool {
  proved require @is_lineage(lineage), lineage.size > 1, @is_wanted(lineage[0], run)
  claim collector.has_added(old collector, @descendants(lineage, run.births()))
  decreases (lineage.size, 0)

  Serials { first, end, .. } = run.serials
  layer = @layers[lineage[0].layer]
  role = @layers[lineage[1].layer].role
  var serial = first, pace = Pace {}, has_found = false
  while serial < end and not collector.has_enough() {
    invariant first <= serial <= end
    invariant collector.has_added(old collector, @followed(lineage, run, serial))

    parent = run.birth(serial)
    is_hit = not role.is_over_before(lineage[1].span, parent)
      and @descend(lineage[1..], layer.fire(role, parent), edit collector)

    proof {
      if role.is_over_before(lineage[1].span, parent) {
        @ended_trail_has_no_descendants(lineage[1..], layer.fired_by(role, parent))
      }

      @followed_one_more(lineage, run, serial)
      serials_are_in_order(run.serials.schedule, serial)
    }

    if is_hit { has_found = true }
    serial += 1
    if pace.tick() and serial < end {
      next = @look_ahead(lineage, run, serial, parent.time, is_hit, edit collector)
      proof @followed_further(lineage, run, serial, next)
      if next == serial { pace.pause() }
      serial = next
    }
  }

  proof @followed_further(lineage, run, serial, end)
  has_found
}

// Says that a child is a trail that's over before a span starts. It takes much less to see that
// than to work out its parent's flight.
fn Role.is_over_before(self, span: Span, parent: Birth) -> Bool {
  self is :trail and parent.time + parent.life <= span.from
}

// Deals with as many of a run's parents as it can without following them, from `serial` on, and
// returns the first that's left. The one before them was born at `from`, and `is_hit` says whether
// it led to any births.
fn Effect.look_ahead(
  self,
  lineage: [Generation],
  run: Run,
  serial: Serial,
  from: Length,
  is_hit: Bool,
  edit collector: any Collector,
) -> Serial {
  proved require @can_look_ahead(lineage, run, serial, from)
  claim serial <= result <= run.serials.end
  claim collector.has_added(
    old collector,
    @descendants(lineage, run.births_between(serial, result)),
  )

  // Looking for a gap only after a miss keeps a busy effect from being slowed.
  if is_hit {
    collector.add_broods(self, lineage, run, serial, from)
  } else {
    @skip_gap(lineage, run, serial, from)
  }
}

// Where the parents' lives vary, many can miss with no gap to jump. So after looking ahead in vain,
// the search tries this many before it looks again.
const pause_in_looking = 16

// Counts down the parents that are to be followed before the next look ahead.
type Pace { waiting: Int = 0 }

// Notes that a parent has been followed, and returns whether it's time to look.
fn Pace.tick(edit self) -> Bool {
  if @waiting <= 1 { return true }
  @waiting -= 1
  false
}

fn Pace.pause(edit self) { @waiting = pause_in_looking }
