// Finds the particles that are born in a span of time, without looking at the rest. It works back
// to the ancestors that could have led to them (lineage.stet), and then follows those down.
part of bursts

// Collects every layer's births in a span.
fn Effect.search_all(self, seed: Int, span: Span, edit collector: any Collector) {
  claim collector.has_added(old collector, born_during(@all_births(seed), span.from, span.to))

  for index in 0..@layers.size {
    invariant collector.has_added(
      old collector,
      born_during(@first_histories(seed, index), span.from, span.to),
    )

    @search(seed, index, span, edit collector)
  }
}

// Collects all of one layer's births in a span, a run at a time.
fn Effect.search(self, seed: Int, layer: Size, span: Span, edit collector: any Collector) {
  require layer < @layers.size
  claim collector.has_added(old collector, born_during(@history(seed, layer), span.from, span.to))

  lineage = @lineage(layer, span) else return
  key = dice.branch(u64.wrap(seed), 0)
  mount = Mount.fixed(resting_at(Vec2.zero()))
  start = Firing { key, parent: none, time: 0, lasts: endless, mount }
  _ = @descend(lineage, start, edit collector)
}

// Fires the first generation's emitter, and follows each birth down to the last generation. Returns
// whether it found any births there.
fn Effect.descend(
  self,
  lineage: [Generation],
  firing: Firing,
  edit collector: any Collector,
) -> Bool {
  proved require @is_lineage(lineage)
  claim collector.has_added(
    old collector,
    @descendants(lineage, lineage[0].wanted(@emitted(lineage[0].layer, firing))),
  )
  claim terminates
  decreases (lineage.size, 1)

  Generation { layer: index, span } = lineage[0]
  layer = @layers[index]
  proof @no_births_no_descendants(lineage, lineage[0].wanted([]))
  from = min(span.from - firing.time, firing.lasts)
  to = min(span.to - firing.time, firing.lasts)
  var has_found = false
  for at, source in layer.sources {
    invariant collector.has_added(old collector, @descended(lineage, firing, layer.sources[..at]))

    serials = source.schedule.born_in(from, to)
    proof {
      @origin_of(index, firing, source).run_is_all_of_span(serials, span)
      @descended_one_more(lineage, firing, layer.sources, at)
    }

    // Most of a long list of bursts have nothing in the span, and a run copies the firing.
    if serials.first == serials.end { continue }

    key = dice.branch(firing.key, source.key)
    run = Run { origin: Origin { layer: index, life: layer.emitter.life, firing, key }, serials }

    // allow(deep-input): This goes only as deep as the caller has nested its emitters.
    if @follow(lineage, run, edit collector) { has_found = true }
  }

  has_found
}

// Where the parents' lives vary, many can miss with no gap to jump. So after looking ahead in vain,
// the search tries this many before it looks again.
const pause_in_looking = 16

// Does the same for one run of the first generation. It looks for a gap only after a parent has led
// to nothing, so that a busy effect isn't slowed. A count also jumps over parents that have equal
// broods.
fn Effect.follow(self, lineage: [Generation], run: Run, edit collector: any Collector) -> Bool {
  proved require @is_lineage(lineage), @is_wanted(lineage[0], run)
  claim collector.has_added(old collector, @descendants(lineage, run.births()))
  decreases (lineage.size, 0)

  Serials { schedule, first, end } = run.serials
  if lineage.size == 1 {
    collector.add(run)
    return first < end
  }

  layer = @layers[lineage[0].layer]
  role = @layers[lineage[1].layer].role
  var serial = first, next_look = first, has_found = false
  while serial < end and not collector.has_enough() {
    invariant collector.has_added(old collector, @followed(lineage, run, serial))

    birth = run.birth(serial)

    // It takes much less to see that a trail is over than to work out its parent's flight.
    is_over = role is :trail and birth.time + birth.life <= lineage[1].span.from
    is_hit = not is_over and @descend(lineage[1..], layer.fire(role, birth), edit collector)
    proof {
      if is_over {
        @ended_trail_has_no_descendants(lineage[1..], layer.fired_by(role, birth))
      }

      @followed_one_more(lineage, run, serial)
      serials_are_in_order(schedule, serial)
    }

    serial += 1
    if is_hit { has_found = true }
    if serial < next_look or serial == end { continue }

    var next = serial
    if not is_hit {
      useful = @next_useful_birth(lineage, birth.time)
      next = schedule.born_before(useful - run.origin.firing.time).clamp(serial, end)
      proof @followed_over_gap(lineage, run, serial, next)
    } else if collector.only_counts() {
      Stretch { until, brood } = @stretch_of_births(lineage, birth.time)
      next = schedule.born_before(until - run.origin.firing.time).clamp(serial, end)
      proof @followed_over_stretch(lineage, run, serial, next, brood)
      collector.add_broods(next - serial, brood)
    }

    if next == serial { next_look = serial + pause_in_looking }
    serial = next
  }

  proof @followed_further(lineage, run, serial, end)
  has_found
}
