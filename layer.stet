// The form in which an Effect keeps its emitters.
part of bursts

// An emitter that has been checked. Its children have been taken out to make layers of their own,
// which name it as their `parent` by its index.
type Layer<Look: Owned> {
  emitter: Emitter<Look>,
  parent: Size?,
  role: Role,
  sources: List<Source>,
  // All of its births are in this span, counted from when it fires.
  active: Span,
}
  claim 0s <= @emitter.life.low <= @emitter.life.high
  claim every source in @sources {
    @active.from <= source.schedule.start and source.schedule.end <= @active.to
  }

type Role = top | death_child | trail

// Says how long after its parent's birth a child fires, given the parent's range of lives.
fn Role.delay(self, life: Range<Duration>) -> Range<Duration> {
  if self is :trail { exactly(0s) } else { life }
}

// Says how long a child goes on for once it has fired, if its parent has this life.
fn Role.lasts(self, life: Length) -> Length {
  if self is :trail { life } else { endless }
}

// Returns how one of this layer's particles sets off a child that has this role.
fn Layer.fire(self, role: Role, birth: Birth) -> Firing {
  claim identical(result, @fired_by(role, birth))

  Birth { id, time, life, .. } = birth
  flight = @emitter.flight(birth)
  lasts = role.lasts(life)
  if role is :trail {
    Firing { key: dice.roll(id, :trails), parent: id, time, lasts, mount: :riding(flight) }
  } else {
    mount = Mount.fixed(flight.at(life))
    Firing { key: dice.roll(id, :death_children), parent: id, time: time + life, lasts, mount }
  }
}

// One of an emitter's rates or bursts. Its key sets its particles' ids apart from the others'.
type Source { key: u64, schedule: Schedule }

spec fn parents_come_first<Look: Owned>(layers: [Layer<Look>]) -> Bool {
  every index, layer in layers {
    if layer.parent is some(parent) { parent < index }
  }
}

// Checks some emitters and all their descendants, and adds a layer for each. None of the emitters
// can go on for more than `longest` after it fires. `field` names their list, for a refusal.
fn add_layers<Look: Owned>(
  edit layers: List<Layer<Look>>,
  take emitters: List<Emitter<Look>>,
  parent: Size?,
  role: Role,
  longest: Length,
  field: Str,
) fails Invalid {
  proved require parents_come_first(layers), if parent is some(index) { index < layers.size }
  claim parents_come_first(layers) and layers.size >= old layers.size
  claim terminates

  for list_index, each in take emitters {
    var emitter = each
    emitter_field = "{field}[{list_index}]"
    check_emitter(emitter, emitter_field)
    check_share(emitter.budget_share, layers, emitter_field)
    death_children = replace(edit emitter.on_death, [])
    trails = replace(edit emitter.trails, [])
    sources = emitter.sources(list_index, longest)
    (index, life) = (layers.size, emitter.life.high.micros())
    layers.push(Layer { emitter, parent, role, sources, active: active_span(sources) })

    // allow(deep-input): This goes only as deep as the caller has nested its emitters.
    add_layers(
      edit layers,
      death_children,
      index,
      :death_child,
      endless,
      "{emitter_field}.on_death",
    )
    add_layers(edit layers, trails, index, :trail, life, "{emitter_field}.trails")
  }
}

// A tier lists some layers' indexes, in order.
spec fn is_tier_of<Look: Owned>(tier: [Size], layers: [Layer<Look>]) -> Bool {
  tier.strictly_sorted((a, b) => a < b) and every index in tier { index < layers.size }
}

// Each layer is in one tier, once, with those of its own priority and ahead of any that are lower.
spec fn are_tiers_of<Look: Owned>(tiers: [List<Size>], layers: [Layer<Look>]) -> Bool {
  (every tier in tiers { is_tier_of(tier, layers) })
    and (every index in 0..layers.size {
      any tier in tiers { tier.has(index) }
    })
    and every i in 0..tiers.size {
      every j in 0..tiers.size {
        every a in tiers[i] {
          every b in tiers[j] {
            (i < j) == (layers[a].emitter.priority > layers[b].emitter.priority)
          }
        }
      }
    }
}

fn tiers_of<Look: Owned>(layers: [Layer<Look>]) -> List<List<Size>> {
  claim are_tiers_of(result, layers)

  var by_priority = Map<Int, List<Size>>()
  for index, layer in layers {
    invariant every priority, tier in by_priority {
      tier.strictly_sorted((a, b) => a < b) and every earlier in tier {
        earlier < index and layers[earlier].emitter.priority == priority
      }
    }

    invariant every earlier in 0..index {
      by_priority.get(layers[earlier].emitter.priority) is some(tier) and tier.has(earlier)
    }

    by_priority.get_or_insert(layer.emitter.priority, []).push(index)
  }

  by_priority.entry_list().sorted_by(entry => entry.key).reversed().map(entry => copy entry.value)
}

// Of the emitter, keys depend only on its index in its list, so that editing one emitter, or adding
// a rate or a burst, doesn't reshuffle the other particles.
fn Emitter.sources(self, list_index: Size, longest: Length) -> List<Source> {
  rates_key = dice.branch(u64(list_index), 0)
  bursts_key = dice.branch(u64(list_index), 1)
  var sources = List<Source>()
  for index, rate in @rates {
    schedule = rate.schedule().cut_at(longest)
    sources.push(Source { key: dice.branch(rates_key, u64(index)), schedule })
  }

  for index, burst in @bursts {
    schedule = burst.schedule().cut_at(longest)
    sources.push(Source { key: dice.branch(bursts_key, u64(index)), schedule })
  }

  // One that makes nothing would only widen the search for parents.
  sources.filter(
    source => source.schedule.count > 0 and source.schedule.start < source.schedule.end
  )
}

fn active_span(sources: [Source]) -> Span {
  claim every source in sources {
    result.from <= source.schedule.start and source.schedule.end <= result.to
  }

  var span = Span { from: endless, to: 0 }
  for source in sources {
    span = Span {
      from: min(span.from, source.schedule.start),
      to: max(span.to, source.schedule.end),
    }
  }

  span
}

fn Rate.schedule(self) -> Schedule {
  end = @until?.micros() else endless
  Schedule { start: @from.micros(), end, count: @count, period: @per.micros(), spacing: :even }
}

fn Burst.schedule(self) -> Schedule {
  start = @at.micros()
  until = @until?.micros() else endless
  (period, end) = match @repeat_every {
    some(interval) => (interval.micros(), until)
    none => (1, min(start + 1, until))
  }

  Schedule { start, end, count: @count, period, spacing: :together }
}
