// The spec's promises about several calls, for any effect, seed and times.
part of bursts

// A budget is filled if it can be, and a larger one keeps the very same particles, in the same
// order. With no shares, they start its list. `larger` may be none, for no budget at all.
pub proof fn Effect.larger_budgets_only_add(
  self,
  seed: Int,
  time: Duration,
  smaller: Size,
  larger: Size?,
) {
  require smaller <= (larger else smaller)
  claim if @particles_at(seed, time, smaller) returns few
      and @particles_at(seed, time, larger) returns many {
    few.size == min(smaller, many.size)
      and ordering.is_subsequence(few, many)
      and if has_no_shares(@layers) { few.is_prefix_of(many) }
  }

  now = time.micros()
  @shown_only_grows(seed, now, smaller, larger)
  if has_no_shares(@layers) {
    @shown_without_shares(seed, now, smaller)
    if larger is some(limit) { @shown_without_shares(seed, now, limit) }
  }

  if @particles_at(seed, time, smaller) returns few
      and @particles_at(seed, time, larger) returns many {
    ordering.subsequence_of_products(
      @shown(seed, now, smaller),
      @shown(seed, now, larger),
      few,
      many,
    )
  }
}

// An emitter shows its lowest ids: at least its share of the budget, rounded down, or else all of
// its living particles. What's set aside for it is never more than that share, rounded up.
pub proof fn Effect.shares_are_kept(self, seed: Int, now: Int, budget: Size, layer: Size) {
  require layer < @layers.size

  spec share = @layers[layer].emitter.budget_share
  spec living = ordering.ordered(alive_at(@history(seed, layer), now), by_id)
  spec shown = of_layer(@shown(seed, now, budget), layer)
  claim shown.is_prefix_of(living) and shown.size >= min(budget * share / 100, living.size)
  claim is_rounded(@allotment(budget).places(layer), budget, share)

  everything = @living(seed, @tiers, now)
  @layer_of_living(seed, now, layer, @tiers.size)
  @allotment(budget).thinned_of_layer(everything, @allotment(budget).spare(everything), layer)
  if @rota is some(rota) { rota.dealt_is_rounded(layer, budget) }
}

// The lists for two adjoining spans join to make the list for both, down to the last field.
pub proof fn Effect.births_add_up(self, seed: Int, from: Duration, middle: Duration, to: Duration) {
  require from <= middle <= to
  claim if @births(seed, from, middle) returns early
      and @births(seed, middle, to) returns late
      and @births(seed, from, to) returns whole {
    identical(early + late, whole)
  }

  sorted_spans_join(@all_births(seed), from.micros(), middle.micros(), to.micros())
}

pub proof fn Effect.count_is_of_births(self, seed: Int, from: Duration, to: Duration) {
  claim if @births(seed, from, to) returns births and @count_births(seed, from, to) returns count {
    births.size == count
  }
}

pub proof fn Effect.counts_add_up(self, seed: Int, from: Duration, middle: Duration, to: Duration) {
  require from <= middle <= to
  claim if @count_births(seed, from, middle) returns early
      and @count_births(seed, middle, to) returns late
      and @count_births(seed, from, to) returns whole {
    early + late == whole
  }

  spans_share_births(@all_births(seed), from.micros(), middle.micros(), to.micros())
}

// With no budget, a particle that was born is seen for all of its life, as the same particle.
pub proof fn Effect.the_living_are_all_seen(
  self,
  seed: Int,
  from: Duration,
  to: Duration,
  time: Duration,
) {
  claim if @births(seed, from, to) returns births and @particles_at(seed, time) returns shown {
    every birth in births {
      if birth.born.micros() <= time.micros() < birth.born.micros() + birth.life.micros() {
        any particle in shown { is_same_particle(particle, birth) }
      }
    }
  }

  @listed_are_among_living(seed, from.micros(), to.micros(), time.micros())
}

// A trail particle is born only while the parent that it names is alive, and its emitter counts
// from the very position and velocity that the parent is seen with then.
pub proof fn Effect.trails_ride_on_their_parents(self, seed: Int, trail: Size, parents: Size) {
  require trail < @layers.size, @layers[trail].role is :trail, @layers[trail].parent == parents
  claim every birth in born_during(@history(seed, trail), 0, endless) {
    any parent in @history(seed, parents) {
      birth.parent == parent.id
        and parent.time <= birth.time < parent.time + parent.life
        and identical(birth.carrier, @seen_at(parent, birth.time - parent.time))
    }
  }

  @history_is_allowed(seed, parents)
  prove every parent in @history(seed, parents) {
    every birth in @emitted(trail, @layers[parents].fired_by(:trail, parent)) {
      birth.time == endless
        or (birth.parent == parent.id
          and parent.time <= birth.time < parent.time + parent.life
          and identical(birth.carrier, @seen_at(parent, birth.time - parent.time)))
    }
  } by {
    @emitted_while_it_lasts(trail, @layers[parents].fired_by(:trail, parent))
  }
}

// The position and the velocity that a particle is shown with at an age.
spec fn Effect.seen_at(self, birth: Birth, age: Int) -> Body {
  require birth.layer < @layers.size

  @layers[birth.layer].emitter.flight(birth).at(capped(age))
}

spec fn is_same_particle<Look: Owned>(a: Particle<Look>, b: Particle<Look>) -> Bool {
  (a.id, a.parent, a.born, a.life) == (b.id, b.parent, b.born, b.life) and identical(a.look, b.look)
}
