// Compares generated effects with a model that steps through every microsecond. The model can't
// know which life a particle draws, so it takes that from the births, and checks its range.
import bursts { Burst, Effect, Emitter, Particle, Rate, between }
import vectors { vec2 }

const horizon = 40

type Tick = Int where 0 <= it <= 9
type Count = Int where 0 <= it <= 3
type Percent = Int where 0 <= it <= 100
type Time = Int where -3 <= it < horizon

type Stream { count: Count, period: Tick, start: Tick, length: Tick?, is_burst: Bool }

// A plan is a trail or a death child of an earlier one, or else is at the top.
type Plan {
  parent: Count,
  is_trail: Bool,
  shortest: Tick,
  extra_life: Tick,
  priority: Count,
  wanted_share: Percent,
  streams: (Stream, Stream?),
}

// This is drawn as a record and not as a list, so that there are always two plans or three.
type Drawn { first: Plan, second: Plan, third: Plan? }

fn listed<T: Owned + Copy>(first: List<T>, last: T?) -> List<T> {
  if last is some(item) { first + [item] } else { first }
}

fn Drawn.plans(self) -> List<Plan> { listed([@first, @second], @third) }

fn Plan.all_streams(self) -> List<Stream> { listed([@streams.0], @streams.1) }

fn children_of(plans: [Plan], parent: Int?) -> List<Int> {
  List.filled_by(plans.size, index => index).filter(index => {
    if plans[index].parent < index { parent == plans[index].parent } else { parent is none }
  })
}

// A plan gets as much of the share that it wants as the earlier ones have left.
fn share_of(plans: [Plan], index: Int) -> Int {
  taken = plans[..index].sum(plan => plan.wanted_share)
  min(plans[index].wanted_share, max(100 - taken, 0))
}

// A particle's look is the index of its plan.
fn emitter(plans: [Plan], index: Int) -> Emitter<Int> {
  plan = plans[index]
  var rates = List<Rate>(), bursts = List<Burst>()
  for Stream { count, period, start, length, is_burst } in plan.all_streams() {
    until = length.map(ticks => (start + ticks) * 1us)
    if is_burst {
      repeat_every = if period == 0 { none } else { some((period + 5) * 1us) }
      bursts.push(Burst { count, at: start * 1us, repeat_every, until })
    } else {
      rates.push(Rate { count, per: (period + 1) * 2us, from: start * 1us, until })
    }
  }

  children = children_of(plans, index)
  Emitter {
    looks: [index],
    life: between(plan.shortest * 1us, (plan.shortest + plan.extra_life) * 1us),
    rates,
    bursts,
    speed: between(1e5, 1e6),
    gravity: vec2(0.0, 1e11),
    drag: between(0.0, 1e5),
    inherit_velocity: 0.5,
    priority: plan.priority,
    budget_share: share_of(plans, index),
    on_death: children
      .filter(child => not plans[child].is_trail)
      .map(child => emitter(plans, child)),
    trails: children.filter(child => plans[child].is_trail).map(child => emitter(plans, child)),
  }
}

fn effect_of(plans: [Plan]) -> Effect<Int> {
  Effect.new(children_of(plans, none).map(index => emitter(plans, index)))
}

// Lists the times of a stream's births. A rate earns credit on each tick, and spends it on them.
fn Stream.step_from(self, fired: Int) -> List<Int> {
  var times = List<Int>(), credit = 0
  for tick in 0..horizon - fired - @start {
    if @length is some(length) and tick >= length { break }

    now = fired + @start + tick
    if not @is_burst {
      credit += @count
      while credit > 0 {
        times.push(now)
        credit -= (@period + 1) * 2
      }
    } else if tick == 0 or (@period > 0 and tick % (@period + 5) == 0) {
      times.grow_by(@count, now)
    }
  }

  times
}

// Lists the (plan, time) of each birth that a particle should lead to directly.
fn offspring(plans: [Plan], parent: Int?, born: Int, died: Int) -> List<(Int, Int)> {
  var births = List<(Int, Int)>()
  for child in children_of(plans, parent) {
    for stream in plans[child].all_streams() {
      times = if parent is not none and plans[child].is_trail {
        stream.step_from(born).filter(time => time < died)
      } else {
        stream.step_from(died)
      }

      births.append(times.map(time => (child, time)))
    }
  }

  births.sorted()
}

test "the births are those that stepping through time gives" (seed: Int, drawn: Drawn) {
  plans = drawn.plans()
  births = effect_of(plans).births(seed, 0s, horizon * 1us)
  expect Set.of(births.map(birth => birth.id)).size == births.size

  var by_parent = Map<u64?, List<(Int, Int)>>()
  for birth in births {
    by_parent.get_or_insert(birth.parent, []).push((birth.look, birth.born.micros()))
  }

  expect (by_parent.swap_remove(none) else []).sorted() == offspring(plans, none, born: 0, died: 0)
  for birth in births {
    plan = plans[birth.look]
    expect plan.shortest <= birth.life.micros() <= plan.shortest + plan.extra_life
    expected = offspring(plans, birth.look, birth.born.micros(), (birth.born + birth.life).micros())
    expect (by_parent.swap_remove(birth.id) else []).sorted() == expected
  }

  expect by_parent.is_empty()
}

test "a trail particle starts exactly where its parent is seen then" (seed: Int, drawn: Drawn) {
  plans = drawn.plans()
  effect = effect_of(plans)
  for tick in 0..horizon {
    now = tick * 1us
    places = Map.of(effect.particles_at(seed, now), particle => (particle.id, particle.position))
    for birth in effect.births(seed, now, now + 1us) {
      parent = birth.parent else continue
      if plans[birth.look].is_trail { expect places.get(parent) == birth.position }
    }
  }
}

test "births in adjoining spans add up" (seed: Int, drawn: Drawn, cuts: [Time; 3]) {
  effect = effect_of(drawn.plans())
  [from, middle, to] = cuts.sorted().map(time => time * 1us) else panic("expected three cuts")

  whole = effect.births(seed, from, to)
  expect effect.births(seed, from, middle) + effect.births(seed, middle, to) == whole
  expect effect.births(seed, 0s, horizon * 1us).filter(birth => from <= birth.born < to) == whole
  expect effect.count_births(seed, from, to) == whole.size
}

fn identities(particles: [Particle<Int>]) -> List<(u64, Int, Duration, Duration)> {
  particles
    .map(particle => (particle.id, copy particle.look, particle.born, particle.life))
    .sorted()
}

test "the living are those that were born and haven't died" (seed: Int, drawn: Drawn, time: Time) {
  effect = effect_of(drawn.plans())
  now = time * 1us
  births = effect.births(seed, 0s, horizon * 1us)
  living = births.filter(birth => birth.born <= now < birth.born + birth.life)
  expect identities(effect.particles_at(seed, now)) == identities(living)
}

fn without_shares(plans: [Plan]) -> List<Plan> {
  plans.map(plan => Plan { ..plan, wanted_share: 0 })
}

test "with no shares, a budget keeps the start of the list" (seed: Int, drawn: Drawn, time: Time) {
  plans = without_shares(drawn.plans())
  effect = effect_of(plans)
  everything = effect.particles_at(seed, time * 1us)
  expect everything.map(particle => (-plans[particle.look].priority, particle.id)).is_sorted()
  for budget in 0..256 {
    expect effect.particles_at(seed, time * 1us, budget) == everything.first_items(budget)
    if budget > everything.size { break }
  }
}

// Sets some places aside for each plan's lowest ids, and gives the rest out by priority and id.
fn thinned(everything: [Particle<Int>], budget: Int, places: [Int]) -> List<u64> {
  var kept = Set<u64>()
  for plan, count in places {
    ids = everything.filter(particle => particle.look == plan).map(particle => particle.id).sorted()
    kept.extend(ids.first_items(count))
  }

  for particle in everything {
    if kept.size < budget { kept.add(particle.id) }
  }

  everything.map(particle => particle.id).filter(id => kept.has(id))
}

// Lists every way to round the plans' shares of a budget.
fn roundings(plans: [Plan], budget: Int) -> List<List<Int>> {
  var ways: List<List<Int>> = [[]]
  for index in 0..plans.size {
    exact = budget * share_of(plans, index)
    ways = ways.flat_map(way => [way + [exact / 100], way + [exact.ceil_div(100)]])
  }

  ways
}

test "shares are set aside, and a larger budget only adds" (seed: Int, drawn: Drawn, time: Time) {
  plans = drawn.plans()
  effect = effect_of(plans)
  everything = effect.particles_at(seed, time * 1us)
  expect everything == effect_of(without_shares(plans)).particles_at(seed, time * 1us)

  var earlier = Set<u64>()
  for budget in 0..=min(everything.size + 1, 120) {
    shown = effect.particles_at(seed, time * 1us, budget)
    ids = shown.map(particle => particle.id)
    kept = Set.of(ids)
    expect shown.size == min(budget, everything.size) and kept.has_all(earlier)
    expect shown == everything.filter(particle => kept.has(particle.id))
    expect roundings(plans, budget).any(places => thinned(everything, budget, places) == ids)
    earlier = kept
  }
}
