// Whatever description is accepted, none of a particle's numbers is infinite or NaN.
import bursts {
  Aim, Burst, Curve, Effect, Emitter, Particle, PathKey, Range, Shape, between, exactly,
}
import sim
import vectors { Vec2, vec2 }
import ./helpers { longest_duration }

fn is_finite(particle: Particle<Int>) -> Bool {
  Particle { position, velocity, progress, rotation, size, opacity, .. } = particle
  numbers = [progress, rotation, size, opacity, particle.random()]
  position.is_finite()
    and velocity.is_finite()
    and numbers.all(number => number.is_finite())
    and 0.0 <= progress <= 1.0
}

// The square of 1e-160 is barely above 0, and that of 1e-170 rounds to it.
fn any_magnitude() -> F64 {
  sim.one_of([0.0, 5e-324, 1e-170, 1e-160, 1e-9, 1.0, 1e9, 1e100])
}

fn any_number() -> F64 { sim.one_of([1.0, -1.0]) * any_magnitude() }

fn any_vector() -> Vec2<F64> { vec2(any_number(), any_number()) }

fn range_of(a: F64, b: F64) -> Range<F64> { between(min(a, b), max(a, b)) }

fn any_range() -> Range<F64> { range_of(any_number(), any_number()) }

fn any_curve() -> Curve {
  places = [0.0, 5e-324, 1e-18, 0.5, F64.nextafter(1.0, 0.0), 1.0]
  keys = List.filled_by(1 + Sim.below(4), _ => (sim.one_of(places), any_number()))
  Curve { keys: keys.sorted_by(key => key.0) }
}

fn any_path() -> List<PathKey> {
  times = [0s, 1us, 1s, longest_duration]
  keys =
    List.filled_by(Sim.below(4), _ => PathKey { time: sim.one_of(times), offset: any_vector() })
  keys.sorted_by(key => key.time)
}

fn any_shape() -> Shape {
  (extent, radius) = (any_vector(), any_number())
  sim.one_of([Shape.point, :line(extent), :rectangle(extent), :ring(radius), :disc(radius)])
}

// Each particle lives for at most a third of all time, so three generations are all born.
fn any_emitter(generations: Int) -> Emitter<Int> {
  life = sim.one_of([0s, 1us, 1s, longest_duration / 3])
  Emitter {
    looks: [0],
    life: between(sim.one_of([0s, life]), life),
    bursts: [Burst { count: 2 }],
    position: any_vector(),
    path: any_path(),
    shape: any_shape(),
    aim: sim.one_of(Aim.all),
    direction: any_range(),
    speed: any_range(),
    gravity: any_vector(),
    drag: range_of(any_magnitude(), any_magnitude()),
    rotation: any_range(),
    spin: any_range(),
    size: any_curve(),
    scale: any_range(),
    opacity: any_curve(),
    on_death: if generations == 1 { [] } else { [any_emitter(generations - 1)] },
    inherit_velocity: sim.one_of([0.0, 5e-324, 1.0]),
  }
}

// Checks three generations that each double, at their births and at three later ages.
fn expect_finite(emitter: Emitter<Int>, seed: Int) {
  effect = Effect.new([emitter])
  births = effect.births(seed, 0s, longest_duration)
  expect births.size == 2 + 4 + 8 and births.all(is_finite)
  for birth in births {
    for age in [1us, birth.life / 2, birth.life - 1us] {
      expect effect.particles_at(seed, birth.born + age).all(is_finite)
    }
  }
}

test "any mix of extremes stays finite, through three generations" (seed: Int) {
  expect_finite(any_emitter(generations: 3), seed)
}

// Each trail has a birth at its parent's birth, and another just before its death.
fn with_any_trails(generations: Int) -> Emitter<Int> {
  emitter = any_emitter(generations: 1)
  if generations == 1 { return emitter }

  life = sim.one_of([1us, 1s, longest_duration / 3])
  bursts = [Burst { count: 1 }, Burst { count: 1, at: life - 1us }]
  trail = Emitter { ..with_any_trails(generations - 1), bursts }
  Emitter { ..emitter, life: exactly(life), trails: [trail] }
}

test "any mix of extremes stays finite, through trails of trails" (seed: Int) {
  expect_finite(with_any_trails(generations: 3), seed)
}

test "the largest numbers stay finite as they pile up over the generations" {
  generations = each(1, 2, 100)
  huge = vec2(1e100, 1e100)
  link = Emitter<Int> {
    looks: [0],
    life: exactly(longest_duration / generations),
    bursts: [Burst { count: 1 }],
    position: huge,
    shape: :line(huge),
    direction: exactly(45.0),
    speed: exactly(1e100),
    gravity: huge,
    drag: exactly(each(0.0, 5e-324, 1e100)),
    rotation: exactly(1e100),
    spin: exactly(1e100),
    size: Curve.ramp(-1e100, 1e100),
    scale: exactly(1e100),
    opacity: Curve.ramp(1e100, -1e100),
    inherit_velocity: 1.0,
  }

  var chain = link
  for _ in 1..generations { chain = Emitter { ..link, on_death: [chain] } }
  effect = Effect.new([chain])
  births = effect.births(1, 0s, longest_duration)
  expect births.size == generations and births.all(is_finite)

  at_the_end = effect.particles_at(1, generations * link.life.high - 1us)
  expect at_the_end.size == 1 and at_the_end.all(is_finite)
}

test "the fastest path's velocity can all be inherited" {
  dash = Emitter<Int> {
    looks: [0],
    life: exactly(longest_duration),
    bursts: [Burst { count: 1, repeat_every: 1us, until: 2us }],
    path: [
      PathKey { time: 0s, offset: vec2(-1e100, 0.0) },
      PathKey { time: 1us, offset: vec2(1e100, 0.0) },
    ],
    inherit_velocity: 1.0,
  }

  effect = Effect.new([dash])
  expect effect.births(1, 0s, 1us)[0].velocity.x.is_near(2e106, 1e97)
  particles = effect.particles_at(1, each(1us, 1s, longest_duration - 1us))
  expect particles.size == 2 and particles.all(is_finite)
}

test "the largest numbers stay finite for the longest time" {
  huge = vec2(1e100, -1e100)
  emitter = Emitter<Int> {
    looks: [0],
    life: exactly(longest_duration),
    bursts: [Burst { count: 20 }],
    position: huge,
    shape: each(:point, :line(huge), :disc(1e100), :disc(1e-320)),
    aim: :outward,
    direction: between(-1e100, 1e100),
    speed: between(-1e100, 1e100),
    gravity: huge,
    drag: exactly(each(0.0, 5e-324, 1e100)),
  }

  effect = Effect.new([emitter])
  particles = effect.particles_at(1, each(0s, 1us, longest_duration - 1us))
  expect particles.size == 20
  expect particles.all(is_finite)
}
