// Checks four effects that each have about a million particles alive, which is far more than the
// tests' own have.
import bursts { Burst, Effect, Emitter, PathKey, Rate, between, exactly }
import vectors { vec2 }

const now = 365 * 24h

// What was checked, and whether it held.
type Check = (Text, Bool)

// Shells burst into sparks. These are the spec's three promises.
fn check_fireworks() -> List<Check> {
  sparks = Emitter<Int> { looks: [1], life: between(1s, 3s), bursts: [Burst { count: 99 }] }
  shells = Emitter<Int> {
    looks: [0],
    life: exactly(2s),
    rates: [Rate { count: 5000 }],
    on_death: [sparks],
  }

  effect = Effect.new([shells])
  everything = effect.particles_at(1, now)
  births = effect.births(1, now, now + 1s)
  halves = effect.births(1, now, now + 333ms) + effect.births(1, now + 333ms, now + 1s)
  [
    ("about a million are alive", 990_000 < everything.size < 1_010_000),
    ("ids are distinct", Set.of(everything.map(particle => particle.id)).size == everything.size),
    ("a budget keeps the start", effect.particles_at(1, now, 5000) == everything[..5000]),
    ("births add up", births.size == 500_000 and halves == births),
    ("a minute's births are counted", effect.count_births(1, now, now + 1m) == 30_000_000),
    ("the moment is unchanged", effect.particles_at(1, now) == everything),
  ]
}

// Billions of these parents have died by the thousandth hour, and a million of their children are
// alive then.
fn check_hourly_echoes() -> List<Check> {
  echo = Emitter<Int> {
    looks: [1],
    life: exactly(1s),
    bursts: [Burst { count: 1, repeat_every: 1h }],
  }

  effect =
    Effect.new([Emitter { ..echo, bursts: [], rates: [Rate { count: 1000 }], on_death: [echo] }])
  [("quiet hours are skipped", effect.particles_at(1, 1000h).size == 1_001_000)]
}

// Rockets are launched from along a path of a million keys, and a million particles of their tails
// are alive at any moment.
fn check_comets() -> List<Check> {
  tail = Emitter<Int> { looks: [1], life: exactly(1s), rates: [Rate { count: 100 }] }
  path =
    List.filled_by(1_000_000, hour => PathKey { time: hour * 1h, offset: vec2(F64(hour), 0.0) })
  effect = Effect.new([Emitter { ..tail, rates: [Rate { count: 10_000 }], path, trails: [tail] }])
  trailing = effect.particles_at(1, now)
  [
    ("spent trails are skipped", trailing.size == 1_010_000),
    ("trails follow the path", trailing.all(particle => particle.position.x.is_near(8760.0, 1e-3))),
    ("a budget keeps the start of trails", effect.particles_at(1, now, 5000) == trailing[..5000]),
    ("trails are counted", effect.count_births(1, 1h, now) == 8759 * 3600 * 1_010_000),
  ]
}

// A hundred emitters, of ten priorities, have 10,000 particles and a share of 1 each.
fn check_crowd() -> List<Check> {
  effect = Effect.new(List.filled_by(100, index => Emitter {
    looks: [index],
    life: exactly(1s),
    rates: [Rate { count: 10_000 }],
    priority: index % 10,
    budget_share: 1,
  }))

  [
    ("shares of a small budget are kept", shares_are_kept(effect, 5099)),
    ("shares of a large budget are kept", shares_are_kept(effect, 900_099)),
  ]
}

fn shares_are_kept(effect: Effect<Int>, budget: Size) -> Bool {
  shown = effect.particles_at(1, now, budget)
  var counts = List.filled(100, 0)
  for particle in shown { counts[particle.look] += 1 }

  larger = Set.of(effect.particles_at(1, now, budget + 1).map(particle => particle.id))
  shown.size == budget
    and counts.all(count => count >= budget / 100)
    and shown.all(particle => larger.has(particle.id))
    and shown.map(particle => (-(particle.look % 10), particle.id)).is_sorted()
}

fn main() -> u8 {
  checks = check_fireworks() + check_hourly_echoes() + check_comets() + check_crowd()
  for (name, has_passed) in checks {
    if not has_passed { Log.line("failed: {name}") }
  }

  if checks.all(check => check.1) { 0 } else { 1 }
}
