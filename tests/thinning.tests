import bursts { Burst, Effect, Emitter, Rate, between, exactly }

fn stream(look: Str, count: Int) -> Emitter<Text> {
  Emitter { looks: [look], life: between(1s, 3s), rates: [Rate { count }] }
}

test "each budget keeps all that the one before it kept" {
  effect = Effect.new([stream("smoke", 100), Emitter { ..stream("spark", 20), priority: 1 }])
  everything = effect.particles_at(1, 1m)
  for budget in 0..everything.size + 3 {
    expect effect.particles_at(1, 1m, budget) == everything.first_items(budget)
  }
}

test "emitters of one priority are thinned in proportion, and so are ages" {
  effect = Effect.new([stream("smoke", 30_000), stream("spark", 10_000)])
  kept = effect.particles_at(1, 1m, budget: 1000)
  expect kept.size == 1000 and 200 < kept.count(particle => particle.look == "spark") < 300
  expect 440 < kept.count(particle => particle.age < 1s) < 560
}

test "a lone rocket of a higher priority isn't lost in the smoke" {
  rocket = Emitter { ..stream("rocket", 1), life: exactly(1s), priority: Int.max_value() }
  effect = Effect.new([Emitter { ..stream("smoke", 5000), priority: Int.min_value() }, rocket])
  kept = effect.particles_at(1, 1m, budget: 2)
  expect kept.map(particle => copy particle.look) == ["rocket", "smoke"]
}

test "thinning doesn't flicker while the same particles are alive" {
  cloud = Emitter { ..stream("dust", 0), bursts: [Burst { count: 5000 }] }
  effect = Effect.new([cloud])
  first = effect.particles_at(1, 0s, 50).map(particle => particle.id)
  expect effect.particles_at(1, 900ms, 50).map(particle => particle.id) == first
}

test "a particle that gave way to a higher priority comes back, as old as it would have been" {
  smoke = Emitter<Text> { looks: ["smoke"], life: exactly(3s), bursts: [Burst { count: 2 }] }
  sparks = Emitter<Text> {
    looks: ["spark"],
    life: exactly(1s),
    bursts: [Burst { count: 2, at: 1s }],
    priority: 1,
  }

  effect = Effect.new([smoke, sparks])
  before = effect.particles_at(1, 500ms, budget: 2)
  during = effect.particles_at(1, 1500ms, budget: 2)
  after = effect.particles_at(1, 2500ms, budget: 2)
  expect (before + during + after).map(particle => copy particle.look)
    == ["smoke", "smoke", "spark", "spark", "smoke", "smoke"]

  expect after.map(particle => (particle.id, particle.age))
    == before.map(particle => (particle.id, 2500ms))
}
