import bursts { Burst, Curve, Effect, Emitter, between, exactly }

fn puff() -> Emitter<Int> {
  Emitter { looks: [0], life: exactly(8s), bursts: [Burst { count: 1 }] }
}

fn size_each_second(size: Curve) -> List<F64> {
  effect = Effect.new([Emitter { ..puff(), size }])
  List.filled_by(8, second => effect.particles_at(1, second * 1s)[0].size)
}

test "a curve is straight between its keys, and level beyond them" {
  curve = Curve { keys: [(0.25, 2.0), (0.5, 6.0), (0.75, 0.0)] }
  expect size_each_second(curve) == [2.0, 2.0, 2.0, 4.0, 6.0, 3.0, 0.0, 0.0]
}

test "two keys at the same progress make a jump" {
  curve = Curve { keys: [(0.0, 0.0), (0.5, 4.0), (0.5, 9.0)] }
  expect size_each_second(curve) == [0.0, 1.0, 2.0, 3.0, 9.0, 9.0, 9.0, 9.0]
}

test "each particle follows the curves over its own life, at its own scale" {
  smoke = Emitter {
    ..puff(),
    life: between(2s, 8s),
    bursts: [Burst { count: 100 }],
    size: Curve.ramp(0.0, 10.0),
    scale: between(1.0, 2.0),
    opacity: Curve.ramp(1.0, 0.0),
  }

  effect = Effect.new([smoke])
  later = effect.particles_at(1, 1500ms)
  for index, particle in effect.particles_at(1, 500ms) {
    expect particle.progress.is_near(0.5 / particle.life.float_seconds(), 1e-12)
    expect particle.opacity.is_near(1.0 - particle.progress, 1e-12)
    expect 10.0 <= particle.size / particle.progress <= 20.0
    expect later[index].size.is_near(3.0 * particle.size, 1e-12)
  }

  expect 35 < later.count(particle => particle.size / particle.progress < 15.0) < 65
}

test "a particle spins at a steady rate" {
  effect = Effect.new([Emitter { ..puff(), rotation: exactly(10.0), spin: exactly(-200.0) }])
  expect effect.particles_at(1, 2500ms)[0].rotation == -490.0
}

test "a particle with no life is born at the start of its curves" {
  effect = Effect.new([Emitter { ..puff(), life: exactly(0s), size: Curve.ramp(3.0, 5.0) }])
  expect effect.births(1, 0s, 1s).map(birth => (birth.progress, birth.size)) == [(0.0, 3.0)]
}

test "sizes and opacities aren't clamped" {
  value = each(-2.0, 300.0)
  effect = Effect.new([Emitter { ..puff(), size: Curve.level(value), opacity: Curve.level(value) }])
  expect effect.particles_at(1, 1s).map(shown => (shown.size, shown.opacity)) == [(value, value)]
}
