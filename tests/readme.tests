// These are the examples in README.md. They also pin the random numbers, since changing those would
// change every effect that anyone has made.
import bursts { Burst, Curve, Effect, Emitter, PathKey, Rate, between, exactly }
import vectors { vec2 }

test "the README's example gives the particles that it shows" {
  sparks = Emitter<Text> {
    looks: ["gold", "white"],
    life: between(1s, 2s),
    bursts: [Burst { count: 200 }],
    speed: between(50.0, 200.0),
    gravity: vec2(0.0, 80.0),
    drag: exactly(1.5),
    opacity: Curve.ramp(1.0, 0.0),
  }

  rocket = Emitter<Text> {
    looks: ["rocket"],
    life: exactly(1s),
    bursts: [Burst { count: 1, repeat_every: 3s }],
    direction: between(-100.0, -80.0),
    speed: exactly(300.0),
    priority: 1,
    on_death: [sparks],
  }

  effect = Effect.new([rocket])
  lines = effect.particles_at(seed: 7, time: 1h + 1500ms, budget: 3).map(particle => {
    (x, y) = (particle.position.x.round(), particle.position.y.round())
    "{particle.id.hex(16)}: {particle.look} at {x}, {y}"
  })

  expect lines == [
    "00bf76fd11c1cb70: white at -13, -323",
    "0436050e9680eabc: gold at 30, -275",
    "05e16bf32b1f7ff4: gold at 35, -273",
  ]
}

test "the README's trail and path give the particles that it shows" {
  tail = Emitter<Text> {
    looks: ["tail"],
    life: exactly(500ms),
    rates: [Rate { count: 4 }],
    aim: :forward,
    direction: exactly(180.0),
    speed: exactly(60.0),
  }

  rocket = Emitter<Text> {
    looks: ["rocket"],
    life: exactly(2s),
    bursts: [Burst { count: 1 }],
    direction: exactly(-60.0),
    speed: exactly(300.0),
    priority: 1,
    trails: [tail],
  }

  sparkler = Emitter<Text> {
    looks: ["spark"],
    life: exactly(500ms),
    rates: [Rate { count: 4 }],
    path: [
      PathKey { time: 0s, offset: vec2(0.0, 50.0) },
      PathKey { time: 2s, offset: vec2(400.0, 50.0) },
    ],
    inherit_velocity: 0.2,
  }

  effect = Effect.new([rocket, sparkler])
  lines = effect.particles_at(seed: 7, time: 1s).map(particle => {
    (x, y) = (particle.position.x.round(), particle.position.y.round())
    "{particle.id.hex(16)}: {particle.look} at {x}, {y}"
  })

  expect lines == [
    "983a24108f992ef2: rocket at 150, -260",
    "06a349e4d609fc68: tail at 105, -182",
    "1ba93c79021a3324: spark at 160, 50",
    "66d6d8624f4934a2: tail at 150, -260",
    "ff4e248668ec1ee2: spark at 200, 50",
  ]
}

test "the README's share keeps the smoke that it says" {
  sparks = Emitter<Text> {
    looks: ["spark"],
    life: exactly(1s),
    bursts: [Burst { count: 1000 }],
    priority: 1,
  }

  smoke = Emitter<Text> {
    looks: ["smoke"],
    life: exactly(1s),
    bursts: [Burst { count: 200 }],
    budget_share: 20,
  }

  frame = Effect.new([sparks, smoke]).particles_at(seed: 7, time: 500ms, budget: 300)
  puffs = frame.count(particle => particle.look == "smoke")
  expect (frame.size - puffs, puffs) == (240, 60)
}
