// This is the example in README.md. It also pins the random numbers, since changing those would
// change every effect that anyone has made.
import bursts { Burst, Curve, Effect, Emitter, between, exactly }
import vectors { vec2 }

test "the README's example gives the particles that it shows" {
  sparks = Emitter<Text> {
    looks: ["gold", "white"],
    life: between(1s, 2s),
    bursts: [Burst { count: 200 }],
    speed: between(50.0, 200.0),
    gravity: vec2(0.0, 80.0),
    drag: exactly(1.5),
    opacity: Curve.ramp(1.0, 0.0),
  }

  rocket = Emitter<Text> {
    looks: ["rocket"],
    life: exactly(1s),
    bursts: [Burst { count: 1, repeat_every: 3s }],
    direction: between(-100.0, -80.0),
    speed: exactly(300.0),
    priority: 1,
    on_death: [sparks],
  }

  effect = Effect.new([rocket])
  lines = effect.particles_at(seed: 7, time: 1h + 1500ms, budget: 3).map(particle => {
    (x, y) = (particle.position.x.round(), particle.position.y.round())
    "{particle.id.hex(16)}: {particle.look} at {x}, {y}"
  })

  expect lines == [
    "00bf76fd11c1cb70: white at -13, -323",
    "0436050e9680eabc: gold at 30, -275",
    "05e16bf32b1f7ff4: gold at 35, -273",
  ]
}
