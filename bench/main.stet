// Times some large effects.
import bursts { Burst, Curve, Effect, Emitter, Rate, between, exactly }
import vectors { vec2 }

fn sparks() -> Emitter<Int> {
  Emitter {
    looks: [1, 2, 3],
    life: between(1s, 3s),
    shape: :disc(5.0),
    speed: between(50.0, 200.0),
    gravity: vec2(0.0, 90.0),
    drag: between(0.5, 2.0),
    opacity: Curve.ramp(1.0, 0.0),
  }
}

// Each of these has about `alive` particles at any moment.
fn fountain(alive: Int) -> Emitter<Int> {
  Emitter { ..sparks(), rates: [Rate { count: alive / 2 }] }
}

fn fireworks(alive: Int) -> Emitter<Int> {
  shell = Emitter { ..sparks(), bursts: [Burst { count: 99 }] }
  Emitter { ..fountain(alive / 100), life: exactly(2s), on_death: [shell] }
}

// Each particle leaves a spark when it dies, and another after a long wait.
fn echoes(alive: Int) -> Emitter<Int> {
  echo = Emitter { ..sparks(), bursts: [Burst { count: 1 }, Burst { count: 1, at: 100h }] }
  Emitter { ..fountain(alive / 3), on_death: [echo] }
}

fn time_frames(name: Str, emitter: Emitter<Int>, start: Duration, budget: Size?) {
  effect = Effect.new([emitter])
  frames = 5
  var shown = 0
  began = Clock.monotonic()
  for frame in 0..frames {
    shown += effect.particles_at(1, start + frame * 40ms, budget).size
  }

  took = (Clock.monotonic() - began) / frames
  Console.print("{name.pad_end(36)} {"{shown / frames}".pad_start(8)} shown in {took}")
}

fn main() {
  time_frames("fountain of 10,000", fountain(10_000), 10s, none)
  time_frames("the same, 1,000 years on", fountain(10_000), 365_000 * 24h, none)
  time_frames("fireworks of 10,000", fireworks(10_000), 10s, none)
  time_frames("echoes of 10,000, 1,000 hours on", echoes(10_000), 1000h, none)
  time_frames("fountain of 1,000,000", fountain(1_000_000), 10s, none)
  time_frames("the same, thinned", fountain(1_000_000), 10s, 5000)
  time_frames("fireworks of 1,000,000, thinned", fireworks(1_000_000), 10s, 5000)
  time_frames("fountain of 100,000,000, thinned", fountain(100_000_000), 10s, 5000)
}
