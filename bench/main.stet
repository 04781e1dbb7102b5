// Times some large effects.
import bursts { Burst, Curve, Effect, Emitter, PathKey, Rate, between, exactly }
import vectors { vec2 }

fn sparks() -> Emitter<Int> {
  Emitter {
    looks: [1, 2, 3],
    life: between(1s, 3s),
    shape: :disc(5.0),
    speed: between(50.0, 200.0),
    gravity: vec2(0.0, 90.0),
    drag: between(0.5, 2.0),
    opacity: Curve.ramp(1.0, 0.0),
  }
}

// Each of these has about `alive` particles at any moment.
fn fountain(alive: Int) -> Emitter<Int> {
  Emitter { ..sparks(), rates: [Rate { count: alive / 2 }] }
}

fn fireworks(alive: Int) -> Emitter<Int> {
  shell = Emitter { ..sparks(), bursts: [Burst { count: 99 }] }
  Emitter { ..fountain(alive / 100), life: exactly(2s), on_death: [shell] }
}

// Each particle leaves a spark when it dies, and another after a long wait.
fn echoes(alive: Int) -> Emitter<Int> {
  echo = Emitter { ..sparks(), bursts: [Burst { count: 1 }, Burst { count: 1, at: 100h }] }
  Emitter { ..fountain(alive / 3), on_death: [echo] }
}

fn comets(alive: Int) -> Emitter<Int> {
  tail = Emitter { ..fountain(100), aim: :forward, inherit_velocity: 0.5 }
  Emitter { ..fountain(alive / 100), trails: [tail] }
}

// Near the thousandth hour, only one in a thousand of these parents is left.
fn survivors(parents: Int, take trails: List<Emitter<Int>>) -> Emitter<Int> {
  Emitter { ..sparks(), life: between(0s, 1000h), bursts: [Burst { count: parents }], trails }
}

// This goes the same way for 1,000 seconds, however many keys it has.
fn sparkler(keys: Int) -> Emitter<Int> {
  path = List.filled_by(keys, index => {
    time = 1000s * index / (keys - 1)
    PathKey { time, offset: vec2(100.0 * time.float_seconds(), 0.0) }
  })

  Emitter { looks: [1], life: exactly(1s), rates: [Rate { count: 10_000 }], path }
}

// The shells and their sparks have half of the budget each.
fn shared_fireworks(alive: Int) -> Emitter<Int> {
  shells = fireworks(alive)
  Emitter {
    ..shells,
    budget_share: 50,
    on_death: [Emitter { ..shells.on_death[0], budget_share: 50 }],
  }
}

fn time_frames(name: Str, emitter: Emitter<Int>, start: Duration, budget: Size?) {
  effect = Effect.new([emitter])
  frames = 5
  var shown = 0
  began = Clock.monotonic()
  for frame in 0..frames {
    shown += effect.particles_at(1, start + frame * 40ms, budget).size
  }

  took = (Clock.monotonic() - began) / frames
  Console.print("{name.pad_end(36)} {"{shown / frames}".pad_start(8)} shown in {took}")
}

fn main() {
  time_frames("fountain of 10,000", fountain(10_000), 10s, none)
  time_frames("the same, 1,000 years on", fountain(10_000), 365_000 * 24h, none)
  time_frames("fireworks of 10,000", fireworks(10_000), 10s, none)
  time_frames("echoes of 10,000, 1,000 hours on", echoes(10_000), 1000h, none)
  time_frames("comets of 10,000, 1,000 hours on", comets(10_000), 1000h, none)
  time_frames("1,000 survivors of 1,000,000", survivors(1_000_000, []), 999h, none)
  time_frames("the same, with trails", survivors(1_000_000, [fountain(2)]), 999h, none)
  time_frames("a path of 2 keys", sparkler(2), 900s, none)
  time_frames("a path of 100,000 keys", sparkler(100_000), 900s, none)
  time_frames("fountain of 1,000,000", fountain(1_000_000), 10s, none)
  time_frames("the same, thinned", fountain(1_000_000), 10s, 5000)
  time_frames("fireworks of 1,000,000, thinned", fireworks(1_000_000), 10s, 5000)
  time_frames("the same, with shares", shared_fireworks(1_000_000), 10s, 5000)
  time_frames("fountain of 100,000,000, thinned", fountain(100_000_000), 10s, 5000)
}
