// The demo's effect: rockets with tails and a sparkler over a smoking campfire, between two
// confetti cannons. Distances are in pixels, and y points down.
import bursts { Burst, Curve, Emitter, PathKey, Rate, between, exactly }
import math { tau }
import vectors { vec2 }

pub const width = 800
pub const height = 500

// The package never looks inside this. It only hands it back with each particle.
pub data Look { color: Text, form: Form }

pub type Form = streak | puff | paper

pub fn emitters() -> List<Emitter<Look>> {
  [
    rockets("#ffd166", 0s, 200.0),
    rockets("#ff6b9d", 700ms, 600.0),
    rockets("#6be4ff", 1400ms, 400.0),
    smoke(),
    embers(),
    confetti(0.0, -55.0),
    confetti(F64(width), -125.0),
    sparkler(),
  ]
}

fn rockets(color: Str, first: Duration, x: F64) -> Emitter<Look> {
  Emitter {
    looks: [Look { color: "#fff", form: :streak }],
    life: between(1100ms, 1400ms),
    bursts: [Burst { count: 1, at: first, repeat_every: 2100ms }],
    position: vec2(x, F64(height)),
    direction: between(-98.0, -82.0),
    speed: between(400.0, 460.0),
    gravity: vec2(0.0, 260.0),
    size: Curve.level(3.0),
    priority: 1,
    on_death: [stars(color)],
    trails: [tail()],
  }
}

fn tail() -> Emitter<Look> {
  Emitter {
    looks: ["#ffb53d", "#ffe2a8"].map(color => Look { color, form: :streak }),
    life: between(300ms, 700ms),
    rates: [Rate { count: 200 }],
    aim: :forward,
    direction: between(160.0, 200.0),
    speed: between(30.0, 90.0),
    drag: exactly(2.0),
    size: Curve.ramp(2.5, 0.5),
    opacity: Curve.ramp(1.0, 0.0),
  }
}

fn stars(color: Str) -> Emitter<Look> {
  Emitter {
    looks: [Look { color, form: :streak }],
    life: between(800ms, 1400ms),
    bursts: [Burst { count: 140 }],
    speed: between(80.0, 300.0),
    inherit_velocity: 0.3,
    gravity: vec2(0.0, 70.0),
    drag: exactly(2.0),
    size: Curve.ramp(2.6, 1.4),
    opacity: Curve { keys: [(0.6, 1.0), (1.0, 0.4)] },
    on_death: [crackle()],
  }
}

fn crackle() -> Emitter<Look> {
  Emitter {
    looks: [Look { color: "#fff6dc", form: :streak }],
    life: between(200ms, 500ms),
    bursts: [Burst { count: 4 }],
    speed: between(20.0, 60.0),
    drag: exactly(4.0),
    size: Curve.level(1.5),
    opacity: Curve.ramp(1.0, 0.0),
  }
}

fn smoke() -> Emitter<Look> {
  Emitter {
    looks: [Look { color: "#8a90a8", form: :puff }],
    life: between(2s, 4s),
    rates: [Rate { count: 60 }],
    position: vec2(400.0, 480.0),
    shape: :disc(8.0),
    direction: between(-115.0, -65.0),
    speed: between(30.0, 70.0),
    gravity: vec2(16.0, -30.0),
    drag: between(0.5, 1.0),
    size: Curve.ramp(14.0, 70.0),
    scale: between(0.6, 1.2),
    opacity: Curve { keys: [(0.0, 0.0), (0.15, 0.07), (1.0, 0.0)] },
    budget_share: 20,
  }
}

fn embers() -> Emitter<Look> {
  Emitter {
    looks: ["#ff7b29", "#ffb53d"].map(color => Look { color, form: :streak }),
    life: between(300ms, 1s),
    rates: [Rate { count: 150 }],
    position: vec2(385.0, 498.0),
    shape: :line(vec2(30.0, 0.0)),
    direction: between(-105.0, -75.0),
    speed: between(30.0, 110.0),
    size: Curve.ramp(3.5, 0.5),
  }
}

fn confetti(x: F64, direction: F64) -> Emitter<Look> {
  colors = ["#ef476f", "#ffd166", "#06d6a0", "#4cc9f0", "#b388ff"]
  Emitter {
    looks: colors.map(color => Look { color, form: :paper }),
    life: between(3s, 4s),
    bursts: [Burst { count: 90, at: 300ms, repeat_every: 4200ms }],
    position: vec2(x, F64(height)),
    direction: between(direction - 20.0, direction + 20.0),
    speed: between(400.0, 1100.0),
    gravity: vec2(0.0, 200.0),
    drag: between(2.5, 4.0),
    rotation: between(0.0, 360.0),
    spin: between(-400.0, 400.0),
    size: Curve.level(8.0),
    opacity: Curve { keys: [(0.8, 1.0), (1.0, 0.0)] },
  }
}

// This is waved in a figure of eight, every two seconds, until it burns out after a minute.
fn sparkler() -> Emitter<Look> {
  path = List.filled_by(3001, index => {
    time = index * 20ms
    angle = tau * time.float_seconds() / 2.0
    PathKey { time, offset: vec2(90.0 * angle.sin(), 35.0 * (2.0 * angle).sin()) }
  })

  Emitter {
    looks: ["#fff", "#cfe8ff"].map(color => Look { color, form: :streak }),
    life: between(300ms, 1200ms),
    rates: [Rate { count: 400, until: 1m }],
    position: vec2(400.0, 330.0),
    path,
    speed: between(10.0, 70.0),
    inherit_velocity: 0.1,
    drag: exactly(6.0),
    size: Curve.ramp(2.0, 0.8),
    opacity: Curve.ramp(1.0, 0.0),
  }
}
