import bursts { Burst, Effect, Emitter, PathKey, Rate, between, exactly }
import vectors { Vec2, vec2 }
import ./helpers { is_near }

fn key(time: Duration, x: F64, y: F64) -> PathKey { PathKey { time, offset: vec2(x, y) } }

// This waits, goes right, jumps, goes down and stops.
fn pointer() -> Emitter<Text> {
  Emitter {
    looks: ["spark"],
    life: exactly(10s),
    rates: [Rate { count: 2 }],
    position: vec2(10.0, 0.0),
    path: [key(1s, 0.0, 0.0), key(2s, 100.0, 0.0), key(2s, 0.0, 50.0), key(4s, 0.0, 150.0)],
    inherit_velocity: 1.0,
  }
}

// Returns the position and the velocity of the one particle that's born at a time.
fn start_of(emitter: Emitter<Text>, time: Duration) -> (Vec2<F64>, Vec2<F64>) {
  effect = Effect.new([emitter])
  [birth] = effect.births(1, time, time + 1us) else panic("expected one birth")
  (birth.position, birth.velocity)
}

expect start_of(pointer(), 500ms) == (vec2(10.0, 0.0), vec2(0.0, 0.0))
expect start_of(pointer(), 1s) == (vec2(10.0, 0.0), vec2(100.0, 0.0))
expect start_of(pointer(), 1500ms) == (vec2(60.0, 0.0), vec2(100.0, 0.0))
expect start_of(pointer(), 2s) == (vec2(10.0, 50.0), vec2(0.0, 50.0))
expect start_of(pointer(), 4s) == (vec2(10.0, 150.0), vec2(0.0, 0.0))
expect start_of(pointer(), 1000h) == (vec2(10.0, 150.0), vec2(0.0, 0.0))

test "a particle doesn't follow the emitter" {
  effect = Effect.new([Emitter { ..pointer(), inherit_velocity: 0.0 }])
  left = effect.particles_at(1, 9s).filter(particle => particle.born == 1500ms)
  expect left.map(particle => particle.position) == [vec2(60.0, 0.0)]
}

test "a death child's path counts from the death, and adds to its parent's last velocity" {
  rocket = Emitter<Text> {
    looks: ["rocket"],
    life: exactly(2s),
    bursts: [Burst { count: 1, at: 5s }],
    direction: exactly(0.0),
    speed: exactly(8.0),
    on_death: [Emitter { ..pointer(), inherit_velocity: 0.5 }],
  }

  expect start_of(rocket, 10s) == (vec2(16.0 + 10.0, 100.0), vec2(4.0, 25.0))
}

test "outward is away from where the emitter is at the birth" {
  ring = Emitter {
    ..pointer(),
    shape: :ring(2.0),
    aim: :outward,
    direction: exactly(0.0),
    speed: exactly(6.0),
    inherit_velocity: 0.0,
  }

  (position, velocity) = start_of(ring, 3s)
  expect is_near(velocity, (position - vec2(10.0, 100.0)).scale(3.0))
}

test "forward is along the path, or along the x axis at rest, though nothing is inherited" {
  (time, degrees, expected) = each(
    (2s, 0.0, vec2(0.0, 10.0)),
    (2s, 90.0, vec2(-10.0, 0.0)),
    (2s, 180.0, vec2(0.0, -10.0)),
    (4s, 0.0, vec2(10.0, 0.0)),
    (4s, 90.0, vec2(0.0, 10.0)),
  )

  jet = Emitter {
    ..pointer(),
    aim: :forward,
    direction: exactly(degrees),
    speed: exactly(10.0),
    inherit_velocity: 0.0,
  }

  expect is_near(start_of(jet, time).1, expected)
}

test "a path changes no id or random choice" (seed: Int) {
  still = Emitter {
    ..pointer(),
    looks: ["a", "b", "c"],
    life: between(1s, 2s),
    path: [],
    speed: between(1.0, 2.0),
    rotation: between(0.0, 360.0),
    inherit_velocity: 0.0,
  }

  before = Effect.new([Emitter { ..still, on_death: [still] }])
  after = Effect.new([Emitter { ..still, path: pointer().path, on_death: [still] }])
  [plain, moved] = [before, after].map(effect => {
    effect.births(seed, 0s, 5s).map(birth => {
      (birth.id, birth.parent, copy birth.look, birth.life, birth.velocity, birth.rotation)
    })
  }) else panic("expected two effects")

  expect plain.size > 10 and plain == moved
}

type Second = Int where 0 <= it <= 5
type Place = Int where -9 <= it <= 9

// Finds the offset and the velocity by trying every pair of keys.
fn walk(path: [PathKey], time: Duration) -> (Vec2<F64>, Vec2<F64>) {
  still = vec2(0.0, 0.0)
  for index in 1..path.size {
    (from, to) = (path[index - 1], path[index])
    if from.time <= time < to.time {
      velocity = (to.offset - from.offset).scale(1.0 / (to.time - from.time).float_seconds())
      return (from.offset + velocity.scale((time - from.time).float_seconds()), velocity)
    }
  }

  first = path.first() else return (still, still)
  (if time < first.time { first.offset } else { path[path.size - 1].offset }, still)
}

test "any path is followed, through its ties and beyond its ends" (keys: [(Second, Place, Place)]) {
  path = keys.sorted_by(drawn => drawn.0).map(((second, x, y)) => key(second * 1s, F64(x), F64(y)))
  effect = Effect.new([Emitter { ..pointer(), path }])
  births = effect.births(1, 0s, 7s)
  expect births.size == 14
  for birth in births {
    (offset, velocity) = walk(path, birth.born)
    expect is_near(birth.position, vec2(10.0, 0.0) + offset) and is_near(birth.velocity, velocity)
  }
}

test "a recorded path of 100,000 keys is scrubbed" {
  recorded = Emitter<Text> {
    looks: ["spark"],
    life: exactly(1s),
    rates: [Rate { count: 10_000 }],
    path: List.filled_by(100_000, index => key(index * 10ms, F64(index), 0.0)),
  }

  xs = Effect.new([recorded]).particles_at(1, 900s).map(particle => particle.position.x).sorted()
  expect xs.size == 10_000
  for index, x in xs { expect x.is_near(89_900.01 + F64(index) / 100.0, 1e-6) }
}
