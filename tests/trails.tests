import bursts { Burst, Effect, Emitter, Particle, PathKey, Rate, between, exactly }
import vectors { vec2 }
import ./helpers { is_near }

fn tail() -> Emitter<Text> {
  Emitter { looks: ["tail"], life: exactly(2s), rates: [Rate { count: 4 }] }
}

fn rocket(take trail: Emitter<Text>) -> Emitter<Text> {
  Emitter {
    looks: ["rocket"],
    life: exactly(1s),
    bursts: [Burst { count: 1 }],
    direction: exactly(0.0),
    speed: exactly(64.0),
    gravity: vec2(0.0, 96.0),
    trails: [trail],
  }
}

fn born_at(particles: [Particle<Text>], time: Duration) -> Particle<Text> {
  [particle] = particles.filter(each => each.born == time) else panic("expected one particle")
  particle
}

test "a trail is left along its parent's flight, and outlives it" {
  effect = Effect.new([rocket(tail())])
  parent = effect.births(1, 0s, 1us).first_where(birth => birth.look == "rocket")?.id
  left = effect.particles_at(1, 1500ms).sorted_by(particle => particle.born)
  expect parent is not none and left.all(particle => particle.parent == parent)
  expect left.map(particle => (particle.born, particle.position)) == [
    (0s, vec2(0.0, 0.0)),
    (250ms, vec2(16.0, 3.0)),
    (500ms, vec2(32.0, 12.0)),
    (750ms, vec2(48.0, 27.0)),
  ]

  expect effect.particles_at(1, 2500ms).map(particle => particle.born) == [750ms]
  expect effect.births(1, 0s, 10s).size == 5 and effect.count_births(1, 0s, 10s) == 5
}

test "a trail has its own priority, and a thinned parent still leaves one" {
  (priority, budget, expected) = each((-1, 1, "rocket"), (1, 3, "tail tail tail"))
  effect = Effect.new([rocket(Emitter { ..tail(), priority })])
  expect effect.particles_at(1, 600ms, budget).map(each => copy each.look).join(" ") == expected
}

test "a trail inherits and aims by its parent's current velocity" {
  (share, degrees, velocity, later) = each(
    (0.5, 180.0, vec2(24.0, 18.0), vec2(56.0, 30.0)),
    (0.5, 90.0, vec2(26.0, 32.0), vec2(58.0, 44.0)),
    (0.0, 180.0, vec2(-8.0, -6.0), vec2(24.0, 6.0)),
  )

  exhaust = Emitter {
    ..tail(),
    inherit_velocity: share,
    aim: :forward,
    direction: exactly(degrees),
    speed: exactly(10.0),
  }

  effect = Effect.new([rocket(exhaust)])
  expect is_near(born_at(effect.births(1, 0s, 1s), 500ms).velocity, velocity)
  expect is_near(born_at(effect.particles_at(1, 1500ms), 500ms).position, later)
}

fn drifting_tail() -> Emitter<Text> {
  path = [
    PathKey { time: 0s, offset: vec2(0.0, 0.0) },
    PathKey { time: 1s, offset: vec2(0.0, 8.0) },
  ]

  Emitter { ..tail(), path, inherit_velocity: 1.0 }
}

fn late_rocket(take trail: Emitter<Text>) -> Emitter<Text> {
  Emitter { ..rocket(trail), bursts: [Burst { count: 1, at: 3s }] }
}

test "a trail's path counts from its parent's birth, and adds to its flight" {
  effect = Effect.new([late_rocket(drifting_tail())])
  birth = born_at(effect.births(1, 0s, 10s), 3500ms)
  expect birth.position == vec2(32.0, 16.0) and birth.velocity == vec2(64.0, 56.0)
}

test "trails and death children nest, and a life of 0 leaves no trail" {
  (life, total) = each((1s, 22), (0s, 10))
  pop = Emitter<Text> { looks: ["pop"], life: exactly(1s), bursts: [Burst { count: 2 }] }
  stars = Emitter { ..rocket(tail()), life: exactly(500ms), bursts: [Burst { count: 3 }] }
  popping = Emitter { ..drifting_tail(), on_death: [pop] }
  effect = Effect.new([Emitter { ..late_rocket(popping), life: exactly(life), on_death: [stars] }])
  expect effect.births(1, 0s, 1h).size == total and effect.count_births(1, 0s, 1h) == total
}

test "a trail makes nothing at its parent's death" {
  (at, count) = each((1s - 1us, 1), (1s, 0))
  effect = Effect.new([rocket(Emitter { ..tail(), rates: [], bursts: [Burst { count: 1, at }] })])
  expect effect.count_births(1, 1us, 1h) == count
}

test "a trail's particles fly by their own gravity and drag" {
  falling = Emitter { ..tail(), gravity: vec2(2.0, 0.0) }
  effect = Effect.new([Emitter { ..rocket(falling), drag: exactly(3.0) }])
  start = born_at(effect.births(1, 0s, 1s), 500ms).position
  expect is_near(born_at(effect.particles_at(1, 1500ms), 500ms).position, start + vec2(1.0, 0.0))
}

// A thousand rockets, each of which draws its own life, direction and drag, and ends in a star.
fn salvo(take trails: List<Emitter<Text>>) -> Emitter<Text> {
  Emitter {
    ..rocket(tail()),
    life: between(0s, 2s),
    bursts: [Burst { count: 1000 }],
    direction: between(0.0, 360.0),
    drag: between(0.0, 2.0),
    on_death: [Emitter { ..tail(), looks: ["star"], rates: [Rate { count: 4, until: 1us }] }],
    trails,
  }
}

test "each parent's trail is as long as its own life" {
  effect = Effect.new([salvo([tail()])])
  births = effect.births(1, 0s, 1h)
  var tails = Map<u64?, Int>()
  for birth in births.filter(each => each.look == "tail") { tails.increment(birth.parent) }

  rockets = births.filter(birth => birth.look == "rocket")
  expect rockets.size == 1000 and effect.count_births(1, 0s, 1h) == births.size
  for parent in rockets {
    expect (tails.get(parent.id) else 0) == parent.life.micros().ceil_div(250_000)
  }
}

test "adding a trail changes no other particle, and it shares no id with a death child" {
  var trails = List<Emitter<Text>>()
  for look in ["tail", "smoke"] {
    before = Effect.new([salvo(trails)])
    trails.push(Emitter { ..tail(), looks: [look] })
    after = Effect.new([salvo(trails)])
    births = after.births(1, 0s, 1h)
    expect births.filter(birth => birth.look != look) == before.births(1, 0s, 1h)
    expect Set.of(births.map(birth => birth.id)).size == births.size
  }
}

test "lengthening a parent's life only adds to its trail" {
  short = Effect.new([salvo([tail()])])
  long = Effect.new([Emitter { ..salvo([tail()]), life: exactly(2s) }])
  kept = short.births(1, 0s, 1h).filter(birth => birth.look == "tail")
  ids = Set.of(kept.map(birth => birth.id))
  expect kept.size > 4000 and long.births(1, 0s, 1h).filter(birth => ids.has(birth.id)) == kept
}

test "a trail starts exactly where its parent is, when that came from a path and a death" (
  seed: Int,
) {
  wanderer = Emitter {
    ..drifting_tail(),
    life: between(0s, 1s),
    rates: [Rate { count: 4, until: 1s }],
    shape: :disc(3.0),
    aim: :forward,
    speed: between(5.0, 10.0),
    gravity: vec2(1.0, 3.0),
    drag: between(0.0, 2.0),
  }

  middle = Emitter { ..wanderer, trails: [Emitter { ..tail(), looks: ["mark"] }] }
  effect = Effect.new([Emitter { ..wanderer, on_death: [middle], trails: [middle] }])
  marks = effect.births(seed, 0s, 1m).filter(birth => birth.look == "mark")
  expect marks.size >= 16
  for mark in marks {
    seen = effect.particles_at(seed, mark.born)
    expect seen.first_where(particle => particle.id == mark.parent)?.position == mark.position
  }
}
