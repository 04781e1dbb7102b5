import bursts { Burst, Effect, Emitter, Rate, between, exactly }
import vectors { vec2 }
import ./helpers { is_near, longest_duration, year }

fn sparks() -> Emitter<Text> {
  Emitter { looks: ["spark"], life: exactly(1s), bursts: [Burst { count: 3 }] }
}

// Each of these dies after two seconds, at (20, 0), with a velocity of (10, 0).
fn rocket(take child: Emitter<Text>) -> Emitter<Text> {
  Emitter {
    looks: ["rocket"],
    life: exactly(2s),
    bursts: [Burst { count: 1 }],
    direction: exactly(0.0),
    speed: exactly(10.0),
    on_death: [child],
  }
}

fn looks_at(effect: Effect<Text>, time: Duration) -> List<Text> {
  effect.particles_at(1, time).map(particle => copy particle.look)
}

test "children take their parent's place at the moment of its death" {
  effect = Effect.new([rocket(sparks())])
  expect looks_at(effect, 2s - 1us) == ["rocket"]
  expect looks_at(effect, each(2s, 3s - 1us)) == ["spark", "spark", "spark"]
  expect looks_at(effect, 3s) == []

  parent = effect.particles_at(1, 0s)[0]
  expect parent.parent is none
  for spark in effect.particles_at(1, 2500ms) {
    expect spark.parent == parent.id and spark.position == vec2(20.0, 0.0)
  }
}

test "a child's time, position and velocity count from the death" {
  late = Emitter {
    ..sparks(),
    bursts: [Burst { count: 1, at: 5s }],
    position: vec2(0.0, 7.0),
    inherit_velocity: 0.5,
  }

  effect = Effect.new([rocket(late)])
  [spark] = effect.particles_at(1, 7500ms) else panic("expected one spark")
  expect spark.born == 7s and spark.position == vec2(22.5, 7.0) and spark.velocity == vec2(5.0, 0.0)
}

test "a child has its own gravity and drag, and its directions don't turn with its parent" {
  child = Emitter {
    ..sparks(),
    bursts: [Burst { count: 1 }],
    aim: each(:fixed, :outward),
    direction: exactly(0.0),
    speed: exactly(4.0),
  }

  parent = Emitter {
    ..rocket(child),
    direction: exactly(60.0),
    gravity: vec2(-3.0, 9.0),
    drag: exactly(0.5),
  }

  effect = Effect.new([parent])
  (born, later) = (effect.particles_at(1, 2s)[0], effect.particles_at(1, 2500ms)[0])
  expect born.velocity == vec2(4.0, 0.0) and later.velocity == born.velocity
  expect is_near(later.position - born.position, vec2(2.0, 0.0))
}

test "forward is along the parent's last velocity, however little of it drag has left" {
  child = Emitter {
    ..sparks(),
    bursts: [Burst { count: 1 }],
    aim: :forward,
    direction: exactly(0.0),
    speed: exactly(4.0),
  }

  drag = exactly(each(0.0, 185.0, 300.0))
  effect = Effect.new([Emitter { ..rocket(child), direction: exactly(120.0), drag }])
  expect is_near(effect.particles_at(1, 2s)[0].velocity, vec2(-2.0, F64.sqrt(12.0)))
}

test "a child starts where its own parent was last seen, in every generation" (seed: Int) {
  wanderer = Emitter {
    ..sparks(),
    life: between(1s, 2s),
    speed: between(5.0, 10.0),
    gravity: vec2(0.0, 3.0),
    drag: between(0.0, 2.0),
    inherit_velocity: 0.5,
  }

  effect =
    Effect.new([Emitter { ..wanderer, on_death: [Emitter { ..wanderer, on_death: [wanderer] }] }])
  births = effect.births(seed, 0s, 1m)
  expect births.size == 3 + 9 + 27
  for child in births.filter(birth => birth.parent is not none) {
    before = effect.particles_at(seed, child.born - 1us)
    parent = before.first_where(particle => particle.id == child.parent) else panic("no parent")
    expect parent.born + parent.life == child.born
    expect (parent.position - child.position).length() < 1e-4
  }
}

test "a child emitter may run forever" {
  fountain = Emitter { ..sparks(), bursts: [], rates: [Rate { count: 2 }] }
  expect looks_at(Effect.new([rocket(fountain)]), 1000h) == ["spark", "spark"]
}

test "a late moment looks only at the parents that matter" {
  delayed = Emitter {
    ..sparks(),
    bursts: [Burst { count: 3, at: 1000h }],
    rates: [Rate { count: 0 }],
  }

  effect = Effect.new([Emitter { ..rocket(delayed), bursts: [], rates: [Rate { count: 1000 }] }])
  expect effect.particles_at(1, 10_000 * year).size == 2000 + 3000
}

test "three hundred generations each last the longest time" {
  link = Emitter { ..sparks(), life: exactly(longest_duration), bursts: [Burst { count: 1 }] }
  var chain = link
  for _ in 0..300 { chain = Emitter { ..link, on_death: [chain] } }
  effect = Effect.new([chain])
  expect effect.particles_at(1, longest_duration).map(particle => particle.born)
    == [longest_duration]
  expect effect.count_births(1, -longest_duration, longest_duration) == 1
}

type Wait = Duration where it >= 0s

test "any lives and delays add up, however long" (
  lives: [Wait; 2],
  delays: [Wait; 2],
  time: Duration,
) {
  child = Emitter {
    ..sparks(),
    life: exactly(lives[1]),
    bursts: [Burst { count: 1, at: delays[1] }],
  }

  parent = Emitter {
    ..rocket(child),
    life: exactly(lives[0]),
    bursts: [Burst { count: 1, at: delays[0] }],
  }

  effect = Effect.new([parent])

  now = time.micros()
  parent_born = delays[0].micros()
  child_born = parent_born + lives[0].micros() + delays[1].micros()
  var expected = List<Text>()
  if parent_born <= now < parent_born + lives[0].micros() { expected.push("rocket") }
  if child_born <= now < child_born + lives[1].micros() { expected.push("spark") }

  expect looks_at(effect, time) == expected
  expect effect.count_births(1, 0s, time) == Int(parent_born < now) + Int(child_born < now)
}
