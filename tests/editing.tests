// What an edit to a description does to the particles that it already had.
import bursts { Burst, Effect, Emitter, Particle, Rate, between, exactly }
import vectors { vec2 }

fn sparks() -> Emitter<Text> {
  Emitter { looks: ["spark"], life: exactly(1s), bursts: [Burst { count: 100 }] }
}

fn smoke() -> Emitter<Text> {
  Emitter { ..sparks(), looks: ["smoke"], life: between(2s, 3s), speed: between(10.0, 20.0) }
}

fn ids(emitter: Emitter<Text>, seed: Int = 1) -> Set<u64> {
  Set.of(Effect.new([emitter]).particles_at(seed, 500ms).map(particle => particle.id))
}

test "emptying an emitter leaves the later ones alone, and removing it reshuffles them" {
  both = Effect.new([sparks(), smoke()])
  before = both.particles_at(1, 500ms).filter(particle => particle.look == "smoke")
  emptied = Effect.new([Emitter { ..sparks(), bursts: [] }, smoke()])
  expect before.size == 100 and emptied.particles_at(1, 500ms) == before

  alone = ids(smoke())
  expect alone.size == 100 and not before.any(particle => alone.has(particle.id))
}

test "two effects share their ids, unless each has its own seed" {
  expect ids(sparks()).size == 100 and ids(smoke()) == ids(sparks())
  expect ids(smoke(), seed: 2).union(ids(sparks())).size == 200
}

test "a second look changes nothing but the looks" {
  (plain, mixed) =
    (Effect.new([smoke()]), Effect.new([Emitter { ..smoke(), looks: ["smoke", "soot"] }]))
  (before, after) = (plain.particles_at(1, 500ms), mixed.particles_at(1, 500ms))
  expect after.size == 100 and 0 < after.count(particle => particle.look == "soot") < 100
  expect after.map(particle => Particle { ..particle, look: before[0].look }) == before
}

fn rocket(at: Duration) -> Emitter<Text> {
  Emitter {
    looks: ["rocket"],
    life: exactly(1s),
    bursts: [Burst { count: 1, at }],
    speed: between(50.0, 100.0),
    gravity: vec2(0.0, 10.0),
    on_death: [Emitter { ..sparks(), bursts: [Burst { count: 3 }] }],
    trails: [Emitter { looks: ["tail"], life: exactly(1s), rates: [Rate { count: 4 }] }],
  }
}

test "firing a rocket later changes nothing but the times of birth" {
  (early, late) = (Effect.new([rocket(at: 0s)]), Effect.new([rocket(at: 1000h)]))
  frame = early.particles_at(1, 1200ms)
  expect frame.map(particle => copy particle.look).sorted()
    == ["spark", "spark", "spark", "tail", "tail", "tail"]

  expect late.particles_at(1, 1000h + 1200ms)
    == frame.map(particle => Particle { ..particle, born: particle.born + 1000h })
}
