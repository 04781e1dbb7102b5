import bursts { Burst, Effect, Emitter, Invalid, Rate, between, exactly }
import ./helpers { year }

fn stream() -> Emitter<Text> {
  Emitter { looks: ["spark"], life: between(1s, 2s), rates: [Rate { count: 100 }] }
}

fn birth_times(emitter: Emitter<Text>, time: Duration) -> List<Duration> {
  Effect.new([emitter]).particles_at(1, time).map(particle => particle.born).sorted()
}

test "a particle is alive from its birth until just before its death" {
  pop = Emitter<Text> { looks: ["pop"], life: exactly(2s), bursts: [Burst { count: 1, at: 1s }] }
  expect birth_times(pop, each(-1h, 0s, 1s - 1us, 3s, 1h)) == []
  expect birth_times(pop, each(1s, 3s - 1us)) == [1s]
}

test "an effect with no emitters has no particles" {
  effect = Effect<Text>.new([])
  expect effect.particles_at(1, 1s, each(none, some(10))).is_empty()
  expect effect.births(1, 0s, 1h).is_empty() and effect.count_births(1, 0s, 1h) == 0
}

test "rates and bursts add together" {
  emitter = Emitter<Text> {
    looks: ["spark"],
    life: exactly(1h),
    rates: [Rate { count: 3, per: 2s, from: 1s, until: 3s }],
    bursts: [Burst { count: 2, at: 500ms, repeat_every: 4s, until: 8500ms }],
  }

  expect birth_times(emitter, 1m) == [500ms, 500ms, 1s, 1_666_666us, 2_333_333us, 4500ms, 4500ms]
}

test "a burst that ends as it starts never happens" {
  emitter = Emitter { ..stream(), rates: [], bursts: [Burst { count: 5, at: 1s, until: 1s }] }
  expect birth_times(emitter, 1s) == []
}

test "a moment is the same whatever was asked before" (seed: Int, asked: List<Duration>) {
  effect = Effect.new([stream()])
  fresh = Effect.new([stream()])
  for time in asked { _ = effect.particles_at(seed, time) }
  expect effect.particles_at(seed, 5s) == fresh.particles_at(seed, 5s)
}

test "a particle keeps its id, its look and its random numbers" (seed: Int) {
  effect = Effect.new([Emitter { ..stream(), looks: ["red", "green", "blue"] }])
  later = effect.particles_at(seed, 5500ms)
  for early in effect.particles_at(seed, 5s) {
    found = later.first_where(particle => particle.id == early.id)
    expect (found is not none) == (early.age + 500ms < early.life)
    if found is some(late) {
      expect late.look == early.look and late.born == early.born and late.life == early.life
      expect late.age == early.age + 500ms and late.random(3) == early.random(3)
    }
  }
}

test "no id is shared, even by twin emitters or nearby seeds" {
  twin = Emitter { ..stream(), bursts: [Burst { count: 100 }, Burst { count: 100 }] }
  effect = Effect.new([twin, twin])
  var ids = Set<u64>()
  for seed in -10..10 {
    for particle in effect.particles_at(seed, 995ms) { ids.add(particle.id) }
  }

  expect ids.size == 20 * 2 * 300
}

test "looks, lives and random numbers are spread evenly" {
  cloud = Emitter { ..stream(), looks: ["a", "b"], rates: [], bursts: [Burst { count: 8000 }] }
  effect = Effect.new([cloud])
  var cells = Map<(Bool, Bool, Bool, Bool), Int>()
  for each in effect.particles_at(1, 0s) {
    expect 1s <= each.life <= 2s and 0.0 <= each.random() < 1.0
    cells.increment(
      (each.look == "a", each.life < 1500ms, each.random() < 0.5, each.random(1) < 0.5)
    )
  }

  expect cells.size == 16 and cells.all((_, count) => 420 < count < 580)
}

test "adding an emitter or a rate leaves the other particles alone" {
  before = Effect.new([Emitter { ..stream(), bursts: [Burst { count: 9 }] }])
  rates: List<Rate> = [Rate { count: 100 }, Rate { count: 7 }]
  after = Effect.new([Emitter { ..stream(), rates, bursts: [Burst { count: 9 }] }, stream()])
  more = after.particles_at(1, 500ms)
  expect before.particles_at(1, 500ms).all(particle => more.has(particle))
}

test "a moment thirty thousand years on is found at once" {
  emitter = Emitter { ..stream(), life: exactly(20ms) }
  late = 30_000 * year
  expect birth_times(emitter, late) == [late - 10ms, late]
}
