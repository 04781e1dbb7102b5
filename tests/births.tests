import bursts { Burst, Effect, Emitter, Rate, TooManyToCount, between, exactly }
import ./helpers { year }

fn at_rate(rate: Rate) -> Effect<Text> {
  Effect.new([Emitter<Text> { looks: ["spark"], life: exactly(1s), rates: [rate] }])
}

test "a birth on the border belongs to the later span" {
  effect = at_rate(Rate { count: 2 })
  expect effect.births(1, 0s, 1s).map(particle => particle.born) == [0s, 500ms]
  expect effect.births(1, 1s, 2s).map(particle => particle.born) == [1s, 1500ms]
}

test "an empty or backward span has no births" {
  effect = at_rate(Rate { count: 2 })
  to = each(1s, 0s, -1h)
  expect effect.births(1, 1s, to).is_empty() and effect.count_births(1, 1s, to) == 0
}

test "a birth is the particle as it's first seen" {
  effect = at_rate(Rate { count: 7 })
  for birth in effect.births(1, 0s, 3s) {
    expect birth.age == 0s and effect.particles_at(1, birth.born).has(birth)
  }
}

test "births at the same time are listed by id, whichever emitters they're from" (seed: Int) {
  pops = Emitter<Text> {
    looks: ["pop"],
    life: exactly(1s),
    rates: [Rate { count: 1 }],
    bursts: [Burst { count: 5, repeat_every: 1s }],
  }

  effect = Effect.new([Emitter { ..pops, on_death: [pops] }, Emitter { ..pops, priority: 1 }])
  order = effect.births(seed, 0s, 2s).map(birth => (birth.born, birth.id))
  expect order.size == 12 + 12 + 36 and order.is_sorted()
}

test "a particle with no life is born, but never seen" {
  flash = Emitter<Text> { looks: ["flash"], life: exactly(0s), bursts: [Burst { count: 1 }] }
  effect = Effect.new([flash])
  expect effect.births(1, 0s, 1us).size == 1 and effect.particles_at(1, 0s).is_empty()
}

test "the frames of a video have all of its births between them" (seed: Int) {
  emitter = Emitter<Text> {
    looks: ["spark"],
    life: between(1s, 2s),
    rates: [Rate { count: 71, per: 3s }],
    bursts: [Burst { count: 5, repeat_every: 1001ms }],
  }

  effect = Effect.new([emitter, emitter])
  frame_time = List.filled_by(91, frame => frame * 1001s / 30_000)  // 29.97 frames a second
  var joined = effect.births(seed, -1h, 0s)
  for frame in 0..90 {
    joined.append(effect.births(seed, frame_time[frame], frame_time[frame + 1]))
  }

  expect joined == effect.births(seed, 0s, 3003ms)
  expect joined.size == 2 * (72 + 3 * 5) and effect.count_births(seed, 0s, 3003ms) == joined.size
}

test "a century's births are counted at once, and exactly" {
  expect at_rate(Rate { count: 7 }).count_births(1, 0s, 100 * year) == 7 * 36_500 * 86_400
}

test "a count that doesn't fit is refused" {
  effect = at_rate(Rate { count: Int.max_value() })
  expect effect.count_births(1, 1h, 1h + 1s) == Int.max_value()
  expect effect.count_births(1, 1h, 1h + 1s + 1us) fails TooManyToCount {}
}

test "counting stops as soon as there are too many, however many parents are left" {
  flood = Emitter<Text> { looks: ["drop"], life: exactly(1s), bursts: [Burst { count: 1 << 62 }] }

  // In the second case, only its life says whether a parent's children are in the span.
  life = each(exactly(1s), between(1s, 3s))
  effect = Effect.new([Emitter { ..flood, life, on_death: [flood] }])
  expect effect.count_births(1, 1s, 2s) fails TooManyToCount {}
  expect "{TooManyToCount {}}" == "there are more births than an Int can count"
}
