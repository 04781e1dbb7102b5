import bursts { Burst, Effect, Emitter, Particle, Rate, exactly }

fn cloud(look: Str, count: Int, priority: Int, budget_share: Int = 0) -> Emitter<Text> {
  Emitter { looks: [look], life: exactly(1s), bursts: [Burst { count }], priority, budget_share }
}

fn sparks(share: Int = 0) -> Emitter<Text> {
  cloud("spark", 1000, priority: 1, budget_share: share)
}

fn smoke(share: Int = 0) -> Emitter<Text> { cloud("smoke", 200, priority: 0, budget_share: share) }

fn frame(effect: Effect<Text>, budget: Size? = none) -> List<Particle<Text>> {
  effect.particles_at(1, 500ms, budget)
}

// Checks that a frame has so many of each look, in this order, and that they're the lowest ids.
fn expect_shown(emitters: List<Emitter<Text>>, budget: Size, counts: [(Str, Int)]) {
  effect = Effect.new(emitters)
  var expected = List<Particle<Text>>()
  for (look, count) in counts {
    living = frame(effect).filter(particle => particle.look == look)
    expected.extend(living.sorted_by(particle => particle.id)[..count])
  }

  expect frame(effect, budget) == expected
}

test "a share keeps some smoke under sparks that would fill the budget" {
  expect_shown([sparks(), smoke()], 100, [("spark", 100)])
  expect_shown([sparks(), smoke(20)], 100, [("spark", 80), ("smoke", 20)])
}

test "a share changes nothing when all the particles fit, and changes no birth" {
  (plain, shared) = (Effect.new([sparks(), smoke()]), Effect.new([sparks(), smoke(20)]))
  expect frame(plain).size == 1200
  expect frame(shared, each(none, some(1200), some(5000), some(Size.largest()))) == frame(plain)
  expect shared.births(1, 0s, 1s) == plain.births(1, 0s, 1s)
  expect shared.count_births(1, 0s, 1s) == 1200
}

test "what an emitter can't use of its share goes to the others" {
  wisp = Emitter { ..smoke(20), bursts: [Burst { count: 5 }] }
  expect_shown([sparks(), wisp], 100, [("spark", 95), ("smoke", 5)])

  late = Emitter { ..smoke(20), bursts: [Burst { count: 200, at: 2s }] }
  expect_shown([sparks(), late], 100, [("spark", 100)])
}

test "an emitter can get more than its share" {
  few = Emitter { ..sparks(), bursts: [Burst { count: 30 }] }
  expect_shown([few, smoke(20)], 100, [("spark", 30), ("smoke", 70)])
  expect_shown([sparks(50), smoke()], 100, [("spark", 100)])
}

test "several shares are each kept, and listed by priority" {
  confetti = cloud("confetti", 300, priority: -1, budget_share: 30)
  counts = [("spark", 100), ("smoke", 40), ("confetti", 60)]
  expect_shown([sparks(), smoke(20), confetti], 200, counts)
  expect_shown([confetti, smoke(20), sparks()], 200, counts)
}

test "a share of 100 takes the whole budget" {
  expect_shown([sparks(), smoke(100)], 100, [("smoke", 100)])
}

fn rockets(share: Int, tail_share: Int) -> Emitter<Text> {
  tail = Emitter { ..smoke(tail_share), looks: ["tail"], bursts: [], rates: [Rate { count: 100 }] }
  Emitter { ..cloud("rocket", 10, priority: 2, budget_share: share), trails: [tail] }
}

test "a trail's share is for all of its particles together" {
  emitters = [sparks(), rockets(share: 0, tail_share: 10)]
  expect frame(Effect.new(emitters)).count(particle => particle.look == "tail") == 510
  expect_shown(emitters, 100, [("rocket", 10), ("spark", 80), ("tail", 10)])
}

test "so is a death child's" {
  shells = Emitter { ..cloud("shell", 10, priority: 2), life: exactly(1ms), on_death: [smoke(20)] }
  expect_shown([sparks(), shells], 100, [("spark", 80), ("smoke", 20)])
}

test "a share doesn't cover an emitter's children" {
  expect_shown([sparks(), rockets(share: 20, tail_share: 0)], 100, [("rocket", 10), ("spark", 90)])
}

test "a share is kept among equals, and they're still listed by id" {
  effect = Effect.new([sparks(), cloud("smoke", 60, priority: 1, budget_share: 50)])
  shown = frame(effect, 100)
  expect shown.size == 100 and shown.count(particle => particle.look == "smoke") == 50
  expect shown.map(particle => particle.id).is_sorted()
}

// Rounding both shares down would show two sparks with a budget of 4, and one with a budget of 5.
test "a larger budget loses nothing when two shares come due at once" {
  confetti = cloud("confetti", 300, priority: Int.min_value(), budget_share: 40)
  effect = Effect.new([sparks(), smoke(40), confetti])
  for budget in 0..=200 {
    larger = Set.of(frame(effect, budget + 1).map(particle => particle.id))
    expect larger.size == budget + 1
    expect frame(effect, budget).all(particle => larger.has(particle.id))
  }
}

test "a share of a small budget is rounded in the same way, whatever the seed and the time" {
  (seed, time) = each((1, 500ms), (2, 0s), (-7, 1s - 1us))
  effect = Effect.new([
    cloud("spark", 100, priority: 1),
    cloud("smoke", 100, priority: 0, budget_share: 20),
  ])
  for budget, puffs in [0, 0, 0, 0, 1, 1, 1, 1, 1, 2, 2] {
    expect effect.particles_at(seed, time, budget).map(particle => copy particle.look)
      == List<Text>.filled(budget - puffs, "spark") + List<Text>.filled(puffs, "smoke")
  }
}
