import vectors { vec2 }

expect parse_request(["2.5"]) == Request { time: 2500ms, budget: none }
expect parse_request(["2", "40"]) == Request { time: 2s, budget: 40 }
expect parse_request([]) is none and parse_request(["soon"]) is none
expect parse_request(["2", "-1"]) is none and parse_request(["2", "1", "1"]) is none

test "the picture has a background, and a shape for each particle in the budget" {
  svg = picture(Request { time: 2500ms, budget: 300 }).text()
  expect svg.count("<line") + svg.count("<circle") + svg.count("<rect") == 1 + 300
}

test "the first rocket has a tail, and the sparkler has moved along its path" {
  effect = Effect.new(show.emitters())
  particles = effect.particles_at(seed, 500ms)
  rocket = particles[0]
  tail = particles.filter(particle => particle.parent == rocket.id)
  expect tail.size > 50 and tail.all(particle => particle.position.y >= rocket.position.y)

  // A quarter of the way round, it's at the right end of the figure.
  newest = particles.filter(particle => particle.age == 0s and particle.parent is none)
  expect newest.any(particle => (particle.position - vec2(490.0, 330.0)).length() < 1e-9)
}

test "the smoke keeps a fifth of a preview's budget, in every frame" {
  effect = Effect.new(show.emitters())
  for frame in 0..250 {
    particles = effect.particles_at(seed, 1s + frame * 40ms, budget: 300)
    expect particles.count(particle => particle.look.form is :puff) >= 60
  }
}
