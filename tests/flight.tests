import bursts { Burst, Effect, Emitter, between, exactly }
import vectors { Vec2, vec2 }
import ./helpers { is_near }

fn cloud() -> Emitter<Int> {
  Emitter { looks: [0], life: exactly(1h), bursts: [Burst { count: 2000 }] }
}

fn positions(emitter: Emitter<Int>, time: Duration) -> List<Vec2<F64>> {
  Effect.new([emitter]).particles_at(1, time).map(particle => particle.position)
}

fn is_about_half(points: [Vec2<F64>], is_counted: fn(Vec2<F64>) -> Bool) -> Bool {
  points.size == 2000 and 920 < points.count(is_counted) < 1080
}

test "a particle is thrown from its emitter, and falls from its own birth on" {
  ball = Emitter {
    ..cloud(),
    bursts: [Burst { count: 1, at: 5s }],
    position: vec2(10.0, 20.0),
    direction: exactly(-90.0),
    speed: exactly(30.0),
    gravity: vec2(0.0, 10.0),
  }

  effect = Effect.new([ball])
  top = effect.particles_at(1, 8s)[0]
  expect is_near(top.position, vec2(10.0, -25.0)) and is_near(top.velocity, vec2(0.0, 0.0))
}

test "drag brings a particle to rest at speed / drag" {
  points = positions(Emitter { ..cloud(), speed: exactly(60.0), drag: between(2.0, 4.0) }, 1m)
  expect points.all(point => 15.0 - 1e-9 < point.length() < 30.0 + 1e-9)
  expect is_about_half(points, point => point.length() < 20.0)
  expect is_about_half(points, point => point.y < 0.0)
}

test "directions and speeds fill their ranges" {
  fan = Emitter { ..cloud(), direction: between(0.0, 90.0), speed: between(1.0, 3.0) }
  points = positions(fan, 1s)
  expect points.all(point => point.x >= 0.0 and point.y >= 0.0 and 1.0 <= point.length() <= 3.0)
  expect is_about_half(points, point => (point.x < point.y) == (point.length() < 2.0))
}

test "a range of directions crosses the x axis by starting below 0" {
  jet = Emitter {
    ..cloud(),
    life: exactly(1s),
    bursts: [Burst { count: 100 }],
    speed: exactly(1.0),
  }

  backward = Emitter { ..jet, direction: between(350.0, 10.0) }
  expect ("{positions(backward, 0s).size} particles" catch e { "{e}" })
    == "emitters[0].direction ends before it starts"

  points = positions(Emitter { ..jet, direction: between(-10.0, 10.0) }, 500ms)
  expect points.size == 100
    and points.all(point => point.y.atan2(point.x).to_degrees().abs() <= 10.0)
}

test "a line is covered evenly" {
  points = positions(Emitter { ..cloud(), shape: :line(vec2(8.0, -4.0)) }, 0s)
  expect points.all(point => 0.0 <= point.x <= 8.0 and point.y == -point.x / 2.0)
  expect is_about_half(points, point => point.x < 4.0)
}

test "a rectangle is covered evenly" {
  points = positions(Emitter { ..cloud(), shape: :rectangle(vec2(8.0, 2.0)) }, 0s)
  expect points.all(point => point.x.abs() <= 4.0 and point.y.abs() <= 1.0)
  expect is_about_half(points, point => point.x * point.y < 0.0)
  expect is_about_half(points, point => point.x.abs() < 2.0)
}

test "a disc is covered evenly" {
  points = positions(Emitter { ..cloud(), shape: :disc(2.0) }, 0s)
  expect points.all(point => point.length() <= 2.0)
  expect is_about_half(points, point => point.length_squared() < 2.0)
  expect is_about_half(points, point => point.y < 0.0)
}

test "a ring that's aimed outward grows" {
  ring = Emitter {
    ..cloud(),
    position: vec2(100.0, 0.0),
    shape: :ring(2.0),
    aim: :outward,
    direction: exactly(0.0),
    speed: exactly(3.0),
  }

  points = positions(ring, 1s)
  expect points.all(point => (point - ring.position).length().is_near(5.0, 1e-9))
  expect is_about_half(points, point => point.y < 0.0)
}

test "an outward direction turns from straight out, as the x axis turns toward the y axis" {
  (degrees, along, across) = each((90.0, 0.0, 3.0), (180.0, -3.0, 0.0), (-90.0, 0.0, -3.0))
  swirl = Emitter {
    ..cloud(),
    position: vec2(100.0, 0.0),
    shape: :disc(2.0),
    aim: :outward,
    direction: exactly(degrees),
    speed: exactly(3.0),
  }

  effect = Effect.new([swirl])
  particles = effect.particles_at(1, 0s)
  expect particles.size == 2000
  for particle in particles {
    offset = particle.position - swirl.position
    out = offset.scale(1.0 / offset.length())
    expected = out.scale(along) + vec2(-out.y, out.x).scale(across)
    expect is_near(particle.velocity, expected)
  }
}

test "on the emitter's own position, outward is along the x axis" {
  (degrees, expected) = each((0.0, vec2(3.0, 0.0)), (90.0, vec2(0.0, 3.0)))
  jet = Emitter {
    ..cloud(),
    bursts: [Burst { count: 1 }],
    position: vec2(-5.0, 7.0),
    shape: each(:point, :ring(0.0)),
    aim: :outward,
    direction: exactly(degrees),
    speed: exactly(3.0),
  }

  effect = Effect.new([jet])
  expect is_near(effect.particles_at(1, 0s)[0].velocity, expected)
}
