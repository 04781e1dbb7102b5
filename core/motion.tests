import vectors { vec2 }

const thrown = Body { position: vec2(3.0, 4.0), velocity: vec2(50.0, -80.0) }
const gravity = vec2(-2.0, 30.0)

fn Body.is_near(self, other: Body, tolerance: F64) -> Bool {
  (@position - other.position).length() <= tolerance
    and (@velocity - other.velocity).length() <= tolerance
}

// Steps through time by the midpoint method, which shares no formula with `after`.
fn Body.stepped(self, seconds: F64, drag: F64) -> Body {
  steps = 20_000
  step = seconds / F64(steps)
  var position = @position, velocity = @velocity
  for _ in 0..steps {
    midway = velocity + (gravity - velocity.scale(drag)).scale(step / 2.0)
    position += midway.scale(step)
    velocity += (gravity - midway.scale(drag)).scale(step)
  }

  Body { position, velocity }
}

test "with no drag, the path is a parabola" {
  landed = Body { position: vec2(99.0, -96.0), velocity: vec2(46.0, -20.0) }
  expect thrown.after(2.0, gravity, 0.0) == landed
}

test "it agrees with stepping through time" {
  seconds = each(0.0, 0.001, 1.0, 3.0)
  drag = each(0.0, 1e-300, 1e-12, 1e-6, 0.0099, 0.0101, 0.5, 8.0)
  expect thrown.after(seconds, gravity, drag).is_near(thrown.stepped(seconds, drag), 1e-6)
}

test "nothing jumps where the formula changes" {
  below = thrown.after(1.0, gravity, F64.nextafter(0.01, 0.0))
  expect below.is_near(thrown.after(1.0, gravity, 0.01), 1e-10)
}

test "a long fall settles at its terminal velocity" {
  expect (thrown.after(1e9, gravity, 2.0).velocity - vec2(-1.0, 15.0)).length() < 1e-12
}
