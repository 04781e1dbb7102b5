// Where a particle starts, and where it goes. All of its choices are looked up by its id.
part of bursts

// All that decides where one particle goes.
type Flight { start: Body, gravity: Vec2<F64>, drag: F64 }

// Returns the particle's position and velocity at an age in microseconds.
fn Flight.at(self, age: Int) -> Body { @start.after((age * 1us).float_seconds(), @gravity, @drag) }

// What an emitter is attached to. A death child keeps its parent's last position and velocity, and
// a trail rides along with its parent.
type Mount = fixed(Body) | riding(Flight)

fn Mount.at(self, elapsed: Int) -> Body {
  match self {
    :fixed(body) => body
    :riding(flight) => flight.at(elapsed)
  }
}

fn Emitter.flight(self, birth: Birth) -> Flight {
  start = @launch(birth.id, @nozzle(birth))
  Flight { start, gravity: @gravity, drag: pick(@drag, birth.id, :drag) }
}

fn Emitter.rotation_at(self, id: u64, age: Int) -> F64 {
  pick(@rotation, id, :rotation) + pick(@spin, id, :spin) * (age * 1us).float_seconds()
}

// Returns the emitter's own position and velocity at a birth.
fn Emitter.nozzle(self, birth: Birth) -> Body {
  carrier = birth.carrier
  position = carrier.position + @position
  if @path.is_empty() { return Body { position, velocity: carrier.velocity } }

  moved = along_path(@path, birth.elapsed * 1us)
  Body { position: position + moved.position, velocity: carrier.velocity + moved.velocity }
}

fn Emitter.launch(self, id: u64, nozzle: Body) -> Body {
  offset = @shape.pick_point(id)
  direction = unit_vector(pick(@direction, id, :direction))
  heading = match @aim {
    :fixed => direction
    :outward => direction.rotate(offset.normalize() else vec2(1.0, 0.0))
    :forward => direction.rotate(bearing_of(nozzle.velocity))
  }

  Body {
    position: nozzle.position + offset,
    velocity: nozzle.velocity.scale(@inherit_velocity) + heading.scale(pick(@speed, id, :speed)),
  }
}

// Picks a point on the shape, with every part of it equally likely.
fn Shape.pick_point(self, id: u64) -> Vec2<F64> {
  u = dice.fraction(dice.roll(id, :shape_u))
  v = dice.fraction(dice.roll(id, :shape_v))
  match self {
    :point => Vec2.zero()
    :line(end) => end.scale(u)
    :rectangle(size) => size.times(vec2(u - 0.5, v - 0.5))
    :ring(radius) => unit_vector(360.0 * u).scale(radius)
    // Without the square root, particles would crowd the middle.
    :disc(radius) => unit_vector(360.0 * u).scale(radius * v.sqrt())
  }
}

// Drag can leave a velocity so small that its square rounds to 0, so this scales it up first.
fn bearing_of(velocity: Vec2<F64>) -> Vec2<F64> {
  largest = velocity.max_abs_component()
  if largest == 0.0 { return vec2(1.0, 0.0) }

  scaled = velocity.map(component => component / largest)
  scaled.scale(1.0 / scaled.length())
}

fn unit_vector(degrees: F64) -> Vec2<F64> {
  radians = degrees.to_radians()
  vec2(radians.cos_full_range(), radians.sin_full_range())
}

fn pick(range: Range<F64>, id: u64, choice: dice.Choice) -> F64 {
  range.low + (range.high - range.low) * dice.fraction(dice.roll(id, choice))
}
