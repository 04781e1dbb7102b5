// Where an emitter is on its path.
part of bursts

// At `time`, the emitter is at its position plus `offset`. Keys with equal times make a jump, and
// the last of them holds at that instant.
pub data PathKey { time: Duration, offset: Vec2<F64> }

// Returns the offset and the velocity at a time. The path must have been checked, and have a key.
fn along_path(path: [PathKey], time: Duration) -> Body {
  next = path.partition_point(key => key.time <= time)
  if next == 0 { return resting_at(path[0].offset) }

  from = path[next - 1]
  to = path.get(next) else return resting_at(from.offset)
  seconds = (to.time - from.time).float_seconds()
  Body {
    position: from.offset.mix(to.offset, (time - from.time).float_seconds() / seconds),
    velocity: (to.offset - from.offset).map(distance => distance / seconds),
  }
}

fn resting_at(position: Vec2<F64>) -> Body { Body { position, velocity: Vec2.zero() } }
