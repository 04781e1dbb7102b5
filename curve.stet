// Values that change over a particle's life.
part of bursts

// Each key is (progress, value), where progress goes from 0 at birth to 1 at death. Straight lines
// join the keys, and the curve is level beyond them. Two keys at the same progress make a jump.
pub data Curve { keys: List<(F64, F64)> }

pub fn Curve.level(value: F64) -> Curve { Curve { keys: [(0.0, value)] } }

pub fn Curve.ramp(at_birth: F64, at_death: F64) -> Curve {
  Curve { keys: [(0.0, at_birth), (1.0, at_death)] }
}

// The curve must have been checked.
fn Curve.at(self, progress: F64) -> F64 {
  next = @keys.partition_point(key => key.0 <= progress)
  if next == 0 { return @keys[0].1 }

  (start, from) = @keys[next - 1]
  (end, to) = @keys.get(next) else return from
  from + (to - from) * ((progress - start) / (end - start))
}
