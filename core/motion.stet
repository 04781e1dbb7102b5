// The exact motion of a body under gravity and linear drag: dv/dt = gravity - drag * v.
import vectors { Vec2 }

pub data Body { position: Vec2<F64>, velocity: Vec2<F64> }

pub fn Body.after(self, seconds: F64, gravity: Vec2<F64>, drag: F64) -> Body {
  (remaining, coasted, fallen) = drag_factors(drag * seconds)
  Body {
    position: @position
      + @velocity.scale(seconds * coasted)
      + gravity.scale(seconds * seconds * fallen),
    velocity: @velocity.scale(remaining) + gravity.scale(seconds * coasted),
  }
}

// Returns e^-x, (1 - e^-x) / x and (e^-x - 1 + x) / x². With no drag, they're 1, 1 and 1/2.
fn drag_factors(x: F64) -> (F64, F64, F64) {
  // Near 0, those subtractions would cancel every digit, so this uses the last one's Taylor series.
  if x < 0.01 {
    fallen = (1.0 - x / 3.0 * (1.0 - x / 4.0 * (1.0 - x / 5.0 * (1.0 - x / 6.0)))) / 2.0
    coasted = 1.0 - x * fallen
    return (1.0 - x * coasted, coasted, fallen)
  }

  remaining = (-x).exp()
  coasted = (1.0 - remaining) / x
  (remaining, coasted, (1.0 - coasted) / x)
}
