// What several of the test files need.
import bursts { Emitter, Rate, exactly }
import vectors { Vec2 }

pub const year = 365 * 24h
pub const longest_duration = 1us * (1 << 60)

pub type Few = Int where 1 <= it <= 3

pub fn is_near(a: Vec2<F64>, b: Vec2<F64>) -> Bool { (a - b).length() < 1e-9 }

// A trail that has 50 particles alive, once it has run for half a second.
pub fn dense_tail(until: Duration? = none) -> Emitter<Text> {
  Emitter { looks: ["tail"], life: exactly(500ms), rates: [Rate { count: 100, until }] }
}
