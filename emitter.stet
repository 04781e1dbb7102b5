// What a user writes to describe an effect.
part of bursts

// Says when particles are born, and what becomes of them. A Look is any data of your own.
//
// Distances are in any unit that you like. Angles are in degrees, from the x axis toward the y
// axis.
pub data Emitter<Look: Owned> {
  // Each particle gets one of these, at random.
  looks: List<Look>,
  life: Range<Duration>,
  rates: List<Rate> = [],
  bursts: List<Burst> = [],

  position: Vec2<F64> = vec2(0.0, 0.0),
  // This moves the emitter in a straight line from each key to the next, and it rests before the
  // first and after the last. The times count as the rates' do. Particles don't follow it.
  path: List<PathKey> = [],
  shape: Shape = :point,
  aim: Aim = :fixed,
  direction: Range<F64> = between(0.0, 360.0),
  // This is the distance per second, at birth.
  speed: Range<F64> = exactly(0.0),
  // This is added to the velocity each second.
  gravity: Vec2<F64> = vec2(0.0, 0.0),
  // With no gravity, the speed falls to 1/e of what it was in every 1/drag seconds.
  drag: Range<F64> = exactly(0.0),

  rotation: Range<F64> = exactly(0.0),
  // This is in degrees per second. Drag doesn't slow it.
  spin: Range<F64> = exactly(0.0),
  size: Curve = Curve.level(1.0),
  // A particle's size is multiplied by this for its whole life.
  scale: Range<F64> = exactly(1.0),
  opacity: Curve = Curve.level(1.0),

  // When a budget is short, particles of a higher priority are all kept before any of a lower one,
  // apart from those that a `budget_share` keeps.
  priority: Int = 0,
  // This percentage of a budget, from 0 to 100, is set aside for this emitter's particles, whatever
  // its priority. It doesn't cover its children. An effect's shares can't add up to more than 100.
  budget_share: Int = 0,

  // These fire each time that one of this emitter's particles dies. Their times count from that
  // death, and their positions from where it happened.
  on_death: List<Emitter<Look>> = [],
  // These ride on each of this emitter's particles, and make nothing at or after its death. Their
  // times count from its birth, and their positions from wherever it is.
  trails: List<Emitter<Look>> = [],
  // Particles start with this share, from 0 to 1, of the emitter's velocity. That's its path's plus
  // its parent's, which is the current one for a trail and the last one for a death child.
  inherit_velocity: F64 = 0.0,
}

// Where particles are born. A line starts where the emitter is, and ends at the given offset from
// there. The others are centered there, and have a width and height, or a radius.
pub type Shape = point | line(Vec2<F64>) | rectangle(Vec2<F64>) | ring(F64) | disc(F64)

// What a `direction` of 0 means: along the x axis, straight away from where the emitter is, or
// along the emitter's velocity. Where there's no such direction, it's along the x axis.
pub type Aim = fixed | outward | forward

// A steady stream of `count` particles in each `per`. The first is born at `from`, and none at or
// after `until`.
pub data Rate { count: Int, per: Duration = 1s, from: Duration = 0s, until: Duration? = none }

// `count` particles that are all born `at` one time. With `repeat_every`, the burst happens again
// and again, but not at or after `until`.
pub data Burst {
  count: Int,
  at: Duration = 0s,
  repeat_every: Duration? = none,
  until: Duration? = none,
}

// Each particle gets its own value from `low` to `high`, and all of those are equally likely.
pub data Range<T: Plain> { low: T, high: T }

pub fn between<T: Plain>(low: T, high: T) -> Range<T> { Range { low, high } }

pub fn exactly<T: Plain>(value: T) -> Range<T> { Range { low: value, high: value } }
