// What a user writes to describe an effect.
part of bursts

// Says when particles are born, and what becomes of them. A Look is any data of your own.
pub data Emitter<Look: Owned> {
  // Each particle gets one of these, at random.
  looks: List<Look>,
  life: Range<Duration>,
  rates: List<Rate> = [],
  bursts: List<Burst> = [],
}

// A steady stream of `count` particles in each `per`. The first is born at `from`, and none at or
// after `until`.
pub data Rate { count: Int, per: Duration = 1s, from: Duration = 0s, until: Duration? = none }

// `count` particles that are all born `at` one time. With `repeat_every`, the burst happens again
// and again, but not at or after `until`.
pub data Burst {
  count: Int,
  at: Duration = 0s,
  repeat_every: Duration? = none,
  until: Duration? = none,
}

// Each particle gets its own value from `low` to `high`, and all of those are equally likely.
pub data Range<T: Plain> { low: T, high: T }

pub fn between<T: Plain>(low: T, high: T) -> Range<T> { Range { low, high } }

pub fn exactly<T: Plain>(value: T) -> Range<T> { Range { low: value, high: value } }
