// Finds the mistakes in a description, so that no later call has to fail because of one.
part of bursts

// No number in a description may be further from 0. Even over the longest Duration, such numbers
// can't make a position overflow.
const largest_number = 1e100

// `field` says where the mistake is, as in "emitters[0].rates[1].per".
pub data Invalid { field: Text, reason: Reason }

pub table Reason | explanation: Str {
  empty          | "is empty"
  negative       | "is negative"
  not_positive   | "isn't above zero"
  out_of_order   | "ends before it starts"
  out_of_range   | "isn't a number from -1e100 to 1e100"
  outside_life   | "has a progress that isn't from 0 to 1"
  not_a_share    | "isn't from 0 to 1"
  unsorted       | "has its keys out of order"
  too_early      | "is before the previous key's"
  not_a_percent  | "isn't from 0 to 100"
  over_budget    | "takes the shares over 100"
}

pub Invalid is Shown {
  fn text(self) -> Text { "{@field} {@reason.explanation}" }
}

fn check_emitter<Look: Owned>(emitter: Emitter<Look>, path: Str) fails Invalid {
  claim if succeeds { 0s <= emitter.life.low <= emitter.life.high }

  if emitter.looks.is_empty() { refuse("{path}.looks", :empty) }
  if emitter.life.low < 0s { refuse("{path}.life", :negative) }
  if emitter.life.high < emitter.life.low { refuse("{path}.life", :out_of_order) }

  for index, rate in emitter.rates { check_rate(rate, "{path}.rates[{index}]") }
  for index, burst in emitter.bursts { check_burst(burst, "{path}.bursts[{index}]") }

  check_vector(emitter.position, "{path}.position")
  check_path(emitter.path, "{path}.path")
  check_shape(emitter.shape, "{path}.shape")
  check_range(emitter.direction, "{path}.direction")
  check_range(emitter.speed, "{path}.speed")
  check_vector(emitter.gravity, "{path}.gravity")
  check_range(emitter.drag, "{path}.drag")
  if emitter.drag.low < 0.0 { refuse("{path}.drag", :negative) }
  if not (0.0 <= emitter.inherit_velocity <= 1.0) {
    refuse("{path}.inherit_velocity", :not_a_share)
  }

  check_range(emitter.rotation, "{path}.rotation")
  check_range(emitter.spin, "{path}.spin")
  check_curve(emitter.size, "{path}.size")
  check_range(emitter.scale, "{path}.scale")
  check_curve(emitter.opacity, "{path}.opacity")
}

// `earlier` has all the emitters that were accepted before this one, at any depth.
fn check_share<Look: Owned>(share: Int, earlier: [Layer<Look>], path: Str) fails Invalid {
  if share == 0 { return }
  if not (0 <= share <= 100) { refuse("{path}.budget_share", :not_a_percent) }
  if earlier.sum(layer => layer.emitter.budget_share) + share > 100 {
    refuse("{path}.budget_share", :over_budget)
  }
}

fn check_rate(rate: Rate, path: Str) fails Invalid {
  if rate.count < 0 { refuse("{path}.count", :negative) }
  if rate.per <= 0s { refuse("{path}.per", :not_positive) }
  if rate.from < 0s { refuse("{path}.from", :negative) }
  if rate.until is some(until) and until < rate.from { refuse(path, :out_of_order) }
}

fn check_burst(burst: Burst, path: Str) fails Invalid {
  if burst.count < 0 { refuse("{path}.count", :negative) }
  if burst.at < 0s { refuse("{path}.at", :negative) }
  if burst.until is some(until) and until < burst.at { refuse(path, :out_of_order) }
  if burst.repeat_every is some(period) and period <= 0s {
    refuse("{path}.repeat_every", :not_positive)
  }
}

fn check_path(keys: [PathKey], path: Str) fails Invalid {
  var previous = 0s
  for index, key in keys {
    if key.time < 0s { refuse("{path}[{index}].time", :negative) }
    if key.time < previous { refuse("{path}[{index}].time", :too_early) }
    check_vector(key.offset, "{path}[{index}].offset")
    previous = key.time
  }
}

fn check_shape(shape: Shape, path: Str) fails Invalid {
  match shape {
    :point => {}
    :line(extent) | :rectangle(extent) => check_vector(extent, path)
    :ring(radius) | :disc(radius) => check_number(radius, path)
  }
}

fn check_curve(curve: Curve, path: Str) fails Invalid {
  if curve.keys.is_empty() { refuse(path, :empty) }

  var previous = 0.0
  for (progress, value) in curve.keys {
    if not (0.0 <= progress <= 1.0) { refuse(path, :outside_life) }
    if progress < previous { refuse(path, :unsorted) }
    check_number(value, path)
    previous = progress
  }
}

fn check_range(range: Range<F64>, path: Str) fails Invalid {
  check_number(range.low, path)
  check_number(range.high, path)
  if range.high < range.low { refuse(path, :out_of_order) }
}

fn check_vector(vector: Vec2<F64>, path: Str) fails Invalid {
  check_number(vector.x, path)
  check_number(vector.y, path)
}

fn check_number(number: F64, path: Str) fails Invalid {
  if number.is_nan() or number.abs() > largest_number { refuse(path, :out_of_range) }
}

fn refuse(field: Str, reason: Reason) fails Invalid { fail Invalid { field, reason } }
