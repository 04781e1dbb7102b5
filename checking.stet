// Finds the mistakes in a description, so that no later call has to fail because of one.
part of bursts

// No number in a description may be further from 0. Even over the longest Duration, such numbers
// can't make a position overflow.
const largest_number = 1e100

// `field` says where the mistake is, as in "emitters[0].rates[1].per".
pub data Invalid { field: Text, reason: Reason }

pub table Reason | explanation: Str {
  empty          | "is empty"
  negative       | "is negative"
  not_positive   | "isn't above zero"
  out_of_order   | "ends before it starts"
  out_of_range   | "isn't a number from -1e100 to 1e100"
  outside_life   | "has a progress that isn't from 0 to 1"
  not_a_share    | "isn't from 0 to 1"
  unsorted       | "has its keys out of order"
  too_early      | "is before the previous key's"
  not_a_percent  | "isn't from 0 to 100"
  over_budget    | "takes the shares over 100"
}

pub Invalid is Shown {
  fn text(self) -> Text { "{@field} {@reason.explanation}" }
}

fn check_emitter<Look: Owned>(emitter: Emitter<Look>, field: Str) fails Invalid {
  claim if succeeds { 0s <= emitter.life.low <= emitter.life.high }

  if emitter.looks.is_empty() { refuse("{field}.looks", :empty) }
  if emitter.life.low < 0s { refuse("{field}.life", :negative) }
  if emitter.life.high < emitter.life.low { refuse("{field}.life", :out_of_order) }

  for index, rate in emitter.rates { check_rate(rate, "{field}.rates[{index}]") }
  for index, burst in emitter.bursts { check_burst(burst, "{field}.bursts[{index}]") }

  check_vector(emitter.position, "{field}.position")
  check_path(emitter.path, "{field}.path")
  check_shape(emitter.shape, "{field}.shape")
  check_range(emitter.direction, "{field}.direction")
  check_range(emitter.speed, "{field}.speed")
  check_vector(emitter.gravity, "{field}.gravity")
  check_range(emitter.drag, "{field}.drag")
  if emitter.drag.low < 0.0 { refuse("{field}.drag", :negative) }
  if not (0.0 <= emitter.inherit_velocity <= 1.0) {
    refuse("{field}.inherit_velocity", :not_a_share)
  }

  check_range(emitter.rotation, "{field}.rotation")
  check_range(emitter.spin, "{field}.spin")
  check_curve(emitter.size, "{field}.size")
  check_range(emitter.scale, "{field}.scale")
  check_curve(emitter.opacity, "{field}.opacity")
}

// `earlier` has all the emitters that were accepted before this one, at any depth.
fn check_share<Look: Owned>(share: Int, earlier: [Layer<Look>], field: Str) fails Invalid {
  if share == 0 { return }
  if not (0 <= share <= 100) { refuse("{field}.budget_share", :not_a_percent) }
  if earlier.sum(layer => layer.emitter.budget_share) + share > 100 {
    refuse("{field}.budget_share", :over_budget)
  }
}

fn check_rate(rate: Rate, field: Str) fails Invalid {
  if rate.count < 0 { refuse("{field}.count", :negative) }
  if rate.per <= 0s { refuse("{field}.per", :not_positive) }
  if rate.from < 0s { refuse("{field}.from", :negative) }
  if rate.until is some(until) and until < rate.from { refuse(field, :out_of_order) }
}

fn check_burst(burst: Burst, field: Str) fails Invalid {
  if burst.count < 0 { refuse("{field}.count", :negative) }
  if burst.at < 0s { refuse("{field}.at", :negative) }
  if burst.until is some(until) and until < burst.at { refuse(field, :out_of_order) }
  if burst.repeat_every is some(period) and period <= 0s {
    refuse("{field}.repeat_every", :not_positive)
  }
}

fn check_path(keys: [PathKey], field: Str) fails Invalid {
  var previous = 0s
  for index, key in keys {
    if key.time < 0s { refuse("{field}[{index}].time", :negative) }
    if key.time < previous { refuse("{field}[{index}].time", :too_early) }
    check_vector(key.offset, "{field}[{index}].offset")
    previous = key.time
  }
}

fn check_shape(shape: Shape, field: Str) fails Invalid {
  match shape {
    :point => {}
    :line(extent) | :rectangle(extent) => check_vector(extent, field)
    :ring(radius) | :disc(radius) => check_number(radius, field)
  }
}

fn check_curve(curve: Curve, field: Str) fails Invalid {
  if curve.keys.is_empty() { refuse(field, :empty) }

  var previous = 0.0
  for (progress, value) in curve.keys {
    if not (0.0 <= progress <= 1.0) { refuse(field, :outside_life) }
    if progress < previous { refuse(field, :unsorted) }
    check_number(value, field)
    previous = progress
  }
}

fn check_range(range: Range<F64>, field: Str) fails Invalid {
  check_number(range.low, field)
  check_number(range.high, field)
  if range.high < range.low { refuse(field, :out_of_order) }
}

fn check_vector(vector: Vec2<F64>, field: Str) fails Invalid {
  check_number(vector.x, field)
  check_number(vector.y, field)
}

fn check_number(number: F64, field: Str) fails Invalid {
  if number.is_nan() or number.abs() > largest_number { refuse(field, :out_of_range) }
}

fn refuse(field: Str, reason: Reason) fails Invalid { fail Invalid { field, reason } }
