import bursts { Burst, Curve, Effect, Emitter, Invalid, PathKey, Rate, between, exactly }
import vectors { vec2 }

fn plain() -> Emitter<Int> { Emitter { looks: [0], life: exactly(1s) } }

fn complaint(emitter: Emitter<Int>) -> Text {
  _ = Effect.new([plain(), emitter]) catch e { return "{e}".trim_prefix("emitters[1].") }
  "accepted"
}

fn about_rate(rate: Rate) -> Text { complaint(Emitter { ..plain(), rates: [rate] }) }

fn about_burst(burst: Burst) -> Text { complaint(Emitter { ..plain(), bursts: [burst] }) }

expect complaint(Emitter { ..plain(), looks: [] }) == "looks is empty"
expect complaint(Emitter { ..plain(), life: between(-1us, 1s) }) == "life is negative"
expect complaint(Emitter { ..plain(), life: between(2s, 1s) }) == "life ends before it starts"
expect complaint(Emitter { ..plain(), life: exactly(0s) }) == "accepted"

expect about_rate(Rate { count: -1 }) == "rates[0].count is negative"
expect about_rate(Rate { count: 1, per: 0s }) == "rates[0].per isn't above zero"
expect about_rate(Rate { count: 1, from: -1us }) == "rates[0].from is negative"
expect about_rate(Rate { count: 1, from: 2s, until: 1s }) == "rates[0] ends before it starts"
expect about_rate(Rate { count: 0, from: 1s, until: 1s }) == "accepted"

expect about_burst(Burst { count: -1 }) == "bursts[0].count is negative"
expect about_burst(Burst { count: 1, at: -1us }) == "bursts[0].at is negative"
expect about_burst(Burst { count: 1, at: 2s, until: 1s }) == "bursts[0] ends before it starts"

expect about_burst(Burst { count: 1, repeat_every: 0s })
  == "bursts[0].repeat_every isn't above zero"

expect about_burst(Burst { count: 0 }) == "accepted"

expect complaint(Emitter { ..plain(), drag: between(-1.0, 1.0) }) == "drag is negative"
expect complaint(Emitter { ..plain(), speed: between(2.0, 1.0) }) == "speed ends before it starts"

test "a number that could spoil a position is refused" {
  bad = each(F64.nan(), F64.infinity(), -1.1e100, F64.nextafter(1e100, F64.infinity()))
  (field, emitter) = each(
    ("position", Emitter { ..plain(), position: vec2(bad, 0.0) }),
    ("path[0].offset", Emitter { ..plain(), path: [PathKey { time: 0s, offset: vec2(0.0, bad) }] }),
    ("gravity", Emitter { ..plain(), gravity: vec2(0.0, bad) }),
    ("shape", Emitter { ..plain(), shape: :disc(bad) }),
    ("shape", Emitter { ..plain(), shape: :line(vec2(bad, 0.0)) }),
    ("direction", Emitter { ..plain(), direction: between(0.0, bad) }),
    ("speed", Emitter { ..plain(), speed: between(bad, 0.0) }),
    ("drag", Emitter { ..plain(), drag: exactly(bad) }),
    ("rotation", Emitter { ..plain(), rotation: exactly(bad) }),
    ("spin", Emitter { ..plain(), spin: exactly(bad) }),
    ("scale", Emitter { ..plain(), scale: exactly(bad) }),
    ("size", Emitter { ..plain(), size: Curve.level(bad) }),
    ("opacity", Emitter { ..plain(), opacity: Curve.ramp(1.0, bad) }),
  )

  expect complaint(emitter) == "{field} isn't a number from -1e100 to 1e100"
}

fn about_keys(keys: List<(F64, F64)>) -> Text {
  complaint(Emitter { ..plain(), size: Curve { keys } })
}

expect about_keys([]) == "size is empty"
expect about_keys([(0.6, 1.0), (0.5, 1.0)]) == "size has its keys out of order"
expect about_keys([(1.5, 1.0)]) == "size has a progress that isn't from 0 to 1"
expect about_keys([(-0.5, 1.0)]) == "size has a progress that isn't from 0 to 1"
expect about_keys([(F64.nan(), 1.0)]) == "size has a progress that isn't from 0 to 1"

fn about_path(times: [Duration], x: F64 = 0.0) -> Text {
  complaint(Emitter { ..plain(), path: times.map(time => PathKey { time, offset: vec2(x, 0.0) }) })
}

expect about_path([2s, 1s]) == "path[1].time is before the previous key's"
expect about_path([0s, 2s, 2s - 1us]) == "path[2].time is before the previous key's"
expect about_path([-1s]) == "path[0].time is negative"
expect about_path([0s, -1us]) == "path[1].time is negative"
expect about_path([0s], x: 2e100) == "path[0].offset isn't a number from -1e100 to 1e100"
expect about_path([0s, 0s, 1s, 1s], x: -1e100) == "accepted"

test "a share of the parent's velocity has to be from 0 to 1" {
  expect complaint(Emitter { ..plain(), inherit_velocity: each(1.5, -0.5, F64.nan()) })
    == "inherit_velocity isn't from 0 to 1"
}

test "a mistake in a grandchild is named by its field" {
  child = Emitter { ..plain(), on_death: [plain(), Emitter { ..plain(), looks: [] }] }
  expect complaint(Emitter { ..plain(), on_death: [child] })
    == "on_death[0].on_death[1].looks is empty"
}

test "a mistake in a trail is named by its field" {
  child = Emitter { ..plain(), trails: [plain(), Emitter { ..plain(), drag: exactly(-1.0) }] }
  expect complaint(Emitter { ..plain(), on_death: [child] })
    == "on_death[0].trails[1].drag is negative"

  // This trail would never make anything.
  lost = Emitter { ..plain(), path: [PathKey { time: -1s, offset: vec2(0.0, 0.0) }] }
  expect complaint(Emitter { ..plain(), life: exactly(0s), trails: [lost] })
    == "trails[0].path[0].time is negative"
}

fn sharing(budget_share: Int) -> Emitter<Int> { Emitter { ..plain(), budget_share } }

test "a share of the budget has to be from 0 to 100" {
  bad = sharing(each(-1, 101, Int.min_value(), Int.max_value()))
  expect complaint(bad) == "budget_share isn't from 0 to 100"
  expect complaint(Emitter { ..sharing(1), trails: [bad] })
    == "trails[0].budget_share isn't from 0 to 100"

  expect complaint(sharing(each(0, 100))) == "accepted"
}

test "shares can add up to 100, and the one that takes them over is named" {
  expect complaint(Emitter { ..sharing(60), on_death: [sharing(40)] }) == "accepted"
  expect complaint(Emitter { ..sharing(60), on_death: [sharing(each(41, 50))] })
    == "on_death[0].budget_share takes the shares over 100"
}

test "shares are added up across all depths and branches" {
  child = Emitter { ..plain(), trails: [sharing(30)] }
  family = Emitter { ..sharing(30), on_death: [child], trails: [sharing(30)] }
  _ = Effect.new([family, sharing(10), plain()])
  expect Effect.new([family, plain(), sharing(11), sharing(5)]) fails Invalid {
    field: "emitters[2].budget_share",
    reason: :over_budget,
  }

  expect Effect.new([sharing(11), family]) fails Invalid {
    field: "emitters[1].trails[0].budget_share",
    reason: :over_budget,
  }
}
