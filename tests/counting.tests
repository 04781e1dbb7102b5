// Counting mustn't take a step for each parent in the span. These effects have billions of those,
// so a count that did would run out of time.
import bursts { Burst, Effect, Emitter, Rate, TooManyToCount, between, exactly }

fn splash() -> Emitter<Text> {
  Emitter { looks: ["splash"], life: exactly(300ms), bursts: [Burst { count: 5 }] }
}

fn rain(take on_death: List<Emitter<Text>>, until: Duration? = none) -> Emitter<Text> {
  Emitter { looks: ["drop"], life: between(1s, 2s), rates: [Rate { count: 5000, until }], on_death }
}

test "a thousand hours of rain are counted with their splashes" {
  effect = Effect.new([rain([splash()], until: 1000h)])
  expect effect.count_births(1, 0s, 1001h) == 1000 * 3600 * 5000 * (1 + 5)
}

const year = 365 * 24h

type Few = Int where 1 <= it <= 3
type Short = Int where 0 <= it <= 3

table Wait | length: Duration {
  instant  | 1us
  brief    | 2ms
  long     | 100h
  ages     | year
}

// A child that waits, and then has `count` births in each of a few periods.
type Plan {
  wait: Wait,
  count: Few,
  period: Wait,
  periods: Few,
  is_rate: Bool,
  life: Short,
  extra_life: Short,
}

fn Plan.total(self) -> Int { @count * @periods }

fn Plan.emitter(self, take on_death: List<Emitter<Text>>) -> Emitter<Text> {
  (count, start, period) = (@count, @wait.length, @period.length)
  until = start + @periods * period
  Emitter {
    looks: ["splash"],
    life: between(@life * 1ms, (@life + @extra_life) * 1ms),
    rates: if @is_rate { [Rate { count, per: period, from: start, until }] } else { [] },
    bursts: if @is_rate { [] } else { [Burst { count, at: start, repeat_every: period, until }] },
    on_death,
  }
}

test "any family is counted over centuries, wherever they're cut" (
  seed: Int,
  plans: (Plan, Plan, Plan),
  is_rate: Bool,
  cut: (Wait, Few),
) {
  (child, grandchild, sibling) = plans
  drops = rain([child.emitter([grandchild.emitter([])]), sibling.emitter([])])
  until = 300 * year
  effect = Effect.new([
    Emitter {
      ..drops,
      life: between(1ms, 3ms),
      rates: if is_rate { [Rate { count: 1000, until }] } else { [] },
      bursts: if is_rate { [] } else { [Burst { count: 4, repeat_every: 4ms, until }] },
    },
  ])

  family = 1 + child.total() * (1 + grandchild.total()) + sibling.total()
  total = until.ms() * family
  (middle, end) = (cut.0.length * cut.1.pow(4), until + 10 * year)
  expect effect.count_births(seed, 0s, end) == total
  expect effect.count_births(seed, 0s, middle) + effect.count_births(seed, middle, end) == total
}

test "a family's count is refused just when it doesn't fit" {
  crowd = Emitter { ..splash(), bursts: [Burst { count: 1 << 21 }] }
  short = Emitter { ..splash(), bursts: [Burst { count: (1 << 21) - 1 }] }
  fits = Effect.new([Emitter { ..short, on_death: [Emitter { ..crowd, on_death: [crowd] }] }])
  expect fits.count_births(1, 600ms, 1s) == ((1 << 21) - 1) * (1 << 42)

  over = Effect.new([Emitter { ..crowd, on_death: [Emitter { ..crowd, on_death: [crowd] }] }])
  expect over.count_births(1, 600ms, 1s) fails TooManyToCount {}
}
