// Counting mustn't take a step for each parent in the span. These effects have billions of those,
// so a count that did would run out of time.
import bursts { Burst, Effect, Emitter, Range, Rate, TooManyToCount, between, exactly }
import ./helpers { Few, dense_tail, year }

fn splash() -> Emitter<Text> {
  Emitter { looks: ["splash"], life: exactly(300ms), bursts: [Burst { count: 5 }] }
}

fn rain(take on_death: List<Emitter<Text>>, until: Duration? = none) -> Emitter<Text> {
  Emitter { looks: ["drop"], life: between(1s, 2s), rates: [Rate { count: 5000, until }], on_death }
}

test "a thousand hours of rain are counted with their splashes" {
  effect = Effect.new([rain([splash()], until: 1000h)])
  expect effect.count_births(1, 0s, 1001h) == 1000 * 3600 * 5000 * (1 + 5)
}

type Millis = Int where 0 <= it <= 3

table Wait | length: Duration {
  instant  | 1us
  brief    | 2ms
  long     | 100h
  ages     | year
}

// A child that waits, and then has `count` births in each of a few periods.
type LateChild {
  wait: Wait,
  count: Few,
  period: Wait,
  periods: Few,
  is_rate: Bool,
  life: Millis,
  extra_life: Millis,
}

fn LateChild.total(self) -> Int { @count * @periods }

fn LateChild.emitter(self, take on_death: List<Emitter<Text>>) -> Emitter<Text> {
  (count, start, period) = (@count, @wait.length, @period.length)
  until = start + @periods * period
  Emitter {
    looks: ["splash"],
    life: between(@life * 1ms, (@life + @extra_life) * 1ms),
    rates: if @is_rate { [Rate { count, per: period, from: start, until }] } else { [] },
    bursts: if @is_rate { [] } else { [Burst { count, at: start, repeat_every: period, until }] },
    on_death,
  }
}

test "any family is counted over centuries, wherever they're cut" (
  seed: Int,
  children: (LateChild, LateChild, LateChild),
  is_rate: Bool,
  cut: (Wait, Few),
) {
  (child, grandchild, sibling) = children
  drops = rain([child.emitter([grandchild.emitter([])]), sibling.emitter([])])
  until = 300 * year
  effect = Effect.new([
    Emitter {
      ..drops,
      life: between(1ms, 3ms),
      rates: if is_rate { [Rate { count: 1000, until }] } else { [] },
      bursts: if is_rate { [] } else { [Burst { count: 4, repeat_every: 4ms, until }] },
    },
  ])

  family = 1 + child.total() * (1 + grandchild.total()) + sibling.total()
  total = until.ms() * family
  (middle, end) = (cut.0.length * cut.1.pow(4), until + 10 * year)
  expect effect.count_births(seed, 0s, end) == total
  expect effect.count_births(seed, 0s, middle) + effect.count_births(seed, middle, end) == total
}

test "a family's count is refused just when it doesn't fit" {
  crowd = Emitter { ..splash(), bursts: [Burst { count: 1 << 21 }] }
  short = Emitter { ..splash(), bursts: [Burst { count: (1 << 21) - 1 }] }
  fits = Effect.new([Emitter { ..short, on_death: [Emitter { ..crowd, on_death: [crowd] }] }])
  expect fits.count_births(1, 600ms, 1s) == ((1 << 21) - 1) * (1 << 42)

  over = Effect.new([Emitter { ..crowd, on_death: [Emitter { ..crowd, on_death: [crowd] }] }])
  expect over.count_births(1, 600ms, 1s) fails TooManyToCount {}
}

fn rockets(take trail: Emitter<Text>, until: Duration? = none) -> Emitter<Text> {
  Emitter {
    looks: ["rocket"],
    life: exactly(1s),
    rates: [Rate { count: 10, until }],
    trails: [trail],
  }
}

test "rockets with exact lives are counted with their trails" {
  effect = Effect.new([rockets(dense_tail())])
  expect effect.count_births(1, 1h, 1001h) == 3_636_000_000
  expect effect.count_births(1, 1h, 1h + 1000 * year) == 3_636_000 * 1000 * 365 * 24
}

test "trails of trails, and their death children, are counted over centuries" {
  smoke = Emitter { ..dense_tail(), on_death: [splash()] }
  effect = Effect.new([rockets(Emitter { ..dense_tail(), trails: [smoke] }, until: 300 * year)])
  expect effect.count_births(1, 0s, 301 * year)
    == 300 * year.seconds() * 10 * (1 + 100 * (1 + 50 * (1 + 5)))
}

test "lives that vary cost nothing if they can't change how long a trail is" {
  (life, until, length) = each<(Range<Duration>, Duration?, Int)>(
    (between(500ms, 2s), 500ms, 50),
    (between(990ms + 1us, 1s), none, 100),
  )

  effect = Effect.new([Emitter { ..rockets(dense_tail(until), until: 300 * year), life }])
  expect effect.count_births(1, 0s, 301 * year) == 300 * year.seconds() * 10 * (1 + length)
}

test "a count notices a life that's one microsecond too short for a trail's last birth" (
  seed: Int,
) {
  effect =
    Effect.new([Emitter { ..rockets(dense_tail(), until: 10s), life: between(10ms, 10ms + 1us) }])
  births = effect.births(seed, 0s, 1m)
  expect 200 < births.size < 300 and effect.count_births(seed, 0s, 1m) == births.size
}

test "one long trail is counted at once, whatever life its parent draws" {
  smoke = Emitter { ..dense_tail(), on_death: [splash()] }
  effect = Effect.new([Emitter { ..rockets(smoke, until: 1us), life: between(year, 2 * year) }])
  life = effect.births(1, 0s, 1us).map(birth => birth.life).max() else panic("no rocket")
  expect effect.count_births(1, 0s, 3 * year) == 1 + life.micros().ceil_div(10_000) * (1 + 5)
}
