// A child emitter that's waiting for its next birth must cost nothing. Each of these first effects
// has billions of those, so a search that looked at them all would run out of time.
import bursts { Burst, Effect, Emitter, Rate, between, exactly }
import ./helpers { Few, dense_tail, year }

fn once() -> Emitter<Text> {
  Emitter { looks: ["spark"], life: exactly(1s), bursts: [Burst { count: 1 }] }
}

fn stream_of(take child: Emitter<Text>, until: Duration? = none) -> Emitter<Text> {
  Emitter { ..once(), bursts: [], rates: [Rate { count: 1000, until }], on_death: [child] }
}

fn twice(gap: Duration) -> Emitter<Text> {
  Emitter { ..once(), bursts: [Burst { count: 1 }, Burst { count: 1, at: gap }] }
}

fn repeating(period: Duration) -> Emitter<Text> {
  Emitter { ..once(), bursts: [Burst { count: 1, repeat_every: period }] }
}

// In these steady effects, each life is a second, so a second's births are as many as are alive.
fn expect_alive(emitter: Emitter<Text>, time: Duration, count: Int) {
  effect = Effect.new([emitter])
  expect effect.particles_at(1, time).size == count
  expect effect.births(1, time, time + 1s).size == count
  expect effect.count_births(1, time, time + 1s) == count
}

test "the gap between a child's bursts is skipped" {
  (time, count) = each((10s, 2000), (1h, 2000), (1000h, 3000), (1000 * year, 3000))
  expect_alive(stream_of(twice(100h)), time, count)
}

test "the gaps in a child's repeated burst, or in its slow rate, are skipped" {
  slow = Emitter { ..once(), bursts: [], rates: [Rate { count: 2, per: 2 * year }] }
  expect_alive(stream_of(each(repeating(year), slow)), 3 * year + 1h, 1000 + 4 * 1000)
}

test "a gap is skipped in whichever generation it is" {
  in_middle = Emitter { ..twice(year), on_death: [once()] }
  expect_alive(stream_of(in_middle), 2 * year, 1000 + 2000 + 2000)

  at_end = Emitter { ..once(), on_death: [twice(year)] }
  expect_alive(stream_of(at_end), 2 * year, 1000 + 1000 + 2000)

  in_both = Emitter { ..repeating(year), on_death: [repeating(2 * year)] }
  expect_alive(stream_of(in_both), 2 * year + 1h, 1000 + 3000 + 4000)
}

test "a child's stream is skipped while all of its own children are waiting" {
  effect = Emitter { ..once(), on_death: [stream_of(twice(year))] }
  expect_alive(effect, 2 * year, 1000 + 2000)
}

test "many parents cost nothing for the billions of gaps that they've been through" {
  crowd = Emitter { ..stream_of(repeating(1m)), rates: [Rate { count: 1 << 40, until: 1s }] }
  expect_alive(crowd, 30_000 * year + 30s, 0)
  expect_alive(stream_of(repeating(1s), until: 1s), 30_000 * year, 1000)
}

test "the lives of the parents may differ" {
  effect = Effect.new([Emitter { ..stream_of(twice(year)), life: between(1s, 3s) }])
  expect 3800 < effect.particles_at(1, 2 * year).size < 4200
}

test "trails that are over cost nothing, though they have no end of their own" {
  rockets = Emitter { ..once(), bursts: [], rates: [Rate { count: 10 }], trails: [dense_tail()] }
  effect = Effect.new([rockets])
  expect effect.particles_at(1, each(1000h, 30_000 * year)).size == 510
}

test "the spent part of a long trail costs nothing" {
  (life, time) = each((1000h, 999h), (30_000 * year, 29_000 * year))
  effect =
    Effect.new([Emitter { ..once(), life: between(life, life + 1h), trails: [dense_tail()] }])
  expect effect.particles_at(1, time).size == 51
  expect effect.births(1, time, time + 1s).size == 100
}

// The budget leaves out the parents themselves, of which billions are alive.
test "a trail that's over or waiting costs nothing while its parent lives on" {
  (trail, count) = each((once(), 1000), (twice(100h), 2000), (repeating(year), 3000))
  trails = [Emitter { ..trail, priority: 1 }]
  parents = Emitter { ..stream_of(once()), life: exactly(3 * year), on_death: [], trails }
  effect = Effect.new([parents])
  shown = effect.particles_at(1, 10 * year, budget: count)
  expect shown.count(particle => particle.life == 1s) == count
  expect effect.births(1, 10 * year, 10 * year + 1s).size == 1000 + count
}

test "a gap is skipped below a trail, and above one" {
  below = Emitter { ..once(), trails: [Emitter { ..once(), on_death: [twice(year)] }] }
  expect_alive(stream_of(below), 2 * year, 1000 + 1000 + 1000 + 2000)

  above = Emitter { ..twice(year), trails: [once()] }
  expect_alive(stream_of(above), 2 * year, 1000 + 2000 + 2000)
}

type Short = Int where 0 <= it <= 5
type Long = Int where 0 <= it <= 400

// An emitter that has gaps of at least 50 microseconds between most of its births.
type Pulse {
  count: Few,
  start: Long,
  period: Long,
  second: Long,
  life: Short,
  extra_life: Short,
  is_rate: Bool,
}

fn Pulse.emitter(self, take on_death: List<Emitter<Text>>) -> Emitter<Text> {
  (start, period) = (@start * 1us, (@period + 150) * 1us)
  repeats = Burst { count: if @is_rate { 0 } else { @count }, at: start, repeat_every: period }
  Emitter {
    looks: ["spark"],
    life: between(@life * 1us, (@life + @extra_life) * 1us),
    rates: [Rate { count: if @is_rate { @count } else { 0 }, per: period, from: start }],
    bursts: [repeats, Burst { count: 1, at: @second * 1us }],
    on_death,
  }
}

// A span that starts at 0 has no gap before it, so it can say what a short one should have.
fn expect_nothing_skipped(emitters: List<Emitter<Text>>, seed: Int) {
  effect = Effect.new(emitters)
  everything = effect.births(seed, 0s, 800us)
  var joined = effect.births(seed, 0s, 0s)
  for tick in 0..800 {
    joined.append(effect.births(seed, tick * 1us, (tick + 1) * 1us))
  }

  expect joined == everything and effect.count_births(seed, 0s, 800us) == everything.size
}

test "skipping loses nothing at the edge of a gap" (seed: Int, pulses: [Pulse; 3]) {
  var emitters = List<Emitter<Text>>()
  for pulse in pulses { emitters = [pulse.emitter(emitters)] }
  expect_nothing_skipped(emitters, seed)
}

test "skipping loses nothing at the edge of a gap in a trail" (
  seed: Int,
  pulses: [Pulse; 3],
  lives: (Long, Long),
  is_in_middle: Bool,
) {
  life = between(lives.0 * 1us, (lives.0 + lives.1) * 1us)
  var emitters = List<Emitter<Text>>()
  for index, pulse in pulses {
    emitters = if index == 1 + Int(is_in_middle) {
      [Emitter { ..pulse.emitter([]), life, trails: emitters }]
    } else {
      [pulse.emitter(emitters)]
    }
  }

  expect_nothing_skipped(emitters, seed)
}
