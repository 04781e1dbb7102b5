# bursts
This package computes sparks, smoke and confetti for programs in which someone can drag a playhead, such as video editors and interface animations. You describe some emitters, and ask for the particles at any moment, in any order. Nothing is stepped through time, so a moment always looks the same, and jumping to the thousandth hour costs only what's going on then. The particles move in a plane, and drawing them is up to you.

## Getting a frame
In your Stet program's folder, add the package with `stet add PATH/TO/THIS/FOLDER local/bursts`. If you have no program yet, `stet new DIR tool empty` makes one. Make an `Effect` from your emitters once, and call `particles_at` for each frame.

In this program, a rocket goes up every three seconds and bursts into sparks. Save it as src/main.stet, and `stet run src/main.stet` prints three of the sparks that are alive an hour in.

```stet
import vectors { vec2 }
import local/bursts { Burst, Curve, Effect, Emitter, between, exactly }

fn main() {
  sparks = Emitter<Text> {
    looks: ["gold", "white"],
    life: between(1s, 2s),
    bursts: [Burst { count: 200 }],
    speed: between(50.0, 200.0),
    gravity: vec2(0.0, 80.0),
    drag: exactly(1.5),
    opacity: Curve.ramp(1.0, 0.0),
  }

  rocket = Emitter<Text> {
    looks: ["rocket"],
    life: exactly(1s),
    bursts: [Burst { count: 1, repeat_every: 3s }],
    direction: between(-100.0, -80.0),
    speed: exactly(300.0),
    priority: 1,
    on_death: [sparks],
  }

  effect = Effect.new([rocket])
  for particle in effect.particles_at(seed: 7, time: 1h + 1500ms, budget: 3) {
    (x, y) = (particle.position.x.round(), particle.position.y.round())
    Console.print("{particle.id.hex(16)}: {particle.look} at {x}, {y}")
  }
}
```
```text
00bf76fd11c1cb70: white at -13, -323
0436050e9680eabc: gold at 30, -275
05e16bf32b1f7ff4: gold at 35, -273
```

A particle has an `id`, its `parent`'s id, a `look`, `born`, `age`, `life`, `progress`, `position`, `velocity`, `rotation`, `size` and `opacity`. `particle.random(channel)` gives it steady random numbers for choices of your own.

| Call | What it does |
|-|-|
| `Effect.new(emitters)` | It checks the description. A mistake fails with the name of its field, as in `emitters[0].on_death[1].drag is negative`. |
| `particles_at(seed, time, budget)` | It returns the living particles, by priority and then by id. The budget is optional, and limits how many there are. |
| `births(seed, from, to)` | It returns the particles born from `from` until just before `to`, in order of birth. Use it to cue sounds, say. |
| `count_births(seed, from, to)` | It counts those without making them, and fails if the count doesn't fit in an Int. |

demo/ draws rockets with tails, a sparkler on a path, confetti, and smoke that has a fifth of the budget. This writes its picture at 2.6 seconds, with at most 2,000 particles:

    stet build demo/main.stet -o tmp/demo
    tmp/demo 2.6 2000 > tmp/frame.svg

## Describing an emitter
Only `looks` and `life` are required, but nothing is born without a rate or a burst. A range, written `between(low, high)` or `exactly(value)`, gives each particle its own value. emitter.stet has the details and the defaults.

| Field | What it says |
|-|-|
| `looks` | These are appearance data, of any type of yours. Each particle gets one at random. |
| `life` | This is a range of Durations. |
| `rates` | These are steady streams, such as `Rate { count: 30, per: 1s, from: 2s, until: 5s }`. |
| `bursts` | These are sudden ones, such as `Burst { count: 50, at: 1s, repeat_every: 2s, until: 9s }`. |
| `position`, `shape` | Particles start on a `:point`, `:line(end)`, `:rectangle(size)`, `:ring(radius)` or `:disc(radius)` at that position. |
| `path` | These are keys in order of time, each with an offset that's added to `position`. The emitter moves straight from one to the next, and rests before the first and after the last. Two keys with the same time make a jump. The times count as the rates' do. |
| `direction`, `speed`, `aim` | The first two are ranges for the launch. Degrees go from the x axis toward the y axis. With `aim: :outward` they start from straight out, and with `aim: :forward` from along the emitter's velocity, so that 180 is exhaust. The default is every direction under any aim, so to fly straight out, add `direction: exactly(0.0)`. |
| `gravity`, `drag` | Gravity is a vector, and drag is a range. The acceleration is `gravity - drag * velocity`. |
| `rotation`, `spin` | These are ranges, in degrees and degrees per second. |
| `size`, `opacity`, `scale` | The first two are curves over a particle's life, such as `Curve { keys: [(0.0, 0.0), (0.2, 1.0), (1.0, 0.0)] }`. The scale is a range that multiplies the size. |
| `priority`, `budget_share` | These say which particles a tight budget keeps (see Budgets). |
| `on_death` | These child emitters fire when and where each particle dies. Give a child's rate or repeated burst an `until`, unless every one that ever fired should go on forever. |
| `trails` | These child emitters ride on each particle from its birth until its death, so they need no `until`. Their own particles may outlive it. Both kinds of child can have children of both kinds. |
| `inherit_velocity` | A particle starts with this share of the emitter's velocity. That velocity is its path's plus its parent's, which is the current one for a trail and the last one for a death child. |

A trail rides on each of an emitter's particles, and a path moves the emitter itself. Here's a rocket with a tail, and a sparkler that crosses the screen:

```stet
import vectors { vec2 }
import local/bursts { Burst, Effect, Emitter, PathKey, Rate, exactly }

fn main() {
  tail = Emitter<Text> {
    looks: ["tail"],
    life: exactly(500ms),
    rates: [Rate { count: 4 }],
    aim: :forward,
    direction: exactly(180.0),
    speed: exactly(60.0),
  }

  rocket = Emitter<Text> {
    looks: ["rocket"],
    life: exactly(2s),
    bursts: [Burst { count: 1 }],
    direction: exactly(-60.0),
    speed: exactly(300.0),
    priority: 1,
    trails: [tail],
  }

  sparkler = Emitter<Text> {
    looks: ["spark"],
    life: exactly(500ms),
    rates: [Rate { count: 4 }],
    path: [
      PathKey { time: 0s, offset: vec2(0.0, 50.0) },
      PathKey { time: 2s, offset: vec2(400.0, 50.0) },
    ],
    inherit_velocity: 0.2,
  }

  effect = Effect.new([rocket, sparkler])
  for particle in effect.particles_at(seed: 7, time: 1s) {
    (x, y) = (particle.position.x.round(), particle.position.y.round())
    Console.print("{particle.id.hex(16)}: {particle.look} at {x}, {y}")
  }
}
```
```text
983a24108f992ef2: rocket at 150, -260
06a349e4d609fc68: tail at 105, -182
1ba93c79021a3324: spark at 160, 50
66d6d8624f4934a2: tail at 150, -260
ff4e248668ec1ee2: spark at 200, 50
```

## Seeds and ids
A particle has the same id for all of its life, and its random choices all come from that id. An id is a 64-bit hash, so among a million particles there's about one chance in 37 million that any two share one.

- **Give each Effect its own seed.** Two Effects with the same seed share ids, however different their emitters are, so you'd mix up their particles if you stored both by id.
- **An emitter is reshuffled when its place in its list changes,** as when an earlier one is removed. Its particles then get new ids and new random choices. To avoid that, leave the earlier emitter in the list, and empty its `rates` and `bursts`.

## Budgets
A budget is the most particles that a frame may have. For no limit, leave it out. One that's negative or above 2^56, such as `Int.max_value()`, panics.

A tight budget keeps the higher priorities first, and thins emitters of equal priority evenly. **Under a tight budget, a particle can vanish and come back,** as others are born and die.

The higher priorities can leave nothing for the rest, so an emitter can ask for a `budget_share`. That's a whole percentage from 0 to 100, and the default is 0. Here a share keeps a fifth of the budget for the smoke:

```stet
import local/bursts { Burst, Effect, Emitter, exactly }

fn main() {
  sparks = Emitter<Text> {
    looks: ["spark"],
    life: exactly(1s),
    bursts: [Burst { count: 1000 }],
    priority: 1,
  }

  smoke = Emitter<Text> {
    looks: ["smoke"],
    life: exactly(1s),
    bursts: [Burst { count: 200 }],
    budget_share: 20,
  }

  frame = Effect.new([sparks, smoke]).particles_at(seed: 7, time: 500ms, budget: 300)
  puffs = frame.count(particle => particle.look == "smoke")
  Console.print("{frame.size - puffs} sparks and {puffs} of the smoke")
}
```
```text
240 sparks and 60 of the smoke
```

That part of the budget is set aside for the emitter's living particles, lowest ids first. The rest, with whatever an emitter has too few particles to use, goes to the remaining particles by priority and then by id, so an emitter can get more than its share. A share that isn't a whole number of particles is rounded up or down, in such a way that a larger budget never loses a particle.

A trail's or a death child's share is for all of its particles together, and no share includes an emitter's children. An effect's shares, at all depths, can't add up to more than 100.

## Speed
These times are for a native build, on one core. **A JavaScript build is much slower:** a frame of 10,000 particles took 40 ms as JavaScript, against 2.3 ms natively.

bench/main.stet took 2 to 3 ms for a frame of 10,000, whether they came from one emitter, from trails or from a path of 100,000 keys. It took 5 ms for 10,000 whose children wait 100 hours, at the thousandth hour. A frame of a million took 0.4 s, and thinning a million to 5,000 took 17 ms. With a budget, memory depends on the budget and not on how many are alive.

A call looks at the particles that are young enough to be alive, and at the ancestors that could have led to them. It jumps over the parents whose child emitters are waiting between births, however long the wait, and it pays nothing for the spent part of a trail. `count_births` multiplies where many parents in a row each lead to equally many births, so a century takes about as long as a minute. The exceptions are under Slow cases, at the end.

## What's proved
history.stet defines every particle that an effect ever has. `particles_at`, `births` and `count_births` are proved to agree with it, for any effect, seed, time and budget, so skipping ahead never loses a particle. laws.stet has the promises that follow.

- **A moment doesn't depend on what was asked before.** The compiler checks this: the calls can't change the Effect, and can't reach a clock or anything else outside.
- **Births add up.** `births` lists just the births of its span, by time and then by id. The lists for two adjoining spans join to make exactly the list for both.
- **Counts add up too.** `count_births` gives the size of that list, and fails only if that doesn't fit in an Int.
- **Thinning only adds as the budget grows.** `particles_at` returns as many of the living as the budget allows, by priority and then by id. A larger budget keeps every particle that a smaller one kept. With no shares, it only adds to the end of the list.
- **An emitter gets its share.** It shows at least its share of the budget, rounded down, or all of its living particles if it has fewer. The ones it keeps are those with the lowest ids. No more than its share, rounded up, is set aside for it, and the rest of the budget goes by priority and then by id.
- **A particle is seen from its birth until its death, and at no other time.** With no budget, each one that `births` lists is there for all of its life, with the same id, parent and look.
- **A death child fires once for each parent, when it dies.**
- **A trail particle is born only while its parent lives.** It has that parent's id as its `parent`, and its emitter is given the parent's position and velocity at that moment.
- **A rate or a burst never drifts.** While it runs, each whole `per` or `repeat_every` has exactly `count` births.

Where the proofs stop:
- They start from the Effect. That `Effect.new` gives it the rates, bursts, death children, trails, shares and other settings that you described is only tested.
- They cover which particles there are, and when. A particle's look, progress, position, velocity, rotation, size and opacity are proved not to depend on the budget or the span, but their values are only tested. That includes where a trail's or a death child's particles start, and how fast.
- They take the ids and random choices as given. That particles get different ids, and that thinning is even, is only tested.
- They don't rule out a panic, since most indexes and sums are checked at run time. A budget that's out of range does panic, as Budgets says.
- They say nothing of time or memory.
- They use Int as the type of a look. The package treats every type of look alike.

## What's only tested
- **An effect follows its description.** Generated effects of up to three generations, in any mix of trails and death children, are compared with a model that steps through every microsecond, and their thinning with a plain model of shares. The refusal of bad descriptions has example tests.
- **Motion** is compared with numerical integration. Shapes, aim, spin, curves and where children start have example tests. Generated paths are compared with a walk along their keys, and generated trails have to start exactly where their parents are seen.
- **Random choices** are checked to be even, and unrelated in each pair. Ids and choices are pinned, so that a change can't alter an effect that you've already made without failing a test. Examples check that a new trail, another path, a longer life, a second look, a later start or an emptied emitter leaves the particles' ids and other choices alone.
- **No number is infinite or NaN.** All of a particle's numbers are checked for generated mixes of extremes over three generations, and for the largest values over a hundred.
- **A late moment costs nothing for the time that was skipped,** within the limits under Slow cases. The tests ask for moments up to 30,000 years on, with quiet gaps in each generation, and would run out of time otherwise. They count centuries of births in the same way.
- **Large effects** are checked by test/large.stet, which has four of about a million particles each. One has death children, one has long quiet gaps, one has trails and a path of a million keys, and one has a hundred shares.

## Slow cases
`Effect.new` accepts all of these, and their answers are right, but a budget doesn't limit the time that they take.

- **A share adds a search.** Its emitter is searched once more for it, so a frame with a budget can take about twice as long. It can cost far more than double if the budget would otherwise run out before that emitter, which then wouldn't be searched at all. With 1,000 sparks and a budget of 300, giving a share to a million particles of smoke took a frame from 0.25 ms to 4.3 ms.
- **A wide range of lives means more parents to look at.** A call can't tell when a parent died without looking at it. Each trail also looks briefly at a dead parent that was young enough to be alive.
- **Death children that never end pile up.** If a death child has a rate or a repeated burst with no `until`, and its parent goes on forever too, then calls get slower with time, even at a moment when none of those children has a particle alive. With three such generations, the cost grows with the square of the time.
- **A long list of bursts in a child is slow.** All of a child's rates and bursts are looked at for each parent, so one `repeat_every` is much faster than a list of thousands.
- **A count looks at parents one by one where their lives could change it,** as when their children are being born at either end of the span. If a parent's drawn life changes how long its trail is, every such parent in the span is looked at, at about ten million a second. To count long spans of those, give the parents an exact life, or give the trail an `until` that the shortest life reaches.
