// Counting mustn't take a step for each parent in the span. These effects have billions of those,
// so a count that did would run out of time.
import bursts { Burst, Effect, Emitter, Rate, between, exactly }

fn splash() -> Emitter<Text> {
  Emitter { looks: ["splash"], life: exactly(300ms), bursts: [Burst { count: 5 }] }
}

fn rain(take on_death: List<Emitter<Text>>, until: Duration? = none) -> Emitter<Text> {
  Emitter { looks: ["drop"], life: between(1s, 2s), rates: [Rate { count: 5000, until }], on_death }
}

test "a thousand hours of rain are counted with their splashes" {
  effect = Effect.new([rain([splash()], until: 1000h)])
  expect effect.count_births(1, 0s, 1001h) == 1000 * 3600 * 5000 * (1 + 5)
}
