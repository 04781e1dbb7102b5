// Why a search that keeps only a shortlist finds the living particles that have the lowest ids.
part of bursts

spec fn entry_of(birth: Birth) -> Entry<Birth> { Entry { rank: birth.id - (1 << 63), item: birth } }

spec fn lowest_living(births: [Birth], now: Int, budget: Size) -> [Entry<Birth>] {
  ordering.lowest(alive_at(births, now).map(entry_of), budget, by_rank)
}

proof fn lowest_living_of_one_more(births: [Birth], next: Birth, now: Int, budget: Size) {
  spec before = lowest_living(births, now, budget)
  claim identical(
    lowest_living(births + [next], now, budget),
    if is_alive(next, now) {
      ordering.inserted(before, entry_of(next), by_rank).first_items(budget)
    } else {
      before
    },
  )

  entries = alive_at(births, now).map(entry_of)
  ordering.lowest_of_one_more(entries, entry_of(next), budget, by_rank)
}

proof fn lowest_living_are_by_id(births: [Birth], now: Int, budget: Size) {
  claim identical(
    lowest_living(births, now, budget).map(entry => entry.item),
    ordering.lowest(alive_at(births, now), budget, by_id),
  )

  ordering.ordering_wrapped(alive_at(births, now), by_id, entry_of, by_rank, -(1 << 63))
}

proof fn Effect.living_are_in_span(self, seed: Int, layer: Size, now: Int, span: Span) {
  require layer < @layers.size
  require span.from <= max(0, now + 1 - @layers[layer].emitter.life.high.micros()), now < span.to

  spec history = @history(seed, layer)
  claim identical(alive_at(born_during(history, span.from, span.to), now), alive_at(history, now))

  @history_is_allowed(seed, layer)
  span_with_the_living(history, now, span)
}

proof fn span_with_the_living(births: [Birth], now: Int, span: Span) {
  require every birth in births {
    if is_alive(birth, now) { span.from <= birth.time < span.to }
  }

  claim identical(alive_at(born_during(births, span.from, span.to), now), alive_at(births, now))
}

proof fn Effect.living_in_tiers(self, seed: Int, now: Int, at: Int) {
  require 0 <= at < @tiers.size

  spec through = @living(seed, @tiers[..at + 1], now)
  claim identical(through, @living(seed, @tiers[..at], now) + @living_in(seed, @tiers[at], now))
  claim identical(@living(seed, @tiers, now), through + @living(seed, @tiers[at + 1..], now))
}
