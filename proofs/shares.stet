// What comes of setting places aside in a list of particles, and why a frame can stop partway down
// it.
part of bursts

proof fn Allotment.reserved_of_layer(self, births: [Birth], layer: Int) {
  claim identical(
    of_layer(@reserved(births), layer),
    of_layer(births, layer)[..min(@places(layer), of_layer(births, layer).size)],
  )

  if births.size > 0 { @reserved_of_layer(births[..births.size - 1], layer) }
}

proof fn Allotment.reserved_starts_alike(self, births: [Birth], count: Int) {
  require 0 <= count <= births.size
  claim @reserved(births[..count]).is_prefix_of(@reserved(births))
  claim @reserved(births).size - @reserved(births[..count]).size <= births.size - count

  if count < births.size { @reserved_starts_alike(births[..births.size - 1], count) }
}

proof fn Allotment.reserves_nothing(self, births: [Birth]) {
  require every birth in births { @places(birth.layer) == 0 }
  claim @reserved(births).size == 0

  if births.size > 0 { @reserves_nothing(births[..births.size - 1]) }
}

// One more place for a layer reserves one more particle, if the layer has one for it.
proof fn Allotment.reserves_one_more(self, next: Allotment, lucky: Int, births: [Birth]) {
  require every layer: Int { next.places(layer) == @places(layer) + Int(layer == lucky) }
  claim next.reserved(births).size
    == @reserved(births).size + Int(of_layer(births, lucky).size > @places(lucky))

  if births.size > 0 { @reserves_one_more(next, lucky, births[..births.size - 1]) }
}

// A larger budget has as many places for each layer, and as many to spare.
proof fn Allotment.grows(self, larger: Allotment, births: [Birth]) {
  require identical(larger.rota, @rota), larger.budget >= @budget
  decreases larger.budget
  claim every layer: Int { larger.places(layer) >= @places(layer) }
  claim larger.spare(births) >= @spare(births)

  if larger.budget > @budget {
    previous = Allotment { rota: @rota, budget: larger.budget - 1 }
    @grows(previous, births)
    if @rota is some(rota) {
      previous.reserves_one_more(larger, rota.next(previous.budget), births)
    }
  }
}

proof fn Allotment.fits(self, births: [Birth]) {
  claim @reserved(births).size <= @budget

  empty = Allotment { rota: @rota, budget: 0 }
  empty.reserves_nothing(births)
  empty.grows(self, births)
}

proof fn Allotment.thinned_only_grows(
  self,
  larger: Allotment,
  births: [Birth],
  spare: Int,
  more: Int,
) {
  require spare <= more, every layer: Int { larger.places(layer) >= @places(layer) }
  claim @reserved(births).size <= larger.reserved(births).size
  claim ordering.is_subsequence(@thinned(births, spare), larger.thinned(births, more))

  if births.size > 0 {
    @thinned_only_grows(larger, births[..births.size - 1], spare, more)
  }
}

proof fn Allotment.thinned_with_room(self, births: [Birth], spare: Int) {
  require births.size - @reserved(births).size <= spare
  claim identical(@thinned(births, spare), births)

  if births.size > 0 { @thinned_with_room(births[..births.size - 1], spare) }
}

proof fn Allotment.thinned_of_layer(self, births: [Birth], spare: Int, layer: Int) {
  spec shown = of_layer(@thinned(births, spare), layer)
  claim shown.is_prefix_of(of_layer(births, layer))
  claim shown.size >= min(@places(layer), of_layer(births, layer).size)

  if births.size > 0 {
    earlier = births[..births.size - 1]
    @thinned_of_layer(earlier, spare, layer)
    if earlier.size - @reserved(earlier).size < spare { @thinned_with_room(earlier, spare) }
  }
}

// Once the spare places are used up, only the reserved particles are kept.
proof fn Allotment.thinned_when_full(self, births: [Birth], count: Int) {
  require 0 <= count <= births.size

  spec met = @reserved(births[..count]).size
  claim met <= @reserved(births).size
    and identical(@thinned(births, count - met), births[..count] + @reserved(births)[met..])

  if count == births.size {
    @thinned_with_room(births, count - met)
  } else {
    earlier = births[..births.size - 1]
    @thinned_when_full(earlier, count)
  }
}

// Says that a frame has taken `count` of the living, and has room for the reserved ones after them.
spec fn Allotment.is_partway(self, births: [Birth], count: Int, reserved_ahead: [Birth]) -> Bool {
  0 <= count <= births.size
    and count + reserved_ahead.size <= @budget
    and identical(@reserved(births), @reserved(births[..count]) + reserved_ahead)
}

proof fn Allotment.one_further(self, births: [Birth], count: Int, reserved_ahead: [Birth]) {
  require @is_partway(births, count, reserved_ahead),
    count < births.size,
    count + reserved_ahead.size < @budget

  spec is_reserved = reserved_ahead.size > 0 and reserved_ahead[0].layer == births[count].layer
  claim @is_partway(
    births,
    count + 1,
    if is_reserved { reserved_ahead[1..] } else { reserved_ahead },
  )

  layer = births[count].layer
  @reserved_starts_alike(births, count + 1)

  // If this one isn't reserved, its layer's places are all taken, so none of the later ones is.
  if not @reserves(births[..count], births[count]) {
    @reserved_of_layer(births, layer)
    @reserved_of_layer(births[..count], layer)
  }
}

proof fn Allotment.reserved_are_listed(self, births: [Birth]) {
  claim every birth in @reserved(births) { births.count_of(birth) > 0 }

  if births.size > 0 { @reserved_are_listed(births[..births.size - 1]) }
}

proof fn Allotment.thinned_when_stopped(
  self,
  births: [Birth],
  count: Int,
  reserved_ahead: [Birth],
) {
  require @is_partway(births, count, reserved_ahead),
    count == births.size or count + reserved_ahead.size == @budget
  claim identical(@thinned(births, @spare(births)), births[..count] + reserved_ahead)
  claim count + reserved_ahead.size == min(births.size, @budget)

  @reserved_starts_alike(births, count)
  if count == births.size {
    @thinned_with_room(births, @spare(births))
  } else {
    @thinned_when_full(births, count)
  }
}

proof fn Allotment.thinned_are_listed(self, births: [Birth], spare: Int) {
  claim every birth in @thinned(births, spare) { births.count_of(birth) > 0 }

  if births.size > 0 { @thinned_are_listed(births[..births.size - 1], spare) }
}

proof fn Effect.shown_are_alive(self, seed: Int, now: Int, budget: Size?) {
  claim every birth in @shown(seed, now, budget) { can_be_shown(birth, now) }

  @living_can_be_shown(seed, now)
  if budget is some(limit) {
    living = @living(seed, @tiers, now)
    @allotment(limit).thinned_are_listed(living, @allotment(limit).spare(living))
  }
}

proof fn Effect.shown_only_grows(self, seed: Int, now: Int, smaller: Size, larger: Size?) {
  require smaller <= (larger else smaller)
  claim ordering.is_subsequence(@shown(seed, now, smaller), @shown(seed, now, larger))

  living = @living(seed, @tiers, now)
  (few, many) = (@allotment(smaller), @allotment(larger else smaller))
  few.grows(many, living)
  spare = if larger is none { max(living.size, smaller) } else { many.spare(living) }
  few.thinned_only_grows(many, living, few.spare(living), spare)
  if larger is none { many.thinned_with_room(living, spare) }
}

proof fn Effect.shown_without_shares(self, seed: Int, now: Int, budget: Size) {
  require has_no_shares(@layers)
  claim identical(@shown(seed, now, budget), @living(seed, @tiers, now).first_items(budget))

  (living, allotment) = (@living(seed, @tiers, now), @allotment(budget))
  allotment.reserves_nothing(living)
  if budget < living.size {
    allotment.thinned_when_full(living, budget)
  } else {
    allotment.thinned_with_room(living, budget)
  }
}
