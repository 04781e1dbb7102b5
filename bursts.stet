// Sparks, smoke and confetti that can be computed at any moment, without stepping through time.
//
// Describe some emitters, make an Effect of them, and ask it for the particles at a time. An Effect
// never changes, so its answers depend only on their arguments.

pub module

part emitter, curve, path, checking, layer, birth, flight
part search, lineage, gaps, broods, collectors, frame, shares
part history, laws
part proofs/lineage, proofs/gaps, proofs/search, proofs/broods, proofs/thinning
part proofs/shares, proofs/reserved, proofs/laws

import vectors { Vec2, vec2 }
import ./core/dice
import ./core/motion { Body }
import ./core/ordering
import ./core/rota { Percent, Rota, is_rounded }
import ./core/schedule { Length, Micros, Schedule, Serial, Serials, endless, serials_are_in_order }
import ./core/shortlist { Entry, Shortlist, by_rank }

// A tier has the indexes of the layers that share a priority. The highest priority comes first.
pub type Effect<Look: Owned> { layers: List<Layer<Look>>, tiers: List<List<Size>>, rota: Rota? }
  claim parents_come_first(@layers)
  claim are_tiers_of(@tiers, @layers)
  claim is_rota_of(@rota, @layers)

// One particle at one moment. It borrows its look from the Effect.
pub data Particle<Look: Owned> {
  // This is the same at every moment, for as long as the seed is.
  id: u64,
  // This is the id of the particle whose death or trail made this one.
  parent: u64?,
  look: read Look,
  born: Duration,
  age: Duration,
  life: Duration,
  // This is age / life, from 0 to 1.
  progress: F64,
  position: Vec2<F64>,
  // This is per second.
  velocity: Vec2<F64>,
  // This is in degrees, and isn't wrapped to one turn.
  rotation: F64,
  size: F64,
  opacity: F64,
}

pub data TooManyToCount {}

pub TooManyToCount is Shown {
  fn text(self) -> Text { "there are more births than an Int can count" }
}

// Checks the emitters, and fails with the first mistake that it finds.
pub fn Effect.new(take emitters: List<Emitter<Look>>) -> Effect<Look> fails Invalid {
  var layers = List<Layer<Look>>()
  add_layers(edit layers, emitters, parent: none, role: :top, longest: endless, field: "emitters")
  Effect { layers, tiers: tiers_of(layers), rota: rota_of(layers) }
}

// Returns the particles that are alive at a time, or at most `budget` of them. A particle is alive
// at the moment of its birth, and not at the moment of its death.
//
// Higher priorities come first, and then lower ids, so two particles never swap places from one
// moment to the next. A budget keeps each emitter's share, from its lowest id up, and fills the
// rest of its places from the start of that list.
pub fn Effect.particles_at(
  self,
  seed: Int,
  time: Duration,
  budget: Size? = none,
) -> List<Particle<Look>> uses nothing {
  spec living = @living(seed, @tiers, time.micros())
  spec shown = @shown(seed, time.micros(), budget)
  claim if budget is some(limit) { result.size <= limit }
  claim result.size == min(living.size, budget else living.size)
  claim result.size == shown.size and every i, particle in result {
    identical(particle, @particle(shown[i], time.micros() - shown[i].time))
  }

  // Nothing is seen before its birth, or at or after its death.
  claim every particle in result { particle.is_alive_at(time.micros()) }

  now = time.micros()
  proof @shown_are_alive(seed, now, budget)
  if budget is some(limit) { @thinned_frame(seed, now, limit) } else { @whole_frame(seed, now) }
}

// Returns the particles that are born from `from` until just before `to`, each as it is at birth.
// They're in order of birth, so the lists for adjoining spans join to make the list for both. A
// span that runs backward has no births.
pub fn Effect.births(self, seed: Int, from: Duration, to: Duration) -> List<Particle<Look>>
    uses nothing {
  claim identical(
    result,
    @listed(seed, from.micros(), to.micros()).map(birth => @particle(birth, age: 0)),
  )

  @sorted_births(seed, from, to).map(birth => @particle(birth, age: 0))
}

// Says how many particles `births` would return, without making them.
pub fn Effect.count_births(self, seed: Int, from: Duration, to: Duration) -> Int
    fails TooManyToCount uses nothing {
  spec count = born_during(@all_births(seed), from.micros(), to.micros()).size
  claim if count <= Int.max_value() { succeeds and result == count } else { fails }

  var counting = Counting {}
  @search_all(seed, Span.new(from.micros(), to.micros()), edit counting)
  counting.total else fail TooManyToCount {}
}

// Returns a number that's at least 0 and less than 1, for a choice of your own such as a tint. It's
// the same at every moment, and each `channel` gives an unrelated one.
pub fn Particle.random(self, channel: Int = 0) -> F64 {
  dice.fraction(dice.branch(dice.roll(@id, :custom), u64.wrap(channel)))
}

spec fn Particle.is_alive_at(self, now: Int) -> Bool {
  0s <= @age < @life and @born.micros() + @age.micros() == now
}

fn Effect.particle(self, birth: Birth, age: Int) -> Particle<Look> {
  // The queries' claims call this too, so they wouldn't notice a slip here.
  claim result.id == birth.id and result.parent == birth.parent
  claim result.born == birth.time * 1us and result.life == birth.life * 1us
  claim result.age == age * 1us
  claim if birth.layer < @layers.size and 0 <= age <= endless {
    identical(Body { position: result.position, velocity: result.velocity }, @seen_at(birth, age))
  }

  emitter = @layers[birth.layer].emitter
  body = emitter.flight(birth).at(age)
  progress = if birth.life == 0 { 0.0 } else { F64(age) / F64(birth.life) }
  Particle {
    id: birth.id,
    parent: birth.parent,
    look: emitter.looks[dice.between(dice.roll(birth.id, :look), 0, emitter.looks.size - 1)],
    born: birth.time * 1us,
    age: age * 1us,
    life: birth.life * 1us,
    progress,
    position: body.position,
    velocity: body.velocity,
    rotation: emitter.rotation_at(birth.id, age),
    size: emitter.size.at(progress) * pick(emitter.scale, birth.id, :scale),
    opacity: emitter.opacity.at(progress),
  }
}
