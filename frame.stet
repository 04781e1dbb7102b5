// Puts a frame together, a tier at a time.
part of bursts

// Says that these are the particles of some births, in order, as they are now.
spec fn Effect.is_frame_of(
  self,
  particles: [Particle<Look>],
  births: [Birth],
  now: Micros,
) -> Bool {
  particles.size == births.size and every i, birth in births {
    age = now - birth.time
    @particle(birth, age) returns _ and identical(particles[i], @particle(birth, age))
  }
}

// With no budget, every living particle is shown, so the shares don't come into it.
fn Effect.whole_frame(self, seed: Int, now: Micros) -> List<Particle<Look>> {
  claim @is_frame_of(result, @living(seed, @tiers, now), now)

  var particles = List<Particle<Look>>()
  for tier in @tiers {
    // No list can be as long as the largest Size, so asking for that many leaves none out.
    @add_particles(edit particles, @find_lowest_living(seed, tier, now, Size.largest()), now)
  }

  particles
}

// Goes down the list of the living until there's only room for the reserved particles that are
// further on, and ends with those. The tiers that it doesn't get to aren't searched.
fn Effect.thinned_frame(self, seed: Int, now: Micros, budget: Size) -> List<Particle<Look>> {
  spec living = @living(seed, @tiers, now)
  spec allotment = @allotment(budget)
  claim @is_frame_of(result, @shown(seed, now, budget), now)
  claim result.size == min(living.size, budget)

  proof allotment.fits(living)
  reserved = @find_reserved(seed, now, budget)
  var room = Room {
    budget,
    reserved_ahead: reserved,
    allotment: proof_only(allotment),
    living: proof_only(living),
  }

  var particles = List<Particle<Look>>()
  for at, tier in @tiers {
    invariant room.is_full() or room.taken == @living(seed, @tiers[..at], now).size
    invariant @is_frame_of(particles, living[..room.taken], now)

    if room.is_full() { break }

    proof @living_in_tiers(seed, now, at)
    entries = @find_lowest_living(seed, tier, now, budget - room.taken)
    count = room.admit(entries)
    @add_particles(edit particles, entries[..count], now)
  }

  proof allotment.thinned_when_stopped(living, room.taken, room.reserved_ahead)
  for at, birth in room.reserved_ahead {
    invariant @is_frame_of(particles, living[..room.taken] + room.reserved_ahead[..at], now)

    particles.push(@particle(birth, now - birth.time))
  }

  particles
}

// This adds to the frame in place, since a large one takes about a fifth longer with a list of its
// births in between.
fn Effect.add_particles(
  self,
  edit particles: List<Particle<Look>>,
  entries: [Entry<Birth>],
  now: Micros,
) {
  from self
  claim (old particles).is_prefix_of(particles)
  claim @is_frame_of(particles[old particles.size..], entries.map(entry => entry.item), now)

  particles.reserve(entries.size)
  for entry in entries { particles.push(@particle(entry.item, now - entry.item.time)) }
}

// What has become of a budget's places. The first `taken` of the living have one each, and one is
// held for each of the reserved particles after them, which are in `reserved_ahead`.
type Room {
  budget: Size,
  reserved_ahead: [Birth],
  taken: Size = 0,
  allotment: ProofOnly<Allotment>,
  living: ProofOnly<List<Birth>>,
}
  claim @allotment.budget == @budget and @allotment.is_partway(@living, @taken, @reserved_ahead)

fn Room.is_full(self) -> Bool { @taken + @reserved_ahead.size == @budget }

// Gives places to the next of the living until it's full, and returns how many got one.
fn Room.admit(edit self, next: [Entry<Birth>]) -> Size {
  proved require next.map(entry => entry.item).is_prefix_of(@living[@taken..])
  claim @taken == old @taken + result
  claim result == next.size or (result < next.size and @is_full())

  for count, entry in next {
    if @is_full() { return count }

    proof @allotment.one_further(@living, @taken, @reserved_ahead)

    // A layer's reserved particles come before its others, so the layer is enough to know one by.
    if @reserved_ahead.first()?.layer == entry.item.layer { @reserved_ahead = @reserved_ahead[1..] }
    @taken += 1
  }

  next.size
}
