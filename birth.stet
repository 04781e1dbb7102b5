// A birth, and the firing and the run that it comes from. Times here are in microseconds since the
// effect began.
part of bursts

// The time from `from` until just before `to`.
type Span { from: Length, to: Length }

// Nothing is born before 0, so that part of a span is left out.
fn Span.new(from: Int, to: Int) -> Span { Span { from: max(from, 0), to: max(to, 0) } }

fn Span.is_empty(self) -> Bool { @to <= @from }

// What set an emitter off: its parent's birth or death, or else the start of the effect. It makes
// nothing once `lasts` has passed.
type Firing { key: u64, parent: u64?, time: Length, lasts: Length, mount: Mount }

// What the particles of one source have in common, after one firing.
type Origin { layer: Size, life: Range<Duration>, firing: Firing, key: u64 }
  where 0s <= life.low <= life.high

// Some of those particles, which are born in a row.
type Run { origin: Origin, serials: Serials }

fn Run.id(self, serial: i128) -> u64 { dice.branch(@origin.key, u64.wrap(serial)) }

// Returns the first serial number that's born at or after a time, whether or not it's in this run.
fn Run.first_born_from(self, time: Length) -> Serial {
  @serials.schedule.born_before(time - @origin.firing.time)
}

fn Run.birth(self, serial: i128) -> Birth {
  claim identical(result, @origin.nth(@serials.schedule, serial))

  Origin { layer, life, firing, .. } = @origin
  id = @id(serial)
  elapsed = @serials.birth_time(serial)
  Birth {
    id,
    layer,
    parent: firing.parent,
    time: firing.time + elapsed,
    elapsed,
    life: dice.between(dice.roll(id, :life), life.low.micros(), life.high.micros()),
    carrier: firing.mount.at(elapsed),
  }
}

// A frame sorts one of these for each particle, so it keeps only what it needs of its firing.
type Birth {
  id: u64,
  layer: Size,
  parent: u64?,
  time: Length,
  // This is the time since its emitter fired.
  elapsed: Length,
  life: Length,
  // This is the position and the velocity that its emitter's own are added to.
  carrier: Body,
}

fn Birth.is_alive_at(self, now: Int) -> Bool { @time <= now < @time + @life }
