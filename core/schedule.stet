// When the particles of one rate or burst are born.
//
// Each particle has a serial number, counted from 0 in order of birth. Times are whole microseconds
// since the emitter fired, and nothing here is a float, so no birth is ever lost to rounding.

must not panic

// This is wide enough for the sum or the difference of two Durations.
pub type Micros = Int where -(1 << 62) <= it <= 1 << 62

pub type Length = Int where 0 <= it <= 1 << 61

// A fast rate that runs for long enough has more births than an Int can count.
pub type Serial = i128 where 0 <= it <= 1 << 125

// The end of a schedule that never stops. It's later than any Duration.
pub const endless = 1 << 61

pub type Spacing = even | together

// There are `count` births in each period, from `start` until just before `end`.
pub data Schedule { start: Length, end: Length, count: Int, period: Length, spacing: Spacing }
  where start <= end, count >= 0, period >= 1

// Some of a schedule's particles, from the serial number `first` until just before `end`.
pub type Serials {
  pub readonly schedule: Schedule,
  pub readonly first: Serial,
  pub readonly end: Serial,
}
  claim @first <= @end
  claim every serial: Serial {
    if serial < @end { @schedule.due(serial) < @schedule.end }
  }

// Says when a particle is due. It's born then, unless the schedule has ended.
pub spec fn Schedule.due(self, serial: Int) -> Int {
  if @count == 0 { return @end }

  match @spacing {
    :even => @start + serial * @period / @count
    :together => @start + serial / @count * @period
  }
}

// Counts the births before a time.
pub fn Schedule.born_before(self, time: Micros) -> Serial {
  claim every serial: Serial { (serial < result) == (@due(serial) < min(time, @end)) }

  elapsed = i128(min(time, @end) - @start)
  if elapsed <= 0 { return 0 }

  period = i128(@period)
  match @spacing {
    :even => (elapsed * i128(@count) + period - 1) / period
    :together => (elapsed + period - 1) / period * i128(@count)
  }
}

// Leaves out the births at or after a time, and keeps the others as they are.
pub fn Schedule.cut_at(self, limit: Length) -> Schedule {
  claim every time: Micros { result.born_before(time) == @born_before(min(time, limit)) }
  claim every serial: Serial {
    if serial < @born_before(limit) { result.due(serial) == @due(serial) }
  }

  Schedule { ..self, end: limit.clamp(@start, @end) }
}

// Finds the particles that are born from `from` until just before `to`.
pub fn Schedule.born_in(self, from: Micros, to: Micros) -> Serials {
  claim result.schedule == self
  claim every serial: Serial {
    (result.first <= serial < result.end) == (from <= @due(serial) < min(to, @end))
  }

  Serials { schedule: self, first: @born_before(from), end: @born_before(max(from, to)) }
}

pub fn Serials.birth_time(self, serial: Serial) -> Length {
  require @first <= serial < @end
  claim result == @schedule.due(serial)

  Schedule { start, count, period, spacing, .. } = @schedule
  start + Int(match spacing {
    :even => serial * i128(period) / i128(count)
    :together => serial / i128(count) * i128(period)
  })
}

// Rounding never builds up, so a rate is as exact in its millionth period as in its first.
pub proof fn each_period_has_its_count(schedule: Schedule, from: Micros) {
  require schedule.start <= from, from + schedule.period <= schedule.end

  spec born = schedule.born_in(from, from + schedule.period)
  claim born.end - born.first == schedule.count
}

pub proof fn serials_are_in_order(schedule: Schedule, one: Serial) {
  claim every other: Serial {
    if other <= one {
      schedule.start <= schedule.due(other) <= schedule.due(one)
    } else {
      schedule.due(one) <= schedule.due(other)
    }
  }
}
