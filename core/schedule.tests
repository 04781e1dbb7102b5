fn Schedule.times_in(self, from: Micros, to: Micros) -> List<Int> {
  born = @born_in(from, to)
  var times = List<Int>()
  for serial in born.first..born.end { times.push(born.birth_time(serial)) }
  times
}

test "a rate spreads its births over each period" {
  rate = Schedule { start: 5, end: 22, count: 3, period: 10, spacing: :even }
  expect rate.times_in(-100, 100) == [5, 8, 11, 15, 18, 21]
  expect rate.times_in(8, 18) == [8, 11, 15]
  expect rate.times_in(18, 8) == []
}

test "a burst's births come together, and none comes at its end" {
  burst = Schedule { start: 5, end: 25, count: 2, period: 10, spacing: :together }
  expect burst.times_in(0, 100) == [5, 5, 15, 15]
  expect burst.times_in(6, 15) == []
}

test "a rate may have several births in a microsecond" {
  rate = Schedule { start: 0, end: endless, count: 5, period: 2, spacing: :even }
  expect rate.times_in(0, 3) == [0, 0, 0, 1, 1, 2, 2, 2]
}

test "the fastest rate can be counted to the end of time" {
  rate = Schedule { start: 0, end: endless, count: Int.max_value(), period: 1, spacing: :even }
  born = rate.born_in(1 << 60, (1 << 60) + 1)
  expect born.end - born.first == i128(Int.max_value())
  expect born.birth_time(born.end - 1) == 1 << 60
}
