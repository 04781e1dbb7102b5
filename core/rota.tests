fn divided(shares: List<Percent>, budget: Size) -> List<Size> {
  rota = Rota.new(shares)
  List.filled_by(shares.size, index => rota.places(index, budget))
}

expect divided([20, 0, 30], 200) == [40, 0, 60]
expect divided([100], Size.largest()) == [Size.largest()]
expect divided([], 7).is_empty()

// A small share doesn't take the first place from a much larger remainder.
expect divided([20], 1) == [0]

fn expect_fair(shares: List<Percent>) {
  rota = Rota.new(shares)
  for budget in 0..=200 {
    var gained = 0
    for index, share in shares {
      places = rota.places(index, budget)
      expect budget * share / 100 <= places <= (budget * share).ceil_div(100)

      gain = rota.places(index, budget + 1) - places
      expect gain >= 0
      gained += gain
    }

    expect gained <= 1
  }
}

test "each part is its share, rounded, and one more place takes none away" (wishes: List<Percent>) {
  var shares = List<Percent>()
  for wish in wishes { shares.push(wish % (101 - shares.sum())) }
  expect_fair(shares)
}

test "that holds for many small shares, alone or beside a large one" {
  small = List<Percent>.filled(50, 1)
  expect_fair(small + each([], [50], [49], small))
}
