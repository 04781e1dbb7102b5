test "it keeps what sorting everything would, even with ties" (ranks: List<i8>, budget: u8) {
  room = Int(budget) % 12
  var shortlist = Shortlist<Int>.new(room)
  for index, rank in ranks {
    shortlist.offer(rank, () => index)
    expect shortlist.entries.size <= 2 * room
  }

  everything = List.filled_by(ranks.size, index => (Int(ranks[index]), index)).sorted()
  expect shortlist.finish().map(entry => (entry.rank, entry.item)) == everything.first_items(room)
}

test "an item that's withdrawn takes no place" {
  var shortlist = Shortlist<Int>.new(2)
  for rank in reverse 0..20 {
    shortlist.offer(rank, () => if rank % 5 == 0 { rank } else { none })
  }

  expect shortlist.finish().map(entry => entry.item) == [0, 5]
}
