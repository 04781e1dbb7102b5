test "it keeps what sorting everything would, even with ties" (ranks: List<i8>, budget: u8) {
  room = Int(budget) % 12
  var shortlist = Shortlist<Int>.new(room)
  for index, rank in ranks {
    if shortlist.could_keep(rank) { shortlist.add(Entry { rank, item: index }) }
    expect shortlist.entries.size <= 2 * room
  }

  everything = List.filled_by(ranks.size, index => (Int(ranks[index]), index)).sorted()
  expect shortlist.finish().map(entry => (entry.rank, entry.item)) == everything.first_items(room)
}

test "an item that's only asked about takes no place" {
  var shortlist = Shortlist<Int>.new(2)
  for rank in reverse 0..20 {
    if shortlist.could_keep(rank) and rank % 5 == 0 { shortlist.add(Entry { rank, item: rank }) }
  }

  expect shortlist.finish().map(entry => entry.item) == [0, 5]
}

test "once it's full, it turns away the ranks that are too high" {
  var shortlist = Shortlist<Int>.new(2)
  for rank in 0..20 { shortlist.add(Entry { rank, item: rank }) }
  expect shortlist.could_keep(0) and not shortlist.could_keep(1)
}
