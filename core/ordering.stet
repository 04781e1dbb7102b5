// What a stable sort gives, for claims to use. Ids can tie, however seldom, so the laws about lists
// of particles have to know which of two would come first.

// Sorts by a key, keeping the items that tie in the order that they had.
pub spec fn ordered<T: Exact>(items: [T], key: fn(T) -> Int) -> [T] {
  claim result.size == items.size

  last = items.last() else return []
  inserted(ordered(items[..items.size - 1], key), last, key)
}

// The start of that list, with at most `count` items.
pub spec fn lowest<T: Exact>(items: [T], count: Size, key: fn(T) -> Int) -> [T] {
  ordered(items, key).first_items(count)
}

// Adds an item to a sorted list, after any that it ties with.
pub spec fn inserted<T: Exact>(items: [T], item: T, key: fn(T) -> Int) -> [T] {
  at = place_of(items, key(item), key)
  items[..at] + [item] + items[at..]
}

pub spec fn place_of<T: Exact>(items: [T], limit: Int, key: fn(T) -> Int) -> Int {
  items.count(item => key(item) <= limit)
}

pub spec fn is_ordered<T: Exact>(items: [T], key: fn(T) -> Int) -> Bool {
  items.sorted((a, b) => key(a) < key(b))
}

pub proof fn low_keys_come_first<T: Exact>(items: [T], limit: Int, key: fn(T) -> Int) {
  require is_ordered(items, key)
  claim every i in 0..items.size {
    (key(items[i]) <= limit) == (i < place_of(items, limit, key))
  }
}

pub proof fn ordering_sorts<T: Exact>(items: [T], key: fn(T) -> Int) {
  claim is_ordered(ordered(items, key), key)
  claim is_permutation(ordered(items, key), items)

  if items.last() is some(last) {
    earlier = items[..items.size - 1]
    ordering_sorts(earlier, key)
    low_keys_come_first(ordered(earlier, key), key(last), key)
  }
}

// The index that each item of `ordered` came from.
spec fn origins<T: Exact>(items: [T], key: fn(T) -> Int) -> [Int] {
  claim result.size == items.size

  last = items.last() else return []
  earlier = items[..items.size - 1]
  at = place_of(ordered(earlier, key), key(last), key)
  origins(earlier, key)[..at] + [earlier.size] + origins(earlier, key)[at..]
}

proof fn ordering_is_stable<T: Exact>(items: [T], key: fn(T) -> Int) {
  spec sorted = ordered(items, key)
  spec from = origins(items, key)

  claim every i in 0..items.size {
    0 <= from[i] < items.size and identical(sorted[i], items[from[i]])
  }

  claim every index in 0..items.size { from.count_of(index) == 1 }
  claim every j in 0..items.size {
    every i in 0..j { from[i] < from[j] or key(sorted[i]) < key(sorted[j]) }
  }

  if items.last() is some(last) {
    earlier = items[..items.size - 1]
    ordering_is_stable(earlier, key)
    ordering_sorts(earlier, key)
    low_keys_come_first(ordered(earlier, key), key(last), key)
    prove origins(earlier, key).count_of(earlier.size) == 0
  }
}

// Ties one of std's sorts to `ordered`.
pub proof fn stable_sort_is_ordered<T: Exact>(
  sorted: [T],
  items: [T],
  before: fn(T, T) -> Bool,
  key: fn(T) -> Int,
) {
  require sorted.sorted(before), keeps_ties(sorted, items, before)
  require every a in items {
    every b in items { before(a, b) == (key(a) < key(b)) }
  }

  claim identical(sorted, ordered(items, key))

  ordering_sorts(items, key)
  ordering_is_stable(items, key)
  keeps_ties_by_indexes(ordered(items, key), items, origins(items, key), before)
  stable_sorts_agree(sorted, ordered(items, key), items, before)
}

pub proof fn inserts_on_the_left<T: Exact>(left: [T], right: [T], item: T, key: fn(T) -> Int) {
  require every other in right { key(item) < key(other) }
  claim identical(inserted(left + right, item, key), inserted(left, item, key) + right)
}

pub proof fn inserts_on_the_right<T: Exact>(left: [T], right: [T], item: T, key: fn(T) -> Int) {
  require every other in left { key(other) <= key(item) }
  claim identical(inserted(left + right, item, key), left + inserted(right, item, key))
}

pub proof fn ordering_twice_changes_nothing<T: Exact>(items: [T], key: fn(T) -> Int) {
  require is_ordered(items, key)
  claim identical(ordered(items, key), items)

  if items.last() is some(last) {
    earlier = items[..items.size - 1]
    ordering_twice_changes_nothing(earlier, key)
  }
}

// An item that has dropped out of the lowest can never come back.
pub proof fn lowest_of_one_more<T: Exact>(items: [T], item: T, count: Size, key: fn(T) -> Int) {
  claim identical(
    lowest(items + [item], count, key),
    inserted(lowest(items, count, key), item, key).first_items(count),
  )

  ordering_sorts(items, key)
  low_keys_come_first(ordered(items, key), key(item), key)
  low_keys_come_first(lowest(items, count, key), key(item), key)
  prove place_of(lowest(items, count, key), key(item), key)
    == min(count, place_of(ordered(items, key), key(item), key))
}

pub proof fn lowest_are_under_limit<T: Exact>(
  items: [T],
  count: Size,
  limit: Int,
  key: fn(T) -> Int,
) {
  require place_of(items, limit, key) >= count
  claim lowest(items, count, key).size == count
  claim every item in lowest(items, count, key) { key(item) <= limit }

  ordering_sorts(items, key)
  low_keys_come_first(ordered(items, key), limit, key)
}

// Wrapping each item doesn't change the order, if the wrapped ones' keys compare in the same way.
pub proof fn ordering_wrapped<T: Exact, U: Exact>(
  items: [T],
  key: fn(T) -> Int,
  wrap: fn(T) -> U,
  wrapped_key: fn(U) -> Int,
  shift: Int,
) {
  require every item in items { wrapped_key(wrap(item)) == key(item) + shift }
  claim identical(ordered(items.map(wrap), wrapped_key), ordered(items, key).map(wrap))

  if items.last() is some(last) {
    earlier = items[..items.size - 1]
    ordering_wrapped(earlier, key, wrap, wrapped_key, shift)
    prove place_of(ordered(earlier, key).map(wrap), wrapped_key(wrap(last)), wrapped_key)
      == place_of(ordered(earlier, key), key(last), key)
  }
}

// Filtering and sorting can be done in either order.
pub proof fn ordering_filtered<T: Exact>(items: [T], key: fn(T) -> Int, keep: fn(T) -> Bool) {
  claim identical(ordered(items, key).filter(keep), ordered(items.filter(keep), key))

  if items.last() is some(last) {
    earlier = items[..items.size - 1]
    ordering_filtered(earlier, key, keep)
    ordering_sorts(earlier, key)
    sorted = ordered(earlier, key)
    low_keys_come_first(sorted, key(last), key)
    at = place_of(sorted, key(last), key)
    (left, right) = (sorted[..at].filter(keep), sorted[at..].filter(keep))
    prove identical(sorted.filter(keep), left + right)
    prove place_of(left, key(last), key) == left.size and place_of(right, key(last), key) == 0
    prove identical(inserted(left + right, last, key), left + [last] + right)
    prove identical(ordered(items, key).filter(keep), left + [last].filter(keep) + right)
  }
}

// Says that leaving some items out of `many` gives `few`.
pub spec fn is_subsequence<T: Exact>(few: [T], many: [T]) -> Bool {
  last = few.last() else return true
  other = many.last() else return false
  is_subsequence(few, many[..many.size - 1])
    or (identical(last, other) and is_subsequence(few[..few.size - 1], many[..many.size - 1]))
}

// That still holds of what's made from each item, if the same item always makes the same thing.
pub proof fn subsequence_of_products<T: Exact, U: Exact>(
  few: [T],
  many: [T],
  from_few: [U],
  from_many: [U],
) {
  require is_subsequence(few, many), from_few.size == few.size, from_many.size == many.size
  require every i, a in few {
    every j, b in many {
      if identical(a, b) { identical(from_few[i], from_many[j]) }
    }
  }

  decreases many.size
  claim is_subsequence(from_few, from_many)

  if few.size > 0 and many.size > 0 {
    rest = many.size - 1
    left = if is_subsequence(few, many[..rest]) { few.size } else { few.size - 1 }
    subsequence_of_products(few[..left], many[..rest], from_few[..left], from_many[..rest])
  }
}
