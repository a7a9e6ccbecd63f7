import ./records { all_keys }

fn deletion(first: Key, last: Key, time: Timestamp) -> Deletion {
  Deletion { span: Span { first, last }, time }
}

fn tombstones_of(deletions: [Deletion]) -> Tombstones {
  var tombstones = Tombstones.new()
  for each_one in deletions { tombstones.add(each_one) }
  tombstones
}

test "the newer deletion wins where two overlap" {
  tombstones = tombstones_of([deletion(4, 6, 9), deletion(1, 8, 5), deletion(8, 10, 2)])
  expect tombstones.within(all_keys)
    == [deletion(1, 3, 5), deletion(4, 6, 9), deletion(7, 8, 5), deletion(9, 10, 2)]
  expect tombstones.within(Span { first: 3, last: 4 }) == [deletion(3, 3, 5), deletion(4, 4, 9)]
}

test "a deletion that arrives in parts is whole again" {
  tombstones = tombstones_of([deletion(1, 3, 5), deletion(7, 9, 5), deletion(4, 6, 5)])
  expect tombstones.within(all_keys) == [deletion(1, 9, 5)]
  expect tombstones.includes(deletion(1, 9, 5))
  expect not tombstones.includes(each(deletion(0, 9, 5), deletion(1, 10, 5), deletion(1, 9, 6)))
}

test "a deletion can cover every key" {
  everything = Deletion { span: all_keys, time: 3 }
  expect tombstones_of([deletion(1, 2, 1), everything]).within(all_keys) == [everything]
}

type Small = Int where 0 <= it <= 7

test "the order of deletions doesn't matter" (drawn: List<(Small, Small, Small)>) {
  deletions = drawn.map(((first, more, time)) => deletion(first, first + more, time))
  tombstones = tombstones_of(deletions)
  expect tombstones.within(all_keys) == tombstones_of(deletions.reversed()).within(all_keys)
  for key in -1..16 {
    covering = deletions.filter(each_one => each_one.span.first <= key <= each_one.span.last)
    expect tombstones.time_at(key) == (covering.map(each_one => each_one.time).max() else 0)
  }
}
