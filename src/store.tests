import ./records { Timestamp }

fn put(key: Key, time: Timestamp, value: Str = "x") -> Changes {
  Changes { rows: [Row { key, time, value }] }
}

fn delete(first: Key, last: Key, time: Timestamp) -> Changes {
  Changes { deletions: [Deletion { span: Span { first, last }, time }] }
}

fn store_of(writes: [Changes]) -> Store {
  var store = Store.new()
  for changes in writes { store.apply(changes) }
  store
}

test "a deletion removes exactly the older rows within its bounds, before or after they arrive" {
  rows = [put(1, 1), put(2, 1), put(3, 5), put(4, 6), put(5, 4), put(6, 1)]
  expect store_of(rows + [delete(2, 5, 5)]).rows.keys() == [1, 3, 4, 6]
  expect store_of([delete(2, 5, 5)] + rows).rows.keys() == [1, 3, 4, 6]
}

test "a late write doesn't replace a newer one" {
  store = store_of([put(1, 2, "new"), put(1, 1, "old")])
  expect store.rows.values() == [Row { key: 1, time: 2, value: "new" }]
}

test "the first and last keys can be written and deleted" {
  lowest = Int.min_value()
  highest = Int.max_value()
  rows = [put(lowest, 1), put(highest, 1)]
  expect store_of(rows).row_count() == 2
  expect store_of(rows + [delete(lowest, highest, 2)]).row_count() == 0
}
