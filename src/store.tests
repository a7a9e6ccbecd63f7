import ./samples { delete, keys_of, put, put_each, span, store_of }

test "a deletion removes exactly the older rows within its bounds, before or after they arrive" {
  rows = [put(1, 1), put(2, 1), put(3, 5), put(4, 6), put(5, 4), put(6, 1)]
  expect store_of(rows + [delete(2, 5, 5)]).rows.keys() == [1, 3, 4, 6]
  expect store_of([delete(2, 5, 5)] + rows).rows.keys() == [1, 3, 4, 6]
}

test "a late write doesn't replace a newer one" {
  store = store_of([put(1, 2, "new"), put(1, 1, "old")])
  expect store.rows.values() == [Row { key: 1, time: 2, value: "new" }]
}

test "the first and last keys can be written and deleted" {
  lowest = Int.min_value()
  highest = Int.max_value()
  rows = [put(lowest, 1), put(highest, 1)]
  expect store_of(rows).rows.size == 2
  expect store_of(rows + [delete(lowest, highest, 2)]).rows.size == 0
}

test "a full excerpt stops just before the next row, and cuts its deletions there" {
  store = store_of([put_each([1, 2, 9], 5), delete(0, 20, 3)])
  excerpt = store.excerpt(Query { span: span(1, 99), limit: 2 })
  expect excerpt.span == span(1, 8)
  expect keys_of(excerpt.changes.rows) == [1, 2]
  expect excerpt.changes.deletions == delete(1, 8, 3).deletions
}

test "an excerpt covers the whole span if no row is left over" {
  store = store_of([put_each([1, 2, 9], 5)])
  expect store.excerpt(Query { span: span(0, 8), limit: each(2, 3) }).span == span(0, 8)
  expect store.excerpt(Query { span: span(3, 8), limit: 1 })
    == Excerpt { span: span(3, 8), changes: Changes {} }
}
