import ./samples { delete, put, put_each, span, store_of }

test "a deletion removes exactly the older rows within its bounds, before or after they arrive" {
  rows = [put(1, 1), put(2, 1), put(3, 5), put(4, 6), put(5, 4), put(6, 1)]
  expect store_of(rows + [delete(2, 5, 5)]).rows.keys() == [1, 3, 4, 6]
  expect store_of([delete(2, 5, 5)] + rows).rows.keys() == [1, 3, 4, 6]
}

test "a late write doesn't replace a newer one" {
  store = store_of([put(1, 2, "new"), put(1, 1, "old")])
  expect store.rows.values() == [Row { key: 1, time: 2, value: "new" }]
}

test "the first and last keys can be written and deleted" {
  lowest = Int.min_value()
  highest = Int.max_value()
  rows = [put(lowest, 1), put(highest, 1)]
  expect store_of(rows).rows.size == 2
  expect store_of(rows + [delete(lowest, highest, 2)]).rows.size == 0
}

test "a full read stops just before the next row, and cuts its deletions there" {
  store = store_of([put_each([1, 2, 9], 5), delete(0, 20, 3)])
  changes = Changes { ..put_each([1, 2], 5), deletions: delete(1, 8, 3).deletions }
  expect store.read(span(1, 99), none, 2)
    == Found { excerpt: Excerpt { span: span(1, 8), changes }, match_count: 2, is_full: true }
}

test "a read covers the whole span if no row is left over" {
  store = store_of([put_each([1, 2, 9], 5)])
  expect store.read(span(0, 8), none, each(2, 3)) is some(found)
    and found.excerpt.span == span(0, 8)
    and not found.is_full
  expect store.read(span(3, 8), none, 1)?.excerpt
    == Excerpt { span: span(3, 8), changes: Changes {} }
}

test "a read that stops at its limit on rows is only full if a match that doesn't fit comes next" {
  store = store_of([put(1, 1, "stuck"), put_each([2, 3], 1), put(4, 1, "stuck")])
  row_limit = each(2, 3)
  expect store.read(span(0, 9), "stuck", 1, row_limit) is some(found)
    and found.excerpt.span == span(0, row_limit)
    and found.is_full == (row_limit == 3)
}

test "a read with no room for matches takes what comes before the first, if anything does" {
  store = store_of([put(1, 1), put(2, 1, "stuck")])
  expect store.read(span(1, 9), "stuck", 0)?.excerpt
    == Excerpt { span: span(1, 1), changes: put(1, 1) }
  expect store.read(span(2, 9), "stuck", 0) is none
}
