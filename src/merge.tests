import ./samples { delete, first_answer, keys_of, put, put_each, span, store_of }

fn merge_of_two(limit: Int) -> Merge { Merge.new(Query { span: span(0, 99), limit }, 2) }

// Answers the fetch that the merge wants from this replica next.
fn Merge.hear(edit self, source: Size, replica: Store) {
  query = @next_fetches()[source] else panic("nothing is wanted from this replica")
  expect @add(source, first_answer(replica, query))
}

test "there's no page until every replica has answered" {
  var merge = merge_of_two(2)
  merge.hear(0, store_of([put_each([1, 2, 3], 1)]))
  expect merge.page() is none
  expect merge.next_fetches()[0] is none

  merge.hear(1, store_of([put(2, 2, "new")]))
  expect merge.page() == Page { span: span(0, 2), rows: put(1, 1).rows + put(2, 2, "new").rows }
}

test "a row waits while a replica that's full of deleted rows may have one before it" {
  missed_insert = store_of([delete(1, 2, 2), put_each([8, 9], 1)])
  missed_deletion = store_of([put_each([1, 2, 3, 8, 9], 1)])
  var merge = merge_of_two(2)
  merge.hear(0, missed_insert)
  merge.hear(1, missed_deletion)
  expect merge.page() is none
  expect merge.next_fetches()[0] is none
  expect merge.next_fetches()[1] == Query { span: span(3, 99), limit: 2 }

  merge.hear(1, missed_deletion)
  expect merge.page() == Page { span: span(0, 8), rows: put_each([3, 8], 1).rows }
}

test "a page is short only once every replica has reached the end" {
  deleted = store_of([delete(0, 50, 2)])
  stale = store_of([put_each([1, 2, 3, 4, 5, 6, 7, 60], 1)])
  var merge = merge_of_two(2)
  merge.hear(0, deleted)
  for limit in [2, 2, 4] {
    expect merge.page() is none
    expect merge.next_fetches()[1]?.limit == limit
    merge.hear(1, stale)
  }

  expect merge.page() == Page { span: span(0, 99), rows: put(60, 1).rows }
}

test "an answer that repeats, leaves a gap or overshoots is ignored" {
  var merge = merge_of_two(2)
  expect merge.add(0, first_answer(Store.new(), Query { span: span(0, 5), limit: 2 }))
  wrong = each(span(0, 5), span(0, 9), span(7, 9), span(6, 100))
  expect not merge.add(0, first_answer(Store.new(), Query { span: wrong, limit: 2 }))
}

test "each replica's correction has just what it missed" {
  var merge = merge_of_two(20)
  merge.hear(0, store_of([put_each([1, 2, 3], 1), delete(2, 3, 2), put(5, 1, "old")]))
  merge.hear(1, store_of([put_each([1, 2, 3], 1), put(4, 3), put(5, 4, "new")]))
  expect merge.correction(0) == Changes { rows: put(4, 3).rows + put(5, 4, "new").rows }
  expect merge.correction(1) == delete(2, 3, 2)
}

test "a correction stops where the first replica's answer does" {
  var merge = merge_of_two(2)
  merge.hear(0, store_of([put_each([1, 2, 5], 9)]))
  merge.hear(1, store_of([put_each([1, 7], 9), delete(0, 50, 2)]))
  expect merge.correction(0) == delete(0, 4, 2)
  expect merge.correction(1) == put(2, 9)
}

fn merge_of_two_wanting_x(limit: Int) -> Merge {
  Merge.new(Query { span: span(0, 99), limit, value: "x" }, 2)
}

test "a match that another replica has replaced isn't shown, even if their timestamps tie" {
  newer = put(1, each(1, 2), "y")
  var merge = merge_of_two_wanting_x(2)
  merge.hear(0, store_of([put_each([1, 2], 1)]))
  merge.hear(1, store_of([newer, put(2, 1)]))
  expect merge.page() == Page { span: span(0, 99), rows: put(2, 1).rows }
  expect merge.correction(0) == newer
}

test "a full page stops where an answer does, even if it knows of a match beyond that" {
  var merge = merge_of_two_wanting_x(1)
  merge.hear(0, store_of([put(1, 1), delete(3, 3, 2), delete(5, 5, 2), put(7, 1)]))
  merge.hear(1, store_of([put(9, 1)]))
  expect merge.page() == Page { span: span(0, 4), rows: put(1, 1).rows }
}

test "deletions count toward the size of an extra fetch, and rows with other values don't" {
  others = [put(1, 1, "y"), put(2, 1, "y"), put(3, 1, "y")]
  var merge = merge_of_two_wanting_x(2)
  merge.hear(0, store_of(others + [put(4, 1), delete(5, 5, 2), delete(7, 7, 2), delete(9, 9, 2)]))
  merge.hear(1, Store.new())
  expect merge.next_fetches()[0] == Query { span: span(9, 99), limit: 3, value: "x" }
}

// Whether a replica with these rows is in the first round, when another has answered up to key 4.
fn joins_round(keys: [Key]) -> Bool {
  var merge = merge_of_two(4)
  merge.hear(0, store_of([put_each([1, 2, 3, 4, 5], 1)]))
  merge.hear(1, store_of([put_each(keys, 1)]))
  merge.next_fetches()[1] is not none
}

test "a replica that's ahead joins a round only if all have answered for most of what it sent" {
  expect joins_round([1, 2, 4, 9, 20])
  expect not joins_round([1, 2, 8, 9, 20])
  expect not joins_round([1, 2, 4, 9])  // It has reached the end.
}

test "an answer that's far ahead is merged as the others catch up, and counts in full meanwhile" {
  ahead = store_of([put(1, 1, "y"), put(3, 3, "y"), put(5, 3), put(7, 3, "y"), put(9, 3)])
  behind = store_of([put_each([1, 3, 7, 8], 0)])
  var merge = merge_of_two_wanting_x(2)
  merge.hear(0, ahead)
  merge.hear(1, behind)
  expect merge.views[0].sent_count() == 2 and not merge.views[0].unmerged.is_empty()
  expect merge.page() is none

  merge.hear(1, behind)
  expect merge.views[0].sent_count() == 2 and merge.views[0].unmerged.is_empty()
  expect merge.page() == Page { span: span(0, 8), rows: put(5, 3).rows + put(8, 0).rows }
}
