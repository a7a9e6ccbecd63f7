import random
import ./samples { delete, first_answer, keys_of, put, put_each, span, store_of, whole }
import ./store { Excerpt }

// The size of an answer's parts makes no difference to what it has, so this tries two.
fn whole_answer(store: Store, query: Query) -> Excerpt {
  whole(first_answer(store, query, part_size: each(1, default_part_size)))
}

test "an answer stops just before the deletion that doesn't fit" {
  store = store_of([delete(1, 2, 5), delete(4, 4, 5), delete(7, 9, 5), put(20, 1)])
  answer = whole_answer(store, Query { span: span(0, 99), limit: 2 })
  expect answer.span == span(0, 6) and answer.changes.deletions.size == 2
  expect whole_answer(store, Query { span: span(0, 99), limit: 3 }).span == span(0, 99)
}

test "only matching rows count toward the limit, and the others come along" {
  stuck = [put(2, 2, "stuck"), put(5, 2, "stuck"), put(8, 2, "stuck")]
  store = store_of([put_each([1, 3, 4, 6, 9], 1)] + stuck)
  answer = whole_answer(store, Query { span: span(0, 99), limit: 2, value: "stuck" })
  expect answer.span == span(0, 7) and keys_of(answer.changes.rows) == [1, 2, 3, 4, 5, 6]
  expect whole_answer(store, Query { span: span(0, 99), limit: 3, value: "stuck" }).span
    == span(0, 99)
}

test "a value matches only if every byte does" {
  store = store_of([put(1, 1, "stuck"), put(2, 1, "stuck")])
  value = each("Stuck", "stuc", "stucks")
  expect whole_answer(store, Query { span: span(0, 99), limit: 1, value }).span == span(0, 99)
}

test "deletions stop an answer even if no row has matched" {
  store = store_of([put(1, 1), delete(2, 2, 5), delete(4, 4, 5), put(20, 1, "stuck")])
  expect whole_answer(store, Query { span: span(0, 99), limit: 1, value: "stuck" }).span
    == span(0, 3)
}

test "a deletion that runs through many parts counts once" {
  store = store_of([delete(0, 9, 1), put_each([1, 2, 3, 4, 5], 2), delete(20, 20, 1)])
  answer = whole_answer(store, Query { span: span(0, 99), limit: 1, value: "stuck" })
  expect answer.span == span(0, 19) and answer.changes.deletions == delete(0, 9, 1).deletions
}

test "a part that was kept isn't used once its rows have changed" {
  var store = store_of([put_each([1, 2, 3, 4], 1)]), shelf = Shelf.new(1)
  query = Query { span: span(0, 9), limit: 9 }
  _ = shelf.answer(store, query)

  changes = each(put(0, 2), put(3, 2, "new"), put(9, 2), delete(2, 3, 2))
  shelf.forget(changes)
  store.apply(changes)
  expect whole(shelf.answer(store, query)) == store.everything_in(span(0, 9))
}

type PartSize = Int where 1 <= it <= 4

test "whatever was written and asked before, an answer is what reading the store afresh gives" (
  seed: Int,
  part_size: PartSize,
) {
  var rng = random.new(seed), store = Store.new(), shelf = Shelf.new(part_size)
  values: List<Text?> = ["x", "y", "z", none]
  for time in 1..60 {
    first = rng.below(40)
    keys = span(first, rng.between(first, 39))
    if rng.chance(0.3) {
      value = if rng.chance(0.8) { "x" } else { "y" }
      rows = List.filled_by(keys.last - first + 1, at => Row { key: first + at, time, value })
      changes = if rng.chance(0.3) {
        delete(first, keys.last, rng.below(time))
      } else {
        Changes { rows }
      }

      shelf.forget(changes)
      store.apply(changes)
    } else {
      query = Query { span: keys, limit: rng.between(1, 12), value: values[rng.below(4)] }
      answer = shelf.answer(store, query)
      cut = store.cut_to_deletions(keys, query.limit)
      afresh = store.read(cut, query.value, query.limit)?.excerpt else panic("a row fits")
      expect whole(answer) == afresh
      expect answer.match_count == afresh.changes.rows.count(row => row.matches(query.value))
    }
  }
}
