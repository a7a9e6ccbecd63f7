import ./samples { put, span, store_of }
import ./store { Excerpt, Query }

test "a repair is confirmed, and can't undo a newer write" {
  var store = store_of([put(1, 5, "new")])
  expect respond(edit store, :repair(Frozen.of(put(1, 4, "old")))) == :ack
  expect respond(edit store, :fetch(Query { span: span(0, 9), limit: 20 }))
    == :answer(Excerpt { span: span(0, 9), changes: put(1, 5, "new") })
}
