import ./samples { put, replica_of, span, whole }
import ./store { Excerpt, Query }

const id = ReadId { scan: 1, page: 1 }

test "a repair is confirmed, and can't undo a newer write" {
  var replica = replica_of([put(1, 5, "new")])
  expect replica.respond(id, :repair(Frozen.of(put(1, 4, "old")))) == :ack
  expect replica.respond(id, :fetch(Query { span: span(0, 9), limit: 20 })) is :answer(answer)
    and whole(answer) == Excerpt { span: span(0, 9), changes: put(1, 5, "new") }
}

test "a resent repair is confirmed again, and another attempt's is stored too" {
  var replica = Replica.new()
  for _ in 0..2 {
    expect replica.respond(id, :repair(Frozen.of(put(1, 1)))) == :ack
  }

  expect replica.respond(ReadId { ..id, attempt: 2 }, :repair(Frozen.of(put(2, 1)))) == :ack
  expect (put(1, 1).rows + put(2, 1).rows).all(row => replica.store.holds(row))
}
