import ./samples { put }

fn write_to(replicas: List<Size>) -> OpenWrite {
  OpenWrite.new(QuorumWrite { changes: Frozen.of(put(1, 1)), replicas, need: 2 }, 250ms)
}

test "a write takes acks from different replicas, and names them in the order listed" {
  var open = write_to([2, 0, 1])
  expect open.receive_ack(1) and not open.receive_ack(1)
  expect open.confirmed_by() is none and open.awaited() == [2, 0]
  expect open.receive_ack(2) and open.confirmed_by() == [2, 1]
}

test "a write is polled every 100ms, and at its deadline" {
  open = write_to([0, 1])
  expect open.next_poll(100ms) == 200ms and open.next_poll(200ms) == 250ms
}
