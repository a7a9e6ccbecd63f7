import ./messages { ReadId }
import ./records { Changes }

fn write_to(replica: Size) -> Message {
  Message { replica, body: :plain_write(Frozen.of(Changes {})) }
}

// Sends a write to each of replicas 0 to 99, and returns them in the order that they arrive.
fn arrivals(fault: Fault, seed: Int = 1) -> List<Size> {
  var network = Network.new(seed), replicas = List<Size>()
  network.inject(fault)
  for replica in 0..100 { _ = network.send(0ms, write_to(replica)) }
  while network.receive(1h) is some(message) { replicas.push(message.replica) }
  replicas
}

test "a message arrives after its delay" {
  var network = Network.new(1)
  expect network.send(5ms, write_to(0))
  expect network.next_arrival() == 15ms
  expect network.receive(14ms) is none
  expect network.receive(15ms) == write_to(0)
  expect network.next_arrival() is none
}

test "messages are lost, repeated and reordered as asked" {
  expect arrivals(:loss(0)) == List.filled_by(100, replica => replica)
  expect 50 < arrivals(:loss(30)).size < 90
  expect arrivals(:loss(100)).is_empty()
  expect arrivals(:duplicates(100)).size == 200
  expect not arrivals(:delay(Delay { min_ms: 1, max_ms: 50 })).is_sorted()
}

test "a seed repeats its run" {
  expect arrivals(:loss(50), 7) == arrivals(:loss(50), 7)
  expect arrivals(:loss(50), 7) != arrivals(:loss(50), 8)
}

test "a drop loses just so many messages of one kind, for one replica" {
  var network = Network.new(1)
  network.inject(:drop(:write, 1, 2))
  expect network.send(0ms, write_to(0))
  expect network.send(0ms, Message { replica: 1, body: :reply(ReadId { scan: 1, page: 1 }, :ack) })
  expect not network.send(0ms, write_to(1)) and not network.send(0ms, write_to(1))
  expect network.send(0ms, write_to(1))
}

test "a drop replaces what's left of an earlier one" {
  var network = Network.new(1)
  network.inject(:drop(:write, 0, 3))
  network.inject(:drop(:write, 0, 1))
  expect not network.send(0ms, write_to(0)) and network.send(0ms, write_to(0))
}
