import ./messages { ReadId }

fn read_of(scan: Int) -> ReadId { ReadId { scan, page: 1 } }

test "the earliest timer is first, and the older scan breaks a tie" {
  var timers = Timers<ReadId>.new()
  timers.set(read_of(3), 5ms)
  timers.set(read_of(1), 9ms)
  timers.set(read_of(2), 5ms)
  expect timers.first() == Timer { time: 5ms, id: read_of(2) }
}

test "a timer that's moved or canceled leaves nothing behind" {
  var timers = Timers<ReadId>.new()
  timers.set(read_of(1), 5ms)
  timers.set(read_of(1), 9ms)
  expect timers.first() == Timer { time: 9ms, id: read_of(1) }

  timers.cancel(read_of(1))
  expect timers.first() is none
}
