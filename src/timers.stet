// When each open read is next to be polled. The earliest is found without looking at the others.
import sorted { SortedMap }
import ./messages { ReadId }

pub data Timer { time: Duration, id: ReadId }

pub type Timers { times: Map<ReadId, Duration>, queue: SortedMap<(Duration, Int, Int), ()> }
  claim @queue.is_valid()
  claim every id: ReadId {
    if @times.get(id) is some(time) { @queue.has((time, id.scan, id.page)) }
  }

pub fn Timers.new() -> Timers { Timers { times: Map(), queue: SortedMap() } }

pub fn Timers.time_of(self, id: ReadId) -> Duration? { @times.get(id) }

// Returns the earliest timer. Of those that tie, it's the one whose scan started first.
pub fn Timers.first(self) -> Timer? {
  claim every id: ReadId {
    if @time_of(id) is some(time) { result is some(timer) and timer.time <= time }
  }

  (time, scan, page) = (try @queue.first()).key
  Timer { time, id: ReadId { scan, page } }
}

// Sets a read's timer, in place of any that it had.
pub fn Timers.set(edit self, id: ReadId, time: Duration) {
  claim every other: ReadId {
    @time_of(other) == if other == id { time } else { (old self).time_of(other) }
  }

  @cancel(id)
  _ = @queue.put((time, id.scan, id.page), ())
  @times[id] = time
}

pub fn Timers.cancel(edit self, id: ReadId) {
  claim every other: ReadId {
    @time_of(other) == if other == id { none } else { (old self).time_of(other) }
  }

  time = @times.swap_remove(id) else return
  _ = @queue.remove((time, id.scan, id.page))
}
