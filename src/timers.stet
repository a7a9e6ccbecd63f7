// When each open read or write is next to be polled. The earliest is found without looking at the
// others.
import sorted { SortedMap }

pub data Timer<Id> { time: Duration, id: Id }

pub type Timers<Id: Key + Ordered + Plain> {
  times: Map<Id, Duration>,
  queue: SortedMap<(Duration, Id), ()>,
}
  claim @queue.is_valid()
  claim every id: Id {
    if @times.get(id) is some(time) { @queue.has((time, id)) }
  }

pub fn Timers.new() -> Timers<Id> { Timers { times: Map(), queue: SortedMap() } }

pub fn Timers.time_of(self, id: Id) -> Duration? { @times.get(id) }

// Returns the earliest timer. Of those that tie, it's the one with the least id.
pub fn Timers.first(self) -> Timer<Id>? {
  claim every id: Id {
    if @time_of(id) is some(time) { result is some(timer) and timer.time <= time }
  }

  (time, id) = (try @queue.first()).key
  Timer { time, id }
}

// Sets a timer, in place of any that this id had.
pub fn Timers.set(edit self, id: Id, time: Duration) {
  claim every other: Id {
    @time_of(other) == if other == id { time } else { (old self).time_of(other) }
  }

  if @times.put(id, time) is some(previous) {
    if previous == time { return }
    _ = @queue.remove((previous, id))
  }

  _ = @queue.put((time, id), ())
}

pub fn Timers.cancel(edit self, id: Id) {
  claim every other: Id {
    @time_of(other) == if other == id { none } else { (old self).time_of(other) }
  }

  time = @times.swap_remove(id) else return
  _ = @queue.remove((time, id))
}
