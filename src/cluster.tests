import ./records { Key }
import ./samples { delete, keys_of, put, put_each, span }

fn entries_of(steps: [Step]) -> List<Entry> {
  var cluster = Cluster.new(2, 1), entries = List<Entry>()
  cluster.run(steps, entry => entries.push(entry))
  entries
}

fn events_of(steps: [Step]) -> List<Event> { entries_of(steps).map(entry => entry.event) }

fn pages(events: [Event]) -> List<List<Key>> {
  events.filter_map(event => if event is :page(_, page, _, _) { keys_of(page.rows) } else { none })
}

fn failures(events: [Event]) -> List<Failure> {
  events.filter_map(event => if event is :failed(_, _, failure) { failure } else { none })
}

fn repair_count(events: [Event]) -> Int {
  events.count(event => event is :sent(_, _, :repair(_), :first))
}

fn scan_by(limit: Int) -> Action {
  :scan(Scan { query: Query { span: all_keys, limit }, replicas: [0, 1] })
}

// Replica 0 misses an insert, and replica 1 misses a deletion.
fn disagreement() -> List<Step> {
  [
    :run(:plain_write(put_each([1, 2, 3, 4, 5, 6, 8], 1), [0, 1])),
    :run(:plain_write(delete(2, 5, 2), [0])),
    :run(:plain_write(put(7, 3), [1])),
  ]
}

test "a scan reads every page, and leaves nothing for the next scan to repair" {
  once = events_of(disagreement() + [:run(scan_by(2))])
  twice = events_of(disagreement() + [:run(scan_by(2)), :run(scan_by(3))])
  expect pages(twice) == [[1, 6], [7, 8], [1, 6, 7], [8]]
  expect repair_count(once) == 2 and repair_count(twice) == 2
}

test "a lost message of any kind is made up for" {
  lose = Step.run(:inject(:drop(each(:fetch, :answer, :repair, :ack), 1, 2)))
  events = events_of(disagreement() + [lose, :run(scan_by(2))])
  expect events.count(event => event is :lost(_, 1, none)) == 2
  expect pages(events) == [[1, 6], [7, 8]]
}

test "a replica that stays silent fails the page" {
  silence = Step.run(:inject(:drop(each(:fetch, :answer, :repair, :ack), 1, 99)))
  events = events_of(disagreement() + [silence, :run(scan_by(2))])
  expect pages(events).is_empty() and failures(events) == [:timed_out([1])]
}

test "a replica that restarts in time still has its rows" {
  outage: List<Step> = [:after(25ms, :crash(:replica(1))), :after(500ms, :restart(:replica(1)))]
  events = events_of(disagreement() + outage + [:run(scan_by(2))])
  expect events.has(:lost(:fetch, 1, Node.replica(1)))
  expect pages(events) == [[1, 6], [7, 8]]
}

test "a crash of the coordinator fails its scans, and their late answers reach no later scan" {
  events = events_of([
    :run(:inject(:delay(network.Delay { min_ms: 40, max_ms: 40 }))),
    :after(41ms, :crash(:coordinator)),
    :run(scan_by(2)),  // Its empty answers arrive at 80ms.
    :run(scan_by(2)),
    :run(:restart(:coordinator)),
    :run(:inject(:delay(network.Delay { min_ms: 25, max_ms: 25 }))),
    :run(:plain_write(put(1, 1), [0, 1])),
    :run(scan_by(2)),  // It runs from 66ms to 116ms.
  ])
  expect failures(events) == [:coordinator_down, :coordinator_down]
  expect pages(events) == [[1]]
}

test "every reply that arrives just at the deadline counts" {
  // The first page takes 80ms: a fetch, two extra fetches, and then a repair for each replica.
  in_time = events_of(disagreement() + [:run(:set_timeout(80ms)), :run(scan_by(3))])
  expect pages(in_time) == [[1, 6, 7], [8]] and failures(in_time).is_empty()

  late = events_of(disagreement() + [:run(:set_timeout(79ms)), :run(scan_by(3))])
  expect pages(late).is_empty() and failures(late) == [:timed_out([0, 1])]

  // Here each page takes one round trip.
  agreed = Step.run(:plain_write(put_each([1, 2, 3], 1), [0, 1]))
  expect pages(events_of([agreed, :run(:set_timeout(20ms)), :run(scan_by(1))])) == [[1], [2], [3]]
}

test "only repairs are sent at the deadline, and the timeout names who was still needed" {
  stale = Step.run(:plain_write(put(1, 1), [0]))
  events = events_of([stale, :run(:set_timeout(20ms)), :run(scan_by(2))])
  expect repair_count(events) == 1 and failures(events) == [:timed_out([1])]

  // Both are due an extra fetch, and replica 1 gets just a repair.
  unfilled = events_of(disagreement() + [:run(:set_timeout(20ms)), :run(scan_by(2))])
  expect not unfilled.any(event => event is :sent(_, _, _, :extra_fetch))
  expect repair_count(unfilled) == 1 and failures(unfilled) == [:timed_out([0, 1])]

  at_once = events_of([:run(:set_timeout(0ms)), :run(scan_by(2))])
  expect not at_once.any(event => event is :sent(_, _, _, _))
  expect failures(at_once) == [:timed_out([0, 1])]
}

test "a crash of the coordinator just at the deadline sends no repair" {
  hurry: List<Step> = [:run(:set_timeout(30ms)), :after(30ms, :crash(:coordinator))]
  events = events_of(disagreement() + hurry + [:run(scan_by(2))])
  expect repair_count(events) == 0 and failures(events) == [:coordinator_down]
}

test "a failed page's repair can't undo the writes that overtake it" {
  events = events_of([
    :run(:plain_write(put_each([1, 2], 1), [0])),
    :run(:plain_write(delete(3, 4, 2), [0])),
    :run(:set_timeout(20ms)),
    :after(15ms, :inject(:delay(network.Delay { min_ms: 5000, max_ms: 5000 }))),
    :run(scan_by(9)),
    :run(:inject(:delay(network.Delay { min_ms: 10, max_ms: 10 }))),
    :run(:plain_write(put_each([1, 3], 3), [1])),
    :run(:plain_write(delete(2, 2, 3), [1])),
    :wait(5s),
    :run(:show),
  ])
  deletions = delete(2, 2, 3).deletions + delete(3, 4, 2).deletions
  expect failures(events) == [:timed_out([1])]
  expect events.last() == :contents(1, Changes { ..put_each([1, 3], 3), deletions })
}

test "a later page has a whole timeout of its own, and no more" {
  timeout = each(70ms, 5s)
  entries = entries_of([
    :run(:set_timeout(timeout)),
    :run(:plain_write(put_each([1, 2, 3], 1), [0, 1])),
    :after(45ms, :crash(:replica(1))),
    :run(scan_by(1)),  // Its pages start at 10ms, 30ms and 50ms.
  ])
  failed = Event.failed(ReadId { scan: 1, page: 3 }, span(3, all_keys.last), :timed_out([1]))
  expect entries.last() == Entry { time: 50ms + timeout, event: failed }
}

test "a page whose repairs aren't all confirmed fails at its first deadline" {
  silence = Step.run(:inject(:drop(:ack, 1, 99)))
  entries = entries_of(disagreement() + [silence, :run(scan_by(3))])  // The scan starts at 30ms.
  expect entries.any(entry => entry.event is :accepted(_, 0, :ack))

  failed = Event.failed(ReadId { scan: 1, page: 1 }, all_keys, :timed_out([1]))
  expect entries.last() == Entry { time: 1030ms, event: failed }
}

test "each step starts when the one above it has ended, and an `after` holds up nothing" {
  entries = entries_of([
    :run(:inject(:delay(network.Delay { min_ms: 1, max_ms: 30 }))),
    :run(:plain_write(put_each([1, 2], 1), [0, 1])),  // It takes the longest delay.
    :after(7ms, :restart(:replica(0))),
    :after(1h, :restart(:replica(1))),
    :wait(100ms),
    :run(:inject(:delay(network.Delay { min_ms: 5, max_ms: 5 }))),
    :run(scan_by(1)),  // Its two pages take 10ms each.
    :run(:restart(:coordinator)),
  ])
  starts = entries.filter(entry => entry.event is :restarted(_) | :scan_started(_, _))
  expect starts.map(entry => entry.time) == [37ms, 130ms, 150ms, 1h + 30ms]
}

test "a step waits for its own scan, and for no other" {
  entries = entries_of([
    :run(:plain_write(put_each([1, 2, 3], 1), [0, 1])),
    :after(5ms, scan_by(1)),  // This is the second to start, and it ends at 75ms.
    :run(scan_by(2)),         // It runs from 10ms to 50ms.
    :run(:restart(:coordinator)),
  ])
  expect entries.has(Entry { time: 50ms, event: :restarted(:coordinator) })
  expect entries.last() is some(Entry { time: end, event: :page(_, _, true, _) }) and end == 75ms
}

test "scans that time out together all do so before the next step" {
  events = events_of([
    :run(:crash(:replica(1))),
    :after(0ms, scan_by(1)),
    :run(scan_by(1)),
    :run(:crash(:coordinator)),
  ])
  expect failures(events) == [:timed_out([1]), :timed_out([1])]
}

fn write_needing(need: Int, replicas: List<Size>) -> Action {
  :quorum_write(QuorumWrite { changes: Frozen.of(put(1, 1)), replicas, need })
}

// Names the writes and scans that fail or resend, in the order that they do.
fn setbacks(events: [Event]) -> List<Text> {
  events.filter_map(event => match event {
    :write_failed(number, _) | :write_resent(number, _) => "write {number}"
    :failed(id, _, _) | :sent(id, _, _, :resend) => "scan {id.scan}"
    else => none
  })
}

test "when timers tie, writes come before pages, each by number" {
  events = events_of([
    :run(:crash(:replica(1))),
    :run(:set_timeout(150ms)),
    :after(0ms, scan_by(1)),
    :after(0ms, write_needing(2, [0, 1])),
    :after(0ms, scan_by(1)),
    :after(0ms, write_needing(2, [0, 1])),
  ])
  in_order: List<Text> = ["write 1", "write 2", "scan 1", "scan 2"]
  expect setbacks(events) == in_order + in_order
}

// Scan 1 begins its second page after scan 2 has begun its first, and then the coordinator crashes.
fn crash_among_scans() -> List<Step> {
  [
    :run(:plain_write(put_each([1, 2, 3], 1), [0, 1])),
    :after(0ms, scan_by(1)),
    :after(5ms, scan_by(1)),
    :after(22ms, :crash(:coordinator)),
  ]
}

test "a crash fails writes before pages, each by number" {
  expect setbacks(events_of(crash_among_scans())) == ["scan 1", "scan 2"]

  // The first write has ended by then.
  writes = [0ms, 10ms, 11ms].map(delay => Step.after(delay, write_needing(1, [0])))
  expect setbacks(events_of(crash_among_scans() + writes))
    == ["write 2", "write 3", "scan 1", "scan 2"]

  query = Query { span: all_keys, limit: 1 }
  later_scan = Step.after(1s, :scan(Scan { query, replicas: [0], need: 1 }))
  expect setbacks(events_of(crash_among_scans() + [later_scan])) == ["scan 1", "scan 2", "scan 3"]
}
