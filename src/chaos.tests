// Random writes, overlapping scans and faults, with every event checked against the model.
import random { Rng }
import ./cluster { Action, Cluster, Scan, Step }
import ./events { Event, Node }
import ./model { Model, key_count }
import ./network { Delay }
import ./records { Changes, Row, Span, all_keys }
import ./samples { delete }
import ./store { Query }

const all_replicas: List<Size> = [0, 1, 2]

fn some_replicas(edit rng: Rng) -> List<Size> { rng.sample(all_replicas, rng.between(1, 3)) }

fn some_span(edit rng: Rng) -> Span {
  first = rng.below(key_count)
  Span { first, last: rng.between(first, key_count - 1) }
}

// There are few timestamps and values, so that ties are common.
fn some_write(edit rng: Rng) -> Action {
  Span { first, last } = some_span(edit rng)
  time = rng.below(6)
  value = if rng.chance(0.5) { "x" } else { "y" }
  rows = List.filled_by(last - first + 1, offset => Row { key: first + offset, time, value })
  changes = if rng.chance(0.4) { delete(first, last, time) } else { Changes { rows } }
  :write(changes, some_replicas(edit rng))
}

fn some_scan(edit rng: Rng) -> Action {
  span = if rng.chance(0.5) { all_keys } else { some_span(edit rng) }
  query = Query { span, limit: rng.between(1, 4) }
  :scan(Scan { query, replicas: some_replicas(edit rng), is_one_page: rng.chance(0.2) })
}

fn some_steps(seed: Int, has_outages: Bool) -> List<Step> {
  var rng = random.new(seed)
  var steps: List<Step> = [
    :run(:inject(:delay(Delay { min_ms: 0, max_ms: 150 }))),
    :run(:inject(:duplicates(30))),
    :run(:inject(:loss(rng.below(30)))),
    :run(:set_timeout(if has_outages { 1s } else { 1h })),
  ]

  for _ in 0..16 {
    action = if rng.chance(0.7) { some_write(edit rng) } else { some_scan(edit rng) }
    later = Duration.from_ms(rng.below(600))
    steps.push(if rng.chance(0.5) { :after(later, action) } else { :run(action) })
    if has_outages and rng.chance(0.15) {
      node: Node = if rng.chance(0.25) { :coordinator } else { :replica(rng.below(3)) }
      steps.push(:after(later, :crash(node)))
      steps.push(:after(later + Duration.from_ms(rng.below(1500)), :restart(node)))
    }
  }

  steps
}

fn checked_events(steps: [Step], seed: Int) -> List<Event> {
  var cluster = Cluster.new(3, seed), model = Model.new(3), events = List<Event>()
  cluster.run(steps, entry => {
    model.observe(entry.event)
    events.push(entry.event)
  })

  expect model.is_idle()
  events
}

test "every page follows the rules, whatever fails" (seed: Int) {
  set_time_limit(120s)
  _ = checked_events(some_steps(seed, true) + [:run(:show)], seed)
}

test "given time, every scan ends, and one full scan leaves the replicas the same" (seed: Int) {
  set_time_limit(120s)
  full_scan =
    Step.run(:scan(Scan { query: Query { span: all_keys, limit: 3 }, replicas: all_replicas }))
  ending: List<Step> = [:wait(2h), full_scan, :run(:show), full_scan]
  events = checked_events(some_steps(seed, false) + ending, seed)
  expect not events.any(event => event is :failed(_, _, _))

  shown = events.filter_map(event => if event is :contents(_, changes) { changes } else { none })
  expect shown.size == 3 and shown.all(changes => changes == shown[0])

  shown_at = events.find_where(event => event is :contents(_, _)) else panic("they were shown")
  rescan = events[shown_at..]
  expect not rescan.any(event => event is :sent(_, _, :repair(_), _))

  // Replicas that agree only need an extra fetch for deletions that don't fit in one answer.
  expect shown[0].deletions.size > 3
    or not rescan.any(event => event is :sent(_, _, _, :extra_fetch))
}

test "the random runs reach the hard cases" {
  set_time_limit(120s)
  var events = List<Event>()
  for seed in 0..40 { events.append(checked_events(some_steps(seed, true), seed)) }
  expect events.count(event => event is :sent(_, _, _, :extra_fetch)) >= 20
  expect events.count(event => event is :sent(_, _, :repair(_), :resend)) >= 20
  expect events.any(event => event is :failed(_, _, :timed_out(_)))
  expect events.any(event => event is :failed(_, _, :coordinator_down))
}
