// Random writes, overlapping scans and faults, with every event checked against the model.
import random { Rng }
import ./cluster { Action, Cluster, Step }
import ./events { Event, Node }
import ./messages { QuorumWrite, Scan }
import ./model { Model, key_count }
import ./network { Delay }
import ./records { Changes, Row, Span, all_keys }
import ./samples { delete, put_each, whole }
import ./shelf { default_part_size }
import ./store { Limit, Query }

type ReplicaCount = Int where 1 <= it <= 6

fn all_replicas(count: ReplicaCount) -> List<Size> { List.filled_by(count, replica => replica) }

fn some_replicas(edit rng: Rng, count: ReplicaCount) -> List<Size> {
  rng.sample(all_replicas(count), rng.between(1, count))
}

fn some_span(edit rng: Rng) -> Span {
  first = rng.below(key_count)
  Span { first, last: rng.between(first, key_count - 1) }
}

// There are few timestamps and values, so that ties are common.
fn some_write(edit rng: Rng, count: ReplicaCount) -> Action {
  Span { first, last } = some_span(edit rng)
  time = rng.below(6)
  value = if rng.chance(0.5) { "x" } else { "y" }
  rows = List.filled_by(last - first + 1, offset => Row { key: first + offset, time, value })
  changes = if rng.chance(0.4) { delete(first, last, time) } else { Changes { rows } }
  :plain_write(changes, some_replicas(edit rng, count))
}

fn some_scan(edit rng: Rng, count: ReplicaCount) -> Action {
  span = if rng.chance(0.5) { all_keys } else { some_span(edit rng) }
  query = Query { span, limit: rng.between(1, 4) }
  :scan(Scan { query, replicas: some_replicas(edit rng, count), is_one_page: rng.chance(0.2) })
}

// With a fixed delay, replies often arrive together, and just at a deadline or a resend.
fn some_delay(edit rng: Rng) -> Delay {
  if rng.chance(0.7) { Delay { min_ms: 0, max_ms: 150 } } else { Delay { min_ms: 25, max_ms: 25 } }
}

fn some_steps(seed: Int, count: ReplicaCount, has_outages: Bool) -> List<Step> {
  var rng = random.new(seed)

  // An extra fetch takes rows that only some replicas know to be deleted, so often start with rows.
  old_rows = put_each(List.filled_by(key_count, key => key), 0)
  var steps: List<Step> = [
    :run(:plain_write(if rng.chance(0.5) { old_rows } else { Changes {} }, all_replicas(count))),
    :run(:inject(:delay(some_delay(edit rng)))),
    :run(:inject(:duplicates(30))),
    :run(:inject(:loss(rng.below(30)))),
    :run(:set_timeout(if has_outages { 1s } else { 1h })),
  ]

  for _ in 0..16 {
    action = if rng.chance(0.7) { some_write(edit rng, count) } else { some_scan(edit rng, count) }
    later = Duration.from_ms(rng.below(600))
    steps.push(if rng.chance(0.5) { :after(later, action) } else { :run(action) })
    if has_outages and rng.chance(0.15) {
      node: Node = if rng.chance(0.25) { :coordinator } else { :replica(rng.below(count)) }
      steps.push(:after(later, :crash(node)))
      steps.push(:after(later + Duration.from_ms(rng.below(1500)), :restart(node)))
    }

    if has_outages and rng.chance(0.1) {
      steps.push(
        :after(later, :set_timeout(50ms * rng.below(if rng.chance(0.5) { 5 } else { 40 })))
      )
    }
  }

  steps
}

// Replicas that disagree, and a timeout that allows just a few round trips, or parts of them.
fn hurried_start(edit rng: Rng, count: ReplicaCount) -> List<Step> {
  old_rows = put_each(List.filled_by(key_count, key => key), 0)
  var steps: List<Step> = [:run(:plain_write(old_rows, all_replicas(count)))]
  for _ in 0..rng.between(1, 6) { steps.push(:run(some_write(edit rng, count))) }
  steps + [:run(:set_timeout(10ms * rng.between(2, 7)))]
}

fn map_actions(steps: [Step], change: fn(Action) -> Action) -> List<Step> {
  steps.map(step => match step {
    :run(action) => Step.run(change(action))
    :after(delay, action) => Step.after(delay, change(action))
    :wait(duration) => Step.wait(duration)
  })
}

// Gives most of the writes and scans a `need`.
fn with_needs(steps: [Step], seed: Int) -> List<Step> {
  var rng = random.new(~seed)
  map_actions(steps, action => with_need(edit rng, action))
}

fn with_need(edit rng: Rng, action: Action) -> Action {
  if rng.chance(0.2) { return action }
  match action {
    :plain_write(changes, replicas) => {
      :quorum_write(QuorumWrite {
        changes: Frozen.of(changes),
        replicas,
        need: rng.between(1, replicas.size),
      })
    }
    :scan(scan) => :scan(Scan { ..scan, need: rng.between(1, scan.replicas.size) })
    else => action
  }
}

// Gives most of the scans a `where`.
fn with_values(steps: [Step], seed: Int) -> List<Step> {
  var rng = random.new(seed ^ 1)
  map_actions(steps, action => with_value(edit rng, action))
}

// No row ever has the value z.
fn with_value(edit rng: Rng, action: Action) -> Action {
  :scan(scan) = action else return action
  values: List<Text?> = ["x", "x", "y", "y", "z", none]
  :scan(Scan { ..scan, query: Query { ..scan.query, value: values[rng.below(values.size)] } })
}

// Writes and scans whose needs add up to one more than the number of replicas, among losses and
// outages. The timeout is short, so that pages often start over.
fn overlapping_quorums(seed: Int, count: ReplicaCount) -> List<Step> {
  var rng = random.new(seed)
  write_need = rng.between(1, count)
  var steps = hurried_start(edit rng, count) + [
    :run(:set_timeout(Duration.from_ms(100 * rng.between(1, 6) + rng.below(2)))),
    :run(:inject(:delay(some_delay(edit rng)))),
    :run(:inject(:duplicates(30))),
    :run(:inject(:loss(rng.below(25)))),
  ]

  for _ in 0..12 {
    replicas = rng.sample(all_replicas(count), count)
    asked = if rng.chance(0.5) { some_write(edit rng, count) } else { some_scan(edit rng, count) }
    action: Action = match asked {
      :plain_write(changes, _) =>
        :quorum_write(QuorumWrite { changes: Frozen.of(changes), replicas, need: write_need })
      :scan(scan) => :scan(Scan { ..scan, replicas, need: count + 1 - write_need })
      else => asked
    }

    // Keep the replicas disagreeing, and have some go silent when they're repaired.
    if rng.chance(0.5) { steps.push(:run(some_write(edit rng, count))) }
    if rng.chance(0.5) {
      steps.push(:run(:inject(:drop(if rng.chance(0.5) { :repair } else { :ack }, replicas[0], 3))))
    }

    later = 25ms * rng.below(8)
    if rng.chance(0.3) {
      node: Node = if rng.chance(0.1) { :coordinator } else { :replica(rng.below(count)) }
      steps.push(:after(later, :crash(node)))
      steps.push(:after(later + 25ms * rng.below(16), :restart(node)))
    }

    steps.push(if rng.chance(0.3) { :after(later, action) } else { :run(action) })
  }

  steps
}

fn actions_of(steps: [Step]) -> List<Action> {
  steps.filter_map(step => match step {
    :run(action) | :after(_, action) => action
    :wait(_) => none
  })
}

// The model learns what was asked for from the events, so they have to repeat the steps exactly.
fn expect_steps_were_taken(steps: [Step], events: [Event]) {
  asked = actions_of(steps)
    .filter(action => action is :plain_write(_, _) | :quorum_write(_) | :scan(_) | :set_timeout(_))
  taken = events.filter_map(event => match event {
    :plain_write(changes, replicas) => Action.plain_write(changes, replicas)
    :write_started(_, write) => Action.quorum_write(write)
    :scan_started(_, scan) => Action.scan(scan)
    :timeout_set(timeout) => Action.set_timeout(timeout)
    else => none
  })

  expect taken.size == asked.size
  for action in asked {
    expect taken.count(other => other == action) == asked.count(other => other == action)
  }
}

// A replica only misses a write if that was reported as lost.
fn expect_writes_arrived(events: [Event], replica: Size) {
  missed = events.count(event => {
    event is :plain_write(changes, to)
      and to.has(replica)
      and not events.has(:stored(replica, Frozen.of(changes)))
  })

  expect missed <= events.count(event => event is :lost(:write, to, _) and to == replica)
}

// The same goes for a repair, even if its page has failed.
fn expect_repairs_arrived(events: [Event], replica: Size) {
  missed = events.count(event => {
    event is :sent(_, to, :repair(changes), :first)
      and to == replica
      and not events.has(:stored(replica, changes))
  })

  expect missed <= events.count(event => event is :lost(:repair, to, _) and to == replica)
}

// There are few keys, so answers only come in parts, and share them, if the parts are tiny. The
// size is drawn at random so that it doesn't follow the count of replicas, which may come from the
// seed.
fn some_part_size(seed: Int) -> Limit {
  var rng = random.new(seed ^ 2)
  [1, 2, default_part_size][rng.below(3)]
}

fn checked_events(steps: [Step], seed: Int, count: ReplicaCount) -> List<Event> {
  var cluster = Cluster.new(count, seed, some_part_size(seed))
  var model = Model.new(count)
  var events = List<Event>()
  cluster.run(steps, entry => {
    model.observe(entry)
    events.push(entry.event)
  })

  expect model.is_idle()
  expect_steps_were_taken(steps, events)
  for replica in all_replicas(count) {
    expect_writes_arrived(events, replica)
    expect_repairs_arrived(events, replica)
  }

  events
}

fn rows_shown(events: [Event]) -> List<Row> {
  events
    .filter_map(event => if event is :page(_, page, _, _) { page } else { none })
    .flat_map(page => page.rows)
}

fn apart_from_needs(events: [Event]) -> List<Event> {
  events.map(event => match event {
    :scan_started(number, scan) => Event.scan_started(number, Scan { ..scan, need: none })
    :page(id, page, is_last, _) => Event.page(id, page, is_last, none)
    else => event
  })
}

test "every page follows the rules, whatever fails" (seed: Int, count: ReplicaCount) {
  set_time_limit(120s)
  _ = checked_events(some_steps(seed, count, true) + [:run(:show)], seed, count)
}

test "steps with `need` follow the rules, whatever fails" (seed: Int, count: ReplicaCount) {
  set_time_limit(120s)
  _ = checked_events(with_needs(some_steps(seed, count, true), seed) + [:run(:show)], seed, count)
}

test "a page reflects each confirmed write whose quorum it overlaps" (
  seed: Int,
  count: ReplicaCount,
) {
  set_time_limit(120s)
  _ = checked_events(overlapping_quorums(seed, count), seed, count)
}

test "scans with `where` follow the rules, whatever fails" (seed: Int, count: ReplicaCount) {
  set_time_limit(120s)
  steps = with_values(some_steps(seed, count, true), seed)
  _ = checked_events(steps + [:run(:show)], seed, count)
  _ = checked_events(with_needs(steps, seed) + [:run(:show)], seed, count)
}

test "a page with `where` reflects each confirmed write whose quorum it overlaps" (
  seed: Int,
  count: ReplicaCount,
) {
  set_time_limit(120s)
  _ = checked_events(with_values(overlapping_quorums(seed, count), seed), seed, count)
}

test "a scan with `where` finds just what searching a plain scan's pages would" (
  seed: Int,
  count: ReplicaCount,
) {
  set_time_limit(120s)
  var rng = random.new(seed)
  start = hurried_start(edit rng, count) + [:run(:set_timeout(1s))]
  query = Query { span: all_keys, limit: rng.between(1, 4) }
  plain = Scan { query, replicas: some_replicas(edit rng, count) }
  everything = rows_shown(checked_events(start + [:run(:scan(plain))], seed, count))
  for value in ["x", "y"] {
    scan = Scan { ..plain, query: Query { ..query, value } }
    expect rows_shown(checked_events(start + [:run(:scan(scan))], seed, count))
      == everything.filter(row => row.value == value)
  }
}

test "a scan that needs all its replicas does just what a plain one does" (
  seed: Int,
  count: ReplicaCount,
) {
  set_time_limit(120s)
  plain = some_steps(seed, count, true)
  needy = plain.map(step => match step {
    :run(:scan(scan)) => Step.run(:scan(Scan { ..scan, need: scan.replicas.size }))
    else => step
  })

  expect apart_from_needs(checked_events(needy, seed, count))
    == apart_from_needs(checked_events(plain, seed, count))
}

test "given time, every scan ends, and one full scan leaves the replicas the same" (
  seed: Int,
  count: ReplicaCount,
) {
  set_time_limit(120s)
  query = Query { span: all_keys, limit: 3 }
  full_scan = Step.run(:scan(Scan { query, replicas: all_replicas(count) }))
  ending: List<Step> = [:wait(2h), full_scan, :run(:show), full_scan]
  events = checked_events(some_steps(seed, count, false) + ending, seed, count)
  expect not events.any(event => event is :failed(_, _, _))

  shown = events.filter_map(event => if event is :contents(_, changes) { changes } else { none })
  expect shown.size == count and shown.all(changes => changes == shown[0])

  shown_at = events.find_where(event => event is :contents(_, _)) else panic("they were shown")
  rescan = events[shown_at..]
  expect not rescan.any(event => event is :sent(_, _, :repair(_), _))

  // Replicas that agree only need an extra fetch for deletions that don't fit in one answer.
  expect shown[0].deletions.size > 3
    or not rescan.any(event => event is :sent(_, _, _, :extra_fetch))
}

test "hurried scans follow the rules, however late their repairs arrive" (
  seed: Int,
  count: ReplicaCount,
) {
  set_time_limit(120s)
  var rng = random.new(seed)
  var steps = hurried_start(edit rng, count)
  steps.push(:run(:inject(:duplicates(30))))
  steps.push(:run(:inject(:loss(rng.below(10)))))
  for _ in 0..6 {
    // A scan often runs with one delay, and sends its last repairs with a much longer one.
    slow = Delay { min_ms: 0, max_ms: 300 }
    steps.push(:run(:inject(:delay(Delay { min_ms: u32(rng.between(9, 10)), max_ms: 10 }))))
    steps.push(:after(10ms * rng.below(8), :inject(:delay(slow))))
    steps.push(:after(10ms * rng.below(8), some_write(edit rng, count)))
    if rng.chance(0.3) { steps.push(:after(0ms, some_scan(edit rng, count))) }
    steps.push(:run(some_scan(edit rng, count)))
  }

  _ = checked_events(steps + [:wait(1s), :run(:show)], seed, count)
}

test "with no faults, retries end in a page unless there are too many deletions to cross" (
  seed: Int,
  count: ReplicaCount,
) {
  set_time_limit(120s)
  var rng = random.new(seed)
  query = Query { span: all_keys, limit: rng.between(1, 4) }
  retry = Step.run(:scan(Scan { query, replicas: all_replicas(count), is_one_page: true }))

  // Each try that fails has to get at least one key further.
  steps = hurried_start(edit rng, count) + List.filled(key_count + 2, retry) + [:run(:show)]
  events = checked_events(steps, seed, count)
  outcomes = events.filter(event => event is :page(_, _, _, _) | :failed(_, _, _))
  expect outcomes.last() is some(:page(_, _, _, _)) or events.all(event => match event {
    :contents(_, changes) => changes.deletions.size >= query.limit
    else => true
  })
}

// Returns how long a page takes to cross 1,000 rows that only the first replica knows to be
// deleted, when each replica has missed some of them by this chance.
fn time_to_cross(seed: Int, count: ReplicaCount, chance: F64) -> Duration {
  var rng = random.new(seed), cluster = Cluster.new(count, seed), steps = List<Step>()
  for replica in all_replicas(count) {
    keys = List.filled_by(1000, key => key).filter(_ => not rng.chance(chance))
    steps.push(:run(:plain_write(put_each(keys, 1), [replica])))
  }

  scan = Scan { query: Query { span: all_keys, limit: 20 }, replicas: all_replicas(count) }
  steps.extend([:run(:plain_write(delete(0, 999, 2), [0])), :run(:scan(scan))])

  var started = 0ms, shown: Duration? = none
  cluster.run(steps, entry => {
    if entry.event is :scan_started(_, _) { started = entry.time }
    if entry.event is :page(_, _, _, _) { shown = entry.time }
  })

  (shown else panic("the page failed")) - started
}

test "replicas that differ a little cost a page one more round trip at most" (
  seed: Int,
  count: ReplicaCount,
) {
  set_time_limit(120s)
  expect time_to_cross(seed, count, 0.05) <= time_to_cross(seed, count, 0.0) + 20ms
}

test "the random runs reach the hard cases" {
  set_time_limit(120s)
  var events = List<Event>()
  for seed in 0..60 {
    count = 1 + seed % 6
    events.append(checked_events(some_steps(seed, count, true), seed, count))
  }

  expect events.count(event => event is :scan_started(_, scan) and scan.replicas.size > 3) >= 20
  expect events.count(event => event is :page(id, _, _, _) and id.page > 1) >= 20
  expect events.count(event => event is :sent(_, _, _, :extra_fetch)) >= 20
  expect events.count(event => event is :sent(_, _, :repair(_), :resend)) >= 20
  expect events.any(event => event is :failed(_, _, :timed_out(_)))
  expect events.any(event => event is :failed(id, _, :timed_out(_)) and id.page > 1)
  expect events.any(event => event is :failed(_, _, :coordinator_down))
}

test "the random runs with `need` reach the hard cases" {
  set_time_limit(120s)
  var events = List<Event>()
  for seed in 0..60 {
    count = 1 + seed % 6
    events.append(checked_events(with_needs(some_steps(seed, count, true), seed), seed, count))
    events.append(checked_events(overlapping_quorums(seed, count), seed, count))
  }

  expect events.count(event => event is :write_confirmed(_, replicas) and replicas.size > 1) >= 20
  expect events.count(event => event is :write_resent(_, _)) >= 20
  expect events.any(event => event is :write_failed(_, :timed_out(_)))
  expect events.any(event => event is :write_failed(_, :coordinator_down))
  expect events.count(event => event is :started_over(_, _, _)) >= 20
  expect events.any(event => event is :started_over(_, silent, _) and silent.size > 1)
  expect events.any(event => event is :page(id, _, _, _) and id.attempt > 1 and id.page > 1)
  expect events.any(event => event is :failed(id, _, :timed_out(_)) and id.attempt > 1)
}

test "the random runs with `where` reach the hard cases" {
  set_time_limit(120s)
  var extra_fetches = 0, stale_matches = 0, restarts = 0
  for seed in 0..60 {
    count = 1 + seed % 6
    events = checked_events(with_values(overlapping_quorums(seed, count), seed), seed, count)
    for event in events {
      :scan_started(number, Scan { query: Query { value: some(value), .. }, .. }) =
        event else continue
      extra_fetches += events.count(
        other => other is :sent(id, _, _, :extra_fetch) and id.scan == number
      )
      restarts += events.count(other => other is :started_over(id, _, _) and id.scan == number)

      // One replica sent a matching row, and another sent the row that replaces it.
      heard = events.flat_map(other => match other {
        :accepted(id, _, :answer(answer)) if id.scan == number => whole(answer).changes.rows
        else => List<Row>()
      })

      stale_matches += heard.count(row => {
        row.value == value and heard.any(newer => newer.replaces(row) and newer.value != value)
      })
    }
  }

  expect extra_fetches >= 20 and stale_matches >= 20 and restarts >= 20
}
