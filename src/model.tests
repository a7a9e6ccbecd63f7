// A slow, plain reading of the rules in NOTES.md, which watches a cluster's events and objects to
// any that breaks one. It keeps every change in a list, and uses none of the program's logic.
// It works out what each page has to be from the scan that was asked for.
import ./coordinator { Reason }
import ./events { Entry, Event, Failure, Node }
import ./merge { Page }
import ./messages { QuorumWrite, ReadId, Reply, Request, Scan }
import ./records { Changes, Key, Row, Span }
import ./samples { whole }
import ./store { Excerpt, Query }

// The model only knows of keys from 0 to just below this.
pub const key_count = 16

// What some changes say about one key.
data Cell { row: Row?, deleted_at: Int }

fn cell(history: [Changes], key: Key) -> Cell {
  deletions = history.flat_map(changes => changes.deletions)
  covering = deletions.filter(deletion => deletion.span.first <= key <= deletion.span.last)
  deleted_at = covering.map(deletion => deletion.time).max() else 0
  versions = history.flat_map(changes => changes.rows.filter(row => row.key == key))
  survivors = versions.filter(row => not (row.time < deleted_at))
  Cell { row: survivors.sorted_by(row => (row.time, row.value[..])).last(), deleted_at }
}

fn cells(history: [Changes], span: Span) -> List<Cell> {
  var found = List<Cell>()
  for key in 0..key_count {
    if span.first <= key <= span.last { found.push(cell(history, key)) }
  }

  found
}

fn is_wanted(row: Row, scan: Scan) -> Bool {
  match scan.query.value {
    some(value) => row.value.bytes == value.bytes
    none => true
  }
}

fn wanted_row(found: Cell, scan: Scan) -> Row? {
  if found.row is some(row) and is_wanted(row, scan) { row } else { none }
}

fn wanted_count(changes: Changes, scan: Scan) -> Int {
  changes.rows.count(row => is_wanted(row, scan))
}

// A request that has had no reply yet.
data Pending { request: Request, resend_at: Duration, start_over_at: Duration? }

// A write, and how many replicas confirmed it.
data Confirmed { changes: Changes, count: Int }

// A page that's being read.
data Reading {
  scan: Scan,              // It has just the keys that earlier pages didn't cover.
  consulted: List<Size>,   // All that are listed, until `need` of them have answered.
  started_at: List<Size>,  // How long each replica's history was.
  confirmed_before: List<Confirmed>,
  timeout: Duration,
  deadline: Duration,
  pending: Map<Size, Pending> = Map(),
  round: List<Size> = [],   // Those that are due an extra fetch now, and haven't been sent it.
  last_heard_at: Duration,  // When its latest reply came, or else when it started.
  answers: List<(Size, Excerpt)> = [],
  repairs: Map<Size, Changes> = Map(),
  last_repaired: List<Size> = [],  // The repairs that it sent as it timed out or started over.
}

// Returns the first key that a replica hasn't answered for.
fn Reading.next_key(self, replica: Size) -> i128 {
  var next_key = i128(@scan.query.span.first)
  for (from, answer) in @answers {
    if from == replica and answer.span.first == next_key { next_key = i128(answer.span.last) + 1 }
  }

  next_key
}

// Returns the first key that some consulted replica hasn't answered for.
fn Reading.frontier(self) -> i128 {
  @consulted.map(replica => @next_key(replica)).min() else panic("a scan has a replica")
}

fn Reading.heard(self) -> List<Changes> { @answers.map(((_, answer)) => answer.changes) }

fn Reading.heard_from(self, replica: Size) -> List<Changes> {
  @answers.filter(((from, _)) => from == replica).map(((_, answer)) => answer.changes)
}

fn Reading.is_choosing(self) -> Bool { @scan.need is some(need) and @consulted.size > need }

fn Reading.has_spare(self) -> Bool { @scan.need is some(need) and @scan.replicas.size > need }

// Returns the replicas whose extra fetch or repair has just gone unanswered for too long.
fn Reading.silent(self, now: Duration) -> List<Size> {
  @consulted.filter(replica => @pending.get(replica) is some(sent) and sent.start_over_at == now)
}

// Whether the keys that all have answered for fill the page, or reach the end of the range.
fn Reading.is_certain(self) -> Bool {
  Query { span, limit, value: _ } = @scan.query
  if @frontier() == span.first { return false }
  answered = cells(@heard(), Span { first: span.first, last: Int(@frontier() - 1) })
  @frontier() > span.last or answered.count(found => wanted_row(found, @scan) is not none) >= limit
}

// Returns the first key of each matching row and each deletion that a replica has sent.
fn Reading.beginnings(self, replica: Size) -> List<Key> {
  @heard_from(replica).flat_map(changes => {
    changes.rows.filter(row => is_wanted(row, @scan)).map(row => row.key)
      + changes.deletions.map(deletion => deletion.span.first)
  })
}

fn Reading.next_round(self) -> List<Size> {
  @consulted.filter(replica => {
    within = @beginnings(replica).count(key => key < @frontier())
    beyond = @beginnings(replica).size - within
    @next_key(replica) == @frontier()
      or (@next_key(replica) <= @scan.query.span.last and within > beyond)
  })
}

fn Reading.see_extra_fetch(edit self, replica: Size, query: Query) {
  expect not @round.is_empty() and @round.remove(0) == replica
  expect query.span.first == @next_key(replica)
  expect query.span.last == @scan.query.span.last and query.value == @scan.query.value
  expect query.limit == max(@scan.query.limit, @beginnings(replica).size)
}

// A repair only has what was heard, among the keys that all have answered for.
fn Reading.expect_right_repair(self, repair: Changes) {
  expect repair.rows.size + repair.deletions.size > 0
  for key in 0..key_count {
    wanted = cell(if key < @frontier() { @heard() } else { [] }, key)
    given = cell([repair], key)
    expect given.row is none or given.row == wanted.row
    expect given.deleted_at == 0 or given.deleted_at == wanted.deleted_at
  }
}

// A write with `need` that hasn't ended.
data Writing {
  write: QuorumWrite,
  started_at: List<Size>,  // How long each replica's history was.
  deadline: Duration,
  resend_at: Map<Size, Duration>,  // It has just the replicas that haven't been heard from.
}

fn Writing.heard_from(self) -> List<Size> {
  @write.replicas.filter(replica => not @resend_at.has(replica))
}

pub type Model {
  now: Duration = 0ms,
  timeout: Duration = 1s,
  down: Set<Node> = Set(),
  written: List<Changes> = [],
  addressed: List<(Size, Changes)> = [],  // The writes and repairs that were sent to each replica.
  histories: List<List<Changes>>,
  write_count: Int = 0,
  writings: Map<Int, Writing> = Map(),
  confirmed: List<Confirmed> = [],
  scan_count: Int = 0,
  readings: Map<ReadId, Reading> = Map(),
  // A page that has sent its last repairs, and has yet to fail or start over.
  failing: ReadId? = none,
}

pub fn Model.new(replica_count: Size) -> Model {
  Model { histories: List.filled(replica_count, List<Changes>()) }
}

// Whether every write has ended, and every scan has reached its last page or failed.
pub fn Model.is_idle(self) -> Bool { @writings.is_empty() and @readings.is_empty() }

pub fn Model.observe(edit self, entry: Entry) {
  if entry.time != @now { @pass_time(entry.time) }
  if @failing is some(id) { expect is_part_of_timeout(entry.event, id) }
  match entry.event {
    :plain_write(changes, replicas) => {
      @written.push(changes)
      for replica in replicas { @addressed.push((replica, changes)) }
    }
    :write_started(number, write) => @start_write(number, write)
    :write_resent(number, replica) => @see_write_resent(number, replica)
    :write_acked(number, replica) => @see_write_ack(number, replica)
    :write_confirmed(number, replicas) => @see_confirmation(number, replicas)
    :write_failed(number, failure) => @see_write_failure(number, failure)
    :stored(replica, changes) => {
      expect not @down.has(:replica(replica)) and @addressed.has((replica, changes))
      @expect_was_written(changes)
      @histories[replica].push(changes)
    }
    :scan_started(number, scan) => {
      @scan_count += 1
      expect number == @scan_count
      @start_page(ReadId { scan: number, page: 1 }, scan)
    }
    :sent(id, replica, request, reason) => @see_request(id, replica, request, reason)
    :accepted(id, replica, reply) => @see_reply(id, replica, reply)
    :page(id, page, is_last, from) => @see_page(id, page, is_last, from)
    :failed(id, unread, failure) => @see_failure(id, unread, failure)
    :chose(id, replicas) => expect @readings.get(id) is some(one) and one.consulted == replicas
    :started_over(id, silent, order) => @see_start_over(id, silent, order)
    :lost(_, _, down) => if down is some(node) { expect @down.has(node) }
    :crashed(node) => @down.add(node)
    :restarted(node) => @down.swap_remove(node)
    :timeout_set(timeout) => @timeout = timeout
    :contents(replica, changes) => {
      span = Span { first: 0, last: key_count }
      expect cells([changes], span) == cells(@histories[replica], span)
    }
  }
}

fn is_part_of_timeout(event: Event, failing: ReadId) -> Bool {
  match event {
    :sent(id, _, :repair(_), :first) | :failed(id, _, :timed_out(_)) => id == failing
    :started_over(id, _, _) => id == failing
    :lost(:repair, _, none) => true
    else => false
  }
}

// Nothing that's owed may be put off.
fn Model.pass_time(edit self, time: Duration) {
  expect time > @now
  for _, writing in @writings {
    expect not @down.has(:coordinator)
    expect time <= writing.deadline and writing.heard_from().size < writing.write.need
    expect writing.resend_at.all((_, resend_at) => time <= resend_at)
  }

  for _, reading in @readings {
    expect not @down.has(:coordinator)
    expect time <= reading.deadline
    expect not reading.pending.is_empty() and reading.round.is_empty()
    expect reading.pending.all((_, pending) => time <= pending.resend_at)
    expect reading.pending.all((_, pending) => time <= (pending.start_over_at else time))
    for replica in reading.consulted {
      expect reading.pending.has(replica) or reading.answers.any(((from, _)) => from == replica)
    }
  }

  @now = time
}

fn Model.start_write(edit self, number: Int, write: QuorumWrite) {
  @write_count += 1
  expect number == @write_count
  @writings[number] = Writing {
    write,
    started_at: @histories.map(history => history.size),
    deadline: @now + @timeout,
    resend_at: Map.of(write.replicas, replica => (replica, @now + 100ms)),
  }

  if @down.has(:coordinator) or @timeout == 0ms { return }
  @written.push(write.changes)
  for replica in write.replicas { @addressed.push((replica, write.changes)) }
}

fn Model.see_write_resent(edit self, number: Int, replica: Size) {
  edit writing = @writings.get(number) else panic("a write was resent after it ended")
  expect not @down.has(:coordinator) and @now < writing.deadline
  expect writing.resend_at.put(replica, @now + 100ms) == @now
}

// Rule 9: a replica counts once, and only if it has stored this write since it started.
fn Model.see_write_ack(edit self, number: Int, replica: Size) {
  edit writing = @writings.get(number) else panic("an ack came for no write")
  expect not @down.has(:coordinator) and writing.resend_at.swap_remove(replica) is not none
  expect @histories[replica][writing.started_at[replica]..].has(writing.write.changes)
}

fn Model.see_confirmation(edit self, number: Int, replicas: [Size]) {
  writing = @writings.swap_remove(number) else panic("no such write was open")
  expect replicas == writing.heard_from() and replicas.size == writing.write.need
  @confirmed.push(Confirmed { changes: writing.write.changes, count: replicas.size })
}

fn Model.see_write_failure(edit self, number: Int, failure: Failure) {
  writing = @writings.swap_remove(number) else panic("no such write was open")
  expect writing.heard_from().size < writing.write.need
  expect (failure is :coordinator_down) == @down.has(:coordinator)

  :timed_out(awaited) = failure else return
  expect @now == writing.deadline
  expect awaited == writing.write.replicas.filter(replica => writing.resend_at.has(replica))
}

fn Model.start_page(edit self, id: ReadId, scan: Scan) {
  @start_read(id, scan, @timeout, @now + @timeout)
}

fn Model.start_read(edit self, id: ReadId, scan: Scan, timeout: Duration, deadline: Duration) {
  @readings[id] = Reading {
    scan,
    consulted: scan.replicas,
    started_at: @histories.map(history => history.size),
    confirmed_before: @confirmed,
    timeout,
    deadline,
    last_heard_at: @now,
  }
}

fn Model.see_start_over(edit self, id: ReadId, silent: [Size], order: [Size]) {
  reading = @readings.swap_remove(id) else panic("no such read was open")
  expect not @down.has(:coordinator) and @now < reading.deadline
  expect not silent.is_empty() and silent == reading.silent(@now)
  @failing = none
  @expect_nothing_wasted(reading)

  replicas = reading.scan.replicas.filter(replica => not silent.has(replica)) + silent
  expect order == replicas
  next = ReadId { ..id, attempt: id.attempt + 1 }
  @start_read(next, Scan { ..reading.scan, replicas }, reading.timeout, reading.deadline)
}

fn Model.see_request(edit self, id: ReadId, replica: Size, request: Request, reason: Reason) {
  edit reading = @readings.get(id) else panic("a request was sent for no read")
  expect not @down.has(:coordinator) and @now <= reading.deadline
  expect reading.consulted.has(replica)
  match (request, reason) {
    (_, :resend) => {}
    (:fetch(query), :first) => {
      expect query == reading.scan.query and reading.answers.is_empty()
      expect reading.scan.replicas[reading.pending.size] == replica
    }
    (:fetch(query), :extra_fetch) => reading.see_extra_fetch(replica, query)
    (:repair(changes), _) => {
      expect reason is :first and reading.repairs.put(replica, changes) is none
      reading.expect_right_repair(changes)
      @addressed.push((replica, changes))
    }
  }

  // Only repairs go out at the deadline or as it starts over, and nothing waits for them.
  if @now == reading.deadline or not reading.silent(@now).is_empty() {
    expect request is :repair(_) and reason is :first
    reading.last_repaired.push(replica)
    @failing = id
    return
  }

  if reason is :resend {
    edit pending = reading.pending.get(replica) else panic("nothing was there to resend")
    expect pending.request == request and pending.resend_at == @now
    pending.resend_at = @now + 100ms
    return
  }

  may_start_over = reading.has_spare() and (reason is :extra_fetch or request is :repair(_))
  half = Duration.from_ms((reading.timeout.ms() + 1) / 2)
  start_over_at: Duration? = if may_start_over { @now + half } else { none }
  pending = Pending { request, resend_at: @now + 100ms, start_over_at }
  expect reading.pending.put(replica, pending) is none
}

fn Model.see_reply(edit self, id: ReadId, replica: Size, reply: Reply) {
  edit reading = @readings.get(id) else panic("a reply came for no read")
  pending = reading.pending.swap_remove(replica) else panic("a reply came for no request")
  expect not @down.has(:coordinator)
  expect (reply is :ack) == (pending.request is :repair(_))
  reading.last_heard_at = @now

  :answer(parts) = reply else return
  answer = whole(parts)
  :fetch(query) = pending.request else panic("an answer came for a repair")
  expect answer.span.first == query.span.first and answer.span.last <= query.span.last
  row_count = wanted_count(answer.changes, reading.scan)
  expect row_count <= query.limit and answer.changes.deletions.size <= query.limit

  history = @histories[replica]
  sent = cells([answer.changes], answer.span)
  var was_ever_true = false
  for size in reading.started_at[replica]..=history.size {
    if cells(history[..size], answer.span) != sent { continue }

    // It only stops short of what was asked for at a matching row or a deletion that doesn't fit.
    if answer.span.last < query.span.last {
      next = cell(history[..size], answer.span.last + 1)
      meets_row = row_count == query.limit and wanted_row(next, reading.scan) is not none
      meets_deletion = answer.changes.deletions.size == query.limit and next.deleted_at > 0
      if not meets_row and not meets_deletion { continue }
    }

    was_ever_true = true
  }

  expect was_ever_true
  reading.answers.push((replica, answer))
  if reading.is_choosing() and reading.answers.size == reading.scan.need {
    reading.consulted = reading.scan.replicas.filter(listed => not reading.pending.has(listed))
    reading.pending.clear()
  }

  if reading.is_certain() {
    reading.pending.clear()  // The rest of the round is ignored.
  } else if reading.pending.is_empty() {
    reading.round = reading.next_round()
  }
}

fn Model.see_page(edit self, id: ReadId, page: Page, is_last: Bool, from: List<Size>?) {
  reading = @readings.swap_remove(id) else panic("a page came for no read")
  expect reading.pending.is_empty()
  @expect_right_page(reading, page)
  @expect_nothing_stale(reading, page)
  @expect_confirmed_writes_show(reading, page)
  if reading.scan.need is some(need) {
    expect from == reading.consulted and reading.consulted.size == need
  } else {
    expect from is none
  }

  Query { span: wanted, limit, value } = reading.scan.query
  expect is_last == (page.span.last == wanted.last)
  if not is_last and not reading.scan.is_one_page {
    rest = Query { span: Span { first: page.span.last + 1, last: wanted.last }, limit, value }
    @start_page(ReadId { scan: id.scan, page: id.page + 1 }, Scan { ..reading.scan, query: rest })
  }
}

// A page only fails for the reason that it gives.
fn Model.see_failure(edit self, id: ReadId, unread: Span, failure: Failure) {
  reading = @readings.swap_remove(id) else panic("a failure came for no read")
  expect unread == reading.scan.query.span
  expect (failure is :coordinator_down) == @down.has(:coordinator)

  :timed_out(awaited) = failure else return
  expect @now == reading.deadline
  @failing = none
  @expect_nothing_wasted(reading)
  if reading.pending.is_empty() {
    // It had more to ask, but no time was left to send that.
    expect reading.last_heard_at == @now and not awaited.is_empty()
    unasked = if reading.answers.is_empty() { reading.consulted } else { reading.round }
    expect reading.is_certain() or awaited == unasked
  } else {
    expect awaited == reading.consulted.filter(replica => reading.pending.has(replica))
  }
}

// Rule 7: once the repairs of a page that timed out or started over arrive, nothing that it read is
// news to any of its replicas, among the keys that they all answered for. One that lacked nothing
// was sent nothing.
fn Model.expect_nothing_wasted(self, reading: Reading) {
  replicas = reading.consulted
  late = reading.last_repaired
  expect late == replicas.filter(replica => late.has(replica))

  first = reading.scan.query.span.first
  if reading.frontier() == first {
    expect reading.repairs.is_empty()
    return
  }

  answered = Span { first, last: Int(reading.frontier() - 1) }
  heard = reading.heard()
  at_start = replicas.flat_map(replica => copy @histories[replica][..reading.started_at[replica]])
  for replica in replicas {
    was_stale = cells(reading.heard_from(replica), answered) != cells(heard, answered)
    expect reading.repairs.has(replica) == was_stale

    var repaired = copy @histories[replica]
    if reading.repairs.get(replica) is some(repair) { repaired.push(repair) }
    expect cells(repaired + heard + at_start, answered) == cells(repaired, answered)
  }
}

// Rule 6: a replica is only ever given rows and deletions that a client wrote.
fn Model.expect_was_written(self, changes: Changes) {
  for row in changes.rows { expect @written.any(write => write.rows.has(row)) }
  asked_for = @written.flat_map(write => write.deletions)
  for deletion in changes.deletions {
    for key in deletion.span.first..=deletion.span.last {
      expect asked_for.any(
        one => one.time == deletion.time and one.span.first <= key <= one.span.last
      )
    }
  }
}

fn Model.expect_right_page(self, reading: Reading, page: Page) {
  Query { span: wanted, limit, value: _ } = reading.scan.query
  heard = reading.heard()

  // Rules 2 and 4.
  expect page.span.first == wanted.first and page.span.last <= wanted.last
  expect page.rows == cells(heard, page.span).filter_map(found => wanted_row(found, reading.scan))

  // Rule 3.
  expect page.rows.size == limit or (page.rows.size < limit and page.span == wanted)

  // The next key is a matching row's, or else the first that some replica hasn't answered for.
  if page.span.last + i128(1) < reading.frontier() {
    expect wanted_row(cell(heard, page.span.last + 1), reading.scan) is not none
  }

  for replica in reading.consulted {
    // Rule 1.
    expect reading.next_key(replica) > page.span.last

    // Rule 5: nothing that went into the page would be news to this replica.
    history = @histories[replica]
    expect cells(history + heard, page.span) == cells(history, page.span)
  }
}

// Rule 2 again, without looking at any answer: a page is no older than what its replicas held when
// it started, and it's just that if they've been given nothing new since.
fn Model.expect_nothing_stale(self, reading: Reading, page: Page) {
  var at_start = List<Changes>(), at_end = List<Changes>()
  for replica in reading.consulted {
    at_start.extend(@histories[replica][..reading.started_at[replica]])
    at_end.extend(@histories[replica])
  }

  for key in 0..key_count {
    if key < page.span.first or key > page.span.last { continue }
    held = cell(at_start, key)
    shown = page.rows.first_where(row => row.key == key)
    if cell(at_end, key) == held { expect shown == wanted_row(held, reading.scan) }
    if shown is some(row) {
      expect cell(at_start + [Changes { rows: [row] }], key).row == row
      expect at_end.any(changes => changes.rows.has(row))
    } else if wanted_row(held, reading.scan) is some(row) {
      // It has been deleted since, or replaced by a row with another value.
      others = at_end.map(changes => Changes {
        ..changes,
        rows: changes.rows.filter(other => not is_wanted(other, reading.scan)),
      })

      expect cell(others + [Changes { rows: [row] }], key).row != row
    }
  }
}

// Rule 8, without looking at any answer or at what any replica holds.
fn Model.expect_confirmed_writes_show(self, reading: Reading, page: Page) {
  need = reading.scan.need else return
  for write in reading.confirmed_before {
    if need + write.count <= @histories.size { continue }
    for row in page.rows {
      expect cell([write.changes, Changes { rows: [row] }], row.key).row == row
    }

    for row in write.changes.rows {
      if row.key < page.span.first or row.key > page.span.last { continue }
      if not is_wanted(row, reading.scan) { continue }
      expect page.rows.has(row) or cell(@written, row.key).row != row
    }
  }
}
