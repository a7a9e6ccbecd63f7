// Runs the replicas, the coordinator and their clients on the simulated network, in simulated time.
part proofs/cluster

import sorted { SortedMap }
import ./answers
import ./coordinator { PageRead, Send }
import ./events { Entry, Event, Failure, Node }
import ./messages { Message, Origin, QuorumWrite, ReadId, Reply, Scan, can_meet }
import ./network { Fault, Network }
import ./promises { Confirmed, Promise, Promises, has_taken, is_drawn_from }
import ./records { Changes, all_keys }
import ./replica { Replica }
import ./store { Limit, Query, Store }
import ./timers { Timers }
import ./writer { OpenWrite }

pub type Action =
  | plain_write(Changes, replicas: List<Size>)
  | quorum_write(QuorumWrite)
  | scan(Scan)
  | crash(Node)
  | restart(Node)
  | inject(Fault)
  | set_timeout(Duration)
  | show

pub type Step =
  | run(Action)              // The next step waits until this has finished.
  | after(Duration, Action)  // This happens later, in the middle of other steps.
  | wait(Duration)

// `scan` has just the keys that earlier pages didn't cover.
data OpenRead {
  scan: Scan,
  consulted: List<Size>,  // The scan's replicas, or once it has chosen, the first that answered.
  page_read: PageRead,
}

type Timeout = Duration where it >= 0ms

pub type Cluster {
  replicas: List<Replica>,
  network: Network,
  now: Duration = 0ms,
  timeout: Timeout = 1s,
  down: Set<Node> = Set(),
  // The coordinator's state. Its crash fails every open read and write, which empties these.
  reads: Map<ReadId, OpenRead> = Map(),
  read_timers: Timers<ReadId> = Timers.new(),
  writes: Map<Int, OpenWrite> = Map(),  // Only a quorum write has a number, or is ever open.
  write_timers: Timers<Int> = Timers.new(),
  // The clients' state, which outlives any crash. So no number is ever used again.
  scan_count: Int = 0,
  write_count: Int = 0,
  open_scans: Set<Int> = Set(),                   // The numbers of the scans that haven't ended.
  scheduled: SortedMap<(Duration, Int), Action>,  // By time, and then by order scheduled.
  scheduled_count: Int = 0,
  // What has been reported, and what that leaves owing.
  log: List<Entry> = [],
  promises: ProofOnly<Promises> = proof_only(Promises.new()),
}
  // Each open read is of just what its scan is owed next. proofs/cluster.stet defines these terms.
  claim every number: Int { @promises.of_scan(number) is none or number <= @scan_count }
  claim every id: ReadId {
    if @reads.get(id) is some(open) {
      @promises.of_page(id) is some(promise) and open.serves(promise, @now)
    }
  }

  // Each open read will be polled by its deadline.
  claim every id: ReadId {
    if @reads.get(id) is some(open) {
      @read_timers.time_of(id) is some(time) and time <= open.page_read.deadline
    }
  }

  // What a read has heard is true of the replicas, and so is every answer that was ever sent to it.
  claim every id: ReadId {
    if @reads.get(id) is some(open) and @promises.of_page(id) is some(promise) {
      is_faithful(open.page_read.merge, open.consulted, promise.at_start, @stores())
    }
  }
  claim every message: Message {
    if @network.was_sent(message) { is_started(message, @promises, @scan_count) }
  }
  claim every message: Message {
    if @network.was_sent(message) { is_honest(message, @reads, @promises, @stores()) }
  }

  // A replica only counts as repaired once it is.
  claim every id: ReadId {
    if @reads.get(id) is some(open) { open.has_true_acks(@stores()) }
  }
  claim every message: Message {
    if @network.was_sent(message) { is_sound_repair(message, @reads, @stores()) }
  }

  // Each open write is the one that was asked for, will be polled by its deadline, and only counts
  // the replicas that have taken it.
  claim every number: Int { @promises.of_write(number) is none or number <= @write_count }
  claim every number: Int {
    if @writes.get(number) is some(open) {
      @promises.of_write(number) is some(promise)
        and open.write == promise.write
        and @now <= open.deadline == promise.deadline
    }
  }
  claim every number: Int {
    if @writes.get(number) is some(open) {
      @write_timers.time_of(number) is some(time) and time <= open.deadline
    }
  }
  claim every number: Int {
    if @writes.get(number) is some(open) {
      every replica in open.acked { has_taken(@stores(), replica, open.write.changes) }
    }
  }
  claim every message: Message {
    if @network.was_sent(message) { is_sound_write(message, @promises, @write_count, @stores()) }
  }

  // A replica only skips a write or a repair if it has stored that very one.
  claim every message: Message {
    if @network.was_sent(message) { is_alone(message, @network) }
  }
  claim every at, replica in @replicas { took_what_was_sent(replica, at, @network) }

  // Those that confirmed a write still have it, and had it when each later page started.
  claim are_kept(@promises.confirmed, @stores())
  claim every number: Int {
    if @promises.of_scan(number) is some(promise) {
      are_kept(promise.confirmed_before, promise.at_start)
    }
  }

  // A repair that a read counts as sent really was, so a timeout needn't send that one.
  claim every method {
    if (old self).is_settled() { @is_settled() }
  }

pub fn Cluster.new(
  replica_count: Size,
  seed: Int,
  part_size: Limit = answers.default_part_size,
) -> Cluster {
  claim result.is_settled()

  replicas = List.filled(replica_count, Replica.new(part_size))
  Cluster { replicas, network: Network.new(seed), scheduled: SortedMap() }
}

// Takes each step, and goes on until nothing is left to happen. Tells `observe` of every event.
pub fn Cluster.run<E>(edit self, steps: [Step], observe: fn(Entry) fails E) {
  proved require @is_settled()

  for step in steps {
    invariant @is_settled()

    var until = @now, awaited_scan: Int? = none, awaited_write: Int? = none
    match step {
      :run(action) => {
        @start(action)
        if action is :plain_write(_, _) { until += @network.longest_delay() }
        if action is :quorum_write(_) { awaited_write = @write_count }
        if action is :scan(_) { awaited_scan = @scan_count }
      }
      :after(delay, action) => {
        _ = @scheduled.put((@now + delay, @scheduled_count), action)
        @scheduled_count += 1
      }
      :wait(duration) => until += duration
    }

    while @next_time() is some(time)
        and (time <= until
          or (awaited_scan is some(number) and @open_scans.has(number))
          or (awaited_write is some(number) and @writes.has(number))) {
      @advance(time)
      @flush(observe)
    }

    @now = max(@now, until)
    @flush(observe)
  }

  while @next_time() is some(time) {
    @advance(time)
    @flush(observe)
  }
}

fn Cluster.flush<E>(edit self, observe: fn(Entry) fails E) {
  for entry in @log { observe(entry) }
  @log.clear()
}

// Every event is reported here, so no page, confirmation or failure can break a promise.
fn Cluster.record(edit self, take event: Event) {
  proved require @promises.allow(event, @now, @stores())
  proved require if event is :page(id, _, _, _) | :failed(id, _, _) | :started_over(id, _, _) {
    not @reads.has(id)
  }

  proved require if event is :chose(id, replicas) {
    @reads.get(id) is some(open) and open.consulted == replicas
  }

  proved require if event is :write_confirmed(number, _) | :write_failed(number, _) {
    not @writes.has(number)
  }

  proved require if event is :write_started(number, _) {
    number <= @write_count and every message: Message {
      if @network.was_sent(message) and write_of(message) is some(earlier) { earlier < number }
    }
  }

  proved require if event is :scan_started(number, _) {
    number <= @scan_count and every message: Message {
      if @network.was_sent(message) and read_of(message) is some(id) { id.scan < number }
    }
  }

  claim identical(@promises, (old @promises).after(event, @now + @timeout, @stores()))
  claim identical(self, Cluster { ..old self, promises: @promises, log: @log })
  claim @log == old @log + [Entry { time: @now, event: old event }]

  @promises = proof_only(@promises.after(event, @now + @timeout, @stores()))
  @log.push(Entry { time: @now, event })
}

fn Cluster.next_time(self) -> Duration? {
  claim every id: ReadId {
    if @reads.get(id) is some(open) { result is some(time) and time <= open.page_read.deadline }
  }

  claim every number: Int {
    if @writes.get(number) is some(open) { result is some(time) and time <= open.deadline }
  }

  timer = sooner(@write_timers.first()?.time, @read_timers.first()?.time)
  sooner(timer, sooner(@network.next_arrival(), @scheduled.first()?.key.0))
}

fn sooner(a: Duration?, b: Duration?) -> Duration? {
  if a is some(first) and b is some(second) { min(first, second) } else { a else b }
}

// Does what's due next. Timers come last, so a reply that arrives at the deadline counts.
fn Cluster.advance(edit self, time: Duration) {
  require time >= @now
  proved require @is_settled()
  proved require every id: ReadId {
    if @reads.get(id) is some(open) { time <= open.page_read.deadline }
  }

  proved require every number: Int {
    if @writes.get(number) is some(open) { time <= open.deadline }
  }

  @now = time
  if @scheduled.first()?.key.0 == time and @scheduled.pop_first() is some(entry) {
    @start(entry.value)
  } else if @network.receive(time) is some(message) {
    @deliver(message)
  } else {
    while @write_timers.first() is some(timer) and timer.time == time { @poll_write(timer.id) }
    while @read_timers.first() is some(timer) and timer.time == time { @poll_read(timer.id) }
  }
}

// allow(slow-guard): starting a scan goes through its replicas anyway.
fn Cluster.start(edit self, action: Action) {
  proved require @is_settled()
  require if action is :scan(scan) and scan.need is none { can_meet(scan.replicas, 1) }

  // The scan that's promised is the one that was asked for.
  claim if action is :scan(scan) {
    any Cluster.record(_, event) returned _ {
      event is :scan_started(_, started) and started == scan
    }
  }

  // So is the write.
  claim if action is :quorum_write(write) {
    any Cluster.record(_, event) returned _ {
      event is :write_started(_, started) and started == write
    }
  }

  // A crash sends nothing, even if it fails some writes and pages.
  claim if action is :crash(_) { identical(@network, old @network) }

  match action {
    :plain_write(changes, replicas) => {
      @record(:plain_write(changes, replicas))
      frozen = Frozen.of(changes)
      for replica in replicas { @send(Message { replica, body: :plain_write(frozen) }) }
    }
    :quorum_write(write) => {
      @write_count += 1
      @record(:write_started(@write_count, write))
      @start_write(@write_count, write)
    }
    :scan(scan) => {
      @scan_count += 1
      @open_scans.add(@scan_count)
      @record(:scan_started(@scan_count, scan))
      @start_page(ReadId { scan: @scan_count, page: 1 }, scan)
    }
    :crash(node) => {
      @down.add(node)
      @record(:crashed(node))
      if node is :coordinator {
        for number in @writes.keys().sorted() { @fail_write(number, :coordinator_down) }
        for id in @reads.keys().sorted() { @fail_read(id, :coordinator_down) }
      }
    }
    :restart(node) => {
      @down.swap_remove(node)
      @record(:restarted(node))
    }
    :inject(fault) => @network.inject(fault)
    :set_timeout(timeout) => {
      @timeout = timeout
      @record(:timeout_set(timeout))
    }
    :show => for replica in 0..@replicas.size {
      everything = @replicas[replica].store.everything_in(all_keys)
      @record(:contents(replica, everything.changes))
    }
  }
}

fn Cluster.send(edit self, message: Message) {
  proved require @is_sound_message(message)
  proved require is_alone(message, @network)

  // What's promised of a request that's reported also holds of the one that's really sent.
  proved require if message.body is :request(id, request) {
    @promises.allow_request(id, message.replica, request, @stores())
  }

  claim identical(self, Cluster { ..old self, network: @network, log: @log })
  claim every other: Message {
    @network.was_sent(other) == (other == message or (old @network).was_sent(other))
  }

  if not @network.send(@now, message) { @record(:lost(message.body.kind(), message.replica, none)) }
}

fn Cluster.deliver(edit self, message: Message) {
  proved require @is_settled()
  proved require @network.was_sent(message)

  // A replica that's up takes just what a write or a repair carries.
  claim if message.body is :plain_write(changes)
        | :quorum_write(_, changes)
        | :request(_, :repair(changes))
      and not (old @down).has(:replica(message.replica)) {
    @stores()[message.replica].is_merge_of((old self).stores()[message.replica], changes)
  }

  Message { replica: at, body } = message
  receiver: Node = if body is :reply(_, _) | :write_ack(_) { :coordinator } else { :replica(at) }
  if @down.has(receiver) { return @record(:lost(body.kind(), at, receiver)) }

  match body {
    :plain_write(changes) | :quorum_write(_, changes) => {
      @replicas[at].accept(changes, body.origin())
      prove all_follow(@stores(), (old self).stores())
      @record(:stored(at, changes))
      if body is :quorum_write(number, _) {
        prove has_taken(@stores(), at, changes)
        @send(Message { replica: at, body: :write_ack(number) })
      }
    }
    :write_ack(number) => @take_write_ack(number, at)
    :request(id, request) => {
      reply = @replicas[at].respond(id, request)
      prove all_follow(@stores(), (old self).stores())
      proof if reply is :answer(answer)
          and @reads.has(id)
          and @promises.of_page(id) is some(promise) {
        answer_is_honest(answer, promise.at_start[at], @stores()[at])
      }

      proof if request is :repair(changes) and @reads.get(id) is some(open) {
        repair_catches_up((old self).stores()[at], @stores()[at], changes, open.page_read.merge)
      }

      if request is :repair(changes) { @record(:stored(at, changes)) }
      @send(Message { replica: at, body: :reply(id, reply) })
    }
    :reply(id, reply) => @take_reply(id, at, reply)
  }
}

fn Cluster.start_write(edit self, number: Int, write: QuorumWrite) {
  proved require @promises.of_write(number) is some(promise)
    and promise.write == write
    and promise.deadline == @now + @timeout

  @write_timers.set(number, @now + @timeout)
  @writes[number] = OpenWrite.new(write, @now + @timeout)
  if @down.has(:coordinator) {
    @fail_write(number, :coordinator_down)
  } else {
    @poll_write(number, is_resend: false)
  }
}

// Sends a write to the replicas that haven't been heard from, or fails it if it's out of time.
fn Cluster.poll_write(edit self, number: Int, is_resend: Bool = true) {
  open = @writes.get(number) else panic("only an open write is polled")
  if @now >= open.deadline { return @fail_write(number, :timed_out(open.awaited())) }

  @write_timers.set(number, open.next_poll(@now))
  for replica in open.awaited() {
    if is_resend { @record(:write_resent(number, replica)) }
    @send(Message { replica, body: :quorum_write(number, copy open.write.changes) })
  }
}

fn Cluster.take_write_ack(edit self, number: Int, replica: Size) {
  proved require @is_sound_message(Message { replica, body: :write_ack(number) })

  edit open = @writes.get(number) else return  // That write is over.
  if not open.receive_ack(replica) { return }
  confirmed_by = open.confirmed_by()
  @record(:write_acked(number, replica))

  replicas = confirmed_by else return
  _ = @writes.swap_remove(number)
  @write_timers.cancel(number)
  @record(:write_confirmed(number, replicas))
}

fn Cluster.fail_write(edit self, number: Int, failure: Failure) {
  proved require if failure is :timed_out(_) {
    @writes.get(number) is some(open) and @now == open.deadline
  }

  claim identical(@network, old @network)

  _ = @writes.swap_remove(number) else panic("only an open write can fail")
  @write_timers.cancel(number)
  @record(:write_failed(number, failure))
}

fn Cluster.start_page(edit self, id: ReadId, scan: Scan) {
  proved require @is_settled()
  proved require @promises.of_page(id) is some(promise)
    and is_promised(scan, promise)
    and promise.consulted == scan.replicas
    and promise.deadline == @now + @timeout
    and identical(promise.at_start, @stores())
  proved require if scan.need is none { scan.replicas.all_distinct(replica => replica) }
  proved require every message: Message {
    if @network.was_sent(message) { read_of(message) != id }
  }

  @start_read(id, scan, @now + @timeout, coordinator.patience(scan, @timeout))
}

// allow(slow-guard): starting a read goes through its replicas anyway.
fn Cluster.start_read(edit self, id: ReadId, scan: Scan, deadline: Duration, patience: Duration?) {
  proved require @is_settled()
  proved require @promises.of_page(id) is some(promise)
    and is_promised(scan, promise)
    and promise.consulted == scan.replicas
    and promise.deadline == deadline
    and all_follow(@stores(), promise.at_start)
  proved require @now <= deadline
  proved require if scan.need is none { scan.replicas.all_distinct(replica => replica) }
  proved require if patience is not none { scan.need is some(need) and need < scan.replicas.size }
  proved require every message: Message {
    if @network.was_sent(message) { read_of(message) != id }
  }

  require scan.replicas.all(replica => replica < @replicas.size)
  require if scan.need is some(need) { can_meet(scan.replicas, need) }

  page_read = PageRead.new(scan.query, scan.replicas.size, deadline, scan.need, patience)
  @read_timers.set(id, page_read.deadline)
  @reads[id] = OpenRead { scan, consulted: scan.replicas, page_read }
  if @down.has(:coordinator) { @fail_read(id, :coordinator_down) } else { @poll_read(id) }
}

fn Cluster.take_reply(edit self, id: ReadId, replica: Size, reply: Reply) {
  proved require @is_settled()
  proved require @is_sound_message(Message { replica, body: :reply(id, reply) })

  edit open = @reads.get(id) else return             // That read is over.
  source = open.consulted.find(replica) else return  // Others answered first.
  spec before = open.page_read.merge
  if not open.page_read.receive(source, reply) { return }
  proof if reply is :answer(answer) and @promises.of_page(id) is some(promise) {
    merge_takes_answer(before, open.page_read.merge, source, answer, promise, @stores())
  }

  spec wide = open.page_read.merge
  var chosen: List<Size>? = none
  if open.page_read.choose() is some(kept) {
    open.consulted = kept.map(position => open.consulted[position])
    chosen = open.consulted
    proof if @promises.of_page(id) is some(promise) {
      choice_is_sound(wide, open.page_read.merge, kept, open.consulted, promise, @stores())
    }
  }

  // At the cutoff, leave it to the timer to end the read, since more replies may be due now.
  should_poll = open.page_read.is_over() or @now < open.page_read.cutoff
  @record(:accepted(id, replica, reply))
  if chosen is some(replicas) { @record(:chose(id, replicas)) }
  if should_poll { @poll_read(id) }
}

// Sends what a read has to send. If it's over, reports that, and starts the scan's next read.
fn Cluster.poll_read(edit self, id: ReadId) {
  proved require @is_settled()

  edit open = @reads.get(id) else panic("only an open read is polled")
  sends = open.page_read.poll(@now)
  @read_timers.set(id, open.page_read.next_poll())
  match open.page_read.status {
    :fetching | :repairing(_) => if not sends.is_empty() {
      @send_requests(id, open.consulted, sends)
    }
    :timed_out | :stalled => {
      has_stalled = open.page_read.status is :stalled
      awaited = open.page_read.awaited().map(source => open.consulted[source])
      @send_requests(id, open.consulted, sends)
      proof if @reads.get(id) is some(failed) and @promises.of_page(id) is some(promise) {
        timeout_passes_on(failed, id, sends, promise, @network, @stores())
      }

      if has_stalled { @start_over(id, awaited) } else { @fail_read(id, :timed_out(awaited)) }
    }
    :done(page) => {
      scan = open.scan
      rest = scan.query.span.after(page.span.last)
      proof if @promises.of_page(id) is some(promise) {
        page_is_true(open.page_read.merge, page, promise, @stores())
        page_is_repaired(open, page, promise, @stores())
        page_reflects_writes(open.page_read.merge, page, promise, @stores())
      }

      event = Event.page(id, page, rest is none, scan.need.map(_ => copy open.consulted))
      _ = @reads.swap_remove(id)
      @read_timers.cancel(id)
      @record(event)
      if rest is some(span) and not scan.is_one_page {
        next = Scan { ..scan, query: Query { ..scan.query, span } }
        @start_page(ReadId { scan: id.scan, page: id.page + 1 }, next)
      } else {
        @open_scans.swap_remove(id.scan)
      }
    }
  }
}

fn Cluster.send_requests(edit self, id: ReadId, consulted: [Size], sends: [Send]) {
  proved require @reads.get(id) is some(open)
    and consulted == open.consulted
    and @promises.of_page(id) is some(promise)
    and consulted == promise.consulted
    and every send in sends {
      send.to < consulted.size
        and if send.request is :repair(changes) {
          open.page_read.status is not :fetching
            and not open.page_read.is_choosing()
            and open.page_read.merge.is_correction(send.to, changes)
            and open.page_read.merge.yields(send.to, changes)
        }
    }

  claim identical(self, Cluster { ..old self, network: @network, log: @log })
  claim every send in sends {
    @network.was_sent(Message { replica: consulted[send.to], body: :request(id, send.request) })
  }

  claim every other: Message {
    if (old @network).was_sent(other) { @network.was_sent(other) }
  }

  for send in sends {
    // Sending changes neither the read nor the replicas.
    invariant identical(self, Cluster { ..old self, network: @network, log: @log })

    replica = consulted[send.to]
    proof if send.request is :repair(changes)
        and @reads.get(id) is some(open)
        and @promises.of_page(id) is some(promise) {
      correction_is_right(open.page_read.merge, send.to, changes, promise, @stores())

      prove consulted.find(replica) == send.to

      // Without this step, the proof that the repair may be sent takes a long search.
      prove replica < @stores().size
        and will_catch_up(@stores()[replica], changes, open.page_read.merge)
    }

    @record(:sent(id, replica, send.request, send.reason))
    @send(Message { replica, body: :request(id, send.request) })
  }
}

// Replaces a stalled read with a new one of the same page, which has the same deadline.
fn Cluster.start_over(edit self, id: ReadId, silent: List<Size>) {
  // What it had read isn't wasted.
  proved require @reads.get(id) is some(open)
    and open.page_read.status is :stalled
    and open.is_passed_on(id, @network, @stores())
  proved require @is_settled_but_for(id)
  claim @is_settled()

  open = @reads.swap_remove(id) else panic("only an open read can start over")
  @read_timers.cancel(id)
  scan = Scan { ..open.scan, replicas: coordinator.silent_last(open.scan.replicas, silent) }
  @record(:started_over(id, silent, scan.replicas))

  next = ReadId { ..id, attempt: id.attempt + 1 }
  @start_read(next, scan, open.page_read.deadline, open.page_read.patience)
}

fn Cluster.fail_read(edit self, id: ReadId, failure: Failure) {
  // What a page has read isn't wasted when it times out.
  proved require if failure is :timed_out(_) {
    @reads.get(id) is some(open)
      and open.page_read.status is :timed_out
      and open.is_passed_on(id, @network, @stores())
  }

  claim if (old self).is_settled_but_for(id) { @is_settled() }
  claim identical(@network, old @network) and identical(@stores(), (old self).stores())
  claim every other: ReadId {
    identical(@reads.get(other), if other == id { none } else { (old @reads).get(other) })
  }

  open = @reads.swap_remove(id) else panic("only an open read can fail")
  @read_timers.cancel(id)
  @open_scans.swap_remove(id.scan)
  @record(:failed(id, open.scan.query.span, failure))
}
