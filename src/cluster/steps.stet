// The simulation's loop: it takes a script's steps, and moves time on to whatever is due next.
part of cluster

// Takes each step, and goes on until nothing is left to happen. Tells `observe` of every event.
pub fn Cluster.run<E>(edit self, steps: [Step], observe: fn(Entry) fails E) {
  proved require @is_settled()

  for step in steps {
    invariant @is_settled()

    var until = @now, awaited_scan: Int? = none, awaited_write: Int? = none
    match step {
      :run(action) => {
        @start(action)
        if action is :plain_write(_, _) { until += @network.longest_delay() }
        if action is :quorum_write(_) { awaited_write = @write_count }
        if action is :scan(_) { awaited_scan = @scan_count }
      }
      :after(delay, action) => {
        _ = @scheduled.put((@now + delay, @scheduled_count), action)
        @scheduled_count += 1
      }
      :wait(duration) => until += duration
    }

    while @next_time() is some(time)
        and (time <= until
          or (awaited_scan is some(number) and @open_scans.has(number))
          or (awaited_write is some(number) and @writes.has(number))) {
      @advance(time)
      @flush(observe)
    }

    @now = max(@now, until)
    @flush(observe)
  }

  while @next_time() is some(time) {
    @advance(time)
    @flush(observe)
  }
}

fn Cluster.flush<E>(edit self, observe: fn(Entry) fails E) {
  for entry in @log { observe(entry) }
  @log.clear()
}

fn Cluster.next_time(self) -> Duration? {
  claim every id: ReadId {
    if @reads.get(id) is some(open) { result is some(time) and time <= open.page_read.deadline }
  }

  claim every number: Int {
    if @writes.get(number) is some(open) { result is some(time) and time <= open.deadline }
  }

  timer = sooner(@write_timers.first()?.time, @read_timers.first()?.time)
  sooner(timer, sooner(@network.next_arrival(), @scheduled.first()?.key.0))
}

fn sooner(a: Duration?, b: Duration?) -> Duration? {
  if a is some(first) and b is some(second) { min(first, second) } else { a else b }
}

// Does what's due next. Timers come last, so a reply that arrives at the deadline counts.
fn Cluster.advance(edit self, time: Duration) {
  require time >= @now
  proved require @is_settled()
  proved require every id: ReadId {
    if @reads.get(id) is some(open) { time <= open.page_read.deadline }
  }

  proved require every number: Int {
    if @writes.get(number) is some(open) { time <= open.deadline }
  }

  @now = time
  if @scheduled.first()?.key.0 == time and @scheduled.pop_first() is some(entry) {
    @start(entry.value)
  } else if @network.receive(time) is some(message) {
    @deliver(message)
  } else {
    while @write_timers.first() is some(timer) and timer.time == time { @poll_write(timer.id) }
    while @read_timers.first() is some(timer) and timer.time == time { @poll_read(timer.id) }
  }
}

fn Cluster.start(edit self, action: Action) {
  proved require @is_settled()

  // The scan that's promised is the one that was asked for.
  claim if action is :scan(scan) {
    any Cluster.record(_, event) returned _ {
      event is :scan_started(_, started) and started == scan
    }
  }

  // So is the write.
  claim if action is :quorum_write(write) {
    any Cluster.record(_, event) returned _ {
      event is :write_started(_, started) and started == write
    }
  }

  // A crash sends nothing, even if it fails some writes and pages.
  claim if action is :crash(_) { identical(@network, old @network) }

  match action {
    :plain_write(changes, replicas) => {
      @record(:plain_write(changes, replicas))
      frozen = Frozen.of(changes)
      for replica in replicas { @send(Message { replica, body: :plain_write(frozen) }) }
    }
    :quorum_write(write) => @start_write(write)
    :scan(scan) => @start_scan(scan)
    :crash(node) => {
      @down.add(node)
      @record(:crashed(node))
      if node is :coordinator {
        for number in @writes.keys().sorted() { @fail_write(number, :coordinator_down) }
        for id in @reads.keys().sorted() { @fail_read(id, :coordinator_down) }
      }
    }
    :restart(node) => {
      @down.swap_remove(node)
      @record(:restarted(node))
    }
    :inject(fault) => @network.inject(fault)
    :set_timeout(timeout) => {
      @timeout = timeout
      @record(:timeout_set(timeout))
    }
    :show => for replica in 0..@replicas.size {
      everything = @replicas[replica].store.everything_in(all_keys)
      @record(:contents(replica, everything.changes))
    }
  }
}
