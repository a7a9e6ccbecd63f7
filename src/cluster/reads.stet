// The life of each page of a scan, from its start until it's shown or fails. A read is one attempt
// at a page, so a page that starts over has a second read.
part of cluster

// A scan's list is only checked here. Its later pages, and starting over, at most reorder it.
// allow(slow-guard): starting a scan goes through its replicas anyway.
fn Cluster.start_scan(edit self, scan: Scan) {
  proved require @is_settled()
  require scan.has_valid_list(@replicas.size)
  claim any Cluster.record(_, event) returned _ {
    event is :scan_started(_, started) and started == scan
  }

  @scan_count += 1
  @open_scans.add(@scan_count)
  @record(:scan_started(@scan_count, scan))
  @start_page(ReadId { scan: @scan_count, page: 1 }, scan)
}

fn Cluster.start_page(edit self, id: ReadId, scan: Scan) {
  proved require @is_settled()
  proved require @promises.of_page(id) is some(promise)
    and is_promised(scan, promise)
    and promise.consulted == scan.replicas
    and promise.deadline == @now + @timeout
    and identical(promise.at_start, @stores())
  proved require is_valid_list(scan.replicas, scan.need, @replicas.size)
  proved require every message: Message {
    if @network.was_sent(message) { read_of(message) != id }
  }

  @start_read(id, scan, @now + @timeout, coordinator.patience(scan, @timeout))
}

fn Cluster.start_read(edit self, id: ReadId, scan: Scan, deadline: Duration, patience: Duration?) {
  proved require @is_settled()
  proved require @promises.of_page(id) is some(promise)
    and is_promised(scan, promise)
    and promise.consulted == scan.replicas
    and promise.deadline == deadline
    and all_follow(@stores(), promise.at_start)
  proved require @now <= deadline
  proved require is_valid_list(scan.replicas, scan.need, @replicas.size)
  proved require if patience is not none { scan.need is some(need) and need < scan.replicas.size }
  proved require every message: Message {
    if @network.was_sent(message) { read_of(message) != id }
  }

  page_read = PageRead.new(scan.query, scan.replicas.size, deadline, scan.need, patience)
  @read_timers.set(id, page_read.deadline)
  @reads[id] = OpenRead { scan, consulted: scan.replicas, page_read }
  if @down.has(:coordinator) { @fail_read(id, :coordinator_down) } else { @poll_read(id) }
}

fn Cluster.take_reply(edit self, id: ReadId, replica: Size, reply: Reply) {
  proved require @is_settled()
  proved require @is_sound_message(Message { replica, body: :reply(id, reply) })

  edit open = @reads.get(id) else return             // That read is over.
  source = open.consulted.find(replica) else return  // Others answered first.
  spec before = open.page_read.merge
  if not open.page_read.receive(source, reply) { return }
  proof if reply is :answer(answer) and @promises.of_page(id) is some(promise) {
    merge_takes_answer(before, open.page_read.merge, source, answer, promise, @stores())
  }

  spec wide = open.page_read.merge
  var chosen: List<Size>? = none
  if open.page_read.choose() is some(kept) {
    open.consulted = kept.map(position => open.consulted[position])
    chosen = open.consulted
    proof if @promises.of_page(id) is some(promise) {
      choice_is_sound(wide, open.page_read.merge, kept, open.consulted, promise, @stores())
    }
  }

  // At the cutoff, leave it to the timer to end the read, since more replies may be due now.
  should_poll = open.page_read.is_over() or @now < open.page_read.cutoff
  @record(:accepted(id, replica, reply))
  if chosen is some(replicas) { @record(:chose(id, replicas)) }
  if should_poll { @poll_read(id) }
}

// Sends what a read has to send. If it's over, reports that, and starts the scan's next read.
fn Cluster.poll_read(edit self, id: ReadId) {
  proved require @is_settled()

  edit open = @reads.get(id) else panic("only an open read is polled")
  sends = open.page_read.poll(@now)
  @read_timers.set(id, open.page_read.next_poll())
  match open.page_read.status {
    :fetching | :repairing(_) => if not sends.is_empty() {
      @send_requests(id, open.consulted, sends)
    }
    :timed_out | :stalled => {
      has_stalled = open.page_read.status is :stalled
      awaited = open.page_read.awaited().map(source => open.consulted[source])
      @send_requests(id, open.consulted, sends)
      proof if @reads.get(id) is some(failed) and @promises.of_page(id) is some(promise) {
        timeout_passes_on(failed, id, sends, promise, @network, @stores())
      }

      if has_stalled { @start_over(id, awaited) } else { @fail_read(id, :timed_out(awaited)) }
    }
    :done(page) => {
      scan = open.scan
      rest = scan.query.span.after(page.span.last)
      proof if @promises.of_page(id) is some(promise) {
        page_is_true(open.page_read.merge, page, promise, @stores())
        page_is_repaired(open, page, promise, @stores())
        page_reflects_writes(open.page_read.merge, page, promise, @stores())
      }

      event = Event.page(id, page, rest is none, scan.need.map(_ => copy open.consulted))
      _ = @reads.swap_remove(id)
      @read_timers.cancel(id)
      @record(event)
      if rest is some(span) and not scan.is_one_page {
        next = Scan { ..scan, query: Query { ..scan.query, span } }
        @start_page(ReadId { scan: id.scan, page: id.page + 1 }, next)
      } else {
        @open_scans.swap_remove(id.scan)
      }
    }
  }
}

fn Cluster.send_requests(edit self, id: ReadId, consulted: [Size], sends: [Send]) {
  proved require @reads.get(id) is some(open)
    and consulted == open.consulted
    and @promises.of_page(id) is some(promise)
    and consulted == promise.consulted
    and every send in sends {
      send.to < consulted.size
        and if send.request is :repair(changes) {
          open.page_read.status is not :fetching
            and not open.page_read.is_choosing()
            and open.page_read.merge.is_correction(send.to, changes)
            and open.page_read.merge.is_computed_correction(send.to, changes)
        }
    }

  claim identical(self, Cluster { ..old self, network: @network, log: @log })
  claim every send in sends {
    @network.was_sent(Message { replica: consulted[send.to], body: :request(id, send.request) })
  }

  claim every other: Message {
    if (old @network).was_sent(other) { @network.was_sent(other) }
  }

  for send in sends {
    // Sending changes neither the read nor the replicas.
    invariant identical(self, Cluster { ..old self, network: @network, log: @log })

    replica = consulted[send.to]
    proof if send.request is :repair(changes)
        and @reads.get(id) is some(open)
        and @promises.of_page(id) is some(promise) {
      correction_is_right(open.page_read.merge, send.to, changes, promise, @stores())

      prove consulted.find(replica) == send.to

      // Without this step, the proof that the repair may be sent takes a long search.
      prove replica < @stores().size
        and will_catch_up(@stores()[replica], changes, open.page_read.merge)
    }

    @record(:sent(id, replica, send.request, send.reason))
    @send(Message { replica, body: :request(id, send.request) })
  }
}

// Replaces a stalled read with a new one of the same page, which has the same deadline.
fn Cluster.start_over(edit self, id: ReadId, silent: List<Size>) {
  // What it had read isn't wasted.
  proved require @reads.get(id) is some(open)
    and open.page_read.status is :stalled
    and open.is_passed_on(id, @network, @stores())
  proved require @is_settled_but_for(id)
  claim @is_settled()

  open = @reads.swap_remove(id) else panic("only an open read can start over")
  @read_timers.cancel(id)
  scan = Scan { ..open.scan, replicas: coordinator.silent_last(open.scan.replicas, silent) }
  @record(:started_over(id, silent, scan.replicas))

  next = ReadId { ..id, attempt: id.attempt + 1 }
  @start_read(next, scan, open.page_read.deadline, open.page_read.patience)
}

fn Cluster.fail_read(edit self, id: ReadId, failure: Failure) {
  // What a page has read isn't wasted when it times out.
  proved require if failure is :timed_out(_) {
    @reads.get(id) is some(open)
      and open.page_read.status is :timed_out
      and open.is_passed_on(id, @network, @stores())
  }

  claim if (old self).is_settled_but_for(id) { @is_settled() }
  claim identical(@network, old @network) and identical(@stores(), (old self).stores())
  claim every other: ReadId {
    identical(@reads.get(other), if other == id { none } else { (old @reads).get(other) })
  }

  open = @reads.swap_remove(id) else panic("only an open read can fail")
  @read_timers.cancel(id)
  @open_scans.swap_remove(id.scan)
  @record(:failed(id, open.scan.query.span, failure))
}
