// The life of a quorum write, from its start until it's confirmed or fails.
part of cluster

fn Cluster.start_write(edit self, write: QuorumWrite) {
  claim any Cluster.record(_, event) returned _ {
    event is :write_started(_, started) and started == write
  }

  @write_count += 1
  number = @write_count
  @record(:write_started(number, write))
  @write_timers.set(number, @now + @timeout)
  @writes[number] = OpenWrite.new(write, @now + @timeout)
  if @down.has(:coordinator) {
    @fail_write(number, :coordinator_down)
  } else {
    @poll_write(number, is_resend: false)
  }
}

// Sends a write to the replicas that haven't been heard from, or fails it if it's out of time.
fn Cluster.poll_write(edit self, number: Int, is_resend: Bool = true) {
  open = @writes.get(number) else panic("only an open write is polled")
  if @now >= open.deadline { return @fail_write(number, :timed_out(open.awaited())) }

  @write_timers.set(number, open.next_poll(@now))
  for replica in open.awaited() {
    if is_resend { @record(:write_resent(number, replica)) }
    @send(Message { replica, body: :quorum_write(number, copy open.write.changes) })
  }
}

fn Cluster.take_write_ack(edit self, number: Int, replica: Size) {
  proved require @is_sound_message(Message { replica, body: :write_ack(number) })

  edit open = @writes.get(number) else return  // That write is over.
  if not open.receive_ack(replica) { return }
  confirmed_by = open.confirmed_by()
  @record(:write_acked(number, replica))

  replicas = confirmed_by else return
  _ = @writes.swap_remove(number)
  @write_timers.cancel(number)
  @record(:write_confirmed(number, replicas))
}

fn Cluster.fail_write(edit self, number: Int, failure: Failure) {
  proved require if failure is :timed_out(_) {
    @writes.get(number) is some(open) and @now == open.deadline
  }

  claim identical(@network, old @network)

  _ = @writes.swap_remove(number) else panic("only an open write can fail")
  @write_timers.cancel(number)
  @record(:write_failed(number, failure))
}
