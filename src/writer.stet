// The rules that the coordinator follows for a write with `need`: send it until enough replicas
// have confirmed it, or time runs out. Its caller carries the messages and keeps the time.
import ./coordinator { resend_interval }
import ./messages { Write }

pub type OpenWrite { pub readonly write: Write, pub readonly deadline: Duration, acked: Set<Size> }

pub fn OpenWrite.new(write: Write, deadline: Duration) -> OpenWrite {
  OpenWrite { write, deadline, acked: Set() }
}

// Returns false, and changes nothing, if that replica was heard from already.
pub fn OpenWrite.receive_ack(edit self, replica: Size) -> Bool {
  if @acked.has(replica) { return false }
  @acked.add(replica)
  true
}

// Returns the replicas that have confirmed the write, or none until there are enough of them.
pub fn OpenWrite.confirmed_by(self) -> List<Size>? {
  if @acked.size < @write.need { return none }
  @write.replicas.filter(replica => @acked.has(replica))
}

// Returns the replicas that haven't been heard from.
pub fn OpenWrite.awaited(self) -> List<Size> {
  @write.replicas.filter(replica => not @acked.has(replica))
}

// Returns when to send it again, or the deadline if that's sooner.
pub fn OpenWrite.next_poll(self, sent_at: Duration) -> Duration {
  min(sent_at + resend_interval, @deadline)
}
