// The rules that the coordinator follows for a write with `need`: send it until enough replicas
// have confirmed it, or time runs out. Its caller carries the messages and keeps the time.
import ./coordinator { resend_interval }
import ./messages { QuorumWrite, can_meet }
import ./promises { is_drawn_from }

pub type OpenWrite {
  pub readonly write: QuorumWrite,
  pub readonly deadline: Duration,
  pub readonly acked: Set<Size>,
}
  claim @write.replicas.all_distinct(replica => replica)
  claim every replica in @acked { @write.replicas.has(replica) }
  claim every method { @write == old @write and @deadline == old @deadline }

pub fn OpenWrite.new(write: QuorumWrite, deadline: Duration) -> OpenWrite {
  require can_meet(write.replicas, write.need)
  claim result.write == write and result.deadline == deadline and result.acked.is_empty()

  OpenWrite { write, deadline, acked: Set() }
}

// Returns false, and changes nothing, if that replica was heard from already.
pub fn OpenWrite.receive_ack(edit self, replica: Size) -> Bool {
  proved require @write.replicas.has(replica)
  claim every other: Size {
    @acked.has(other) == (other == replica or (old @acked).has(other))
  }

  if @acked.has(replica) { return false }
  @acked.add(replica)
  true
}

// Returns the replicas that have confirmed the write, or none until there are enough of them.
pub fn OpenWrite.confirmed_by(self) -> List<Size>? {
  claim (result is none) == (@acked.size < @write.need)
  claim if result is some(replicas) {
    replicas.size >= @write.need
      and is_drawn_from(replicas, @write.replicas)
      and every replica in replicas { @acked.has(replica) }
  }

  if @acked.size < @write.need { return none }
  replicas = @write.replicas.filter(replica => @acked.has(replica))
  proof pigeonhole(@acked.keys(), replica => replica, replicas)
  replicas
}

// Returns the replicas that haven't been heard from.
pub fn OpenWrite.awaited(self) -> List<Size> {
  @write.replicas.filter(replica => not @acked.has(replica))
}

// Returns when to send it again, or the deadline if that's sooner.
pub fn OpenWrite.next_poll(self, sent_at: Duration) -> Duration {
  claim result <= @deadline

  min(sent_at + resend_interval, @deadline)
}
