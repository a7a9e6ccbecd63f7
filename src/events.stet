// What can be seen to happen in a simulated cluster.
import ./coordinator { Reason }
import ./merge { Page }
import ./messages { Kind, QuorumWrite, ReadId, Reply, Request, Scan }
import ./records { Changes, Span }

pub type Node = coordinator | replica(Size)

pub type Failure = timed_out(awaited: List<Size>) | coordinator_down

pub type Event =
  | plain_write(Changes, replicas: List<Size>)
  // The next five are of quorum writes, since nothing follows up on a plain one.
  | write_started(number: Int, QuorumWrite)
  | write_resent(number: Int, replica: Size)
  | write_acked(number: Int, replica: Size)
  | write_confirmed(number: Int, replicas: List<Size>)
  | write_failed(number: Int, Failure)
  | stored(replica: Size, Frozen<Changes>)  // It took a write or a repair.
  | scan_started(number: Int, Scan)         // This is what the client asked for.
  | sent(ReadId, replica: Size, Request, Reason)
  | accepted(ReadId, replica: Size, Reply)
  | chose(ReadId, replicas: List<Size>)  // It asked more than it needs, and these answered first.
  | started_over(ReadId, silent: List<Size>, order: List<Size>)  // The scan's list is now `order`.
  | lost(Kind, replica: Size, down: Node?)  // If no node was down, the network lost it.
  | page(ReadId, Page, is_last: Bool, from: List<Size>?)  // Only a scan with `need` says from whom.
  | failed(ReadId, unread: Span, Failure)
  | crashed(Node)
  | restarted(Node)
  | timeout_set(Duration)
  | contents(replica: Size, Changes)

pub data Entry { time: Duration, event: Event }
