// What the coordinator and the replicas send to each other. Any message may be lost, late or
// delivered twice. What a message carries is frozen, so that all its resends share one copy.
import ./answers { Answer }
import ./records { Changes }
import ./store { Query }

pub type Request = fetch(Query) | repair(Frozen<Changes>)

pub type Reply = answer(Frozen<Answer>) | ack

// How many replicas are enough.
pub type Need = Int where it >= 1

// Whether there are at least `need` replicas here, and none is listed twice.
pub fn can_meet(replicas: [Size], need: Need) -> Bool {
  claim if result {
    need <= replicas.size and replicas.all_distinct(replica => replica)
  }

  need <= replicas.size and are_distinct(replicas)
}

fn are_distinct(replicas: [Size]) -> Bool {
  claim if result { replicas.all_distinct(replica => replica) }

  var seen = Set<Size>()
  for replica in replicas {
    if seen.has(replica) { return false }
    seen.add(replica)
  }

  true
}

// A write with `need`. It goes through the coordinator, and ends once that many of these replicas
// confirm it. A write without `need` is a plain write.
pub data QuorumWrite { changes: Frozen<Changes>, replicas: List<Size>, need: Need }

// Reads the query's span from these replicas, a page at a time. The query's limit is a page's size.
// With `need`, each page consults just that many of them: the first to answer.
pub data Scan { query: Query, replicas: List<Size>, is_one_page: Bool = false, need: Need? = none }

// Whether it lists some of the replicas that exist, each once, and no fewer than it needs.
pub fn Scan.has_valid_list(self, replica_count: Size) -> Bool {
  if @need is some(need) and need > @replicas.size { return false }
  not @replicas.is_empty()
    and @replicas.all(replica => replica < replica_count)
    and are_distinct(@replicas)
}

// The client numbers its scans and their pages, so an id isn't used again even if the coordinator
// crashes, and a page that starts over is a new attempt. Otherwise a late reply could be taken for
// one to a newer read.
pub data ReadId { scan: Int, page: Int, attempt: Int = 1 }

ReadId is Ordered

// What a write with `need` or a repair has in common with its resends, and with nothing else that
// the same replica is sent. A read has just one repair for each replica.
pub type Origin = quorum_write(number: Int) | repair(ReadId)

// A plain write comes straight from a client. It's sent once and isn't confirmed, which is how
// replicas come to disagree. A quorum write's number, like a ReadId, is never used again.
pub type Body =
  | plain_write(Frozen<Changes>)
  | quorum_write(number: Int, Frozen<Changes>)
  | write_ack(number: Int)
  | request(ReadId, Request)
  | reply(ReadId, Reply)

// A reply or an ack is from `replica`, and any other message is to it.
pub data Message { replica: Size, body: Body }

pub type Kind = write | fetch | answer | repair | ack

pub fn Body.kind(self) -> Kind {
  match self {
    :plain_write(_) | :quorum_write(_, _) => :write
    :request(_, :fetch(_)) => :fetch
    :request(_, :repair(_)) => :repair
    :reply(_, :answer(_)) => :answer
    :reply(_, :ack) | :write_ack(_) => :ack
  }
}

pub fn Body.origin(self) -> Origin? {
  match self {
    :quorum_write(number, _) => :quorum_write(number)
    :request(id, :repair(_)) => :repair(id)
    else => none
  }
}
