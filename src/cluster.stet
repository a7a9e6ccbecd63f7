// Runs the replicas, the coordinator and their clients on the simulated network, in simulated time.
// This file has the cluster's state, what's always true of it, and the one place where events are
// reported. What it does is in its parts.
part cluster/steps, cluster/delivery, cluster/writes, cluster/reads, proofs/cluster

import sorted { SortedMap }
import ./coordinator { PageRead, Send }
import ./events { Entry, Event, Failure, Node }
import ./messages { Message, Need, Origin, QuorumWrite, ReadId, Reply, Scan }
import ./network { Fault, Network }
import ./promises { Confirmed, Promise, Promises, has_taken, is_drawn_from }
import ./records { Changes, all_keys }
import ./replica { Replica }
import ./shelf { default_part_size }
import ./store { Limit, Query, Store }
import ./timers { Timers }
import ./writer { OpenWrite }

pub type Action =
  | plain_write(Changes, replicas: List<Size>)
  | quorum_write(QuorumWrite)
  | scan(Scan)
  | crash(Node)
  | restart(Node)
  | inject(Fault)
  | set_timeout(Duration)
  | show

pub type Step =
  | run(Action)              // The next step waits until this has finished.
  | after(Duration, Action)  // This happens later, in the middle of other steps.
  | wait(Duration)

// `scan` has just the keys that earlier pages didn't cover.
data OpenRead {
  scan: Scan,
  consulted: List<Size>,  // The scan's replicas, or once it has chosen, the first that answered.
  page_read: PageRead,
}

type Timeout = Duration where it >= 0ms

pub type Cluster {
  replicas: List<Replica>,
  network: Network,
  now: Duration = 0ms,
  timeout: Timeout = 1s,
  down: Set<Node> = Set(),
  // The coordinator's state. Its crash fails every open read and write, which empties these.
  reads: Map<ReadId, OpenRead> = Map(),
  read_timers: Timers<ReadId> = Timers.new(),
  writes: Map<Int, OpenWrite> = Map(),  // Only a quorum write has a number, or is ever open.
  write_timers: Timers<Int> = Timers.new(),
  // The clients' state, which outlives any crash. So no number is ever used again.
  scan_count: Int = 0,
  write_count: Int = 0,
  open_scans: Set<Int> = Set(),                   // The numbers of the scans that haven't ended.
  scheduled: SortedMap<(Duration, Int), Action>,  // By time, and then by order scheduled.
  scheduled_count: Int = 0,
  // What has been reported, and what that leaves owing.
  log: List<Entry> = [],
  promises: ProofOnly<Promises> = proof_only(Promises.new()),
}
  // Each open read is of just what its scan is owed next. proofs/cluster.stet defines these terms.
  claim every number: Int { @promises.of_scan(number) is none or number <= @scan_count }
  claim every id: ReadId {
    if @reads.get(id) is some(open) {
      @promises.of_page(id) is some(promise) and open.serves(promise, @now)
    }
  }

  // What was checked of a scan's list when it started is still true.
  claim every id: ReadId {
    if @reads.get(id) is some(open) {
      is_valid_list(open.scan.replicas, open.scan.need, @replicas.size)
    }
  }

  // Each open read will be polled by its deadline.
  claim every id: ReadId {
    if @reads.get(id) is some(open) {
      @read_timers.time_of(id) is some(time) and time <= open.page_read.deadline
    }
  }

  // What a read has heard is true of the replicas, and so is every answer that was ever sent to it.
  claim every id: ReadId {
    if @reads.get(id) is some(open) and @promises.of_page(id) is some(promise) {
      is_faithful(open.page_read.merge, open.consulted, promise.at_start, @stores())
    }
  }
  claim every message: Message {
    if @network.was_sent(message) { is_started(message, @promises, @scan_count) }
  }
  claim every message: Message {
    if @network.was_sent(message) { is_honest(message, @reads, @promises, @stores()) }
  }

  // A replica only counts as repaired once it is.
  claim every id: ReadId {
    if @reads.get(id) is some(open) { open.has_true_acks(@stores()) }
  }
  claim every message: Message {
    if @network.was_sent(message) { is_sound_repair(message, @reads, @stores()) }
  }

  // Each open write is the one that was asked for, will be polled by its deadline, and only counts
  // the replicas that have taken it.
  claim every number: Int { @promises.of_write(number) is none or number <= @write_count }
  claim every number: Int {
    if @writes.get(number) is some(open) {
      @promises.of_write(number) is some(promise)
        and open.write == promise.write
        and @now <= open.deadline == promise.deadline
    }
  }
  claim every number: Int {
    if @writes.get(number) is some(open) {
      @write_timers.time_of(number) is some(time) and time <= open.deadline
    }
  }
  claim every number: Int {
    if @writes.get(number) is some(open) {
      every replica in open.acked { has_taken(@stores(), replica, open.write.changes) }
    }
  }
  claim every message: Message {
    if @network.was_sent(message) { is_sound_write(message, @promises, @write_count, @stores()) }
  }

  // A replica only skips a write or a repair if it has stored that very one.
  claim every message: Message {
    if @network.was_sent(message) { is_alone(message, @network) }
  }
  claim every at, replica in @replicas { took_what_was_sent(replica, at, @network) }

  // Those that confirmed a write still have it, and had it when each later page started.
  claim are_kept(@promises.confirmed, @stores())
  claim every number: Int {
    if @promises.of_scan(number) is some(promise) {
      are_kept(promise.confirmed_before, promise.at_start)
    }
  }

  // A repair that a read counts as sent really was, so a timeout needn't send that one.
  claim every method {
    if (old self).is_settled() { @is_settled() }
  }

pub fn Cluster.new(
  replica_count: Size,
  seed: Int,
  part_size: Limit = default_part_size,
) -> Cluster {
  claim result.is_settled()

  replicas = List.filled(replica_count, Replica.new(part_size))
  Cluster { replicas, network: Network.new(seed), scheduled: SortedMap() }
}

// Every event is reported here, so no page, confirmation or failure can break a promise.
fn Cluster.record(edit self, take event: Event) {
  proved require @promises.allow(event, @now, @stores())
  proved require if event is :page(id, _, _, _) | :failed(id, _, _) | :started_over(id, _, _) {
    not @reads.has(id)
  }

  proved require if event is :chose(id, replicas) {
    @reads.get(id) is some(open) and open.consulted == replicas
  }

  proved require if event is :write_confirmed(number, _) | :write_failed(number, _) {
    not @writes.has(number)
  }

  proved require if event is :write_started(number, _) {
    number <= @write_count and every message: Message {
      if @network.was_sent(message) and write_of(message) is some(earlier) { earlier < number }
    }
  }

  proved require if event is :scan_started(number, _) {
    number <= @scan_count and every message: Message {
      if @network.was_sent(message) and read_of(message) is some(id) { id.scan < number }
    }
  }

  claim identical(@promises, (old @promises).after(event, @now + @timeout, @stores()))
  claim identical(self, Cluster { ..old self, promises: @promises, log: @log })
  claim @log == old @log + [Entry { time: @now, event: old event }]

  @promises = proof_only(@promises.after(event, @now + @timeout, @stores()))
  @log.push(Entry { time: @now, event })
}
