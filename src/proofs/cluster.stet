// Why the cluster keeps its promises: what's true of its open reads, and of every message that was
// ever sent, even one that has arrived or was lost.
part of cluster

import ../answers { Answer }
import ../merge { Merge, Page }
import ../records { Key, Row }
import ../view { View }

spec fn Cluster.stores(self) -> List<Store> { stores_of(@replicas) }

spec fn stores_of(replicas: List<Replica>) -> List<Store> {
  opaque

  claim result.size == replicas.size
  claim every at in 0..result.size { identical(result[at], replicas[at].store) }

  replicas.map(replica => replica.store)
}

// Whether a read of `scan` is a read of just what's owed next.
spec fn is_promised(scan: Scan, promise: Promise) -> Bool {
  scan.replicas == promise.scan.replicas
    and scan.need == promise.scan.need
    and scan.is_one_page == promise.scan.is_one_page
    and scan.query.limit == promise.scan.query.limit
    and scan.query.value == promise.scan.query.value
    and scan.query.span == promise.unread
    and scan.query.span.last == promise.scan.query.span.last
}

spec fn is_valid_list(replicas: [Size], need: Need?, replica_count: Size) -> Bool {
  opaque
  not replicas.is_empty()
    and replicas.all_distinct(replica => replica)
    and (every replica in replicas { replica < replica_count })
    and if need is some(count) { count <= replicas.size }
}

spec fn OpenRead.serves(self, promise: Promise, now: Duration) -> Bool {
  is_promised(@scan, promise)
    and @page_read.merge.query == @scan.query
    and @page_read.merge.views.size == @consulted.size
    and @consults_enough()
    and @page_read.deadline == promise.deadline
    and now <= promise.deadline
    and (if @page_read.status is :timed_out { now == promise.deadline })
    and if @page_read.status is :stalled { now < promise.deadline }
}

// Whether it consults all its scan's replicas, or has chosen as many as it needs, or has yet to.
spec fn OpenRead.consults_enough(self) -> Bool {
  @page_read.need == @scan.need
    and is_drawn_from(@consulted, @scan.replicas)
    and if @scan.need is some(need) {
      need <= @consulted.size
        and (if need < @consulted.size { @page_read.merge.answer_count() < need })
        and if @page_read.patience is not none { need < @scan.replicas.size }
    } else {
      @consulted == @scan.replicas and @page_read.patience is none
    }
}

spec fn follows(later: Store, earlier: Store) -> Bool {
  later.follows_in(earlier, all_keys.first, all_keys.last)
}

// Whether no replica has lost anything.
spec fn all_follow(later: [Store], earlier: [Store]) -> Bool {
  opaque
  later.size == earlier.size and every at in 0..later.size { follows(later[at], earlier[at]) }
}

// An answer has all that its replica held at first within its span, and no more than it holds now.
spec fn lies_between(answer: Answer, at_start: Store, store: Store) -> Bool {
  opaque
  every row: Row {
    (if answer.has(row) { store.is_up_to(row) })
      and (if answer.outdates(row) { store.outdates(row) })
      and if answer.span.has(row.key) {
        (if at_start.holds(row) { answer.has(row) or answer.outdates(row) })
          and if at_start.outdates(row) { answer.outdates(row) }
      }
  }
}

// The same, of all the answers that a replica has given from the key `first` on.
spec fn view_lies_between(view: View, first: Key, at_start: Store, store: Store) -> Bool {
  opaque
  every row: Row {
    (if view.holds(row) { store.is_up_to(row) })
      and (if view.outdates(row) { store.outdates(row) })
      and if view.through is some(last) and first <= row.key <= last {
        (if at_start.holds(row) { view.holds(row) or view.outdates(row) })
          and if at_start.outdates(row) { view.outdates(row) }
      }
  }
}

// Whether a merge has a true view of each replica that it consults.
spec fn is_faithful(merge: Merge, consulted: [Size], at_start: [Store], stores: [Store]) -> Bool {
  opaque
  all_follow(stores, at_start)
    and merge.views.size == consulted.size
    and every source, replica in consulted {
      replica < stores.size
        and view_lies_between(
          merge.views[source],
          merge.query.span.first,
          at_start[replica],
          stores[replica],
        )
    }
}

spec fn read_of(message: Message) -> ReadId? {
  match message.body {
    :plain_write(_) | :quorum_write(_, _) | :write_ack(_) => none
    :request(id, _) | :reply(id, _) => id
  }
}

// No message is for a read that's still to come, so a late one can't be taken for a newer read's.
spec fn is_started(message: Message, promises: Promises, scan_count: Int) -> Bool {
  if read_of(message) is some(id) {
    id.scan <= scan_count
      and if promises.of_scan(id.scan) is some(promise) {
        id.page <= promise.pages_shown
          or (id.page == promise.pages_shown + 1 and id.attempt <= promise.times_started_over + 1)
      }
  } else {
    true
  }
}

// Whether the read that gets this message can believe it.
spec fn is_honest(
  message: Message,
  reads: Map<ReadId, OpenRead>,
  promises: Promises,
  stores: [Store],
) -> Bool {
  at = message.replica
  if message.body is :reply(id, :answer(answer))
      and reads.has(id)
      and promises.of_page(id) is some(promise) {
    at < stores.size
      and at < promise.at_start.size
      and lies_between(answer, promise.at_start[at], stores[at])
  } else {
    true
  }
}

// Whether a replica has caught up with a merge, among the keys that all have answered for.
spec fn has_caught_up(store: Store, merge: Merge) -> Bool {
  opaque
  every row: Row {
    if merge.was_read(row.key) {
      (if merge.is_current(row) { store.is_up_to(row) })
        and if merge.is_outdated(row) { store.outdates(row) }
    }
  }
}

// Whether it will have, once it takes this repair.
spec fn will_catch_up(store: Store, repair: Changes, merge: Merge) -> Bool {
  opaque
  every row: Row {
    if merge.was_read(row.key) {
      (if merge.is_current(row) { store.is_up_to(row) or repair.rows.has(row) })
        and if merge.is_outdated(row) { store.outdates(row) or repair.outdates(row) }
    }
  }
}

// Rule 7: each consulted replica has caught up with what the page has read, or else has been sent
// a repair that will see to that.
spec fn OpenRead.is_passed_on(self, id: ReadId, network: Network, stores: [Store]) -> Bool {
  every replica in @consulted {
    replica < stores.size
      and (has_caught_up(stores[replica], @page_read.merge) or any repair: Frozen<Changes> {
        network.was_sent(Message { replica, body: :request(id, :repair(repair)) })
          and will_catch_up(stores[replica], repair, @page_read.merge)
      })
  }
}

// Whether no open read has given up, each has reported the replicas that it chose, and each repair
// that one is waiting on was really sent. This can't be one of Cluster's own claims, since it's
// false in the middle of `poll_read` and `take_reply`.
pub spec fn Cluster.is_settled(self) -> Bool {
  every id: ReadId {
    if @reads.get(id) is some(open) { open.is_settled(id, @promises, @network) }
  }
}

spec fn Cluster.is_settled_but_for(self, unsettled: ReadId) -> Bool {
  every id: ReadId {
    if id != unsettled and @reads.get(id) is some(open) { open.is_settled(id, @promises, @network) }
  }
}

spec fn OpenRead.is_settled(self, id: ReadId, promises: Promises, network: Network) -> Bool {
  not @page_read.has_given_up()
    and promises.of_page(id) is some(promise)
    and promise.consulted == @consulted
    and @has_sent_repairs(id, network)
}

spec fn OpenRead.has_sent_repairs(self, id: ReadId, network: Network) -> Bool {
  every source, replica in @consulted {
    if @page_read.unconfirmed(source) is some(repair) {
      network.was_sent(Message { replica, body: :request(id, :repair(repair)) })
    }
  }
}

spec fn OpenRead.has_true_acks(self, stores: [Store]) -> Bool {
  every source, replica in @consulted {
    if @page_read.peers.get(source) is some(:repaired) {
      replica < stores.size and has_caught_up(stores[replica], @page_read.merge)
    }
  }
}

// An open read has only ever sent a repair, or been sent an ack, if its merge is final.
spec fn is_sound_repair(message: Message, reads: Map<ReadId, OpenRead>, stores: [Store]) -> Bool {
  at = message.replica
  if read_of(message) is some(id) and reads.get(id) is some(open) {
    is_ready = open.page_read.status is not :fetching and at < stores.size
    match message.body {
      :request(_, :repair(changes)) => is_ready
        and will_catch_up(stores[at], changes, open.page_read.merge)
        and open.consulted.find(at) is some(source)
        and open.page_read.merge.is_computed_correction(source, changes)
      :reply(_, :ack) => is_ready and has_caught_up(stores[at], open.page_read.merge)
      else => true
    }
  } else {
    true
  }
}

spec fn write_of(message: Message) -> Int? {
  if message.body is :quorum_write(number, _) | :write_ack(number) { number } else { none }
}

// A quorum write carries what was asked for, to a replica that it lists, and that replica has only
// ever sent an ack if it has taken that very write.
spec fn is_sound_write(
  message: Message,
  promises: Promises,
  write_count: Int,
  stores: [Store],
) -> Bool {
  number = write_of(message) else return true
  promise = promises.of_write(number) else return number <= write_count
  promise.write.replicas.has(message.replica)
    and if message.body is :quorum_write(_, changes) {
      changes == promise.write.changes
    } else {
      has_taken(stores, message.replica, promise.write.changes)
    }
}

// Whether all that its replica was sent from the same origin is this very message.
spec fn is_alone(message: Message, network: Network) -> Bool {
  every other: Message {
    if network.was_sent(other)
        and other.replica == message.replica
        and message.body.origin() is some(origin)
        and other.body.origin() == origin {
      other == message
    }
  }
}

spec fn took_what_was_sent(taker: Replica, replica: Size, network: Network) -> Bool {
  every origin: Origin {
    if taker.taken_from(origin) is some(changes) {
      match origin {
        :quorum_write(number) =>
          network.was_sent(Message { replica, body: :quorum_write(number, changes) })
        :repair(id) => network.was_sent(Message { replica, body: :request(id, :repair(changes)) })
      }
    }
  }
}

// What a message has to meet when it's sent, and still meets whenever it arrives.
spec fn Cluster.is_sound_message(self, message: Message) -> Bool {
  is_started(message, @promises, @scan_count)
    and is_honest(message, @reads, @promises, @stores())
    and is_sound_repair(message, @reads, @stores())
    and is_sound_write(message, @promises, @write_count, @stores())
}

proof fn write_stays_taken(write: Changes, earlier: [Store], later: [Store], at: Size) {
  about has_taken(earlier, at, write), all_follow(later, earlier)

  require has_taken(earlier, at, write), all_follow(later, earlier)

  claim has_taken(later, at, write)
}

// Whether each of these writes is held by as many different replicas as confirmed it.
spec fn are_kept(writes: [Confirmed], stores: [Store]) -> Bool {
  every write in writes { is_kept(write, stores) }
}

spec fn is_kept(write: Confirmed, stores: [Store]) -> Bool {
  opaque
  write.replicas.all_distinct(replica => replica)
    and every replica in write.replicas { has_taken(stores, replica, write.changes) }
}

proof fn write_stays_kept(write: Confirmed, earlier: [Store], later: [Store]) {
  about is_kept(write, earlier), all_follow(later, earlier)

  require is_kept(write, earlier), all_follow(later, earlier)

  claim is_kept(write, later)
}

proof fn quorums_overlap(a: [Size], b: [Size], count: Size) {
  require a.all_distinct(replica => replica), every replica in a { replica < count }
  require b.all_distinct(replica => replica), every replica in b { replica < count }
  require a.size + b.size > count
  claim any replica in a { b.has(replica) }

  if every replica in a { not b.has(replica) } {
    pigeonhole_in_range(a + b, replica => replica, 0, count)
  }
}

// Some replica both confirmed the write and was consulted, and the page is true to that one.
proof fn page_reflects(write: Confirmed, page: Page, promise: Promise, stores: [Store]) {
  require is_kept(write, promise.at_start), all_follow(stores, promise.at_start)
  require promise.is_true_to_replicas(page, stores),
    is_drawn_from(promise.consulted, promise.scan.replicas)
  require every replica in promise.consulted { replica < stores.size }
  require promise.consulted.size + write.replicas.size > stores.size
  claim promise.reflects(write.changes, page, stores)

  quorums_overlap(promise.consulted, write.replicas, stores.size)
  if promise.consulted.first_where(replica => write.replicas.has(replica)) is some(both) {
    // It had the write when the page started, and has lost nothing since.
    prove has_taken(promise.at_start, both, write.changes)
      and follows(stores[both], promise.at_start[both])
  }
}

proof fn page_reflects_writes(merge: Merge, page: Page, promise: Promise, stores: [Store]) {
  require is_faithful(merge, promise.consulted, promise.at_start, stores)
  require promise.is_true_to_replicas(page, stores),
    are_kept(promise.confirmed_before, promise.at_start)
  require if promise.scan.need is some(need) {
    need <= promise.consulted.size and is_drawn_from(promise.consulted, promise.scan.replicas)
  }

  claim promise.reflects_writes(page, stores)

  // `page_reflects` needs these two, and finding them in `is_faithful` can take a long search.
  prove all_follow(stores, promise.at_start)
    and every replica in promise.consulted { replica < stores.size }
  prove every write in promise.confirmed_before {
    if promise.scan.need is some(need) and need + write.replicas.size > stores.size {
      promise.reflects(write.changes, page, stores)
    }
  } by {
    page_reflects(write, page, promise, stores)
  }
}

// What was true of a replica's answers stays true as it takes more writes and repairs.
proof fn merge_stays_faithful(
  merge: Merge,
  consulted: [Size],
  at_start: [Store],
  earlier: [Store],
  later: [Store],
) {
  about is_faithful(merge, consulted, at_start, earlier), all_follow(later, earlier)

  require is_faithful(merge, consulted, at_start, earlier), all_follow(later, earlier)

  claim is_faithful(merge, consulted, at_start, later)
}

proof fn answer_is_honest(answer: Answer, at_start: Store, store: Store) {
  require answer.describes(store), follows(store, at_start)
  claim lies_between(answer, at_start, store)
}

proof fn view_takes_answer(
  view: View,
  next: View,
  answer: Answer,
  first: Key,
  at_start: Store,
  store: Store,
) {
  require view_lies_between(view, first, at_start, store), lies_between(answer, at_start, store)
  require answer.span.first == if view.through is some(through) { through + 1 } else { first }
  require next.extends(view, answer)
  claim view_lies_between(next, first, at_start, store)
}

proof fn merge_takes_answer(
  merge: Merge,
  next: Merge,
  source: Size,
  answer: Answer,
  promise: Promise,
  stores: [Store],
) {
  require is_faithful(merge, promise.consulted, promise.at_start, stores),
    next.is_extension_of(merge, source, answer)
  require promise.consulted.get(source) is some(at)
    and at < promise.at_start.size
    and at < stores.size
    and lies_between(answer, promise.at_start[at], stores[at])
  claim is_faithful(next, promise.consulted, promise.at_start, stores)

  replica = promise.consulted[source]
  view_takes_answer(
    merge.views[source],
    next.views[source],
    answer,
    merge.query.span.first,
    promise.at_start[replica],
    stores[replica],
  )
}

proof fn choice_is_sound(
  merge: Merge,
  next: Merge,
  kept: [Size],
  chosen: [Size],
  promise: Promise,
  stores: [Store],
) {
  require is_faithful(merge, promise.consulted, promise.at_start, stores)
  require is_drawn_from(promise.consulted, promise.scan.replicas)
  require next.is_narrowing_of(merge, kept), kept.all_distinct(source => source)
  require chosen.size == kept.size
  require every at, source in kept { promise.consulted.get(source) == chosen[at] }
  claim is_faithful(next, chosen, promise.at_start, stores)
  claim is_drawn_from(chosen, promise.scan.replicas)
}

// This joins what's claimed in terms of the answers to what the replicas hold.
proof fn merge_is_true(merge: Merge, promise: Promise, stores: [Store]) {
  require is_faithful(merge, promise.consulted, promise.at_start, stores)
  claim every row: Row {
    if merge.is_outdated(row) { promise.any_outdates(stores, row) }
  }

  claim every row: Row {
    if merge.is_current(row) {
      promise.any_holds(stores, row) or promise.any_outdates(stores, row)
    }
  }

  claim every row: Row {
    if merge.was_read(row.key) and promise.any_outdates(promise.at_start, row) {
      merge.is_outdated(row)
    }
  }

  claim every row: Row {
    if merge.was_read(row.key) and promise.any_holds(promise.at_start, row) {
      merge.is_current(row) or merge.is_outdated(row)
    }
  }
}

proof fn page_is_true(merge: Merge, page: Page, promise: Promise, stores: [Store]) {
  require is_faithful(merge, promise.consulted, promise.at_start, stores), merge.justifies(page)
  require merge.query.value == promise.scan.query.value
  claim promise.is_true_to_replicas(page, stores)

  merge_is_true(merge, promise, stores)
}

proof fn stays_caught_up(merge: Merge, earlier: [Store], later: [Store], at: Size) {
  about has_caught_up(earlier[at], merge), all_follow(later, earlier)

  require at < earlier.size, has_caught_up(earlier[at], merge), all_follow(later, earlier)

  claim at < later.size and has_caught_up(later[at], merge)
}

proof fn repair_stays_enough(
  merge: Merge,
  repair: Changes,
  earlier: [Store],
  later: [Store],
  at: Size,
) {
  about will_catch_up(earlier[at], repair, merge), all_follow(later, earlier)

  require at < earlier.size, will_catch_up(earlier[at], repair, merge), all_follow(later, earlier)

  claim at < later.size and will_catch_up(later[at], repair, merge)
}

proof fn repair_catches_up(before: Store, store: Store, repair: Changes, merge: Merge) {
  require will_catch_up(before, repair, merge), store.is_merge_of(before, repair)
  claim has_caught_up(store, merge)
}

proof fn correction_is_right(
  merge: Merge,
  source: Size,
  repair: Changes,
  promise: Promise,
  stores: [Store],
) {
  require is_faithful(merge, promise.consulted, promise.at_start, stores),
    merge.is_correction(source, repair)
  claim promise.is_harmless(repair, stores)
  claim promise.consulted.get(source) is some(at)
    and at < stores.size
    and will_catch_up(stores[at], repair, merge)
}

proof fn page_is_repaired(open: OpenRead, page: Page, promise: Promise, stores: [Store]) {
  require is_faithful(open.page_read.merge, promise.consulted, promise.at_start, stores),
    open.has_true_acks(stores)
  require open.consulted == promise.consulted, open.page_read.status == :done(page)
  claim promise.is_repaired(page, stores)

  merge = open.page_read.merge
  merge_is_true(merge, promise, stores)
  prove every source, replica in promise.consulted {
    replica < stores.size and has_caught_up(stores[replica], merge)
  } by {
    if open.page_read.peers[source] is :idle {
      correction_is_right(merge, source, Changes {}, promise, stores)
    }
  }
}

proof fn timeout_passes_on(
  open: OpenRead,
  id: ReadId,
  sends: [Send],
  promise: Promise,
  network: Network,
  stores: [Store],
) {
  spec merge = open.page_read.merge

  require is_faithful(merge, promise.consulted, promise.at_start, stores),
    open.consulted == promise.consulted
  require open.has_true_acks(stores), open.has_sent_repairs(id, network)
  require open.page_read.leaves_none_stale(sends)
  require every send in sends {
    open.consulted.get(send.to) is some(replica)
      and network.was_sent(Message { replica, body: :request(id, send.request) })
      and send.request is :repair(repair)
      and merge.is_correction(send.to, repair)
  }

  claim open.is_passed_on(id, network, stores)

  prove every source, replica in open.consulted {
    replica < stores.size
      and (has_caught_up(stores[replica], merge) or any repair: Frozen<Changes> {
        network.was_sent(Message { replica, body: :request(id, :repair(repair)) })
          and will_catch_up(stores[replica], repair, merge)
      })
  } by {
    if open.page_read.unconfirmed(source) is some(repair) and merge.is_correction(source, repair) {
      correction_is_right(merge, source, repair, promise, stores)
    } else if sends.first_where(send => send.to == source)?.request is some(:repair(repair)) {
      correction_is_right(merge, source, repair, promise, stores)
    } else if merge.is_correction(source, Changes {}) {
      // One that lacks nothing has caught up already. That leaves those that have sent an ack.
      correction_is_right(merge, source, Changes {}, promise, stores)
    }
  }
}

// However much the replicas have taken since a repair was sent, it's still enough, it still has
// nothing that's news to them all, and it undoes nothing.
pub proof fn late_repair_is_right(
  merge: Merge,
  promise: Promise,
  repair: Changes,
  when_sent: [Store],
  later: [Store],
  at: Size,
  repaired: Store,
) {
  require at < when_sent.size, will_catch_up(when_sent[at], repair, merge)
  require promise.is_harmless(repair, when_sent), all_follow(later, when_sent)
  require at < later.size, repaired.is_merge_of(later[at], repair)
  claim has_caught_up(repaired, merge)
  claim promise.is_harmless(repair, later)
  claim follows(repaired, later[at])
}
