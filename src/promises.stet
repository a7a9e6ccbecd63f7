// What a cluster promises the clients of its scans and writes. This is only for proofs: the cluster
// has to prove that each event it reports is allowed here.
//
// A promise starts from the scan that was asked for, and moves on with the pages that are shown.
// It never looks at the coordinator's state, so it can't share a mistake with that.
import ./events { Event }
import ./merge { Page }
import ./messages { QuorumWrite, ReadId, Request, Scan }
import ./records { Changes, Row, Span, in_key_order }
import ./store { Store }

// A write, and the replicas that were reported to have confirmed it.
pub data Confirmed { changes: Changes, replicas: List<Size> }

// What a scan that hasn't ended is owed next.
pub spec data Promise {
  scan: Scan,
  pages_shown: Int,
  times_started_over: Int = 0,
  consulted: List<Size>,  // All the scan's replicas, unless this page has chosen among them.
  unread: Span,
  deadline: Duration,
  at_start: List<Store>,              // What each replica held when this page started.
  confirmed_before: List<Confirmed>,  // The writes that had been confirmed by then.
}

// What a write with `need` that hasn't ended is owed.
pub data WritePromise { write: QuorumWrite, deadline: Duration }

// The promises, by the numbers of their scans and writes.
pub spec type Promises {
  by_scan: SpecMap<Int, Promise>,
  by_write: SpecMap<Int, WritePromise>,
  pub readonly confirmed: List<Confirmed>,
}

pub spec fn Promises.new() -> Promises {
  Promises {
    by_scan: SpecMap<Int, Promise>(),
    by_write: SpecMap<Int, WritePromise>(),
    confirmed: [],
  }
}

pub spec fn Promises.of_write(self, number: Int) -> WritePromise? { @by_write.get(number) }

pub spec fn Promises.of_scan(self, number: Int) -> Promise? { @by_scan.get(number) }

// Returns the promise for this page, or none unless it's the latest attempt at its scan's next
// page.
pub spec fn Promises.of_page(self, id: ReadId) -> Promise? {
  if @by_scan.get(id.scan) is some(promise)
      and id.page == promise.pages_shown + 1
      and id.attempt == promise.times_started_over + 1 {
    promise
  } else {
    none
  }
}

pub spec fn Promises.allow(self, event: Event, now: Duration, stores: [Store]) -> Bool {
  match event {
    :write_started(number, _) => @of_write(number) is none
    :write_confirmed(number, replicas) => {
      @of_write(number) is some(WritePromise { write, deadline })
        and now <= deadline
        and replicas.size >= write.need
        and is_drawn_from(replicas, write.replicas)
        and every replica in replicas { has_taken(stores, replica, write.changes) }
    }
    :write_failed(number, failure) => {
      @of_write(number) is some(promise)
        and (failure is :coordinator_down or now == promise.deadline)
    }
    :scan_started(number, _) => @of_scan(number) is none
    :sent(id, replica, request, _) => @allow_request(id, replica, request, stores)
    :chose(id, replicas) => {
      @of_page(id) is some(promise)
        and promise.is_choosing()
        and promise.scan.need is some(need)
        and is_quorum(replicas, need, promise.scan.replicas)
    }
    :started_over(id, _, order) => {
      @of_page(id) is some(promise)
        and now < promise.deadline
        and promise.scan.need is some(need)
        and need < promise.scan.replicas.size
        and is_permutation(order, promise.scan.replicas)
    }
    :page(id, page, is_last, from) => {
      @of_page(id) is some(promise)
        and now <= promise.deadline
        and promise.is_read_from(from)
        and promise.fits(page, is_last)
        and promise.is_true_to_replicas(page, stores)
        and promise.is_repaired(page, stores)
        and promise.reflects_writes(page, stores)
    }
    :failed(id, unread, failure) => {
      @of_page(id) is some(promise)
        and unread == promise.unread
        and (failure is :coordinator_down or now == promise.deadline)
    }
    else => true
  }
}

// Rule 9: whether these are `need` different replicas among those listed.
pub spec fn is_quorum(replicas: [Size], need: Int, listed: [Size]) -> Bool {
  replicas.size == need and is_drawn_from(replicas, listed)
}

pub spec fn is_drawn_from(replicas: [Size], listed: [Size]) -> Bool {
  opaque
  replicas.all_distinct(replica => replica) and every replica in replicas { listed.has(replica) }
}

// Whether a replica has all that a write carried, or has moved past it.
pub spec fn has_taken(stores: [Store], replica: Size, write: Changes) -> Bool {
  opaque
  replica < stores.size and every row: Row {
    (if write.rows.has(row) { stores[replica].is_up_to(row) })
      and if write.outdates(row) { stores[replica].outdates(row) }
  }
}

// Once a page has chosen its replicas, it sends nothing to the others. Until then, it only fetches.
pub spec fn Promises.allow_request(
  self,
  id: ReadId,
  replica: Size,
  request: Request,
  stores: [Store],
) -> Bool {
  @of_page(id) is some(promise)
    and promise.consulted.has(replica)
    and if request is :repair(changes) {
      not promise.is_choosing() and promise.is_harmless(changes, stores)
    }
}

// Returns the promises that follow an event. If it starts a page or a write, that's due by
// `deadline`.
pub spec fn Promises.after(
  self,
  event: Event,
  deadline: Duration,
  at_start: List<Store>,
) -> Promises {
  by_scan = match event {
    :scan_started(number, scan) => {
      @by_scan.with_entry(number, Promise {
        scan,
        pages_shown: 0,
        consulted: scan.replicas,
        unread: scan.query.span,
        deadline,
        at_start,
        confirmed_before: @confirmed,
      })
    }
    :chose(id, consulted) if @of_page(id) is some(promise) => {
      @by_scan.with_entry(id.scan, Promise { ..promise, consulted })
    }
    :started_over(id, _, order) if @of_page(id) is some(promise) => {
      @by_scan.with_entry(id.scan, Promise {
        ..promise,
        scan: Scan { ..promise.scan, replicas: order },
        times_started_over: id.attempt,
        consulted: order,
      })
    }
    :page(id, page, _, _) => {
      if @of_page(id) is some(Promise { scan, unread: was_unread, .. })
          and not scan.is_one_page
          and was_unread.after(page.span.last) is some(unread) {
        @by_scan.with_entry(id.scan, Promise {
          scan,
          pages_shown: id.page,
          consulted: scan.replicas,
          unread,
          deadline,
          at_start,
          confirmed_before: @confirmed,
        })
      } else {
        @by_scan.without(id.scan)
      }
    }
    :failed(id, _, _) => @by_scan.without(id.scan)
    else => @by_scan
  }

  by_write = match event {
    :write_started(number, write) => @by_write.with_entry(number, WritePromise { write, deadline })
    :write_confirmed(number, _) | :write_failed(number, _) => @by_write.without(number)
    else => @by_write
  }

  confirmed = if event is :write_confirmed(number, replicas)
      and @of_write(number) is some(promise) {
    @confirmed + [Confirmed { changes: promise.write.changes, replicas }]
  } else {
    @confirmed
  }

  Promises { by_scan, by_write, confirmed }
}

pub spec fn Promise.is_choosing(self) -> Bool {
  @scan.need is some(need) and need < @consulted.size
}

// A page consults all that its scan named, or else as many as it needs, and then says which.
pub spec fn Promise.is_read_from(self, named: List<Size>?) -> Bool {
  if @scan.need is some(need) {
    named == @consulted and is_quorum(@consulted, need, @scan.replicas)
  } else {
    named is none and @consulted == @scan.replicas
  }
}

// Whether a row has the value that the scan asked for, if it asked for one.
pub spec fn Promise.wants(self, row: Row) -> Bool {
  if @scan.query.value is some(value) { row.value == value } else { true }
}

// A page starts at the first unread key, has only rows that are wanted, and is full unless it
// reaches the end of the scan's range.
pub spec fn Promise.fits(self, page: Page, is_last: Bool) -> Bool {
  page.span.first == @unread.first
    and page.span.last <= @scan.query.span.last
    and is_last == (page.span.last == @scan.query.span.last)
    and in_key_order(page.rows)
    and (every row: Row {
      if page.rows.has(row) { page.span.has(row.key) and @wants(row) }
    })
    and page.rows.size <= @scan.query.limit
    and (page.rows.size == @scan.query.limit or is_last)
}

// Rule 2 of NOTES.md, about what the consulted replicas hold. They held `at_start` when the page
// started, and hold `stores` as it's shown. A write that lands in between may or may not be seen.
pub spec fn Promise.is_true_to_replicas(self, page: Page, stores: [Store]) -> Bool {
  opaque
  every row: Row {
    if page.rows.has(row) {
      // It isn't ahead of the replicas, and none of them knew it to be replaced or deleted.
      (@any_holds(stores, row) or @any_outdates(stores, row)) and not @any_outdates(@at_start, row)
    } else if page.span.has(row.key) and @wants(row) and @any_holds(@at_start, row) {
      // A wanted row is only left out if it has been replaced or deleted.
      @any_outdates(stores, row)
    } else {
      true
    }
  }
}

// Rule 5: each consulted replica has caught up with the page's rows, and with all that the others
// held in its span, including their deletions.
pub spec fn Promise.is_repaired(self, page: Page, stores: [Store]) -> Bool {
  opaque
  every replica in @consulted {
    replica < stores.size and every row: Row {
      if page.span.has(row.key) {
        (if page.rows.has(row) or @any_holds(@at_start, row) { stores[replica].is_up_to(row) })
          and if @any_outdates(@at_start, row) { stores[replica].outdates(row) }
      }
    }
  }
}

// Rule 8: a page that needs R reflects each write that W had confirmed, if R + W exceeds the number
// of replicas.
pub spec fn Promise.reflects_writes(self, page: Page, stores: [Store]) -> Bool {
  opaque
  every write in @confirmed_before {
    if @scan.need is some(need) and need + write.replicas.size > stores.size {
      @reflects(write.changes, page, stores)
    }
  }
}

// It shows no row that the write replaced or deleted, and only leaves out a wanted one that it put
// if a replica knows that to be replaced or deleted.
pub spec fn Promise.reflects(self, write: Changes, page: Page, stores: [Store]) -> Bool {
  opaque
  every row: Row {
    if page.rows.has(row) {
      not write.outdates(row)
    } else if page.span.has(row.key) and @wants(row) and write.rows.has(row) {
      @any_outdates(stores, row)
    } else {
      true
    }
  }
}

// Rule 6: a repair has nothing that isn't already known to one of the consulted replicas.
pub spec fn Promise.is_harmless(self, repair: Changes, stores: [Store]) -> Bool {
  opaque
  every row: Row {
    (if repair.rows.has(row) { @any_holds(stores, row) or @any_outdates(stores, row) })
      and if repair.outdates(row) { @any_outdates(stores, row) }
  }
}

pub spec fn Promise.any_holds(self, stores: [Store], row: Row) -> Bool {
  any replica in @consulted { replica < stores.size and stores[replica].holds(row) }
}

pub spec fn Promise.any_outdates(self, stores: [Store], row: Row) -> Bool {
  any replica in @consulted { replica < stores.size and stores[replica].outdates(row) }
}

// If the consulted replicas, taken together, learn nothing new during a page, it has exactly the
// wanted ones among their newest rows. One of them may still be given what another already had.
pub proof fn quiet_page_is_exact(promise: Promise, page: Page, is_last: Bool, stores: [Store]) {
  require promise.fits(page, is_last) and promise.is_true_to_replicas(page, stores)
  require every row: Row {
    was_outdated = promise.any_outdates(promise.at_start, row)
    (if promise.any_outdates(stores, row) { was_outdated })
      and if promise.any_holds(stores, row) {
        was_outdated or promise.any_holds(promise.at_start, row)
      }
  }

  claim every row: Row {
    page.rows.has(row)
      == (page.span.has(row.key)
        and promise.wants(row)
        and promise.any_holds(promise.at_start, row)
        and not promise.any_outdates(promise.at_start, row))
  }
}
