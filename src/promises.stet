// What a cluster promises the clients of its scans. This is only for proofs: the cluster has to
// prove that each event it reports is allowed here.
//
// A promise starts from the scan that was asked for, and moves on with the pages that are shown.
// It never looks at the coordinator's state, so it can't share a mistake with that.
import ./events { Event }
import ./merge { Page }
import ./messages { ReadId, Scan }
import ./records { Row, Span, in_key_order }

// What a scan that hasn't ended is owed next.
pub data Promise { scan: Scan, pages_shown: Int, unread: Span, deadline: Duration }

// The promises, by their scans' numbers.
pub spec type Promises { by_scan: SpecMap<Int, Promise> }

pub spec fn Promises.new() -> Promises { Promises { by_scan: SpecMap<Int, Promise>() } }

pub spec fn Promises.of_scan(self, number: Int) -> Promise? { @by_scan.get(number) }

// Returns the promise for this page, or none unless it's the next page of its scan.
pub spec fn Promises.of_page(self, id: ReadId) -> Promise? {
  if @by_scan.get(id.scan) is some(promise) and id.page == promise.pages_shown + 1 {
    promise
  } else {
    none
  }
}

pub spec fn Promises.allow(self, event: Event, now: Duration) -> Bool {
  match event {
    :scan_started(number, _) => @of_scan(number) is none
    :sent(id, replica, _, _) => @of_page(id) is some(promise) and promise.scan.replicas.has(replica)
    :page(id, page, is_last) => {
      @of_page(id) is some(promise) and now <= promise.deadline and promise.fits(page, is_last)
    }
    :failed(id, unread, failure) => {
      @of_page(id) is some(promise)
        and unread == promise.unread
        and (failure is :coordinator_down or now == promise.deadline)
    }
    else => true
  }
}

// Returns the promises that follow an event. If it starts a page, that's due by `deadline`.
pub spec fn Promises.after(self, event: Event, deadline: Duration) -> Promises {
  by_scan = match event {
    :scan_started(number, scan) => {
      @by_scan.with_entry(number, Promise {
        scan,
        pages_shown: 0,
        unread: scan.query.span,
        deadline,
      })
    }
    :page(id, page, _) => {
      if @of_page(id) is some(Promise { scan, unread: was_unread, .. })
          and not scan.is_one_page
          and was_unread.after(page.span.last) is some(unread) {
        @by_scan.with_entry(id.scan, Promise { scan, pages_shown: id.page, unread, deadline })
      } else {
        @by_scan.without(id.scan)
      }
    }
    :failed(id, _, _) => @by_scan.without(id.scan)
    else => @by_scan
  }

  Promises { by_scan }
}

// A page starts at the first unread key, and is full unless it reaches the end of the scan's range.
pub spec fn Promise.fits(self, page: Page, is_last: Bool) -> Bool {
  page.span.first == @unread.first
    and page.span.last <= @scan.query.span.last
    and is_last == (page.span.last == @scan.query.span.last)
    and in_key_order(page.rows)
    and (every row: Row {
      if page.rows.has(row) { page.span.has(row.key) }
    })
    and page.rows.size <= @scan.query.limit
    and (page.rows.size == @scan.query.limit or is_last)
}
