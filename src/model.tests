// A slow, plain reading of the rules in NOTES.md, which watches a cluster's events and objects to
// any that breaks one. It keeps every change in a list, and uses none of the program's logic.
// It works out what each page has to be from the scan that was asked for.
import ./events { Event }
import ./merge { Page }
import ./messages { ReadId, Scan }
import ./records { Changes, Key, Row, Span }
import ./store { Excerpt, Query }

// The model only knows of keys from 0 to just below this.
pub const key_count = 16

// What some changes say about one key.
data Cell { row: Row?, deleted_at: Int }

fn cell(history: [Changes], key: Key) -> Cell {
  deletions = history.flat_map(changes => changes.deletions)
  covering = deletions.filter(deletion => deletion.span.first <= key <= deletion.span.last)
  deleted_at = covering.map(deletion => deletion.time).max() else 0
  versions = history.flat_map(changes => changes.rows.filter(row => row.key == key))
  survivors = versions.filter(row => not (row.time < deleted_at))
  Cell { row: survivors.sorted_by(row => (row.time, row.value[..])).last(), deleted_at }
}

fn cells(history: [Changes], span: Span) -> List<Cell> {
  var found = List<Cell>()
  for key in 0..key_count {
    if span.first <= key <= span.last { found.push(cell(history, key)) }
  }

  found
}

// A page that's being read.
data Reading {
  scan: Scan,              // It has just the keys that earlier pages didn't cover.
  started_at: List<Size>,  // How long each replica's history was.
  answers: List<(Size, Excerpt)> = [],
}

pub type Model {
  written: List<Changes> = [],
  histories: List<List<Changes>>,
  scan_count: Int = 0,
  readings: Map<ReadId, Reading> = Map(),
}

pub fn Model.new(replica_count: Size) -> Model {
  Model { histories: List.filled(replica_count, List<Changes>()) }
}

// Whether every scan has reached its last page, or failed.
pub fn Model.is_idle(self) -> Bool { @readings.is_empty() }

pub fn Model.observe(edit self, event: Event) {
  match event {
    :wrote(changes, _) => @written.push(changes)
    :stored(replica, changes) => {
      @expect_was_written(changes)
      @histories[replica].push(changes)
    }
    :scan_started(number, scan) => {
      @scan_count += 1
      expect number == @scan_count
      @start_page(ReadId { scan: number, page: 1 }, scan)
    }
    :sent(id, replica, request, reason) => {
      reading = @readings.get(id) else panic("a request was sent for no read")
      expect reading.scan.replicas.has(replica)
      if request is :fetch(query) and reason is :first { expect query == reading.scan.query }
    }
    :accepted(id, replica, :answer(answer)) => {
      edit reading = @readings.get(id) else panic("an answer came for no read")
      history = @histories[replica]
      sent = cells([answer.changes], answer.span)
      var was_ever_true = false
      for size in reading.started_at[replica]..=history.size {
        if cells(history[..size], answer.span) == sent { was_ever_true = true }
      }

      expect was_ever_true
      reading.answers.push((replica, answer))
    }
    :page(id, page, is_last) => {
      reading = @readings.swap_remove(id) else panic("a page came for no read")
      @expect_right_page(reading, page)
      Query { span: wanted, limit } = reading.scan.query
      expect is_last == (page.span.last == wanted.last)
      if not is_last and not reading.scan.is_one_page {
        rest = Query { span: Span { first: page.span.last + 1, last: wanted.last }, limit }
        @start_page(ReadId { ..id, page: id.page + 1 }, Scan { ..reading.scan, query: rest })
      }
    }
    :failed(id, unread, _) => {
      reading = @readings.swap_remove(id) else panic("a failure came for no read")
      expect unread == reading.scan.query.span
    }
    :contents(replica, changes) => {
      span = Span { first: 0, last: key_count }
      expect cells([changes], span) == cells(@histories[replica], span)
    }
    else => {}
  }
}

fn Model.start_page(edit self, id: ReadId, scan: Scan) {
  @readings[id] = Reading { scan, started_at: @histories.map(history => history.size) }
}

// Rule 6: a replica is only ever given rows and deletions that a client wrote.
fn Model.expect_was_written(self, changes: Changes) {
  for row in changes.rows { expect @written.any(write => write.rows.has(row)) }
  asked_for = @written.flat_map(write => write.deletions)
  for deletion in changes.deletions {
    for key in deletion.span.first..=deletion.span.last {
      expect asked_for.any(
        one => one.time == deletion.time and one.span.first <= key <= one.span.last
      )
    }
  }
}

fn Model.expect_right_page(self, reading: Reading, page: Page) {
  Query { span: wanted, limit } = reading.scan.query
  heard = reading.answers.map(((_, answer)) => answer.changes)

  // Rules 2 and 4.
  expect page.span.first == wanted.first and page.span.last <= wanted.last
  expect page.rows == cells(heard, page.span).filter_map(found => found.row)

  // Rule 3.
  expect page.rows.size == limit or (page.rows.size < limit and page.span == wanted)

  for replica in reading.scan.replicas {
    // Rule 1.
    var next_key = i128(wanted.first)
    for (from, answer) in reading.answers {
      if from == replica and answer.span.first == next_key { next_key = i128(answer.span.last) + 1 }
    }

    expect next_key > page.span.last

    // Rule 5: nothing that went into the page would be news to this replica.
    history = @histories[replica]
    expect cells(history + heard, page.span) == cells(history, page.span)
  }
}
