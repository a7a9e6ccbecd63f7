// Puts a cluster's events into words, and counts them.
import ./answers { Answer }
import ./events { Entry, Event, Failure, Node }
import ./merge { Page }
import ./messages { Body, Kind, ReadId }
import ./records { Changes, Deletion, Key, Row, Span, all_keys }

pub type Report {
  names: List<Text>,
  is_verbose: Bool,
  pages: Int = 0,
  pub readonly failures: Int = 0,
  extra_fetches: Int = 0,
  repairs: Int = 0,
  resends: Int = 0,
  losses: Int = 0,
}

pub fn Report.new(names: [Text], is_verbose: Bool) -> Report { Report { names, is_verbose } }

// Counts an event, and returns its line unless it's one to leave out.
pub fn Report.add(edit self, entry: Entry) -> Text? {
  match entry.event {
    :page(_, _, _, _) => @pages += 1
    :failed(_, _, _) | :write_failed(_, _) => @failures += 1
    :sent(_, _, _, :extra_fetch) => @extra_fetches += 1
    :sent(_, _, :repair(_), :first) => @repairs += 1
    :sent(_, _, _, :resend) | :write_resent(_, _) => @resends += 1
    :lost(_, _, _) => @losses += 1
    else => {}
  }

  if is_routine(entry.event) and not @is_verbose { return none }
  description = try @describe(entry.event)
  time = "{entry.time.ms()}ms"
  "{time.pad_start(7)}  {description}\n"
}

pub fn Report.summary(self) -> Text {
  counts = [
    @pages.with_noun("page", "pages"),
    @failures.with_noun("failure", "failures"),
    @extra_fetches.with_noun("extra fetch", "extra fetches"),
    @repairs.with_noun("repair", "repairs"),
    @resends.with_noun("resend", "resends"),
    @losses.with_noun("lost message", "lost messages"),
  ]

  counts.join(", ") + "\n"
}

fn is_routine(event: Event) -> Bool {
  event is :stored(_, _) | :write_acked(_, _) | :accepted(_, _, _) | :sent(_, _, :fetch(_), :first)
}

// Returns none for an event that would only repeat a line of the script, or part of a later line.
fn Report.describe(self, event: Event) -> Text? {
  match event {
    :scan_started(_, _) | :chose(_, _) | :timeout_set(_) => none
    :plain_write(changes, replicas) => "write to {@list(replicas)}: {changes_text(changes)}"
    :write_started(number, write) => {
      "write {number} to {@list(write.replicas)}: {changes_text(write.changes)}"
    }
    :write_resent(number, replica) => "write {number} resends to {@names[replica]}"
    :write_acked(number, replica) => "write {number} hears from {@names[replica]}"
    :write_confirmed(number, replicas) => "write {number} => confirmed by {@list(replicas)}"
    :write_failed(number, failure) => "write {number} => FAILED: {@failure_text(failure)}"
    :stored(replica, changes) => "{@names[replica]} stores: {changes_text(changes)}"
    :sent(id, replica, request, :resend) => {
      "{id_text(id)} resends its {Body.request(id, request).kind()} to {@names[replica]}"
    }
    :sent(id, replica, :fetch(query), reason) => {
      fetch = if reason is :extra_fetch { "extra fetch" } else { "fetch" }
      rows = query.limit.with_noun("row", "rows")
      "{id_text(id)} {fetch} from {@names[replica]}: up to {rows} of {span_text(query.span)}"
    }
    :sent(id, replica, :repair(changes), _) => {
      "{id_text(id)} repairs {@names[replica]}: {changes_text(changes)}"
    }
    :accepted(id, replica, :answer(answer)) => {
      "{id_text(id)} hears from {@names[replica]} on {span_text(answer.span)}: {answer_text(answer)}"
    }
    :accepted(id, replica, :ack) => "{id_text(id)} hears that {@names[replica]} is repaired"
    :started_over(id, silent, _) => "{id_text(id)} starts over: no reply from {@list(silent)}"
    :lost(kind, replica, down) => @loss_text(kind, replica, down)
    :page(id, page, is_last, none) => "{id_text(id)} => {page_text(page, is_last)}"
    :page(id, page, is_last, some(replicas)) => {
      "{id_text(id)} => {page_text(page, is_last)} from {@list(replicas)}"
    }
    :failed(id, unread, failure) => {
      "{id_text(id)} => FAILED: {@failure_text(failure)} (not read: {span_text(unread)})"
    }
    :crashed(node) => "{@name(node)} crashes"
    :restarted(node) => "{@name(node)} restarts"
    :contents(replica, changes) => "{@names[replica]} holds: {changes_text(changes)}"
  }
}

fn Report.name(self, node: Node) -> Str {
  match node {
    :coordinator => "the coordinator"
    :replica(replica) => @names[replica]
  }
}

fn Report.list(self, replicas: [Size]) -> Text {
  replicas.map(replica => @names[replica]).join(" ")
}

fn Report.loss_text(self, kind: Kind, replica: Size, down: Node?) -> Text {
  direction = if kind is :answer | :ack { "from" } else { "to" }
  cause = if down is some(node) { " ({@name(node)} is down)" } else { "" }
  "lost: {kind} {direction} {@names[replica]}{cause}"
}

fn Report.failure_text(self, failure: Failure) -> Text {
  match failure {
    :timed_out(awaited) => "timed out waiting for {@list(awaited)}"
    :coordinator_down => "the coordinator is down"
  }
}

fn id_text(id: ReadId) -> Text { "scan {id.scan} page {id.page}" }

fn page_text(page: Page, is_last: Bool) -> Text {
  rows = page.rows.map(row => "{row.key}={row.value}").join(" ")
  ending = if is_last { "end" } else { "next key {page.span.last + 1}" }
  if rows.is_empty() { "no rows ({ending})" } else { "{rows} ({ending})" }
}

// Writes a span as a script would.
fn span_text(span: Span) -> Text {
  if span == all_keys { return "all keys" }
  if span.first == span.last { return "{span.first}" }
  first = if span.first == all_keys.first { "" } else { "{span.first}" }
  last = if span.last == all_keys.last { "" } else { "{span.last}" }
  "{first}..{last}"
}

fn changes_text(changes: Changes) -> Text {
  var runs = List<Run>()
  add_runs(edit runs, changes.rows)
  steps_text(runs, changes.deletions)
}

fn answer_text(answer: Answer) -> Text {
  var runs = List<Run>()
  for part in answer.parts { add_runs(edit runs, part.changes.rows) }
  steps_text(runs, answer.deletions())
}

// Neighboring rows that are alike.
data Run { first: Row, last_key: Key }

fn add_runs(edit runs: List<Run>, rows: [Row]) {
  for row in rows {
    if edit runs.last() is some(run)
        and run.last_key == row.key - 1
        and run.first.time == row.time
        and run.first.value == row.value {
      run.last_key = row.key
    } else {
      runs.push(Run { first: row, last_key: row.key })
    }
  }
}

// Writes rows and deletions as a script would.
fn steps_text(runs: [Run], deletions: [Deletion]) -> Text {
  var steps = runs.map(run => {
    keys = Span { first: run.first.key, last: run.last_key }
    "put {span_text(keys)} {run.first.value} at {run.first.time}"
  })

  for deletion in deletions {
    steps.push("delete {span_text(deletion.span)} at {deletion.time}")
  }

  if steps.is_empty() { "nothing" } else { steps.join(", ") }
}
