// Answers to fetches. An answer comes in frozen parts, and a replica keeps the larger parts on a
// shelf until something is written to their keys. So when it's asked about the same rows again, the
// new answer shares them with the old one.
import sorted { SortedMap }
import ./records { Changes, Deletion, Key, Row, Span }
import ./store { Excerpt, Limit, Query, Store }

// How many rows, and how many deletions, an answer's first part may have. No smaller one is kept.
pub const default_part_size = 128

// Later parts double in size, up to this many times the first's.
const most_growth = 64

pub type Part = Frozen<Excerpt>

// All that a replica has within a span. Each part starts just after the one before it.
pub type Answer {
  pub readonly span: Span,
  pub readonly parts: List<Part>,
  pub readonly match_count: Int,
}
  claim every part in @parts { part.stays_in_span() }

pub spec fn Answer.has(self, row: Row) -> Bool {
  any part in @parts { part.changes.rows.has(row) }
}

pub spec fn Answer.outdates(self, row: Row) -> Bool {
  any part in @parts { part.changes.outdates(row) }
}

// Whether it has all of the store's rows and deletions within its span, and nothing else.
pub spec fn Answer.describes(self, store: Store) -> Bool {
  every row: Row {
    @has(row) == (@span.has(row.key) and store.holds(row))
      and @outdates(row) == (@span.has(row.key) and store.outdates(row))
  }
}

// Returns its deletions in key order. One that runs through several parts is still one deletion.
pub fn Answer.deletions(self) -> List<Deletion> {
  var joined = List<Deletion>()
  for part in @parts {
    for next in part.changes.deletions {
      if edit joined.last() is some(last)
          and last.time == next.time
          and last.span.last + 1 == next.span.first {
        last.span = Span { first: last.span.first, last: next.span.last }
      } else {
        joined.push(next)
      }
    }
  }

  joined
}

// A part, and how many of its rows have each value that has been asked for.
data Shelved { part: Part, match_counts: Map<Text, Int> = Map() }

// Each part is kept under its last key, and no two overlap.
pub type Shelf { part_size: Limit, parts: SortedMap<Key, Shelved> }
  claim @parts.is_valid()
  claim every last: Key {
    if @parts.get(last) is some(shelved) {
      shelved.part.span.last == last and every other: Key {
        if shelved.part.span.first <= other < last { not @parts.has(other) }
      }
    }
  }

pub spec fn Shelf.part_at(self, last: Key) -> Part? { @parts.get(last)?.part }

// Whether no part is stale.
pub spec fn Shelf.describes(self, store: Store) -> Bool {
  every last: Key {
    if @part_at(last) is some(part) { store.is_described_by(part) }
  }
}

pub fn Shelf.new(part_size: Limit) -> Shelf {
  claim every last: Key { result.part_at(last) is none }

  Shelf { part_size, parts: SortedMap() }
}

// Answers up to just before the first matching row that doesn't fit. The limit applies to deletions
// too, or a replica with few rows would send all its later deletions again for every page.
pub fn Shelf.answer(edit self, store: Store, query: Query) -> Answer {
  proved require @describes(store)
  claim @describes(store) and result.describes(store)
  claim result.span.first == query.span.first and result.span.last <= query.span.last

  whole = store.cut_to_deletions(query.span, query.limit)
  var parts = List<Part>(), match_count = 0, size = 0, rest: Span? = whole
  while rest is some(span) {
    part_size = size.clamp(@part_size, @part_size * most_growth)
    (part, count) = @part_from(store, span, query, query.limit - match_count, part_size) else break
    rest = span.after(part.span.last)
    match_count += count
    size += part.size()
    parts.push(part)
  }

  last = parts.last()?.span.last else panic("the first row always fits")
  Answer { span: Span { first: whole.first, last }, parts, match_count }
}

// Call this before the store takes these changes.
pub fn Shelf.forget(edit self, changes: Changes) {
  if not @parts.is_empty() and changes.bounds() is some(span) { @remove(span) }
}

// Returns a part for the start of `span` that has at most `room` matching rows, and how many it
// has. It's none if there's no room for the row at the span's first key.
fn Shelf.part_from(
  edit self,
  store: Store,
  span: Span,
  query: Query,
  room: Size,
  part_size: Limit,
) -> (Part, Int)? {
  // A new part stops where a kept one starts or ends, so that the parts after it can still be used.
  var last = span.last
  if @next_span(span.first) is some(kept) {
    if kept.first == span.first
        and kept.last <= span.last
        and edit @parts.get(kept.last) is some(shelved) {
      count = shelved.match_count(query)
      if count <= room { return (shelved.part, count) }
    }

    last = min(last, if kept.first > span.first { kept.first - 1 } else { kept.last })
  }

  fitting = try store.cut_to_rows(Span { first: span.first, last }, part_size, query, room)
  part = Frozen.of(store.everything_in(store.cut_to_deletions(fitting, part_size)))
  if part.size() >= @part_size {
    @remove(part.span)
    _ = @parts.put(part.span.last, Shelved { part })
  }

  (part, query.match_count(part.changes.rows))
}

fn Shelved.match_count(edit self, query: Query) -> Int {
  rows = @part.changes.rows
  value = query.value else return rows.size
  @match_counts.get_or_insert_by(value, () => query.match_count(rows))
}

// Removes the parts that overlap `span`.
fn Shelf.remove(edit self, span: Span) {
  while @next_span(span.first) is some(kept) and kept.first <= span.last {
    _ = @parts.remove(kept.last)
  }
}

// Returns the span of the first part that ends at or after `key`.
fn Shelf.next_span(self, key: Key) -> Span? { @parts.iter().at_least(key).first()?.value.part.span }
