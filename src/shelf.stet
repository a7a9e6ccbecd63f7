// A replica's private cache, from which it answers fetches. It keeps the larger parts of its
// answers until something is written to their keys. So when it's asked about the same rows again,
// the new answer shares them with the old one.
import sorted { SortedMap }
import ./answers { Answer, Part, make_up }
import ./records { Changes, Key, Row, Span }
import ./store { Limit, Query, Store }

// The sizes of parts only affect time and memory, and never what an answer has.
//
// An answer's first part has at most this many rows, and as many deletions. It's small because the
// coordinator merges a whole part even if it needs just the first row. It's still several times an
// ordinary page, since no smaller part is kept, and those are cheaper to read again than to keep.
pub const default_part_size = 128

// Each later part may be as large as all those before it, up to this many times the first. Doubling
// keeps the list of parts short, and each resend copies that list: a million rows take about 130.
// The ceiling keeps a small write cheap, since all of the part that it touches is read again.
const most_growth = 64

spec fn matches_in(parts: [Part], value: Text?) -> Int {
  parts.sum(part => part.changes.rows.count(row => row.matches(value)))
}

// A part, and how many of its rows have each value that has been asked for.
type Shelved { part: Part, match_counts: Map<Text, Int> = Map() }
  claim every value, count in @match_counts {
    count == @part.changes.rows.count(row => row.value == value)
  }

// Each part is kept under its last key.
pub type Shelf { part_size: Limit, parts: SortedMap<Key, Shelved> }
  claim @parts.is_valid()
  claim every last: Key {
    if @part_at(last) is some(part) { part.span.last == last }
  }

  // No two overlap.
  claim every last: Key, other: Key {
    if @part_at(last) is some(part) and part.span.first <= other < last { @part_at(other) is none }
  }

pub spec fn Shelf.part_at(self, last: Key) -> Part? { @parts.get(last)?.part }

// Whether no part is stale.
pub spec fn Shelf.describes(self, store: Store) -> Bool {
  every last: Key {
    if @part_at(last) is some(part) { store.is_described_by(part) }
  }
}

pub fn Shelf.new(part_size: Limit) -> Shelf {
  claim every last: Key { result.part_at(last) is none }

  Shelf { part_size, parts: SortedMap() }
}

// Answers up to just before the first matching row that doesn't fit. The limit applies to deletions
// too, or a replica with few rows would send all its later deletions again for every page. The rows
// that don't match come along, since one may replace a matching row that another replica holds.
pub fn Shelf.answer(edit self, store: Store, query: Query) -> Answer {
  proved require @describes(store)
  claim @describes(store) and result.describes(store)
  claim result.span.first == query.span.first and result.span.last <= query.span.last
  claim result.match_count == matches_in(result.parts, query.value) <= query.limit

  // Unless its deletions stop it, it only stops early if it's full, and the next key has a match.
  claim if store.cut_to_deletions(query.span, query.limit) returns cut and result.span != cut {
    result.match_count == query.limit and store.has_match_at(result.span.last + 1, query.value)
  }

  whole = store.cut_to_deletions(query.span, query.limit)
  var parts = List<Part>(), match_count = 0, size = 0, rest = whole
  loop {
    invariant whole.first <= rest.first and rest.last == whole.last

    // The parts so far have just what the store has before `rest`.
    invariant make_up(parts, store, whole.first, rest.first - 1)

    part_size = size.clamp(@part_size, @part_size * most_growth)
    next = @next_part(store, rest, query.value, query.limit - match_count, part_size)
      else return Answer(Span { ..whole, last: rest.first - 1 }, parts, match_count)

    last = next.part.span.last
    match_count += next.match_count
    size += next.part.size()
    parts.push(next.part)
    if next.is_full or last == whole.last {
      return Answer(Span { ..whole, last }, parts, match_count)
    }

    rest = Span { ..whole, first: last + 1 }
  }
}

// Call this before the store takes these changes.
pub fn Shelf.forget(edit self, changes: Changes) {
  claim every last: Key {
    if @part_at(last) is some(part) {
      (old self).part_at(last) == part and every row: Row {
        if changes.rows.has(row) or changes.outdates(row) { not part.span.has(row.key) }
      }
    }
  }

  if not @parts.is_empty() and changes.bounds() is some(span) { @remove(span) }
}

// The next part of an answer. `is_full` is true if a match that doesn't fit is known to follow it.
data Next { part: Part, match_count: Int, is_full: Bool = false }

// Returns a part for the start of `span` that has at most `room` rows that match `value`. It's none
// if there's no room for the row at the span's first key.
fn Shelf.next_part(
  edit self,
  store: Store,
  span: Span,
  value: Text?,
  room: Int,
  part_size: Limit,
) -> Next? {
  proved require @describes(store) and room >= 0
  claim @describes(store)
  claim if result is none { room == 0 and store.has_match_at(span.first, value) }
  claim if result is some(Next { part, match_count, is_full }) {
    store.is_described_by(part)
      and part.span.first == span.first
      and part.span.last <= span.last
      and match_count == part.changes.rows.count(row => row.matches(value)) <= room
      and if is_full {
        match_count == room and store.has_match_at(part.span.last + 1, value)
      }
  }

  var last = span.last
  if @next_span(span.first) is some(kept) {
    if kept.first == span.first
        and kept.last <= span.last
        and edit @parts.get(kept.last) is some(shelved) {
      match_count = shelved.match_count(value)
      if match_count <= room { return Next { part: shelved.part, match_count } }
    }

    // A new part stops where a kept one starts or ends, so that the rest can still be used.
    last = min(last, if kept.first > span.first { kept.first - 1 } else { kept.last })
  }

  keys = store.cut_to_deletions(Span { first: span.first, last }, part_size)
  found = try store.read(keys, value, room, part_size)
  part = Frozen.of(found.excerpt)
  if part.size() >= @part_size { @keep(part) }
  Next { part, match_count: found.match_count, is_full: found.is_full }
}

fn Shelf.keep(edit self, part: Part) {
  claim every last: Key {
    if @part_at(last) is some(kept) { kept == part or (old self).part_at(last) == kept }
  }

  @remove(part.span)
  _ = @parts.put(part.span.last, Shelved { part })
}

fn Shelved.match_count(edit self, value: Text?) -> Int {
  claim @part == old @part and result == @part.changes.rows.count(row => row.matches(value))

  rows = @part.changes.rows
  wanted = value else return rows.size
  @match_counts.get_or_insert_by(wanted, () => rows.count(row => row.matches(value)))
}

// Removes the parts that overlap `span`.
fn Shelf.remove(edit self, span: Span) {
  claim every last: Key {
    if @part_at(last) is some(part) {
      (old self).part_at(last) == part and (last < span.first or span.last < part.span.first)
    }
  }

  while @next_span(span.first) is some(kept) and kept.first <= span.last {
    invariant every last: Key {
      if @part_at(last) is some(part) { (old self).part_at(last) == part }
    }

    _ = @parts.remove(kept.last)
  }
}

// Returns the span of the first part that ends at or after `key`.
fn Shelf.next_span(self, key: Key) -> Span? {
  claim if result is some(span) { key <= span.last and @part_at(span.last)?.span == span }
  claim every last: Key {
    if key <= last and @part_at(last) is not none { result is some(span) and span.last <= last }
  }

  entry = try @parts.iter().at_least(key).first()
  prove @part_at(entry.key) == entry.value.part
  entry.value.part.span
}
