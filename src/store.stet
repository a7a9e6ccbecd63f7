// The newest rows, and the deletions, among all the changes that a node has been given. Changes can
// come in any order, and more than once.
import sorted { SortedMap }
import ./records { Changes, Deletion, Key, Row, Span, in_key_order }
import ./tombstones { Tombstones }

pub type Store { rows: SortedMap<Key, Row>, tombstones: Tombstones }
  claim @rows.is_valid()
  claim every key: Key {
    if @rows.get(key) is some(row) { row.key == key and not @tombstones.removes(row) }
  }

pub type Limit = Int where it >= 1

// Asks for the first `limit` rows of a span. With `value`, only the rows that have it count.
pub data Query { span: Span, limit: Limit, value: Text? = none }

// All that a store has within a span. A key in the span that has no row here has none in the store.
pub data Excerpt { span: Span, changes: Changes }

pub fn Excerpt.size(self) -> Int { @changes.rows.size + @changes.deletions.size }

pub spec fn Excerpt.stays_in_span(self) -> Bool {
  every row: Row {
    if @changes.rows.has(row) or @changes.outdates(row) { @span.has(row.key) }
  }
}

// What a read of a store found. `is_full` is true if it stopped at a match that it had no room for.
pub data Found { excerpt: Excerpt, match_count: Int, is_full: Bool }

pub fn Store.new() -> Store {
  claim every row: Row { not result.holds(row) and not result.outdates(row) }

  Store { rows: SortedMap(), tombstones: Tombstones.new() }
}

// Whether `row` is the current version of its key.
pub fn Store.holds(self, row: Row) -> Bool { @rows.get(row.key) is some(held) and held == row }

// Whether a newer version or a deletion makes `row` out of date.
pub fn Store.outdates(self, row: Row) -> Bool {
  @tombstones.removes(row) or (@rows.get(row.key) is some(held) and held.replaces(row))
}

// Whether this store has `row`, or has moved past it.
pub spec fn Store.is_up_to(self, row: Row) -> Bool { @holds(row) or @outdates(row) }

pub spec fn Store.has_match_at(self, key: Int, value: Text?) -> Bool {
  Int.min_value() <= key <= Int.max_value() and @rows.get(key) is some(row) and row.matches(value)
}

// Whether this store has all that `changes` carry, or has moved past it.
pub spec fn Store.has_taken(self, changes: Changes) -> Bool {
  every row: Row {
    (if changes.rows.has(row) { @is_up_to(row) }) and if changes.outdates(row) { @outdates(row) }
  }
}

// Whether this store is at least as up to date as `other`, for each key from `first` to `last`.
pub spec fn Store.follows_in(self, other: Store, first: Key, last: Key) -> Bool {
  opaque
  every row: Row {
    if first <= row.key <= last {
      (if other.holds(row) { @is_up_to(row) }) and if other.outdates(row) { @outdates(row) }
    }
  }
}

// Whether this store has just the rows of `before` and `changes` that neither makes out of date.
pub spec fn Store.is_merge_of(self, before: Store, changes: Changes) -> Bool {
  (every row: Row {
    @outdates(row) == (before.outdates(row) or changes.outdates(row))
  })
    and every row: Row {
      @holds(row) == ((before.holds(row) or changes.rows.has(row)) and not @outdates(row))
    }
}

pub fn Store.apply(edit self, changes: Changes) {
  claim @is_merge_of(old self, changes)

  for at, deletion in changes.deletions {
    invariant every row: Row {
      @outdates(row)
        == ((old self).outdates(row) or any done in changes.deletions[..at] { done.removes(row) })
    }

    invariant every row: Row {
      @holds(row) == ((old self).holds(row) and not @outdates(row))
    }

    @delete(deletion)
  }

  spec deleted = self
  for at, new_row in changes.rows {
    invariant every row: Row {
      @outdates(row)
        == (deleted.outdates(row) or any done in changes.rows[..at] { done.replaces(row) })
    }

    invariant every row: Row {
      @holds(row) == ((deleted.holds(row) or changes.rows[..at].has(row)) and not @outdates(row))
    }

    @put(new_row)
  }
}

// Whether an excerpt has all of this store's rows and deletions within its span, and nothing else.
pub spec fn Store.is_described_by(self, excerpt: Excerpt) -> Bool {
  (every row: Row {
    excerpt.changes.rows.has(row) == (excerpt.span.has(row.key) and @holds(row))
  })
    and every row: Row {
      excerpt.changes.outdates(row) == (excerpt.span.has(row.key) and @outdates(row))
    }
}

// Returns the start of `span`, up to just before the deletion that would be one more than `limit`.
pub fn Store.cut_to_deletions(self, span: Span, limit: Limit) -> Span {
  @tombstones.cut_to_fit(span, limit)
}

pub fn Store.everything_in(self, span: Span) -> Excerpt {
  (@read(span, none, Int.max_value()) else panic("the first row always fits")).excerpt
}

// Reads the start of `keys`, up to just before the first row that doesn't fit. There's room for
// `match_limit` rows that match `value`, and for `row_limit` rows in all, matching or not. It's
// none if there's no room for the row at the very first key.
pub fn Store.read(
  self,
  keys: Span,
  value: Text?,
  match_limit: Int,
  row_limit: Limit = Int.max_value(),
) -> Found? {
  require match_limit >= 0
  claim if result is none { match_limit == 0 and @has_match_at(keys.first, value) }
  claim if result is some(Found { excerpt, match_count, .. }) {
    excerpt.span.first == keys.first
      and excerpt.span.last <= keys.last
      and match_count == excerpt.changes.rows.count(row => row.matches(value)) <= match_limit
      and in_key_order(excerpt.changes.rows)
      and @is_described_by(excerpt)
  }

  // It only stops early at one of its limits. If it's full, the very next key has a matching row.
  claim if result is some(Found { excerpt, match_count, is_full }) {
    if is_full {
      match_count == match_limit and @has_match_at(excerpt.span.last + 1, value)
    } else {
      excerpt.span == keys or excerpt.changes.rows.size == row_limit
    }
  }

  var rows = List<Row>(), match_count = 0, span = keys, is_full = false
  for entry in @rows.iter().at_least(keys.first) {
    invariant every left in _rest.entries() {
      left.key >= span.first and @rows.get(left.key) == left.value
    }

    invariant every row in rows {
      span.has(row.key) and @holds(row) and every left in _rest.entries() { row.key < left.key }
    }

    // No row is passed over: each has been taken, or is still to come.
    invariant every key: Key {
      if span.has(key) and @rows.get(key) is some(row) {
        rows.has(row) or any left in _rest.entries() { left.key == key }
      }
    }

    next = entry.value
    if next.key > keys.last { break }
    is_match = next.matches(value)
    has_no_room = is_match and match_count == match_limit
    if has_no_room or rows.size == row_limit {
      if next.key == keys.first { return none }
      is_full = has_no_room
      span = Span { first: span.first, last: next.key - 1 }
      break
    }

    if is_match { match_count += 1 }
    rows.push(next)
  }

  prove every key: Key {
    if span.has(key) and @rows.get(key) is some(row) { rows.has(row) }
  }

  changes = Changes { rows, deletions: @tombstones.within(span) }
  Found { excerpt: Excerpt { span, changes }, match_count, is_full }
}

// Returns the part of `changes` that this store doesn't have yet.
pub fn Store.missing(self, changes: Changes) -> Changes {
  claim every row: Row {
    result.rows.has(row) == (changes.rows.has(row) and not @holds(row))
  }

  claim every row: Row {
    if result.outdates(row) { changes.outdates(row) }
  }

  claim every row: Row {
    if changes.outdates(row) { result.outdates(row) or @outdates(row) }
  }

  Changes {
    rows: changes.rows.filter(row => not @holds(row)),
    deletions: changes.deletions.filter(deletion => not @tombstones.includes(deletion)),
  }
}

fn Store.put(edit self, new_row: Row) {
  claim every row: Row {
    @outdates(row) == ((old self).outdates(row) or new_row.replaces(row))
  }

  claim every row: Row {
    @holds(row) == (((old self).holds(row) or row == new_row) and not @outdates(row))
  }

  if not @outdates(new_row) { _ = @rows.put(new_row.key, new_row) }
}

fn Store.delete(edit self, deletion: Deletion) {
  // A range deletion removes exactly the older rows within its bounds.
  claim every row: Row {
    @holds(row)
      == ((old self).holds(row)
        and not (deletion.span.first <= row.key <= deletion.span.last and row.time < deletion.time))
  }

  claim every row: Row {
    @outdates(row) == ((old self).outdates(row) or deletion.removes(row))
  }

  var rest: Span? = deletion.span
  while rest is some(span) and @first_row(span) is some(row) {
    invariant @rows.is_valid()
    invariant if rest is some(left) {
      deletion.span.has(left.first) and left.last == deletion.span.last
    }

    invariant every key: Key {
      before = (old @rows).get(key)
      is_done = not (rest is some(left) and left.has(key))
      is_removed = is_done and before is some(held) and deletion.removes(held)
      @rows.get(key) == if is_removed { none } else { before }
    }

    rest = span.after(row.key)
    if deletion.removes(row) { _ = @rows.remove(row.key) }
  }

  @tombstones.add(deletion)
}

fn Store.first_row(self, span: Span) -> Row? {
  claim if result is some(row) { span.has(row.key) and @rows.get(row.key) == row }
  claim every key: Key {
    if span.has(key) and @rows.has(key) { result is some(row) and row.key <= key }
  }

  entry = try @rows.iter().at_least(span.first).first()
  prove @rows.get(entry.key) == entry.value
  if entry.key > span.last { return none }
  entry.value
}
