// Rows and range deletions, and the rules for which of two wins.

pub type Key = Int

// When a write was made. A larger timestamp is newer.
pub type Timestamp = Int where it >= 0

// A range of keys, including both ends.
pub data Span { first: Key, last: Key } where first <= last

pub const all_keys = Span { first: Int.min_value(), last: Int.max_value() }

// One version of a row.
pub data Row { key: Key, time: Timestamp, value: Text }

// A deletion of one row is a deletion whose span has one key.
pub data Deletion { span: Span, time: Timestamp }

// What a write, an answer or a repair carries.
pub data Changes { rows: List<Row> = [], deletions: List<Deletion> = [] }

pub fn Span.has(self, key: Key) -> Bool { @first <= key <= @last }

// Returns the keys of this span that come after `key`, or none if there aren't any.
pub fn Span.after(self, key: Key) -> Span? {
  if key >= @last { return none }
  Span { first: max(@first, key + 1), last: @last }
}

// The value breaks a tie, so that every node picks the same version.
pub fn Row.replaces(self, other: Row) -> Bool {
  @key == other.key and (@time > other.time or (@time == other.time and @value > other.value))
}

// Whether it has the value that `where` asks for. Without `where`, every row matches.
pub fn Row.matches(self, wanted: Text?) -> Bool { wanted is none or wanted == @value }

pub fn Deletion.removes(self, row: Row) -> Bool { @span.has(row.key) and row.time < @time }

pub fn Changes.is_empty(self) -> Bool { @rows.is_empty() and @deletions.is_empty() }

// Returns the least span that has all the keys that they touch, or none if they're empty.
pub fn Changes.bounds(self) -> Span? {
  claim every row: Row {
    if @rows.has(row) or @outdates(row) { result is some(span) and span.has(row.key) }
  }

  var first = Int.max_value(), last = Int.min_value()
  for row in @rows {
    first = min(first, row.key)
    last = max(last, row.key)
  }

  for deletion in @deletions {
    first = min(first, deletion.span.first)
    last = max(last, deletion.span.last)
  }

  if first > last { none } else { Span { first, last } }
}

// Whether these changes make `row` out of date.
pub spec fn Changes.outdates(self, row: Row) -> Bool {
  (any newer in @rows { newer.replaces(row) })
    or (any deletion in @deletions { deletion.removes(row) })
}

// Whether the keys rise, so that none is repeated.
pub spec fn in_key_order(rows: [Row]) -> Bool {
  every i in 1..rows.size { rows[i - 1].key < rows[i].key }
}

// Replicas can only agree if the versions of a row are in one order, with the newest last.
pub proof fn versions_are_ordered(a: Row, b: Row, c: Row) {
  claim not (a.replaces(b) and b.replaces(a))
  claim if a.key == b.key { a == b or a.replaces(b) or b.replaces(a) }
  claim if a.replaces(b) and b.replaces(c) { a.replaces(c) }
  claim if a.key == b.key and a.time > b.time { a.replaces(b) }
}
