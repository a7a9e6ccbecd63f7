// Remembers range deletions, so that they also remove the older rows that turn up later.
//
// The keys are cut into pieces, each with the timestamp of the newest deletion that covers it. A
// piece that was never deleted has timestamp 0, since no row is older than that.
import sorted { SortedMap }
import ./records { Deletion, Key, Row, Span, Timestamp }

// Each piece is stored under its last key, and starts after the piece before it.
pub type Tombstones { pieces: SortedMap<Key, Timestamp> }
  claim @pieces.is_valid()
  claim @pieces.has(Int.max_value())

data Piece { last: Key, time: Timestamp }

pub fn Tombstones.new() -> Tombstones {
  claim every key: Key { result.time_at(key) == 0 }

  var pieces = SortedMap<Key, Timestamp>()
  _ = pieces.put(Int.max_value(), 0)
  Tombstones { pieces }
}

// Returns the timestamp of the newest deletion that covers `key`, or 0 if none does.
pub fn Tombstones.time_at(self, key: Key) -> Timestamp { @piece_at(key).time }

pub fn Tombstones.removes(self, row: Row) -> Bool { row.time < @time_at(row.key) }

pub fn Tombstones.add(edit self, deletion: Deletion) {
  claim every key: Key {
    @time_at(key)
      == if deletion.span.has(key) {
        max((old self).time_at(key), deletion.time)
      } else {
        (old self).time_at(key)
      }
  }

  var first = deletion.span.first
  loop {
    invariant deletion.span.has(first)
    invariant every key: Key {
      @time_at(key)
        == if deletion.span.first <= key < first {
          max((old self).time_at(key), deletion.time)
        } else {
          (old self).time_at(key)
        }
    }

    piece = @piece_at(first)
    last = min(piece.last, deletion.span.last)
    if piece.time < deletion.time { @set(Span { first, last }, deletion.time) }
    if last == deletion.span.last { return }
    first = last + 1
  }
}

// Returns the deletions that apply within `span`, cut to fit it, in key order.
pub fn Tombstones.within(self, span: Span) -> List<Deletion> {
  claim every row: Row {
    (any deletion in result { deletion.removes(row) }) == (span.has(row.key) and @removes(row))
  }

  var deletions = List<Deletion>(), first = span.first
  loop {
    invariant span.has(first)
    invariant every row: Row {
      (any deletion in deletions { deletion.removes(row) })
        == (span.first <= row.key < first and @removes(row))
    }

    piece = @piece_at(first)
    last = min(piece.last, span.last)
    if piece.time > 0 {
      deletions.push(Deletion { span: Span { first, last }, time: piece.time })
    }

    if last == span.last { return deletions }
    first = last + 1
  }
}

// Returns the start of `span`, up to just before the deletion that would be one more than `limit`.
pub fn Tombstones.cut_to_fit(self, span: Span, limit: Int) -> Span {
  require limit >= 1
  claim result.first == span.first and result.last <= span.last

  if @pieces.size <= limit { return span }

  var first = span.first, count = 0
  for (last, time) in @pieces.iter().at_least(span.first).pairs() {
    if time > 0 {
      if count == limit { return Span { first: span.first, last: first - 1 } }
      count += 1
    }

    if last >= span.last { break }
    first = last + 1
  }

  span
}

// Whether one piece already does all that `deletion` would.
pub fn Tombstones.includes(self, deletion: Deletion) -> Bool {
  claim if result {
    every row: Row {
      if deletion.removes(row) { @removes(row) }
    }
  }

  piece = @piece_at(deletion.span.first)
  piece.last >= deletion.span.last and piece.time >= deletion.time
}

fn Tombstones.piece_at(self, key: Key) -> Piece {
  claim result.last >= key and @pieces.get(result.last) == result.time
  claim every other: Key {
    if key <= other < result.last { not @pieces.has(other) }
  }

  // There's often just one piece, and this is much quicker than a search.
  if @pieces.first() is some(first) and key <= first.key {
    return Piece { last: first.key, time: first.value }
  }

  entry = @pieces.iter().at_least(key).first() else panic("the last piece ends at the last key")
  Piece { last: entry.key, time: entry.value }
}

// Gives a timestamp to a span that lies within one piece.
fn Tombstones.set(edit self, span: Span, time: Timestamp) {
  proved require span.last <= @piece_at(span.first).last
  claim every key: Key {
    @time_at(key) == if span.has(key) { time } else { (old self).time_at(key) }
  }

  if span.first > Int.min_value() { @cut_after(span.first - 1) }
  @cut_after(span.last)
  @restamp(span, time)
  if span.first > Int.min_value() { @join_after(span.first - 1) }
  @join_after(span.last)
}

// Changes the timestamp of the piece that has just the keys of `span`.
fn Tombstones.restamp(edit self, span: Span, time: Timestamp) {
  proved require span.first == Int.min_value() or @pieces.has(span.first - 1)
  proved require @piece_at(span.first).last == span.last
  claim every key: Key {
    @time_at(key) == if span.has(key) { time } else { (old self).time_at(key) }
  }

  _ = @pieces.put(span.last, time)
  prove every key: Key { @piece_at(key).last == (old self).piece_at(key).last }
}

fn Tombstones.cut_after(edit self, last: Key) {
  claim every key: Key { @time_at(key) == (old self).time_at(key) }
  claim every key: Key { @pieces.has(key) == (key == last or (old @pieces).has(key)) }

  _ = @pieces.put(last, @time_at(last))
}

// Neighbors with the same timestamp are always joined. Otherwise a deletion that was repaired a
// page at a time would stay in pieces, and `includes` would ask for it to be repaired again.
fn Tombstones.join_after(edit self, last: Key) {
  claim every key: Key { @time_at(key) == (old self).time_at(key) }

  if last < Int.max_value() and @time_at(last) == @time_at(last + 1) { _ = @pieces.remove(last) }
}
