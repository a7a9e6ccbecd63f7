// Short ways to write test data.
import ./answers { Answer }
import ./records { Changes, Deletion, Key, Row, Span, Timestamp }
import ./replica { Replica }
import ./shelf { Shelf }
import ./store { Excerpt, Limit, Query, Store }

pub fn span(first: Key, last: Key) -> Span { Span { first, last } }

pub fn put(key: Key, time: Timestamp, value: Str = "x") -> Changes {
  Changes { rows: [Row { key, time, value }] }
}

pub fn put_each(keys: [Key], time: Timestamp) -> Changes {
  Changes { rows: keys.map(key => Row { key, time, value: "x" }) }
}

pub fn delete(first: Key, last: Key, time: Timestamp) -> Changes {
  Changes { deletions: [Deletion { span: Span { first, last }, time }] }
}

pub fn store_of(writes: [Changes]) -> Store {
  var store = Store.new()
  for changes in writes { store.apply(changes) }
  store
}

pub fn replica_of(writes: [Changes]) -> Replica {
  var replica = Replica.new()
  for changes in writes { replica.accept(Frozen.of(changes), none) }
  replica
}

// Returns the answer of a replica that holds `store`, and has answered nothing before.
pub fn first_answer(store: Store, query: Query, part_size: Limit = 1) -> Answer {
  var shelf = Shelf.new(part_size)
  shelf.answer(store, query)
}

// Puts an answer's parts together.
pub fn whole(answer: Answer) -> Excerpt {
  rows = answer.parts.flat_map(part => part.changes.rows)
  Excerpt { span: answer.span, changes: Changes { rows, deletions: answer.deletions() } }
}

pub fn keys_of(rows: [Row]) -> List<Key> { rows.map(row => row.key) }
