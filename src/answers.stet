// Answers to fetches. An answer comes in frozen parts, which it may share with other answers.
import ./records { Deletion, Row, Span }
import ./store { Excerpt, Store }

pub type Part = Frozen<Excerpt>

// All that a replica has within a span. Each part starts just after the one before it.
pub type Answer {
  pub readonly span: Span,
  pub readonly parts: List<Part>,
  pub readonly match_count: Int,
}
  claim every part in @parts { part.stays_in_span() }

pub spec fn Answer.has(self, row: Row) -> Bool {
  any part in @parts { part.changes.rows.has(row) }
}

pub spec fn Answer.outdates(self, row: Row) -> Bool {
  any part in @parts { part.changes.outdates(row) }
}

// Whether it has all of the store's rows and deletions within its span, and nothing else.
pub spec fn Answer.describes(self, store: Store) -> Bool {
  make_up(@parts, store, @span.first, @span.last)
}

// Whether the parts have just what the store has from `first` to `last`.
pub spec fn make_up(parts: [Part], store: Store, first: Int, last: Int) -> Bool {
  every row: Row {
    is_within = first <= row.key <= last
    (any part in parts { part.changes.rows.has(row) }) == (is_within and store.holds(row))
      and (any part in parts { part.changes.outdates(row) }) == (is_within and store.outdates(row))
  }
}

pub fn Answer.new(span: Span, take parts: List<Part>, match_count: Int) -> Answer {
  proved require every part in parts { part.stays_in_span() }

  Answer { span, parts, match_count }
}

// Returns its deletions in key order. One that runs through several parts is still one deletion.
pub fn Answer.deletions(self) -> List<Deletion> {
  var joined = List<Deletion>()
  for part in @parts {
    for next in part.changes.deletions {
      if edit joined.last() is some(last)
          and last.time == next.time
          and last.span.last + 1 == next.span.first {
        last.span = Span { first: last.span.first, last: next.span.last }
      } else {
        joined.push(next)
      }
    }
  }

  joined
}
