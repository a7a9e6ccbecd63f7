// What one replica has sent for a page.
//
// A part of an answer is only merged once every replica has answered for its first key. A replica
// that lacks the matches may answer to the end of the range for each page, and little of that is
// ever needed.
import ./answers { Answer, Part }
import ./records { Key, Row }
import ./store { Store }

pub type View {
  pub readonly through: Key? = none,  // Its answers cover each key from the page's first to this.
  pub readonly known: Store,          // The parts that have been merged.
  pub readonly unmerged: List<Part> = [],
  // Each matching row and each deletion that it has sent is in just one of these two. A row moves
  // to the second when its part is merged, since finding its key means going through that part.
  unmerged_matches: Int = 0,
  first_keys: List<Key> = [],
}
  claim every part in @unmerged { part.stays_in_span() }
  claim if @through is none {
    @unmerged.is_empty() and every row: Row { not @known.holds(row) and not @known.outdates(row) }
  }

// Whether it sent a newer version of `row`, or a deletion that removes it.
pub spec fn View.outdates(self, row: Row) -> Bool {
  @known.outdates(row) or any part in @unmerged { part.changes.outdates(row) }
}

// Whether it sent `row`, and nothing that makes that out of date.
pub spec fn View.holds(self, row: Row) -> Bool {
  (@known.holds(row) or any part in @unmerged { part.changes.rows.has(row) }) and not @outdates(row)
}

// Whether the two have the same answers, however much of them has been merged.
pub spec fn View.is_like(self, other: View) -> Bool {
  @through == other.through and every row: Row {
    @outdates(row) == other.outdates(row) and @holds(row) == other.holds(row)
  }
}

// Whether this is `before` with one more answer.
pub spec fn View.extends(self, before: View, answer: Answer) -> Bool {
  @through == answer.span.last and every row: Row {
    @outdates(row) == (before.outdates(row) or answer.outdates(row))
      and @holds(row) == ((before.holds(row) or answer.has(row)) and not @outdates(row))
  }
}

pub spec fn View.is_merged_at(self, row: Row) -> Bool {
  @known.outdates(row) == @outdates(row) and @known.holds(row) == @holds(row)
}

pub spec fn View.is_merged_through(self, last: Key) -> Bool {
  every row: Row {
    if row.key <= last { @is_merged_at(row) }
  }
}

pub fn View.new() -> View {
  claim result.through is none

  View { known: Store.new() }
}

pub fn View.add(edit self, answer: Answer) {
  claim @extends(old self, answer) and identical(@known, old @known)

  @through = answer.span.last
  @unmerged.extend(answer.parts)
  @unmerged_matches += answer.match_count
  for deletion in answer.deletions() { @first_keys.push(deletion.span.first) }
}

// How many matching rows and deletions it has sent.
pub fn View.sent_count(self) -> Int { @unmerged_matches + @first_keys.size }

// Whether more than half of those begin by `last`, which it has to have been merged through.
pub fn View.is_mostly_within(self, last: Key) -> Bool {
  @first_keys.count(key => key <= last) > @sent_count() / 2
}

// Has `known` and `merged` take the parts that begin by `last`.
pub fn View.merge_through(edit self, last: Key, value: Text?, edit merged: Store) {
  claim @is_like(old self) and @is_merged_through(last)

  // The two stores take the same parts.
  claim any parts: List<Part> {
    is_merge_of_all(@known, old @known, parts) and is_merge_of_all(merged, old merged, parts)
  }

  last_due = @unmerged.find_last_where(part => part.span.first <= last) else return
  due = @unmerged[..last_due + 1]
  apply_all(edit @known, due)
  apply_all(edit merged, due)
  for part in due {
    for row in part.changes.rows {
      if row.matches(value) {
        @unmerged_matches -= 1
        @first_keys.push(row.key)
      }
    }
  }

  @unmerged.remove_range(0, last_due + 1)
}

pub spec fn is_merge_of_all(store: Store, before: Store, parts: [Part]) -> Bool {
  every row: Row {
    store.outdates(row)
        == (before.outdates(row) or any part in parts { part.changes.outdates(row) })
      and store.holds(row)
        == ((before.holds(row) or any part in parts { part.changes.rows.has(row) })
          and not store.outdates(row))
  }
}

fn apply_all(edit store: Store, parts: [Part]) {
  claim is_merge_of_all(store, old store, parts)

  for part in parts { store.apply(part.changes) }
}
