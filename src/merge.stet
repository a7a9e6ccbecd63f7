// What the coordinator knows while it reads one page: what each consulted replica has answered,
// and the merge of it all. A replica is named here by its position among those consulted.
import ./answers { Answer }
import ./records { Changes, Key, Row, Span, in_key_order }
import ./store { Query, Store }
import ./view { View }

// The matching rows of a span. The next page starts just after the span.
pub data Page { span: Span, rows: List<Row> }

// Whether all that they sent has been merged, among the keys that they have all answered for.
spec fn is_merged(views: [View]) -> Bool {
  every row: Row {
    if every view in views { view.through is some(through) and row.key <= through } {
      every view in views { view.is_merged_at(row) }
    }
  }
}

// Whether `merged` has just the newest of all the parts that have been merged.
spec fn is_union(merged: Store, views: [View]) -> Bool {
  every row: Row {
    merged.outdates(row) == (any view in views { view.known.outdates(row) })
      and merged.holds(row)
        == ((any view in views { view.known.holds(row) }) and not merged.outdates(row))
  }
}

pub type Merge { pub readonly query: Query, pub readonly views: List<View>, merged: Store }
  claim @views.size >= 1
  claim every view in @views {
    if view.through is some(key) { @query.span.has(key) }
  }
  claim is_union(@merged, @views)
  claim is_merged(@views)

// Whether every consulted replica has answered for all of the query's keys up to and including
// `key`.
pub spec fn Merge.is_answered(self, key: Key) -> Bool {
  every view in @views { view.through is some(through) and key <= through }
}

// How many replicas have answered at all.
pub spec fn Merge.answer_count(self) -> Int { @views.count(view => view.through is not none) }

pub spec fn Merge.has_heard_from_all(self) -> Bool {
  claim if result { @answer_count() == @views.size }

  every view in @views { view.through is not none }
}

pub spec fn Merge.was_read(self, key: Key) -> Bool { @query.span.has(key) and @is_answered(key) }

// Whether some replica sent a newer version of `row`, or a deletion that removes it.
pub spec fn Merge.is_outdated(self, row: Row) -> Bool {
  any view in @views { view.outdates(row) }
}

pub spec fn Merge.is_current(self, row: Row) -> Bool {
  (any view in @views { view.holds(row) }) and not @is_outdated(row)
}

// All that's promised of a page.
pub spec fn Merge.justifies(self, page: Page) -> Bool {
  page.span.first == @query.span.first
    and page.span.last <= @query.span.last
    and @is_answered(page.span.last)
    and in_key_order(page.rows)
    and (every row: Row {
      page.rows.has(row)
        == (page.span.has(row.key) and @is_current(row) and row.matches(@query.value))
    })
    and page.rows.size <= @query.limit
    and (page.rows.size == @query.limit or page.span == @query.span)
}

// All that's promised of a replica's repair.
pub spec fn Merge.is_correction(self, source: Size, repair: Changes) -> Bool {
  opaque
  source < @views.size and every row: Row {
    view = @views[source]
    is_current = @was_read(row.key) and @is_current(row)
    is_outdated = @was_read(row.key) and @is_outdated(row)

    // It invents nothing, and removes nothing that the replicas' own answers don't.
    (if repair.rows.has(row) { is_current })
      and (if repair.outdates(row) { is_outdated })
      // It leaves nothing out.
      and (if is_current { repair.rows.has(row) != view.holds(row) })
      and if is_outdated { repair.outdates(row) or view.outdates(row) }
  }
}

// Whether this is the very repair that `correction` works out. Many could meet `is_correction`,
// such as the same rows in another order, but only one meets this. So a replica's repairs can't
// differ.
pub spec fn Merge.is_computed_correction(self, source: Size, repair: Changes) -> Bool {
  source < @views.size and @correction(source) returns _ and @correction(source) == repair
}

// Whether this is `before` with one more answer, which starts where that replica's last one
// stopped.
pub spec fn Merge.is_extension_of(self, before: Merge, source: Size, answer: Answer) -> Bool {
  opaque
  @query == before.query
    and source < @views.size == before.views.size
    and answer.span.first
      == (if before.views[source].through is some(through) {
        through + 1
      } else {
        @query.span.first
      })
    and @views[source].extends(before.views[source], answer)
    and every other in 0..@views.size {
      other == source or @views[other].is_like(before.views[other])
    }
}

// Whether this is `before` with just these of its replicas.
pub spec fn Merge.is_narrowing_of(self, before: Merge, sources: [Size]) -> Bool {
  @query == before.query and @views.size == sources.size and every at, source in sources {
    source < before.views.size and @views[at].is_like(before.views[source])
  }
}

pub fn Merge.new(query: Query, replica_count: Size) -> Merge {
  require replica_count >= 1
  claim result.query == query and result.views.size == replica_count
  claim result.answer_count() == 0
  claim every view in result.views {
    view.through is none and every row: Row { not view.holds(row) and not view.outdates(row) }
  }

  views = List.filled(replica_count, View.new())
  Merge { query, views, merged: Store.new() }
}

// Takes an answer only if it starts just where that replica's last one stopped. So a repeat is
// ignored, and no key is passed over.
pub fn Merge.add(edit self, source: Size, answer: Answer) -> Bool {
  require source < @views.size
  claim @query == old @query and @views.size == (old @views).size
  claim result
    == (answer.span.last <= @query.span.last and match (old @views)[source].through {
      some(through) => answer.span.first == through + 1
      none => answer.span.first == @query.span.first
    })

  claim if not result { identical(self, old self) }
  claim @answer_count() <= (old self).answer_count() + 1
  claim every other in 0..@views.size {
    other == source or @views[other].is_like((old @views)[other])
  }

  claim if result { @views[source].extends((old @views)[source], answer) }

  rest = @unanswered(source) else return false
  if answer.span.first != rest.first or answer.span.last > rest.last { return false }

  @views[source].add(answer)
  merge_answered(edit @views, edit @merged, @query.value)
  true
}

// Returns the replicas that have answered at all.
pub fn Merge.answerers(self) -> List<Size> {
  claim result.size == @answer_count() and result.all_distinct(source => source)
  claim every source in result { source < @views.size }
  claim every source, view in @views { result.has(source) == (view.through is not none) }

  var sources = List<Size>()
  for source, view in @views {
    invariant sources.all_distinct(done => done) and every done in sources { done < source }

    if view.through is not none { sources.push(source) }
  }

  sources
}

// Goes on with just these replicas, in this order. The others can't have answered.
pub fn Merge.narrow(edit self, sources: [Size]) {
  proved require sources.size >= 1 and every source in sources { source < @views.size }
  proved require every source, view in @views { view.through is none or sources.has(source) }
  claim @is_narrowing_of(old self, sources)

  @views = sources.map(source => @views[source])
  merge_answered(edit @views, edit @merged, @query.value)
}

// Returns the page, or none if it takes more answers to fill it or to be sure that the data has
// ended.
pub fn Merge.page(self) -> Page? {
  claim if result is some(page) { @justifies(page) }
  claim if @is_answered(@query.span.last) { result is not none }

  // The next key is a matching row's, or else the first that some replica hasn't answered for.
  claim if result is some(page) and page.span != @query.span and @was_read(page.span.last + 1) {
    any row: Row {
      row.key == page.span.last + 1 and @is_current(row) and row.matches(@query.value)
    }
  }

  // Rows beyond this span wait, since a replica may yet delete them or have others before them.
  answered = try @answered()
  found = @merged.read(answered, @query.value, @query.limit) else panic("the first row always fits")
  if found.match_count < @query.limit and answered != @query.span { return none }

  // Other values are only dropped after the merge, where they've replaced any stale matches.
  var newest = found.excerpt
  newest.changes.rows.retain(row => row.matches(@query.value))
  Page { span: newest.span, rows: newest.changes.rows }
}

// Returns what to ask each replica in the next round, or none for one that's well ahead.
pub fn Merge.next_fetches(self) -> List<Query?> {
  least_far = @answered()?.last
  List.filled_by(@views.size, source => {
    view = @views[source]
    if view.through != least_far and not view.is_mostly_within(try least_far) { return none }

    // Asking for as much as it has sent so far crosses a long run of deleted rows in few trips.
    Query { ..@query, span: try @unanswered(source), limit: max(@query.limit, view.sent_count()) }
  })
}

// Returns what a replica lacks among the keys that all have answered for. Beyond those, its silence
// about a row doesn't mean that it lacks it.
pub fn Merge.correction(self, source: Size) -> Changes {
  require source < @views.size
  claim @is_correction(source, result)
  claim result.is_empty() or @has_heard_from_all()

  span = @answered() else return Changes {}
  @views[source].known.missing(@merged.everything_in(span).changes)
}

// Returns the keys that every replica has answered for, or none if one hasn't answered at all.
pub fn Merge.answered(self) -> Span? {
  claim every key: Key { (result is some(span) and span.has(key)) == @was_read(key) }

  claim if result is some(span) {
    span.first == @query.span.first and span.last <= @query.span.last and @is_answered(span.last)
  }

  Span { first: @query.span.first, last: try least_through(@views) }
}

fn least_through(views: [View]) -> Key? {
  claim every key: Key {
    (result is some(last) and key <= last)
      == every view in views { view.through is some(through) and key <= through }
  }

  var last = Int.max_value()
  for view in views { last = min(last, try view.through) }
  last
}

// Merges the parts that begin within the keys that every replica has answered for.
fn merge_answered(edit views: List<View>, edit merged: Store, value: Text?) {
  proved require is_union(merged, views)
  claim is_union(merged, views)
  claim views.size == (old views).size
  claim every source in 0..views.size { views[source].is_like((old views)[source]) }
  claim is_merged(views)

  last = least_through(views) else return
  for source in 0..views.size {
    invariant every at in 0..source { views[at].is_merged_through(last) }

    views[source].merge_through(last, value, edit merged)
  }
}

fn Merge.unanswered(self, source: Size) -> Span? {
  require source < @views.size

  through = @views[source].through else return @query.span
  @query.span.after(through)
}
