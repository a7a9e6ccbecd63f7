import ./messages { ReadId }
import ./replica { Replica }
import ./samples { delete, put, put_each, replica_of, span }

const id = ReadId { scan: 1, page: 1 }
const query = Query { span: span(0, 99), limit: 2 }

// Has the replicas answer these requests at once.
fn PageRead.exchange(edit self, sends: [Send], edit replicas: [Replica]) {
  for send in sends {
    expect @receive(send.to, replicas[send.to].respond(id, send.request))
  }
}

test "a read fetches, fetches more, repairs, and only then returns its page" {
  var replicas = [replica_of([delete(1, 2, 2)]), replica_of([put_each([1, 2, 3], 1)])]
  var page_read = PageRead.new(query, 2, 1s)
  page_read.exchange(page_read.poll(0ms), edit replicas)

  extra = page_read.poll(1ms)
  rest = Query { span: span(3, 99), limit: 2 }
  expect extra == [Send { to: 1, request: :fetch(rest), reason: :extra_fetch }]
  page_read.exchange(extra, edit replicas)

  repairs = page_read.poll(2ms)
  expect repairs.map(send => send.request)
    == [:repair(Frozen.of(put(3, 1))), :repair(Frozen.of(delete(1, 2, 2)))]
  page_read.exchange(repairs[..1], edit replicas)
  expect not page_read.receive(0, :ack)
  expect page_read.status is :repairing(_)

  page_read.exchange(repairs[1..], edit replicas)
  expect page_read.status == :done(Page { span: span(0, 99), rows: put(3, 1).rows })
}

test "replicas that agree need no repair" {
  var replicas = [
    replica_of([put(1, 1), delete(4, 5, 2)]),
    replica_of([delete(4, 5, 2), put(1, 1)]),
  ]
  var page_read = PageRead.new(query, 2, 1s)
  page_read.exchange(page_read.poll(0ms), edit replicas)
  expect page_read.status is :done(_)
  expect page_read.poll(5s).is_empty() and page_read.status is :done(_)
}

test "a silent replica is asked again, and then the read fails for good" {
  var replicas = [replica_of([put(1, 1)]), Replica.new()]
  var page_read = PageRead.new(query, 2, 150ms)
  page_read.exchange(page_read.poll(0ms)[..1], edit replicas)
  expect page_read.poll(99ms).is_empty() and page_read.next_poll() == 100ms
  expect page_read.poll(100ms) == [Send { to: 1, request: :fetch(query), reason: :resend }]
  expect page_read.next_poll() == 150ms

  expect page_read.poll(150ms).is_empty()
  expect not page_read.receive(1, replicas[1].respond(id, :fetch(query)))
  expect page_read.status == :timed_out and page_read.awaited() == [1]
}

test "an extra fetch, a repair or an ack gives a read no more time" {
  var replicas = [replica_of([delete(1, 2, 2)]), replica_of([put_each([1, 2, 3], 1)])]
  var page_read = PageRead.new(query, 2, 50ms)

  // The replies are two answers, the answer to an extra fetch, and one of the two acks.
  var unanswered = List<Send>()
  replies = each(0..=4)
  for reply_count in 0..replies {
    unanswered.append(page_read.poll(10ms * reply_count))
    page_read.exchange([unanswered.remove(0)], edit replicas)
  }

  _ = page_read.poll(49ms)
  expect not page_read.is_over() and page_read.next_poll() == 50ms

  // With fewer replies nothing was read, and with more the repairs have been sent.
  repair = Send { to: 1, request: :repair(Frozen.of(delete(1, 2, 2))), reason: :first }
  last_sends: List<Send> = if replies == 2 { [repair] } else { [] }
  expect page_read.poll(50ms) == last_sends and page_read.status == :timed_out
  expect page_read.poll(150ms).is_empty()
}

test "a read that needs two of three goes on with the first two to answer" {
  var replicas = [replica_of([put(1, 1)]), replica_of([put(2, 1)]), Replica.new()]
  var page_read = PageRead.new(query, 3, 1s, need: 2)
  fetches = page_read.poll(0ms)
  page_read.exchange([fetches[2]], edit replicas)
  expect not page_read.receive(2, replicas[2].respond(id, :fetch(query)))
  expect page_read.choose() is none and page_read.poll(1ms).is_empty()

  page_read.exchange([fetches[0]], edit replicas)
  expect page_read.choose() == [0, 2] and page_read.choose() is none
  expect page_read.poll(100ms)
    == [Send { to: 1, request: :repair(Frozen.of(put(1, 1))), reason: :first }]
}

test "only a scan with a replica to spare starts over, after half its timeout" {
  scan = Scan { query, replicas: [0, 1, 2], need: 2 }
  expect patience(scan, 300ms) == 150ms and patience(scan, 301ms) == 151ms
  expect patience(Scan { ..scan, need: each(3, none) }, 300ms) is none
}

test "the silent replicas move to the end, in order" {
  expect silent_last([3, 0, 4, 1, 2], [3, 1]) == [0, 4, 2, 3, 1]
}
