// The rules that the coordinator follows to read one page: fetch until the page is certain, repair
// the stale replicas, and only then return it. If time runs out, repair what was read, and fail.
// If it asks more replicas than it needs, it goes on with the first to answer, and stalls if one
// of those goes silent. Its caller carries the messages, keeps the time and starts it over.
import ./merge { Merge, Page }
import ./messages { Need, Reply, Request, Scan }
import ./records { Changes }
import ./store { Query }
import ./view { View }

pub const resend_interval = 100ms

pub type Status = fetching | repairing(Page) | done(Page) | timed_out | stalled

// An extra fetch is any that a replica gets after its first one for this page.
pub type Reason = first | extra_fetch | resend

// `to` is the replica's position among those consulted.
pub data Send { to: Size, request: Request, reason: Reason }

// The read waits for at most one reply from each replica at a time. `sent_at` is when the request
// was last sent, or none if `poll` has yet to give it out.
pub type Peer = idle | waiting(Request, sent_at: Duration?) | repaired

// Whether the two are the same, apart from when a request was sent.
pub spec fn Peer.is_like(self, other: Peer) -> Bool {
  if self is :waiting(request, _) {
    other is :waiting(same, _) and same == request
  } else {
    self == other
  }
}

pub type PageRead {
  pub readonly status: Status,
  pub readonly deadline: Duration,
  // When it gives up on the requests that it's waiting for. One time does for all of them, since
  // they went out together: as the first fetches, as a round of extra fetches, or as the repairs.
  pub readonly cutoff: Duration,
  pub readonly need: Need?,
  pub readonly patience: Duration?,
  pub readonly merge: Merge,
  pub readonly peers: List<Peer>,
}
  claim @peers.size == @merge.views.size
  claim @cutoff <= @deadline

  // It only stalls if it was given a patience, and has chosen its replicas.
  claim if @cutoff < @deadline { @patience is not none and not @is_choosing() }
  claim if @status is :stalled { @cutoff < @deadline }
  claim if @status is :repairing(page) | :done(page) { @merge.justifies(page) }

  // No repair is awaited until the page is certain, and each is just the replica's correction.
  claim if @status is :fetching {
    every peer in @peers { peer is :idle | :waiting(:fetch(_), _) }
  }

  claim if @status is :repairing(_) | :done(_) {
    every source in 0..@peers.size {
      match @peers[source] {
        :idle => @merge.is_correction(source, Changes {})
        :waiting(request, _) => {
          request is :repair(changes)
            and @merge.is_correction(source, changes)
            and @merge.is_computed_correction(source, changes)
        }
        :repaired => true
      }
    }
  }

  // A page is returned only once every stale replica has confirmed its repair.
  claim if @status is :done(_) {
    every peer in @peers { peer is not :waiting(_, _) }
  }

  // The deadline is for the whole page, with its extra fetches and repairs, so nothing moves it.
  claim every method { @deadline == old @deadline }
  claim every method { @need == old @need and @patience == old @patience }

pub spec fn PageRead.has_given_up(self) -> Bool { @status is :timed_out | :stalled }

// Returns the repair that `poll` has given out for a replica, if that's yet to be confirmed.
pub spec fn PageRead.unconfirmed(self, source: Size) -> Frozen<Changes>? {
  some(:waiting(:repair(changes), some(_))) = @peers.get(source) else return none
  changes
}

// Whether each replica has been sent its correction, or gets one of `sends`, or lacks nothing.
pub spec fn PageRead.leaves_none_stale(self, sends: [Send]) -> Bool {
  every source in 0..@peers.size {
    @peers[source] is :repaired
      or (@unconfirmed(source) is some(repair) and @merge.is_correction(source, repair))
      or (any send in sends { send.to == source })
      or @merge.is_correction(source, Changes {})
  }
}

// Returns how long a page waits for the reply to an extra fetch or a repair before it starts over,
// or none if it has no other replica to turn to.
pub fn patience(scan: Scan, timeout: Duration) -> Duration? {
  claim (result is not none) == (scan.need is some(need) and need < scan.replicas.size)

  if (try scan.need) < scan.replicas.size {
    Duration.from_ms(timeout.ms().ceil_div(2))
  } else {
    none
  }
}

// Returns a scan's list after one of its pages has started over.
pub fn silent_last(replicas: [Size], silent: [Size]) -> List<Size> {
  claim is_permutation(result, replicas)

  moved = Set.of(silent)
  replicas.sorted_by(replica => moved.has(replica))
}

pub fn PageRead.new(
  query: Query,
  replica_count: Size,
  deadline: Duration,
  need: Need? = none,
  patience: Duration? = none,
) -> PageRead {
  require replica_count >= 1
  claim result.status is :fetching and result.deadline == deadline
  claim result.need == need and result.patience == patience
  claim identical(result.merge, Merge.new(query, replica_count))
  claim every source: Size { result.unconfirmed(source) is none }

  PageRead {
    status: :fetching,
    deadline,
    cutoff: deadline,
    need,
    patience,
    merge: Merge.new(query, replica_count),
    peers: List.filled(replica_count, Peer.waiting(:fetch(query), none)),
  }
}

// Returns false, and changes nothing, if the reply isn't one that the read is waiting for.
pub fn PageRead.receive(edit self, source: Size, reply: Reply) -> Bool {
  require source < @peers.size
  claim if not result or (old self).is_over() { identical(self, old self) }
  claim @merge.query == (old @merge).query and @peers.size == (old @peers).size
  claim if @has_given_up() { @status == old @status }
  claim @merge.answer_count() <= (old @merge).answer_count() + 1

  // Only an answer changes what the read knows. It counts for the replica that sent it and for no
  // other, and no key is passed over.
  claim if result and reply is :answer(answer) {
    @merge.is_extension_of(old @merge, source, answer)
  } else {
    identical(@merge, old @merge)
  }

  claim if result and reply is :answer(_) { old @status is :fetching }
  claim if @status is :fetching { old @status is :fetching }

  // Only its own ack marks a replica as repaired.
  claim every other in 0..@peers.size {
    if @peers[other] is :repaired {
      (old @peers)[other] is :repaired or (other == source and reply is :ack)
    }
  }

  // Only `poll` makes a repair count as sent.
  claim every other: Size {
    if @unconfirmed(other) is some(repair) { (old self).unconfirmed(other) == repair }
  }

  match (@status, reply) {
    (:fetching, :answer(answer)) => {
      if not @merge.add(source, answer) { return false }
      @peers[source] = :idle
      @repair_or_fetch()
    }
    (:repairing(page), :ack) if @peers[source] is :waiting(_, _) => {
      @peers[source] = :repaired
      if @awaited().is_empty() { @status = :done(page) }
    }
    else => return false
  }

  true
}

// Once `need` replicas have answered, drops the others. Returns the positions that were kept, which
// count from 0 after that, or none if nothing has changed. Call it after `receive`.
pub fn PageRead.choose(edit self) -> List<Size>? {
  claim (result is not none)
    == ((old self).is_choosing()
      and old @status is :fetching
      and (old self).need is some(need)
      and (old @merge).answer_count() == need)
  claim if result is none { identical(self, old self) }

  // It keeps just those that have answered, each once, with all that they've said.
  claim if result is some(kept) {
    kept.size == @need
      and kept.all_distinct(source => source)
      and @merge.is_narrowing_of(old @merge, kept)
      and every source, view in (old @merge).views {
        kept.has(source) == (view.through is not none)
      }
  }

  claim if result is not none {
    not @has_given_up()
      and (every peer in @peers { peer is not :repaired })
      and every source: Size { @unconfirmed(source) is none }
  }

  if not @is_choosing() or @status is not :fetching { return none }
  chosen = @merge.answerers()
  if chosen.size != @need { return none }

  @merge.narrow(chosen)
  @peers = List.filled(chosen.size, Peer.idle)
  @repair_or_fetch()
  chosen
}

// Returns the requests to send now, which are its last repairs if it has just timed out or stalled.
// Call it after `new` and `choose`, and at `next_poll`.
pub fn PageRead.poll(edit self, now: Duration) -> List<Send> {
  // Time passing never makes a page. It only fails the read at the deadline, or stalls it before.
  claim @status
    == if now < old @cutoff or (old self).is_over() {
      old @status
    } else if now >= @deadline {
      :timed_out
    } else {
      :stalled
    }

  claim identical(self, PageRead { ..old self, status: @status, cutoff: @cutoff, peers: @peers })
  claim @peers.size == (old @peers).size
    and every source, peer in @peers { peer.is_like((old @peers)[source]) }

  claim every send in result {
    send.to < @peers.size
      and if now < old @cutoff {
        @peers[send.to] is :waiting(request, _) and request == send.request
      } else {
        send.request is :repair(changes)
          and @merge.is_correction(send.to, changes)
          and @merge.is_computed_correction(send.to, changes)
      }
  }

  claim every source: Size {
    if @unconfirmed(source) is some(repair) and (old self).unconfirmed(source) != repair {
      any send in result { send.to == source and send.request == :repair(repair) }
    }
  }

  // Nothing is repaired until every replica that's consulted has answered.
  claim every send in result { send.request is :fetch(_) or @merge.has_heard_from_all() }

  // A timeout or a stall repairs every stale replica, except those that were sent their repairs.
  claim if now >= old @cutoff and not (old self).is_over() { @leaves_none_stale(result) }
  claim if now >= old @cutoff {
    every send in result {
      @peers[send.to] is not :repaired and (old self).unconfirmed(send.to) is none
    }
  }

  if @is_over() { return [] }
  if now >= @cutoff {
    @status = if now >= @deadline { :timed_out } else { :stalled }
    return @unsent_repairs()
  }

  var sends = List<Send>()
  for source in 0..@peers.size {
    if edit @peers[source] is :waiting(request, sent_at) {
      if sent_at is some(time) and now < time + resend_interval { continue }
      reason = reason_to_send(request, sent_at, @merge.views[source])
      sends.push(Send { to: source, request, reason })
      sent_at = now
    }
  }

  if @patience is some(wait) and not @is_choosing() and sends.any(send => send.reason != :resend) {
    @cutoff = min(now + wait, @deadline)
  }

  sends
}

// Returns the time of the next resend, or the cutoff if that's sooner.
pub fn PageRead.next_poll(self) -> Duration {
  claim result <= @deadline

  var next = @cutoff
  for peer in @peers {
    if peer is :waiting(_, some(time)) { next = min(next, time + resend_interval) }
  }

  next
}

pub fn PageRead.is_over(self) -> Bool { @status is :done(_) | :timed_out | :stalled }

// Whether it's still asking more replicas than it needs.
pub fn PageRead.is_choosing(self) -> Bool { @need is some(need) and need < @peers.size }

// Returns the replicas that haven't replied to their latest request.
pub fn PageRead.awaited(self) -> List<Size> {
  claim result.is_empty() == every peer in @peers { peer is not :waiting(_, _) }

  var sources = List<Size>()
  for source, peer in @peers {
    if peer is :waiting(_, _) { sources.push(source) }
  }

  sources
}

fn reason_to_send(request: Request, sent_at: Duration?, view: View) -> Reason {
  if sent_at is not none { return :resend }
  if request is :fetch(_) and view.through is not none { :extra_fetch } else { :first }
}

fn Peer.was_sent_repair(self) -> Bool { self is :repaired | :waiting(:repair(_), some(_)) }

// Returns a repair for each stale replica that hasn't been sent one, even if there's no page yet.
fn PageRead.unsent_repairs(self) -> List<Send> {
  var sends = List<Send>()
  for source in 0..@peers.size {
    if @peers[source].was_sent_repair() { continue }
    correction = @merge.correction(source)
    if correction.is_empty() { continue }
    sends.push(Send { to: source, request: :repair(Frozen.of(correction)), reason: :first })
  }

  sends
}

fn PageRead.repair_or_fetch(edit self) {
  proved require @status is :fetching
  claim not @has_given_up()

  if @merge.page() is some(page) {
    @start_repairs(page)
  } else if @peers.all(peer => peer is :idle) {
    @start_round()
  }
}

fn PageRead.start_round(edit self) {
  proved require @status is :fetching

  for source, fetch in @merge.next_fetches() {
    if fetch is some(query) {
      @peers[source] = :waiting(:fetch(query), none)
      @cutoff = @deadline
    }
  }
}

fn PageRead.start_repairs(edit self, take page: Page) {
  proved require @merge.justifies(page)
  claim every peer in @peers { peer is :idle | :waiting(_, none) }

  for source in 0..@peers.size {
    correction = @merge.correction(source)
    @peers[source] = if correction.is_empty() {
      :idle
    } else {
      :waiting(:repair(Frozen.of(correction)), none)
    }
  }

  @cutoff = @deadline
  @status = if @peers.all(peer => peer is :idle) { :done(page) } else { :repairing(page) }
}
