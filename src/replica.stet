// The rules that a replica follows. It keeps all of its state through a crash.
import ./messages { Origin, ReadId, Reply, Request }
import ./records { Changes, Row }
import ./store { Store }

pub type Replica {
  pub readonly store: Store,
  // The repairs and the writes with `need` that it has stored, so that a resend costs nothing.
  taken: Map<Origin, ProofOnly<Frozen<Changes>>> = Map(),
}
  claim every origin: Origin {
    if @taken_from(origin) is some(changes) { @store.has_taken(changes) }
  }

pub spec fn Replica.taken_from(self, origin: Origin) -> Frozen<Changes>? { @taken.get(origin) }

pub fn Replica.new() -> Replica {
  claim every origin: Origin { result.taken_from(origin) is none }

  Replica { store: Store.new() }
}

// Stores a write or a repair, unless it has already stored the one from that origin.
pub fn Replica.accept(edit self, changes: Frozen<Changes>, origin: Origin?) {
  proved require if origin is some(same) and @taken_from(same) is some(earlier) {
    earlier == changes
  }

  claim @store.is_merge_of(old @store, changes)
  claim every other: Origin {
    @taken_from(other) == if other == origin { changes } else { (old self).taken_from(other) }
  }

  if origin is some(same) and @taken.has(same) { return }
  @store.apply(changes)
  if origin is some(first) { @taken[first] = proof_only(changes) }
}

pub fn Replica.respond(edit self, id: ReadId, request: Request) -> Reply {
  proved require if request is :repair(changes) and @taken_from(:repair(id)) is some(earlier) {
    earlier == changes
  }

  // An answer starts where it was asked to, and hides nothing as far as it reaches.
  claim if request is :fetch(query) {
    identical(@store, old @store)
      and result is :answer(excerpt)
      and @store.is_described_by(excerpt)
      and excerpt.span.first == query.span.first
      and excerpt.span.last <= query.span.last
  }

  // A repair is stored before it's confirmed, and whatever was newer stays.
  claim if request is :repair(changes) {
    result is :ack and @store.is_merge_of(old @store, changes)
  }

  claim every origin: Origin {
    if @taken_from(origin) is some(changes) {
      (old self).taken_from(origin) == changes
        or (origin == :repair(id) and request == :repair(changes))
    }
  }

  match request {
    :fetch(query) => :answer(@store.answer(query))
    :repair(changes) => {
      @accept(changes, :repair(id))
      :ack
    }
  }
}
