// The rules that a replica follows. It keeps all of its state through a crash.
import ./messages { Origin, ReadId, Reply, Request }
import ./records { Changes, Row }
import ./shelf { Shelf, default_part_size }
import ./store { Limit, Store }

pub type Replica {
  pub readonly store: Store,
  shelf: Shelf,
  // The repairs and the writes with `need` that it has stored, so that a resend costs nothing.
  taken: Map<Origin, ProofOnly<Frozen<Changes>>> = Map(),
}
  claim @shelf.describes(@store)
  claim every origin: Origin {
    if @taken_from(origin) is some(changes) { @store.has_taken(changes) }
  }

pub spec fn Replica.taken_from(self, origin: Origin) -> Frozen<Changes>? { @taken.get(origin) }

pub fn Replica.new(part_size: Limit = default_part_size) -> Replica {
  claim every origin: Origin { result.taken_from(origin) is none }

  Replica { store: Store.new(), shelf: Shelf.new(part_size) }
}

// Stores a write or a repair, unless it has already stored the one from that origin.
pub fn Replica.accept(edit self, changes: Frozen<Changes>, origin: Origin?) {
  proved require if origin is some(same) and @taken_from(same) is some(earlier) {
    earlier == changes
  }

  claim @store.is_merge_of(old @store, changes)
  claim every other: Origin {
    @taken_from(other) == if other == origin { changes } else { (old self).taken_from(other) }
  }

  if origin is some(same) and @taken.has(same) { return }
  @shelf.forget(changes)
  @store.apply(changes)
  if origin is some(first) { @taken[first] = proof_only(changes) }
}

pub fn Replica.respond(edit self, id: ReadId, request: Request) -> Reply {
  proved require if request is :repair(changes) and @taken_from(:repair(id)) is some(earlier) {
    earlier == changes
  }

  // An answer starts where it was asked to, and hides nothing as far as it reaches.
  claim if request is :fetch(query) {
    identical(@store, old @store)
      and result is :answer(answer)
      and answer.describes(@store)
      and answer.span.first == query.span.first
      and answer.span.last <= query.span.last
  }

  // A repair is stored before it's confirmed, and whatever was newer stays.
  claim if request is :repair(changes) {
    result is :ack and @store.is_merge_of(old @store, changes)
  }

  claim every origin: Origin {
    if @taken_from(origin) is some(changes) {
      (old self).taken_from(origin) == changes
        or (origin == :repair(id) and request == :repair(changes))
    }
  }

  match request {
    :fetch(query) => :answer(Frozen.of(@shelf.answer(@store, query)))
    :repair(changes) => {
      @accept(changes, :repair(id))
      :ack
    }
  }
}
