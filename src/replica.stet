// The rule that a replica follows. Its store is all the state that it has, and survives a crash.
import ./messages { Reply, Request }
import ./store { Store }

pub fn respond(edit store: Store, request: Request) -> Reply {
  // An answer starts where it was asked to, and hides nothing as far as it reaches.
  claim if request is :fetch(query) {
    identical(store, old store)
      and result is :answer(excerpt)
      and store.is_described_by(excerpt)
      and excerpt.span.first == query.span.first
      and excerpt.span.last <= query.span.last
  }

  // A repair is stored before it's confirmed, and whatever was newer stays.
  claim if request is :repair(changes) { result is :ack and store.is_merge_of(old store, changes) }

  match request {
    :fetch(query) => :answer(store.answer(query))
    :repair(changes) => {
      store.apply(changes)
      :ack
    }
  }
}
