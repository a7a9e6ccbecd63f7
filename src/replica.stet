// The rule that a replica follows. Its store is all the state that it has, and survives a crash.
import ./messages { Reply, Request }
import ./store { Store }

pub fn respond(edit store: Store, request: Request) -> Reply {
  claim if request is :fetch(query) {
    identical(store, old store) and result == :answer(store.excerpt(query))
  }

  // A repair is stored before it's confirmed, and whatever was newer stays.
  claim if request is :repair(changes) { result is :ack and store.is_merge_of(old store, changes) }

  match request {
    :fetch(query) => :answer(store.excerpt(query))
    :repair(changes) => {
      store.apply(changes)
      :ack
    }
  }
}
