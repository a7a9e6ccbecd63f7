// The rule that a replica follows. Its store is all the state that it has, and survives a crash.
import ./messages { Reply, Request }
import ./records { Row }
import ./store { Store }

pub fn respond(edit store: Store, request: Request) -> Reply {
  claim if request is :fetch(query) {
    identical(store, old store) and result == :answer(store.excerpt(query))
  }

  // A repair is stored before it's confirmed, and whatever was newer stays.
  claim if request is :repair(changes) {
    result is :ack and every row: Row {
      store.outdates(row) == ((old store).outdates(row) or changes.outdates(row))
        and store.holds(row)
          == (((old store).holds(row) or changes.rows.has(row)) and not store.outdates(row))
    }
  }

  match request {
    :fetch(query) => :answer(store.excerpt(query))
    :repair(changes) => {
      store.apply(changes)
      :ack
    }
  }
}
