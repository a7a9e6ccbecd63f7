// What the coordinator and the replicas send to each other. Any message may be lost, late or
// delivered twice.
import ./records { Changes }
import ./store { Excerpt, Query }

pub type Request = fetch(Query) | repair(Changes)

pub type Reply = answer(Excerpt) | ack
