// Puts messages on the network, and hands each one that arrives to its replica or the coordinator.
part of cluster

fn Cluster.send(edit self, message: Message) {
  proved require @is_sound_message(message)
  proved require is_alone(message, @network)

  // What's promised of a request that's reported also holds of the one that's really sent.
  proved require if message.body is :request(id, request) {
    @promises.allow_request(id, message.replica, request, @stores())
  }

  claim identical(self, Cluster { ..old self, network: @network, log: @log })
  claim every other: Message {
    @network.was_sent(other) == (other == message or (old @network).was_sent(other))
  }

  if not @network.send(@now, message) { @record(:lost(message.body.kind(), message.replica, none)) }
}

fn Cluster.deliver(edit self, message: Message) {
  proved require @is_settled()
  proved require @network.was_sent(message)

  // A replica that's up takes just what a write or a repair carries.
  claim if message.body is :plain_write(changes)
        | :quorum_write(_, changes)
        | :request(_, :repair(changes))
      and not (old @down).has(:replica(message.replica)) {
    @stores()[message.replica].is_merge_of((old self).stores()[message.replica], changes)
  }

  Message { replica: at, body } = message
  receiver: Node = if body is :reply(_, _) | :write_ack(_) { :coordinator } else { :replica(at) }
  if @down.has(receiver) { return @record(:lost(body.kind(), at, receiver)) }

  match body {
    :plain_write(changes) | :quorum_write(_, changes) => {
      @replicas[at].accept(changes, body.origin())
      prove all_follow(@stores(), (old self).stores())
      @record(:stored(at, changes))
      if body is :quorum_write(number, _) {
        prove has_taken(@stores(), at, changes)
        @send(Message { replica: at, body: :write_ack(number) })
      }
    }
    :write_ack(number) => @take_write_ack(number, at)
    :request(id, request) => {
      reply = @replicas[at].respond(id, request)
      prove all_follow(@stores(), (old self).stores())
      proof if reply is :answer(answer)
          and @reads.has(id)
          and @promises.of_page(id) is some(promise) {
        answer_is_honest(answer, promise.at_start[at], @stores()[at])
      }

      proof if request is :repair(changes) and @reads.get(id) is some(open) {
        repair_catches_up((old self).stores()[at], @stores()[at], changes, open.page_read.merge)
      }

      if request is :repair(changes) { @record(:stored(at, changes)) }
      @send(Message { replica: at, body: :reply(id, reply) })
    }
    :reply(id, reply) => @take_reply(id, at, reply)
  }
}
