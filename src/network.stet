// A simulated network that delays, reorders, repeats and loses messages. A seed fixes its choices.
import random
import sorted { SortedMap }
import ./messages { Kind, Message }

pub type Percent = Int where 0 <= it <= 100

pub data Delay { min_ms: u32, max_ms: u32 } where min_ms <= max_ms

pub type Fault =
  | loss(Percent)
  | duplicates(Percent)
  | delay(Delay)
  | drop(kind: Kind, replica: Size, count: Size)  // Loses the next messages of this kind.

pub type Network {
  rng: random.Rng,
  loss: Percent = 0,
  duplicates: Percent = 0,
  delay: Delay = Delay { min_ms: 10, max_ms: 10 },
  to_drop: Map<(Kind, Size), Size> = Map(),
  in_flight: SortedMap<(Duration, Int), Message>,  // By time of arrival, and then by order sent.
  sent: Int = 0,
  history: ProofOnly<List<Message>> = proof_only([]),
}
  claim @in_flight.is_valid()

  // The network never makes up a message, or alters one.
  claim every key: (Duration, Int) {
    if @in_flight.get(key) is some(message) { @was_sent(message) }
  }

// Whether `message` was ever sent, even if it was lost or has arrived.
pub spec fn Network.was_sent(self, message: Message) -> Bool { @history.has(message) }

pub fn Network.new(seed: Int) -> Network {
  claim every message: Message { not result.was_sent(message) }

  Network { rng: random.new(seed), in_flight: SortedMap() }
}

pub fn Network.inject(edit self, fault: Fault) {
  claim every message: Message { @was_sent(message) == (old self).was_sent(message) }

  match fault {
    :loss(percent) => @loss = percent
    :duplicates(percent) => @duplicates = percent
    :delay(delay) => @delay = delay
    :drop(kind, replica, count) => @to_drop[(kind, replica)] = count
  }
}

// Returns false if the message is lost.
pub fn Network.send(edit self, now: Duration, message: Message) -> Bool {
  claim every other: Message {
    @was_sent(other) == (other == message or (old self).was_sent(other))
  }

  @history = proof_only(@history + [message])
  if edit @to_drop.get((message.body.kind(), message.replica)) is some(count) and count > 0 {
    count -= 1
    return false
  }

  if @happens(@loss) { return false }
  @enqueue(now, message)
  if @happens(@duplicates) { @enqueue(now, message) }
  true
}

pub fn Network.longest_delay(self) -> Duration { Duration.from_ms(@delay.max_ms) }

pub fn Network.next_arrival(self) -> Duration? { (try @in_flight.first()).key.0 }

// Removes and returns the next message that has arrived by `now`.
pub fn Network.receive(edit self, now: Duration) -> Message? {
  claim if result is some(message) { @was_sent(message) }
  claim every other: Message { @was_sent(other) == (old self).was_sent(other) }

  if (try @next_arrival()) > now { return none }
  (try @in_flight.pop_first()).value
}

fn Network.happens(edit self, chance: Percent) -> Bool { @rng.below(100) < chance }

fn Network.enqueue(edit self, now: Duration, message: Message) {
  proved require @was_sent(message)

  arrival = now + Duration.from_ms(@rng.between(@delay.min_ms, @delay.max_ms))
  _ = @in_flight.put((arrival, @sent), message)
  @sent += 1
}
