// Reads a script, which has a step on each line. README.md describes them.
import ./cluster { Action, Step }
import ./events { Node }
import ./messages { Kind, Need, QuorumWrite, Scan }
import ./network { Delay, Fault, Percent }
import ./records { Changes, Deletion, Key, Row, Span, Timestamp, all_keys }
import ./store { Limit, Query }

const default_page_size = 20

pub data Script { replicas: List<Text>, steps: List<Step> }

pub data BadLine { number: Int, problem: Text }

type Mistake { problem: Text }

type Parser {
  replicas: List<Text> = [],
  newest: Timestamp = 0,         // The largest timestamp on any line so far.
  words: Deque<Text> = Deque(),  // What's left of the current line.
}

pub fn parse(text: Str) -> Script {
  var parser = Parser {}, steps = List<Step>()
  for index, line in text.lines() {
    step = parser.line(line) catch e { fail BadLine { number: index + 1, problem: e.problem } }
    if step is some(found) { steps.push(found) }
  }

  Script { replicas: parser.replicas, steps }
}

fn Parser.line(edit self, line: Str) -> Step? {
  for word in line.words() {
    if word.starts_with("#") { break }
    if word.chars.any(c => c.is_unsafe_to_print()) {
      fail Mistake { problem: "a word has a control character" }
    }

    @words.push_back(word)
  }

  if @words.is_empty() { return none }
  if @replicas.is_empty() {
    @declare_replicas()
    return none
  }

  step: Step = if @skip("wait") {
    :wait(@duration())
  } else if @skip("after") {
    :after(@duration(), @action())
  } else {
    :run(@action())
  }

  if not @words.is_empty() { fail @expected("the end of the line") }
  step
}

fn Parser.declare_replicas(edit self) {
  if not @skip("replicas") { fail @expected("a first line such as `replicas a b c`") }
  var names = List<Text>()
  while names.is_empty() or not @words.is_empty() {
    name = @next("a new name for a replica", word => {
      if word == "coordinator" or names.has(word) { none } else { copy word }
    })

    names.push(name)
  }

  @replicas = names
}

fn Parser.action(edit self) -> Action {
  if @skip("put") { return @write(@rows()) }
  if @skip("delete") { return @write(@deletion()) }
  if @skip("scan") { return :scan(@scan(is_one_page: false)) }
  if @skip("page") { return :scan(@scan(is_one_page: true)) }
  if @skip("crash") { return :crash(@node()) }
  if @skip("restart") { return :restart(@node()) }
  if @skip("loss") { return :inject(:loss(@percent())) }
  if @skip("duplicates") { return :inject(:duplicates(@percent())) }
  if @skip("delay") { return :inject(:delay(@delay())) }
  if @skip("drop") { return :inject(@drop()) }
  if @skip("timeout") { return :set_timeout(@duration()) }
  if @skip("show") { return :show }
  fail @expected("a step, such as put, delete or scan")
}

fn Parser.write(edit self, take changes: Changes) -> Action {
  match take @quorum() {
    (some(need), replicas) =>
      :quorum_write(QuorumWrite { changes: Frozen.of(changes), replicas, need })
    (none, replicas) => :plain_write(changes, replicas)
  }
}

fn Parser.rows(edit self) -> Changes {
  span = @span()
  count = Size.of(i128(span.last) - span.first + 1)
    else fail Mistake { problem: "that range has too many keys to put a row at each" }
  value = @next("a value", word => copy word)
  time = @timestamp()
  Changes { rows: List.filled_by(count, offset => Row { key: span.first + offset, time, value }) }
}

fn Parser.deletion(edit self) -> Changes {
  Changes { deletions: [Deletion { span: @span(), time: @timestamp() }] }
}

fn Parser.scan(edit self, is_one_page: Bool) -> Scan {
  has_span = @words.first() is some(word) and word is not "by" | "where" | "need" | "on"
  span = if has_span { @span() } else { all_keys }
  limit = if @skip("by") {
    @next("a page size of 1 or more", word => Limit.of(try word.to_int()))
  } else {
    default_page_size
  }

  value: Text? = if @skip("where") { @next("a value", word => copy word) } else { none }
  (need, replicas) = @quorum()
  Scan { query: Query { span, limit, value }, replicas, is_one_page, need }
}

fn Parser.drop(edit self) -> Fault {
  count = @next("a number of messages", word => Size.of(try word.to_int()))
  kind = @next("write, fetch, answer, repair or ack", word => Kind.from_name(word))
  :drop(kind, @replica(), count)
}

fn Parser.delay(edit self) -> Delay {
  min_ms = @next(a_duration, parse_ms)
  if @words.is_empty() { return Delay { min_ms, max_ms: min_ms } }
  @next("a longest delay that's no less than the shortest", word => {
    max_ms = try parse_ms(word)
    if max_ms < min_ms { none } else { Delay { min_ms, max_ms } }
  })
}

// Without `at`, a write is newer than those on all the lines above it.
fn Parser.timestamp(edit self) -> Timestamp {
  time = if @skip("at") {
    @next("a timestamp of 0 or more", word => Timestamp.of(try word.to_int()))
  } else {
    @newest.checked_add(1) else fail Mistake { problem: "no timestamp is newer than {@newest}" }
  }

  @newest = max(@newest, time)
  time
}

// Reads `[need N] [on a b]`.
fn Parser.quorum(edit self) -> (Need?, List<Size>) {
  if not @skip("need") { return (none, @chosen_replicas()) }

  need = @next("a number of replicas, 1 or more", word => Need.of(try word.to_int()))
  replicas = @chosen_replicas()
  if need > replicas.size {
    listed = replicas.size.with_noun("replica", "replicas")
    fail Mistake { problem: "`need {need}` is more than the {listed} listed" }
  }

  (need, replicas)
}

fn Parser.chosen_replicas(edit self) -> List<Size> {
  if not @skip("on") { return List.filled_by(@replicas.size, replica => replica) }

  var chosen: List<Size> = [@replica()]
  while not @words.is_empty() {
    replica = @replica()
    if chosen.has(replica) {
      fail Mistake { problem: "{@replicas[replica]} is named twice" }
    }

    chosen.push(replica)
  }

  chosen
}

fn Parser.node(edit self) -> Node {
  if @skip("coordinator") { :coordinator } else { :replica(@replica()) }
}

fn Parser.replica(edit self) -> Size {
  names = copy @replicas
  @next("the name of a replica", word => names.find(word))
}

fn Parser.span(edit self) -> Span { @next("a key, or a rising range such as 3..7", parse_span) }

fn Parser.duration(edit self) -> Duration { Duration.from_ms(@next(a_duration, parse_ms)) }

fn Parser.percent(edit self) -> Percent {
  @next("a chance from 0% to 100%", word => Percent.of(try (try word.strip_suffix("%")).to_int()))
}

// Takes the next word if it's this one.
fn Parser.skip(edit self, word: Str) -> Bool {
  @words.first() == word and @words.pop_front() is not none
}

// Takes the next word, and fails unless `convert` accepts it.
fn Parser.next<T: Owned>(edit self, wanted: Str, convert: fn(Str) -> T?) -> T {
  word = @words.first() else fail @expected(wanted)
  value = convert(word) else fail @expected(wanted)
  _ = @words.pop_front()
  value
}

fn Parser.expected(self, wanted: Str) -> Mistake {
  found = if @words.first() is some(word) { "`{word}`" } else { "nothing" }
  Mistake { problem: "expected {wanted}, but found {found}" }
}

const a_duration = "a time such as 50ms or 2s, of up to 49 days"

fn parse_ms(word: Str) -> u32? {
  if word.strip_suffix("ms") is some(digits) { return u32.of(try digits.to_int()) }
  seconds = try (try word.strip_suffix("s")).to_int()
  u32.of(try seconds.checked_mul(1000))
}

// Reads `5`, `3..7`, `3..`, `..7` or `..`.
fn parse_span(word: Str) -> Span? {
  (start, end) = word.cut_text("..")
  first = try parse_bound(start, all_keys.first)
  last = if end is some(text) { try parse_bound(text, all_keys.last) } else { first }
  if first > last { return none }
  Span { first, last }
}

fn parse_bound(text: Str, if_open: Key) -> Key? {
  if text.is_empty() { if_open } else { text.to_int() }
}
