import ./samples { delete, put, put_each, span }

fn steps_of(lines: Str) -> List<Step> { parse("replicas a b\n{lines}").steps }

fn problem_with(lines: Str) -> Text {
  _ = steps_of(lines) catch e { return e.problem }
  "none"
}

test parse_span {
  "5"                   => span(5, 5)
  "-3..7"               => span(-3, 7)
  "3.."                 => span(3, Int.max_value())
  "..7"                 => span(Int.min_value(), 7)
  ".."                  => all_keys
  "7..3"                => none
  "1..2..3"             => none
  "9223372036854775808" => none
}

test "a write is newer than those above it, unless it says otherwise" {
  expect steps_of("put 1..2 x\ndelete 2..9 at 7 on b\n\nput 3 y at 2 # late\nput 4 on on a") == [
    :run(:plain_write(put_each([1, 2], 1), [0, 1])),
    :run(:plain_write(delete(2, 9, 7), [1])),
    :run(:plain_write(put(3, 2, "y"), [0, 1])),
    :run(:plain_write(put(4, 8, "on"), [0])),
  ]
}

test "`need` goes just before `on`, and is an ordinary word anywhere else" {
  expect steps_of("put 1 need need 2\ndelete 2 at 7 need 1 on b\nput 3 need") == [
    :run(:quorum_write(QuorumWrite {
      changes: Frozen.of(put(1, 1, "need")),
      replicas: [0, 1],
      need: 2,
    })),
    :run(:quorum_write(QuorumWrite {
      changes: Frozen.of(delete(2, 2, 7)),
      replicas: [1],
      need: 1,
    })),
    :run(:plain_write(put(3, 8, "need"), [0, 1])),
  ]
}

test "a scan reads every key from every replica, twenty at a time, unless it says otherwise" {
  expect steps_of("scan\npage 1..9 by 3 on b") == [
    :run(:scan(Scan { query: Query { span: all_keys, limit: 20 }, replicas: [0, 1] })),
    :run(:scan(Scan {
      query: Query { span: span(1, 9), limit: 3 },
      replicas: [1],
      is_one_page: true,
    })),
  ]
}

test "a scan's `need` isn't taken for its keys" {
  query = Query { span: all_keys, limit: 20 }
  expect steps_of("scan need 2\npage need 1 on b") == [
    :run(:scan(Scan { query, replicas: [0, 1], need: 2 })),
    :run(:scan(Scan { query, replicas: [1], is_one_page: true, need: 1 })),
  ]
}

test "`where` takes the next word, whatever it is, and isn't taken for a scan's keys" {
  value = each("stuck", "where", "need", "on", "by", "5")
  query = Query { span: all_keys, limit: 20, value }
  expect steps_of("scan where {value}\npage 1..9 by 3 where {value} need 1 on b") == [
    :run(:scan(Scan { query, replicas: [0, 1] })),
    :run(:scan(Scan {
      query: Query { span: span(1, 9), limit: 3, value },
      replicas: [1],
      is_one_page: true,
      need: 1,
    })),
  ]
}

test "only a word that begins with # starts a comment" {
  expect steps_of("put 1 x#1 #on b") == [:run(:plain_write(put(1, 1, "x#1"), [0, 1]))]
}

test "a line ends in LF or CRLF, and not in CR alone" {
  expect steps_of("show\r\nshow\nshow").size == 3
  expect parse("replicas a\rshow\r") == Script { replicas: ["a", "show"], steps: [] }
}

test "faults and times" {
  expect steps_of("loss 5%\nduplicates 100%\ndelay 1ms 2s\ndrop 2 ack b\ntimeout 3s") == [
    :run(:inject(:loss(5))),
    :run(:inject(:duplicates(100))),
    :run(:inject(:delay(Delay { min_ms: 1, max_ms: 2000 }))),
    :run(:inject(:drop(:ack, 1, 2))),
    :run(:set_timeout(3s)),
  ]
  expect steps_of("delay 7ms") == [:run(:inject(:delay(Delay { min_ms: 7, max_ms: 7 })))]
  expect steps_of("after 5ms crash b\nwait 1s\nrestart coordinator\nshow")
    == [:after(5ms, :crash(:replica(1))), :wait(1s), :run(:restart(:coordinator)), :run(:show)]
}

test problem_with {
  "get 1"                                    => "expected a step, such as put, delete or scan, but found `get`"
  "put 1"                                    => "expected a value, but found nothing"
  "put 1.. x"                                => "that range has too many keys to put a row at each"
  "put 1 two words"                          => "expected the end of the line, but found `words`"
  "put 1 x at -1"                            => "expected a timestamp of 0 or more, but found `-1`"
  "put 1 x at 9223372036854775807\ndelete 1" => "no timestamp is newer than 9223372036854775807"
  "put 1 \u{1b}[2J"                          => "a word has a control character"
  "put 1 x need 0"                           => "expected a number of replicas, 1 or more, but found `0`"
  "put 1 x need 3"                           => "`need 3` is more than the 2 replicas listed"
  "delete 1 need 2 on a"                     => "`need 2` is more than the 1 replica listed"
  "delete 1 need 1 at 5"                     => "expected the end of the line, but found `at`"
  "delete 1 on a need 1"                     => "expected the name of a replica, but found `need`"
  "scan all keys"                            => "expected a key, or a rising range such as 3..7, but found `all`"
  "scan by 0"                                => "expected a page size of 1 or more, but found `0`"
  "scan where #x"                            => "expected a value, but found nothing"
  "scan where x by 2"                        => "expected the end of the line, but found `by`"
  "scan need 1 where x"                      => "expected the end of the line, but found `where`"
  "scan on"                                  => "expected the name of a replica, but found nothing"
  "scan on a a"                              => "a is named twice"
  "crash c"                                  => "expected the name of a replica, but found `c`"
  "loss 101%"                                => "expected a chance from 0% to 100%, but found `101%`"
  "delay 9ms 8ms"                            => "expected a longest delay that's no less than the shortest, but found `8ms`"
  "wait -1ms"                                => "expected a time such as 50ms or 2s, of up to 49 days, but found `-1ms`"
}

test "a script starts by naming its replicas" {
  expect parse("# none yet\nscan") fails BadLine { number: 2, .. }
  expect parse(each("replicas", "replicas a a", "replicas coordinator")) fails BadLine {
    number: 1,
    ..,
  }

  expect parse("replicas east west").replicas == ["east", "west"]
}
