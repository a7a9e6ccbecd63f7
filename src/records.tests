fn row(key: Key, time: Timestamp, value: Str = "x") -> Row { Row { key, time, value } }

test "a deletion removes the older rows from its first key to its last" {
  deletion = Deletion { span: Span { first: 3, last: 5 }, time: 7 }
  expect [2, 3, 4, 5, 6].filter(key => deletion.removes(row(key, 6))) == [3, 4, 5]
  expect not deletion.removes(row(4, each(7, 8)))
}

test "the newer version wins, and the greater value breaks a tie" {
  expect row(1, 2, "a").replaces(row(1, 1, "b"))
  expect row(1, 1, "b").replaces(row(1, 1, "a"))
  expect not row(1, 1).replaces(row(1, 1))
  expect not row(2, 2).replaces(row(1, 1))
}

test "the keys after a key" {
  span = Span { first: 3, last: 5 }
  expect span.after(0) == span
  expect span.after(4) == Span { first: 5, last: 5 }
  expect span.after(5) is none
  expect all_keys.after(Int.max_value()) is none
}
