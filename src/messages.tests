import ./records { all_keys }

fn is_valid_among_three(replicas: List<Size>, need: Need?) -> Bool {
  Scan { query: Query { span: all_keys, limit: 1 }, replicas, need }.has_valid_list(3)
}

test is_valid_among_three {
  [2, 0], none    => true
  [2, 0], 2       => true
  [2, 0], 3       => false
  [], none        => false
  [0, 3], none    => false
  [0, 1, 0], none => false
  [0, 1, 0], 2    => false
}
