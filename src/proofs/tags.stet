part of tags

proof fn longest_are_unique(a: [Range], b: [Range]) {
  require are_longest(a), are_longest(b), spelled_out(a) == spelled_out(b)
  decreases a.size
  claim a == b

  if a.size > 0 { first_comes_first(a) }
  if b.size > 0 { first_comes_first(b) }
  if a.size > 0 and b.size > 0 {
    first_is_longest(a, b)
    first_is_longest(b, a)
    prove spelled_out(a[1..]) == spelled_out(a)[a[0].count..]
    prove spelled_out(b[1..]) == spelled_out(b)[b[0].count..]
    longest_are_unique(a[1..], b[1..])
  }
}

proof fn first_is_longest(a: [Range], b: [Range]) {
  require are_longest(a), a.size > 0, b.size > 0, spelled_out(a) == spelled_out(b)
  claim a[0].first == b[0].first and a[0].count >= b[0].count

  first_comes_first(a)
  first_comes_first(b)
  if a[0].count < b[0].count {
    first_comes_first(a[1..])
    prove spelled_out(a)[a[0].count] == a[1].first
    prove spelled_out(b)[a[0].count] == b[0].first + a[0].count
    prove a[0].can_extend_to(a[1].first)
  }
}

proof fn first_comes_first(ranges: [Range]) {
  require ranges.size > 0
  claim spelled_out(ranges) == covered(ranges[0]) + spelled_out(ranges[1..])
  claim spelled_out(ranges)[0] == ranges[0].first
}
