part of tags

proof fn longest_are_unique(a: [Range], b: [Range]) {
  require are_longest(a), are_longest(b), spelled_out(a) == spelled_out(b)
  decreases a.size
  claim a == b

  if a.size > 0 and b.size > 0 {
    first_is_longest(a, b)
    first_is_longest(b, a)
    longest_are_unique(a[1..], b[1..])
  }
}

proof fn first_is_longest(a: [Range], b: [Range]) {
  require are_longest(a), a.size > 0, b.size > 0, spelled_out(a) == spelled_out(b)
  claim a[0].first == b[0].first and a[0].count >= b[0].count

  first_comes_first(a)
  first_comes_first(b)

  // If it were shorter, the range after it would begin with a tag that it could have taken.
  if a[0].count < b[0].count { first_comes_first(a[1..]) }
}

proof fn first_comes_first(ranges: [Range]) {
  require ranges.size > 0
  claim spelled_out(ranges) == covered(ranges[0]) + spelled_out(ranges[1..])
  claim spelled_out(ranges)[0] == ranges[0].first
}
