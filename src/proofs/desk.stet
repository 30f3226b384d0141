part of desk

proof fn has_one_flight(desk: Desk, tag: Tag, flight: Flight) {
  claim (desk.bags.get(tag) is some(bag) and bag.onward == [flight])
    == agree_on(desk.arrivals, tag, flight)

  if desk.bags.get(tag) is some(bag) {
    prove every i in 0..bag.onward.size { bag.onward.has(bag.onward[i]) }
    if agree_on(desk.arrivals, tag, flight) {
      prove bag.onward.has(flight)
      prove every i in 0..bag.onward.size { bag.onward[i] == flight }
      if bag.onward.size > 1 { prove bag.onward[0] != bag.onward[1] }
    }
  }
}
