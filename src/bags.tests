import ./helpers { flight }

test "adding a bag twice lists it once, and adding it to another flight keeps both" {
  var bags = Bags()
  for word in ["EK510/08JAN", "EK510/08JAN", "EK600/08JAN"] {
    expect bags.apply(:add(flight(word)), 7)
  }

  bags.add_unassigned(7)
  expect bags.onward[7] == [flight("EK510/08JAN"), flight("EK600/08JAN")]
}

test "only a listed bag can be rerouted or deleted" {
  var bags = Bags()
  heading: Heading = each(:delete, :reroute(flight("EK600/08JAN")))
  expect not bags.apply(heading, 7)
  expect bags.onward.is_empty()

  bags.add_unassigned(7)
  expect bags.apply(heading, 7)
}
