import ./helpers { desk_of, message, one_part_list }

fn waiting_for(messages: [Text]) -> List<Text> {
  first = first_waiting(desk_of(messages).arrivals)
  first.keys().sorted().map(tag => "{tag}: {first[tag].number} of {first[tag].inbound}")
}

test "an amendment is waiting only until its list includes it" {
  amendments = [1, 3].map(n => message("AMEND NO {n}", "1 LAST", "DELETE, 000000000{n}")).join("")
  expect waiting_for([amendments]) == ["1: 1 of EK202/07JAN", "3: 3 of EK202/07JAN"]

  list = each(
    one_part_list(""),
    message("FRESH AFTER 1", "1 LAST", ""),
    message("FRESH AFTER 1", "1", ""),
  )
  expect waiting_for([amendments, list]) == ["3: 3 of EK202/07JAN"]
}

test "a waiting amendment names the tags of the parts that came readable and in one version" {
  expect waiting_for([
    one_part_list(""),
    message("AMEND NO 1", "1", "DELTE, 0000000001"),
    message("AMEND NO 1", "2", "0000000002/2"),
    message("AMEND NO 1", "3", "DELETE, 0000000004"),
    message("AMEND NO 1", "3", "DELETE, 0000000005"),
    message("AMEND NO 1", "4 LAST", "ADD EK510/08JAN, 0000000006"),
    message("AMEND NO 1", "5", "0000000007"),
  ]) == [2, 3, 6, 7].map(tag => "{tag}: 1 of EK202/07JAN")
}

test "the first waiting amendment is found by inbound flight, and then by number" {
  messages: List<Text> = [
    message("AMEND NO 10", "1 LAST", "DELETE, 0000000001/3"),
    message("AMEND NO 9", "1 LAST", "DELETE, 0000000001/2"),
    message("AMEND NO 11", "1 LAST", "DELETE, 0000000001", "EK99/07JAN"),
  ]
  expect waiting_for(each(messages, messages.reversed()))
    == ["1: 11 of EK099/07JAN", "2: 9 of EK202/07JAN", "3: 10 of EK202/07JAN"]
}
