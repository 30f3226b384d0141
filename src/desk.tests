import ./helpers { correction, desk_of, flight, message, one_part_list }

// Three versions of one list's only part.
const with_bag_1 = one_part_list("ONWARD EK510/08JAN, 0000000001")
const with_bag_2 = one_part_list("ONWARD EK510/08JAN, 0000000002")
const with_bag_3 = one_part_list("ONWARD EK510/08JAN, 0000000003")

// In either order, and in one file or several.
fn desk_in_any_order(messages: [Text]) -> Desk {
  ordered = each(copy messages, messages.reversed())
  desk_of(each(ordered, [ordered.join("")]))
}

test "a bag that two lists send to the same flight is expected once" {
  desk = desk_of([
    one_part_list("ONWARD EK510/08JAN, 0000000007"),
    one_part_list("ONWARD EK510/08JAN, 0000000007", "EK30/07JAN"),
  ])
  expect desk.expected() == Map.of_pairs([(flight("EK510/08JAN"), Set.of([Tag(7)]))])
  expect desk.bags[7].inbound == [flight("EK030/07JAN"), flight("EK202/07JAN")]
  expect desk.is_settled()
}

test "a bag that two lists send to different flights is on neither, until one is amended" {
  lists = one_part_list("ONWARD EK510/08JAN, 0000000007")
    + one_part_list("ONWARD EK600/08JAN, 0000000007", "EK30/07JAN")
  expect desk_of([lists]).expected().is_empty()
  expect not desk_of([lists]).is_settled()

  heading = each("DELETE", "REROUTE EK600/08JAN")
  amended = desk_of([lists, message("AMEND NO 1", "1 LAST", "{heading}, 0000000007")])
  expect amended.expected().keys() == [flight("EK600/08JAN")]
  expect amended.is_settled()
}

test "a heading doesn't carry into another inbound flight's part" {
  desk = desk_of([
    message("LIST", "1", "ONWARD EK510/08JAN"),
    message("LIST", "2 LAST", "0000000007", "EK30/07JAN"),
  ])
  expect desk.bags[7].onward == []
}

test "a garbled amendment is awaited until it's sent again" {
  received =
    one_part_list("ONWARD EK510/08JAN, 0000000007") + message("AMEND NO 1", "1 LAST", "DELTE")
  expect desk_of([received]).arrivals[0].holdups
    == ["amendment 1: part 1 is missing", "amendment 1: the last part is missing"]
  expect desk_of([received, message("AMEND NO 1", "1 LAST", "DELETE")]).is_settled()
}

type SmallNumber = Int where 1 <= it <= 4

test "a desk is settled exactly when every garbled part has been replaced" (
  is_amendment: Bool,
  part_count: SmallNumber,
  garbled: List<SmallNumber>,
) {
  title = if is_amendment { "AMEND NO 1" } else { "LIST" }
  var messages = garbled.map(number => message(title, "{number}", "#?#"))
  if is_amendment { messages.push(one_part_list("")) }
  for number in 1..=part_count {
    messages.push(
      message(title, if number == part_count { "{number} LAST" } else { "{number}" }, "")
    )
  }

  is_replaced = garbled.all(number => number <= part_count)
  expect desk_of(messages).is_settled() == is_replaced
  expect desk_of(messages.reversed()).is_settled() == is_replaced
}

test "a garbled digit in a part number doesn't hold up a list once the part is sent again" {
  (begun, ended) = each((7, 1), (1, 7))
  garbled = "LIST EK202/07JAN PART {begun}\nEND LAST PART {ended}\n"
  expect desk_of([garbled]).arrivals[0].holdups
    == ["list: part 1 is missing", "list: the last part is missing"]
  expect desk_of([garbled, one_part_list("")]).is_settled()
}

test "a fresh list of which nothing readable has come doesn't hide an incomplete list's bags" {
  incomplete = message("LIST", "1", "ONWARD EK510/08JAN, 0000000007")
  desk = desk_of([incomplete, message("FRESH AFTER 1", "1 LAST", "ONWRAD EK600/08JAN")])
  expect desk.bags[7].onward == [flight("EK510/08JAN")]
  expect desk.arrivals[0].holdups == [
    "list: the last part is missing",
    "fresh list after 1: part 1 is missing",
    "fresh list after 1: the last part is missing",
  ]
}

test "nor does one whose only part came in two versions" {
  incomplete = message("LIST", "1", "ONWARD EK510/08JAN, 0000000007")
  one = message("FRESH AFTER 1", "1 LAST", "ONWARD EK600/08JAN, 0000000007")
  other = message("FRESH AFTER 1", "1 LAST", "ONWARD EK600/08JAN, 0000000008")
  expect desk_of([incomplete, one, other]).expected().keys() == [flight("EK510/08JAN")]
}

test "a correction replaces the other copies, even those that come after it" {
  desk = desk_in_any_order([with_bag_1, with_bag_2, correction(with_bag_3), with_bag_1])
  expect desk.bags.keys() == [3]
  expect desk.is_settled()
}

test "a correction may be resent another way" {
  resent = correction(with_bag_3).replace("0003", "0003/1")
  desk = desk_in_any_order([with_bag_1, correction(with_bag_3), resent])
  expect desk.bags.keys() == [3]
  expect desk.is_settled()
}

test "corrections that differ are two versions, and don't bring the replaced copy back" {
  desk = desk_in_any_order([with_bag_1, correction(with_bag_2), correction(with_bag_3)])
  expect desk.bags.is_empty()
  expect desk.arrivals[0].holdups
    == ["list: part 1 came in two versions", "list: the last part is missing"]
}

test "only a good correction makes up for a dropped one" {
  dropped = correction(one_part_list("#?#"))
  messages: List<Text> = [with_bag_1, dropped, each(with_bag_1, with_bag_2)]
  desk = desk_in_any_order(messages)
  expect desk.bags.is_empty()
  expect desk.arrivals[0].holdups == ["list: part 1 is missing", "list: the last part is missing"]

  mended = desk_in_any_order(messages + [correction(with_bag_3)])
  expect mended.bags.keys() == [3]
  expect mended.is_settled()
}

test "a correction replaces no other part, list or amendment" {
  body = each("", "#?#")
  other = each(
    message("LIST", "2", body),
    message("LIST", "1", body, each("EK203/07JAN", "EK202/08JAN")),
    message(each("FRESH AFTER 0", "AMEND NO 1"), "1", body),
  )
  expect desk_in_any_order([with_bag_1, correction(other)]).bags.keys() == [1]
}

test "a correction says whether its part is the last, but can't withdraw a later one" {
  (first, second) = (message("LIST", "1", ""), message("LIST", "2 LAST", ""))
  expect desk_in_any_order([with_bag_1, second, correction(first)]).is_settled()
  expect desk_in_any_order([first, second, correction(with_bag_1)]).arrivals[0].holdups
    == ["list: part 2 is after the last part"]
}

test "the next part has to follow on from the corrected one" {
  first = message("FRESH AFTER 0", "1", "ONWARD EK510/08JAN, 0000000001")
  second = message("FRESH AFTER 0", "2 LAST", "FOLLOWS 0000000001, 0000000009")
  corrections = [first, second].map(text => correction(text.replace("0001", "0002")))
  expect desk_in_any_order([first, second, corrections[0]]).arrivals[0].holdups
    == ["fresh list after 0: part 2 doesn't follow on from part 1"]
  expect desk_in_any_order([first, second] + corrections).is_settled()
}
