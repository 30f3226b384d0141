import ./filing { file_traffic }
import ./helpers { check_digits, checked, correction, message, one_part_list, with_wrong_check }
import ./reader

// Each message is in a file of its own, in either order.
fn remarks(messages: [Text]) -> List<Text> {
  traffic = each(copy messages, messages.reversed()).map(text => reader.read_traffic(text))
  doubts(traffic, file_traffic(traffic)).values().flat_map(own => own)
}

const remark = "list: a dropped copy of part 1 may be another message"

test "a dropped copy is doubted only if it has a check, and its part isn't missing" {
  (good, dropped) =
    (one_part_list("0000000001"), with_wrong_check(one_part_list(each("0000000002", "#?#"))))
  expect remarks([good, dropped]) == [remark]
  expect remarks([good, one_part_list("#?#")]) == []
  expect remarks([dropped]) == []
  expect remarks([good, one_part_list("0000000003"), dropped]) == []
}

test "a good message with the same words or check accounts for it, if it's for the same flight" {
  good = one_part_list("0000000001")
  expect remarks([each(good, checked(good)), with_wrong_check(good.lower_ascii())]) == []

  dropped = "{one_part_list("#?#").trim_end()} CHECK"
  (ours, theirs) = (message("AMEND NO 1", "1", ""), message("LIST", "1", "", "EK30/07JAN"))
  expect remarks([good, each(ours, checked(ours)), "{dropped} {check_digits(ours)}"]) == []
  expect remarks([good, theirs, "{dropped} {check_digits(theirs)}"]) == [remark]
}

test "a correction accounts for a dropped copy of its part, unless that's a correction too" {
  (good, dropped) =
    (correction(one_part_list("0000000001")), with_wrong_check(one_part_list("0000000002")))
  expect remarks([good, dropped]) == []
  expect remarks([good, correction(dropped)]) == [remark]
  expect remarks([one_part_list(""), correction(message("LIST", "2", "")), dropped]) == [remark]

  // A copy that has been replaced is still a good message.
  expect remarks([
    good,
    one_part_list("0000000002"),
    correction(checked(one_part_list("0000000002"))),
  ]) == []
}

test "each part is named once, in the usual order" {
  var messages = List<Text>()
  for (title, number) in [
    ("AMEND NO 1", 1),
    ("FRESH AFTER 2", 10),
    ("FRESH AFTER 2", 9),
    ("LIST", 1),
  ] {
    messages.push(message(title, "{number}", ""))
    for body in ["#", "?"] {
      messages.push(with_wrong_check(message(title, "{number}", body)))
    }
  }

  expect remarks(messages)
    == [("list", 1), ("fresh list after 2", 9), ("fresh list after 2", 10), ("amendment 1", 1)].map(
      ((name, number)) => "{name}: a dropped copy of part {number} may be another message"
    )
}
