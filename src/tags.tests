test "a range expands to its stated count" {
  expect Range.parse("0176100001").tags() == [176100001]
  expect Range.parse("0176100009/3").tags() == [176100009, 176100010, 176100011]
  expect Range.parse("0176100009/003").count == 3
  expect Range.parse("0176100001/999").tags().size == 999
}

test "a range stays within its issuer's serial numbers" {
  expect Range.parse("9999999998/2").tags() == [9999999998, 9999999999]
  expect Range.parse("0176999998/3") fails :past_last_serial
}

test "a garbled tag or count is refused" {
  expect Range.parse(
    each("", "176100001", "01761000011", "01761O0001", "+176100001", "/3")
  ) fails :not_a_tag
  count = each("", "0", "1000", "0001", "-1", "+1", "2/2", "X")
  expect Range.parse("0176100001/{count}") fails :bad_count
}

test "a range reads back as it's written" (range: Range) { expect Range.parse("{range}") == range }

fn abbreviated(tags: [Tag]) -> Text { abbreviate(tags).map(range => "{range}").join(" ") }

test "consecutive tags are abbreviated" {
  expect abbreviated([]) == ""
  expect abbreviated([1, 2, 3, 5, 7, 8]) == "0000000001/3 0000000005 0000000007/2"
}

test "a run is split at the largest count, and between issuers" {
  expect abbreviated(List.filled_by(1000, i => Tag(i))) == "0000000000/999 0000000999"
  expect abbreviated([176999998, 176999999, 177000000]) == "0176999998/2 0177000000"
}
