import random
import ./helpers { check_digits, checked, correction, desk_of, message, one_part_list }
import ./reader

// Issues the list of the first inbound flight.
fn issued(input: Str, limit: Size = 1000) -> List<Text> {
  desk = desk_of([input])
  issue(desk, desk.arrivals[0], limit)
}

test "a fresh list has its amendments worked in, and its tags sorted and abbreviated" {
  input = one_part_list(
    "ONWARD EK600/08JAN, 0000000003 0000000001/2, ONWARD EK510/08JAN, 0000000004/3"
  ) + message("AMEND NO 1", "1 LAST", "DELETE, 0000000005, REROUTE EK600/08JAN, 0000000004")
  expected = """
    FRESH EK202/07JAN AFTER 1 PART 1
    ONWARD EK510/08JAN
    0000000006
    ONWARD EK600/08JAN
    0000000001/4
    END LAST PART 1 CHECK 99339

    """
  expect issued(input, limit: expected.size) == [expected]
  expect issued(input, limit: expected.size - 1).size == 3
}

test "each later part names the tag that it follows, and repeats its heading" {
  input = one_part_list("ONWARD EK510/08JAN, 0000000001 0000000003/2 0000000006")
  first = "ONWARD EK510/08JAN\n0000000001\n0000000003/2\nEND PART 1\n"
  second = "FOLLOWS 0000000004\nONWARD EK510/08JAN\n0000000006\nEND PART 2\n"
  seal = check_digits([1, 3, 4, 6].map(tag => "{tag_text(tag)} EK510/08JAN").join(" "))
  expect issued(input, limit: 110)
    == [
      "FRESH EK202/07JAN AFTER 0 PART 1\n{first}",
      "FRESH EK202/07JAN AFTER 0 PART 2\n{second}",
      "FRESH EK202/07JAN AFTER 0 PART 3\nFOLLOWS 0000000006\nSEAL {seal}\nEND LAST PART 3\n",
    ].map(text => checked(text))
  expect issued(input, limit: each(0, 90, 109)) fails :limit_too_small
}

test "the seal gets a part of its own only if it doesn't fit" {
  input = one_part_list("ONWARD EK510/08JAN, 0000000001 0000000003, ONWARD EK600/08JAN, 0000000006")
  parts = issued(input, limit: 121)
  expect parts.size == 2 and parts[1].size == 121 and parts[1].contains("0000000006\nSEAL ")
  expect issued(input, limit: 120).size == 3
}

test "a list with no bags is one empty part" {
  expect issued(one_part_list(""))
    == [checked("FRESH EK202/07JAN AFTER 0 PART 1\nEND LAST PART 1\n")]
}

test "a list with any doubt in it isn't issued" {
  whole = one_part_list("ONWARD EK510/08JAN, 0000000001")
  other = one_part_list("ONWARD EK600/08JAN, 0000000001", "QR1/07JAN")
  expect issued(message("LIST", "1", "")) fails :held_up(_)
  expect issued(whole + message("AMEND NO 2", "1 LAST", "")) fails :held_up(_)
  expect issued(one_part_list("0000000001") + each("", other)) fails :unassigned(1)
  expect issued(whole + other) fails :disputed(1)
}

test "a refusal counts a bag once, however many lists it differs from" {
  input = one_part_list("ONWARD EK510/08JAN, 0000000001/2")
    + correction(message("FRESH AFTER 0", "1 LAST", "ONWARD EK600/08JAN, 0000000001/2"))
    + message("AMEND NO 1", "1 LAST", "")
    + message("FRESH AFTER 1", "1 LAST", "")
  expect issued(input) fails :changed(_, 1)
}

test "the ample limit has room for the longest flights, amendment number and range" {
  inbound = "G99999A/31DEC"
  input =
    message("FRESH AFTER {Int.max_value()}", "1 LAST", "ONWARD {inbound}, 0000000001/999", inbound)
  expect issued(input, ample_limit) == [checked(input.replace("\n ", "\n"))]
}

test "no line can be lost from a fresh list unnoticed" {
  body = List.filled_by(246, n => "ONWARD EK{n % 3}/08JAN, {tag_text(n)}").join(",")
  lines = issued(one_part_list(body)).join("").lines().map(line => "{line}\n")
  for lost in 0..lines.size {
    desk = desk_of([lines[..lost].join("") + lines[lost + 1..].join("")])
    expect not desk.is_settled()
  }
}

type Serial = Int where 0 <= it <= 99
type Limit = Int where 121 <= it <= 231

test "a fresh list reads back the same" (serials: List<Serial>, limit: Limit) {
  // These tags lie on both sides of a change of issuer.
  body = serials.map(n => "ONWARD EK{n / 8 % 3}/08JAN, {tag_text(176_999_950 + n)}").join(",")
  input = one_part_list(body)
  messages = issued(input, limit)
  traffic = reader.read_traffic(messages.join(""))
  expect traffic.damage == []
  expect messages.all(text => text == checked(text.cut_text(" CHECK").0))
  expect Desk([traffic]).is_settled()
  expect Desk([traffic]).bags == desk_of([input]).bags

  // Each part makes sense without the others.
  expect traffic.good.all(one => one.message.part.leading.ranges.is_empty())
}

type BagCount = Int where 0 <= it <= 40

test "parts from several limits are a whole list only if they have every bag" (
  bag_count: BagCount,
  shortest: Limit,
  seed: u64,
) {
  var rng = random.new(seed)
  lines = List.filled_by(bag_count, _ => {
    serial = rng.below(100)
    "ONWARD EK{serial / 8 % 3}/08JAN, {tag_text(serial)}"
  })

  input = one_part_list(lines.join(","))
  bags = desk_of([input]).bags
  issues = List.filled_by(3, i => issued(input, shortest + i * rng.below(20)))
  for _ in 0..20 {
    var mixed = ""
    for index in 0..issues[0].size {
      if issues[rng.below(3)].get(index) is some(part) { mixed.add(part) }
    }

    desk = desk_of([mixed])
    if desk.arrivals.any(arrival => arrival.list.is_complete) { expect desk.bags == bags }
  }
}

// The cases are fixed, since one in 100,000 drawn at random would match its seal by chance.
test "parts of different issues are a whole list only if it's one that was issued" {
  lines = List.filled_by(12, n => "ONWARD EK{1 + n % 2}/08JAN, {tag_text(n * 3)}")
  at = each(0..lines.size)
  var altered = copy lines
  altered[at] = each(
    "",
    "ONWARD EK{each(0..=3)}/08JAN, {tag_text(at * 3)}",
    "{lines[at]}/2",
    "{lines[at]} {tag_text(at * 3 + 2)}",
  )

  inputs = [one_part_list(lines.join(",")), one_part_list(altered.join(","))]
  wholes = inputs.map(input => desk_of([input]).bags)
  for limits in [[121, 121], [132, 140], [150, 135], [160, 160]] {
    issues = [0, 1].map(i => issued(inputs[i], limits[i]))
    count = max(issues[0].size, issues[1].size)
    for choice in 0..1 << count {
      parts = List.filled_by(count, index => issues[(choice >> index) % 2].get(index) else "")
      desk = desk_of([parts.join("")])
      if choice == 0 { expect desk.is_settled() }
      if desk.arrivals[0].list.is_complete { expect wholes.has(desk.bags) }
    }
  }
}
