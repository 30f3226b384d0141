// The report that `baglist show` prints.
import ./desk { Arrival, Desk }
import ./flight { flight_names }
import ./tags { Tag, tag_text }

pub fn report(desk: Desk) -> Text {
  expected = desk.expected()
  var blocks =
    expected.keys().sorted().map(flight => { bag_block(desk, "{flight}", expected[flight].keys()) })
  if blocks.is_empty() { blocks.push("No bags are expected on any flight.\n") }

  unassigned = desk.bags.filter_map((tag, bag) => if bag.onward.is_empty() { tag } else { none })
  if not unassigned.is_empty() { blocks.push(bag_block(desk, "Unassigned", unassigned)) }

  disputed = desk.bags.filter_map((tag, bag) => if bag.onward.size > 1 { tag } else { none })
  if not disputed.is_empty() { blocks.push(bag_block(desk, "Disputed", disputed)) }

  if not desk.arrivals.is_empty() {
    blocks.push("Lists\n" + desk.arrivals.map(arrival_lines).join(""))
  }

  blocks.join("\n")
}

fn bag_block(desk: Desk, title: Str, tags: [Tag]) -> Text {
  var block = "{title}: {tags.size.with_noun("bag", "bags")}\n"
  for tag in tags.sorted() {
    bag = desk.bags[tag]
    block.add("  {tag_text(tag)} from {flight_names(bag.inbound)}")
    if bag.onward.size > 1 { block.add(", listed for {flight_names(bag.onward)}") }
    block.add("\n")
  }

  block
}

fn arrival_lines(arrival: Arrival) -> Text {
  list = arrival.list
  var lines = "  {arrival.flight}: {if list.is_complete { "complete" } else { "incomplete" }}"
  if list.revision > 0 {
    lines.add(", with {list.revision.with_noun("amendment", "amendments")}")
  }

  lines.add("\n")
  for remark in arrival.holdups + list.skipped { lines.add("    {remark}\n") }
  for change in arrival.changes { lines.add("    {change}\n") }
  lines
}
