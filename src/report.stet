// The reports that `baglist show` and `baglist reconcile` print.
import ./desk { Arrival, Desk }
import ./flight { flight_names }
import ./outstanding { Outstanding }
import ./reconcile { Block, Finding, Reconciliation }
import ./tags { Tag, tag_text }

pub fn report(desk: Desk) -> Text {
  expected = desk.expected()
  var blocks =
    expected.keys().sorted().map(flight => { bag_block(desk, "{flight}", expected[flight].keys()) })
  if blocks.is_empty() { blocks.push("No bags are expected on any flight.\n") }

  unassigned = desk.bags.filter_map((tag, bag) => if bag.onward.is_empty() { tag } else { none })
  if not unassigned.is_empty() { blocks.push(bag_block(desk, "Unassigned", unassigned)) }

  disputed = desk.bags.filter_map((tag, bag) => if bag.onward.size > 1 { tag } else { none })
  if not disputed.is_empty() { blocks.push(bag_block(desk, "Disputed", disputed)) }

  if not desk.arrivals.is_empty() {
    blocks.push("Lists\n" + desk.arrivals.map(arrival_lines).join(""))
  }

  blocks.join("\n")
}

fn bag_block(desk: Desk, title: Str, tags: [Tag]) -> Text {
  var block = "{title}: {tags.size.with_noun("bag", "bags")}\n"
  for tag in tags.sorted() {
    bag = desk.bags[tag]
    block.add("  {tag_text(tag)} from {flight_names(bag.inbound)}")
    if bag.onward.size > 1 { block.add(", listed for {flight_names(bag.onward)}") }
    block.add("\n")
  }

  block
}

fn arrival_lines(arrival: Arrival) -> Text {
  list = arrival.list
  var lines = "  {arrival.flight}: {if list.is_complete { "complete" } else { "incomplete" }}"
  if list.revision > 0 {
    lines.add(", with {list.revision.with_noun("amendment", "amendments")}")
  }

  lines.add("\n")
  for remark in arrival.holdups + list.skipped { lines.add("    {remark}\n") }
  for change in arrival.changes { lines.add("    {change}\n") }
  lines
}

pub fn loading_report(result: Reconciliation) -> Text {
  var blocks = result.blocks.map(loading_block)
  if blocks.is_empty() { blocks.push("No bags are expected or loaded.\n") }
  if not result.outstanding.is_empty() { blocks.push(outstanding_block(result.outstanding)) }
  blocks.join("\n")
}

fn loading_block(block: Block) -> Text {
  count = "{block.loaded.with_commas()} of {block.expected.with_commas()}"
  var text = "{block.flight}: {block.status.name}, {count} loaded\n"
  for line in block.lines {
    text.add("  {tag_text(line.tag)} {finding_text(line.finding)}\n")
  }

  text
}

fn finding_text(finding: Finding) -> Text {
  match finding {
    :named_by(amendment) => "query, amendment {amendment.number} of {amendment.inbound} is waiting"
    :disputed(onward) => "query, listed for {flight_names(onward)}"
    :unassigned => "query, unassigned"
    :not_listed_yet => "query, not listed yet"
    :not_listed => "offload, not listed"
    :expected_on(flight) => "offload, expected on {flight}"
    :aboard(flight) => "missing, aboard {flight}"
    :not_loaded(inbound) => "missing, from {flight_names(inbound)}"
  }
}

fn outstanding_block(outstanding: Outstanding) -> Text {
  var text = "Outstanding\n" + outstanding.lists.map(arrival_lines).join("")
  if outstanding.unassigned_bags > 0 {
    text.add("  {outstanding.unassigned_bags.with_noun("unassigned bag")}\n")
  }

  if outstanding.has_nameless_message { text.add("  a message has no readable header\n") }
  if outstanding.has_dropped_scan { text.add("  a scan was dropped\n") }
  text
}
