import ./helpers { flight }

// Says where these lines leave each bag, in tag order.
fn aboard_after(lines: [Str]) -> List<Text> {
  aboard = bags_aboard(read_scans(lines.join("\n") + "\n").scans)
  aboard.keys().sorted().map(tag => "{tag} {aboard[tag]}")
}

test "a scan is written as messages are, in any case and spacing" {
  log = read_scans("\u{feff} load\tek0510/08jan  0176100001/2 0176100020 \r\n\r\n \t\n")
  ranges: List<Range> = [Range.parse("0176100001/2"), Range.parse("0176100020")]
  expect log == ScanLog { scans: [Scan { action: :load, flight: flight("EK510/08JAN"), ranges }] }
}

test "any other line is dropped whole, and the lines around it are kept" {
  not_a_scan = "a scan has LOAD or OFFLOAD, a flight and its tags"
  (line, reason) = each(
    ("LOAD", not_a_scan),
    ("OFFLOAD EK510/08JAN", not_a_scan),
    ("\u{feff}", not_a_scan),  // As in messages, only ASCII spaces leave a line blank.
    ("UNLOAD EK510/08JAN 0000000001", not_a_scan),
    ("0000000002 0000000003 0000000004", not_a_scan),
    ("LOAD 0000000002 0000000003", "the flight is garbled"),
    ("LOAD EK510/32JAN 0000000002", "the flight is garbled"),
    ("OFFLOAD EK510/08JAN 0000000001 000000002", "a tag has ten digits"),
    ("LOAD EK510/08JAN 0000000002 EK600/08JAN", "a tag has ten digits"),
    ("LOAD EK510/08JAN 0000000002 0000000003/0", "a range's count is from 1 to 999"),
    ("LOAD EK510/08JAN 0000000002 0000999999/2", "the range runs past serial number 999999"),
  )

  lines = ["LOAD EK510/08JAN 0000000001", "", line, "LOAD EK600/08JAN 0000000009"]
  expect read_scans(lines.join("\n") + "\n").dropped == [DroppedScan { line_number: 3, reason }]
  expect aboard_after(lines) == ["1 EK510/08JAN", "9 EK600/08JAN"]
}

test "a byte that isn't UTF-8 spoils only its own line" {
  log = read_scans(concat([
    "LOAD EK510/08JAN 000000000",
    [u8(255)],
    "\nLOAD EK1/08JAN 0000000001\n",
  ]))
  expect log.dropped.map(dropped => dropped.line_number) == [1]
  expect log.scans.size == 1
}

test "every line that isn't blank is either read or reported" (lines: List<Text>) {
  start = each("", "LOAD ", "OFFLOAD EK510/08JAN ")
  text = "\n" + lines.map(line => start + line).join("\n")
  log = read_scans(text)
  expect log.scans.size + log.dropped.size == text.lines().count(line => not line.trim().is_empty())
}

test "wherever a file is cut, no scan is changed, and a cut line is reported" {
  lines = [
    "LOAD EK510/08JAN 0176100001/250 0176100300",
    " ",
    "OFFLOAD EK510/08JAN 0176100001/25  0176100099/3 ",
    " load EK600/08JAN 0176100001",
  ]
  line_end = each("\n", "\r\n", "\r\r\n")
  text = lines.join(line_end) + line_end
  whole = read_scans(text)
  expect whole.scans.size == 3 and whole.dropped == []

  for size in 0..text.size {
    log = read_scans(text[..size])
    kept = text[..size].split('\n').list()
    expect log.scans == whole.scans[..kept[..kept.size - 1].count(line => not line.is_blank())]
    expect log.dropped.map(dropped => dropped.line_number)
      == if kept[kept.size - 1].is_blank() { [] } else { [kept.size] }
  }
}

test "loading a bag takes it off any other flight" {
  expect aboard_after(["LOAD EK510/08JAN 0000000001/2", "LOAD EK600/08JAN 0000000002 0000000002"])
    == ["1 EK510/08JAN", "2 EK600/08JAN"]
}

test "offloading takes a bag off only the flight that it's aboard at the time" {
  expect aboard_after([
    "OFFLOAD EK510/08JAN 0000000001",
    "LOAD EK510/08JAN 0000000001/3",
    "OFFLOAD EK510/09JAN 0000000002",
    "OFFLOAD EK510/08JAN 0000000003/2",
  ]) == ["1 EK510/08JAN", "2 EK510/08JAN"]
}

test "a bag that's moved and then offloaded doesn't go back to its first flight" {
  expect aboard_after([
    "LOAD EK510/08JAN 0000000001",
    "LOAD EK600/08JAN 0000000001",
    "OFFLOAD EK600/08JAN 0000000001",
  ]) == []
}
