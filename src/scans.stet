// Reads the scans of bags being loaded and offloaded, and works out where they leave each bag.
import ./flight { Flight }
import ./tags { Range, Tag }

pub type Action = load | offload

pub data Scan { action: Action, flight: Flight, ranges: List<Range> }

pub data DroppedScan { line_number: Int, reason: Text }

pub data ScanLog { scans: List<Scan> = [], dropped: List<DroppedScan> = [] }

type Unreadable { reason: Text }

pub fn read_scans(input: [u8]) -> ScanLog {
  var log = ScanLog {}
  text = input.utf8_lossy().trim_prefix("\u{feff}").upper_ascii()
  lines = text.lines()
  for index, line in lines {
    words = line.words().list()
    if words.is_empty() { continue }
    has_line_end = index < lines.size - 1 or text.ends_with("\n")
    scan = parse_scan(words, has_line_end) catch e {
      log.dropped.push(DroppedScan { line_number: index + 1, reason: e.reason })
      continue
    }

    log.scans.push(scan)
  }

  log
}

fn parse_scan(words: [Str], has_line_end: Bool) -> Scan {
  action: Action = match words {
    ["LOAD", _, _, ..] => :load
    ["OFFLOAD", _, _, ..] => :offload
    else => fail Unreadable { reason: "a scan has LOAD or OFFLOAD, a flight and its tags" }
  }

  flight = Flight.parse(words[1]) else fail Unreadable { reason: "the flight is garbled" }
  ranges = words[2..].map(word => Range.parse(word)) catch e {
    fail Unreadable { reason: e.message }
  }

  // What's left of a line that was cut may still read as a scan, of fewer bags.
  if not has_line_end {
    fail Unreadable { reason: "it has no line end, so it may be cut short" }
  }

  Scan { action, flight, ranges }
}

spec fn Scan.covers(self, tag: Tag) -> Bool {
  any range in @ranges { range.first <= tag < range.first + range.count }
}

fn Scan.tags(self) -> List<Tag> {
  claim every tag: Tag { result.has(tag) == @covers(tag) }

  @ranges.flat_map(range => range.tags())
}

// The flight that these scans leave one bag aboard, if any.
pub spec fn whereabouts(scans: [Scan], tag: Tag) -> Flight? {
  scan = try scans.last()
  earlier = whereabouts(scans[..scans.size - 1], tag)
  if not scan.covers(tag) { return earlier }
  if scan.action == :load { scan.flight } else if earlier == scan.flight { none } else { earlier }
}

// A bag is aboard a flight exactly when it was loaded there, and has stayed there since.
pub proof fn stays_where_it_was_loaded(scans: [Scan], tag: Tag, flight: Flight) {
  claim (whereabouts(scans, tag) == flight) == any at in 0..scans.size {
    scans[at].loads(tag, flight)
      and every later in at + 1..scans.size { not scans[later].takes_off(tag, flight) }
  }

  if scans.size > 0 {
    stays_where_it_was_loaded(scans[..scans.size - 1], tag, flight)
  }
}

spec fn Scan.loads(self, tag: Tag, flight: Flight) -> Bool {
  @covers(tag) and @action == :load and @flight == flight
}

spec fn Scan.takes_off(self, tag: Tag, flight: Flight) -> Bool {
  @covers(tag) and if @action == :load { @flight != flight } else { @flight == flight }
}

// Returns the flight that each bag is aboard after these scans, which are in time order.
pub fn bags_aboard(scans: [Scan]) -> Map<Tag, Flight> {
  claim every tag: Tag { result.get(tag) == whereabouts(scans, tag) }

  var aboard = Map<Tag, Flight>()
  for done, scan in scans {
    invariant every tag: Tag { aboard.get(tag) == whereabouts(scans[..done], tag) }

    tags = scan.tags()
    for at, tag in tags {
      invariant every bag: Tag {
        aboard.get(bag)
          == whereabouts(scans[..if tags[..at].has(bag) { done + 1 } else { done }], bag)
      }

      match scan.action {
        :load => aboard[tag] = scan.flight
        :offload => if aboard.get(tag) == scan.flight { _ = aboard.swap_remove(tag) }
      }
    }
  }

  aboard
}
