// Reads the scans of bags being loaded and offloaded, and works out where they leave each bag.
import ./flight { Flight }
import ./tags { Range, Tag }

pub type Action = load | offload

pub data Scan { action: Action, flight: Flight, ranges: List<Range> }

pub data DroppedScan { line_number: Int, reason: Text }

pub data ScanLog { scans: List<Scan> = [], dropped: List<DroppedScan> = [] }

type Unreadable { reason: Text }

pub fn read_scans(input: [u8]) -> ScanLog {
  var log = ScanLog {}
  text = input.utf8_lossy().trim_prefix("\u{feff}").upper_ascii()
  for index, line in text.lines() {
    words = line.words().list()
    if words.is_empty() { continue }
    scan = parse_scan(words) catch e {
      log.dropped.push(DroppedScan { line_number: index + 1, reason: e.reason })
      continue
    }

    log.scans.push(scan)
  }

  log
}

fn parse_scan(words: [Str]) -> Scan {
  action: Action = match words {
    ["LOAD", _, _, ..] => :load
    ["OFFLOAD", _, _, ..] => :offload
    else => fail Unreadable { reason: "a scan has LOAD or OFFLOAD, a flight and its tags" }
  }

  flight = Flight.parse(words[1]) else fail Unreadable { reason: "the flight is garbled" }
  ranges = words[2..].map(word => Range.parse(word)) catch e {
    fail Unreadable { reason: e.message }
  }

  Scan { action, flight, ranges }
}

fn Scan.tags(self) -> List<Tag> { @ranges.flat_map(range => range.tags()) }

// Returns the flight that each bag is aboard after these scans, which are in time order.
pub fn bags_aboard(scans: [Scan]) -> Map<Tag, Flight> {
  var aboard = Map<Tag, Flight>()
  for scan in scans {
    for tag in scan.tags() {
      match scan.action {
        :load => aboard[tag] = scan.flight
        :offload => if aboard.get(tag) == scan.flight { _ = aboard.swap_remove(tag) }
      }
    }
  }

  aboard
}
