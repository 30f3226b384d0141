// What could still change any flight's bags, and so keeps every flight from being clear.
import ./desk { Arrival, Desk }
import ./reader { Traffic, has_nameless_damage }
import ./scans { ScanLog }

pub data Outstanding {
  lists: List<Arrival>,  // those that are held up, or that a fresh list changes
  unassigned_bags: Size,
  has_nameless_message: Bool,
  has_dropped_scan: Bool,
}

pub fn Outstanding.new(desk: Desk, traffic: [Traffic], log: ScanLog) -> Outstanding {
  claim result.is_empty() == is_nothing_outstanding(desk, traffic, log)

  Outstanding {
    lists: desk.arrivals.filter(
      arrival => not (arrival.holdups.is_empty() and arrival.changes.is_empty())
    ),
    unassigned_bags: desk.bags.count((_, bag) => bag.onward.is_empty()),
    has_nameless_message: has_nameless_damage(traffic),
    has_dropped_scan: not log.dropped.is_empty(),
  }
}

pub fn Outstanding.is_empty(self) -> Bool {
  @lists.is_empty()
    and @unassigned_bags == 0
    and not @has_nameless_message
    and not @has_dropped_scan
}

pub spec fn is_nothing_outstanding(desk: Desk, traffic: [Traffic], log: ScanLog) -> Bool {
  (every arrival in desk.arrivals { arrival.holdups.size == 0 and arrival.changes.size == 0 })
    and (every _, bag in desk.bags { bag.onward.size > 0 })
    and (every batch in traffic {
      every damage in batch.damage { damage.header is not none }
    })
    and log.dropped.size == 0
}
