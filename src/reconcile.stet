// Compares the bags that are aboard each flight with those that are expected there.
import ./desk { AmendmentId, Desk }
import ./flight { Flight }
import ./outstanding { Outstanding }
import ./reader { Traffic }
import ./scans { ScanLog, bags_aboard }
import ./tags { Tag }

// Why a bag holds up a flight.
pub type Finding =
  | named_by(AmendmentId)
  | disputed(onward: List<Flight>)
  | unassigned
  | not_listed_yet
  | not_listed
  | expected_on(Flight)
  | aboard(Flight)
  | not_loaded(inbound: List<Flight>)

pub data Line { tag: Tag, finding: Finding }

pub type Status = hold | provisional | clear

// One flight's result. Only its expected bags count as loaded.
pub data Block { flight: Flight, status: Status, loaded: Size, expected: Size, lines: List<Line> }

pub data Reconciliation { blocks: List<Block>, outstanding: Outstanding }

// All that the flights are judged by.
type Facts {
  desk: Desk,
  aboard: Map<Tag, Flight>,
  waiting: Map<Tag, AmendmentId>,
  is_any_outstanding: Bool,
}

// Gives a block to each flight that has a bag listed or aboard, or to just the one that's wanted.
pub fn reconcile(traffic: [Traffic], log: ScanLog, wanted: Flight?) -> Reconciliation {
  desk = Desk(traffic)
  outstanding = Outstanding(desk, traffic, log)
  waiting = desk.first_waiting()
  facts = Facts {
    desk,
    aboard: bags_aboard(log.scans),
    waiting,
    is_any_outstanding: not outstanding.is_empty(),
  }

  bags = facts.bags_by_flight()
  flights = bags.keys().filter(flight => wanted is none or wanted == flight).sorted()
  Reconciliation { blocks: flights.map(flight => facts.block(flight, bags[flight])), outstanding }
}

// Whether there's a block, and every one is clear.
pub fn Reconciliation.is_clear(self) -> Bool {
  not @blocks.is_empty() and @blocks.all(block => block.status == :clear)
}

// Returns the bags that are listed for each flight or aboard it.
fn Facts.bags_by_flight(self) -> Map<Flight, Set<Tag>> {
  var bags = Map<Flight, Set<Tag>>()
  for tag, bag in @desk.bags {
    for flight in bag.onward { bags.get_or_insert(flight, Set()).add(tag) }
  }

  for tag, flight in @aboard { bags.get_or_insert(flight, Set()).add(tag) }
  bags
}

fn Facts.block(self, flight: Flight, bags: Set<Tag>) -> Block {
  tags = bags.keys().sorted()
  expected = tags.filter(tag => @desk.bags.get(tag) is some(bag) and bag.expected_on() == flight)
  loaded = expected.filter(tag => @aboard.get(tag) == flight)
  lines = tags.filter_map(tag => Line { tag, finding: try @finding(flight, tag) })
  status = status_of(not lines.is_empty(), @is_any_outstanding)
  Block { flight, status, loaded: loaded.size, expected: expected.size, lines }
}

table status_of(has_lines: Bool, is_any_outstanding: Bool) -> Status {
  true  | _     => :hold
  false | true  => :provisional
  false | false => :clear
}

// The bag is listed for this flight or aboard it. The first reason that fits is the one given.
fn Facts.finding(self, flight: Flight, tag: Tag) -> Finding? {
  if @waiting.get(tag) is some(amendment) { return :named_by(amendment) }
  bag = @desk.bags.get(tag) else {
    return if @is_any_outstanding { :not_listed_yet } else { :not_listed }
  }

  if bag.onward.size > 1 { return :disputed(bag.onward) }
  onward = bag.expected_on() else return :unassigned
  if onward != flight { return :expected_on(onward) }
  loaded_on = @aboard.get(tag) else return :not_loaded(bag.inbound)
  if loaded_on != flight { :aboard(loaded_on) } else { none }
}
