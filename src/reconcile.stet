// Compares the bags that are aboard each flight with those that are expected there.
import ./desk { Desk, agree_on, has_one_flight }
import ./flight { Flight }
import ./outstanding { Outstanding, is_nothing_outstanding }
import ./reader { Traffic }
import ./scans { ScanLog, bags_aboard, whereabouts }
import ./tags { Tag }
import ./waiting { AmendmentId, first_waiting }

// Why a bag holds up a flight.
pub type Finding =
  | named_by(AmendmentId)
  | disputed(onward: List<Flight>)
  | unassigned
  | not_listed_yet
  | not_listed
  | expected_on(Flight)
  | aboard(Flight)
  | not_loaded(inbound: List<Flight>)

pub data Line { tag: Tag, finding: Finding }

pub type Status = hold | provisional | clear

// One flight's result. Only its expected bags count as loaded.
pub data Block { flight: Flight, status: Status, loaded: Size, expected: Size, lines: List<Line> }

pub data Reconciliation { blocks: List<Block>, outstanding: Outstanding }

type FlightBags = Map<Flight, Set<Tag>>

// All that the flights are judged by.
type Facts {
  desk: Desk,
  aboard: Map<Tag, Flight>,
  waiting: Map<Tag, AmendmentId>,
  is_any_outstanding: Bool,
}
  claim every tag: Tag { @waiting.has(tag) == is_named(@desk, tag) }

// Gives a block to each flight that has a bag listed or aboard, or to just the one that's wanted.
pub fn reconcile(traffic: [Traffic], log: ScanLog, wanted: Flight?) -> Reconciliation {
  spec shown = Desk(traffic)
  spec scanned = bags_aboard(log.scans)

  // A clear flight has exactly the bags that `show` expects there, and nothing is outstanding.
  claim every block in result.blocks {
    if block.status == :clear {
      is_nothing_outstanding(shown, traffic, log) and every tag: Tag {
        (whereabouts(log.scans, tag) == block.flight) == agree_on(shown.arrivals, tag, block.flight)
      }
    }
  }

  // The desk is never told to offload a bag that a list or a waiting amendment may want there.
  claim every block in result.blocks { block.offloads_only_strays(shown, scanned) }

  // No flight with a bag is left out, unless another is wanted.
  claim every flight: Flight {
    (any block in result.blocks { block.flight == flight })
      == ((wanted is none or wanted == flight)
        and any tag: Tag { concerns(shown, scanned, flight, tag) })
  }

  claim every block in result.blocks { block.accounts_for_its_bags(shown, scanned) }
  claim result.outstanding.is_empty() == is_nothing_outstanding(shown, traffic, log)
  claim every block in result.blocks {
    (block.status == :hold) == (block.lines.size > 0)
      and (block.status == :clear) == (block.lines.size == 0 and result.outstanding.is_empty())
  }

  desk = Desk(traffic)
  outstanding = Outstanding(desk, traffic, log)
  waiting = first_waiting(desk.arrivals)
  facts = Facts {
    desk,
    aboard: bags_aboard(log.scans),
    waiting,
    is_any_outstanding: not outstanding.is_empty(),
  }

  bags = facts.bags_by_flight()
  flights = bags.keys().filter(flight => wanted is none or wanted == flight).sorted()
  blocks = flights.map(flight => facts.block(flight, bags[flight]))
  prove every flight: Flight {
    bags.has(flight) == any tag: Tag { concerns(shown, scanned, flight, tag) }
  }

  prove every flight: Flight {
    flights.has(flight) == (bags.has(flight) and (wanted is none or wanted == flight))
  }

  prove every flight: Flight {
    flights.has(flight) == any block in blocks { block.flight == flight }
  }

  Reconciliation { blocks, outstanding }
}

// Whether the bag is aboard this flight or listed for it.
spec fn concerns(desk: Desk, aboard: Map<Tag, Flight>, flight: Flight, tag: Tag) -> Bool {
  aboard.get(tag) == flight or any arrival in desk.arrivals { arrival.sends(tag, flight) }
}

// Each of its bags has a line, unless it's expected, aboard and named by no waiting amendment. The
// counts are of its expected bags, once each, and of those of them that are aboard.
spec fn Block.accounts_for_its_bags(self, desk: Desk, aboard: Map<Tag, Flight>) -> Bool {
  (every tag: Tag {
    is_in_place = aboard.get(tag) == @flight and agree_on(desk.arrivals, tag, @flight)
    (any line in @lines { line.tag == tag })
      == (concerns(desk, aboard, @flight, tag) and (not is_in_place or is_named(desk, tag)))
  })
    and any tags: List<Tag> {
      tags.all_distinct(tag => tag)
        and (every tag: Tag { tags.has(tag) == agree_on(desk.arrivals, tag, @flight) })
        and @expected == tags.size
        and @loaded == tags.count(tag => aboard.get(tag) == @flight)
    }
}

spec fn Block.offloads_only_strays(self, desk: Desk, aboard: Map<Tag, Flight>) -> Bool {
  every line in @lines {
    if line.finding is :not_listed | :expected_on(_) {
      aboard.get(line.tag) == @flight
        and not is_named(desk, line.tag)
        and every arrival in desk.arrivals { not arrival.sends(line.tag, @flight) }
    }
  }
}

spec fn is_named(desk: Desk, tag: Tag) -> Bool {
  any arrival in desk.arrivals {
    any amendment in arrival.waiting { amendment.names(tag) }
  }
}

// Whether there's a block, and every one is clear.
pub fn Reconciliation.is_clear(self) -> Bool {
  not @blocks.is_empty() and @blocks.all(block => block.status == :clear)
}

// Returns the bags that are listed for each flight or aboard it.
fn Facts.bags_by_flight(self) -> FlightBags {
  claim every flight: Flight, tag: Tag {
    is_under(result, flight, tag) == concerns(@desk, @aboard, flight, tag)
  }

  claim every flight, _ in result {
    any tag: Tag { is_under(result, flight, tag) }
  }

  var bags = FlightBags()
  for tag, bag in @desk.bags {
    invariant every flight, _ in bags {
      any done: Tag { is_under(bags, flight, done) }
    }

    invariant every flight: Flight, done: Tag {
      is_under(bags, flight, done)
        == (not _rest.has(done)
          and @desk.bags.get(done) is some(listed)
          and listed.onward.has(flight))
    }

    add_bag(edit bags, bag.onward, tag)
  }

  spec before = bags
  for tag, flight in @aboard {
    invariant every one, _ in bags {
      any done: Tag { is_under(bags, one, done) }
    }

    invariant every one: Flight, done: Tag {
      is_under(bags, one, done)
        == (is_under(before, one, done) or (not _rest.has(done) and @aboard.get(done) == one))
    }

    add_bag(edit bags, [flight], tag)
  }

  bags
}

fn add_bag(edit bags: FlightBags, flights: [Flight], tag: Tag) {
  claim every flight: Flight {
    bags.has(flight) == ((old bags).has(flight) or flights.has(flight))
  }

  claim every flight: Flight, bag: Tag {
    is_under(bags, flight, bag)
      == (is_under(old bags, flight, bag) or (bag == tag and flights.has(flight)))
  }

  for flight in flights { bags.get_or_insert(flight, Set()).add(tag) }
}

spec fn is_under(bags: FlightBags, flight: Flight, tag: Tag) -> Bool {
  bags.get(flight) is some(tags) and tags.has(tag)
}

fn Facts.block(self, flight: Flight, bags: Set<Tag>) -> Block {
  proved require every tag: Tag { bags.has(tag) == concerns(@desk, @aboard, flight, tag) }
  claim result.flight == flight and result.accounts_for_its_bags(@desk, @aboard)
  claim result.offloads_only_strays(@desk, @aboard)
  claim result.status == status_of(result.lines.size > 0, @is_any_outstanding)

  prove every tag: Tag {
    (@desk.bags.get(tag) is some(bag) and bag.onward == [flight])
      == agree_on(@desk.arrivals, tag, flight)
  } by {
    has_one_flight(@desk, tag, flight)
  }

  tags = bags.keys().sorted()
  expected = tags.filter(tag => @desk.bags.get(tag) is some(bag) and bag.expected_on() == flight)
  loaded = expected.filter(tag => @aboard.get(tag) == flight)
  lines = tags.filter_map(tag => Line { tag, finding: try @finding(flight, tag) })
  status = status_of(not lines.is_empty(), @is_any_outstanding)
  prove every tag: Tag { tags.has(tag) == bags.has(tag) }
  prove every tag: Tag {
    (any line in lines { line.tag == tag }) == (bags.has(tag) and @finding(flight, tag) is not none)
  }

  prove bags.keys().all_distinct(tag => tag)
  proof permutation_distinct(bags.keys(), tags, tag => tag)
  prove tags.all_distinct(tag => tag)
  prove expected.all_distinct(tag => tag)
  prove every tag: Tag { expected.has(tag) == agree_on(@desk.arrivals, tag, flight) }
  prove loaded.size == expected.count(tag => @aboard.get(tag) == flight)
  Block { flight, status, loaded: loaded.size, expected: expected.size, lines }
}

table status_of(has_lines: Bool, is_any_outstanding: Bool) -> Status {
  true  | _     => :hold
  false | true  => :provisional
  false | false => :clear
}

// The bag is listed for this flight or aboard it. The first reason that fits is the one given.
fn Facts.finding(self, flight: Flight, tag: Tag) -> Finding? {
  claim if result is some(:not_listed | :expected_on(_)) {
    not @waiting.has(tag) and not (@desk.bags.get(tag) is some(bag) and bag.onward.has(flight))
  }

  claim (result is none)
    == (not @waiting.has(tag)
      and @aboard.get(tag) == flight
      and @desk.bags.get(tag) is some(bag)
      and bag.onward == [flight])

  if @waiting.get(tag) is some(amendment) { return :named_by(amendment) }
  bag = @desk.bags.get(tag) else {
    return if @is_any_outstanding { :not_listed_yet } else { :not_listed }
  }

  if bag.onward.size > 1 { return :disputed(bag.onward) }
  onward = bag.expected_on() else return :unassigned
  if onward != flight { return :expected_on(onward) }
  loaded_on = @aboard.get(tag) else return :not_loaded(bag.inbound)
  if loaded_on != flight { :aboard(loaded_on) } else { none }
}
