// Brings every inbound flight's list together, to find the bags expected on each onward flight.
import ./flight { Flight }
import ./inbound { BagList, Inbox }
import ./reader { Traffic }
import ./tags { Tag }

// An inbound flight, its list, and what that list is waiting for.
pub data Arrival { flight: Flight, list: BagList, holdups: List<Text> }

// The flights whose lists have a bag, and all the onward flights that those name for it.
pub data Bag { inbound: List<Flight> = [], onward: List<Flight> = [] }

pub data Desk { arrivals: List<Arrival>, bags: Map<Tag, Bag> }

pub fn Desk.new(traffic: [Traffic]) -> Desk {
  var inboxes = Map<Flight, Inbox>()
  for batch in traffic {
    for received in batch.messages {
      inboxes.get_or_insert(received.title.inbound, Inbox {})
        .series(received.title)
        .receive(received.part)
    }

    // A dropped message still shows that its list or amendment exists, so that's now awaited.
    for title in batch.damage.filter_map(damage => damage.title) {
      _ = inboxes.get_or_insert(title.inbound, Inbox {}).series(title)
    }
  }

  arrivals = inboxes.keys().sorted().map(flight => {
    list = inboxes[flight].assemble()
    holdups = inboxes[flight].holdups(list)
    Arrival { flight, list, holdups }
  })

  bags = merged_bags(arrivals)
  Desk { arrivals, bags }
}

fn merged_bags(arrivals: [Arrival]) -> Map<Tag, Bag> {
  var bags = Map<Tag, Bag>()
  for arrival in arrivals {
    for tag, flights in arrival.list.bags.onward {
      edit bag = bags.get_or_insert(tag, Bag {})
      bag.inbound.push(arrival.flight)
      for flight in flights { bag.onward.push_unique(flight) }
    }
  }

  bags
}

// A bag is expected on a flight only if no list names another for it.
pub fn Bag.expected_on(self) -> Flight? {
  if @onward is [flight] { flight } else { none }
}

pub fn Desk.expected(self) -> Map<Flight, Set<Tag>> {
  // A flight's bags are exactly those that are listed for it and for no other.
  claim every flight: Flight, tag: Tag {
    (result.get(flight) is some(tags) and tags.has(tag))
      == (@bags.get(tag) is some(bag) and bag.onward == [flight])
  }

  // No bag is expected on two flights.
  claim every one, its_tags in result {
    every other, other_tags in result {
      one == other or every tag in its_tags { not other_tags.has(tag) }
    }
  }

  var expected = Map<Flight, Set<Tag>>()
  for tag, bag in @bags {
    invariant every flight: Flight, done: Tag {
      (expected.get(flight) is some(tags) and tags.has(done))
        == (not _rest.has(done) and @bags.get(done) is some(listed) and listed.onward == [flight])
    }

    if bag.expected_on() is some(flight) { expected.get_or_insert(flight, Set()).add(tag) }
  }

  expected
}

// Whether every list is up to date and was amended as asked, and every bag has its flight.
pub fn Desk.is_settled(self) -> Bool {
  @arrivals.all(arrival => arrival.holdups.is_empty() and arrival.list.skipped.is_empty())
    and @bags.all((_, bag) => bag.expected_on() is not none)
}
