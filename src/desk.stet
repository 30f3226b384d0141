// Brings every inbound flight's list together, to find the bags expected on each onward flight.
part proofs/desk

import ./doubts { doubts, is_in_doubt }
import ./filing { Inboxes, all_dropped, file_traffic, is_filed, standing_messages }
import ./flight { Flight }
import ./inbound { BagList, Change, Inbox, WaitingAmendment }
import ./message { PartNumber, Title }
import ./reader { Traffic }
import ./tags { Tag }

// An inbound flight, and what the desk makes of its messages.
pub data Arrival {
  flight: Flight,
  list: BagList,
  holdups: List<Text>,              // why the list can't be relied on yet, from `holdups_of`
  waiting: List<WaitingAmendment>,  // the amendments that the list doesn't include yet
  changes: List<Change>,            // how the list, if it's fresh, differs from those it replaces
}

// The flights whose lists have a bag, and all the onward flights that those name for it.
pub data Bag { inbound: List<Flight> = [], onward: List<Flight> = [] }

pub type Desk { pub readonly arrivals: List<Arrival>, pub readonly bags: Map<Tag, Bag> }
  claim is_merged(@bags, @arrivals)

pub spec fn Desk.holds(self, arrival: Arrival) -> Bool {
  any own in @arrivals { identical(own, arrival) }
}

pub spec fn Arrival.has(self, tag: Tag) -> Bool { @list.bags.onward.has(tag) }

pub spec fn Arrival.sends(self, tag: Tag, flight: Flight) -> Bool {
  @list.bags.onward.get(tag) is some(flights) and flights.has(flight)
}

// Whether some list names this flight for the bag, and none names another.
pub spec fn agree_on(arrivals: [Arrival], tag: Tag, flight: Flight) -> Bool {
  every named: Flight {
    (any arrival in arrivals { arrival.sends(tag, named) }) == (named == flight)
  }
}

// No bag or flight is lost or invented, and none of a bag's onward flights is repeated.
spec fn is_merged(bags: Map<Tag, Bag>, arrivals: [Arrival]) -> Bool {
  (every tag: Tag {
    bags.has(tag) == any arrival in arrivals { arrival.has(tag) }
  })
    and (every tag: Tag, flight: Flight {
      (bags.get(tag) is some(bag) and bag.onward.has(flight))
        == any arrival in arrivals { arrival.sends(tag, flight) }
    })
    and (every tag: Tag, flight: Flight {
      (bags.get(tag) is some(bag) and bag.inbound.has(flight))
        == any arrival in arrivals { arrival.flight == flight and arrival.has(tag) }
    })
    and every _, bag in bags { bag.onward.all_distinct(flight => flight) }
}

pub fn Desk.new(traffic: [Traffic]) -> Desk {
  claim result.is_built_from(traffic)

  inboxes = file_traffic(traffic)
  doubts_by_flight = doubts(traffic, inboxes)
  arrivals = inboxes.keys().sorted().map(flight => {
    inbox = inboxes[flight]
    list = inbox.assemble()
    holdups = holdups_of(inbox, list, doubts_by_flight.get(flight) else [])
    waiting = inbox.waiting(list)
    Arrival { flight, list, holdups, waiting, changes: inbox.changes(list) }
  })

  bags = merged_bags(arrivals)
  prove are_assembled(arrivals, inboxes) and are_held_up(arrivals, traffic, inboxes)
  Desk { arrivals, bags }
}

// A list is held up by anything that's missing or waiting, by a correction that can't be compared,
// and by a dropped copy that may be another message. The remarks come in that order.
fn holdups_of(inbox: Inbox, list: BagList, doubted_copies: [Text]) -> List<Text> {
  proved require inbox.is_source_of(list)
  claim result.is_empty()
    == (inbox.is_all_in(list) and inbox.compares_its_corrections() and doubted_copies.is_empty())

  inbox.awaited(list) + inbox.uncompared(list) + doubted_copies
}

pub spec fn Desk.is_built_from(self, traffic: [Traffic]) -> Bool {
  any inboxes: Inboxes { @is_built_on(traffic, inboxes) }
}

spec fn Desk.is_built_on(self, traffic: [Traffic], inboxes: Inboxes) -> Bool {
  is_filed(inboxes, standing_messages(traffic), all_dropped(traffic))
    and are_assembled(@arrivals, inboxes)
    and are_held_up(@arrivals, traffic, inboxes)
}

// Each inbox has given its flight a list. Its waiting amendments, and what a fresh list changes, go
// with it.
spec fn are_assembled(arrivals: [Arrival], inboxes: Inboxes) -> Bool {
  (every flight, _ in inboxes {
    any arrival in arrivals { arrival.flight == flight }
  })
    and every arrival in arrivals {
      inboxes.get(arrival.flight) is some(inbox)
        and inbox.gives(arrival.list)
        and inbox.has_waiting(arrival.list, arrival.waiting)
        and inbox.has_changes(arrival.changes)
    }
}

// A list is held up unless everything has been worked in or compared, and no copy is in doubt.
spec fn are_held_up(arrivals: [Arrival], traffic: [Traffic], inboxes: Inboxes) -> Bool {
  every arrival in arrivals {
    inboxes.get(arrival.flight) is some(inbox)
      and arrival.holdups.is_empty()
        == (inbox.is_all_in(arrival.list)
          and inbox.compares_its_corrections()
          and not is_in_doubt(arrival.flight, traffic, inboxes))
  }
}

// The order in which messages arrive, and repeats of them, make no difference to the bags.
pub proof fn order_and_repeats_are_ignored(a: [Traffic], b: [Traffic]) {
  require filing.has_same_messages(a, b)
  claim if Desk(a) returns one and Desk(b) returns other { has_same_bags(one, other) }

  filing.same_messages_stand(a, b)
  if Desk(a) returns one and Desk(b) returns other { same_messages_same_bags(a, one, b, other) }
}

// Once a part is corrected, its copies without COR make no difference to the bags, whatever they
// say.
pub proof fn replaced_copies_are_ignored(
  a: [Traffic],
  b: [Traffic],
  title: Title,
  number: PartNumber,
) {
  require filing.has_correction(a, title, number)
  require filing.differ_only_in_plain_copies(a, b, title, number)
  claim if Desk(a) returns one and Desk(b) returns other { has_same_bags(one, other) }

  filing.replaced_copies_never_stand(a, b, title, number)
  if Desk(a) returns one and Desk(b) returns other { same_messages_same_bags(a, one, b, other) }
}

// Unless some list is held up, every part with a correction, even a dropped one, has a good
// correction in its place, and its list or amendment is used or compared.
pub proof fn no_correction_is_passed_over(traffic: [Traffic], title: Title, number: PartNumber) {
  require filing.has_correction(traffic, title, number)
  claim if Desk(traffic) returns desk and desk.arrivals.all(arrival => arrival.holdups.is_empty()) {
    any inboxes: Inboxes { desk.heeds(traffic, inboxes, title, number) }
  }

  if Desk(traffic) returns desk and desk.arrivals.all(arrival => arrival.holdups.is_empty()) {
    prove every inboxes: Inboxes {
      if desk.is_built_on(traffic, inboxes) { desk.heeds(traffic, inboxes, title, number) }
    } by {
      correction_is_heeded(desk, traffic, inboxes, title, number)
    }
  }
}

spec fn Desk.heeds(
  self,
  traffic: [Traffic],
  inboxes: Inboxes,
  title: Title,
  number: PartNumber,
) -> Bool {
  @is_built_on(traffic, inboxes)
    and filing.slot_of(inboxes, title, number) is some(:received(_))
    and inboxes.get(title.inbound) is some(inbox)
    and any arrival in @arrivals {
      arrival.flight == title.inbound and inbox.uses_or_compares(title, arrival.list)
    }
}

// Unless some list is held up, a fresh list that's incomplete only because of its seal has been
// replaced by a complete one with a higher AFTER number.
pub proof fn no_wrong_seal_is_passed_over(desk: Desk, traffic: [Traffic], inboxes: Inboxes) {
  require desk.is_built_on(traffic, inboxes)
  require every arrival in desk.arrivals { arrival.holdups.is_empty() }
  claim every _, inbox in inboxes {
    every edition, sealed in inbox.lists {
      if edition.is_fresh and sealed.fails_only_its_seal() {
        any later, list in inbox.lists { later.revision > edition.revision and list.is_whole() }
      }
    }
  }
}

// They have the same bags, each from the same inbound flights and for the same onward ones.
pub spec fn has_same_bags(a: Desk, b: Desk) -> Bool {
  every tag: Tag {
    match (a.bags.get(tag), b.bags.get(tag)) {
      (some(one), some(other)) => every flight: Flight {
        one.inbound.has(flight) == other.inbound.has(flight)
          and one.onward.has(flight) == other.onward.has(flight)
      }
      (none, none) => true
      else => false
    }
  }
}

fn merged_bags(arrivals: [Arrival]) -> Map<Tag, Bag> {
  claim is_merged(result, arrivals)

  var bags = Map<Tag, Bag>()
  for at, arrival in arrivals {
    invariant is_merged(bags, arrivals[..at])

    spec before = bags
    for tag, flights in arrival.list.bags.onward {
      invariant every seen: Tag {
        if arrival.has(seen) and not _rest.has(seen) {
          bags.get(seen) is some(bag)
            and bag.adds_to(
              before.get(seen) else Bag {},
              arrival.flight,
              arrival.list.bags.onward[seen],
            )
        } else {
          bags.get(seen) == before.get(seen)
        }
      }

      bags.get_or_insert(tag, Bag {}).add(arrival.flight, flights)
    }
  }

  bags
}

fn Bag.add(edit self, inbound: Flight, onward: [Flight]) {
  claim @adds_to(old self, inbound, onward)

  @inbound.push(inbound)
  for flight in onward { @onward.push_unique(flight) }
}

spec fn Bag.adds_to(self, before: Bag, inbound: Flight, onward: [Flight]) -> Bool {
  @inbound == before.inbound + [inbound]
    and (every flight: Flight {
      @onward.has(flight) == (before.onward.has(flight) or onward.has(flight))
    })
    and if before.onward.all_distinct(flight => flight) { @onward.all_distinct(flight => flight) }
}

// A bag is expected on a flight only if no list names another for it.
pub fn Bag.expected_on(self) -> Flight? {
  if @onward is [flight] { flight } else { none }
}

pub fn Desk.expected(self) -> Map<Flight, Set<Tag>> {
  // A flight's bags are exactly those that are listed for it and for no other.
  claim every flight: Flight, tag: Tag {
    (result.get(flight) is some(tags) and tags.has(tag))
      == (@bags.get(tag) is some(bag) and bag.onward == [flight])
  }

  claim every flight: Flight, tag: Tag {
    (result.get(flight) is some(tags) and tags.has(tag)) == agree_on(@arrivals, tag, flight)
  }

  // No bag is expected on two flights.
  claim every one, its_tags in result {
    every other, other_tags in result {
      one == other or every tag in its_tags { not other_tags.has(tag) }
    }
  }

  prove every flight: Flight, tag: Tag {
    (@bags.get(tag) is some(bag) and bag.onward == [flight]) == agree_on(@arrivals, tag, flight)
  } by {
    has_one_flight(self, tag, flight)
  }

  var expected = Map<Flight, Set<Tag>>()
  for tag, bag in @bags {
    invariant every flight: Flight, done: Tag {
      (expected.get(flight) is some(tags) and tags.has(done))
        == (not _rest.has(done) and @bags.get(done) is some(listed) and listed.onward == [flight])
    }

    if bag.expected_on() is some(flight) { expected.get_or_insert(flight, Set()).add(tag) }
  }

  expected
}

// Whether every list is up to date, was amended as asked and agrees with the one that it replaces,
// and every bag has its flight.
pub fn Desk.is_settled(self) -> Bool {
  claim result == every arrival in @arrivals {
    arrival.holdups.is_empty()
      and arrival.list.skipped.is_empty()
      and arrival.changes.is_empty()
      and @has_flights_for(arrival)
  }

  @arrivals.all(arrival => arrival.has_no_remarks())
    and @bags.all((_, bag) => bag.expected_on() is not none)
}

fn Arrival.has_no_remarks(self) -> Bool {
  @holdups.is_empty() and @list.skipped.is_empty() and @changes.is_empty()
}

// Whether the lists agree on a flight for each of this one's bags.
pub spec fn Desk.has_flights_for(self, arrival: Arrival) -> Bool {
  every tag, _ in arrival.list.bags.onward { @bags.get(tag) is some(bag) and bag.onward.size == 1 }
}
