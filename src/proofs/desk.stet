part of desk

pub proof fn has_one_flight(desk: Desk, tag: Tag, flight: Flight) {
  claim (desk.bags.get(tag) is some(bag) and bag.onward == [flight])
    == agree_on(desk.arrivals, tag, flight)

  if desk.bags.get(tag) is some(bag) and bag.onward.size > 1 {
    prove bag.onward[0] != bag.onward[1]
  }
}

proof fn same_lists_same_bags(a: Desk, b: Desk) {
  require has_lists_of(a, b), has_lists_of(b, a)
  claim has_same_bags(a, b)
}

spec fn has_lists_of(a: Desk, b: Desk) -> Bool {
  every theirs in b.arrivals {
    any ours in a.arrivals {
      ours.flight == theirs.flight and inbound.is_same_list(ours.list, theirs.list)
    }
  }
}

proof fn same_messages_same_bags(a: [Traffic], one: Desk, b: [Traffic], other: Desk) {
  require filing.has_same_standing(a, b), one.is_built_from(a), other.is_built_from(b)
  claim has_same_bags(one, other)

  prove every ours: Inboxes, theirs: Inboxes {
    if is_filed(ours, standing_messages(a), all_dropped(a))
        and are_assembled(one.arrivals, ours)
        and is_filed(theirs, standing_messages(b), all_dropped(b))
        and are_assembled(other.arrivals, theirs) {
      has_same_bags(one, other)
    }
  } by {
    filing.same_messages_same_inboxes(a, b, ours, theirs)
    filing.same_messages_same_inboxes(b, a, theirs, ours)
    same_inboxes_same_lists(one, ours, other, theirs)
    same_lists_same_bags(one, other)
  }
}

proof fn same_inboxes_same_lists(a: Desk, ours: Inboxes, b: Desk, theirs: Inboxes) {
  require are_assembled(a.arrivals, ours), are_assembled(b.arrivals, theirs)
  require every flight, inbox in theirs { ours.get(flight) is some(twin) and inbox.is_like(twin) }
  claim has_lists_of(a, b)

  prove every one in a.arrivals {
    every other in b.arrivals {
      if one.flight == other.flight { inbound.is_same_list(other.list, one.list) }
    }
  } by {
    inbound.same_parts_same_list(theirs[one.flight], other.list, ours[one.flight], one.list)
  }
}

proof fn correction_is_heeded(
  desk: Desk,
  traffic: [Traffic],
  inboxes: Inboxes,
  title: Title,
  number: PartNumber,
) {
  require desk.is_built_on(traffic, inboxes), filing.has_correction(traffic, title, number)
  require every arrival in desk.arrivals { arrival.holdups.is_empty() }
  claim desk.heeds(traffic, inboxes, title, number)

  filing.correction_is_marked(traffic, inboxes, title, number)
  prove every arrival in desk.arrivals {
    if arrival.flight == title.inbound {
      inboxes[title.inbound].uses_or_compares(title, arrival.list)
        and filing.slot_of(inboxes, title, number) is some(:received(_))
    }
  } by {
    inbound.corrected_is_taken_in(inboxes[title.inbound], arrival.list, title, number)
  }
}
