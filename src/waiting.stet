// Finds the bags that waiting amendments name, which `reconcile` queries.
import ./desk { Arrival }
import ./flight { Flight }
import ./inbound { WaitingAmendment }
import ./message { Revision }
import ./tags { Tag }

// Names an amendment. They sort by inbound flight, and then by number.
pub data AmendmentId { inbound: Flight, number: Revision }

pub AmendmentId is Ordered

// Returns the first waiting amendment that names each bag, for the bags that any of them names.
pub fn first_waiting(arrivals: [Arrival]) -> Map<Tag, AmendmentId> {
  claim every tag: Tag { is_first_waiting(result.get(tag), arrivals, tag) }

  var first = Map<Tag, AmendmentId>()
  for done, arrival in arrivals {
    invariant every tag, id in first {
      any own in arrivals { awaits(own, id, tag) }
    }

    for at, amendment in arrival.waiting {
      invariant every own in arrivals[..done] {
        every earlier in own.waiting { is_noted(first, own.flight, earlier) }
      }

      invariant every earlier in arrival.waiting[..at] { is_noted(first, arrival.flight, earlier) }

      keep_earlier(
        edit first,
        AmendmentId { inbound: arrival.flight, number: amendment.number },
        amendment.tags(),
      )
    }
  }

  first
}

// Gives each of these tags that amendment, unless it has an earlier one.
fn keep_earlier(edit first: Map<Tag, AmendmentId>, id: AmendmentId, tags: [Tag]) {
  claim every tag: Tag {
    held = (old first).get(tag)
    first.get(tag)
      == if tags.has(tag) and not (held is some(other) and other <= id) { id } else { held }
  }

  for tag in tags {
    edit held = first.get_or_insert(tag, id)
    if id < held { held = id }
  }
}

spec fn is_noted(
  first: Map<Tag, AmendmentId>,
  inbound: Flight,
  amendment: WaitingAmendment,
) -> Bool {
  every tag: Tag {
    if amendment.names(tag) {
      first.get(tag) is some(id) and id.is_no_later_than(inbound, amendment.number)
    }
  }
}

// It's the first waiting amendment that names the bag, or none if none does.
pub spec fn is_first_waiting(first: AmendmentId?, arrivals: [Arrival], tag: Tag) -> Bool {
  (if first is some(id) {
    any arrival in arrivals { awaits(arrival, id, tag) }
  })
    and every arrival in arrivals {
      every amendment in arrival.waiting {
        if amendment.names(tag) {
          first is some(id) and id.is_no_later_than(arrival.flight, amendment.number)
        }
      }
    }
}

spec fn awaits(arrival: Arrival, id: AmendmentId, tag: Tag) -> Bool {
  arrival.flight == id.inbound
    and any amendment in arrival.waiting { amendment.number == id.number and amendment.names(tag) }
}

spec fn AmendmentId.is_no_later_than(self, inbound: Flight, number: Revision) -> Bool {
  @inbound < inbound or (@inbound == inbound and @number <= number)
}
