// The bags on one inbound flight's list, and what each heading does to them.
import ./flight { Flight }
import ./message { Heading }
import ./tags { Tag }

// Holds every onward flight that each bag is listed for: none if it's unassigned, and several if
// the list contradicts itself.
pub type Bags { pub readonly onward: Map<Tag, List<Flight>> = Map() }

pub fn Bags.new() -> Bags { Bags {} }

// What a heading does to one bag's flights, which are none if the bag isn't on the list.
pub spec fn changed(flights: [Flight]?, heading: Heading) -> [Flight]? {
  match (heading, flights) {
    (:add(flight), some(earlier)) => if earlier.has(flight) { earlier } else { earlier + [flight] }
    (:add(flight), none) | (:reroute(flight), some(_)) => [flight]
    (:reroute(_), none) | (:delete, _) => none
  }
}

pub fn Bags.add_unassigned(edit self, tag: Tag) {
  claim @onward.get(tag) == ((old @onward).get(tag) else [])
  claim every other: Tag {
    other == tag or @onward.get(other) == (old @onward).get(other)
  }

  if not @onward.has(tag) { @onward[tag] = [] }
}

// Returns false, and changes nothing, if a bag to delete or reroute isn't on the list.
pub fn Bags.apply(edit self, heading: Heading, tag: Tag) -> Bool {
  claim result == (heading is :add(_) or (old @onward).has(tag))
  claim @onward.get(tag) == changed((old @onward).get(tag), heading)
  claim if not result { @onward == old @onward }
  claim every other: Tag {
    other == tag or @onward.get(other) == (old @onward).get(other)
  }

  match heading {
    :add(flight) => @onward.get_or_insert(tag, []).push_unique(flight)
    :delete => return @onward.swap_remove(tag) is not none
    :reroute(flight) => {
      edit flights = @onward.get(tag) else return false
      flights = [flight]
    }
  }

  true
}
