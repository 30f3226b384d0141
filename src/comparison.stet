// Compares the fresh list that's in use with the earliest list that it stands for, and with any
// other that has been corrected.
part of inbound

// A bag that the fresh list after `revision` has changed. A side is none if the bag isn't listed.
// Its flights are sorted, so that two changes are equal if they read the same.
pub data Change { revision: Revision, tag: Tag, from: List<Flight>?, to: List<Flight>? }

pub Change is Shown {
  fn text(self) -> Text {
    sides = "from {side_text(@from)} to {side_text(@to)}"
    "fresh list after {@revision} changes {tag_text(@tag)} {sides}"
  }
}

fn side_text(side: List<Flight>?) -> Text {
  flights = side else return "unlisted"
  if flights.is_empty() { "unassigned" } else { flight_names(flights) }
}

// Returns each distinct change once, by tag, and then by the earliest list that shows it.
pub fn Inbox.changes(self, list: BagList) -> List<Change> {
  proved require @is_source_of(list)
  claim @has_changes(result)

  fresh = list.edition else return []
  compared = @compared_with(fresh)
  if compared.is_empty() { return [] }

  bags = listed_bags(@lists[fresh])
  var changes = Set<Change>()
  for at, earlier in compared {
    invariant every change in changes {
      any i in 0..at { @shows(change, compared[i], fresh) }
    }

    invariant every i in 0..at {
      every tag: Tag {
        if @differ_on(compared[i], fresh, tag) {
          any change in changes { change.tag == tag and @shows(change, compared[i], fresh) }
        }
      }
    }

    changes.extend(differences(fresh.revision, @bags_after(earlier, fresh.revision), bags))
  }

  changes.keys().sorted_by(change => change.tag)
}

// They're just what differs between the list in use and each list that it's compared with.
pub spec fn Inbox.has_changes(self, changes: [Change]) -> Bool {
  (every change in changes {
    any earlier: Edition, fresh: Edition {
      @compares(earlier, fresh) and @shows(change, earlier, fresh)
    }
  })
    and every earlier: Edition, fresh: Edition, tag: Tag {
      if @compares(earlier, fresh) and @differ_on(earlier, fresh, tag) {
        any change in changes { change.tag == tag and @shows(change, earlier, fresh) }
      }
    }
}

spec fn Inbox.compares(self, earlier: Edition, fresh: Edition) -> Bool {
  @starts_from(fresh) and @is_compared_with(earlier, fresh)
}

spec fn Inbox.is_compared_with(self, earlier: Edition, fresh: Edition) -> Bool {
  @is_earliest_leading_to(earlier, fresh)
    or (@leads_to(earlier, fresh) and @lists[earlier].is_corrected)
}

spec fn Inbox.differ_on(self, earlier: Edition, fresh: Edition, tag: Tag) -> Bool {
  not is_same_listing(
    @flights_after(earlier, fresh.revision, tag),
    @flights_after(fresh, fresh.revision, tag),
  )
}

// The two lists differ on the change's bag, and the change gives its flights in each.
spec fn Inbox.shows(self, change: Change, earlier: Edition, fresh: Edition) -> Bool {
  @differ_on(earlier, fresh, change.tag)
    and is_same_listing(change.from, @flights_after(earlier, fresh.revision, change.tag))
    and is_same_listing(change.to, @flights_after(fresh, fresh.revision, change.tag))
}

// Remarks on each complete, corrected list or amendment that the list in use replaces, and that no
// comparison takes in.
pub fn Inbox.uncompared(self, list: BagList) -> List<Text> {
  proved require @is_source_of(list)
  claim result.is_empty() == @compares_its_corrections()

  fresh = list.edition else return []
  if not list.is_complete { return [] }

  // The comparisons take in everything from here on.
  start = @earliest_leading_to(fresh) else fresh
  lists =
    @lists.keys().filter(edition => edition < start and is_complete_and_corrected(@lists[edition]))
  amendments = @amendments.keys()
    .filter(number => number <= start.revision and is_complete_and_corrected(@amendments[number]))

  prove @starts_from(fresh) and @lists[fresh].is_whole()
  prove every other: Edition {
    if @starts_from(other) { other == fresh }
  }

  prove every earlier: Edition {
    if @compares(earlier, fresh) { not is_later(start, earlier) }
  }

  prove if lists.size > 0 { is_later(fresh, lists[0]) and not @compares(lists[0], fresh) }
  prove if amendments.size > 0 {
    amendments[0] <= start.revision
      and @amendments[amendments[0]].is_corrected
      and @amendments[amendments[0]].is_whole()
  }

  prove if lists.size > 0 { not @compares_its_corrections() }
  prove if amendments.size > 0 { not @compares_its_corrections() }
  names = lists.sorted().map(edition => list_name(edition))
    + amendments.sorted().map(number => amendment_name(number))
  names.map(name => "{name}: its correction can't be compared")
}

// If the list in use is complete, some comparison takes in each complete, corrected list or
// amendment that it replaces.
pub spec fn Inbox.compares_its_corrections(self) -> Bool {
  every fresh, in_use in @lists {
    if @starts_from(fresh) and in_use.is_whole() {
      (every edition, list in @lists {
        if is_later(fresh, edition) and list.is_corrected and list.is_whole() {
          @compares(edition, fresh)
        }
      })
        and every number, amendment in @amendments {
          if number <= fresh.revision and amendment.is_corrected and amendment.is_whole() {
            any earlier: Edition { @compares(earlier, fresh) and earlier.revision < number }
          }
        }
    }
  }
}

// Whether this list or amendment has gone into `list`, or into one that's compared with the list in
// use.
pub spec fn Inbox.uses_or_compares(self, title: Title, list: BagList) -> Bool {
  any in_use, _ in @lists {
    @starts_from(in_use)
      and if title.kind != :amendment {
        edition_of(title) == in_use or @compares(edition_of(title), in_use)
      } else if title.revision > in_use.revision {
        title.revision <= list.revision
      } else {
        any earlier: Edition {
          @compares(earlier, in_use) and earlier.revision < title.revision
        }
      }
  }
}

fn is_complete_and_corrected(series: Series) -> Bool {
  claim result == (series.is_corrected and series.is_whole())

  series.is_corrected and series.is_complete()
}

// Returns the lists that `fresh` is compared with, from the earliest.
fn Inbox.compared_with(self, fresh: Edition) -> List<Edition> {
  claim every edition: Edition { result.has(edition) == @is_compared_with(edition, fresh) }

  earliest = @earliest_leading_to(fresh) else return []
  @lists.keys().sorted().filter(edition => {
    edition == earliest
      or (earliest < edition < fresh and is_complete_and_corrected(@lists[edition]))
  })
}

fn Inbox.earliest_leading_to(self, fresh: Edition) -> Edition? {
  claim match result {
    some(earliest) => @is_earliest_leading_to(earliest, fresh)
    none => every edition, _ in @lists { not @leads_to(edition, fresh) }
  }

  var oldest = fresh.revision
  while oldest > 0 and @has_complete_amendment(oldest) { oldest -= 1 }

  @lists.keys().sorted().first_where(edition => {
    edition < fresh and edition.revision >= oldest and @lists[edition].is_complete()
  })
}

spec fn Inbox.is_earliest_leading_to(self, edition: Edition, fresh: Edition) -> Bool {
  @leads_to(edition, fresh)
    and every other, _ in @lists { not (is_later(edition, other) and @leads_to(other, fresh)) }
}

// Whether this is an earlier complete list, which complete amendments bring as far as `fresh`.
spec fn Inbox.leads_to(self, edition: Edition, fresh: Edition) -> Bool {
  list = @lists.get(edition) else return false
  is_later(fresh, edition) and list.is_whole() and every number: Revision {
    if edition.revision < number <= fresh.revision { @is_whole_amendment(number) }
  }
}

// A list's bags once it has been amended as far as `revision`.
fn Inbox.bags_after(self, edition: Edition, revision: Revision) -> Bags {
  proved require @leads_to(edition, Edition { revision, is_fresh: true })
  claim every tag: Tag {
    result.onward.get(tag) == @flights_after(edition, revision, tag)
  }

  var list = @as_sent(edition)
  while list.revision < revision {
    invariant every tag: Tag {
      list.bags.onward.get(tag) == @flights_after(edition, list.revision, tag)
    }

    next = list.revision + 1
    list.amend(next, @amendments[next])
  }

  list.bags
}

spec fn Inbox.flights_after(self, edition: Edition, revision: Revision, tag: Tag) -> [Flight]? {
  list = try @lists.get(edition)
  @after_amendments(listed(list.all_runs(), tag), edition.revision, revision, tag)
}

fn differences(revision: Revision, earlier: Bags, fresh: Bags) -> List<Change> {
  claim every tag: Tag {
    (any change in result { change.tag == tag })
      != is_same_listing(earlier.onward.get(tag), fresh.onward.get(tag))
  }

  claim every change in result {
    is_same_listing(change.from, earlier.onward.get(change.tag))
      and is_same_listing(change.to, fresh.onward.get(change.tag))
  }

  differing_tags(earlier, fresh).map(tag => {
    Change { revision, tag, from: side_of(earlier, tag), to: side_of(fresh, tag) }
  })
}

fn side_of(bags: Bags, tag: Tag) -> List<Flight>? { (try bags.onward.get(tag)).sorted() }

fn differing_tags(one: Bags, other: Bags) -> List<Tag> {
  claim every tag: Tag {
    result.has(tag) != is_same_listing(one.onward.get(tag), other.onward.get(tag))
  }

  tags = one.onward.keys() + other.onward.keys().filter(tag => not one.onward.has(tag))
  tags.filter(tag => not is_listed_alike(one, other, tag))
}

// Whether both have the bag, for the same flights.
fn is_listed_alike(one: Bags, other: Bags, tag: Tag) -> Bool {
  claim result
    == (one.onward.has(tag) and is_same_listing(one.onward.get(tag), other.onward.get(tag)))

  ours = one.onward.get(tag) else return false
  theirs = other.onward.get(tag) else return false
  ours.all(flight => theirs.has(flight)) and theirs.all(flight => ours.has(flight))
}

// Both lists leave the bag out, or both name the same flights for it, in any order.
spec fn is_same_listing(one: [Flight]?, other: [Flight]?) -> Bool {
  match (one, other) {
    (some(ours), some(theirs)) => every flight: Flight { ours.has(flight) == theirs.has(flight) }
    (none, none) => true
    else => false
  }
}
