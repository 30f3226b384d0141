// Compares the fresh list that's in use with the earliest list that it stands for.
part of inbound

// A bag that the fresh list after `revision` has changed. A side is none if the bag isn't listed.
pub data Change { revision: Revision, tag: Tag, from: List<Flight>?, to: List<Flight>? }

pub Change is Shown {
  fn text(self) -> Text {
    sides = "from {side_text(@from)} to {side_text(@to)}"
    "fresh list after {@revision} changes {tag_text(@tag)} {sides}"
  }
}

fn side_text(side: List<Flight>?) -> Text {
  flights = side else return "unlisted"
  if flights.is_empty() { "unassigned" } else { flight_names(flights) }
}

pub fn Inbox.changes(self) -> List<Change> {
  claim @has_changes(result)

  fresh = @edition_in_use() else return []
  earliest = @earliest_leading_to(fresh) else return []
  differences(fresh.revision, @bags_after(earliest, fresh.revision), listed_bags(@lists[fresh]))
}

// They're what differs between the two lists that are compared, or none if there aren't two.
pub spec fn Inbox.has_changes(self, changes: [Change]) -> Bool {
  (changes.is_empty() or any earliest: Edition, fresh: Edition { @compares(earliest, fresh) })
    and every earliest: Edition, fresh: Edition, tag: Tag {
      if @compares(earliest, fresh) {
        account_for(
          changes,
          tag,
          @flights_after(earliest, fresh.revision, tag),
          @flights_after(fresh, fresh.revision, tag),
        )
      }
    }
}

spec fn Inbox.compares(self, earliest: Edition, fresh: Edition) -> Bool {
  @starts_from(fresh) and @is_earliest_leading_to(earliest, fresh)
}

// The changes name this bag exactly when its two sides differ, and give those sides.
spec fn account_for(changes: [Change], tag: Tag, from: [Flight]?, to: [Flight]?) -> Bool {
  (any change in changes { change.tag == tag }) != is_same_listing(from, to)
    and every change in changes {
      if change.tag == tag { change.from == from and change.to == to }
    }
}

fn Inbox.earliest_leading_to(self, fresh: Edition) -> Edition? {
  claim match result {
    some(earliest) => @is_earliest_leading_to(earliest, fresh)
    none => every edition, _ in @lists { not @leads_to(edition, fresh) }
  }

  var oldest = fresh.revision
  while oldest > 0 and @has_whole_amendment(oldest) { oldest -= 1 }

  @lists.keys().sorted().first_where(edition => {
    edition < fresh and edition.revision >= oldest and @lists[edition].is_complete()
  })
}

spec fn Inbox.is_earliest_leading_to(self, edition: Edition, fresh: Edition) -> Bool {
  @leads_to(edition, fresh)
    and every other, _ in @lists { not (is_later(edition, other) and @leads_to(other, fresh)) }
}

// Whether this is an earlier complete list, which complete amendments bring as far as `fresh`.
spec fn Inbox.leads_to(self, edition: Edition, fresh: Edition) -> Bool {
  list = @lists.get(edition) else return false
  is_later(fresh, edition) and list.is_complete() and every number: Revision {
    if edition.revision < number <= fresh.revision { @has_whole_amendment(number) }
  }
}

// A list's bags once it has been amended as far as `revision`.
fn Inbox.bags_after(self, edition: Edition, revision: Revision) -> Bags {
  proved require @leads_to(edition, Edition { revision, is_fresh: true })
  claim every tag: Tag {
    result.onward.get(tag) == @flights_after(edition, revision, tag)
  }

  var list = @as_sent(edition)
  while list.revision < revision {
    invariant every tag: Tag {
      list.bags.onward.get(tag) == @flights_after(edition, list.revision, tag)
    }

    next = list.revision + 1
    list.amend(next, @amendments[next])
  }

  list.bags
}

spec fn Inbox.flights_after(self, edition: Edition, revision: Revision, tag: Tag) -> [Flight]? {
  list = try @lists.get(edition)
  @after_amendments(listed(list.all_runs(), tag), edition.revision, revision, tag)
}

// Returns them in the order of their tags.
fn differences(revision: Revision, earlier: Bags, fresh: Bags) -> List<Change> {
  claim every tag: Tag {
    account_for(result, tag, earlier.onward.get(tag), fresh.onward.get(tag))
  }

  differing_tags(earlier, fresh).map(tag => {
    Change { revision, tag, from: earlier.onward.get(tag), to: fresh.onward.get(tag) }
  })
}

fn differing_tags(one: Bags, other: Bags) -> List<Tag> {
  claim every tag: Tag {
    result.has(tag) != is_same_listing(one.onward.get(tag), other.onward.get(tag))
  }

  tags = one.onward.keys() + other.onward.keys().filter(tag => not one.onward.has(tag))
  prove every tag: Tag {
    tags.has(tag) == (one.onward.has(tag) or other.onward.has(tag))
  }

  tags.filter(tag => not agree_on(one, other, tag)).sorted()
}

// Whether both have the bag, for the same flights.
fn agree_on(one: Bags, other: Bags, tag: Tag) -> Bool {
  claim result
    == (one.onward.has(tag) and is_same_listing(one.onward.get(tag), other.onward.get(tag)))

  ours = one.onward.get(tag) else return false
  theirs = other.onward.get(tag) else return false
  ours.all(flight => theirs.has(flight)) and theirs.all(flight => ours.has(flight))
}

// Both lists leave the bag out, or both name the same flights for it, in any order.
spec fn is_same_listing(one: [Flight]?, other: [Flight]?) -> Bool {
  match (one, other) {
    (some(ours), some(theirs)) => every flight: Flight { ours.has(flight) == theirs.has(flight) }
    (none, none) => true
    else => false
  }
}
