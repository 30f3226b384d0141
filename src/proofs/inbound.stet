part of inbound

// They have the same parts of the same lists and amendments, in whatever order those came.
pub spec fn Inbox.is_like(self, other: Inbox) -> Bool {
  (every edition: Edition {
    series.are_alike(@lists.get(edition), other.lists.get(edition))
  })
    and every number: Revision {
      series.are_alike(@amendments.get(number), other.amendments.get(number))
    }
}

pub proof fn same_parts_same_list(a: Inbox, one: BagList, b: Inbox, other: BagList) {
  require a.is_like(b), a.gives(one), b.gives(other)
  claim is_same_list(one, other)

  prove every ours: Edition, theirs: Edition {
    if a.starts_from(ours)
        and a.gives_from(a.lists[ours], ours.revision, one)
        and b.starts_from(theirs)
        and b.gives_from(b.lists[theirs], theirs.revision, other) {
      is_same_list(one, other)
    }
  } by {
    same_start(a, ours, b, theirs)
    same_from_there(a, one, b, other, ours)
  }
}

pub spec fn is_same_list(a: BagList, b: BagList) -> Bool {
  a.is_complete == b.is_complete
    and a.revision == b.revision
    and every tag: Tag { a.bags.onward.get(tag) == b.bags.onward.get(tag) }
}

proof fn same_start(a: Inbox, ours: Edition, b: Inbox, theirs: Edition) {
  require a.is_like(b), a.starts_from(ours), b.starts_from(theirs)
  claim ours == theirs

  series.same_parts_same_runs(a.lists[ours], b.lists[ours])
  series.same_parts_same_runs(a.lists[theirs], b.lists[theirs])
}

proof fn same_from_there(a: Inbox, one: BagList, b: Inbox, other: BagList, edition: Edition) {
  require a.is_like(b), a.lists.has(edition), b.lists.has(edition)
  require a.gives_from(a.lists[edition], edition.revision, one)
  require b.gives_from(b.lists[edition], edition.revision, other)
  claim is_same_list(one, other)

  series.same_parts_same_runs(a.lists[edition], b.lists[edition])
  if one.revision != other.revision {
    next = min(one.revision, other.revision) + 1
    prove a.is_whole_amendment(next) != b.is_whole_amendment(next)
    series.same_parts_same_runs(a.amendments[next], b.amendments[next])
  }

  prove every tag: Tag { one.bags.onward.get(tag) == other.bags.onward.get(tag) } by {
    same_amendments(
      a,
      b,
      listed(a.lists[edition].all_runs(), tag),
      edition.revision,
      one.revision,
      tag,
    )
  }
}

proof fn same_amendments(
  a: Inbox,
  b: Inbox,
  flights: [Flight]?,
  from: Revision,
  to: Revision,
  tag: Tag,
) {
  require a.is_like(b)
  claim a.after_amendments(flights, from, to, tag) == b.after_amendments(flights, from, to, tag)

  if to > from and a.amendments.get(to) is some(one) and b.amendments.get(to) is some(other) {
    series.same_parts_same_runs(one, other)
    same_amendments(a, b, flights, from, to - 1, tag)
  }
}

pub proof fn corrected_is_taken_in(inbox: Inbox, list: BagList, title: Title, number: PartNumber) {
  require inbox.gives(list), inbox.is_all_in(list), inbox.compares_its_corrections()
  require inbox.find(title) is some(series) and series.is_corrected and series.slots.has(number)
  claim inbox.uses_or_compares(title, list) and inbox.has_part(title, number)
}
