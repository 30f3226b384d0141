// Works out one inbound flight's list from all the messages about it.
part awaited, comparison, proofs/inbound

import ./bags { Bags, changed }
import ./flight { Flight, flight_names }
import ./message { PartNumber, Revision, Title }
import ./series { Run, Series }
import ./tags { Tag, tag_text }

// Tells an inbound flight's lists apart. A fresh one is later than the original, even after 0.
pub data Edition { revision: Revision, is_fresh: Bool }

Edition is Ordered

// The lists and amendments that have been received for one inbound flight.
pub data Inbox { lists: Map<Edition, Series> = Map(), amendments: Map<Revision, Series> = Map() }

pub data BagList {
  bags: Bags = Bags(),
  edition: Edition? = none,   // the list in use, if any has come
  is_complete: Bool = false,  // whether that list has every part, and they fit any seal
  revision: Revision = 0,     // the last amendment that `bags` includes
  skipped: List<Text> = [],   // what the amendments asked for that couldn't be done
}

// Its runs are from the parts that have come readable and in one version.
pub data WaitingAmendment { number: Revision, runs: List<Run> }

pub spec fn WaitingAmendment.names(self, tag: Tag) -> Bool {
  any run in @runs { run.covers(tag) }
}

pub fn WaitingAmendment.tags(self) -> List<Tag> {
  claim every tag: Tag { result.has(tag) == @names(tag) }

  @runs.flat_map(run => run.tags())
}

// Returns the series with this title, which is known to exist from then on.
pub fn Inbox.series(edit self, title: Title) -> edit Series {
  match title.kind {
    :list | :fresh => @lists.get_or_insert(edition_of(title), Series())
    :amendment => @amendments.get_or_insert(title.revision, Series())
  }
}

pub fn Inbox.find(self, title: Title) -> read Series? {
  match title.kind {
    :list | :fresh => @lists.get(edition_of(title))
    :amendment => @amendments.get(title.revision)
  }
}

// Whether this part has come readable and in one version.
pub fn Inbox.has_part(self, title: Title, number: PartNumber) -> Bool {
  @find(title) is some(series) and series.slots.get(number) is some(:received(_))
}

fn edition_of(title: Title) -> Edition {
  Edition { revision: title.revision, is_fresh: title.kind == :fresh }
}

// What the remarks call a list or an amendment.
pub fn series_name(title: Title) -> Text {
  match title.kind {
    :list | :fresh => list_name(edition_of(title))
    :amendment => amendment_name(title.revision)
  }
}

fn amendment_name(number: Revision) -> Text { "amendment {number}" }

fn list_name(edition: Edition) -> Text {
  if edition.is_fresh { "fresh list after {edition.revision}" } else { "list" }
}

pub fn Inbox.assemble(self) -> BagList {
  spec base = @unamended()

  // Amendments wait until the list is complete.
  claim result.is_complete == base.is_complete
  claim if not base.is_complete { identical(result, base) }

  // None is passed over or taken in part, and none that's ready is left waiting.
  claim every number: Revision {
    if base.revision < number <= result.revision { @is_whole_amendment(number) }
  }

  claim every number: Revision {
    if base.is_complete and number == result.revision + 1 { not @is_whole_amendment(number) }
  }

  claim @is_source_of(result)
  claim @gives(result)

  var list = @unamended()
  if not list.is_complete { return list }

  while list.revision.checked_add(1) is some(next) and @has_complete_amendment(next) {
    invariant every tag: Tag {
      list.bags.onward.get(tag)
        == @after_amendments(base.bags.onward.get(tag), base.revision, list.revision, tag)
    }

    list.amend(next, @amendments[next])
  }

  // Without this step, only the longest search finds the proof.
  prove @is_whole_up_to(base.revision, list.revision)
  list
}

// Whether this is the list that the inbox stands for, bag by bag.
pub spec fn Inbox.gives(self, list: BagList) -> Bool {
  if @lists.is_empty() { return list == BagList {} }
  any edition, start in @lists {
    @starts_from(edition) and @gives_from(start, edition.revision, list)
  }
}

spec fn Inbox.gives_from(self, start: Series, from: Revision, list: BagList) -> Bool {
  list.is_complete == start.is_whole()
    and (if start.is_whole() {
      @is_whole_up_to(from, list.revision)
    } else {
      list.revision == from
    })
    and every tag: Tag {
      list.bags.onward.get(tag)
        == @after_amendments(listed(start.all_runs(), tag), from, list.revision, tag)
    }
}

// Whether the amendments after `from` have all come whole as far as `to`, and the next one hasn't.
spec fn Inbox.is_whole_up_to(self, from: Revision, to: Revision) -> Bool {
  from <= to and every number: Revision {
    if from < number <= to + 1 { @is_whole_amendment(number) == (number <= to) }
  }
}

// One bag's flights at revision `to`, given those that it had at revision `from`.
spec fn Inbox.after_amendments(
  self,
  flights: [Flight]?,
  from: Revision,
  to: Revision,
  tag: Tag,
) -> [Flight]? {
  if to <= from { return flights }
  amendment = @amendments.get(to) else return flights
  amended(@after_amendments(flights, from, to - 1, tag), amendment.all_runs(), tag)
}

fn Inbox.has_complete_amendment(self, number: Revision) -> Bool {
  claim result == @is_whole_amendment(number)

  @amendments.get(number) is some(amendment) and amendment.is_complete()
}

spec fn Inbox.is_whole_amendment(self, number: Revision) -> Bool {
  @amendments.get(number) is some(amendment) and amendment.is_whole()
}

fn Inbox.unamended(self) -> BagList {
  claim if @lists.is_empty() { result == BagList {} }
  claim @lists.is_empty() or any edition, list in @lists {
    @starts_from(edition)
      and result.edition == edition
      and result.revision == edition.revision
      and result.is_complete == list.is_whole()
      and every tag: Tag { result.bags.onward.get(tag) == listed(list.all_runs(), tag) }
  }

  claim if result.is_complete {
    any edition, list in @lists { edition.revision == result.revision and list.is_whole() }
  }

  edition = @choose_edition() else return BagList {}
  @as_sent(edition)
}

// `BagList.edition` keeps this choice, for everything that needs it later.
fn Inbox.choose_edition(self) -> Edition? {
  claim if result is some(edition) { @starts_from(edition) } else { @lists.is_empty() }

  @lists.keys().max_by(key => (@lists[key].is_complete(), @lists[key].has_any_part(), key))
}

fn Inbox.as_sent(self, edition: Edition) -> BagList {
  list = @lists[edition]
  BagList {
    bags: listed_bags(list),
    edition,
    is_complete: list.is_complete(),
    revision: edition.revision,
  }
}

// Whether this is the latest complete list or, failing that, the latest of which any part has come.
spec fn Inbox.starts_from(self, edition: Edition) -> Bool {
  chosen = @lists.get(edition) else return false
  every other, list in @lists {
    progress(list) < progress(chosen)
      or (progress(list) == progress(chosen) and not is_later(other, edition))
  }
}

spec fn progress(list: Series) -> Int {
  if list.is_whole() { 2 } else if list.has_any_part() { 1 } else { 0 }
}

spec fn is_later(one: Edition, other: Edition) -> Bool {
  one.revision > other.revision
    or (one.revision == other.revision and one.is_fresh and not other.is_fresh)
}

// One bag's flights once these runs of a list have been read, or none if they don't have it.
spec fn listed(runs: [Run], tag: Tag) -> [Flight]? {
  claim (result is not none) == any run in runs { run.covers(tag) }
  claim every flight: Flight {
    (result is some(flights) and flights.has(flight))
      == any run in runs { run.covers(tag) and run.heading == :add(flight) }
  }

  run = try runs.last()
  earlier = listed(runs[..runs.size - 1], tag)
  if not run.covers(tag) { return earlier }
  if run.heading is some(:add(flight)) { changed(earlier, :add(flight)) } else { earlier else [] }
}

fn listed_bags(list: Series) -> Bags {
  claim every tag: Tag { result.onward.get(tag) == listed(list.all_runs(), tag) }

  var bags = Bags()
  runs = list.runs()
  for done, run in runs {
    invariant every tag: Tag { bags.onward.get(tag) == listed(runs[..done], tag) }

    tags = run.tags()
    for at, tag in tags {
      invariant every bag: Tag {
        bags.onward.get(bag)
          == listed(runs[..if tags[..at].has(bag) { done + 1 } else { done }], bag)
      }

      match run.heading {
        some(:add(flight)) => _ = bags.apply(:add(flight), tag)
        some(:delete | :reroute(_)) => panic("a list only adds bags")
        none => bags.add_unassigned(tag)
      }
    }
  }

  bags
}

// One bag's flights once these runs of an amendment have been applied to them.
spec fn amended(flights: [Flight]?, runs: [Run], tag: Tag) -> [Flight]? {
  run = runs.last() else return flights
  earlier = amended(flights, runs[..runs.size - 1], tag)
  if run.covers(tag) and run.heading is some(heading) { changed(earlier, heading) } else { earlier }
}

fn BagList.amend(edit self, number: Revision, amendment: Series) {
  proved require @is_complete and amendment.is_whole() and number == @revision + 1
  claim @revision == number and @is_complete and @edition == old @edition
  claim every tag: Tag {
    @bags.onward.get(tag) == amended((old @bags).onward.get(tag), amendment.all_runs(), tag)
  }

  spec before = @bags.onward
  name = amendment_name(number)
  runs = amendment.runs()
  for done, run in runs {
    invariant every tag: Tag {
      @bags.onward.get(tag) == amended(before.get(tag), runs[..done], tag)
    }

    tags = run.tags()
    for at, tag in tags {
      invariant every bag: Tag {
        @bags.onward.get(bag) == amended(
          before.get(bag),
          runs[..if tags[..at].has(bag) { done + 1 } else { done }],
          bag,
        )
      }

      heading = run.heading else {
        @skipped.push("{name} has no heading for {tag_text(tag)}")
        continue
      }

      if not @bags.apply(heading, tag) {
        @skipped.push("{name} changes {tag_text(tag)}, which isn't on the list")
      }
    }
  }

  @revision = number
}

// Returns the amendments, whole or not, that `list` doesn't include yet.
pub fn Inbox.waiting(self, list: BagList) -> List<WaitingAmendment> {
  claim @has_waiting(list, result)

  @amendments.keys().filter(number => number > list.revision).map(number => {
    WaitingAmendment { number, runs: @amendments[number].runs() }
  })
}

// They're just the amendments after the list's last one, each with all of its tags that have come.
pub spec fn Inbox.has_waiting(self, list: BagList, waiting: [WaitingAmendment]) -> Bool {
  (every number, _ in @amendments {
    number <= list.revision or any amendment in waiting { amendment.number == number }
  })
    and every amendment in waiting {
      amendment.number > list.revision
        and @amendments.get(amendment.number) is some(parts)
        and amendment.runs == parts.all_runs()
    }
}

// The list names the edition in use. It's complete if any has come whole, and it's no older than
// those that have.
pub spec fn Inbox.is_source_of(self, list: BagList) -> Bool {
  (if list.edition is some(in_use) { @starts_from(in_use) } else { @lists.is_empty() })
    and list.is_complete == (any _, series in @lists { series.is_whole() })
    and every edition, series in @lists {
      edition.revision <= list.revision or not series.is_whole()
    }
}
