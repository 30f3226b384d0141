// Works out one inbound flight's list from all the messages about it.
import ./bags { Bags }
import ./message { Kind, Revision, Title }
import ./series { Series }
import ./tags { tag_text }

// The lists and amendments that have been received for one inbound flight.
pub data Inbox {
  lists: Map<(Revision, Kind), Series> = Map(),
  amendments: Map<Revision, Series> = Map(),
}

pub data BagList {
  bags: Bags = Bags(),
  is_complete: Bool = false,  // whether every part of the list itself has come
  revision: Revision = 0,     // the last amendment that `bags` includes
  skipped: List<Text> = [],   // what the amendments asked for that couldn't be done
}

// Returns the series with this title, which is known to exist from then on.
pub fn Inbox.series(edit self, title: Title) -> edit Series {
  match title.kind {
    :list | :fresh => @lists.get_or_insert((title.revision, title.kind), Series())
    :amendment => @amendments.get_or_insert(title.revision, Series())
  }
}

pub fn Inbox.assemble(self) -> BagList {
  spec base = @unamended()

  // Amendments wait until the list is complete.
  claim result.is_complete == base.is_complete
  claim if not base.is_complete { identical(result, base) }

  // None is passed over or taken in part, and none that's ready is left waiting.
  claim every number: Revision {
    if base.revision < number <= result.revision { @has_whole_amendment(number) }
  }

  claim every number: Revision {
    if base.is_complete and number == result.revision + 1 { not @has_whole_amendment(number) }
  }

  var list = @unamended()
  if not list.is_complete { return list }

  while list.revision.checked_add(1) is some(next) and @has_whole_amendment(next) {
    list.amend(next, @amendments[next])
  }

  list
}

fn Inbox.has_whole_amendment(self, number: Revision) -> Bool {
  @amendments.get(number) is some(amendment) and amendment.is_complete()
}

// Starts from the latest complete list or, failing that, the latest of which any part has come.
fn Inbox.unamended(self) -> BagList {
  claim if result.is_complete {
    any (revision, _), list in @lists { revision == result.revision and list.is_complete() }
  }

  (revision, kind) = @lists.keys().max_by(key => {
    (@lists[key].is_complete(), @lists[key].has_any_part(), key.0, Int(key.1))
  }) else return BagList {}

  list = @lists[(revision, kind)]
  BagList { bags: listed_bags(list), is_complete: list.is_complete(), revision }
}

fn listed_bags(list: Series) -> Bags {
  var bags = Bags()
  for run in list.runs() {
    for tag in run.tags() {
      match run.heading {
        some(heading) => if not bags.apply(heading, tag) { panic("a list only adds bags") }
        none => bags.add_unassigned(tag)
      }
    }
  }

  bags
}

fn BagList.amend(edit self, number: Revision, amendment: Series) {
  proved require @is_complete and amendment.is_complete() and number == @revision + 1
  claim @revision == number and @is_complete

  for run in amendment.runs() {
    for tag in run.tags() {
      heading = run.heading else {
        @skipped.push("amendment {number} has no heading for {tag_text(tag)}")
        continue
      }

      if not @bags.apply(heading, tag) {
        @skipped.push("amendment {number} changes {tag_text(tag)}, which isn't on the list")
      }
    }
  }

  @revision = number
}

// Says what `list`, which was assembled from this inbox, still needs to be up to date.
pub fn Inbox.holdups(self, list: BagList) -> List<Text> {
  var holdups = List<Text>()
  if @lists.is_empty() { holdups.push("the list hasn't come") }

  for (revision, kind) in @lists.keys().sorted_by(key => (key.0, Int(key.1))) {
    if list.is_complete and revision <= list.revision { continue }
    name = if kind == :fresh { "fresh list after {revision}" } else { "list" }
    for fault in @lists[(revision, kind)].faults() { holdups.push("{name}: {fault}") }
  }

  var previous = list.revision
  for number in @amendments.keys().filter(number => number > list.revision).sorted() {
    if number - previous == 2 {
      holdups.push("amendment {number - 1} is missing")
    } else if number - previous > 2 {
      holdups.push("amendments {previous + 1} to {number - 1} are missing")
    }

    if @has_whole_amendment(number) { holdups.push("amendment {number} is waiting") }
    for fault in @amendments[number].faults() { holdups.push("amendment {number}: {fault}") }
    previous = number
  }

  holdups
}
