// Says what an inbound flight's list still needs to be up to date.
part of inbound

// Remarks on each list and amendment that `list` doesn't stand for, and on any gaps between them.
pub fn Inbox.awaited(self, list: BagList) -> List<Text> {
  proved require @is_source_of(list)
  claim result.is_empty() == @is_all_in(list)

  @awaited_lists(list) + @awaited_amendments(list)
}

fn Inbox.awaited_lists(self, list: BagList) -> List<Text> {
  proved require @is_source_of(list)
  claim result.is_empty() == @are_lists_in(list)

  if @lists.is_empty() { return ["the list hasn't come"] }
  editions =
    @lists.keys().filter(edition => not list.stands_for_list(edition, @lists[edition])).sorted()
  remarks = editions.flat_map(edition => fault_remarks(list_name(edition), @lists[edition]))
  prove remarks.is_empty() == every edition in editions { @lists[edition].is_whole() }
  prove every edition, other in @lists {
    editions.has(edition) != list.stands_for_list(edition, other)
  }

  prove if list.is_complete and list.edition is some(in_use) {
    @lists[in_use].is_whole()
      and every edition, _ in @lists { @is_replaced(edition) == is_later(in_use, edition) }
  }

  remarks
}

fn Inbox.awaited_amendments(self, list: BagList) -> List<Text> {
  claim result.is_empty() == @are_amendments_in(list)

  numbers =
    @amendments.keys().filter(number => not list.stands_for(number, @amendments[number])).sorted()
  var remarks = List<Text>(), previous = list.revision
  for at, number in numbers {
    invariant remarks.is_empty() == every i in 0..at {
      numbers[i] <= list.revision and @amendments[numbers[i]].is_whole()
    }

    amendment = @amendments[number]
    is_complete = amendment.is_complete()
    if is_complete and number <= list.revision { continue }

    name = amendment_name(number)
    if number > list.revision {
      if gap_remark(previous, number) is some(gap) { remarks.push(gap) }
      if is_complete { remarks.push("{name} is waiting") }
      previous = number
    }

    remarks.append(fault_remarks(name, amendment))
  }

  remarks
}

// A list stands for what it includes, but not for a correction, which may have been sent since.
fn BagList.stands_for(self, revision: Revision, series: Series) -> Bool {
  revision <= @revision and not series.is_corrected
}

fn BagList.stands_for_list(self, edition: Edition, other: Series) -> Bool {
  @is_complete
    and @stands_for(edition.revision, other)
    and not @would_hide_wrong_seal(edition, other)
}

// A list that's later than the one in use is incomplete. If it has every part, its seal is wrong,
// and that may be the only sign of a lost correction.
fn BagList.would_hide_wrong_seal(self, edition: Edition, other: Series) -> Bool {
  @edition is some(in_use) and edition > in_use and other.has_every_part()
}

fn fault_remarks(name: Str, series: Series) -> List<Text> {
  claim result.is_empty() == series.is_whole()

  series.faults().map(fault => "{name}: {fault}")
}

// Names the amendments between these two, if there are any.
fn gap_remark(previous: Revision, next: Revision) -> Text? {
  if next - previous == 2 { return "{amendment_name(next - 1)} is missing" }
  if next - previous > 2 { return "amendments {previous + 1} to {next - 1} are missing" }
  none
}

// Whether the list is complete, and includes every list and amendment that's known of. Those that
// have a correction have to be complete themselves.
pub spec fn Inbox.is_all_in(self, list: BagList) -> Bool {
  @are_lists_in(list) and @are_amendments_in(list)
}

spec fn Inbox.are_amendments_in(self, list: BagList) -> Bool {
  (every number, _ in @amendments { number <= list.revision })
    and every _, series in @amendments { series.is_whole() or not series.is_corrected }
}

// Only a later complete list makes up for a wrong seal.
spec fn Inbox.are_lists_in(self, list: BagList) -> Bool {
  list.is_complete and every edition, series in @lists {
    edition.revision <= list.revision
      and (series.is_whole() or not series.is_corrected)
      and (@is_replaced(edition) or not series.fails_only_its_seal())
  }
}

spec fn Inbox.is_replaced(self, edition: Edition) -> Bool {
  any later, series in @lists { is_later(later, edition) and series.is_whole() }
}
