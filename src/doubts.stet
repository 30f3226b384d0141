// Finds the dropped messages that can't just be taken for bad copies of a part that has come.
//
// A wrong check doesn't say where the damage is. If it's in the header, the message is another one,
// and nothing else may show that it was sent.
import ./check { Check, check_of, checksum }
import ./filing { Inboxes, corrected_parts, has_correction, slot_of }
import ./flight { Flight }
import ./inbound { series_name }
import ./message { Header, PartNumber, Title }
import ./reader { Checked, Damage, Traffic }

// Returns a remark on each part that has such a copy, for each inbound flight that has any.
pub fn doubts(traffic: [Traffic], inboxes: Inboxes) -> Map<Flight, List<Text>> {
  claim every flight: Flight {
    (result.get(flight) is some(remarks) and remarks.size > 0)
      == is_in_doubt(flight, traffic, inboxes)
  }

  var remarks = Map<Flight, List<Text>>()
  parts = doubted_parts(traffic, inboxes)
    .keys()
    .sorted_by(((title, number)) => (Int(title.kind), title.revision, number))
  for at, (title, number) in parts {
    invariant every flight: Flight {
      (remarks.get(flight) is some(own) and own.size > 0)
        == any i in 0..at { parts[i].0.inbound == flight }
    }

    remark = "{series_name(title)}: a dropped copy of part {number} may be another message"
    remarks.get_or_insert(title.inbound, []).push(remark)
  }

  remarks
}

fn doubted_parts(traffic: [Traffic], inboxes: Inboxes) -> Set<(Title, PartNumber)> {
  claim every flight: Flight {
    (any part in result { part.0.inbound == flight }) == is_in_doubt(flight, traffic, inboxes)
  }

  var parts = Set<(Title, PartNumber)>()
  dropped = traffic.flat_map(batch => batch.damage.filter(damage => damage.checked is not none))
  if dropped.is_empty() { return parts }

  corrected = corrected_parts(traffic)
  good = GoodWords(traffic)
  for at, damage in dropped {
    invariant every flight: Flight {
      (any part in parts { part.0.inbound == flight })
        == any i in 0..at { casts_doubt(dropped[i], flight, traffic, inboxes) }
    }

    Damage { header: some(header), checked: some(checked), .. } = damage else continue
    Header { title, number, is_correction } = header

    // A part that's missing needs no other remark.
    if not (inboxes.get(title.inbound) is some(inbox) and inbox.has_part(title, number)) {
      continue
    }

    if not is_correction and corrected.has((title, number)) { continue }
    if not good.account_for(title.inbound, checked) { parts.add((title, number)) }
  }

  parts
}

// The words of each inbound flight's good messages, and the checks that those give.
type GoodWords { wordings: Set<(Flight, Text)>, checks: Set<(Flight, Check)> }

fn GoodWords.new(traffic: [Traffic]) -> GoodWords {
  claim every flight: Flight, checked: Checked {
    result.account_for(flight, checked) == is_accounted_for(checked, flight, traffic)
  }

  wordings =
    traffic.flat_map(batch => batch.good.map(good => (good.message.title.inbound, good.words)))
  checks = wordings.map(((inbound, words)) => (inbound, check_of(words)))
  GoodWords { wordings: Set.of(wordings), checks: Set.of(checks) }
}

fn GoodWords.account_for(self, inbound: Flight, checked: Checked) -> Bool {
  @wordings.has((inbound, checked.words)) or @checks.has((inbound, checked.check))
}

pub spec fn is_in_doubt(flight: Flight, traffic: [Traffic], inboxes: Inboxes) -> Bool {
  any batch in traffic {
    any damage in batch.damage { casts_doubt(damage, flight, traffic, inboxes) }
  }
}

// Whether this is a checked message for the flight, which was dropped beside a good copy of its
// part, and which neither a correction nor a good message accounts for.
spec fn casts_doubt(damage: Damage, flight: Flight, traffic: [Traffic], inboxes: Inboxes) -> Bool {
  damage.header is some(header)
    and header.title.inbound == flight
    and damage.checked is some(checked)
    and slot_of(inboxes, header.title, header.number) is some(:received(_))
    and (header.is_correction or not has_correction(traffic, header.title, header.number))
    and not is_accounted_for(checked, flight, traffic)
}

spec fn is_accounted_for(checked: Checked, flight: Flight, traffic: [Traffic]) -> Bool {
  any batch in traffic {
    any good in batch.good {
      good.message.title.inbound == flight
        and (good.words == checked.words or checksum(good.words.bytes) == checked.check)
    }
  }
}
