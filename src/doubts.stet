// Finds the dropped messages that can't just be taken for bad copies of a part that has come.
//
// A wrong check doesn't say where the damage is. If it's in the header, the message is another one,
// and nothing else may show that it was sent.
import ./check { check_of, checksum }
import ./filing { Inboxes, corrected_parts, has_correction, slot_of }
import ./flight { Flight }
import ./inbound { series_name }
import ./message { Header, PartNumber, Title }
import ./reader { Checked, Damage, Traffic, Wording }

// Returns a remark on each part that has such a copy, for each inbound flight that has any.
pub fn doubts(traffic: [Traffic], inboxes: Inboxes) -> Map<Flight, List<Text>> {
  claim every flight: Flight {
    (result.get(flight) is some(remarks) and remarks.size > 0)
      == is_in_doubt(flight, traffic, inboxes)
  }

  var remarks = Map<Flight, List<Text>>()
  parts = doubted_parts(traffic, inboxes)
    .keys()
    .sorted_by(((title, number)) => (Int(title.kind), title.revision, number))
  for (title, number) in parts {
    remark = "{series_name(title)}: a dropped copy of part {number} may be another message"
    remarks.get_or_insert(title.inbound, []).push(remark)
  }

  remarks
}

fn doubted_parts(traffic: [Traffic], inboxes: Inboxes) -> Set<(Title, PartNumber)> {
  suspects = traffic.flat_map(batch => batch.damage.filter_map(damage => suspect(damage, inboxes)))
  if suspects.is_empty() { return Set() }

  corrected = corrected_parts(traffic)
  wordings = traffic.flat_map(batch => batch.wordings)
  checks = Set.of(wordings.map(good => (good.inbound, check_of(good.words))))
  known = Set.of(wordings)
  doubted = suspects.filter(((header, checked)) => {
    inbound = header.title.inbound
    (header.is_correction or not corrected.has((header.title, header.number)))
      and not known.has(Wording { inbound, words: checked.words })
      and not checks.has((inbound, checked.check))
  })

  Set.of(doubted.map(((header, _)) => (header.title, header.number)))
}

// A part that's missing needs no other remark.
fn suspect(damage: Damage, inboxes: Inboxes) -> (Header, Checked)? {
  header = try damage.header
  inbox = try inboxes.get(header.title.inbound)
  if inbox.has_part(header.title, header.number) { (header, try damage.checked) } else { none }
}

// Whether a checked message for this flight was dropped beside a good copy of its part, and neither
// a correction nor a good message accounts for it.
pub spec fn is_in_doubt(flight: Flight, traffic: [Traffic], inboxes: Inboxes) -> Bool {
  any batch in traffic {
    any damage in batch.damage {
      damage.header is some(header)
        and header.title.inbound == flight
        and damage.checked is some(checked)
        and slot_of(inboxes, header.title, header.number) is some(:received(_))
        and (header.is_correction or not has_correction(traffic, header.title, header.number))
        and not is_accounted_for(checked, flight, traffic)
    }
  }
}

spec fn is_accounted_for(checked: Checked, flight: Flight, traffic: [Traffic]) -> Bool {
  any batch in traffic {
    any good in batch.wordings {
      good.inbound == flight
        and (good.words == checked.words or checksum(good.words.bytes) == checked.check)
    }
  }
}
