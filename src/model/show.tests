// Compares `show` and `issue` with a slow model of the rules in SPEC.md and README.md. The model
// shares no code with the program.
import random
import ../fresh
import ../helpers { desk_of }
import ../reader
import ../report { report }
import ./traffic {
  Document, Line, Sent, SentPart, arriving_messages, inbound_flights, onward_flights, random_sent,
  shows_header, standing, tag_count,
}

// What the desk should make of what one inbound flight has sent.
pub data Modeled {
  mentions: List<Mention> = [],
  is_complete: Bool = false,
  revision: Int = 0,
  skipped: Int = 0,
}

// One mention of a bag. Its onward flight is empty if it had no heading.
pub data Mention { tag: Int, inbound: Text, onward: Text }

pub fn has_come(part: SentPart) -> Bool {
  standing(part).fate is :arrives | :sent_again(_) | :reworded | :shadowed
}

fn is_complete(document: Document) -> Bool {
  document.parts.all(part => has_come(part)) and (document.seal != :wrong or is_corrected(document))
}

// Whether the desk has seen its title.
fn is_known(document: Document) -> Bool { document.parts.any(part => shows_header(standing(part))) }

fn is_corrected(document: Document) -> Bool {
  document.parts.any(part => part.correction is some(sending) and shows_header(sending))
}

pub fn model(inbound: Str, sent: Sent) -> Modeled {
  list = sent.lists.last_where(list => is_complete(list))
    else sent.lists.last_where(list => list.parts.any(part => has_come(part)))
    else sent.lists.last_where(list => is_known(list))
    else return Modeled {}

  var modeled = Modeled { is_complete: is_complete(list) }
  modeled.work_in(inbound, list)
  for amendment in sent.amendments[list.revision..] {
    if not (is_complete(list) and is_complete(amendment)) { break }
    modeled.work_in(inbound, amendment)
  }

  modeled
}

fn Modeled.work_in(edit self, inbound: Str, document: Document) {
  @revision = document.revision
  var word = "", onward = ""
  for part in document.parts {
    if not has_come(part) {
      word = ""
      onward = ""
      continue
    }

    for line in standing(part).lines {
      match line {
        :heading(new_word, flight) => {
          word = new_word
          onward = flight
        }
        :tags(first, count) => for tag in first..first + count {
          was_listed = @mentions.any(mention => mention.tag == tag)
          if word is "DELETE" | "REROUTE" { @mentions.retain(mention => mention.tag != tag) }
          if not document.title.starts_with("AMEND") or word == "ADD" {
            @mentions.push(Mention { tag, inbound, onward })
          } else if word == "" or not was_listed {
            @skipped += 1
          } else if word == "REROUTE" {
            @mentions.push(Mention { tag, inbound, onward })
          }
        }
      }
    }
  }
}

// The fresh list in use is compared with the earliest list that can be brought as far, and with any
// other such list that's corrected. Each of these is one of them, with the amendments that it
// needs.
fn model_comparisons(sent: Sent) -> List<List<Document>> {
  at = sent.lists.find_last_where(list => is_complete(list)) else return []
  var comparisons = List<List<Document>>()
  for earlier in sent.lists[..at] {
    documents = [earlier] + sent.amendments[earlier.revision..sent.lists[at].revision]
    if not documents.all(document => is_complete(document)) { continue }
    if comparisons.is_empty() or is_corrected(earlier) { comparisons.push(documents) }
  }

  comparisons
}

pub fn model_changes(inbound: Str, sent: Sent) -> List<Text> {
  in_use = sent.lists.last_where(list => is_complete(list)) else return []
  var lines = List<Text>()
  for tag in 0..tag_count {
    for documents in model_comparisons(sent) {
      (from, to) = (model_side(inbound, documents, tag), model_side(inbound, [in_use], tag))
      change = "changes 017610000{tag} from {from} to {to}"
      if from != to {
        lines.push_unique("    fresh list after {in_use.revision} {change}")
      }
    }
  }

  lines
}

// Only a complete fresh list with a higher AFTER number makes up for a wrong seal.
fn model_seals(sent: Sent) -> List<Text> {
  sent.lists
    .filter(list => list.parts.all(part => has_come(part)) and not is_complete(list))
    .filter(
      list => not sent.lists.any(later => later.revision > list.revision and is_complete(later))
    )
    .map(list => "    {model_name(list)}: its seal doesn't match")
}

fn model_uncompared(sent: Sent) -> List<Text> {
  at = sent.lists.find_last_where(list => is_complete(list)) else return []
  compared = model_comparisons(sent).flat_map(documents => documents.map(one => one.title))
  (sent.lists[..at] + sent.amendments[..sent.lists[at].revision])
    .filter(one => is_complete(one) and is_corrected(one) and not compared.has(one.title))
    .map(one => "    {model_name(one)}: its correction can't be compared")
}

fn model_doubts(sent: Sent) -> List<Text> {
  var lines = List<Text>()
  for document in sent.lists + sent.amendments {
    for index, part in document.parts {
      remark = "a dropped copy of part {index + 1} may be another message"
      if standing(part).fate == :shadowed { lines.push("    {model_name(document)}: {remark}") }
    }
  }

  lines
}

fn model_name(document: Document) -> Text {
  document.title.replace("FRESH", "fresh list").replace("AMEND NO", "amendment").lower_ascii()
}

fn model_side(inbound: Str, documents: [Document], tag: Int) -> Text {
  var modeled = Modeled {}
  for document in documents { modeled.work_in(inbound, document) }
  own = modeled.mentions.filter(mention => mention.tag == tag)
  to = onward_flights.filter(flight => own.any(mention => mention.onward == flight))
  if own.is_empty() { "unlisted" } else if to.is_empty() { "unassigned" } else { to.join(" and ") }
}

pub fn is_waiting(sent: Sent, modeled: Modeled) -> Bool {
  (sent.lists + sent.amendments).any(document => {
    (is_known(document) and (not modeled.is_complete or document.revision > modeled.revision))
      or (is_corrected(document) and not is_complete(document))
  }) or not model_remarks(sent).is_empty()
}

fn model_remarks(sent: Sent) -> List<Text> {
  model_seals(sent) + model_uncompared(sent) + model_doubts(sent)
}

fn model_status(inbound: Str, modeled: Modeled) -> Text {
  amendments = match modeled.revision {
    0 => ""
    1 => ", with 1 amendment"
    else => ", with {modeled.revision} amendments"
  }

  "  {inbound}: {if modeled.is_complete { "" } else { "in" }}complete{amendments}"
}

fn model_blocks(mentions: [Mention]) -> Text {
  var blocks = ""
  for title in [onward_flights[0], onward_flights[1], "Unassigned", "Disputed"] {
    if title == "Unassigned" and blocks == "" { blocks = "No bags are expected on any flight.\n\n" }

    var lines = List<Text>()
    for tag in 0..tag_count {
      own = mentions.filter(mention => mention.tag == tag)
      from = inbound_flights.filter(flight => own.any(mention => mention.inbound == flight))
      to = onward_flights.filter(flight => own.any(mention => mention.onward == flight))
      belongs = if to.size == 0 { "Unassigned" } else if to.size == 1 { to[0] } else { "Disputed" }
      if own.is_empty() or belongs != title { continue }
      dispute = if title == "Disputed" { ", listed for {to.join(" and ")}" } else { "" }
      lines.push("  017610000{tag} from {from.join(" and ")}{dispute}\n")
    }

    noun = if lines.size == 1 { "bag" } else { "bags" }
    if lines.size > 0 {
      blocks.add("{title}: {lines.size} {noun}\n{lines.join("")}\n")
    }
  }

  blocks
}

// The report without its last block, which is about the lists.
fn bag_blocks(messages: [Text]) -> Text {
  whole = report(desk_of([messages.join("")]))
  if whole.cut_text("Lists\n") is (blocks, some(_)) { blocks } else { whole + "\n" }
}

fn is_change(line: Str) -> Bool { line.starts_with("    fresh") and line.contains(" changes ") }

fn is_doubt(line: Str) -> Bool {
  ["doesn't match", "compared", "another message"].any(ending => line.ends_with(ending))
}

// Each list's state, its wrong seals, uncompared corrections and doubtful copies, and what its
// fresh list changes.
fn status_lines(shown: Str) -> List<Text> {
  shown.lines()
    .filter(line => line.starts_with("  EK") or is_doubt(line) or is_change(line))
    .map(line => "{line}")
}

fn nameless_damage(messages: [Text]) -> Int {
  reader.read_traffic(messages.join("")).damage.count(damage => damage.header is none)
}

test "the report matches the model, however parts are spoiled, repeated and shuffled" (seed: u64) {
  var rng = random.new(seed), messages = List<Text>(), mentions = List<Mention>()
  var statuses = List<Text>(), skipped = 0, is_any_waiting = false
  for inbound in inbound_flights[..1 + rng.below(2)] {
    sent = random_sent(edit rng)
    documents = sent.lists + sent.amendments
    messages.append(arriving_messages(inbound, documents))

    modeled = model(inbound, sent)
    mentions.append(modeled.mentions)
    skipped += modeled.skipped
    if is_waiting(sent, modeled) { is_any_waiting = true }
    if documents.any(document => is_known(document)) {
      statuses.push(model_status(inbound, modeled))
      statuses.append(model_remarks(sent) + model_changes(inbound, sent))
    }
  }

  in_order = report(desk_of([messages.join("")]))
  messages.append(messages.filter(_ => rng.below(4) == 0))
  rng.shuffle(edit messages)
  desk = desk_of([messages.join("")])
  blocks = model_blocks(mentions)
  expect bag_blocks(messages) == blocks
  expect report(desk) == in_order
  expect status_lines(in_order) == statuses
  expect in_order.count("isn't on the list") + in_order.count("has no heading") == skipped
  expect nameless_damage(messages) == messages.count(text => text.starts_with("X"))

  is_any_in_doubt = blocks.contains("Unassigned")
    or blocks.contains("Disputed")
    or statuses.any(line => is_change(line))
  expect desk.arrivals.any(arrival => not arrival.holdups.is_empty()) == is_any_waiting
  expect desk.is_settled() == (not is_any_waiting and skipped == 0 and not is_any_in_doubt)
}

test "every bag that a fresh list changes is reported, and stops it being issued" (seed: u64) {
  var rng = random.new(seed)
  inbound = inbound_flights[0]

  // Most draws have nothing to compare.
  for _ in 0..10 {
    sent = random_sent(edit rng)
    desk = desk_of([arriving_messages(inbound, sent.lists + sent.amendments).join("")])
    changes = model_changes(inbound, sent)
    shown = report(desk)
    expect status_lines(shown).filter(line => is_change(line)) == changes
    if changes.is_empty() { continue }

    expect shown.ends_with("{changes.join("\n")}\n")
    expect not desk.is_settled()
    expect fresh.issue(desk, desk.arrivals[0], 1000) fails _
  }
}

test "every wrong seal that no later list replaces is reported, and stops its list being issued" (
  seed: u64,
) {
  var rng = random.new(seed)
  inbound = inbound_flights[0]

  // Most draws have no such seal.
  for _ in 0..10 {
    sent = random_sent(edit rng)
    desk = desk_of([arriving_messages(inbound, sent.lists + sent.amendments).join("")])
    seals = model_seals(sent)
    expect status_lines(report(desk)).filter(line => line.contains("seal")) == seals
    if seals.is_empty() { continue }

    expect not desk.is_settled()
    expect fresh.issue(desk, desk.arrivals[0], 1000) fails _
  }
}

test "a fresh list stands for its list and amendments when later ones come" (seed: u64) {
  var rng = random.new(seed)
  inbound = inbound_flights[0]
  amendments = random_sent(edit rng).amendments

  // Every bag starts with a flight, so that most of these lists can be issued.
  lines: List<Line> = [:heading("ONWARD", onward_flights[0]), :tags(0, 1 + rng.below(tag_count))]
  list = Document { title: "LIST", revision: 0, parts: [SentPart { lines, fate: :arrives }] }

  included = rng.below(amendments.size + 1)
  so_far = Sent { lists: [list], amendments: amendments[..included] }
  modeled = model(inbound, so_far)
  desk = desk_of([arriving_messages(inbound, so_far.lists + so_far.amendments).join("")])
  if is_waiting(so_far, modeled) {
    expect fresh.issue(desk, desk.arrivals[0], 112) fails :held_up(_)
  } else if model_blocks(modeled.mentions).contains("Disputed") {
    expect fresh.issue(desk, desk.arrivals[0], 112) fails :disputed(_)
  } else {
    parts = fresh.issue(desk, desk.arrivals[0], 112)
    later = arriving_messages(inbound, amendments[included..])
    expect bag_blocks(parts + later)
      == model_blocks(model(inbound, Sent { lists: [list], amendments }).mentions)
  }
}
