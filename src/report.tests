// Compares the report with a slow model of SPEC.md, which shares no code with the program. The
// model knows what was sent and what became of it, where the program has to work that out.
import random
import ./fresh
import ./helpers {
  check_digits, checked, correction, desk_of, message, one_part_list, with_wrong_check,
}
import ./reader
import ./reconcile { reconcile }
import ./scans

const inbound_flights = ["EK030/07JAN", "EK202/07JAN"]
const onward_flights = ["EK510/08JAN", "EK600/08JAN"]
const tag_count = 8

type Line = heading(word: Text, flight: Text) | tags(first: Int, count: Int)
type Garbling = bad_line | no_end_line | bad_end_line | bad_header | wrong_check | checked_bad_line

// A part that's `shadowed` arrives, and so does a checked message that was damaged to look like it.
type Fate =
  | arrives
  | lost
  | garbled(Garbling)
  | sent_again(Garbling)
  | reworded
  | two_versions
  | shadowed

type Sending { lines: List<Line>, fate: Fate }

// A part as it was first sent, and any correction, which has a fate of its own.
type SentPart { lines: List<Line>, fate: Fate, correction: Sending? = none }

type Seal = unsealed | right | wrong

// A list or an amendment. The revision is the number in its title. Only a reworded copy of a fresh
// list's last part has its seal.
type Document { title: Text, revision: Int, parts: List<SentPart>, seal: Seal = :unsealed }

// An inbound flight's original list and any fresh ones, and its amendments, all from the earliest.
type Sent { lists: List<Document>, amendments: List<Document> }

// What the desk should make of those.
type Modeled {
  mentions: List<Mention> = [],
  is_complete: Bool = false,
  revision: Int = 0,
  skipped: Int = 0,
}

// One mention of a bag. Its onward flight is empty if it had no heading.
type Mention { tag: Int, inbound: Text, onward: Text }

fn random_line(edit rng: random.Rng, is_amendment: Bool) -> Line {
  if rng.below(2) == 0 { return :tags(rng.below(tag_count - 2), 1 + rng.below(3)) }
  word = if is_amendment { ["ADD", "DELETE", "REROUTE"][rng.below(3)] } else { "ONWARD" }
  :heading(word, if word == "DELETE" { "" } else { onward_flights[rng.below(2)] })
}

fn random_fate(edit rng: random.Rng) -> Fate {
  garbling = Garbling.all[rng.below(Garbling.all.size)]
  match rng.below(24) {
    0 | 1 => :lost
    2 => :garbled(garbling)
    3 => :two_versions
    4 | 5 => :sent_again(garbling)
    6..=9 => :reworded
    10 => :shadowed
    else => :arrives
  }
}

fn random_sending(edit rng: random.Rng, title: Str) -> Sending {
  Sending {
    lines: List.filled_by(rng.below(4), _ => random_line(edit rng, title.starts_with("AMEND"))),
    fate: random_fate(edit rng),
  }
}

fn random_document(edit rng: random.Rng, title: Str, revision: Int) -> Document {
  has_slips = rng.below(3) == 0
  var parts = List.filled_by(1 + rng.below(4), _ => {
    Sending { lines, fate } = random_sending(edit rng, title)
    var part = SentPart { lines, fate }
    if has_slips and rng.below(2) == 0 { part.correction = random_sending(edit rng, title) }
    part
  })

  seal = if title.starts_with("FRESH") { Seal.all[rng.below(3)] } else { Seal.unsealed }
  if seal != :unsealed { parts[parts.size - 1].fate = :reworded }
  Document { title, revision, parts, seal }
}

fn random_sent(edit rng: random.Rng) -> Sent {
  var sent = Sent { lists: [random_document(edit rng, "LIST", 0)], amendments: [] }
  for n in 0..=rng.below(4) {
    if n > 0 {
      sent.amendments.push(random_document(edit rng, "AMEND NO {n}", n))
    }

    if rng.below(4) == 0 {
      sent.lists.push(random_document(edit rng, "FRESH AFTER {n}", n))
    }
  }

  sent
}

fn garbled(text: Str, garbling: Garbling) -> Text {
  match garbling {
    :bad_line => text.replace("\nEND", "\n017610000\nEND")
    :checked_bad_line => checked(text).replace("\nEND", "\n017610000\nEND")
    :no_end_line => "{text.cut_text("\nEND").0}\n"
    :bad_end_line => text.replace("\nEND", "\nEDN")
    :bad_header => "X{text}"
    :wrong_check => checked(text.replace("/07JAN", "/06JAN")).replace("/06JAN", "/07JAN")
  }
}

// A part's lines with every tag in full, a true FOLLOWS line where there can be one, and any seal.
fn reworded(document: Document, index: Int, sending: Sending) -> Text {
  var lines = sending.lines.map(line => match line {
    :heading(word, flight) => "{word} {flight}"
    :tags(first, count) => List.filled_by(count, offset => "017610000{first + offset}").join(" ")
  })

  can_follow = document.title.starts_with("FRESH") and index > 0
  if can_follow and standing(document.parts[index - 1]).lines.last() is some(:tags(first, count)) {
    lines.insert(0, "FOLLOWS 017610000{first + count - 1}")
  }

  if index == document.parts.size - 1 and document.seal != :unsealed {
    lines.push("SEAL {if document.seal == :right { model_seal(document) } else { "99999" }}")
  }

  lines.join(",")
}

// The seal of the list as it was first sent.
fn model_seal(document: Document) -> Text {
  var words = "", onward = ""
  for line in document.parts.flat_map(part => part.lines) {
    match line {
      :heading(_, flight) => onward = flight
      :tags(first, count) => for tag in first..first + count {
        words.add("017610000{tag} {onward} ")
      }
    }
  }

  check_digits(words)
}

fn arriving_copies(
  inbound: Str,
  document: Document,
  index: Int,
  sending: Sending,
  is_correction: Bool,
) -> List<Text> {
  lines = sending.lines.map(line => match line {
    :heading(word, flight) => "{word} {flight}"
    :tags(first, count) => "017610000{first}/{count}"
  })

  number = if index == document.parts.size - 1 { "{index + 1} LAST" } else { "{index + 1}" }
  var text = message(document.title, number, lines.join(","), inbound)
  var in_other_words = message(document.title, number, reworded(document, index, sending), inbound)
  if is_correction {
    text = correction(text)
    in_other_words = correction(in_other_words)
  }

  match sending.fate {
    :arrives => [text]
    :lost => []
    :garbled(garbling) => [garbled(text, garbling)]
    :sent_again(garbling) => [garbled(text, garbling), text]
    :reworded => [text, checked(in_other_words)]
    :shadowed => [text, with_wrong_check(garbled(text, :bad_line))]
    :two_versions => [text, text.replace("\nEND", "\n0176100009\nEND")]
  }
}

fn arriving_messages(inbound: Str, documents: [Document]) -> List<Text> {
  var messages = List<Text>()
  for document in documents {
    for index, part in document.parts {
      messages.append(arriving_copies(inbound, document, index, first_sending(part), false))
      if part.correction is some(sending) {
        messages.append(arriving_copies(inbound, document, index, sending, true))
      }
    }
  }

  messages
}

fn first_sending(part: SentPart) -> Sending { Sending { lines: part.lines, fate: part.fate } }

fn shows_header(sending: Sending) -> Bool { sending.fate is not (:lost | :garbled(:bad_header)) }

// Once the desk has read a correction's header, nothing counts of what was first sent.
fn standing(part: SentPart) -> Sending {
  if part.correction is some(sending) and shows_header(sending) { return sending }
  first_sending(part)
}

fn has_come(part: SentPart) -> Bool {
  standing(part).fate is :arrives | :sent_again(_) | :reworded | :shadowed
}

fn is_whole(document: Document) -> Bool {
  document.parts.all(part => has_come(part)) and (document.seal != :wrong or is_corrected(document))
}

// Whether the desk has seen its title.
fn is_known(document: Document) -> Bool { document.parts.any(part => shows_header(standing(part))) }

fn is_corrected(document: Document) -> Bool {
  document.parts.any(part => part.correction is some(sending) and shows_header(sending))
}

fn model(inbound: Str, sent: Sent) -> Modeled {
  list = sent.lists.last_where(list => is_whole(list))
    else sent.lists.last_where(list => list.parts.any(part => has_come(part)))
    else sent.lists.last_where(list => is_known(list))
    else return Modeled {}

  var modeled = Modeled { is_complete: is_whole(list) }
  modeled.work_in(inbound, list)
  for amendment in sent.amendments[list.revision..] {
    if not (is_whole(list) and is_whole(amendment)) { break }
    modeled.work_in(inbound, amendment)
  }

  modeled
}

fn Modeled.work_in(edit self, inbound: Str, document: Document) {
  @revision = document.revision
  var word = "", onward = ""
  for part in document.parts {
    if not has_come(part) {
      word = ""
      onward = ""
      continue
    }

    for line in standing(part).lines {
      match line {
        :heading(new_word, flight) => {
          word = new_word
          onward = flight
        }
        :tags(first, count) => for tag in first..first + count {
          was_listed = @mentions.any(mention => mention.tag == tag)
          if word is "DELETE" | "REROUTE" { @mentions.retain(mention => mention.tag != tag) }
          if not document.title.starts_with("AMEND") or word == "ADD" {
            @mentions.push(Mention { tag, inbound, onward })
          } else if word == "" or not was_listed {
            @skipped += 1
          } else if word == "REROUTE" {
            @mentions.push(Mention { tag, inbound, onward })
          }
        }
      }
    }
  }
}

// The fresh list in use is compared with the earliest list that can be brought as far, and with any
// other such list that's corrected. Each of these is one of them, with the amendments that it
// needs.
fn model_comparisons(sent: Sent) -> List<List<Document>> {
  at = sent.lists.find_last_where(list => is_whole(list)) else return []
  var comparisons = List<List<Document>>()
  for earlier in sent.lists[..at] {
    documents = [earlier] + sent.amendments[earlier.revision..sent.lists[at].revision]
    if not documents.all(document => is_whole(document)) { continue }
    if comparisons.is_empty() or is_corrected(earlier) { comparisons.push(documents) }
  }

  comparisons
}

fn model_changes(inbound: Str, sent: Sent) -> List<Text> {
  in_use = sent.lists.last_where(list => is_whole(list)) else return []
  var lines = List<Text>()
  for tag in 0..tag_count {
    for documents in model_comparisons(sent) {
      (from, to) = (model_side(inbound, documents, tag), model_side(inbound, [in_use], tag))
      change = "changes 017610000{tag} from {from} to {to}"
      if from != to {
        lines.push_unique("    fresh list after {in_use.revision} {change}")
      }
    }
  }

  lines
}

// Only a complete fresh list with a higher AFTER number makes up for a wrong seal.
fn model_seals(sent: Sent) -> List<Text> {
  sent.lists
    .filter(list => list.parts.all(part => has_come(part)) and not is_whole(list))
    .filter(list => not sent.lists.any(later => later.revision > list.revision and is_whole(later)))
    .map(list => "    {model_name(list)}: its seal doesn't match")
}

fn model_uncompared(sent: Sent) -> List<Text> {
  at = sent.lists.find_last_where(list => is_whole(list)) else return []
  compared = model_comparisons(sent).flat_map(documents => documents.map(one => one.title))
  (sent.lists[..at] + sent.amendments[..sent.lists[at].revision])
    .filter(one => is_whole(one) and is_corrected(one) and not compared.has(one.title))
    .map(one => "    {model_name(one)}: its correction can't be compared")
}

fn model_doubts(sent: Sent) -> List<Text> {
  var lines = List<Text>()
  for document in sent.lists + sent.amendments {
    for index, part in document.parts {
      remark = "a dropped copy of part {index + 1} may be another message"
      if standing(part).fate == :shadowed { lines.push("    {model_name(document)}: {remark}") }
    }
  }

  lines
}

fn model_name(document: Document) -> Text {
  document.title.replace("FRESH", "fresh list").replace("AMEND NO", "amendment").lower_ascii()
}

fn model_side(inbound: Str, documents: [Document], tag: Int) -> Text {
  var modeled = Modeled {}
  for document in documents { modeled.work_in(inbound, document) }
  own = modeled.mentions.filter(mention => mention.tag == tag)
  to = onward_flights.filter(flight => own.any(mention => mention.onward == flight))
  if own.is_empty() { "unlisted" } else if to.is_empty() { "unassigned" } else { to.join(" and ") }
}

fn is_waiting(sent: Sent, modeled: Modeled) -> Bool {
  (sent.lists + sent.amendments).any(document => {
    (is_known(document) and (not modeled.is_complete or document.revision > modeled.revision))
      or (is_corrected(document) and not is_whole(document))
  }) or not model_remarks(sent).is_empty()
}

fn model_remarks(sent: Sent) -> List<Text> {
  model_seals(sent) + model_uncompared(sent) + model_doubts(sent)
}

fn model_status(inbound: Str, modeled: Modeled) -> Text {
  amendments = match modeled.revision {
    0 => ""
    1 => ", with 1 amendment"
    else => ", with {modeled.revision} amendments"
  }

  "  {inbound}: {if modeled.is_complete { "" } else { "in" }}complete{amendments}"
}

fn model_blocks(mentions: [Mention]) -> Text {
  var blocks = ""
  for title in [onward_flights[0], onward_flights[1], "Unassigned", "Disputed"] {
    if title == "Unassigned" and blocks == "" { blocks = "No bags are expected on any flight.\n\n" }

    var lines = List<Text>()
    for tag in 0..tag_count {
      own = mentions.filter(mention => mention.tag == tag)
      from = inbound_flights.filter(flight => own.any(mention => mention.inbound == flight))
      to = onward_flights.filter(flight => own.any(mention => mention.onward == flight))
      belongs = if to.size == 0 { "Unassigned" } else if to.size == 1 { to[0] } else { "Disputed" }
      if own.is_empty() or belongs != title { continue }
      dispute = if title == "Disputed" { ", listed for {to.join(" and ")}" } else { "" }
      lines.push("  017610000{tag} from {from.join(" and ")}{dispute}\n")
    }

    noun = if lines.size == 1 { "bag" } else { "bags" }
    if lines.size > 0 {
      blocks.add("{title}: {lines.size} {noun}\n{lines.join("")}\n")
    }
  }

  blocks
}

// The report without its last block, which is about the lists.
fn bag_blocks(messages: [Text]) -> Text {
  whole = report(desk_of([messages.join("")]))
  if whole.cut_text("Lists\n") is (blocks, some(_)) { blocks } else { whole + "\n" }
}

fn is_change(line: Str) -> Bool { line.starts_with("    fresh") and line.contains(" changes ") }

fn is_doubt(line: Str) -> Bool {
  ["doesn't match", "compared", "another message"].any(ending => line.ends_with(ending))
}

// Each list's state, its wrong seals, uncompared corrections and doubtful copies, and what its
// fresh list changes.
fn status_lines(shown: Str) -> List<Text> {
  shown.lines()
    .filter(line => line.starts_with("  EK") or is_doubt(line) or is_change(line))
    .map(line => "{line}")
}

fn nameless_damage(messages: [Text]) -> Int {
  reader.read_traffic(messages.join("")).damage.count(damage => damage.header is none)
}

test "the report matches the model, however parts are spoiled, repeated and shuffled" (seed: u64) {
  var rng = random.new(seed), messages = List<Text>(), mentions = List<Mention>()
  var statuses = List<Text>(), skipped = 0, is_any_waiting = false
  for inbound in inbound_flights[..1 + rng.below(2)] {
    sent = random_sent(edit rng)
    documents = sent.lists + sent.amendments
    messages.append(arriving_messages(inbound, documents))

    modeled = model(inbound, sent)
    mentions.append(modeled.mentions)
    skipped += modeled.skipped
    if is_waiting(sent, modeled) { is_any_waiting = true }
    if documents.any(document => is_known(document)) {
      statuses.push(model_status(inbound, modeled))
      statuses.append(model_remarks(sent) + model_changes(inbound, sent))
    }
  }

  in_order = report(desk_of([messages.join("")]))
  messages.append(messages.filter(_ => rng.below(4) == 0))
  rng.shuffle(edit messages)
  desk = desk_of([messages.join("")])
  blocks = model_blocks(mentions)
  expect bag_blocks(messages) == blocks
  expect report(desk) == in_order
  expect status_lines(in_order) == statuses
  expect in_order.count("isn't on the list") + in_order.count("has no heading") == skipped
  expect nameless_damage(messages) == messages.count(text => text.starts_with("X"))

  is_any_in_doubt = blocks.contains("Unassigned")
    or blocks.contains("Disputed")
    or statuses.any(line => is_change(line))
  expect desk.arrivals.any(arrival => not arrival.holdups.is_empty()) == is_any_waiting
  expect desk.is_settled() == (not is_any_waiting and skipped == 0 and not is_any_in_doubt)
}

test "every bag that a fresh list changes is reported, and stops it being issued" (seed: u64) {
  var rng = random.new(seed)
  inbound = inbound_flights[0]

  // Most draws have nothing to compare.
  for _ in 0..10 {
    sent = random_sent(edit rng)
    desk = desk_of([arriving_messages(inbound, sent.lists + sent.amendments).join("")])
    changes = model_changes(inbound, sent)
    shown = report(desk)
    expect status_lines(shown).filter(line => is_change(line)) == changes
    if changes.is_empty() { continue }

    expect shown.ends_with("{changes.join("\n")}\n")
    expect not desk.is_settled()
    expect fresh.issue(desk, desk.arrivals[0], 1000) fails _
  }
}

test "every wrong seal that no later list replaces is reported, and stops its list being issued" (
  seed: u64,
) {
  var rng = random.new(seed)
  inbound = inbound_flights[0]

  // Most draws have no such seal.
  for _ in 0..10 {
    sent = random_sent(edit rng)
    desk = desk_of([arriving_messages(inbound, sent.lists + sent.amendments).join("")])
    seals = model_seals(sent)
    expect status_lines(report(desk)).filter(line => line.contains("seal")) == seals
    if seals.is_empty() { continue }

    expect not desk.is_settled()
    expect fresh.issue(desk, desk.arrivals[0], 1000) fails _
  }
}

test "a bag that's listed for three flights is disputed too" {
  body = [3, 1, 2].map(number => "ONWARD EK{number}/08JAN, 0176100001").join(",")
  expect bag_blocks([one_part_list(body)]) == """
    No bags are expected on any flight.

    Disputed: 1 bag
      0176100001 from EK202/07JAN, listed for EK001/08JAN and EK002/08JAN and EK003/08JAN


    """
}

test "a fresh list stands for its list and amendments when later ones come" (seed: u64) {
  var rng = random.new(seed)
  inbound = inbound_flights[0]
  amendments = random_sent(edit rng).amendments

  // Every bag starts with a flight, so that most of these lists can be issued.
  lines: List<Line> = [:heading("ONWARD", onward_flights[0]), :tags(0, 1 + rng.below(tag_count))]
  list = Document { title: "LIST", revision: 0, parts: [SentPart { lines, fate: :arrives }] }

  included = rng.below(amendments.size + 1)
  so_far = Sent { lists: [list], amendments: amendments[..included] }
  modeled = model(inbound, so_far)
  desk = desk_of([arriving_messages(inbound, so_far.lists + so_far.amendments).join("")])
  if is_waiting(so_far, modeled) {
    expect fresh.issue(desk, desk.arrivals[0], 112) fails :held_up(_)
  } else if model_blocks(modeled.mentions).contains("Disputed") {
    expect fresh.issue(desk, desk.arrivals[0], 112) fails :disputed(_)
  } else {
    parts = fresh.issue(desk, desk.arrivals[0], 112)
    later = arriving_messages(inbound, amendments[included..])
    expect bag_blocks(parts + later)
      == model_blocks(model(inbound, Sent { lists: [list], amendments }).mentions)
  }
}

// The rest compares `reconcile` with a model of its rules, on the same kind of traffic.

// No list names the last flight.
const scanned_flights = ["EK510/08JAN", "EK600/08JAN", "FZ001/08JAN"]

type SentScan { word: Text, flight: Text, first: Int, count: Int }

// What the model knows of one bag.
type ModeledBag { from: List<Text>, to: List<Text>, aboard: Text?, waiting: Text? }

// What the model knows of all the traffic.
type Day {
  messages: List<Text> = [],
  mentions: List<Mention> = [],
  waiting: Map<Int, Text> = Map(),  // the first waiting amendment that names each tag
  outstanding_lists: List<Text> = [],
}

// One undamaged list that begins with a heading, since other traffic seldom leaves a flight clear.
fn quiet_sent(edit rng: random.Rng) -> Sent {
  var lines: List<Line> = [:heading("ONWARD", onward_flights[rng.below(2)])]
  for _ in 0..rng.below(5) { lines.push(random_line(edit rng, false)) }
  list = Document { title: "LIST", revision: 0, parts: [SentPart { lines, fate: :arrives }] }
  Sent { lists: [list], amendments: [] }
}

fn names_tag(document: Document, tag: Int) -> Bool {
  document.parts.any(part => {
    has_come(part)
      and standing(part).lines
        .any(line => line is :tags(first, count) and first <= tag < first + count)
  })
}

fn random_day(edit rng: random.Rng) -> Day {
  var day = Day {}
  for inbound in inbound_flights[..1 + rng.below(2)] {
    sent = if rng.below(2) == 0 { quiet_sent(edit rng) } else { random_sent(edit rng) }
    modeled = model(inbound, sent)
    day.messages.append(arriving_messages(inbound, sent.lists + sent.amendments))
    day.mentions.append(modeled.mentions)
    if is_waiting(sent, modeled) or not model_changes(inbound, sent).is_empty() {
      day.outstanding_lists.push(inbound)
    }

    for amendment in sent.amendments[modeled.revision..] {
      for tag in 0..tag_count {
        if names_tag(amendment, tag) and not day.waiting.has(tag) {
          day.waiting[tag] = "amendment {amendment.revision} of {inbound}"
        }
      }
    }
  }

  rng.shuffle(edit day.messages)
  day
}

// Most bags are loaded where they're listed, and a few stray scans come in between.
fn random_scans(edit rng: random.Rng, mentions: [Mention]) -> List<SentScan> {
  var sent = mentions.filter(mention => mention.onward != "" and rng.below(8) > 0).map(mention => {
    SentScan { word: "LOAD", flight: mention.onward, first: mention.tag, count: 1 }
  })

  for _ in 0..rng.below(4) {
    word = if rng.below(20) == 0 { "LAOD" } else { ["LOAD", "OFFLOAD"][rng.below(2)] }
    flight = scanned_flights[rng.below(3)]
    stray = SentScan { word, flight, first: rng.below(tag_count - 2), count: 1 + rng.below(3) }
    sent.insert(rng.below(sent.size + 1), stray)
  }

  sent
}

// A bag is where it was last loaded, unless it has been offloaded from there since.
fn model_aboard(sent: [SentScan], tag: Int) -> Text? {
  own = sent.filter(scan => scan.first <= tag < scan.first + scan.count)
  at = try own.find_last_where(scan => scan.word == "LOAD")
  flight = own[at].flight
  if own[at..].any(scan => scan.word == "OFFLOAD" and scan.flight == flight) {
    none
  } else {
    flight
  }
}

fn model_bag(day: Day, sent: [SentScan], tag: Int) -> ModeledBag {
  own = day.mentions.filter(mention => mention.tag == tag)
  ModeledBag {
    from: inbound_flights
      .filter(flight => own.any(mention => mention.inbound == flight))
      .map(flight => "{flight}"),
    to: onward_flights
      .filter(flight => own.any(mention => mention.onward == flight))
      .map(flight => "{flight}"),
    aboard: model_aboard(sent, tag),
    waiting: day.waiting.get(tag),
  }
}

// The ticket's table, row by row.
fn model_line(bag: ModeledBag, flight: Str, is_any_outstanding: Bool) -> Text? {
  if bag.aboard != flight and not bag.to.has(flight) { return none }
  rows: List<(Bool, Text)> = [
    (bag.waiting is not none, "query, {bag.waiting else ""} is waiting"),
    (bag.to.size > 1, "query, listed for {bag.to.join(" and ")}"),
    (bag.from.size > 0 and bag.to.size == 0, "query, unassigned"),
    (bag.from.size == 0 and is_any_outstanding, "query, not listed yet"),
    (bag.from.size == 0, "offload, not listed"),
    (not bag.to.has(flight), "offload, expected on {bag.to.join("")}"),
    (bag.aboard is some(other) and other != flight, "missing, aboard {bag.aboard else ""}"),
    (bag.aboard is none, "missing, from {bag.from.join(" and ")}"),
  ]
  (try rows.first_where(row => row.0)).1
}

fn model_loading(bags: [ModeledBag], flight: Str, is_any_outstanding: Bool) -> Text? {
  if not bags.any(bag => bag.aboard == flight or bag.to.has(flight)) { return none }
  var lines = ""
  for tag, bag in bags {
    if model_line(bag, flight, is_any_outstanding) is some(line) {
      lines.add("  017610000{tag} {line}\n")
    }
  }

  status = if lines != "" { "hold" } else if is_any_outstanding { "provisional" } else { "clear" }
  expected = bags.filter(bag => bag.to.size == 1 and bag.to[0] == flight)
  loaded = expected.count(bag => bag.aboard == flight)
  "{flight}: {status}, {loaded} of {expected.size} loaded\n{lines}"
}

// The model says which lists are outstanding, and `show` gives their lines.
fn model_outstanding(day: Day, sent: [SentScan], bags: [ModeledBag]) -> Text {
  var lines = "", is_wanted = false
  shown = report(desk_of([day.messages.join("")]))
  for line in (shown.cut_text("Lists\n").1 else "").lines() {
    if line.starts_with("  EK") {
      is_wanted = day.outstanding_lists.any(list => line.contains(list))
    }

    if is_wanted { lines.add("{line}\n") }
  }

  unassigned = bags.count(bag => bag.from.size > 0 and bag.to.size == 0)
  if unassigned > 0 {
    lines.add("  {unassigned} unassigned bag{if unassigned > 1 { "s" } else { "" }}\n")
  }

  if day.messages.any(text => text.starts_with("X")) {
    lines.add("  a message has no readable header\n")
  }

  if sent.any(scan => scan.word == "LAOD") { lines.add("  a scan was dropped\n") }
  lines
}

test "reconciling matches the model, whatever is sent and scanned" (seed: u64) {
  var rng = random.new(seed)
  day = random_day(edit rng)
  sent = random_scans(edit rng, day.mentions)
  wanted: Str? = if rng.below(3) == 0 { scanned_flights[rng.below(3)] } else { none }

  bags = List.filled_by(tag_count, tag => model_bag(day, sent, tag))
  outstanding = model_outstanding(day, sent, bags)
  var blocks = scanned_flights
    .filter(flight => wanted is none or wanted == flight)
    .filter_map(flight => model_loading(bags, flight, outstanding != ""))
  is_clear = blocks.size > 0 and blocks.all(block => block.contains(": clear"))
  if blocks.is_empty() { blocks.push("No bags are expected or loaded.\n") }
  if outstanding != "" { blocks.push("Outstanding\n{outstanding}") }

  scanned = sent.map(scan => "{scan.word} {scan.flight} 017610000{scan.first}/{scan.count}\n")
  result = reconcile(
    [reader.read_traffic(day.messages.join(""))],
    scans.read_scans(scanned.join("")),
    wanted.map(word => helpers.flight(word)),
  )
  expect loading_report(result) == blocks.join("\n")
  expect result.is_clear() == is_clear
}

test "counts have commas and an amendment's number doesn't, as in show" {
  input = one_part_list("0176100000/999 0176200000")
    + message("AMEND NO 1000", "1 LAST", "DELETE, 0176200000")
  log = scans.read_scans("LOAD EK510/08JAN 0176200000\n")
  expect loading_report(reconcile([reader.read_traffic(input)], log, none)) == """
    EK510/08JAN: hold, 0 of 0 loaded
      0176200000 query, amendment 1000 of EK202/07JAN is waiting

    Outstanding
      EK202/07JAN: complete
        amendments 1 to 999 are missing
        amendment 1000 is waiting
      1,000 unassigned bags

    """
}
