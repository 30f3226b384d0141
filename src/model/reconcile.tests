// Compares `reconcile` with a slow model of its rules in README.md, on top of the model of `show`.
import random
import ../helpers { desk_of }
import ../reader
import ../reconcile { reconcile }
import ../report { loading_report, report }
import ../scans
import ./show { Mention, has_come, is_waiting, model, model_changes }
import ./traffic {
  Document, arriving_messages, inbound_flights, onward_flights, quiet_sent, random_sent, standing,
  tag_count,
}

// No list names the last flight.
const scanned_flights = ["EK510/08JAN", "EK600/08JAN", "FZ001/08JAN"]

type SentScan { word: Text, flight: Text, first: Int, count: Int }

// What the model knows of one bag.
type ModeledBag { from: List<Text>, to: List<Text>, aboard: Text?, waiting: Text? }

// What the model knows of all the traffic.
type Day {
  messages: List<Text> = [],
  mentions: List<Mention> = [],
  waiting: Map<Int, Text> = Map(),  // the first waiting amendment that names each tag
  outstanding_lists: List<Text> = [],
}

fn names_tag(document: Document, tag: Int) -> Bool {
  document.parts.any(part => {
    has_come(part)
      and standing(part).lines
        .any(line => line is :tags(first, count) and first <= tag < first + count)
  })
}

fn random_day(edit rng: random.Rng) -> Day {
  var day = Day {}
  for inbound in inbound_flights[..1 + rng.below(2)] {
    sent = if rng.below(2) == 0 { quiet_sent(edit rng) } else { random_sent(edit rng) }
    modeled = model(inbound, sent)
    day.messages.append(arriving_messages(inbound, sent.lists + sent.amendments))
    day.mentions.append(modeled.mentions)
    if is_waiting(sent, modeled) or not model_changes(inbound, sent).is_empty() {
      day.outstanding_lists.push(inbound)
    }

    for amendment in sent.amendments[modeled.revision..] {
      for tag in 0..tag_count {
        if names_tag(amendment, tag) and not day.waiting.has(tag) {
          day.waiting[tag] = "amendment {amendment.revision} of {inbound}"
        }
      }
    }
  }

  rng.shuffle(edit day.messages)
  day
}

// Most bags are loaded where they're listed, and a few stray scans come in between.
fn random_scans(edit rng: random.Rng, mentions: [Mention]) -> List<SentScan> {
  var sent = mentions.filter(mention => mention.onward != "" and rng.below(8) > 0).map(mention => {
    SentScan { word: "LOAD", flight: mention.onward, first: mention.tag, count: 1 }
  })

  for _ in 0..rng.below(4) {
    word = if rng.below(20) == 0 { "LAOD" } else { ["LOAD", "OFFLOAD"][rng.below(2)] }
    flight = scanned_flights[rng.below(3)]
    stray = SentScan { word, flight, first: rng.below(tag_count - 2), count: 1 + rng.below(3) }
    sent.insert(rng.below(sent.size + 1), stray)
  }

  sent
}

// A bag is where it was last loaded, unless it has been offloaded from there since.
fn model_aboard(sent: [SentScan], tag: Int) -> Text? {
  own = sent.filter(scan => scan.first <= tag < scan.first + scan.count)
  at = try own.find_last_where(scan => scan.word == "LOAD")
  flight = own[at].flight
  if own[at..].any(scan => scan.word == "OFFLOAD" and scan.flight == flight) {
    none
  } else {
    flight
  }
}

fn model_bag(day: Day, sent: [SentScan], tag: Int) -> ModeledBag {
  own = day.mentions.filter(mention => mention.tag == tag)
  ModeledBag {
    from: inbound_flights
      .filter(flight => own.any(mention => mention.inbound == flight))
      .map(flight => "{flight}"),
    to: onward_flights
      .filter(flight => own.any(mention => mention.onward == flight))
      .map(flight => "{flight}"),
    aboard: model_aboard(sent, tag),
    waiting: day.waiting.get(tag),
  }
}

// README.md's table of a bag's lines, row by row.
fn model_line(bag: ModeledBag, flight: Str, is_any_outstanding: Bool) -> Text? {
  if bag.aboard != flight and not bag.to.has(flight) { return none }
  rows: List<(Bool, Text)> = [
    (bag.waiting is not none, "query, {bag.waiting else ""} is waiting"),
    (bag.to.size > 1, "query, listed for {bag.to.join(" and ")}"),
    (bag.from.size > 0 and bag.to.size == 0, "query, unassigned"),
    (bag.from.size == 0 and is_any_outstanding, "query, not listed yet"),
    (bag.from.size == 0, "offload, not listed"),
    (not bag.to.has(flight), "offload, expected on {bag.to.join("")}"),
    (bag.aboard is some(other) and other != flight, "missing, aboard {bag.aboard else ""}"),
    (bag.aboard is none, "missing, from {bag.from.join(" and ")}"),
  ]
  (try rows.first_where(row => row.0)).1
}

fn model_loading(bags: [ModeledBag], flight: Str, is_any_outstanding: Bool) -> Text? {
  if not bags.any(bag => bag.aboard == flight or bag.to.has(flight)) { return none }
  var lines = ""
  for tag, bag in bags {
    if model_line(bag, flight, is_any_outstanding) is some(line) {
      lines.add("  017610000{tag} {line}\n")
    }
  }

  status = if lines != "" { "hold" } else if is_any_outstanding { "provisional" } else { "clear" }
  expected = bags.filter(bag => bag.to.size == 1 and bag.to[0] == flight)
  loaded = expected.count(bag => bag.aboard == flight)
  "{flight}: {status}, {loaded} of {expected.size} loaded\n{lines}"
}

// The model says which lists are outstanding, and `show` gives their lines.
fn model_outstanding(day: Day, sent: [SentScan], bags: [ModeledBag]) -> Text {
  var lines = "", is_wanted = false
  shown = report(desk_of([day.messages.join("")]))
  for line in (shown.cut_text("Lists\n").1 else "").lines() {
    if line.starts_with("  EK") {
      is_wanted = day.outstanding_lists.any(list => line.contains(list))
    }

    if is_wanted { lines.add("{line}\n") }
  }

  unassigned = bags.count(bag => bag.from.size > 0 and bag.to.size == 0)
  if unassigned > 0 {
    lines.add("  {unassigned} unassigned bag{if unassigned > 1 { "s" } else { "" }}\n")
  }

  if day.messages.any(text => text.starts_with("X")) {
    lines.add("  a message has no readable header\n")
  }

  if sent.any(scan => scan.word == "LAOD") { lines.add("  a scan was dropped\n") }
  lines
}

test "reconciling matches the model, whatever is sent and scanned" (seed: u64) {
  var rng = random.new(seed)
  day = random_day(edit rng)
  sent = random_scans(edit rng, day.mentions)
  wanted: Str? = if rng.below(3) == 0 { scanned_flights[rng.below(3)] } else { none }

  bags = List.filled_by(tag_count, tag => model_bag(day, sent, tag))
  outstanding = model_outstanding(day, sent, bags)
  var blocks = scanned_flights
    .filter(flight => wanted is none or wanted == flight)
    .filter_map(flight => model_loading(bags, flight, outstanding != ""))
  is_clear = blocks.size > 0 and blocks.all(block => block.contains(": clear"))
  if blocks.is_empty() { blocks.push("No bags are expected or loaded.\n") }
  if outstanding != "" { blocks.push("Outstanding\n{outstanding}") }

  scanned = sent.map(scan => "{scan.word} {scan.flight} 017610000{scan.first}/{scan.count}\n")
  result = reconcile(
    [reader.read_traffic(day.messages.join(""))],
    scans.read_scans(scanned.join("")),
    wanted.map(word => helpers.flight(word)),
  )
  expect loading_report(result) == blocks.join("\n")
  expect result.is_clear() == is_clear
}
