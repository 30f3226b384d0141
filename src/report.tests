// Compares the report with a slow model of SPEC.md, which shares no code with the program. The
// model knows what was sent and which parts were lost, where the program has to work that out.
import random
import ./fresh
import ./helpers { message }
import ./reader

const inbound_flights = ["EK030/07JAN", "EK202/07JAN"]
const onward_flights = ["EK510/08JAN", "EK600/08JAN"]
const tag_count = 8

type Line = heading(word: Text, flight: Text) | tags(first: Int, count: Int)
type SentPart { lines: List<Line>, is_lost: Bool }

// An inbound flight's list, followed by its amendments.
type Sent = List<List<SentPart>>

// One mention of a bag. Its onward flight is empty if it had no heading.
type Mention { tag: Int, inbound: Text, onward: Text }

fn random_line(edit rng: random.Rng, is_amendment: Bool) -> Line {
  if rng.below(2) == 0 { return :tags(rng.below(tag_count - 2), 1 + rng.below(3)) }
  word = if is_amendment { ["ADD", "DELETE", "REROUTE"][rng.below(3)] } else { "ONWARD" }
  :heading(word, if word == "DELETE" { "" } else { onward_flights[rng.below(2)] })
}

fn random_sent(edit rng: random.Rng) -> Sent {
  List.filled_by(1 + rng.below(4), revision => List.filled_by(1 + rng.below(4), _ => SentPart {
    lines: List.filled_by(rng.below(4), _ => random_line(edit rng, revision > 0)),
    is_lost: rng.below(8) == 0,
  }))
}

fn arriving_messages(inbound: Str, sent: Sent) -> List<Text> {
  var messages = List<Text>()
  for revision, parts in sent {
    for index, part in parts {
      if part.is_lost { continue }
      lines = part.lines.map(line => match line {
        :heading(word, flight) => "{word} {flight}"
        :tags(first, count) => "017610000{first}/{count}"
      })

      title = if revision == 0 { "LIST" } else { "AMEND NO {revision}" }
      number = if index == parts.size - 1 { "{index + 1} LAST" } else { "{index + 1}" }
      messages.push(message(title, number, lines.join(","), inbound))
    }
  }

  messages
}

fn model_mentions(inbound: Str, sent: Sent) -> List<Mention> {
  var mentions = List<Mention>()
  for revision, parts in sent {
    if revision > 0 and sent[..revision + 1].any(all => all.any(part => part.is_lost)) { break }

    var word = "", onward = ""
    for part in parts {
      if part.is_lost {
        word = ""
        onward = ""
        continue
      }

      for line in part.lines {
        match line {
          :heading(new_word, flight) => {
            word = new_word
            onward = flight
          }
          :tags(first, count) => for tag in first..first + count {
            was_listed = mentions.any(mention => mention.tag == tag)
            if word is "DELETE" | "REROUTE" { mentions.retain(mention => mention.tag != tag) }
            if revision == 0 or word == "ADD" or (word == "REROUTE" and was_listed) {
              mentions.push(Mention { tag, inbound, onward })
            }
          }
        }
      }
    }
  }

  mentions
}

fn model_blocks(mentions: [Mention]) -> Text {
  var blocks = ""
  for title in [onward_flights[0], onward_flights[1], "Unassigned", "Disputed"] {
    if title == "Unassigned" and blocks == "" { blocks = "No bags are expected on any flight.\n\n" }

    var lines = List<Text>()
    for tag in 0..tag_count {
      own = mentions.filter(mention => mention.tag == tag)
      from = inbound_flights.filter(flight => own.any(mention => mention.inbound == flight))
      to = onward_flights.filter(flight => own.any(mention => mention.onward == flight))
      belongs = if to.size == 0 { "Unassigned" } else if to.size == 1 { to[0] } else { "Disputed" }
      if own.is_empty() or belongs != title { continue }
      dispute = if title == "Disputed" { ", listed for {to.join(" and ")}" } else { "" }
      lines.push("  017610000{tag} from {from.join(" and ")}{dispute}\n")
    }

    noun = if lines.size == 1 { "bag" } else { "bags" }
    if lines.size > 0 {
      blocks.add("{title}: {lines.size} {noun}\n{lines.join("")}\n")
    }
  }

  blocks
}

fn desk_of(messages: [Text]) -> Desk { Desk([reader.read_traffic(messages.join(""))]) }

// The report without its last block, which is about the lists.
fn bag_blocks(messages: [Text]) -> Text {
  whole = report(desk_of(messages))
  if whole.cut_text("Lists\n") is (blocks, some(_)) { blocks } else { whole + "\n" }
}

test "the report matches the model, however parts are lost, repeated and shuffled" (seed: u64) {
  var rng = random.new(seed), messages = List<Text>(), mentions = List<Mention>()
  for inbound in inbound_flights {
    sent = random_sent(edit rng)
    messages.append(arriving_messages(inbound, sent))
    mentions.append(model_mentions(inbound, sent))
  }

  in_order = report(desk_of(messages))
  messages.append(messages.filter(_ => rng.below(4) == 0))
  rng.shuffle(edit messages)
  expect bag_blocks(messages) == model_blocks(mentions)
  expect report(desk_of(messages)) == in_order
}

test "a fresh list stands for its list and amendments when later ones come" (seed: u64) {
  var rng = random.new(seed)
  inbound = inbound_flights[0]
  var sent = random_sent(edit rng)

  // Every bag starts with a flight, so that most of these lists can be issued.
  lines: List<Line> = [:heading("ONWARD", onward_flights[0]), :tags(0, 1 + rng.below(tag_count))]
  sent[0] = [SentPart { lines, is_lost: false }]

  included = 1 + rng.below(sent.size)
  earlier = arriving_messages(inbound, copy sent[..included])
  later = arriving_messages(inbound, sent).filter(text => not earlier.has(text))
  desk = desk_of(earlier)
  parts = fresh.issue(desk, desk.arrivals[0], 100) catch :held_up(_) | :disputed(_) { return }
  expect bag_blocks(parts + later) == model_blocks(model_mentions(inbound, sent))
}
