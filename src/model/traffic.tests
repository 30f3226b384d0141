// Draws the traffic that the models are tried on: what each station sent, and what became of every
// part on its way. The models know that, where the program has to work it out from the messages.
import random
import ../helpers { check_digits, checked, correction, message, with_wrong_check }

pub const inbound_flights = ["EK030/07JAN", "EK202/07JAN"]
pub const onward_flights = ["EK510/08JAN", "EK600/08JAN"]
pub const tag_count = 8

pub type Line = heading(word: Text, flight: Text) | tags(first: Int, count: Int)

pub type Garbling =
  | bad_line
  | no_end_line
  | bad_end_line
  | bad_header
  | wrong_check
  | checked_bad_line

// A part that's `shadowed` arrives, and so does a checked message that was damaged to look like it.
pub type Fate =
  | arrives
  | lost
  | garbled(Garbling)
  | sent_again(Garbling)
  | reworded
  | two_versions
  | shadowed

pub data Sending { lines: List<Line>, fate: Fate }

// A part as it was first sent, and any correction, which has a fate of its own.
pub data SentPart { lines: List<Line>, fate: Fate, correction: Sending? = none }

pub type Seal = unsealed | right | wrong

// A list or an amendment. The revision is the number in its title. Only a reworded copy of a fresh
// list's last part has its seal.
pub data Document { title: Text, revision: Int, parts: List<SentPart>, seal: Seal = :unsealed }

// An inbound flight's original list and any fresh ones, and its amendments, all from the earliest.
pub data Sent { lists: List<Document>, amendments: List<Document> }

fn random_line(edit rng: random.Rng, is_amendment: Bool) -> Line {
  if rng.below(2) == 0 { return :tags(rng.below(tag_count - 2), 1 + rng.below(3)) }
  word = if is_amendment { ["ADD", "DELETE", "REROUTE"][rng.below(3)] } else { "ONWARD" }
  :heading(word, if word == "DELETE" { "" } else { onward_flights[rng.below(2)] })
}

fn random_fate(edit rng: random.Rng) -> Fate {
  garbling = Garbling.all[rng.below(Garbling.all.size)]
  match rng.below(24) {
    0 | 1 => :lost
    2 => :garbled(garbling)
    3 => :two_versions
    4 | 5 => :sent_again(garbling)
    6..=9 => :reworded
    10 => :shadowed
    else => :arrives
  }
}

fn random_sending(edit rng: random.Rng, title: Str) -> Sending {
  Sending {
    lines: List.filled_by(rng.below(4), _ => random_line(edit rng, title.starts_with("AMEND"))),
    fate: random_fate(edit rng),
  }
}

fn random_document(edit rng: random.Rng, title: Str, revision: Int) -> Document {
  has_slips = rng.below(3) == 0
  var parts = List.filled_by(1 + rng.below(4), _ => {
    Sending { lines, fate } = random_sending(edit rng, title)
    var part = SentPart { lines, fate }
    if has_slips and rng.below(2) == 0 { part.correction = random_sending(edit rng, title) }
    part
  })

  seal = if title.starts_with("FRESH") { Seal.all[rng.below(3)] } else { Seal.unsealed }
  if seal != :unsealed { parts[parts.size - 1].fate = :reworded }
  Document { title, revision, parts, seal }
}

pub fn random_sent(edit rng: random.Rng) -> Sent {
  var sent = Sent { lists: [random_document(edit rng, "LIST", 0)], amendments: [] }
  for n in 0..=rng.below(4) {
    if n > 0 {
      sent.amendments.push(random_document(edit rng, "AMEND NO {n}", n))
    }

    if rng.below(4) == 0 {
      sent.lists.push(random_document(edit rng, "FRESH AFTER {n}", n))
    }
  }

  sent
}

// One undamaged list that begins with a heading, since other traffic seldom leaves a flight clear.
pub fn quiet_sent(edit rng: random.Rng) -> Sent {
  var lines: List<Line> = [:heading("ONWARD", onward_flights[rng.below(2)])]
  for _ in 0..rng.below(5) { lines.push(random_line(edit rng, false)) }
  list = Document { title: "LIST", revision: 0, parts: [SentPart { lines, fate: :arrives }] }
  Sent { lists: [list], amendments: [] }
}

fn garbled(text: Str, garbling: Garbling) -> Text {
  match garbling {
    :bad_line => text.replace("\nEND", "\n017610000\nEND")
    :checked_bad_line => checked(text).replace("\nEND", "\n017610000\nEND")
    :no_end_line => "{text.cut_text("\nEND").0}\n"
    :bad_end_line => text.replace("\nEND", "\nEDN")
    :bad_header => "X{text}"
    :wrong_check => checked(text.replace("/07JAN", "/06JAN")).replace("/06JAN", "/07JAN")
  }
}

// A part's lines with every tag in full, a true FOLLOWS line where there can be one, and any seal.
fn reworded(document: Document, index: Int, sending: Sending) -> Text {
  var lines = sending.lines.map(line => match line {
    :heading(word, flight) => "{word} {flight}"
    :tags(first, count) => List.filled_by(count, offset => "017610000{first + offset}").join(" ")
  })

  can_follow = document.title.starts_with("FRESH") and index > 0
  if can_follow and standing(document.parts[index - 1]).lines.last() is some(:tags(first, count)) {
    lines.insert(0, "FOLLOWS 017610000{first + count - 1}")
  }

  if index == document.parts.size - 1 and document.seal != :unsealed {
    lines.push("SEAL {if document.seal == :right { model_seal(document) } else { "99999" }}")
  }

  lines.join(",")
}

// The seal of the list as it was first sent.
fn model_seal(document: Document) -> Text {
  var words = "", onward = ""
  for line in document.parts.flat_map(part => part.lines) {
    match line {
      :heading(_, flight) => onward = flight
      :tags(first, count) => for tag in first..first + count {
        words.add("017610000{tag} {onward} ")
      }
    }
  }

  check_digits(words)
}

fn arriving_copies(
  inbound: Str,
  document: Document,
  index: Int,
  sending: Sending,
  is_correction: Bool,
) -> List<Text> {
  lines = sending.lines.map(line => match line {
    :heading(word, flight) => "{word} {flight}"
    :tags(first, count) => "017610000{first}/{count}"
  })

  number = if index == document.parts.size - 1 { "{index + 1} LAST" } else { "{index + 1}" }
  var text = message(document.title, number, lines.join(","), inbound)
  var in_other_words = message(document.title, number, reworded(document, index, sending), inbound)
  if is_correction {
    text = correction(text)
    in_other_words = correction(in_other_words)
  }

  match sending.fate {
    :arrives => [text]
    :lost => []
    :garbled(garbling) => [garbled(text, garbling)]
    :sent_again(garbling) => [garbled(text, garbling), text]
    :reworded => [text, checked(in_other_words)]
    :shadowed => [text, with_wrong_check(garbled(text, :bad_line))]
    :two_versions => [text, text.replace("\nEND", "\n0176100009\nEND")]
  }
}

pub fn arriving_messages(inbound: Str, documents: [Document]) -> List<Text> {
  var messages = List<Text>()
  for document in documents {
    for index, part in document.parts {
      messages.append(arriving_copies(inbound, document, index, first_sending(part), false))
      if part.correction is some(sending) {
        messages.append(arriving_copies(inbound, document, index, sending, true))
      }
    }
  }

  messages
}

fn first_sending(part: SentPart) -> Sending { Sending { lines: part.lines, fate: part.fate } }

pub fn shows_header(sending: Sending) -> Bool {
  sending.fate is not (:lost | :garbled(:bad_header))
}

// Once the desk has read a correction's header, nothing counts of what was first sent.
pub fn standing(part: SentPart) -> Sending {
  if part.correction is some(sending) and shows_header(sending) { return sending }
  first_sending(part)
}
