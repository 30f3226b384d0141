# Notes

## Open questions
SPEC.md is a brief, so these were decided here. The owner may want them otherwise.

- **What do the messages look like?** SPEC.md gives no format, so README.md defines an invented one.
  It isn't IATA's, and has no address lines.
- **What is the message limit?** It's 1,000 characters unless `--limit` says otherwise. A line's end
  counts as one character, as it's printed, so leave room if the circuit sends CR LF.
- **Which flight wins when a bag is listed for two?** Neither. The bag is shown as disputed until an
  amendment settles it, since a guess could put it on the wrong aircraft.
- **Which copy wins when a part comes in two versions?** Neither. The part counts as missing until
  the wrong copy is taken out of the input, or a later fresh list replaces it.
- **Does rerouting a bag that isn't on the list add it?** No. That's reported and skipped.
- **Should senders end each message with a checksum?** Without one, damage that leaves every line
  readable passes with exit code 0, and can lose a bag or put it on the wrong flight. That's a lost
  line, a changed digit, or one dropout that joins the start of a message to the end of another with
  the same part number. Requiring one would catch these, but refuse all traffic in today's format.
- **Should a fresh list be checked against what it replaces?** It isn't. A whole one wins silently,
  even if the original and its amendments are in the input and say otherwise. Reporting that would
  catch a damaged fresh list, but also flag one that's meant as a correction. Nor can `FOLLOWS` always
  tell apart two issues with the same amendment number that were made from different bags.

## Rules that must always hold
1. No bag is expected on two onward flights.
2. A heading applies to the tags after it, even in the next part, but never across a missing part.
   Those tags stay unassigned until a new heading appears.
3. A range stands for exactly as many consecutive tags as it states.
4. An amendment changes nothing until its list is complete, and then amendments apply whole and in
   the order of their numbers.
5. A fresh list has the same bags on the same flights, and none of its messages is over the limit.
   Parts that were issued at different limits never pass for a whole list with bags left out.
6. The order in which messages arrive, and repeats of them, make no difference to the bags shown.

## Other rules
- A list is known by its inbound flight and date. Dates have no year, and a tag is one bag throughout
  a run, so don't mix in traffic old enough for its tags to have been reused.
- Case, spacing, blank lines and a flight number's leading zeros don't matter. Flights sort by
  airline and number, and then by date.
- A message can't begin in one file and end in the next.
- A range can't run past serial number 999999, the last six digits, into another issuer's tags.
- An incomplete list's bags are shown as far as they've come, without its amendments.
- A part numbered after the last one makes its list or amendment incomplete, even if it's garbled.
- A bag that's unassigned in one place and under a heading in another takes that heading's flight.
  But a list is issued only if it names a flight for each of its own bags.
- An amendment changes only its own inbound flight's list. Adding a bag that's listed for another
  flight makes it disputed, and rerouting is what moves it.
- An amendment's tag is reported and skipped if it has no heading, or is to be deleted but isn't on
  the list. The rest of the amendment applies, and the list can still be issued.
- The latest complete list, original or fresh, is the one that's amended. If none is complete, the
  latest of which a part has come, readable and in one version, is shown.
- An incomplete fresh list holds nothing up if the amendments that it includes have all been applied.
- Each part of a fresh list repeats the heading that it begins under.
- A garbled message that has been replaced is still reported, but doesn't change the exit code. One
  with an unreadable header always gives exit code 1, and holds up no list, as it names none.
- An end line with another part number than the header above it counts as a second message with an
  unreadable header, though it may just be that a digit is garbled. The lower of the two parts is
  awaited.
- A header is recognized by its first word, or by ending with a flight's date and a part number. If
  both are garbled, and the message before has no readable end line and the same part number, the
  two count as one message.
- Nothing can show that the latest amendment was lost altogether, so its list looks up to date.
