# Notes

## Rules that must always hold
1. No bag is expected on two onward flights.
2. A heading applies to the tags after it, even in the next part, but never across a missing part.
   Those tags stay unassigned until a new heading appears.
3. A range stands for exactly as many consecutive tags as it states.
4. An amendment changes nothing until its list is complete, and then amendments apply whole and in
   the order of their numbers.
5. The order in which messages arrive, and repeats of them, make no difference to the bags shown. Nor
   does a resend with the same meaning, unless its `FOLLOWS` line or its seal shows a break.
6. A checked message with one digit changed to another is never used.
7. No bag or heading is ever taken from a copy that a correction has replaced.
8. A list that `issue` writes has the same bags on the same flights, and each of its messages is
   within the limit and passes its check.
9. Parts that were issued at different limits never pass for a whole list with bags left out. Nor do
   parts of any two issues pass for a list that wasn't issued, unless there's a correction among them
   or a seal matches by chance.
10. A fresh list never differs unreported from a list that it's compared with.
11. A flight is never clear unless the bags aboard it are exactly those that `show` expects there, and
    nothing is outstanding. A correction with a readable header is outstanding until it, or a good
    correction of the same part, is used or compared. So is a fresh list that's incomplete only because
    of its seal, until a later complete fresh list replaces it.
12. No bag is aboard two flights. Whatever was scanned, every bag that `show` expects, or that's aboard,
    is counted as loaded or has a line.

## Other rules
Neither SPEC.md nor README.md gives these.

### Reading messages
- A list is known by its inbound flight and date. Dates have no year, and a tag is one bag throughout
  a run, so don't mix in traffic old enough for its tags to have been reused.
- Case, spacing, blank lines and a flight number's leading zeros don't matter, in messages or scans,
  except that a check covers the zeros as written. Flights sort by airline and number, and then by date.
- A message can't begin in one file and end in the next.
- A range can't run past serial number 999999, the last six digits, into another issuer's tags.
- A header is recognized by its first word, or by ending with a flight's date and a part number,
  with or without `COR`. If both are garbled, and the message before has no readable end line and the
  same part number, the two count as one message.
- An end line with another part number than the header above it counts as a second message with an
  unreadable header, though it may just be that a digit is garbled. The lower of the two parts is
  awaited, except that a correction always counts against the part in its header.
- A malformed check is a garbled end line. A message that's garbled in another way is reported for
  that, and not for its check.
- A dropped message has a check if a line of it that begins with `END` finishes with `CHECK` and five
  digits, whatever else is wrong with that line. A good message can account for it even if that has no
  check, or has been replaced by a correction.
- A garbled message that has been replaced is still reported, but doesn't change the exit code unless
  it may be another message. One with an unreadable header always gives exit code 1, and holds up no
  list, as it names none.

### Parts, lists and amendments
- An incomplete list's bags are shown as far as they've come, without its amendments.
- A part that comes in two versions counts as missing until the wrong copy is taken out of the
  input, or a later fresh list replaces it. A correction settles it too, unless the two versions are
  themselves corrections.
- A correction can't withdraw a part. If it makes its own part the last, any later part that has come
  is after the last. The next part's `FOLLOWS` line has to fit the corrected part.
- A heading carries from one surplus part to the next, after the last, though that list is incomplete.
- A `FOLLOWS` line shows a break if the part before ends with a heading, whatever tag is above that.
- A seal is checked in a list of one part too, though `issue` writes none there. A wrong one, unlike a
  wrong `FOLLOWS` line, stops no heading from carrying.
- A bag that's unassigned in one place and under a heading in another takes that heading's flight.
  But a list is issued only if it names a flight for each of its own bags.
- An amendment changes only its own inbound flight's list. Adding a bag that's listed for another
  flight makes it disputed, and rerouting is what moves it.
- An amendment's tag is reported and skipped if it has no heading, or is to be deleted or rerouted
  but isn't on the list. The rest of the amendment applies, and the list can still be issued.
- An amendment is known of once a part of it has come, even garbled, or a fresh list's header counts it.
- A list's remarks come in this order: what's missing or waiting, corrections that can't be compared,
  dropped copies that may be other messages, skipped tags, and changes.

### Fresh lists
- A fresh list's changes are reported even if a later amendment undoes them. `issue` names the first
  and counts the other bags, ahead of any other reason to refuse. What was skipped by the amendments
  that a fresh list includes isn't reported.
- A fresh list includes the amendments up to the number in its header, even while it's incomplete. So
  when it's the list that's shown, those aren't waiting.
- Each part of a fresh list repeats the heading that it begins under.
- The limit includes the check, and counts a line's end as one character, so leave room if the
  circuit sends CR LF.

### Reconciling
- Only LF ends a scan's line, so a last line that stops after the CR of CR LF is dropped. One that's
  garbled as well is reported for that.
- A dropped scan stays outstanding until its line is mended or taken out. Scanning the bags again
  doesn't clear it. Blank lines count towards its line number.
- A waiting amendment names a tag even if that has no heading, or is in a part after the last. It
  gives no flight a block, and a bag that's neither listed for a flight nor aboard one gets no line.
- `--onward` leaves `Outstanding` whole.
- `reconcile` refuses an option that's given twice, so that no scan file is silently left out. SCANS
  can't be `-`.
