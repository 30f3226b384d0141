# Notes

## Open questions
SPEC.md is a brief, so these were decided here. The owner may want them otherwise.

- **What do the messages look like?** SPEC.md gives no format, so README.md defines an invented one.
  It isn't IATA's, and has no address lines.
- **What is the message limit?** It's 1,000 characters unless `--limit` says otherwise. A line's end
  counts as one character, as it's printed, so leave room if the circuit sends CR LF.
- **Which flight wins when a bag is listed for two?** Neither. The bag is shown as disputed until an
  amendment settles it, since a guess could put it on the wrong aircraft.
- **Which copy wins when a part comes in two versions?** Neither. The part counts as missing until
  the wrong copy is taken out of the input, or a later fresh list replaces it.
- **Does rerouting a bag that isn't on the list add it?** No. That's reported and skipped.

## Rules that must always hold
1. No bag is expected on two onward flights.
2. A heading applies to the tags after it, even in the next part, but never across a missing part.
   Those tags stay unassigned until a new heading appears.
3. A range stands for exactly as many consecutive tags as it states.
4. An amendment changes nothing until its list is complete, and then amendments apply whole and in
   the order of their numbers.
5. A fresh list has the same bags on the same flights, and none of its messages is over the limit.
6. The order in which messages arrive, and repeats of them, make no difference to the bags shown.
