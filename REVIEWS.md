# Reviews

## 2027-01-07, at e6d3aeb
One bug found. The examples use these files:

    list                          scans
    LIST EK202/07JAN PART 1       LOAD EK510/08JAN 0176100001/2
    ONWARD EK510/08JAN
    0176100001/2                  fresh
    END LAST PART 1               the output of `baglist issue list`

### Bug: a good correction is ignored without a word, once a fresh list has been issued
The station mends the flight, and says that part 1 wasn't the last after all. Save this as `cor`:

    LIST EK202/07JAN PART 1 COR
    ONWARD EK600/08JAN
    0176100001/2
    END PART 1

Run `baglist reconcile --scans scans list fresh cor`.

- **Right answer:** EK510/08JAN isn't clear, something says why, and the exit code is 1. The station
  has moved both bags off that flight, and part 2 is still to come. README.md says that "a fresh list
  that was issued with the slip in it is then reported as differing". Its other sentence, "with no
  such list, nothing is compared", describes what happens, but no desk would want this flight cleared.
- **What it did:** printed `EK510/08JAN: clear, 2 of 2 loaded`, with exit code 0 and nothing on
  standard error. `show` says `complete` with both bags on EK510/08JAN, and `issue` writes the wrong
  list again with a good check. Both exit with 0.

Without `fresh`, the flight is held. If `cor` ends with `END LAST PART 1`, the difference is reported.
But that warning vanishes again, and the flight is clear with exit code 0, on adding either of these:
- a second correction that has `0176100001/3`, though both put the bags on EK600/08JAN
- a `LIST EK202/07JAN PART 2`, which is then after the last part

A correction of an amendment that the fresh list includes is ignored in the same way, if it leaves
that amendment incomplete.

### For the owner to decide
These follow README.md or NOTES.md, but could hurt. I saw each one.

In these, `reconcile` says `clear` and exits with 0, though the station's latest word wasn't used:
1. **A fresh list hides trouble in what it stands for.** Beside `list fresh`, a garbled correction
   gets only a line on standard error. A second version of part 1 gets nothing, and nor does a
   correction of the fresh list that leaves it incomplete. `show` is also silent about a corrected
   amendment if only the fresh list is given with it. Should these be outstanding?
2. **A damaged message passes for a bad copy of a good one.** There's a line on standard error, but
   none in the report. Should a wrong check be outstanding until someone has looked at it?
   - A checked amendment 2 that deletes a bag arrives as `NO 1`, and amendment 1 has already come.
   - A checked correction loses its `COR`, or a correction's `COR` slips to the next line.
   - A second correction comes garbled, beside a good first one.
   - A dropout joins a list's part 1 to an amendment's part 1, and only the list is resent.
3. **A skipped tag isn't outstanding.** An amendment names 0176100002 with no heading, or reroutes an
   unlisted bag to EK510/08JAN. `show` remarks on it and exits with 1, but `reconcile` says nothing.
   After the first, `issue` still writes the list, with a warning.

And these:

4. **A correction can't be corrected.** Two that differ lose the part until one is cut out by hand,
   though the ticket calls a correction the station's latest word. This is NOTES.md's open question.
   Nor can a correction withdraw a surplus part, so that list stays incomplete.
5. **A correction with a wrong check can knock out another flight's part.** With EK202 damaged to
   EK203, EK203's good part 1 goes missing, and stays so after the correction is resent.
6. **`reconcile` says `offload` while the list is in doubt.** With `list fresh` and a complete
   correction to EK600/08JAN, bags that are rightly aboard EK600/08JAN get
   `offload, expected on EK510/08JAN`. Likewise if an incomplete later fresh list names EK600/08JAN.
   `Outstanding` does show the doubt. Should these lines be queries?
7. **Damage to an unchecked message passes.** `/2` changed to `/3` invents a bag, with exit code 0.

### What else was tried, with no fault found
- 6,000 random inputs against a model written for this review, with amendments, fresh lists,
  corrections, wrong checks, resends and gaps, but no `FOLLOWS` lines. Bags, `show`'s exit code and
  flight statuses agreed, and issued lists read back. With bytes damaged at random, none panicked.
- A five-part issued list with each line lost, each digit changed, and cut short at each character:
  none of the 1,052 gave a wrong report with exit code 0.
- The edges of tags, counts, flights and 64-bit part and amendment numbers. Case, tabs and CR CR LF
  are read. Bare CR line ends and no-break spaces are reported as garbled.
- Empty input, a folder, a link, the same messages twice, `issue` piped into itself, and a full or
  closed output.
- 200,000 each of tags in a part or a line, headings, amendments, fresh lists, inbound flights, gaps
  and repeats, and two million bags in ranges: at most 1.5 s a command. One bag listed for 5,000
  flights took `reconcile` 4 s.

## 2027-01-07, second review, at 5eb2b1a
Two more bugs found. The code hasn't changed, so the one above is still open. `list`, `scans` and
`fresh` are as above.

### Bug: parts issued before and after a correction pass for a whole list, and lose a bag
A correction moves 0176100002 from EK600/08JAN to EK510/08JAN:

    first                               moved
    LIST EK202/07JAN PART 1             LIST EK202/07JAN PART 1 COR
    ONWARD EK510/08JAN                  ONWARD EK510/08JAN
    0176100001 0176100003 0176100005    0176100001/3 0176100005
    0176100007 0176100009 0176100011    0176100007 0176100009 0176100011
    ONWARD EK600/08JAN                  ONWARD EK600/08JAN
    0176100002 0176100020               0176100020
    END LAST PART 1                     END LAST PART 1

The list is issued before the correction comes, and its part 2 is lost on the way. The sender runs
`issue` again, now with the correction, and resends that part:

    baglist issue --limit 150 first       | sed '/^$/,$d' >  received
    baglist issue --limit 160 first moved | sed '1,/^$/d' >> received
    baglist show received

- **Right answer:** the list is incomplete, with exit code 1. Both issues have 0176100002, and these
  two parts don't. NOTES.md's rule 5 says that parts issued at different limits "never pass for a
  whole list with bags left out", and README.md says the same.
- **What it did:** showed 7 of the 8 bags and `complete`, with exit code 0 and no warning. With those
  seven loaded, `reconcile` calls both flights clear. With 0176100002 rightly aboard EK510/08JAN, it
  says `offload, not listed`.

The same happens if both limits are equal. At the default limit, I moved one random bag of 200 and took
one random part from the second issue: 24 of 1,000 tries lost the bag with exit code 0. A receiver who
also has `first` is warned.

### Bug: a complete correction of one fresh list is ignored without a word, once there's a second
    amend                               cor
    AMEND EK202/07JAN NO 1 PART 1       FRESH EK202/07JAN AFTER 0 PART 1 COR
    ADD EK700/08JAN                     ONWARD EK600/08JAN
    0176100009                          0176100001/2
    END LAST PART 1                     END LAST PART 1

    baglist issue list fresh amend > fresh1
    baglist reconcile --scans scans --onward EK510/08JAN list fresh amend fresh1 cor

- **Right answer:** the difference is reported, EK510/08JAN isn't clear, and the exit code is 1. The
  station has moved both bags off that flight, and README.md says that "a fresh list that was issued
  with the slip in it is then reported as differing". Comparing only with the earliest list is what an
  earlier ticket asked for, but that was before corrections, so the owner may need to change that rule.
- **What it did:** printed `EK510/08JAN: clear, 2 of 2 loaded`, with exit code 0 and no warning. `show`
  and `issue` also keep both bags there, and exit with 0.

Unlike in the first review's bug, every list and amendment here is complete. Leave out either `list`
or `fresh1`, and the difference is reported.

### For the owner to decide
The documents allow these, but they could hurt. I saw each one.

8. **An amendment can reroute one bag to two flights.** The lower heading wins with no remark, and that
   flight can be clear. Under two `ONWARD` headings, the bag would be disputed.
9. **A dropout can swallow the latest amendment.** `LIST EK202/07JAN PART 2` is followed by
   `017610END LAST PART 1`, the end of an amendment that deletes a bag. Once part 2 is resent, the
   flight is clear with exit code 0. This is like item 2, but the part numbers needn't match.
10. **A scan file that's cut short can clear a flight.** `0176100001/25` cut to `0176100001/2`, with no
    line end, hides 23 stray bags. Should an unfinished last line be a dropped scan?
11. **With no traffic at all, `reconcile` says to offload every bag,** with no `Outstanding` block.
12. **`issue` can't mend a list that it has sent.** To the receiver, a changed part is a second version,
    even if only the limit changed. Adding `COR` by hand breaks the checks, and then no bags are shown.
13. **`issue` writes a list beside a correction whose header is garbled,** as in `PART 1 CQR`. It warns
    and exits with 1, but the uncorrected list goes out with a good check.
14. **A correction can't fully mend a slip in an end line's part number.** Its bags are used, but every
    flight stays provisional for `a message has no readable header` until the old copy is cut out.
    Teletype framing (`ZCZC`, `NNNN`) between messages has the same effect.
15. **`issue --inbound A --inbound B` issues only B,** with exit code 0. `reconcile` refuses a repeat.

### What else was tried, with no fault found
- 20,000 random inputs against a new model, with `FOLLOWS` lines that fit, break, conflict or are left
  out, and with corrections, shared bags and tags either side of serial 999999. It agreed on `show`'s
  bag and change lines, the bags, checks and sizes that `issue` writes, and `reconcile`'s flight
  blocks, with and without `--onward`.
- Every possible single dropout in three checked messages, with a later amendment intact: none of the
  23,871 gave a wrong report with exit code 0. Nor did 1,000 mixes of one list issued at two limits.
- Input, output and named pipes that stall for 130 s, non-blocking pipes, a terminal, signals during a
  read, and a full or closed standard error.
- Odd option values and file names, and 20,000 files with only 64 allowed open.
- 200,000 each of deletions, skipped tags, changes, waiting amendments, garbled messages, corrected
  parts with `FOLLOWS`, offloads and dropped scans: at most 0.5 s a command.
