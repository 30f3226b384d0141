# baglist

Assembles multipart teletype bag lists and their amendments, and shows a transfer desk which bags to
expect on each onward flight. It can also issue a fresh, consolidated list, and reconcile the bags
that were loaded with those expected.

Build it with `stet build -o baglist`.

    ./baglist show [FILE...]
    ./baglist issue [--inbound FLIGHT] [--limit N] [FILE...]
    ./baglist reconcile --scans SCANS [--onward FLIGHT] [FILE...]

Each reads standard input if there's no FILE. Nothing is saved between runs, so give it all the
messages so far, in any order.

## An example
Save this as traffic.txt. The second part's tags come under the first part's last heading.

    LIST EK202/07JAN PART 1
    ONWARD EK600/08JAN
    0176100001/2
    ONWARD EK510/08JAN
    END PART 1

    AMEND EK202/07JAN NO 1 PART 1
    REROUTE EK510/08JAN
    0176100002
    END LAST PART 1

    LIST EK202/07JAN PART 2
    0176100003 0176100020
    END LAST PART 2

`./baglist show traffic.txt` prints:

    EK510/08JAN: 3 bags
      0176100002 from EK202/07JAN
      0176100003 from EK202/07JAN
      0176100020 from EK202/07JAN

    EK600/08JAN: 1 bag
      0176100001 from EK202/07JAN

    Lists
      EK202/07JAN: complete, with 1 amendment

Bags with no heading are shown under `Unassigned`, and bags listed for two flights under `Disputed`.
`Lists` names any missing parts and waiting amendments.

`./baglist issue traffic.txt` prints this, in as many parts as `--limit` requires (1,000 characters
each by default). It refuses a list that's waiting for something or in doubt, has an unassigned or
disputed bag, or differs from a list that it replaces.

    FRESH EK202/07JAN AFTER 1 PART 1
    ONWARD EK510/08JAN
    0176100002/2
    0176100020
    ONWARD EK600/08JAN
    0176100001
    END LAST PART 1 CHECK 33956

## Messages
A message has a header, then lines of headings or tags, and then an end line.

| Line | Meaning |
|-|-|
| `LIST EK202/07JAN PART 1` | Begins a part of that inbound flight's list. |
| `AMEND EK202/07JAN NO 3 PART 1` | Begins a part of its third amendment. They're numbered from 1. |
| `FRESH EK202/07JAN AFTER 3 PART 1` | Begins a part of a list that includes amendments 1 to 3. Later ones apply to it. |
| `LIST EK202/07JAN PART 2 COR` | Any header may end with `COR`, which marks a correction. Any other word there garbles it. |
| `FOLLOWS 0176100020` | Straight after the header of a fresh list's later part, names the tag that the part before it ends with. `issue` always writes it, and a part without it isn't checked. |
| `ONWARD EK510/08JAN` | In a list, the tags that follow go on that flight. |
| `ADD EK510/08JAN`, `DELETE`, `REROUTE EK510/08JAN` | In an amendment, what to do with the tags that follow. |
| `0176100001 0176100005/3` | Tags of ten digits. `/3` makes a range of three, and a count is from 1 to 999. |
| `SEAL 04711` | Just before a fresh list's `END LAST`, gives the check of the whole list's bags. Anywhere else, it garbles its message. |
| `END PART 1`, `END LAST PART 1` | Ends the part, and says whether it's the last. |
| `END PART 2 CHECK 04711` | Any end line may finish with a check of exactly five digits. `issue` always writes one. |

A message with a garbled line or a wrong check is dropped whole, and reported on standard error. It
counts as missing until it's sent again.

The header of a message with a wrong check is still believed. So if the damage is to its flight or
number, a part that was never sent is awaited, and a resend doesn't clear that. Such a copy has to be
taken out of the input.

Copies of a part are one version if they differ only in how the same tags, in the same order, are
grouped into ranges, in their checks, or in one lacking `FOLLOWS` or `SEAL`. Either line counts if any
copy has it. Any other difference makes two versions, and neither is used.

## Corrections
To mend a slip, a station sends the whole part again, with `COR` at the end of its header. With this
beside traffic.txt, 0176100021 is expected in place of 0176100020:

    LIST EK202/07JAN PART 2 COR
    0176100003 0176100021
    END LAST PART 2

A correction replaces every copy of that part that lacks `COR`, even if they came in two versions,
and whether they come before or after it. Their tags, headings and `FOLLOWS` lines no longer count,
nor whether they were last. With no other copy, a correction is simply that part. All three commands
work from the corrected parts, with no remark, and `issue` never writes `COR`.

- A correction replaces no other part, list or amendment. So a fresh list that was issued with the
  slip in it is then reported as differing, and needs correcting too.
- An incomplete list or amendment that has a correction, even a dropped one, gets its usual remarks
  although a fresh list stands for it.
- A check covers the word `COR`. A correction that's garbled or wrongly checked is dropped and
  reported. If its header is readable, its part counts as missing until a good correction comes.
- **A part can be corrected only once.** Messages come in any order, so nothing says which of two
  corrections is later. Two that differ are two versions, and neither is used until the wrong one is
  taken out of the input. A dropped correction beside a good one is taken for a bad copy of it,
  unless it has a check (see Checks).
- A correction whose header is unreadable, or has lost its `COR`, replaces nothing. One whose header
  is damaged so as to name another part counts against that part, even if its check is wrong, and has
  to be taken out of the input.

## Checks
Take the message's words from its header up to but excluding `CHECK`, as written, in capitals, joined
by single spaces. Start from 0. For each character, multiply by 256, add its ASCII code, and keep the
remainder on dividing by 99991. Write the result as five digits. This gives 02631:

    LIST EK202/07JAN PART 1 ONWARD EK510/08JAN 0176100001/3 END LAST PART 1

A check always catches one changed digit, but doesn't say where. If it was in the header, what looks
like a bad copy of a part is another message. So a dropped message whose end line has a check gets a
line under `Lists`, once for each part, unless that part is missing or came in two versions:

    amendment 1: a dropped copy of part 1 may be another message

The good copy is still used, but the list is held up as by a missing part. The line goes once a good
message for that inbound flight has the same words before its check, or words that give the dropped
one's check. So resend the message word for word, or take the dropped copy out of the input. There's
no line if the dropped message lacks `COR` and its part has a correction.

## Seals
When `issue` needs several parts, the last has a seal, so that parts of different issues don't pass
for one list. If it doesn't fit there, a further part has just `FOLLOWS` and the seal. Its digits are
the check of the list's tags in the order sent, each followed by its flight, if any, as `show` writes
it:

    0176100001 EK510/08JAN 0176100002 EK510/08JAN

An otherwise complete fresh list whose seal is wrong is incomplete, with the remark
`its seal doesn't match`. One with no seal, or with a correction, isn't checked.

It may be the only sign that a correction was lost. So the remark is given even beside a complete list
that's as far on or further, unless that's a fresh list with a higher `AFTER` number. The complete list
still decides the bags, and the two aren't compared. But the remark is outstanding, `show` exits with
1, and `issue` refuses that list.

To get rid of it, do one of these. Further amendments, or a correction of the original, don't clear it.
- Take that fresh list's parts out of the input, and put in all the parts of its latest issue.
- Have every part of the latest issue sent as a correction, and take out any old part after its last.
- Get a complete fresh list with a higher `AFTER` number.

The new list is then compared as usual, so a lost correction shows as a change until it's resent.

**Don't just add a resend.** Beside a complete list that's as far on, an uncorrected fresh list with a
part missing, a part in two versions or a break gets no remark, and its seal isn't checked. So a resend
that differs from a part in the input makes the remark go, and leaves the old list in use.

## A fresh list that differs
If the list in use is a complete fresh one, it's compared with earlier complete lists that complete
amendments bring to the same amendment number: the earliest, and every other that has a correction.
The original is earlier than `AFTER 0`. The fresh list decides the bags, but each distinct change gets
a line under `Lists`, by tag and then from the earliest list:

    fresh list after 0 changes 0176100003 from EK510/08JAN to unlisted

A complete, corrected list or amendment that it replaces, and that no comparison takes in, gets a line
too, until the list or amendments that a comparison needs have come:

    amendment 1: its correction can't be compared

After either, `show` exits with 1 and `issue` refuses that list. A change stays until the wrong
messages are corrected or taken out of the input.

## Reconciling
SCANS is a file in time order. Each line has `LOAD` or `OFFLOAD`, a flight, and one or more tags or
ranges. `LOAD` puts each bag aboard that flight and takes it off any other. `OFFLOAD` takes a bag off
only if it's aboard that flight. Blank lines are ignored, and any other line is dropped whole and
reported on standard error. So is a last line with no line end, as the file may have been cut short.
Save this as scans.txt:

    LOAD EK510/08JAN 0176100002 0176100020
    LOAD EK600/08JAN 0176100001/3
    OFFLOAD EK600/08JAN 0176100002/2
    LOAD EK510/08JAN 0176100002

`./baglist reconcile --scans scans.txt traffic.txt` prints:

    EK510/08JAN: hold, 2 of 3 loaded
      0176100003 missing, from EK202/07JAN

    EK600/08JAN: clear, 1 of 1 loaded

Each flight with a bag expected, disputed or aboard gets a block, and `--onward` keeps only one. The
count is of its expected bags that are aboard it, out of all its expected bags. Each bag that's aboard
it or listed for it gets the first of these lines that fits, if any.

| The bag | After its tag |
|-|-|
| is named by a waiting amendment | `query, amendment 2 of EK202/07JAN is waiting` |
| is disputed | `query, listed for EK510/08JAN and EK600/08JAN` |
| is unassigned | `query, unassigned` |
| is on no list, and something is outstanding | `query, not listed yet` |
| is on no list | `offload, not listed` |
| is expected on another flight | `offload, expected on EK600/08JAN` |
| is aboard another flight | `missing, aboard EK600/08JAN` |
| is aboard no flight | `missing, from EK202/07JAN` |

A waiting amendment is any, whole or not, that its list doesn't include yet. It names every tag in
its parts that have come readable and in one version. If several name a bag, the line gives the first
by inbound flight, then by number.

A flight is `hold` if it has any line. Otherwise it's `provisional` if anything is outstanding, and
else `clear`. A missing part could name any flight, so these count for every flight, and come in a
last block, `Outstanding`:
- each list that isn't up to date, has a copy, a correction or a seal in doubt, or is changed by a
  fresh list, as `show` gives it under `Lists`
- the number of unassigned bags
- `a message has no readable header`
- `a scan was dropped`

A disputed bag, a skipped tag or a garbled message that's been replaced isn't outstanding in itself.

## What can still pass
A flight can be clear with the wrong bags after any of these.

Damage that isn't noticed:
- In a message with no check, anything that leaves every line readable: a lost line, a changed digit,
  or a dropout that joins two messages with the same part number. The same goes for a message that
  has also lost the whole of its `CHECK` and digits.
- In a checked message, a lost line or other wider damage that happens to give the same check, as
  about one case in 100,000 does.
- A message that's lost altogether, if nothing else shows that it was sent, such as the latest
  amendment or a correction.
- A mistake made before the check was worked out, or a change by someone who works it out again.
- A scan file that's cut just after a line end, or a scan that's damaged but readable.

A dropped message that's really another one, but is reported only on standard error:
- It has no check, or has lost its end line or the start of it, as when a dropout swallows most of the
  latest amendment.
- It lacks `COR`, and names a part that has a correction.
- It names a missing part of an uncorrected list or amendment that the list in use stands for.
- One of that inbound flight's good messages happens to give its check.

Parts and versions:
- Parts of different issues, if the list has a correction, or its last part has no seal, as from an
  older version of this program, or the seal matches by chance.
- A missing part, a part in two versions or a break, in an uncorrected list or amendment that the list
  in use stands for. It isn't remarked on, any seal isn't checked, and it isn't compared.
- A wrong seal, once a complete fresh list with a higher `AFTER` number has come.
- An amendment's skipped tag, or a bag that one amendment reroutes twice, where the lower heading wins.

## Exit codes
| Code | Meaning |
|-|-|
| 0 | All is well. For `reconcile`, some flight is printed, and all that are printed are clear. |
| 1 | There's output, if any was possible, but something is missing, garbled, in doubt, unassigned, disputed, skipped, changed by a fresh list or refused. For `reconcile`, no flight is printed, or one isn't clear. |
| 2 | The command line is wrong, or a file can't be read. |
| 3 | The output couldn't be written. |
| 141 | The output's reader went away, as after `\| head`. |

## What's proved, and what's tested
The proofs begin with the messages and scans as they were read. They end with each flight's set of
bags for `show`, with the messages' text for `issue`, and with each flight's status, counts and bags
that have lines for `reconcile`. They say nothing of a run that panics or runs out of memory.

Two things limit the rules below:
- **Only one list is in use for each inbound flight.** It's the latest complete one, original or
  fresh, or else the latest of which a part has come. A bag is *listed* for a flight if a list in use,
  as amended, names that flight for it. What other lists say doesn't count.
- **A complete fresh list is trusted over what it replaces.** If the earlier list or one of its
  amendments is incomplete, the two aren't compared. That holds the list up only if a correction would
  be left out.

A copy that a correction has replaced doesn't count as having come. These are proved for every input.

Bags and headings:
- No bag is expected on two onward flights. A flight's bags are exactly those that are listed for it
  and for no other.
- Each tag gets the nearest heading above it, even from an earlier part. With no heading, it gets no
  flight from there.
- A heading never carries across a part that's missing or came in two versions, out of a part that's
  marked `LAST`, or into one whose `FOLLOWS` line doesn't fit. It does carry from one surplus part to
  the next, after the last, though that list is incomplete.
- A range is read with the tag and count that are written, and expands to exactly that many
  consecutive tags. Abbreviating tags loses and invents none, and a range reads back as it's written.

Lists and amendments:
- A list or an amendment is complete exactly when its last part and all those before it have come,
  in one version, no other has come even garbled, and each `FOLLOWS` line names the tag that the
  part before ends with. Any seal also has to match, unless a part has a correction.
- The latest complete list is the one that's amended. Until there is one, amendments wait. They're
  applied in order, up to the first that hasn't come whole, and each bag ends up as their headings say.
- A list is up to date exactly when it's complete and includes every amendment that's known of,
  whether from a part of that amendment or from a fresh list's header, each list or amendment that
  has a correction is complete, and a later complete list replaces any list that fails only its seal.
- A list is held up exactly when it isn't up to date, a correction can't be compared, or a dropped
  copy may be another message, as Checks describes.

Fresh lists and checks:
- A fresh list is compared as "A fresh list that differs" describes. Its changes are exactly the bags
  that differ from each list that it's compared with, each with its flights in both.
- The messages that `issue` writes for a list are numbered from 1, spell out the same bags on the same
  flights, end with the check of their own text, and are within the limit. The last of several has the
  seal of those bags.
- While a fresh list is incomplete only because of its seal, some list is held up, and so no flight is
  clear, unless that inbound flight has a complete fresh list with a higher `AFTER` number.
- A list is refused if it's held up, has an unassigned or disputed bag, or differs from a list that
  it's compared with. Any other is issued if the limit is at least 172, or 150 for a list of up to a
  million bags.
- Changing one digit of a text to another always changes its check.

Resends and corrections:
- The order of the messages that were read, and repeats of them, make no difference to which bags
  there are, where they come from or which flights they're listed for.
- Once a correction's header has been read, the copies of its part that lack `COR` make no such
  difference either.
- A good correction is used as its part, unless another correction of that part differs. If only
  dropped ones have come, the part is missing. Every copy of a part with no correction still counts.
- Once a correction's header has been read, some list is held up, and so no flight is clear, unless a
  good correction of that part has come and its list or amendment is used or compared.
- How a part's tags are grouped into ranges makes no difference, so long as their order is the same.
- Resending a part in the same version changes no tag or heading of its list or amendment, nor whether
  that's complete, unless its `FOLLOWS` line or its seal doesn't fit.

Reconciling:
- A bag is aboard a flight exactly when it was loaded there, and hasn't since been offloaded from it
  or loaded on another. So no bag is aboard two flights.
- A clear flight has aboard exactly the bags that `show` expects there, and nothing is outstanding.
  A flight is held exactly when it has a line, and any other is clear unless something is outstanding.
- A flight gets a block exactly when a bag is listed for it or aboard it, unless `--onward` names
  another. Only those bags get lines there. Each gets one unless it's expected there, aboard, and
  named by no waiting amendment.
- A flight's counts are of the bags that `show` expects there, whatever was scanned, and of those of
  them that are aboard.
- A line says to offload a bag only if it's aboard that flight, isn't listed for it, and is named by
  no waiting amendment. It can say so while a list is still outstanding.

Checked on every run: a list that held a `DELETE` or `REROUTE` heading would stop the program. The
reader drops such a message as garbled, which is only tested.

Only tested:
- Reading text into messages, apart from ranges, and noticing that one is garbled. That includes
  reading `COR` and `SEAL`, gathering the words and check of a good or dropped message, and dropping
  it if the check is wrong.
- Reading scans, apart from ranges, and dropping a line that isn't one or has no line end.
- Otherwise, which of the table's lines a bag gets and what that names. Also the order of blocks and
  lines, and what the `Outstanding` block says.
- How a flight is written, and so that a fresh list reads back with the same bags and passes its checks
  and its seal.
- That a resend in other words leaves the whole report as it was.
- That parts issued at different limits count as a whole list only if they have all its bags, and
  parts of different issues only if it's one that was issued.
- Printing the reports, the wording and order of what's awaited or in doubt and of a fresh list's
  changes, giving each of those once, and reporting what an amendment skipped.
- The command line, which lists `issue` is run on, and the exit codes.

The bags shown, each list's state, wrong seals and changes, and whether anything needs attention are
also compared with a separate model. Its traffic has fresh lists with right and wrong seals, and parts
that are lost, garbled, wrongly checked, sent again, reworded, sent in two versions, repeated and
shuffled, and corrections that fare likewise. So is the whole of `reconcile`'s report, with stray and
garbled scans, except that an outstanding list's lines are taken from `show`. Scripts run 300,000
bags, 20,000 corrections and 20 MB of blank lines through each command, try 580,000 changes, 20,000
doubtful copies and 100 wrong seals, alone and beside complete lists, and issue a million bags at a
limit of 150.
