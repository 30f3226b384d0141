# baglist

A hub's transfer desk gets each inbound flight's bag list by teletype, in numbered parts, and then
amendments to it. The parts can come late, twice, garbled or not at all. `baglist` puts them together,
and has three commands:

- `show` prints the bags to expect on each onward flight, and what's still awaited.
- `reconcile` compares the bags that were loaded with those expected, and says which flights are clear.
- `issue` writes a fresh list with the amendments worked in, for sending on.

## Everyday use
Build the program with `stet build -o baglist`.

    ./baglist show [FILE...]
    ./baglist issue [--inbound FLIGHT] [--limit N] [FILE...]
    ./baglist reconcile --scans SCANS [--onward FLIGHT] [FILE...]

Each command reads standard input if there's no FILE. Nothing is saved between runs, so give it all the
messages so far, in any order.

### See which bags to expect
Save this as traffic.txt. It's a list in two parts, and an amendment that reroutes one bag. A heading
such as `ONWARD EK510/08JAN` applies to the tags after it, even in the next part, and `0176100001/2`
stands for two consecutive tags.

    LIST EK202/07JAN PART 1
    ONWARD EK600/08JAN
    0176100001/2
    ONWARD EK510/08JAN
    END PART 1

    AMEND EK202/07JAN NO 1 PART 1
    REROUTE EK510/08JAN
    0176100002
    END LAST PART 1

    LIST EK202/07JAN PART 2
    0176100003 0176100020
    END LAST PART 2

`./baglist show traffic.txt` prints:

    EK510/08JAN: 3 bags
      0176100002 from EK202/07JAN
      0176100003 from EK202/07JAN
      0176100020 from EK202/07JAN

    EK600/08JAN: 1 bag
      0176100001 from EK202/07JAN

    Lists
      EK202/07JAN: complete, with 1 amendment

Bags with no heading are shown under `Unassigned`, and bags listed for two flights under `Disputed`.
`Lists` names any missing parts and waiting amendments.

### Check what was loaded
Save these scans, which are in time order, as scans.txt:

    LOAD EK510/08JAN 0176100002 0176100020
    LOAD EK600/08JAN 0176100001/3
    OFFLOAD EK600/08JAN 0176100002/2
    LOAD EK510/08JAN 0176100002

`./baglist reconcile --scans scans.txt traffic.txt` prints:

    EK510/08JAN: hold, 2 of 3 loaded
      0176100003 missing, from EK202/07JAN

    EK600/08JAN: clear, 1 of 1 loaded

A flight is `hold` if any bag has a line under it. Otherwise it's `clear`, or `provisional` if
something is outstanding, such as a missing part. A last block, `Outstanding`, then says what.

### Send a fresh list
`./baglist issue traffic.txt` prints:

    FRESH EK202/07JAN AFTER 1 PART 1
    ONWARD EK510/08JAN
    0176100002/2
    0176100020
    ONWARD EK600/08JAN
    0176100001
    END LAST PART 1 CHECK 33956

A longer list is split into parts of at most `--limit` characters, 1,000 by default, and `--inbound`
picks one flight's list. `issue` refuses a list that's waiting for something or in doubt, has an
unassigned or disputed bag, or differs from a list that it replaces.

### Before you act on an answer
- Strip teletype framing, such as `ZCZC` and `NNNN`, from the input first. It's taken for a message
  with no readable header, and then no flight is clear.
- With no traffic, `reconcile` says to offload every bag. It can also say to offload a bag while a list
  is in doubt, so read `Outstanding` before you act.
- `issue` can't mend a list that it has sent. Under the same `AFTER` number, a changed part is a second
  version to the receiver, who then uses neither.
- `issue` still writes a list beside a message whose header is unreadable, and exits with 1. If you
  give it two `--inbound` options, it takes the last.
- Some damage can't be noticed at all. [What can still pass](#what-can-still-pass) lists it.

### Exit codes
| Code | Meaning |
|-|-|
| 0 | All is well. For `reconcile`, some flight is printed, and all that are printed are clear. |
| 1 | There's output, if any was possible, but something is missing, garbled, in doubt, unassigned, disputed, skipped, changed by a fresh list or refused. For `reconcile`, no flight is printed, or one isn't clear. |
| 2 | The command line is wrong, or a file can't be read. |
| 3 | The output couldn't be written. |
| 141 | The output's reader went away, as after `\| head`. |

## What's proved, and what's only tested
The proofs begin with the messages and scans as they were read. They end with each flight's bags for
`show`, with the messages' text for `issue`, and with each flight's status, counts and bags that have
lines for `reconcile`. They say nothing of a run that panics or runs out of memory.

Two things limit what they promise:
- **Only one list is in use for each inbound flight.** It's the latest complete one, original or fresh,
  or else the latest of which a part has come, readable and in one version. A bag is *listed* for a
  flight if a list in use, as amended, names that flight for it. What other lists say doesn't count.
- **A complete fresh list is trusted over what it replaces.** If the earlier list or one of its
  amendments is incomplete, the two aren't compared. That holds the list up only if a correction would
  be left out.

These rules are proved for every input. A copy that a correction has replaced doesn't count as having
come.
- **Bags.** No bag is expected on two onward flights. A flight's bags are exactly those that are listed
  for it and for no other. A range expands to exactly as many consecutive tags as it states.
- **Headings.** Each tag gets the nearest heading above it, even from an earlier part. But a heading
  never carries across a part that's missing or came in two versions, out of a part that's marked
  `LAST`, or into one whose `FOLLOWS` line doesn't fit.
- **Complete lists.** A list or an amendment is complete exactly when its last part and all those
  before it have come in one version, no other has come even garbled, and each `FOLLOWS` line fits.
  Any seal also has to match, unless a part has a correction.
- **Amendments.** They wait until their list is complete. Then they apply in order, up to the first
  that isn't complete, and each bag ends up as their headings say.
- **Holdups.** A list is *held up* in just these cases: it's incomplete; it lacks an amendment that's
  known of; a corrected list or amendment is incomplete or can't be compared; a fresh list fails only
  its seal, and no later complete one replaces it; or a dropped copy may be another message.
- **Order and resends.** The order of the messages, repeats of them and the way that a part's tags are
  grouped into ranges make no difference to the bags. Nor does a resend in the same version change a
  tag, a heading or whether its list is complete, unless its `FOLLOWS` line or its seal doesn't fit.
- **Corrections.** A good correction is used as its part, unless another correction of that part
  differs, and it replaces no other part. Once a correction's header has been read, the copies without
  `COR` make no difference to the bags. No flight is then clear until a good correction of that part
  has come, and is used or compared.
- **Fresh lists.** A fresh list's changes are exactly the bags that differ from each list that it's
  compared with.
- **Checks.** Changing one digit of a text to another always changes its check.
- **Issuing.** The messages are numbered from 1, spell out the same bags on the same flights, end with
  their own checks and are within the limit. The last of several has the seal. A list is refused if
  it's held up, has an unassigned or disputed bag, or has changes. Any other is issued if the limit is
  at least 172, or 150 for a list of up to a million bags.
- **Scans.** A bag is aboard a flight exactly when it was loaded there, and hasn't since been offloaded
  from it or loaded on another.
- **Clear flights.** A clear flight has aboard exactly the bags that `show` expects there, and nothing
  is outstanding, so no list is held up. A flight is held exactly when it has a line, and any other is
  clear unless something is outstanding.
- **Lines and counts.** Each bag that's listed for a flight or aboard it gets a line there, unless it's
  expected, aboard and named by no waiting amendment, or `--onward` names another flight. The counts are
  of the bags that `show` expects, whatever was scanned. A line says to offload a bag only if it's
  aboard that flight, isn't listed for it, and is named by no waiting amendment.

One rule is checked on every run: a list that held a `DELETE` or `REROUTE` heading would stop the
program. The reader drops such a message as garbled, which is only tested.

The rest is only tested:
- Reading messages and scans isn't proved, apart from their ranges. That includes noticing that one is
  garbled, cut short or wrongly checked, and gathering a message's words and check.
- Tests show that an issued list reads back with the same bags, and passes its checks and its seal.
  They also show that parts from different limits or issues don't pass for a list that wasn't issued,
  and that a resend in other words leaves the whole report as it was.
- The reports' wording and order are tested. So are which line a bag gets in `reconcile`, what
  `Outstanding` says, and what an amendment is reported to have skipped.
- The command line, which lists `issue` is run on, and the exit codes are tested.

The tests also compare `show` and `reconcile` with separate slow models, on random scans and on traffic
that's lost, damaged, resent, corrected and shuffled. Scripts run 300,000 bags through each command,
and issue a million.

## The rules in detail
### Messages
A message has a header, then lines of headings or tags, and then an end line.

| Line | Meaning |
|-|-|
| `LIST EK202/07JAN PART 1` | Begins a part of that inbound flight's list. |
| `AMEND EK202/07JAN NO 3 PART 1` | Begins a part of its third amendment. They're numbered from 1. |
| `FRESH EK202/07JAN AFTER 3 PART 1` | Begins a part of a list that includes amendments 1 to 3. Later ones apply to it. |
| `LIST EK202/07JAN PART 2 COR` | Any header may end with `COR`, which marks a correction. Any other word there garbles it. |
| `FOLLOWS 0176100020` | Straight after the header of a fresh list's later part, names the tag that the part before it ends with. `issue` always writes it, and a part without it isn't checked. |
| `ONWARD EK510/08JAN` | In a list, the tags that follow go on that flight. |
| `ADD EK510/08JAN`, `DELETE`, `REROUTE EK510/08JAN` | In an amendment, what to do with the tags that follow. |
| `0176100001 0176100005/3` | Tags of ten digits. `/3` makes a range of three, and a count is from 1 to 999. |
| `SEAL 04711` | Just before a fresh list's `END LAST`, gives the check of the whole list's bags. Anywhere else, it garbles its message. |
| `END PART 1`, `END LAST PART 1` | Ends the part, and says whether it's the last. |
| `END PART 2 CHECK 04711` | Any end line may finish with a check of exactly five digits. `issue` always writes one. |

A message with a garbled line or a wrong check is dropped whole, and reported on standard error. It
counts as missing until it's sent again.

The header of a message with a wrong check is still believed. So if the damage is to its flight or
number, a part that was never sent is awaited, and a resend doesn't clear that. Such a copy has to be
taken out of the input.

Copies of a part are one version if they differ only in how the same tags, in the same order, are
grouped into ranges, in their checks, or in one lacking `FOLLOWS` or `SEAL`. Either line counts if any
copy has it. Any other difference makes two versions, and neither is used.

### Corrections
To mend a slip, a station sends the whole part again, with `COR` at the end of its header. With this
beside traffic.txt, 0176100021 is expected in place of 0176100020:

    LIST EK202/07JAN PART 2 COR
    0176100003 0176100021
    END LAST PART 2

A correction replaces every copy of that part that lacks `COR`, even if they came in two versions,
and whether they come before or after it. Their tags, headings and `FOLLOWS` lines no longer count,
nor whether they were last. With no other copy, a correction is simply that part. All three commands
work from the corrected parts, with no remark, and `issue` never writes `COR`.

- A correction replaces no other part, list or amendment. So a fresh list that was issued with the
  slip in it is then reported as differing, and needs correcting too.
- An incomplete list or amendment that has a correction, even a dropped one, gets its usual remarks
  although a fresh list stands for it.
- A check covers the word `COR`. A correction that's garbled or wrongly checked is dropped and
  reported. If its header is readable, its part counts as missing until a good correction comes.
- **A part can be corrected only once.** Messages come in any order, so nothing says which of two
  corrections is later. Two that differ are two versions, and neither is used until the wrong one is
  taken out of the input. A dropped correction beside a good one is taken for a bad copy of it,
  unless it has a check (see Checks).
- A correction whose header is unreadable, or has lost its `COR`, replaces nothing. One whose header
  is damaged so as to name another part counts against that part, even if its check is wrong, and has
  to be taken out of the input.

### Checks
Take the message's words from its header up to but excluding `CHECK`, as written, in capitals, joined
by single spaces. Start from 0. For each character, multiply by 256, add its ASCII code, and keep the
remainder on dividing by 99991. Write the result as five digits. This gives 02631:

    LIST EK202/07JAN PART 1 ONWARD EK510/08JAN 0176100001/3 END LAST PART 1

A check always catches one changed digit, but doesn't say where. If it was in the header, what looks
like a bad copy of a part is another message. So a dropped message whose end line has a check gets a
line under `Lists`, once for each part, unless that part is missing or came in two versions:

    amendment 1: a dropped copy of part 1 may be another message

The good copy is still used, but the list is held up as by a missing part. The line goes once a good
message for that inbound flight has the same words before its check, or words that give the dropped
one's check. So resend the message word for word, or take the dropped copy out of the input. There's
no line if the dropped message lacks `COR` and its part has a correction.

### Seals
When `issue` needs several parts, the last has a seal, so that parts of different issues don't pass
for one list. If it doesn't fit there, a further part has just `FOLLOWS` and the seal. Its digits are
the check of the list's tags in the order sent, each followed by its flight, if any, as `show` writes
it:

    0176100001 EK510/08JAN 0176100002 EK510/08JAN

An otherwise complete fresh list whose seal is wrong is incomplete, with the remark
`its seal doesn't match`. One with no seal, or with a correction, isn't checked.

It may be the only sign that a correction was lost. So the remark is given even beside a complete list
that's as far on or further, unless that's a fresh list with a higher `AFTER` number. The complete list
still decides the bags, and the two aren't compared. But the remark is outstanding, `show` exits with
1, and `issue` refuses that list.

To get rid of it, do one of these. Further amendments, or a correction of the original, don't clear it.
- Take that fresh list's parts out of the input, and put in all the parts of its latest issue.
- Have every part of the latest issue sent as a correction, and take out any old part after its last.
- Get a complete fresh list with a higher `AFTER` number.

The new list is then compared as usual, so a lost correction shows as a change until it's resent.

**Don't just add a resend.** Beside a complete list that's as far on, an uncorrected fresh list with a
part missing, a part in two versions or a break gets no remark, and its seal isn't checked. So a resend
that differs from a part in the input makes the remark go, and leaves the old list in use.

### A fresh list that differs
If the list in use is a complete fresh one, it's compared with earlier complete lists that complete
amendments bring to the same amendment number: the earliest, and every other that has a correction.
The original is earlier than `AFTER 0`. The fresh list decides the bags, but each distinct change gets
a line under `Lists`, by tag and then from the earliest list:

    fresh list after 0 changes 0176100003 from EK510/08JAN to unlisted

A complete, corrected list or amendment that it replaces, and that no comparison takes in, gets a line
too, until the list or amendments that a comparison needs have come:

    amendment 1: its correction can't be compared

After either, `show` exits with 1 and `issue` refuses that list. A change stays until the wrong
messages are corrected or taken out of the input.

### Reconciling
SCANS is a file in time order. Each line has `LOAD` or `OFFLOAD`, a flight, and one or more tags or
ranges. `LOAD` puts each bag aboard that flight and takes it off any other. `OFFLOAD` takes a bag off
only if it's aboard that flight. Blank lines are ignored, and any other line is dropped whole and
reported on standard error. So is a last line with no line end, as the file may have been cut short.

Each flight with a bag expected, disputed or aboard gets a block, and `--onward` keeps only one. The
count is of its expected bags that are aboard it, out of all its expected bags. Each bag that's aboard
it or listed for it gets the first of these lines that fits, if any.

| The bag | After its tag |
|-|-|
| is named by a waiting amendment | `query, amendment 2 of EK202/07JAN is waiting` |
| is disputed | `query, listed for EK510/08JAN and EK600/08JAN` |
| is unassigned | `query, unassigned` |
| is on no list, and something is outstanding | `query, not listed yet` |
| is on no list | `offload, not listed` |
| is expected on another flight | `offload, expected on EK600/08JAN` |
| is aboard another flight | `missing, aboard EK600/08JAN` |
| is aboard no flight | `missing, from EK202/07JAN` |

A waiting amendment is any, whole or not, that its list doesn't include yet. It names every tag in
its parts that have come readable and in one version. If several name a bag, the line gives the first
by inbound flight, then by number.

A missing part could name any flight, so whatever is outstanding counts for every flight. The
`Outstanding` block first gives each list that's held up or is changed by a fresh list, as `show` does
under `Lists`. Then it gives the number of unassigned bags, `a message has no readable header` and
`a scan was dropped`, where those apply. A disputed bag, a skipped tag or a garbled message that's been
replaced isn't outstanding in itself.

## What can still pass
A flight can be clear with the wrong bags in any of these cases.

Some damage isn't noticed:
- A message with no check is damaged so that every line stays readable, as by a lost line, a changed
  digit, or a dropout that joins two messages with the same part number. The same goes for a message
  that has also lost the whole of its `CHECK` and digits.
- A checked message has a lost line or other wider damage that happens to give the same check, as about
  one case in 100,000 does.
- A message is lost altogether, and nothing else shows that it was sent, as with the latest amendment
  or a correction.
- A mistake is made before the check is worked out, or someone changes a message and works it out again.
- A scan file is cut just after a line end, or a scan is damaged but readable.

A dropped message may really be another one, and yet be reported only on standard error:
- It has no check, or has lost its end line or the start of it, as when a dropout swallows most of the
  latest amendment.
- It lacks `COR`, and names a part that has a correction.
- It names a missing part of an uncorrected list or amendment that the list in use stands for.
- One of that inbound flight's good messages happens to give its check.

Some faults in parts and amendments don't hold a flight:
- Parts of different issues pass for one list if it has a correction, if its last part has no seal, as
  from an older version of this program, or if the seal matches by chance.
- An uncorrected list or amendment has a part missing, a part in two versions or a break, but the list
  in use is complete and has been brought to its number. It isn't remarked on or compared, and any seal
  isn't checked.
- A seal is wrong, but a complete fresh list with a higher `AFTER` number has come.
- An amendment's tag is skipped, or one amendment reroutes a bag twice, and the lower heading wins.

## Working on the code
In src/, a message goes through reader, filing, series, inbound and desk, in that order. Then report,
reconcile and fresh give the three commands' answers. A module's tests are beside it, the tests of whole
commands are in src/commands/, and the slow models are in src/model/. NOTES.md has the rules that must
always hold, and the finer ones that aren't here. To check a change, run `stet prove --thorough` and
then `stet test --thorough --scripts`.
