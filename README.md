# baglist

Assembles multipart teletype bag lists and their amendments, and shows a transfer desk which bags to
expect on each onward flight. It can also issue a fresh, consolidated list.

Build it with `stet build -o baglist`.

    ./baglist show [FILE...]
    ./baglist issue [--inbound FLIGHT] [--limit N] [FILE...]

Both read standard input if there's no file. Nothing is saved between runs, so give them all the
messages so far, in any order.

## An example
Save this as traffic.txt. The second part's tags come under the first part's last heading.

    LIST EK202/07JAN PART 1
    ONWARD EK600/08JAN
    0176100001/2
    ONWARD EK510/08JAN
    END PART 1

    AMEND EK202/07JAN NO 1 PART 1
    REROUTE EK510/08JAN
    0176100002
    END LAST PART 1

    LIST EK202/07JAN PART 2
    0176100003 0176100020
    END LAST PART 2

`./baglist show traffic.txt` prints:

    EK510/08JAN: 3 bags
      0176100002 from EK202/07JAN
      0176100003 from EK202/07JAN
      0176100020 from EK202/07JAN

    EK600/08JAN: 1 bag
      0176100001 from EK202/07JAN

    Lists
      EK202/07JAN: complete, with 1 amendment

Bags with no heading are shown under `Unassigned`, and bags listed for two flights under `Disputed`.
`Lists` names any missing parts and waiting amendments.

`./baglist issue traffic.txt` prints this, in as many parts as `--limit` requires (1,000 characters
each by default). It refuses a list that's waiting for something, or has an unassigned or disputed bag.

    FRESH EK202/07JAN AFTER 1 PART 1
    ONWARD EK510/08JAN
    0176100002/2
    0176100020
    ONWARD EK600/08JAN
    0176100001
    END LAST PART 1

## Messages
A message has a header, then lines of headings or tags, and then an end line.

| Line | Meaning |
|-|-|
| `LIST EK202/07JAN PART 1` | Begins a part of that inbound flight's list. |
| `AMEND EK202/07JAN NO 3 PART 1` | Begins a part of its third amendment. They're numbered from 1. |
| `FRESH EK202/07JAN AFTER 3 PART 1` | Begins a part of a list that includes amendments 1 to 3. Later ones apply to it. |
| `ONWARD EK510/08JAN` | In a list, the tags that follow go on that flight. |
| `ADD EK510/08JAN`, `DELETE`, `REROUTE EK510/08JAN` | In an amendment, what to do with the tags that follow. |
| `0176100001 0176100005/3` | Tags of ten digits. `/3` makes a range of three, and a count is from 1 to 999. |
| `END PART 1`, `END LAST PART 1` | Ends the part, and says whether it's the last. |

A message with a garbled line is dropped whole, and reported on standard error. It counts as missing
until it's sent again.

## Exit codes
| Code | Meaning |
|-|-|
| 0 | All is well. |
| 1 | There's output, if any was possible, but something is missing, garbled, unassigned, disputed, skipped or refused. |
| 2 | The command line is wrong, or a file can't be read. |
| 3 | The output couldn't be written. |

## What's proved, and what's tested
Proved for every input:
- No bag is expected on two onward flights, and a flight's bags are exactly those that the merged
  lists name for it alone. Merging the lists and printing them are only tested.
- The heading carried into a part is the nearest one before it, and none is carried across a missing
  part. Sorting the parts and pairing tags with their headings are only tested.
- A range expands to exactly its count of consecutive tags, and abbreviating tags as ranges loses and
  invents none. Reading and writing a range's text are only tested.
- No amendment is applied until every part of its list has come, or out of order, or before all of
  its own parts have come. That it's then applied to each of its tags is only tested.
- No message of a fresh list is over the limit. That a list is issued at all, and reads back with the
  same bags, is only tested.

The bags shown are also tested against a separate model, with parts lost, repeated and
shuffled. A script runs 300,000 bags through both commands.
