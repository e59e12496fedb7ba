# Hidden Service Cut Finder

Compares two bus timetables stop by stop, and shows the longer waits, earlier last buses and broken connections that a count of trips would hide. Dates and times are read by glibc's `strptime` and `timegm`, in a sandbox.

Build it with `stet build`, on Linux with a C compiler. That writes tmp/main, which needs the folder main.foreign beside it. Then try the example, in which both versions have 74 trips:

    tmp/main example/old example/new --day 2027-01-11:2027-03-08 --transfers example/transfers.csv

Among what it prints ([example/report.txt](example/report.txt) has it all):

    Earlier last buses
      Harbor [10], route 5: 58 min earlier, was 24:00, now 23:02
        old: 23:00 23:30 24:00
        new: 23:02
        also, by as much or less, at 2 other stops: Market Street [11], Station bay A [20]

The two operands are folders that hold unzipped GTFS feeds, the old one first.

| Option | What it does |
|-|-|
| `--day DATE` | The service day to compare. If the versions cover different dates, write `OLD_DATE:NEW_DATE`. Repeat it for more days. |
| `--transfers FILE` | Checks the transfers that FILE names. |
| `--top N` | Shows N entries under each heading, and N connections for each transfer. The default is 5. |
| `--each-stop` | Gives each stop its own entry. Otherwise a route's stops share one, which shows the biggest change. |

It exits with 0 when it has printed a report, 1 for an input that it can't use, 2 for a wrong command line, and 3 if output was lost.

Two feeds of 2 million stop times each, as test/city.py writes them, need about 320 MB. Comparing one day has been timed at anything from 1.3 to 3.9 seconds. Where it took 1.3, feeds of ten times that size took about 10 seconds and 3.2 GB.

## What it compares
At each stop it compares each route alone, and then all routes together. A gain is a loss with the two versions swapped.
- **First and last buses,** and stops that a route no longer serves. 25:10 is ten past one on the next morning.
- **Gaps.** A stretch that now has no bus is compared with the longest gap that the same stretch had before. One that has swallowed the old first or last bus is measured whole, from bus to bus, so a token 03:30 can't hide the loss of the 06:00. It has swallowed that bus if it reaches past it by more than half of the old first or last gap. Otherwise the bus has only moved.
- **Average waits,** for a rider who turns up at random, during the hours in which both versions have buses.
- **Transfers.** The rider of each old arrival takes the new bus that arrives nearest to it, walks, and catches the first onward bus. The connection is broken if that leaves them with no onward bus. One that was within the longest accepted wait is also broken if it's now over it, or if no bus arrives within that much of the old one. Otherwise any longer wait is reported as such.

The file of transfers is CSV. Stops go by `stop_id`, and routes by the name that the report shows.

    name,from_stop,from_route,to_stop,to_route,walk_minutes
    Harbor to Hospital,20,5,21,9,4

It may also have `max_wait_minutes`, the longest accepted wait after the walk, which is 15 if it's blank. Where a route uses one stop in both directions, add `from_direction` or `to_direction`, with its `direction_id`.

## What's proved
These hold for any lists of times that are compared:
- A transfer always leaves the full walking time, and takes the first bus that does. The count of arrivals that connect is exact.
- If a rider could connect, and now can't from any bus that arrives near theirs, a broken connection is found.
- The same times show no change at a stop, in whatever order they're listed, and the same arrivals and departures show none at a transfer.
- A stop that keeps all of its times has no loss, whatever is added.
- An earlier last bus, a later first bus or the loss of every bus is always found.
- Of the gaps that lie within the old hours or have swallowed the old first or last bus, the one that grew most is always found, if any grew. It's given whole, from one bus to the next, beside the longest old gap that it overlaps.
- Where there were two buses or more, and one now has none within half of the longest old gap on either side, a loss is always found.

Reading the feeds, choosing each day's and each stop's times, the sizes of average waits, and ranking and printing what's found are only tested. That includes the rules that a bus after midnight stays with its service day and that trip numbers don't matter. Nothing is proved about the C code. Its dates are tested against a second calendar, and each time of day that it returns is checked to be under 24 hours.
