# Hidden Service Cut Finder

A transit agency says that its new timetable has as many trips as the old one, and a riders' group wants to check. This command compares the two stop by stop. It shows the longer waits, earlier last buses and broken connections that a count of trips would hide, and it shows the gains too.

## Running it
You need Linux, Stet and a C compiler, since dates and times are read by glibc's `strptime` and `timegm`, in a sandbox. Build the program and try the example, in which both versions have 74 trips:

    stet build
    tmp/main example/old example/new --day 2027-01-11:2027-03-08 --transfers example/transfers.csv

That compares a Monday in the old timetable with a Monday in the new one. [example/report.txt](example/report.txt) has all that it prints, and this is one of the losses:

    Earlier last buses
      Harbor [10], route 5: 58 min earlier, was 24:00, now 23:02
        old: 23:00 23:30 24:00
        new: 23:02
        also, by as much or less, at 2 other stops: Market Street [11], Station bay A [20]

A bus after midnight belongs to the day that it's listed under, so 25:10 is ten past one on the next morning. "LOSSES: none" doesn't mean that no rider is worse off, so read the [limits](#limits) before you rely on a report.

For your own timetables, name two folders that hold unzipped GTFS feeds, the old one first. If you move tmp/main, keep the folder main.foreign beside it.

| Option | What it does |
|-|-|
| `--day DATE` | The service day to compare. If the versions cover different dates, write `OLD_DATE:NEW_DATE`. Repeat it for more days. |
| `--part NAME=FROM-TO` | Also compares a part of each day, as in `--part "Morning peak=07:00-09:00"`. Repeat it for more parts, which may overlap. |
| `--renamed OLD=NEW` | Follows a route that has a new name, as in `--renamed 5=5A`. Repeat it for more routes. |
| `--transfers FILE` | Checks the transfers that FILE names. |
| `--top N` | Shows N entries under each heading, and N connections for each transfer. The default is 5. |
| `--each-stop` | Gives each stop its own entry. Otherwise a route's stops share one, which shows the biggest change. |

It exits with 0 when it has printed a report, 1 for an input that it can't use, 2 for a wrong command line, and 3 if output was lost.

Comparing one day of a large city, with 2 million stop times in each feed, takes about 2 seconds and 320 MB.

## What's proved
The compiler proves the following for every timetable. The proofs take it on trust that the files were read rightly and the directions matched rightly. They're about runs that finish, and don't rule out a crash. What they say of a loss also holds of a gain, and [the fine print](#the-fine-print) has the rules that they refer to.

- **The same buses show no changes,** in the day or in any part, once directions are matched and whatever the order of their trips. Adding buses never shows as a loss at a stop. A moved first or last bus, or the loss of every bus, is given with its true times or count, and each time listed under a change is a real bus's.
- **An earlier last bus is always found,** as is a later first bus or the loss of every bus. That holds for each route, each direction that's compared apart, and all of a stop's routes together. A bus in the other direction can't hide one, unless a departure of that route there has no `direction_id`. A route's arrivals are covered too, both ways together, unless its departures have lost at least as much.
- **The gap that grew most is always found,** whole, among those that are compared. Some loss is found whenever an old departure has no new one within half of the longest old gap. A quiet time can't hide a cut beside it: if two different old buses are strictly nearest to the ends of a new gap, and every old gap between them was shorter than it, a longer gap is found.
- **A transfer always leaves the full walking time,** and takes the first bus that does. It uses just its named buses and stops on that service day, and its count of connections is exact. It's accepted only if one version or the other has a bus to get off on some date, and likewise a bus to get on.
- **A connection is called broken or slower just when the rule says so.** So it's always broken if a rider had an onward bus and their nearest new arrival has none, or if they could connect and no arrival within the longest accepted wait of theirs still does. It's never called either if their own two buses still run.
- **A part of the day follows its rules** for fewer buses, first and last buses, gaps and connections. Its edges never shorten a gap, invent a first or last bus, or break a connection. Two parts that meet end to end count as many departures and broken connections as one that spans both.
- **A day has just the buses that are listed for its date,** at their listed times, however far past 24:00. A date is refused if and only if it's outside the timetable's first and last dates. Riders get off at any stop but a trip's first, and on at any but its last, where its row allows it. A trip in frequencies.txt is repeated a headway apart, with its running times kept. Matching directions never changes a bus's route, gives it a direction or takes one away.
- **Renames are accepted if and only if each one fits.** Undoing them leaves out just the trips that their rules say, gives the name OLD to just those called NEW, and changes nothing else. No routes are joined or split. If both versions listed the same buses on a compared day, they still do.
- **Nothing that's found goes missing from the report.** Each change and connection is printed, or is counted by itself or with its entry. An entry for stops is written from its biggest change, and `--top` keeps the biggest of those entries. The entry for a first or last bus is written from the right old and new times.

A change for all of a stop's routes together counts as found if one route alone shows the same, or in a part has lost as many buses.

## What's only tested
- **Reading the input** is only tested: the command line, the feeds and the file of transfers. That includes reading 25:10:00 as 25:10, refusing a date that doesn't exist, ignoring how trips are numbered, timing the stops that list no time, and the moment from which a trip in frequencies.txt is repeated.
- **Matching directions** is only tested, and so is the rule that trips of other dates have no say in it.
- **Average waits** are only tested, both their sizes and that a longer one is always found.
- **Leaving out repeats** is only tested. Those are the changes in arrivals that the departures share, and the changes for all routes together that one route shows.
- **The report's wording** is only tested. That includes each heading, even LOSSES or GAINS, which figure is called old and which new, the marks on arrivals, the times chosen to show a change, the ranking of transfers, the order of the lines, and that there's nothing else in it. It also includes the lines at the top, such as the warnings and which arrivals a part's "Transfer:" line counts.
- **A transfer's refusal** is only tested, both which reason is given and that a good transfer isn't refused.
- **The command itself** is only tested: that it undoes the renames first, compares the dates and parts that were asked for, prints each report and exits with the right code. So it's only tested that a renamed route's report is what it would have been under the old name, and that identical timetables show no changes whatever is said to be renamed.

Beside tests of examples, the command's whole output is compared with a slow, plain version on generated timetables, with parts, transfers and renames. Those timetables are in whole minutes, and have no untimed stops or frequencies.txt. Another test draws those, to the second, and compares them with the same buses written out.

Nothing is proved about the C code. Its dates are tested against a second calendar, and each time of day that it returns is checked on every call to be under 24 hours.

To run the proofs and the tests, use `stet prove` and `stet test --scripts`.

## The fine print
[NOTES.md](NOTES.md) has the rules that must always hold, and the smaller ones that aren't here.

### Stops
A route is all the trips that go by one name. At each stop, each route is compared alone, and then all routes together. A gain is a loss with the two versions swapped.
- **First and last buses** are compared, and a stop that a route no longer serves is shown.
- **Gaps** are measured whole, from bus to bus. Each new gap is compared with the longest old gap of which it covers more than half. If there's none, it isn't compared. So a quiet midday can't hide the loss of the rush hour before it, nor a token 03:30 the loss of the 06:00. Only the gap that grew most is shown, and in a tie it's the earliest.
- **Average waits** are for a rider who turns up at random, during the hours in which both versions have buses.
- **Arrivals** have no gaps or waits, but a route's first and last are compared, both ways together, and so is the loss of them all. They're marked "(drop-off only)" at a stop that the route didn't leave, and otherwise "(arrivals)". So that one cut doesn't show twice, such a change is left out if the route's departures there, both ways together, are all gone, or if their first or last bus, whichever is in question, moved the same way by as much or more.

### Transfers
The file of transfers is CSV. Stops go by `stop_id`, and routes by the name that the report shows.

    name,from_stop,from_route,to_stop,to_route,walk_minutes
    Harbor to Hospital,20,5,21,9,4

It may also have `max_wait_minutes`, the longest accepted wait after the walk, which is 15 if it's blank. Where a route uses one stop in both directions, add `from_direction` or `to_direction`, with its `direction_id` in the old timetable. A transfer that names a direction is refused if a bus of its route calls at that stop with no `direction_id`, on whatever date it runs.

The rider of each old arrival that had an onward bus takes the new bus that arrives nearest to it, walks, and catches the first onward bus. The connection is broken if that leaves them with no onward bus, or if no bus arrives all day. One that was within the longest accepted wait is also broken if it's now over it, or if no bus arrives within that much of the old one. A rider whose wait was already over it takes the nearest arrival however far off. Otherwise any longer wait is reported as such.

### Directions
Two versions can number a route's directions differently, so they're matched, and go by the old timetable's numbers. That's done for each compared day, using only the trips that run on its two dates. A *hop* is a route's way from one stop to the next.
- If a hop's buses all have one `direction_id` in the old timetable, and all have one in the new, they go by the old number, both leaving the first stop and reaching the second.
- Everywhere else, the route's 0 and 1 are swapped if more of its hops then have the same number in both. In a tie the hops' times decide, and if they don't, nothing is swapped.

A route's directions are then compared apart at each stop that it leaves both ways, counting the two versions together, if each of its departures there has a `direction_id`.

### Parts of the day
A part's name is everything before the last "=". Its times are hours and minutes of the service day, with no seconds, such as 7:00, 07:00 or 26:00, up to 999:59. It includes FROM and excludes TO, so a 25:10 bus is in 22:00-26:00, and not in 00:00-04:00. An empty or repeated name, a malformed part, or an end that isn't after its start is a wrong command line.

Each part comes after its day's report, in the order given, and is laid out like it. `--top` and `--each-stop` apply within each. At stops, a part compares only departures, for the same buses as the day does.
- **Fewer buses** takes the place of "No buses left", and its gain is "More buses". It counts the departures in the part, and shows just those. A bus moved across a part's edge counts as one fewer there, even if it moved by only a minute.
- **First and last buses** are the day's own. A later first or earlier last bus is repeated in each part that holds the old bus, or any moment strictly between it and the new one.
- **Gaps.** Of the new gaps that the day compares, a part takes those that overlap it by more than an end point, and shows the one that grew most, whole, or in a tie the earliest.
- **Average waits** are for a rider who turns up during the part, within the hours in which both versions have buses that day. Their bus may leave after the part ends. With no such time, there's no comparison.
- **Transfers.** A part's "Transfer:" line counts each version's arrivals in the part. A broken or slower connection is in each part that holds its old arrival, and a gained one in each that holds its new arrival. The other version's arrival and the onward bus may lie outside the part.

### Renamed routes
If the 5 becomes the 5A, the report would say that the 5 has no buses left and that the 5A is newly served. `--renamed 5=5A` says that they're one route. The names are those that the report shows, taken as written, and OLD is everything before the last "=".

The two are then compared as one on each day and in each part, at stops and at transfers, and its directions are matched as any route's are. It goes by its old name in losses, gains and warnings, and in the file of transfers, where a transfer that uses the new name is refused and told so. After each day's "New:" line comes a line for each rename, in the order given, even if the route doesn't run that day:

    Renamed: route 5 is now 5A

Parts don't repeat it. A rename isn't itself a change, so the report may still say "No changes."
- **A wrong command line** is one with no "=", an empty name, the same name on both sides, or an OLD or a NEW that an earlier rename has on the same side.
- **A rename doesn't fit,** and is an input that can't be used, if the old timetable has no trip of OLD on any date, or the new one has none of NEW. Nor does it if the new timetable has its own route called OLD that runs on a compared new date, since two routes would then go by one name. If that one was renamed too, give both, as in `--renamed 5=5A --renamed 9=5`. If it runs only on other dates, it's left out, even when the file of transfers is checked. So a feed with the 5 in January and the 5A in March can be compared with itself.
- **An unchanged route wasn't renamed.** So a rename also doesn't fit if, on a compared day, the route called OLD or the one called NEW has buses, and has just the same arrivals and departures under that name in both versions, ignoring directions.

### Warnings
These come after a day's "New:" line and any renames, aren't repeated in its parts, and change neither the comparison nor the exit code.
- **Trips with no stop times.** For each version, it counts the trips that run on that date and have no row in stop_times.txt. A file that's cut short would otherwise read as real cuts. A trip that has lost only some of its rows isn't counted.
- **A missing `direction_id`.** A route is named if, at one stop on that day, its departures in one version go on to different next stops, and one of its departures there, in either version, has no `direction_id`.

### Limits
These rules can miss a cut, and they can show one that isn't real.

**At stops**
- **A new gap that covers most of a longer old one isn't shown.** 07:00 08:00 12:00 can become 07:00 10:01 12:00 with no loss.
- **A stop's only bus has no gap.** A 12:00 that becomes a 03:00 and a 23:00 shows only gains.
- **Arrivals are compared both ways together, and only at the ends of the day.** Where a route ends at a stop from both sides, a late arrival from one side hides the loss of the last from the other. A lost midday arrival isn't shown.
- **Two routes with the same name are compared as one,** so one's buses can hide the other's cuts at a stop that they share.
- **A route's branches aren't compared.** If a bus keeps its times but goes on to another branch, the loss of the through ride may not show.
- **Two buses at the same second count as one,** even on different routes. If they're moved to meet, a part shows fewer buses for the routes together.
- **A bus that has to be booked by phone counts like any other.** Changing its `pickup_type` or `drop_off_type` to 2 shows no change.

**Directions**
- **Directions can be matched wrongly,** with no warning. A hop that's only in one version, or has both numbers or a blank one, goes the way of most of its route. That's wrong if only that part was renumbered, or if a renumbered route kept none of its hops. The same buses can then show as cuts and broken connections, and a real cut can be hidden or show as a gain. And if one direction's buses take over a hop from the other's, they count as the same buses.
- **A missing direction isn't guessed.** If any of a route's departures at a stop has no `direction_id`, both ways are compared as one, so a homeward bus can hide a lost outward one. The report warns of that if either version has buses going both ways from that stop.
- **Two ways with the same `direction_id` are compared as one** too, with no warning. So are two that share a number only in the old timetable, since they go by its numbers.

**Transfers**
- **A transfer's rider takes the nearest arrival,** even if another would connect. With a 4 minute walk to a 07:15, a 07:10 that becomes a 07:07 and a 07:12 is called broken. A rider whose wait was already too long may be moved by hours, and the transfer shows nothing unless they then wait longer or are stranded.
- **Two buses that move together can be called a broken connection,** and a new one, if they move by more than the longest accepted wait.
- **A transfer with no direction takes buses going either way,** with no warning. So a homeward bus can hide a broken connection to an outward one.
- **An unknown column in the file of transfers is ignored.** A misspelt one, such as `to_direction_id` or `max_wait`, can hide a broken connection or show a false one. A file with only its header checks nothing.
- **A transfer doesn't see another service day's buses.** A 24:00 arrival has no onward bus if the feed lists that bus as the next day's 00:10. Listing it the other way shows as a new or a broken connection.

**Feeds**
- **A feed covers every date from its first to its last.** One stray date in December makes a March timetable cover January, which then shows as 0 trips and the loss of every bus.
- **A damaged file can pass for a real change, or hide one.** An optional file that's empty, or is a link to one that's gone, is read as no file. So a lost frequencies.txt shows false cuts, and a lost calendar_dates.txt can hide a day without service. A stop_times.txt that ends in the middle of a trip shows false cuts too.
- **A feed's file can't be a link to somewhere outside its folder.** Reading it is denied.
- **A route's name can't always be copied from the report.** An invisible direction mark, which Hebrew or Arabic text may have, is shown as U+FFFD, and `--renamed` doesn't accept the name as shown.
