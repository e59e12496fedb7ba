# Hidden Service Cut Finder

Compares two bus timetables stop by stop, and shows the longer waits, earlier last buses and broken connections that a count of trips would hide. Dates and times are read by glibc's `strptime` and `timegm`, in a sandbox.

Build it with `stet build`, on Linux with a C compiler. That writes tmp/main, which needs the folder main.foreign beside it. Then try the example, in which both versions have 74 trips:

    tmp/main example/old example/new --day 2027-01-11:2027-03-08 --transfers example/transfers.csv

Among what it prints ([example/report.txt](example/report.txt) has it all):

    Earlier last buses
      Harbor [10], route 5: 58 min earlier, was 24:00, now 23:02
        old: 23:00 23:30 24:00
        new: 23:02
        also, by as much or less, at 2 other stops: Market Street [11], Station bay A [20]

The two operands are folders that hold unzipped GTFS feeds, the old one first.

| Option | What it does |
|-|-|
| `--day DATE` | The service day to compare. If the versions cover different dates, write `OLD_DATE:NEW_DATE`. Repeat it for more days. |
| `--part NAME=FROM-TO` | Also compares a part of each day, as in `--part "Morning peak=07:00-09:00"`. Repeat it for more parts, which may overlap. |
| `--renamed OLD=NEW` | Follows a route that has a new name, as in `--renamed 5=5A`. Repeat it for more routes. |
| `--transfers FILE` | Checks the transfers that FILE names. |
| `--top N` | Shows N entries under each heading, and N connections for each transfer. The default is 5. |
| `--each-stop` | Gives each stop its own entry. Otherwise a route's stops share one, which shows the biggest change. |

It exits with 0 when it has printed a report, 1 for an input that it can't use, 2 for a wrong command line, and 3 if output was lost.

Two feeds of 2 million stop times each, as test/city.py writes them, need about 320 MB. Comparing one day has been timed at anything from 1.3 to 3.9 seconds. Where it took 1.3, feeds of ten times that size took about 10 seconds and 3.2 GB. At the smaller size, each part added 0.1 to 0.3 seconds, matching directions about 0.1 for each day, and renaming all 250 routes about 0.4 for each day.

## What it compares
At each stop it compares each route alone, and then all routes together. A gain is a loss with the two versions swapped.
- **First and last buses,** and stops that a route no longer serves. 25:10 is ten past one on the next morning.
- **Arrivals.** A route's first and last arrivals are compared too, both ways together, and so is the loss of them all. They're marked "(drop-off only)" at a stop that the route didn't leave, and otherwise "(arrivals)". So that one cut doesn't show twice, such a change is left out if the route's departures there, both ways together, are all gone, or if their first or last bus, whichever is in question, moved the same way by as much or more.
- **Gaps.** Each new gap is measured whole, from bus to bus, and compared with the longest old gap of which it covers more than half. If there's none, it isn't compared. So a quiet midday can't hide the loss of the rush hour before it, nor a token 03:30 the loss of the 06:00.
- **Average waits,** for a rider who turns up at random, during the hours in which both versions have buses.
- **Transfers.** The rider of each old arrival takes the new bus that arrives nearest to it, walks, and catches the first onward bus. The connection is broken if that leaves them with no onward bus, or if no bus arrives all day. One that was within the longest accepted wait is also broken if it's now over it, or if no bus arrives within that much of the old one. A rider whose wait was already over it takes the nearest arrival however far off. Otherwise any longer wait is reported as such.

The file of transfers is CSV. Stops go by `stop_id`, and routes by the name that the report shows. For a renamed route, that's its old name, and a transfer that uses the new one is refused and told so.

    name,from_stop,from_route,to_stop,to_route,walk_minutes
    Harbor to Hospital,20,5,21,9,4

It may also have `max_wait_minutes`, the longest accepted wait after the walk, which is 15 if it's blank. Where a route uses one stop in both directions, add `from_direction` or `to_direction`, with its `direction_id` in the old timetable. A transfer that names a direction is refused if a bus of its route calls at that stop with no `direction_id`, on whatever date it runs.

## Directions
Two versions can number a route's directions differently, so they're matched, and go by the old timetable's numbers. That's done for each compared day, using only the trips that run on its two dates. A *hop* is a route's way from one stop to the next.
- If a hop's buses all have one `direction_id` in the old timetable, and all have one in the new, they go by the old number, both leaving the first stop and reaching the second.
- Everywhere else, the route's 0 and 1 are swapped if more of its hops then have the same number in both. In a tie the hops' times decide, and if they don't, nothing is swapped.

A route's directions are then compared apart at each stop that it leaves both ways, counting the two versions together.

## Parts of the day
A part's name is everything before the last "=". Its times are hours and minutes of the service day, such as 7:00, 07:00 or 26:00, up to 999:59. It includes FROM and excludes TO, so a 25:10 bus is in 22:00-26:00, and not in 00:00-04:00. An empty or repeated name, a malformed part, or an end that isn't after its start is a wrong command line.

Each part comes after its day's report, in the order given, and is laid out like it. `--top` and `--each-stop` apply within each. At stops, a part compares only departures, for the same buses as the day does.
- **Fewer buses** takes the place of "No buses left", and its gain is "More buses". It counts the departures in the part, and shows just those. A bus moved across a part's edge counts as one fewer there, even if it moved by only a minute.
- **First and last buses** are the day's own. A later first or earlier last bus is repeated in each part that holds the old bus, or any moment strictly between it and the new one.
- **Gaps.** Of the new gaps that the day compares, a part takes those that overlap it by more than an end point, and shows the one that grew most, whole.
- **Average waits** are for a rider who turns up during the part, within the hours in which both versions have buses that day. Their bus may leave after the part ends. With no such time, there's no comparison.
- **Transfers.** A part's "Transfer:" line counts each version's arrivals in the part. A broken or slower connection is in each part that holds its old arrival, and a gained one in each that holds its new arrival. The other version's arrival and the onward bus may lie outside the part.

## Renamed routes
If the 5 becomes the 5A, the report would say that the 5 has no buses left and that the 5A is newly served. `--renamed 5=5A` says that they're one route. The names are those that the report shows, taken as written, and OLD is everything before the last "=".

The two are then compared as one on each day and in each part, at stops and at transfers, and its directions are matched as any route's are. It goes by its old name in losses, gains and warnings, and in the file of transfers. After each day's "New:" line comes a line for each rename, in the order given, even if the route doesn't run that day:

    Renamed: route 5 is now 5A

Parts don't repeat it. A rename isn't itself a change, so the report may still say "No changes."
- **A wrong command line** is one with no "=", an empty name, the same name on both sides, or an OLD or a NEW that an earlier rename has on the same side.
- **A rename doesn't fit,** and is an input that can't be used, if the old timetable has no trip of OLD on any date, or the new one has none of NEW. Nor does it if the new timetable has its own route called OLD that runs on a compared new date, since two routes would then go by one name. If that one was renamed too, give both, as in `--renamed 5=5A --renamed 9=5`. If it runs only on other dates, it's left out, so a feed with the 5 in January and the 5A in March can be compared with itself.
- **An unchanged route wasn't renamed.** So a rename also doesn't fit if, on a compared day, the route called OLD or the one called NEW has buses, and has just the same arrivals and departures under that name in both versions, ignoring directions.

## Warnings
These come after a day's "New:" line and any renames, aren't repeated in its parts, and change neither the comparison nor the exit code.
- **Trips with no stop times.** For each version, it counts the trips that run on that date and have no row in stop_times.txt. A file that's cut short would otherwise read as real cuts. A trip that has lost only some of its rows isn't counted.
- **A missing `direction_id`.** A route is named if, at one stop on that day, its departures in one version go on to different next stops, and one of its departures there, in either version, has no `direction_id`.

## Limits
These rules can miss a cut, so "LOSSES: none" doesn't mean that no rider is worse off. They can also show one that isn't real.

**At stops**
- **A new gap that covers most of a longer old one isn't shown.** 07:00 08:00 12:00 can become 07:00 10:01 12:00 with no loss.
- **A stop's only bus has no gap.** A 12:00 that becomes a 03:00 and a 23:00 shows only gains.
- **Arrivals are compared both ways together, and only at the ends of the day.** Where a route ends at a stop from both sides, a late arrival from one side hides the loss of the last from the other. A lost midday arrival isn't shown.
- **Two routes with the same name are compared as one,** so one's buses can hide the other's cuts at a stop that they share.
- **A route's branches aren't compared.** If a bus keeps its times but goes on to another branch, the loss of the through ride may not show.
- **Two buses at the same second count as one,** even on different routes. If they're moved to meet, a part shows fewer buses for the routes together.
- **A bus that has to be booked by phone counts like any other.** Changing its `pickup_type` or `drop_off_type` to 2 shows no change.

**Directions**
- **Directions can be matched wrongly,** with no warning. A hop that's only in one version, or has both numbers or a blank one, goes the way of most of its route. That's wrong if only that part was renumbered, or if a renumbered route kept none of its hops. The same buses can then show as cuts and broken connections, and a real cut can be hidden or show as a gain. And if one direction's buses take over a hop from the other's, they count as the same buses.
- **A missing direction isn't guessed.** If any of a route's departures at a stop has no `direction_id`, both ways are compared as one, so a homeward bus can hide a lost outward one. The report warns of that if either version has buses going both ways from that stop.
- **Two ways with the same `direction_id` are compared as one** too, with no warning. So are two that share a number only in the old timetable, since they go by its numbers.

**Transfers**
- **A transfer's rider takes the nearest arrival,** even if another would connect. With a 4 minute walk to a 07:15, a 07:10 that becomes a 07:07 and a 07:12 is called broken. A rider whose wait was already too long may be moved by hours, and the transfer shows nothing unless they then wait longer or are stranded.
- **Two buses that move together can be called a broken connection,** and a new one, if they move by more than the longest accepted wait.
- **A transfer with no direction takes buses going either way,** with no warning. So a homeward bus can hide a broken connection to an outward one.
- **An unknown column in the file of transfers is ignored.** A misspelt one, such as `to_direction_id` or `max_wait`, can hide a broken connection or show a false one. A file with only its header checks nothing.
- **A transfer doesn't see another service day's buses.** A 24:00 arrival has no onward bus if the feed lists that bus as the next day's 00:10. Listing it the other way shows as a new or a broken connection.

**Feeds**
- **A feed covers every date from its first to its last.** One stray date in December makes a March timetable cover January, which then shows as 0 trips and the loss of every bus.
- **A damaged file can pass for a real change, or hide one.** An optional file that's empty, or is a link to one that's gone, is read as no file. So a lost frequencies.txt shows false cuts, and a lost calendar_dates.txt can hide a day without service. A stop_times.txt that ends in the middle of a trip shows false cuts too.

## What's proved
The proofs take it on trust that the files were read rightly and the directions matched rightly. Both are only tested, and matching has the limit given above. The proofs are about runs that finish, and don't rule out a crash.

Below, a route is all the trips that go by one name. It's "split" at a stop that it leaves as both direction 0 and direction 1, counting the two versions together, if every departure there has a `direction_id`. Elsewhere, and for all arrivals, its two ways count together. What's said of a loss also holds of a gain, with the versions swapped.

**Renames,** which are undone in the new timetable before its directions are matched
- First a trip that's called OLD is left out, if and only if it runs on no compared new date and its name is no rename's NEW.
- Just the trips that were called NEW are then called OLD. Every other route keeps its name, and nothing else in the timetable changes. With no renames, nothing does at all.
- No two routes are joined into one, and none becomes two.
- Renames are accepted if and only if each of them fits the timetables, as described above.
- If both versions list the same buses on a compared day, they still do once the renames are undone.

**Days**
- A date is refused if and only if it's outside the timetable's first and last dates.
- A day has every bus that's listed for its date, at its listed time however far past 24:00, and no other bus. Matching directions never changes a bus's route, gives it a direction or takes one away.
- A trip keeps the times that its rows list. Riders get off at any stop but the first and on at any but the last, where the row allows it. A trip in frequencies.txt is repeated a headway apart, with its running times kept.

**Stops, over the whole day**
- Two timetables that list the same buses, with the same direction numbers once they're matched, show no changes at a stop or at a transfer. The order of their trips makes no difference.
- Adding buses never shows as a loss at a stop.
- If a rider's route now has no bus leaving their stop that's as late as theirs, or as early, that's found. A bus in the other direction doesn't count, unless one of the route's departures there has no `direction_id`.
- An earlier last bus, a later first bus or the loss of every bus is always found: for each route, for each direction where it's split, and for all of a stop's routes together.
- Those two rules hold for a route's arrivals too, unless its departures from that stop have lost at least as much.
- Such a loss is found only when it has happened, and has its true old and new times, or count of buses.
- Of the gaps between departures that are compared, the one that grew most is always found, if any grew. In a tie it's the earliest. It's given whole, from one bus to the next, beside the longest old gap of which it covers more than half.
- Each time that's listed under a change is a real time of those buses at that stop.
- A loss is found if an old departure has no new one near it. Near means within half of the longest old gap, so there must have been two buses or more.
- A quiet time can't hide a cut beside it. Take the old bus that's nearest to each end of a new gap. If they're different buses, neither ties for nearest, and every old gap between them was shorter than the new one, a longer gap is found.

Here and in a part, a change for all routes together counts as found if one route alone shows the same.

**Transfers**
- A transfer is accepted only if one version or the other has a bus to get off that runs on some date, and likewise a bus to get on.
- A transfer uses just the buses of its named routes and directions, at its named stops, on that service day.
- It always leaves the full walking time, and takes the first bus that does. The count of arrivals that connect is exact.
- A connection is called broken or slower only if the rule under "What it compares" says so.
- For a rider who had an onward bus, whatever that rule calls broken or slower is found.
- If a rider had an onward bus, and their nearest new arrival has none or there's no such arrival, a broken connection is always found.
- If a rider's wait was within the longest accepted, a broken connection is found unless some bus arrives within that much of theirs and still connects.
- If a rider's own two buses still run, their connection is never called broken or slower.

**Parts of the day**
- In every part, two timetables that list the same buses show no changes, and adding buses never shows as a loss at a stop.
- At stops a part has only departures, of each route, each direction where the day splits it, and all routes together. If there are fewer in the part, that's always found, with the true counts. For all routes together, it counts as found if one route or direction lost as many or more.
- A part's first and last buses are the day's own. One that has moved is found if and only if the part holds the old bus, or a moment strictly between it and the new one.
- Of the compared gaps that overlap a part, the one that grew most is always found, if any grew, and is given whole. In a tie it's the earliest. A gap that doesn't overlap the part is never given.
- A part's broken and slower connections are just those of the day's whose old arrival is in it.
- Two parts that meet end to end count as many departures between them, and as many broken connections, as one part that spans both.

**The report, of a day or a part**
- Each change that's found at a stop is in one entry, which is printed or counted among those left out. An entry is written from its biggest change and counts the others, and `--top` keeps the biggest entries. "(arrivals)" changes share an entry only with each other.
- The entry for a first or last bus is written from the right old and new times.
- Each broken or slower connection is printed or counted among those left out, or else its whole transfer is counted as left out.

An entry's wording is only tested. That includes which figure it calls old and which new, and the heading that it's under, even LOSSES or GAINS.

## What's only tested
- **Reading** the command line, the feeds and the file of transfers, and gathering each trip's rows. So it's only tested that 25:10:00 is read as 25:10, that trip ids make no difference to what's read, and that a date that doesn't exist is refused.
- **Matching directions,** and that a trip which doesn't run on the compared date has no say in it.
- **A renamed route's report:** that the command undoes the renames before it compares anything, so that the report is what it would have been under the old name, with the "Renamed:" lines added. So it's only tested that identical timetables end with "No changes." whatever is said to be renamed.
- **A transfer's refusal:** that a good transfer isn't refused, and which reason is given, such as to use a route's old name.
- **The times** of stops that list none, and the moment from which a trip in frequencies.txt is repeated.
- **Arrivals:** that a change is left out when the departures share it, and which of the two marks it gets.
- **Average waits,** in a day or a part: their sizes, and that a longer one is always found.
- **In a part:** which arrivals its "Transfer:" line counts, and that fewer buses for all routes together are left out when one route lost as many.
- **Which times** are chosen to show a change, and the ranking of transfers and their connections.
- **The warnings:** when each is given, and what it counts or names.
- **The report's words:** the names of stops and routes, how times and counts are written, the lines at its top ("Transfer:" lines too), the order of its lines and headings, and that it has nothing else in it.
- **The command itself:** that it compares the dates and parts that were asked for, prints each report and exits with the right code.

Beside tests of examples, every change at every stop, every transfer and the command's whole output are compared with a slow, plain version on generated timetables, for whole days and for parts. The output is compared with renamed routes too. The timetables have buses past 24:00, split directions, shared and drop-off stops, trips with no stop times, and calendar exceptions. Their times are whole minutes, and they have no untimed stops or frequencies.txt. Another test draws those, to the second, and compares them with the same buses written out.

Nothing is proved about the C code. Its dates are tested against a second calendar. Each time of day that it returns is checked at run time to be under 24 hours, so a time can't slip into another day.
