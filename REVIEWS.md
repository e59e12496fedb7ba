# Reviews
Bugs 1 to 5 below have since been fixed, and a rename is no longer refused for a leftover trip. The owner settled the other questions as built, and README.md's limits have those that can hide a cut or show a false one.

## 2027-01-07, at 9a49487
A trip is written as its route, its `direction_id`, and its stops and times: `5/0 a 7:00 b 7:10`. Unless it says otherwise, every trip runs daily in 2027, and the command is `tmp/main old new --day 2027-01-11`. Every output below was seen.

### Bugs, worst first

**1. A rider who loses the last connection of the night gets "No changes."**

Add `--transfers` with `name,from_stop,from_route,to_stop,to_route,walk_minutes` and `T,b,5,b,9,4`. The old timetable is:

    5/0 a 7:00 b 7:10       9/0 b 7:15 c 7:40
    5/0 a 21:50 b 22:10     9/0 b 22:35 c 22:50
    5/0 a 23:00 b 23:30

The new one is the same, but the 21:50 reaches b at 22:40, after the last 9 has gone.
- Right: a broken connection for the 22:10. README.md says that the rider takes the nearest new arrival, and that "the connection is broken if that leaves them with no onward bus". It sets no limit on how near that arrival is, or on the old wait, which was 21 minutes.
- Got: "1 of 3 arrivals connected, now 1 of 3", and "No changes."
- A longer wait is missed too. Add `9/0 b 23:35 c 23:50` to both, so that the wait goes from 21 to 51 minutes. README.md says "any longer wait is reported as such". Got: "No changes."

A stranded rider was reported where the old wait was 15 minutes, and where the arrival moved by only 15.

**2. The same buses show as losses when only some of a route's trips have their directions renumbered.**

(a) The new feed still holds the winter timetable, and adds a spring one with the same buses, numbered the other way. Use `--day 2027-01-11:2027-03-08`.

    old and new, January and February:   5/0 a 7:00 b 7:10 c 7:20    5/1 c 9:00 b 9:10 a 9:20
    new only, March to May:              5/1 a 7:00 b 7:10 c 7:20    5/0 c 9:00 b 9:10 a 9:20

- Right: "No changes.", by rule 2 ("whichever way is called direction 0"). That's what it prints if the winter trips, which don't run on the new date, are taken out of the new feed.
- Got, at b: "route 5 in direction 1: 2 h earlier, was 09:10, now 07:10" under "Earlier last buses", a later first bus, and two gains. There's no warning.

(b) Two `route_id`s both have the short name 1, as in a feed for two towns. One has the two winter trips above. The other has the same at stops x, y and z. The new feed differs only in swapping the second one's 0 and 1.
- Right: "No changes.", by rule 2.
- Got: the same four false changes, at y.

NOTES.md says that a route is swapped as a whole, for all its dates. But rule 2 makes no exception, and README.md's limits don't mention this.

**3. A transfer to a bus that never runs is accepted.** (Minor.)

Both feeds have `5/0 a 7:00 b 7:10`, and `9/0 b 7:15 c 7:40` on a service whose seven weekdays are all 0. Use the transfer from bug 1.
- Right: exit 1. NOTES.md says that a transfer is refused unless it has a bus to get on "on some date". A rename of such a route is refused for that reason.
- Got: exit 0, "0 of 1 arrivals connected, now 0 of 1", and "No changes."

### For the owner to decide
These follow the written rules, or no rule covers them, but each can mislead a riders' group. None gives a warning.
- **Should there be a warning when both ways have the same `direction_id`?** Take `5/0 a b c` and `5/0 c b a`, each calling at b at 7:10 and 22:10. If the outward 22:10 now skips b, its last bus there is 15 hours earlier, and the report is "No changes." With blank directions there's a warning, and with 0 and 1 the cut is found. README.md's limit names only a missing `direction_id`.
- **Should two routes with the same name be compared as one?** With two `route_id`s named 1, `a b c` and `x b z` at those same times, the same cut gives "No changes."
- **Should arrivals be compared in each direction, and in the middle of the day?** Where a route ends at b from both sides, the last arrival from a can go from 22:10 to 7:10, and a 23:10 from c hides it. Of arrivals at 7:10, 8:10 and 9:10, the 8:10 can be sent elsewhere. Both give "LOSSES: none".
- **Should a transfer see the next service day's buses?** A 24:00 arrival has "no onward bus" if the feed lists that bus as 0:10. Listing it as 24:10 then shows as a new connection.
- **Should a damaged optional file be refused?** An empty frequencies.txt, or a link to a calendar_dates.txt that's gone, is read as no file. The first showed a last bus 90 minutes earlier, and the second hid a day without service. A stop_times.txt that ends in the middle of a trip also shows as real cuts, as README.md says.
- **README.md's limits are all as it says.** 07:00 08:00 12:00 becoming 07:00 10:01 12:00, and a 12:00 becoming a 03:00 and a 23:00, show only gains. One stray date makes an uncovered day show the loss of every bus. A rider is called stranded though a bus 3 minutes earlier connects. Are they still acceptable?

One more case bears on the open question in NOTES.md, and is refused with a message: `--renamed 5=5A` can't be used if the new feed has one leftover trip of the 5, even on a service that never runs.

### Tried, with nothing wrong
- **Files:** byte order marks, CRLF, blank lines, ragged rows, stray quotes, Latin-1, zero bytes and terminal escapes. Each is read rightly, or refused with the file's name.
- **Edges:** years 0 and 9999, leap days, a 60th second, a huge headway, an empty or repeated frequency, trips past 999:59:59, and wrong renames, parts and `--top`. Nothing panicked.
- **1,500 random pairs of timetables,** to the second and across midnight. Average waits, for the day and for a part, matched a count made second by second. Renaming the route added only its "Renamed:" line.
- **Size,** on test/city.py's feeds: 2.6 s for one day, 6 s with 24 parts, 9 s with 4,750 transfers, and 22 s for 30 days. A long calendar_dates.txt is the slow spot: 7 s for 1.1 million rows in each feed, and 47 s for 7.3 million.

## 2027-01-07, at fb5bc56
A second review, of what the one above didn't try. The code hasn't changed since, so its three bugs are still open. Trips and the command are written as above, and every output below was seen.

### Bugs, worst first

**4. A stop loses every bus in one direction, and the report is "No changes."**

The outward buses stop calling at b, and the homeward ones start to. Every trip has its right `direction_id`.

    old:   5/0 a 7:00 b 7:10 c 7:20       5/1 c 7:00 a 7:20
           5/0 a 22:00 b 22:10 c 22:20    5/1 c 22:00 a 22:20
    new:   5/0 a 7:00 c 7:20              5/1 c 7:00 b 7:10 a 7:20
           5/0 a 22:00 c 22:20            5/1 c 22:00 b 22:10 a 22:20

- Right: "No buses left" at b for route 5 in direction 0, and "Newly served" for direction 1. Nobody can ride from b to c any more, or from a to b. Rule 4's exception points to README.md's limits, and those name only a missing `direction_id`.
- Got: "No changes.", with no warning. If the homeward buses call at 7:05 and 22:15, b gains an earlier first bus and a later last one, and loses only 10 minutes of gap and 5 of average wait.
- A smaller cut is found. Let the new outward 7:00 still call at b, and it prints "route 5 in direction 0: 15 h earlier, was 22:10, now 07:10".

NOTES.md says that a route is split only at a stop that it leaves both ways. Here it does, but one way in each version.

**5. Moving the point where a loop's outward trip ends shows false cuts and broken connections, and can make a real cut a gain.**

The 5 goes out through b, round a one-way loop, and home through b. The new feed ends the outward trip at h instead of c. Every time is the same, and direction 0 is outward in both.

    old:   5/0 a 22:00 b 22:10 c 22:15
           5/1 c 22:15 d 22:20 e 22:25 f 22:30 g 22:35 h 22:40 b 22:45 a 22:55
    new:   5/0 a 22:00 b 22:10 c 22:15 d 22:20 e 22:25 f 22:30 g 22:35 h 22:40
           5/1 h 22:40 b 22:45 a 22:55
    both:  9/0 b 22:15 z 22:30

Add `--transfers` with `name,from_stop,from_route,to_stop,to_route,walk_minutes,from_direction` and `T,b,5,b,9,4,0`.
- Right: "No changes.", by SPEC.md and rule 2. Every stop has the same times, and b has the same direction numbers too. That's what it prints if the outward trip ends at g.
- Got, with no warning: "1 of 1 arrivals connected, now 0 of 1", and "no bus arrives within 15 min of 22:10", though one does. At b there's also "route 5 in direction 1: 35 min earlier, was 22:45, now 22:10", a later first bus, and two gains. With these trips every hour from 7:00, all 16 connections are called broken.
- Now run the new 5s half an hour earlier, so that the last outward bus leaves b at 21:40. Rule 4 says that this is never missed. Got, under "Later last buses": "route 5 in direction 0: 5 min later, was 22:10, now 22:15". The homeward cut of 30 minutes is given as 1 h 5 min.

This follows NOTES.md's line on swapping directions. Unlike bug 2, it happens though the agency numbered both ways as before, and README.md's limits don't mention it.

Bug 2 has one more case. If the new feed gives both of its winter trips direction 0, b shows "No buses left" for direction 1, with no warning.

### For the owner to decide
- **Should a transfer warn when its route uses the stop both ways, and no direction is given?** A 5 reaches b at 7:10, with a 4 minute walk. The outward 9 moves from 7:15 to 7:12, and a homeward 9 still leaves at 7:15. The report says "1 of 1 arrivals connected, now 1 of 1". README.md does say to add `to_direction`, which finds it.
- **Should an unknown column in the file of transfers be refused?** `to_direction_id`, as GTFS would spell it, is silently ignored, and so hides that same broken connection. `max_wait` is ignored too. A file with only its header checks nothing, and doesn't say so.
- **Should a connection be broken when both its buses move together?** With `max_wait_minutes` 5, running the 5 and the 9 six minutes later lists it as broken and as new, under "1 of 1 arrivals connected, now 1 of 1".
- **Should buses of two routes at the same second count as one?** Moving the 9 from 7:05 to meet the 5 at 7:00 shows in a part as "routes 5, 9 together: 1 fewer, was 2 buses, now 1". A town whose buses all meet at one stop would see false cuts there.
- **Is a bus that now has to be booked by phone a cut?** Changing every `pickup_type` and `drop_off_type` to 2 gives "No changes."
- **Should a route's branches be compared?** If the 22:00 from a now goes through b to y, and the one from x goes to c, the last through bus from a to c is 15 hours earlier. The report is "No changes."
- **Two refusals may puzzle a user.** A feed's file that's a link to outside its folder is denied, with advice to edit package.stet. And a route whose name has an invisible direction mark, as Hebrew or Arabic text may, is shown with U+FFFD in its place, and `--renamed` doesn't accept the name as shown.

### Tried, with nothing wrong
- **1,000 random pairs of timetables,** with loops, short trips, untimed stops, stops where nobody gets on or off, three transfers and three parts. Swapping old and new turned each loss into the same gain, line for line. Shuffling rows and columns, quoting every cell and renumbering whole routes' directions changed nothing in the report. Nothing panicked.
- **The file of transfers:** from a pipe, with empty trailing columns, a blank first line, a byte order mark before a quote, a row of only commas, and bare CRs. Each is read rightly, or refused with its line.
- **The surroundings:** other time zones, including those with leap seconds, a linked folder, and a link to the program. A full or closed output exits with 3.
- **Size,** with 2 million stop times or more and every time changed: rows in random order, ten stops that 250 routes share, and a city run wholly from frequencies.txt. Each took 3 to 5 s, and 4 to 7 s with two parts and every entry printed, which is up to 910,000 lines.
