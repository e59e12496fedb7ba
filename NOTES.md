# Notes

## Rules that must always hold
1. A bus after midnight counts toward the service day it was listed under.
2. Identical timetables show no changes, in the day or in any part, however their trips are numbered or ordered, and whichever way is called direction 0. Compared on the same date, they show none with renames either.
3. A transfer counts only when it leaves the full walking time.
4. An earlier last bus or a later first bus is never missed, whatever the count of trips. This doesn't reach a stop where a route's two ways are compared as one (see README.md's limits). Nor is a route's earlier last arrival or later first arrival missed: it's reported, or its departures from that stop have lost at least as much.
5. Adding buses never shows as a loss at a stop, in the day or in any part, and taking buses away never shows as a gain there.
6. A date that doesn't exist, or that a timetable doesn't cover, is refused, and never read as a day without buses.
7. Of the gaps compared for the same buses at a stop, the one that grew most is always reported, at its full length. A part does the same with those that overlap it.
8. A part's edges never shorten a gap, invent a first or last bus, or break a connection.
9. Parts that meet end to end count each departure and each broken connection within them exactly once.
10. A renamed route's losses and gains are just those that it would have had if it had kept its name. A rename never joins two routes into one.
11. If a rider had an onward bus, and their nearest new arrival has none, that's always a broken connection.
12. A trip that doesn't run on its timetable's compared date never changes that day's losses or gains.

## Other rules
**Feeds and days**
- A timetable's first and last dates are those that any service is listed for. feed_info.txt isn't read.
- The two dates of a `--day` may be different weekdays, as for a holiday. The report names both.
- Stops are matched by `stop_id`, and routes by name, which is the short name, or else the long name, or else the id. One that's given a new id or name shows as a loss and a gain, unless it's a route that `--renamed` names.
- Routes of every mode are compared, so a transfer may be to a train.
- Only a `pickup_type` or `drop_off_type` of 1 keeps riders from getting on or off. Rides on demand (GTFS-Flex) are left out.
- Stops without a time are spaced evenly between those that have one. Trips in frequencies.txt are taken to run exactly on their headway.
- Times run up to 999:59:59. A trip whose times go backward is refused, as are a repeated or unknown id and an empty required file.
- A hop counts in matching directions whether or not riders can get on or off at its stops.

**The report**
- A change of any size is reported, down to a second. Stops are ranked by its size, by the number of buses if all are gone, or in a part by how many fewer there are. Changes of the same size are listed with departures first, and then by route and `stop_id`, whichever mark an arrival has.
- Broken connections are ranked by their number, and those that strand a rider are listed first.
- A change for all of a stop's routes together isn't repeated if one route alone shows the same. A gap is the same only if it's also at the same time of day. A part's "Fewer buses" for them together is left out if one route or direction there lost as many or more.
- An average wait is shown by the gap that adds most waiting for the riders that it counts, and in a tie by the earliest.
- A route's "(arrivals)" changes are grouped only with each other, and its "(drop-off only)" ones with its departures.
- A stop that's renamed goes by its old name in a loss, and by its new name in a gain.
- A trip with no row in stop_times.txt isn't among a day's trips, and its warning counts it once, even if frequencies.txt repeats it. A ride on demand has rows, so it's in neither count.
- For the warning about `direction_id`, a departure's next stop is the trip's next, whether or not riders can get off there. So a loop or a branch can set it off too.

**Transfers**
- A transfer's minutes are whole numbers.
- If two arrivals are equally near a rider's old one, they take the earlier.
- A trip that never runs has no say in any check of the file of transfers.
- In checking a transfer's direction, a new trip has the numbers that it's given on the compared days. If it runs on none of them, it's matched by the same rule, using the trips of all dates.
- A rename's NEW that's also another route's old name means that other route. The old name is suggested only if the renamed route calls at the stop, and the other doesn't, or only the renamed one lets riders on or off as the transfer needs.

**Parts of the day**
- A part's name is taken as it's written, so spaces and capitals count, both in whether it's empty and in whether it's repeated.
- A part with an empty or repeated name, and an end that isn't after its start, is refused for its end.
- The moments between an old last bus and a new one needn't be whole seconds. So a last bus that's now at 07:59:59, and was later, is repeated in 07:00-08:00.
- A route that has left a stop for the whole day shows in a part only as "Fewer buses", and only if it had a departure in that part.

**Renames**
- Renames all apply at once, so two routes can trade names, and `5=6` with `6=7` doesn't make the 5 the 7.
- A rename's NEW may be the name of another route in the old timetable. Unless that one is renamed too, it has no buses left.
- The trip that a rename needs on each side has to have stop times. A route that's only in routes.txt, or has only rides on demand, has none.
- Of several renames that don't fit, the first is the one that's reported. If it has an unchanged route, that's the reason given, whatever else is wrong with it.
