# Notes

## Open questions
- **What is a timetable?** The spec names no format. We read GTFS, unzipped into a folder, since that's what agencies publish and where times past 24:00 come from.
- **What makes a stop or a route the same in both versions?** We match stops by `stop_id`, and routes by the name that riders see. One that's given a new id or name shows as a loss and a gain.
- **When is a connection broken?** The spec gives only the walking time. We also call it broken when the wait after the walk grows past 15 minutes, which each transfer can change.

## Rules that must always hold
1. A bus after midnight counts toward the service day it was listed under.
2. Identical timetables show no changes, however their trips are numbered or ordered.
3. A transfer counts only when it leaves the full walking time.
4. An earlier last bus or a later first bus is never missed, whatever the count of trips.
5. Adding buses never shows as a loss at a stop, and taking buses away never shows as a gain there.
6. A date that doesn't exist, or that a timetable doesn't cover, is refused, and never read as a day without buses.
