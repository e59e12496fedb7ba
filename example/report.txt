Old: Monday 2027-01-11, 74 trips
New: Monday 2027-03-08, 74 trips
Transfer: Harbor to Hospital (walk 4 min, wait up to 15 min): 37 of 37 arrivals connected, now 30 of 37

LOSSES

Broken connections
  Harbor to Hospital: 7 connections
    old: arrive 06:50, leave 06:55 after waiting 1 min
    new: no bus arrives within 15 min of 06:50
    old: arrive 07:50, leave 07:55 after waiting 1 min
    new: no bus arrives within 15 min of 07:50
    old: arrive 22:20, leave 22:25 after waiting 1 min
    new: arrive 22:22, too late for 22:25, leave 22:55 after waiting 29 min
    old: arrive 22:50, leave 22:55 after waiting 1 min
    new: arrive 22:52, too late for 22:55, leave 23:25 after waiting 29 min
    old: arrive 23:20, leave 23:25 after waiting 1 min
    new: arrive 23:22, too late for 23:25, leave 23:55 after waiting 29 min
    ... and 2 more, which --top can show

Earlier last buses
  Harbor [10], route 5: 58 min earlier, was 24:00, now 23:02
    old: 23:00 23:30 24:00
    new: 23:02
    also, by as much or less, at 2 other stops: Market Street [11], Station bay A [20]

Longer gaps between buses
  Harbor [10], route 5: 30 min longer, was 30 min, now 1 h
    old: 06:00 06:30 07:00
    new: 06:00 07:00
    also, by as much or less, at 1 other stop: Market Street [11]

Longer average waits
  Harbor [10], route 5: 53 s longer, was 15 min 2 s, now 15 min 55 s
    old: 06:00 06:30 07:00
    new: 06:00 07:00
    also, by as much or less, at 1 other stop: Market Street [11]

GAINS

Shorter gaps between buses
  Harbor [10], route 5: 15 min shorter, was 30 min, now 15 min
    old: 12:00 12:30
    new: 12:00 12:15 12:30
    also, by as much or less, at 1 other stop: Market Street [11]
