// What the command shows of first and last buses, departing and arriving.
import server/scenarios { CommandResult, run_command }
import ../feeds { feed }
import ../gtfs { Files }
import ../main { with_feeds }

// The Night Owl leaves Ash every 15 minutes on weekdays, from 22:00. Stop b has no name or time.
fn night_owl(end_time: Str) -> Files {
  Files {
    stops: "stop_id,stop_name\na,Ash\nb,\nc,Cedar\n",
    routes: "route_id,route_short_name,route_long_name\nr,,Night Owl\n",
    trips: "trip_id,route_id,service_id\nt,r,week\n",
    stop_times: """
      trip_id,stop_sequence,stop_id,arrival_time,departure_time
      t,1,a,00:00:00,00:00:00
      t,2,b,,
      t,3,c,00:15:00,00:15:00
      """,
    calendar: """
      service_id,monday,tuesday,wednesday,thursday,friday,saturday,sunday,start_date,end_date
      week,1,1,1,1,1,0,0,20270101,20270131
      """,
    frequencies: "trip_id,start_time,end_time,headway_secs\nt,22:00:00,{end_time},900\n",
  }
}

test "a route that runs on a headway ends earlier, and on one date doesn't run" with scenarios {
  calendar_dates = "service_id,date,exception_type\nweek,20270118,2\n"
  with_feeds(night_owl("25:15:00"), Files { ..night_owl("24:45:00"), calendar_dates }, () => {
    expect run_command("old new --day 2027-01-11 --day 2027-01-18 --each-stop") == CommandResult {
      stdout: """
        Old: Monday 2027-01-11, 13 trips
        New: Monday 2027-01-11, 11 trips

        LOSSES

        Earlier last buses
          Ash [a], route Night Owl: 30 min earlier, was 25:00, now 24:30
            old: 24:30 24:45 25:00
            new: 24:30
          Stop b, route Night Owl: 30 min earlier, was 25:07:30, now 24:37:30
            old: 24:37:30 24:52:30 25:07:30
            new: 24:37:30
          Cedar [c], route Night Owl (drop-off only): 30 min earlier, was 25:15, now 24:45
            old: 24:45 25:00 25:15
            new: 24:45

        GAINS: none

        ========================================

        Old: Monday 2027-01-18, 13 trips
        New: Monday 2027-01-18, 0 trips

        LOSSES

        No buses left
          Ash [a], route Night Owl: was 13 buses, now 0
            old: 22:00 22:15 22:30 22:45 23:00 (3 more) 24:00 24:15 24:30 24:45 25:00
            new: none
          Stop b, route Night Owl: was 13 buses, now 0
            old: 22:07:30 22:22:30 22:37:30 22:52:30 23:07:30 (3 more) 24:07:30 24:22:30 24:37:30 24:52:30 25:07:30
            new: none
          Cedar [c], route Night Owl (drop-off only): was 13 buses, now 0
            old: 22:15 22:30 22:45 23:00 23:15 (3 more) 24:15 24:30 24:45 25:00 25:15
            new: none

        GAINS: none

        """,
    }
  })
}

test "a stop that no longer lets anyone on has no buses, but one booked by phone counts"
    with scenarios {
  files = feed(["5/0 mon a=7:00 b=7:10 c=7:20", "5/0 mon a=8:00 b=8:10 c=8:20"])
  stop_times = """
    trip_id,stop_sequence,stop_id,arrival_time,departure_time,pickup_type
    0,1,a,07:00:00,07:00:00,
    0,2,b,07:10:00,07:10:00,1
    0,3,c,07:20:00,07:20:00,
    1,1,a,08:00:00,08:00:00,2
    1,2,b,08:10:00,08:10:00,1
    1,3,c,08:25:00,08:25:00,
    """
  with_feeds(files, Files { ..files, stop_times }, () => {
    expect run_command("old new --day 2027-01-11") == CommandResult {
      stdout: """
        Old: Monday 2027-01-11, 2 trips
        New: Monday 2027-01-11, 2 trips

        LOSSES

        No buses left
          Birch [b], route 5: was 2 buses, now 0
            old: 07:10 08:10
            new: none

        GAINS

        Later last buses
          Cedar [c], route 5 (drop-off only): 5 min later, was 08:20, now 08:25
            old: 08:20
            new: 07:20 08:25

        """,
    }
  })
}

test "a last arrival isn't lost unnoticed where the route also starts" with scenarios {
  others: List<Text> = [
    "5/0 mon a=7:00 b=7:10 c=7:20",
    "5/1 mon c=8:00 b=8:10 a=8:20",
    "5/1 mon c=21:00 b=21:10 a=21:20",
  ]
  whole = feed(others + ["5/0 mon a=22:00 b=22:10 c=22:20"])
  with_feeds(whole, feed(others + ["5/0 mon a=22:00 b=22:10"]), () => {
    expect run_command("old new --day 2027-01-11") == CommandResult {
      stdout: """
        Old: Monday 2027-01-11, 4 trips
        New: Monday 2027-01-11, 4 trips

        LOSSES

        Earlier last buses
          Birch [b], route 5 in direction 0: 15 h earlier, was 22:10, now 07:10
            old: 07:10 22:10
            new: 07:10
          Cedar [c], route 5 (arrivals): 15 h earlier, was 22:20, now 07:20
            old: 07:20 22:20
            new: 07:20

        GAINS: none

        """,
    }
  })
}

test "a stop that no longer lets anyone off has lost its arrivals" with scenarios {
  files = feed(["5/0 mon a=7:00 b=7:10 c=7:20", "5/0 mon a=8:00 b=8:10 c=8:20"])
  rows = files.stop_times.lines()
  marked = rows[1..].map(row => if row.contains(",b,") { "{row},1" } else { "{row},0" })
  stop_times = "{rows[0]},drop_off_type\n{marked.join("\n")}"
  with_feeds(files, Files { ..files, stop_times }, () => {
    expect run_command("old new --day 2027-01-11") == CommandResult {
      stdout: """
        Old: Monday 2027-01-11, 2 trips
        New: Monday 2027-01-11, 2 trips

        LOSSES

        No buses left
          Birch [b], route 5 (arrivals): was 2 buses, now 0
            old: 07:10 08:10
            new: none

        GAINS: none

        """,
    }
  })
}

test "arrivals are shown only where they lost more than the departures" with scenarios {
  kept: List<Text> = ["5/0 mon a=7:00 b=7:10", "5/1 mon b=7:30 a=7:40"]
  with_feeds(feed(kept + ["5/0 mon a=8:00 b=8:10", "5/1 mon b=8:00 a=8:10"]), feed(kept), () => {
    expect run_command("old new --day 2027-01-11 --each-stop") == CommandResult {
      stdout: """
        Old: Monday 2027-01-11, 4 trips
        New: Monday 2027-01-11, 2 trips

        LOSSES

        Earlier last buses
          Ash [a], route 5: 1 h earlier, was 08:00, now 07:00
            old: 07:00 08:00
            new: 07:00
          Birch [b], route 5 (arrivals): 1 h earlier, was 08:10, now 07:10
            old: 07:10 08:10
            new: 07:10
          Birch [b], route 5: 30 min earlier, was 08:00, now 07:30
            old: 07:30 08:00
            new: 07:30

        GAINS: none

        """,
    }
  })
}
