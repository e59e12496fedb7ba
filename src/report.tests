import ./connections { Terms }
import ./feeds { monday }
import ./service_day { Buses }
import ./transfers { Leg }

const folded = Layout { top: 5, each_stop: false }

test "a last bus that's moved to the morning is a loss and a gain" {
  old_day = monday(["5 mon a=7:00 b=7:10 c=7:20", "5 mon a=24:30 b=24:40 c=24:50"])
  new_day = monday(["5 mon a=7:00 b=7:10 c=7:20", "5 mon a=6:45 b=6:55 c=7:05"])
  expect write(old_day, new_day, [], folded) == """
    Old: Monday 2027-01-11, 2 trips
    New: Monday 2027-01-11, 2 trips

    LOSSES

    Earlier last buses
      Ash [a], route 5: 17 h 30 min earlier, was 24:30, now 07:00
        old: 07:00 24:30
        new: 07:00
        also, by as much or less, at 2 other stops: Birch [b], Cedar [c]

    GAINS

    Earlier first buses
      Ash [a], route 5: 15 min earlier, was 07:00, now 06:45
        old: 07:00
        new: 06:45 07:00
        also, by as much or less, at 2 other stops: Birch [b], Cedar [c]

    """
}

test "a route's arrivals are grouped only with each other, and come after departures in a tie" {
  kept: List<Text> = ["5 mon c=7:00 b=7:10 a=7:20", "5 mon a=9:00 c=9:10", "5 mon b=9:00 c=9:10"]
  old_day = monday(kept + ["5 mon c=8:00 b=8:10 a=8:20"])
  expect write(old_day, monday(kept), [], folded).contains("""
    Earlier last buses
      Cedar [c], route 5: 1 h earlier, was 08:00, now 07:00
        old: 07:00 08:00
        new: 07:00
      Ash [a], route 5 (arrivals): 1 h earlier, was 08:20, now 07:20
        old: 07:20 08:20
        new: 07:20
        also, by as much or less, at 1 other stop: Birch [b]

    """)
}

test "the biggest come first, and those left out are counted" {
  old_day = monday(["5 mon a=7:00 b=7:10 c=7:20", "5 mon b=8:00 c=8:10"])
  expect write(old_day, monday([]), [], Layout { top: 1, each_stop: true }) == """
    Old: Monday 2027-01-11, 2 trips
    New: Monday 2027-01-11, 0 trips

    LOSSES

    No buses left
      Birch [b], route 5: was 2 buses, now 0
        old: 07:10 08:00
        new: none
      ... and 2 more, which --top can show

    GAINS: none

    """
}

test "a wait is longer one way round, and shorter the other" {
  even = monday(["7:00", "7:30", "8:00"].map(moment => "5 mon a={moment} b=9:00"))
  bunched = monday(["7:00", "7:10", "8:00"].map(moment => "5 mon a={moment} b=9:00"))
  expect write(even, bunched, [], folded).contains("20 min longer, was 30 min, now 50 min")
  expect write(bunched, even, [], folded).contains("20 min shorter, was 50 min, now 30 min")
}

expect times_text(List.filled_by(13, hour => Time(hour * 3600)))
  == "00:00 01:00 02:00 03:00 04:00 (3 more) 08:00 09:00 10:00 11:00 12:00"

expect times_text(List.filled_by(12, hour => Time(hour * 3600))).contains("04:00 05:00 06:00 07:00")

fn five_to_nine(name: Str, walk: Time) -> Transfer {
  Transfer {
    name,
    first: Leg { stop_id: "b", buses: Buses { route: "5" } },
    second: Leg { stop_id: "c", buses: Buses { route: "9" } },
    terms: Terms { walk, max_wait: 900 },
  }
}

// Route 5 reaches b at `arrivals`, and route 9 leaves c at 7:15, 8:15 and 24:15.
fn feeder_day(arrivals: [Str]) -> ServiceDay {
  onward = ["7:15", "8:15", "24:15"].map(moment => "9 mon c={moment} a=25:00")
  monday(onward + arrivals.map(moment => "5 mon a=6:00 b={moment}"))
}

test "transfers are shown with the buses that make or break them" {
  old_day = feeder_day(["7:10", "8:10", "24:10"])
  new_day = feeder_day(["7:12", "8:05", "24:12", "24:40"])
  expect write(old_day, new_day, [five_to_nine("Clinic", 240)], folded) == """
    Old: Monday 2027-01-11, 6 trips
    New: Monday 2027-01-11, 7 trips
    Transfer: Clinic (walk 4 min, wait up to 15 min): 3 of 3 arrivals connected, now 1 of 4

    LOSSES

    Broken connections
      Clinic: 2 connections
        old: arrive 24:10, leave 24:15 after waiting 1 min
        new: arrive 24:12, too late for 24:15, no onward bus
        old: arrive 07:10, leave 07:15 after waiting 1 min
        new: arrive 07:12, too late for 07:15, leave 08:15 after waiting 59 min

    Longer transfer waits
      Clinic: 1 connection
        old: arrive 08:10, leave 08:15 after waiting 1 min
        new: arrive 08:05, leave 08:15 after waiting 6 min

    Later first buses
      Birch [b], route 5 (drop-off only): 2 min later, was 07:10, now 07:12
        old: 07:10 08:10
        new: 07:12

    GAINS

    Later last buses
      Birch [b], route 5 (drop-off only): 30 min later, was 24:10, now 24:40
        old: 24:10
        new: 08:05 24:12 24:40

    """
}

test "the transfer with the most new connections comes first" {
  named = [five_to_nine("Slow", 360), five_to_nine("Quick", 60)]
  new_day = feeder_day(["7:05", "8:10"])
  expect write(feeder_day(["24:05"]), new_day, named, Layout { top: 1, each_stop: false })
    .ends_with("""
      New connections
        Quick: 2 connections
          old: no bus arrives within 15 min of 07:05
          new: arrive 07:05, leave 07:15 after waiting 9 min
          ... and 1 more, which --top can show
        ... and 1 more, which --top can show

      Earlier first buses
        Birch [b], route 5 (drop-off only): 17 h earlier, was 24:05, now 07:05
          old: 24:05
          new: 07:05 08:10

      """)
}

test "a name can't forge a line of the report" {
  day = feeder_day(["7:10"])
  expect write(day, day, [five_to_nine("x\nLOSSES\u{1b}", 0)], folded)
    .contains("x\u{fffd}LOSSES\u{fffd} (")
}

test "the longest extra wait comes first, and those left out are counted" {
  (old_day, new_day) = (feeder_day(["7:10", "8:10"]), feeder_day(["7:09", "8:05"]))
  expect write(old_day, new_day, [five_to_nine("Clinic", 240)], Layout { top: 1, each_stop: false })
    .contains("""
      Longer transfer waits
        Clinic: 2 connections
          old: arrive 08:10, leave 08:15 after waiting 1 min
          new: arrive 08:05, leave 08:15 after waiting 6 min
          ... and 1 more, which --top can show

      """)
}

fn from_to(from_hour: Int, to_hour: Int) -> Period {
  :part(Part { name: "Peak", from: Time(from_hour * 3600), to: Time(to_hour * 3600) })
}

test "a part counts its own buses, and shows just those" {
  old_day = monday(["6:00", "7:00", "8:00"].map(moment => "5 mon a={moment} b=9:00"))
  expect write(old_day, monday([]), [], folded, from_to(7, 8)) == """

    ----------------------------------------

    Part: Peak, 07:00 to 08:00

    LOSSES

    Fewer buses
      Ash [a], route 5: 1 fewer, was 1 bus, now 0
        old: 07:00
        new: none

    GAINS: none

    """

  expect write(monday([]), old_day, [], folded, from_to(7, 9))
    .contains("More buses\n  Ash [a], route 5: 2 more, was 0 buses, now 2\n")
}

test "a part's edge doesn't break a connection whose buses lie outside it" {
  named = [five_to_nine("Clinic", 600)]
  (old_day, new_day) = (feeder_day(["7:10", "7:58"]), feeder_day(["7:10", "8:01"]))
  expect write(old_day, new_day, named, folded, from_to(7, 8))
    .ends_with("1 of 2 arrivals connected, now 0 of 1\n\nNo changes.\n")
}

test "a lost connection is in the part of its old arrival, and a gained one in that of its new" {
  named = [five_to_nine("Clinic", 960)]
  (early, late) = (feeder_day(["7:59"]), feeder_day(["8:00"]))
  expect write(early, late, named, folded, from_to(7, 8)).contains("Broken connections")
  expect write(late, early, named, folded, from_to(7, 8)).contains("New connections")
  expect write(early, late, named, folded, from_to(8, 9)).ends_with("No changes.\n")
  expect write(late, early, named, folded, from_to(8, 9)).ends_with("No changes.\n")
}

test "a part's name can't forge a line of the report" {
  day = feeder_day(["7:10"])
  expect write(day, day, [], folded, :part(Part { name: "x\nLOSSES", from: 0, to: 60 }))
    .contains("Part: x\u{fffd}LOSSES, 00:00 to 00:01\n")
}
