import ./feeds { monday }

const folded = Layout { top: 5, each_stop: false }

test "a last bus that's moved to the morning is a loss and a gain" {
  old_day = monday(["5 mon a=7:00 b=7:10 c=7:20", "5 mon a=24:30 b=24:40 c=24:50"])
  new_day = monday(["5 mon a=7:00 b=7:10 c=7:20", "5 mon a=6:45 b=6:55 c=7:05"])
  expect write(old_day, new_day, folded) == """
    Old: Monday 2027-01-11, 2 trips
    New: Monday 2027-01-11, 2 trips

    LOSSES

    Earlier last buses
      Ash [a], route 5: 17 h 30 min earlier, was 24:30, now 07:00
        old: 07:00 24:30
        new: 07:00
        also, by as much or less, at 1 other stop: Birch [b]

    GAINS

    Earlier first buses
      Ash [a], route 5: 15 min earlier, was 07:00, now 06:45
        old: 07:00
        new: 06:45 07:00
        also, by as much or less, at 1 other stop: Birch [b]

    """
}

test "the biggest come first, and those left out are counted" {
  old_day = monday(["5 mon a=7:00 b=7:10 c=7:20", "5 mon b=8:00 c=8:10"])
  expect write(old_day, monday([]), Layout { top: 1, each_stop: true }) == """
    Old: Monday 2027-01-11, 2 trips
    New: Monday 2027-01-11, 0 trips

    LOSSES

    No buses left
      Birch [b], route 5: was 2 departures, now 0
        old: 07:10 08:00
        new: none
      ... and 1 more, which --top can show

    GAINS: none

    """
}

test "a wait is longer one way round, and shorter the other" {
  even = monday(["7:00", "7:30", "8:00"].map(moment => "5 mon a={moment} b=9:00"))
  bunched = monday(["7:00", "7:10", "8:00"].map(moment => "5 mon a={moment} b=9:00"))
  expect write(even, bunched, folded).contains("20 min longer, was 30 min, now 50 min")
  expect write(bunched, even, folded).contains("20 min shorter, was 50 min, now 30 min")
}

expect times_text(List.filled_by(13, hour => Time(hour * 3600)))
  == "00:00 01:00 02:00 03:00 04:00 (3 more) 08:00 09:00 10:00 11:00 12:00"
