// Which gaps between buses the command shows.
import server/scenarios
import ../feeds { ash_to_birch }
import ../main { expect_report }

test "a token first bus doesn't hide the gap after it" with scenarios {
  expect_report(
    ash_to_birch("5", "6:00 7:00 8:00 9:00"),
    ash_to_birch("5", "3:30 7:00 8:00 9:00"),
    stdout: """
      Old: Monday 2027-01-11, 4 trips
      New: Monday 2027-01-11, 4 trips

      LOSSES

      Longer gaps between buses
        Ash [a], route 5: 2 h 30 min longer, was 1 h, now 3 h 30 min
          old: 06:00 07:00
          new: 03:30 07:00

      GAINS

      Earlier first buses
        Ash [a], route 5: 2 h 30 min earlier, was 06:00, now 03:30
          old: 06:00
          new: 03:30 07:00
          also, by as much or less, at 1 other stop: Birch [b]

      """,
  )
}

test "a token last bus doesn't hide the gap before it" with scenarios {
  expect_report(
    ash_to_birch("5", "19:00 20:00 21:00 22:00"),
    ash_to_birch("5", "19:00 20:00 21:00 24:30"),
    stdout: """
      Old: Monday 2027-01-11, 4 trips
      New: Monday 2027-01-11, 4 trips

      LOSSES

      Longer gaps between buses
        Ash [a], route 5: 2 h 30 min longer, was 1 h, now 3 h 30 min
          old: 21:00 22:00
          new: 21:00 24:30

      Longer average waits
        Ash [a], route 5: 50 min longer, was 30 min, now 1 h 20 min
          old: 21:00 22:00
          new: 21:00 24:30

      GAINS

      Later last buses
        Ash [a], route 5: 2 h 30 min later, was 22:00, now 24:30
          old: 22:00
          new: 21:00 24:30
          also, by as much or less, at 1 other stop: Birch [b]

      """,
  )
}

test "a gap after two token buses is given at its full length" with scenarios {
  expect_report(
    ash_to_birch("5", "6:00 7:00 8:00 9:00"),
    ash_to_birch("5", "3:30 3:45 8:00 9:00"),
    stdout: """
      Old: Monday 2027-01-11, 4 trips
      New: Monday 2027-01-11, 4 trips

      LOSSES

      Longer gaps between buses
        Ash [a], route 5: 3 h 15 min longer, was 1 h, now 4 h 15 min
          old: 06:00 07:00 08:00
          new: 03:45 08:00

      Longer average waits
        Ash [a], route 5: 20 min longer, was 30 min, now 50 min
          old: 06:00 07:00 08:00
          new: 03:45 08:00

      GAINS

      Earlier first buses
        Ash [a], route 5: 2 h 30 min earlier, was 06:00, now 03:30
          old: 06:00
          new: 03:30 03:45 08:00
          also, by as much or less, at 1 other stop: Birch [b]

      """,
  )
}

test "a first bus that's only a little earlier makes a longer gap too" with scenarios {
  expect_report(
    ash_to_birch("5", "6:00 7:00 8:00 9:00"),
    ash_to_birch("5", "5:30 7:00 8:00 9:00"),
    stdout: """
      Old: Monday 2027-01-11, 4 trips
      New: Monday 2027-01-11, 4 trips

      LOSSES

      Longer gaps between buses
        Ash [a], route 5: 30 min longer, was 1 h, now 1 h 30 min
          old: 06:00 07:00
          new: 05:30 07:00

      GAINS

      Earlier first buses
        Ash [a], route 5: 30 min earlier, was 06:00, now 05:30
          old: 06:00
          new: 05:30 07:00
          also, by as much or less, at 1 other stop: Birch [b]

      """,
  )
}

test "a token bus that becomes a useful one is a shorter gap" with scenarios {
  expect_report(
    ash_to_birch("5", "3:30 7:00 8:00 9:00"),
    ash_to_birch("5", "6:00 7:00 8:00 9:00"),
    stdout: """
      Old: Monday 2027-01-11, 4 trips
      New: Monday 2027-01-11, 4 trips

      LOSSES

      Later first buses
        Ash [a], route 5: 2 h 30 min later, was 03:30, now 06:00
          old: 03:30 07:00
          new: 06:00
          also, by as much or less, at 1 other stop: Birch [b]

      GAINS

      Shorter gaps between buses
        Ash [a], route 5: 2 h 30 min shorter, was 3 h 30 min, now 1 h
          old: 03:30 07:00
          new: 06:00 07:00

      """,
  )
}

test "a first bus that's later by half of its gap has only moved" with scenarios {
  expect_report(
    ash_to_birch("5", "6:00 7:00 8:00 9:00"),
    ash_to_birch("5", "3:30 6:30 7:00 8:00 9:00"),
    stdout: """
      Old: Monday 2027-01-11, 4 trips
      New: Monday 2027-01-11, 5 trips

      LOSSES: none

      GAINS

      Earlier first buses
        Ash [a], route 5: 2 h 30 min earlier, was 06:00, now 03:30
          old: 06:00
          new: 03:30 06:30
          also, by as much or less, at 1 other stop: Birch [b]

      Shorter gaps between buses
        Ash [a], route 5: 30 min shorter, was 1 h, now 30 min
          old: 06:00 07:00
          new: 03:30 06:30 07:00

      Shorter average waits
        Ash [a], route 5: 5 min shorter, was 30 min, now 25 min
          old: 06:00 07:00
          new: 03:30 06:30 07:00

      """,
  )
}

test "a first bus that's later by more than half of its gap has been swallowed" with scenarios {
  expect_report(
    ash_to_birch("5", "6:00 7:00 8:00 9:00"),
    ash_to_birch("5", "3:30 6:31 7:00 8:00 9:00"),
    stdout: """
      Old: Monday 2027-01-11, 4 trips
      New: Monday 2027-01-11, 5 trips

      LOSSES

      Longer gaps between buses
        Ash [a], route 5: 2 h 1 min longer, was 1 h, now 3 h 1 min
          old: 06:00 07:00
          new: 03:30 06:31

      GAINS

      Earlier first buses
        Ash [a], route 5: 2 h 30 min earlier, was 06:00, now 03:30
          old: 06:00
          new: 03:30 06:31
          also, by as much or less, at 1 other stop: Birch [b]

      Shorter gaps between buses
        Ash [a], route 5: 31 min shorter, was 1 h, now 29 min
          old: 06:00 07:00
          new: 03:30 06:31 07:00

      Shorter average waits
        Ash [a], route 5: 5 min shorter, was 30 min, now 25 min
          old: 06:00 07:00
          new: 03:30 06:31 07:00

      """,
  )
}

test "moving every bus a minute earlier makes no longer gap" with scenarios {
  expect_report(
    ash_to_birch("5", "6:00 7:00 8:00 9:00"),
    ash_to_birch("5", "5:59 6:59 7:59 8:59"),
    stdout: """
      Old: Monday 2027-01-11, 4 trips
      New: Monday 2027-01-11, 4 trips

      LOSSES

      Earlier last buses
        Ash [a], route 5: 1 min earlier, was 09:00, now 08:59
          old: 08:00 09:00
          new: 08:59
          also, by as much or less, at 1 other stop: Birch [b]

      GAINS

      Earlier first buses
        Ash [a], route 5: 1 min earlier, was 06:00, now 05:59
          old: 06:00
          new: 05:59 06:59
          also, by as much or less, at 1 other stop: Birch [b]

      Shorter average waits
        Ash [a], route 5: 20 s shorter, was 30 min 10 s, now 29 min 50 s
          old: 08:00 09:00
          new: 07:59 08:59

      """,
  )
}

test "a long old gap doesn't hide a lost rush hour beside it" with scenarios {
  expect_report(
    ash_to_birch("5", "7:00 7:30 8:00 8:30 9:00 15:00"),
    ash_to_birch("5", "7:00 9:01 11:00 12:00 13:00 15:00"),
    stdout: """
      Old: Monday 2027-01-11, 6 trips
      New: Monday 2027-01-11, 6 trips

      LOSSES

      Longer gaps between buses
        Ash [a], route 5: 1 h 31 min longer, was 30 min, now 2 h 1 min
          old: 07:00 07:30 08:00 08:30 09:00 15:00
          new: 07:00 09:01

      GAINS

      Shorter gaps between buses
        Ash [a], route 5: 4 h shorter, was 6 h, now 2 h
          old: 09:00 15:00
          new: 07:00 09:01 11:00 12:00 13:00 15:00

      Shorter average waits
        Ash [a], route 5: 1 h 26 min 15 s shorter, was 2 h 18 min 45 s, now 52 min 30 s
          old: 09:00 15:00
          new: 07:00 09:01 11:00 12:00 13:00 15:00

      """,
  )
}

test "a new gap isn't compared with an old one of which it covers just half" with scenarios {
  expect_report(
    ash_to_birch("5", "7:00 8:00 12:00"),
    ash_to_birch("5", "7:00 10:00 12:00"),
    stdout: """
      Old: Monday 2027-01-11, 3 trips
      New: Monday 2027-01-11, 3 trips

      LOSSES

      Longer gaps between buses
        Ash [a], route 5: 2 h longer, was 1 h, now 3 h
          old: 07:00 08:00 12:00
          new: 07:00 10:00

      GAINS

      Shorter gaps between buses
        Ash [a], route 5: 1 h shorter, was 4 h, now 3 h
          old: 08:00 12:00
          new: 07:00 10:00 12:00

      Shorter average waits
        Ash [a], route 5: 24 min shorter, was 1 h 42 min, now 1 h 18 min
          old: 08:00 12:00
          new: 07:00 10:00 12:00

      """,
  )
}

test "a new gap that covers most of a longer old one isn't shown" with scenarios {
  expect_report(
    ash_to_birch("5", "7:00 8:00 12:00"),
    ash_to_birch("5", "7:00 10:01 12:00"),
    stdout: """
      Old: Monday 2027-01-11, 3 trips
      New: Monday 2027-01-11, 3 trips

      LOSSES: none

      GAINS

      Shorter gaps between buses
        Ash [a], route 5: 59 min shorter, was 4 h, now 3 h 1 min
          old: 08:00 12:00
          new: 07:00 10:01 12:00

      Shorter average waits
        Ash [a], route 5: 23 min 48 s shorter, was 1 h 42 min, now 1 h 18 min 12 s
          old: 08:00 12:00
          new: 07:00 10:01 12:00

      """,
  )
}
