import tzdata

fn lateness(handed_in: Str, deadline: Str) -> Int {
  new_york = tzdata.load("America/New_York") else panic("that's a zone")
  stamp = Stamp.read(handed_in) else panic("that's a time")
  days_late(stamp.counts_as(new_york), WallTime.read(deadline) else panic("that's a time"))
}

test "part of a day counts as a day, to the minute" {
  expect lateness("2027-01-01 08:00", "2027-01-15 23:59") == 0
  expect lateness("2027-01-15 23:59:59", "2027-01-15 23:59") == 0
  expect lateness("2027-01-16 00:00", "2027-01-15 23:59") == 1
  expect lateness("2027-01-16 23:59", "2027-01-15 23:59") == 1
  expect lateness("2027-01-17 00:00", "2027-01-15 23:59") == 2
  expect lateness("9999-12-31 23:59", "0000-01-01 00:00") == 3_652_425
}

test "a leap second is still in its minute" {
  expect lateness("2027-01-15 23:59:60", "2027-01-15 23:59") == 0
}

test "the seconds never change a time, however it's written" {
  (minute, colon) = each(
    ("2027-01-15 23:59", ":"),
    ("2027-12-31T00:00", ":"),
    ("2027-W02-5t17:06", ":"),
    ("20270115T2359", ""),
  )

  seconds = "{each(0..=60).zero_pad(2)}{each("", ".60", ",999999999")}"
  offset = if colon == "" { "+01:00" } else { each("", "Z", " -05:00") }
  stamp = Stamp.read("{minute}{offset}") else panic("that's a time")
  expect Stamp.read("{minute}{colon}{seconds}{offset}") == stamp
  expect WallTime.read("{minute}{colon}{seconds}{offset}") == WallTime.read("{minute}{offset}")
}

test "a time with an offset is moved to the course's clock" {
  expect lateness("2027-01-16T04:59:59Z", "2027-01-15 23:59") == 0
  expect lateness("2027-01-16T05:00:00Z", "2027-01-15 23:59") == 1
  expect lateness("2027-01-16T05:59:00+01:00", "2027-01-15 23:59") == 0
}

test "a late day ends at the deadline's time of day when the clocks change" {
  expect lateness("2027-11-08T04:59:00Z", "2027-11-06 23:59") == 1  // That day has 25 hours.
  expect lateness("2027-03-15T04:00:00Z", "2027-03-13 23:59") == 2  // That one has 23.
}

test "a time that the clock skips keeps its place between those on either side" {
  expect lateness("2027-03-14 02:30", "2027-03-14 01:59") == 1
  expect lateness("2027-03-14 02:30", "2027-03-14 02:29") == 1
  expect lateness("2027-03-14 02:30", each("2027-03-14 02:30", "2027-03-14 03:00")) == 0
}

test "unclear times are refused" {
  text = each("", "2027-01-15", "15/01/2027 10:00", "2027-02-30 10:00", "23:59")
  expect WallTime.read(text) is none
  expect Stamp.read(text) is none
}

expect WallTime.read("2027-01-15T23:59:00Z") is none
expect WallTime.read("2027-01-15 23:60") is none and WallTime.read("2027-01-15 23:59:61") is none

test "a time reads back as it was written" (stamp: Stamp, at: WallTime) {
  expect Stamp.read("{stamp}") == stamp
  expect WallTime.read("{at}") == at
}
