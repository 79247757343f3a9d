// Deadlines and submission times. Lateness is measured on the course's wall clock, so a day that's
// late always ends at the deadline's time of day, even when the clocks change.
import time
import zone

const minutes_per_day = 24 * 60
const date_end = ascii_set("Tt ")
const clock_chars = ascii_set("0123456789:")

// A time on the course's wall clock. Seconds are dropped, so 23:59:30 meets a deadline of 23:59.
// Where the clock shows a time twice, this is the later of the two.
pub type WallTime { date: time.Date, minute: Int } where 0 <= minute < minutes_per_day

pub WallTime is Shown, FromText {
  misfit = "must be a date and a time with no offset, such as 2027-01-15 23:59"

  fn text(self) -> Text {
    "{@date} {(@minute / 60).zero_pad(2)}:{(@minute % 60).zero_pad(2)}"
  }

  fn read(text: Str) -> WallTime? {
    parsed = try parse(text)
    if parsed.offset is not none { return none }
    wall_time(parsed.local_time())
  }
}

// When work was handed in. A time that came with an offset is kept in UTC, so that it stays right
// if the course's time zone is corrected later.
pub type Stamp = local(WallTime) | utc(WallTime)

pub Stamp is Shown, FromText {
  misfit = "must be a date and a time, such as 2027-01-15 23:59 or 2027-01-16T04:59:00Z"

  fn text(self) -> Text {
    match self {
      :local(at) => "{at}"
      :utc(at) => "{at}Z"
    }
  }

  fn read(text: Str) -> Stamp? {
    parsed = try parse(text)
    if parsed.offset is none { return :local(wall_time(parsed.local_time())) }
    :utc(wall_time(zone.Zone.new_utc().to_local(try parsed.moment())))
  }
}

// A date by itself is refused, since it could mean the start of that day or the end.
fn parse(text: Str) -> zone.ParsedTime? {
  if text.has(':') { zone.parse_iso8601(without_leap_second(text)) } else { none }
}

// The library would take second 60 for the start of the next minute.
fn without_leap_second(text: Str) -> Text {
  start = 1 + (text.find_in(date_end) else return text)
  end = text.skip(start, clock_chars)
  if not text[..end].ends_with("60") or text[start..end].replace(":", "").size != 6 { return text }
  "{text[..end - 2]}59{text[end..]}"
}

fn wall_time(local: zone.LocalTime) -> WallTime {
  WallTime { date: local.date, minute: local.time.hour * 60 + local.time.minute }
}

fn utc_moment(at: WallTime) -> Moment { at.date.start_of_day() + 1m * at.minute }

// If the clock is going to show this moment's time again, it returns when the clocks go back.
fn step_back_after(moment: Moment, course_zone: zone.Zone) -> Moment? {
  :ambiguous(_, later) = course_zone.to_moment(course_zone.to_local(moment)) else return none
  if moment < later { course_zone.next_change(moment) } else { none }
}

// The earliest deadline that the work meets. The first 01:45 comes before the second 01:00, so it
// counts as that.
pub fn Stamp.counts_as(self, course_zone: zone.Zone) -> WallTime {
  match self {
    :local(at) => at
    :utc(at) => {
      moment = utc_moment(at)
      wall_time(course_zone.to_local(step_back_after(moment, course_zone) else moment))
    }
  }
}

// The time on the course's clock. Two stamps only have the same text if they're the same moment.
pub fn Stamp.text_in(self, course_zone: zone.Zone) -> Text {
  :utc(at) = self else return "{self}"
  moment = utc_moment(at)
  shown = "{wall_time(course_zone.to_local(moment))}"
  if step_back_after(moment, course_zone) is none {
    shown
  } else {
    "{shown} (before the clocks went back)"
  }
}

// The number of minutes since 1970 began.
pub fn WallTime.minutes(self) -> Int { @date.day_number() * minutes_per_day + @minute }

// Any part of a day counts as a whole one.
pub fn days_late(handed_in: WallTime, deadline: WallTime) -> Size {
  // It's the fewest whole days that, added to the deadline, would put the work on time.
  claim handed_in.minutes() <= deadline.minutes() + result * 1440
  claim result == 0 or handed_in.minutes() > deadline.minutes() + (result - 1) * 1440

  max(handed_in.minutes() - deadline.minutes(), 0).ceil_div(minutes_per_day)
}
