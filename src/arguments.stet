// Reads the steps of a chain and the time of an appointment, as people type them.
import time
import zone { LocalTime, Zone }
import ./plan { Length, Step }
import ./timer

// Reads "25m" or "work=25m".
pub fn parse_step(text: Str) -> Step? {
  (label, length) = match text.cut_last('=') {
    (before, some(after)) => if timer.is_name(before) { (before, after) } else { return none }
    (whole, none) => ("", whole)
  }

  Step { label, length: try Length.of(try time.parse_duration(length)) }
}

pub type TimeMistake = not_a_time | may_be_range

// Reads a date and time, or a time of day, which means the next time that the clock shows it.
// Finding the zone can fail, so that's left until the text is known not to be a range.
pub fn parse_moment<E>(text: Str, find_zone: fn() -> Zone fails E, now: Moment) -> Moment {
  parts = Parts.of(text)
  if parts.may_be_range() { fail TimeMistake.may_be_range }
  resolve(parts.with_padded_hour(), find_zone(), now) else fail TimeMistake.not_a_time
}

// A text that's cut where its date ends. The time includes any offset.
data Parts { date: Str, separator: Str, time: Str }

const separators = ascii_set(" Tt")

// With no separator, all of the text counts as the time, though it may turn out to be a date.
fn Parts.of(text: Str) -> Parts {
  at = text.find_in(separators) else return Parts { date: "", separator: "", time: text }
  Parts { date: text[..at], separator: text[at..at + 1], time: text[at + 1..] }
}

// A calendar writes a range as "2030-06-04 9:00-10:00", whose end could be an offset just as well.
// It never writes a T or seconds, so with either of those the minus sign does begin an offset.
fn Parts.may_be_range(self) -> Bool {
  (start, some(_)) = @time.cut('-') else return false
  @separator == " "
    and not start.is_empty()
    and start.bytes.all(byte => byte is '0'..='9' | ':' | ' ')
    and start.count(":") <= 1
}

// The whole text, with a 0 before an hour of one digit.
fn Parts.with_padded_hour(self) -> Text {
  padding = if @time.bytes is ['0'..='9', ':', ..] { "0" } else { "" }
  "{@date}{@separator}{padding}{@time}"
}

// The moment that an ISO 8601 text means, if it's read in this zone at this time.
fn resolve(text: Str, local_zone: Zone, now: Moment) -> Moment? {
  time_of_day = time.TimeOfDay.parse(text) else {
    parsed = try zone.parse_iso8601(text)
    return next_instant(parsed.moment_in(local_zone), now)
  }

  today = local_zone.to_local(now).date
  due = next_instant(local_zone.to_moment(LocalTime { date: today, time: time_of_day }), now)
  if due > now { return due }

  tomorrow = LocalTime { date: try today.plus_days(1), time: time_of_day }
  next_instant(local_zone.to_moment(tomorrow), now)
}

// When the clocks change, they show some times twice and skip others.
fn next_instant(instants: zone.LocalResult, now: Moment) -> Moment {
  match instants {
    :unique(only) => only
    :ambiguous(first, second) => if first > now { first } else { second }
    :skipped(_, later) => later
  }
}
