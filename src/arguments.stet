// Reads the steps of a chain and the time of an appointment, as people type them.
import time
import zone { LocalTime, Zone }
import ./plan { Length, Step }
import ./timer

// Reads "25m" or "work=25m".
pub fn parse_step(text: Str) -> Step? {
  (label, length) = match text.cut_last('=') {
    (before, some(after)) => if timer.is_name(before) { (before, after) } else { return none }
    (whole, none) => ("", whole)
  }

  Step { label, length: try Length.of(try time.parse_duration(length)) }
}

// Reads a date and time, or a time of day, which means the next time that the clock shows it.
pub fn parse_moment(text: Str, local_zone: Zone, now: Moment) -> Moment? {
  padded = pad_hour(text)
  time_of_day = time.TimeOfDay.parse(padded) else {
    parsed = try zone.parse_iso8601(padded)
    return next_instant(parsed.moment_in(local_zone), now)
  }

  today = local_zone.to_local(now).date
  due = next_instant(local_zone.to_moment(LocalTime { date: today, time: time_of_day }), now)
  if due > now { return due }

  tomorrow = LocalTime { date: try today.plus_days(1), time: time_of_day }
  next_instant(local_zone.to_moment(tomorrow), now)
}

// Whether this has a date, a space, a time with no seconds and then a minus sign, as a calendar's
// "2030-06-04 9:00-10:00" does. What follows could be an offset just as well.
pub fn may_be_range(text: Str) -> Bool {
  (date, some(times)) = text.cut(' ') else return false
  (start, some(_)) = times.cut('-') else return false
  not date.lower_ascii().has('t')
    and not start.is_empty()
    and start.bytes.all(byte => byte is '0'..='9' | ':' | ' ')
    and start.count(":") <= 1
}

// Puts a 0 before an hour of one digit. The hour is what's between any date and the first colon.
fn pad_hour(text: Str) -> Text {
  colon = text.find(':') else return text
  if text.bytes[..colon] is not ['0'..='9'] | [.., ' ' | 'T' | 't', '0'..='9'] { return text }

  "{text[..colon - 1]}0{text[colon - 1..]}"
}

// When the clocks change, they show some times twice and skip others.
fn next_instant(instants: zone.LocalResult, now: Moment) -> Moment {
  match instants {
    :unique(only) => only
    :ambiguous(first, second) => if first > now { first } else { second }
    :skipped(_, later) => later
  }
}
