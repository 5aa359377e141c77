test parse_step {
  "90s"         => Step { label: "", length: 90s }
  "work=1h30m"  => Step { label: "work", length: 90m }
  "e=mc2=1s"    => Step { label: "e=mc2", length: 1s }
  "=1s"         => none
  "work="       => none
  "work=0s"     => none
  "-1m"         => none
  "5"           => none
  "1001y"       => none
  "\u{1b}[m=1s" => none
}

// Reads a time that's typed in Berlin. `now` is in UTC.
fn moment_in_berlin(text: Str, now: Str) -> Moment {
  berlin = zone.parse_posix("CET-1CEST,M3.5.0,M10.5.0/3") else panic("it's a valid rule")
  parse_moment(text, () => berlin, time.parse("{now}:00Z") else panic("it's a valid time"))
}

// The same, as a minute in UTC, or none if it isn't a time.
fn in_berlin(text: Str, now: Str) -> Text? {
  moment = moment_in_berlin(text, now) catch :not_a_time { return none }
  zone.format("%FT%R", moment)
}

test in_berlin {
  "14:30", "2027-01-06T09:00"               => "2027-01-06T13:30"
  "10:00", "2027-01-06T09:00"               => "2027-01-07T09:00"
  "00:15", "2027-12-31T23:30"               => "2028-01-01T23:15"
  "2027-07-01 14:30", "2027-01-06T09:00"    => "2027-07-01T12:30"
  "2027-07-01T14:30Z", "2027-01-06T09:00"   => "2027-07-01T14:30"
  "2027-07-01T09+02:00", "2027-01-06T09:00" => "2027-07-01T07:00"
  "20270701T0930Z", "2027-01-06T09:00"      => "2027-07-01T09:30"
  "2027-07-01", "2027-01-06T09:00"          => "2027-06-30T22:00"
  "25:00", "2027-01-06T09:00"               => none
  "teatime", "2027-01-06T09:00"             => none
  // The clocks skip 02:30 on 28 March, and show it twice on 31 October.
  "02:30", "2027-03-27T22:00"               => "2027-03-28T01:30"
  "02:30", "2027-10-31T00:00"               => "2027-10-31T00:30"
  "02:30", "2027-10-31T00:45"               => "2027-10-31T01:30"
}

test "an hour means the same with or without a 0 before it, in every form of a time" {
  // An ordinary day, and the nights when the clocks skip an hour and repeat one.
  now = each("2027-01-06T04:00", "2027-03-27T22:00", "2027-10-31T00:45")
  date = each("", "2027-03-28 ", "2027-10-31T", "2027-10-31t", "2027-W10-3T", "2027-063 ")
  rest = each(":00", ":30", ":59:07", ":05:00.5")
  offset = if date == "" { "" } else { each("", "Z", "+02:00", " -0330", "+01[Europe/Paris]") }
  may_be_range = date.ends_with(" ") and rest is ":00" | ":30" and offset == " -0330"
  for hour in 0..=9 {
    short = "{date}{hour}{rest}{offset}"
    padded = "{date}0{hour}{rest}{offset}"
    if may_be_range {
      for text in [short, padded] { expect moment_in_berlin(text, now) fails :may_be_range }
    } else {
      expect moment_in_berlin(short, now) == moment_in_berlin(padded, now)
    }
  }
}

test "no other part of a time may have one digit, and nor may an hour with no colon" {
  text = each(
    "2027-07-1 9:30",
    "2027-07-01 9:3",
    "2027-07-01 9:30:5",
    "2027-07-019:30",
    "2027-07-01T9",
    "2027-07-01T9+02:00",
    "2027-07-01T09+2:00",
    "2027-07-01T09 -2:00",
    "2027-07-01T9:30+2:00",
    ":30",
    " :30",
  )
  expect in_berlin(text, "2027-01-06T09:00") is none
}
