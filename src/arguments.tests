test parse_step {
  "90s"         => Step { label: "", length: 90s }
  "work=1h30m"  => Step { label: "work", length: 90m }
  "e=mc2=1s"    => Step { label: "e=mc2", length: 1s }
  "=1s"         => none
  "work="       => none
  "work=0s"     => none
  "-1m"         => none
  "5"           => none
  "1001y"       => none
  "\u{1b}[m=1s" => none
}

// Reads a time that's typed in Berlin. `now` and the result are in UTC.
fn in_berlin(text: Str, now: Str) -> Text? {
  berlin = zone.parse_posix("CET-1CEST,M3.5.0,M10.5.0/3") else panic("it's a valid rule")
  due = try parse_moment(text, berlin, time.parse("{now}:00Z") else panic("it's a valid time"))
  zone.format("%FT%R", due)
}

test in_berlin {
  "14:30", "2027-01-06T09:00"             => "2027-01-06T13:30"
  "10:00", "2027-01-06T09:00"             => "2027-01-07T09:00"
  "00:15", "2027-12-31T23:30"             => "2028-01-01T23:15"
  "2027-07-01 14:30", "2027-01-06T09:00"  => "2027-07-01T12:30"
  "2027-07-01T14:30Z", "2027-01-06T09:00" => "2027-07-01T14:30"
  "25:00", "2027-01-06T09:00"             => none
  "teatime", "2027-01-06T09:00"           => none
  // The clocks skip 02:30 on 28 March, and show it twice on 31 October.
  "02:30", "2027-03-27T22:00"             => "2027-03-28T01:30"
  "02:30", "2027-10-31T00:00"             => "2027-10-31T00:30"
  "02:30", "2027-10-31T00:45"             => "2027-10-31T01:30"
}
