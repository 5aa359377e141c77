// Each command, as a user sees it.
import server/scenarios { move_clock, run_command, wait }
import ./machine { from_eight, on_machine, refusal, timer, wait_until }

with scenarios

test "a countdown runs down and ends" {
  on_machine(() => {
    expect timer("start tea 3m") == "tea  running  3m left  ends at 09:03:00\n"
    wait(19s)
    expect timer("list") == "tea  running  2m41s left  ends at 09:03:00\n"
    wait(2m + 41s)
    expect timer("list tea") == "tea  ended  at 09:03:00\n"
  })
}

test "a stopwatch counts up until it's canceled" {
  on_machine(() => {
    expect timer("stopwatch run") == "run  running  0s elapsed\n"
    wait(65s)
    expect run_command("stopwatch run") == refusal("that name is in use, so cancel it first")
    expect timer("cancel run") == "run is canceled, with 1m5s elapsed\n"
    expect run_command("list run") == refusal("there's no such timer")
  })
}

test "a stopwatch goes on from where it was paused" {
  on_machine(() => {
    _ = timer("stopwatch run")
    wait(10s)
    expect timer("pause run") == "run  paused  10s elapsed\n"
    wait(1h)
    expect timer("pause run") == "run  paused  10s elapsed\n"
    expect timer("resume run") == "run  running  10s elapsed\n"
    wait(5s)
    expect timer("resume run") == "run  running  15s elapsed\n"
  })
}

test "canceling a timer that has ended forgets it" {
  from_eight(() => {
    _ = timer("start egg 1m")
    wait_until("08:02")
    expect timer("cancel egg") == "egg is forgotten\n"
    expect run_command("cancel egg") == refusal("there's no such timer")
  })
}

test "a mistaken command line starts nothing" {
  on_machine(() => {
    mistake = each(
      "",
      "start",
      "start tea",
      "start tea soon",
      "start tea 0s",
      "start tea -1m",
      "start tea 1001y",
      "start ' ' 3m",
      "start tea 600y 600y",
      "start tea 3m --rounds 0",
      "start tea 3m --rounds 2 --forever",
      "start study work=25m rest=5m --hold-after lunch",
      "start study work=25m rest=5m --hold --hold-after rest",
      "start study work=25m rest=5m --hold-after work --hold-after rest",
      "start study work=25m 5m --hold-after ''",
      "at lunch noon",
      "snooze tea 0s",
      "stopwatch 'a\nb'",
    )
    expect run_command(mistake).exit_code == 2
    expect timer("list") == ""
  })
}

test "a chain whose name is left out is a mistake" {
  from_eight(() => {
    result = run_command(each("start work=25m rest=5m --rounds 4", "start 1h 30m", "start 5m 5m"))
    expect result.exit_code == 2 and result.stderr.contains("the name comes first")
    expect timer("list") == ""
  })
}

test "start takes a word for a name just if it wouldn't take it for a step" {
  on_machine(() => {
    label = each("", "work=", "=", "e=mc2=", "5m=", "deep work=")
    for length in ["25m", "1h30m", "1.5s", "2 days", "PT5M", "1000y", "1001y", "0s", "90", "m"] {
      is_step = run_command("start x '{label}{length}'").exit_code == 0
      if is_step { _ = timer("cancel x") }

      result = run_command("start '{label}{length}' 1h")
      expect result.exit_code == if is_step { 2 } else { 0 }
      expect result.stderr.contains("the name comes first") == is_step
      expect run_command("cancel '{label}{length}'").exit_code == if is_step { 1 } else { 0 }
    }
  })
}

test "a name may be almost a step" {
  from_eight(() => {
    name = each("x=1", "90", "0s", "=1s", "1001y")
    expect timer("start {name} 3m") == "{name}  running  3m left  ends at 08:03:00\n"
  })
}

test "a chain goes through its steps for each round" {
  on_machine(() => {
    expect timer("start study work=25s rest=5s --rounds 2")
      == "study  running  25s left  work, round 1 of 2, ends at 09:00:25\n"
    wait(57s)
    expect timer("list") == "study  running  3s left  rest, round 2 of 2, ends at 09:01:00\n"
    wait(3s)
    expect timer("clear") == "study  ended  at 09:01:00\n"
    expect timer("list") == ""
  })
}

test "a pause keeps the remaining time, and holds back the rest of the chain" {
  on_machine(() => {
    _ = timer("start study work=25s rest=5s --forever")
    wait(10s)
    paused = "study  paused  15s left  work, round 1\n"
    expect timer("pause study") == paused
    wait(1h)
    expect timer("list") == paused
    expect timer("resume study") == "study  running  15s left  work, round 1, ends at 10:00:25\n"
  })
}

test "a snooze adds time, or makes an ended timer ring again" {
  on_machine(() => {
    _ = timer("start tea 10s")
    expect timer("snooze tea 20s") == "tea  running  30s left  ends at 09:00:30\n"
    wait(31s)
    expect run_command("pause tea") == refusal("it has already ended")
    expect timer("snooze tea") == "tea  running  5m left  ends at 09:05:31\n"
  })
}

test "a snooze puts off the end of a paused chain's step, and leaves it paused" {
  from_eight(() => {
    for order in ["start c 1m 2m --forever", "next c", "pause c"] { _ = timer(order) }
    expect timer("snooze c") == "c  paused  7m left  step 2 of 2, round 1\n"
  })
}

test "an appointment is late by as long as it's paused or snoozed" {
  from_eight(() => {
    _ = timer("at d 9:00")
    wait_until("08:10")
    expect timer("pause d") == "d  paused  50m left  appointment\n"
    wait_until("08:30")
    expect timer("resume d") == "d  running  50m left  appointment, ends at 09:20:00\n"
    expect timer("snooze d 10m") == "d  running  1h left  appointment, ends at 09:30:00\n"
  })
}

test "setting the clock moves an appointment, and no countdown or stopwatch" {
  on_machine(() => {
    _ = timer("at lunch 12:00")
    _ = timer("stopwatch run")
    _ = timer("start tea 3m")
    move_clock(2h)
    expect timer("list") == """
      lunch  running  1h left     appointment, ends at 12:00:00
      run    running  0s elapsed
      tea    running  3m left     ends at 11:03:00

      """

    move_clock(-5h)
    expect timer("list") == """
      lunch  running  6h left     appointment, ends at 12:00:00
      run    running  0s elapsed
      tea    running  3m left     ends at 06:03:00

      """
  })
}

test "a time of day is today's until the moment that it passes" {
  on_machine(() => {
    expect timer("at soon 09:00:01").ends_with("ends at 09:00:01\n")
    expect timer("at gone 09:00:00").ends_with("ends at 2027-03-02 09:00:00\n")
  })
}

test "an appointment is in the terminal's time zone, and has to be in the future" {
  on_machine(() => {
    expect timer("TZ=JST-9 at call 19:00").contains("1h left")
    expect timer("list").ends_with("ends at 10:00:00\n")
    expect run_command("at late 2027-01-01T12:00") == refusal("that time has passed")
  })
}

test "an appointment's hour may have one digit, on the 24-hour clock" {
  from_eight(() => {
    expect timer("at a 9:30") == "a  running  1h30m left  appointment, ends at 09:30:00\n"
    expect timer("at b 9:30:15").ends_with("ends at 09:30:15\n")
    expect timer("at c 2:30").ends_with("ends at 2030-06-05 02:30:00\n")
    expect timer("at d 0:05").ends_with("ends at 2030-06-05 00:05:00\n")
    expect timer("at e '2030-06-05 9:30'").ends_with("ends at 2030-06-05 09:30:00\n")
    expect timer("at f 2030-06-05T9:30+02:00").ends_with("ends at 2030-06-05 07:30:00\n")
    expect run_command("at g '2030-06-04 7:59'") == refusal("that time has passed")
  })
}

test "any other time with too few or too many digits, or out of range, is a mistake" {
  from_eight(() => {
    mistake = each("9", "930", "9:5", "9:60", "009:30", "24:00", "9:30:5", "2030-6-05 09:30")
    expect run_command("at a '{mistake}'").exit_code == 2
    expect timer("list") == ""
  })
}

test "a range of times is a mistake, and an offset can still be written" {
  from_eight(() => {
    range = each("9:00-10:00", "14:30-15:30", "9:00-10", "14:30 -0500", "9:00 - 10:00")
    result = run_command("at d '2030-06-05 {range}'")
    expect result.exit_code == 2 and result.stderr.contains("a range isn't taken")
    expect result.stderr.contains("2030-06-04T14:30-05:00") and timer("list") == ""

    expect timer("at a 2030-06-05T14:30-05:00").ends_with("ends at 2030-06-05 19:30:00\n")
    expect timer("at b '2030-06-05 14:30:00-05:00'").ends_with("ends at 2030-06-05 19:30:00\n")
    expect timer("at c '2030-06-05 14:30+02:00'").ends_with("ends at 2030-06-05 12:30:00\n")
  })
}

test "a date alone means its midnight, and two times alone aren't a time" {
  from_eight(() => {
    expect timer("at d 2030-06-05")
      == "d  running  16h left  appointment, ends at 2030-06-05 00:00:00\n"
    result = run_command("at e 9:00-10:00")
    expect result.exit_code == 2 and result.stderr.contains("isn't a time")
  })
}

test "a range is a mistake even if the time zone is unknown" {
  from_eight(() => {
    expect run_command("TZ=Nowhere/Land at d 9:00").exit_code == 3
    result = run_command("TZ=Nowhere/Land at d '2030-06-05 9:00-10:00'")
    expect result.exit_code == 2 and result.stderr.contains("a range isn't taken")
  })
}

test "in every form of a date and time, just those that could be a range are refused" {
  from_eight(() => {
    date = each("2030-06-05", "2030-W23-3", "2030-156")
    separator = each(" ", "T", "t")
    (time, has_seconds) = each(
      ("09", false),
      ("9:00", false),
      ("09:00", false),
      ("9:00:00", true),
      ("09:00:00.5", true),
    )
    offsets: List<(Text, Int)> = [
      ("", 0),
      ("Z", 0),
      ("Z[u-ca=hebrew]", 0),
      ("+02:00", 2),
      (" +0200", 2),
      ("+02[Port-au-Prince]", 2),
      ("-10:00", -10),
      ("-1000", -10),
      ("-10", -10),
      (" -10:00", -10),
      ("-05[America/Lima]", -5),
    ]
    for (offset, hours) in offsets {
      result = run_command("at d '{date}{separator}{time}{offset}'")
      if separator == " " and not has_seconds and hours < 0 {
        expect result.exit_code == 2 and result.stderr.contains("a range isn't taken")
        expect timer("list") == ""
      } else {
        expect result.stdout.ends_with("ends at 2030-06-05 {(9 - hours).zero_pad(2)}:00:00\n")
        _ = timer("cancel d")
      }
    }
  })
}
