// Each command, as a user sees it.
import server/scenarios { run_command, wait }
import ./machine { on_machine, refusal, timer }

with scenarios

test "a countdown runs down and ends" {
  on_machine(() => {
    expect timer("start tea 3m") == "tea  running  3m left  ends at 09:03:00\n"
    wait(19s)
    expect timer("list") == "tea  running  2m41s left  ends at 09:03:00\n"
    wait(2m + 41s)
    expect timer("list tea") == "tea  ended  at 09:03:00\n"
  })
}

test "a stopwatch counts up until it's canceled" {
  on_machine(() => {
    expect timer("stopwatch run") == "run  running  0s elapsed\n"
    wait(65s)
    expect run_command("stopwatch run") == refusal("that name is in use, so cancel it first")
    expect timer("cancel run") == "run is canceled, with 1m5s elapsed\n"
    expect run_command("list run") == refusal("there's no such timer")
  })
}

test "a mistaken command line starts nothing" {
  on_machine(() => {
    mistake = each(
      "",
      "start",
      "start tea",
      "start tea soon",
      "start tea 0s",
      "start tea -1m",
      "start tea 1001y",
      "start ' ' 3m",
      "stopwatch 'a\nb'",
    )
    expect run_command(mistake).exit_code == 2
    expect timer("list") == ""
  })
}
