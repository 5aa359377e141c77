# timer

Named countdowns, stopwatches, appointments and repeating chains that all your terminals share, for Linux. The first command starts a daemon, which exits when nothing remains to be timed.

Build it with `stet build -o timer`, and put `timer` on your PATH.

    timer start tea 3m --run 'notify-send "Tea is ready"'
    timer pause tea                 # from any terminal
    timer resume tea
    timer snooze tea 30s            # adds time, or rings again if it has ended
    timer wait tea                  # returns when it ends

    timer start study work=25m rest=5m --rounds 4    # or --forever
    timer at dentist 14:30          # or "2030-06-04 14:30"
    timer stopwatch run
    timer list
    timer cancel run
    timer clear                     # forgets the timers that have ended

`wait` on a chain returns at the end of the current step, or with `--all` at the end of the last. Commands exit with 1 if they're refused or the timer that they wait for is canceled, 2 for a mistake in the command line, and 3 for any other trouble.

## When a timer ends
Its `--run` line is given to `/bin/sh` in the folder where you started the timer. Its output goes to the log. It gets that terminal's basic variables, such as PATH and DISPLAY (src/hook.stet lists them), and these:

| Variable | Value |
|-|-|
| `TIMER_NAME` | The timer's name |
| `TIMER_STEP`, `TIMER_ROUND` | The label of the step that ended, and its round, from 1 |
| `TIMER_ENDED_AT` | When it ended, in UTC |
| `TIMER_MISSED` | 1 if that was during downtime, or else 0 |
| `TIMER_COUNT` | How many steps have ended since the line last ran, which may be many after downtime |

Timers go on while the daemon is down, or the machine is asleep or off. Your next command reports any that ended meanwhile, and their lines are run. Nothing starts the daemon at boot, so put `timer list` in your login script to have timers ring after one.

The socket, the saved timers and the log are in `$XDG_STATE_HOME/timer`, or else `~/.local/state/timer`.

## What's proved
The proofs about time are for lengths and dates of up to a few thousand years.
- The wall clock has no part in a countdown's remaining time or a stopwatch's reading, except to measure how long the machine was off. A new appointment's remaining time is the distance to it on that clock.
- A pause keeps exactly the time that was left, a resume goes on from there, and a snooze adds exactly its length. No step of a paused timer ends.
- A timer rings just when it's running and its time is up. Catching up late passes no step early, leaves none overdue and moves no later one.
- An order leaves alone every unfinished timer that it doesn't name, and one that's refused changes nothing.
- The daemon confirms a change only after saving it, and what's saved decodes to the same timers.
- If a ring is marked as missed, it's kept until a command acknowledges it.
- A reboot never winds a countdown back from the last save.
- The daemon listens and loads the timers only after it has taken the lock, and unless it fails or is killed, it doesn't exit while a timer is unfinished.

## What's only tested
Everything else: reading the clocks and the command line, passing each order to its timer, the text that's printed, waking waiters, running commands, noticing downtime, and starting the daemon. The tests run the real commands and daemon on a simulated machine, with races, kills, power cuts, a full disk and a clock that's set, and compare chains with a model that ticks. The scripts in test/ use real processes and signals, but never set the real clock, suspend or reboot.

That the folder is private is checked by every command, and that the other end of the socket is the same user is checked on every connection. No test runs as a second user.
