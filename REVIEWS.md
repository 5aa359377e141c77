# Reviews

## 2027-01-07, at 3ed671d
Two bugs, both small. Neither loses a timer or any of its time.

### Bugs
**1. If the folder is removed, a waiter passes to a new timer that has the old name.** Begin with no state folder.

    timer start t 1h
    timer rename t pasta
    timer wait pasta &
    sleep 0.3
    rm -rf "$XDG_STATE_HOME/timer"; timer start t 2s

- Right answer: the waiter fails, since `pasta` was forgotten and never ended. NOTES.md says that removing the folder "forgets every timer", and that a waiter "never passes to another timer that takes the old name". Without the last `start`, it does exit with 3.
- What it did: after 2 seconds the waiter printed `t ended at 04:46:13` and exited with 0, in 6 runs of 6. So `timer wait pasta && …` goes ahead an hour early, with no warning. It does the same without the rename.
- It can hang instead. Run `timer start tea a=0.2s b=1h`, and `timer wait tea &` once `b` has begun. Then remove the folder, and at once run `timer start tea 2s`. Ten seconds later the waiter had neither failed nor woken, and the only timer had ended.

**2. Commands that start together each report the same missed timer.** Run `timer start tea 0.5s`, and `kill -9` the daemon at once. A second later, start 8 of `timer list` together, as terminals do when a session is restored with the login script that README.md advises.

- Right answer: one `tea ended at …, while the daemon was down` among them. NOTES.md says "A missed timer is reported once", and gives no exception for this.
- What it did: 2 to 5 of them printed it, in 37 runs of 50. With 4 commands it was repeated in 1 run of 50, and with 2 in none. The report was never lost. When I gave the timer a line, that ran once.

### For the owner to decide
These follow from README.md or NOTES.md, so they aren't counted as bugs. I saw each, and each could hurt a user.
- **A clock that's wrong after a reboot changes a countdown.** With the clock 2 hours fast, a new 90-minute timer had ended at once. SPEC.md says that changing the wall clock never changes a countdown's length. I faked the reboot by editing the boot id and time in the state file.
- **Nothing rings after the daemon is killed, until some command is run,** unless there's a waiter. A `--run` line stayed unrun until the next `timer list`.
- **A missed timer's report can go where nobody sees it.** `timer list >/dev/null 2>&1`, as a status bar might run, uses it up. So does a background `timer wait other 2>/dev/null` that restarts the daemon. The next command says nothing of the downtime.
- **A line isn't run if its folder has been moved.** `timer list` shows the timer as ended, and only the log says that the line failed.
- **A line that spells out its timer's name acts on the wrong timer after a rename.** After `timer start t 0.5s --run 'timer snooze t 1h'`, `timer rename t pasta` and `timer start t 10m`, the new `t` gained an hour. README.md could advise `"$TIMER_NAME"`.
- **One terminal's ulimits bind all the others.** A daemon started under `ulimit -f 0` stayed with no timers, and refused an unlimited terminal's `start` until it was killed. Under `ulimit -f 1`, another terminal's line had its output file cut at 1,024 bytes.
- **One changed bit in the state file can change a timer without warning.** A paused `tea` with 1h left came back with 58m53s, with 0s, or as `pea`.
- **A waiter that's stopped for over 10 minutes can be told that a timer which rang was canceled.** That took a killed daemon, a `clear` and a later ring of another timer.
- **Just after the clocks go forward, a skipped time means today.** At 05:41, after a jump from 04:31 to 05:31, `timer at a 05:11` was set for 06:11 today, and not for 05:11 tomorrow.
- **The previous build calls this build's state file damaged, and advises removing it,** which would lose timers that this build can still read.

### Also tried, with nothing found
- Odd names (emoji, Unicode blanks, bytes that aren't UTF-8), 26 ways to write a length, 28 to write a time, 15 values of `TZ`, and times on both sides of each daylight saving change.
- Lines in folders that are oddly named or removed, and the signals, files and variables that a line inherits. State folders that are linked, relative or very long, a state file that's linked or cut short, and low limits on open files.
- 11,000 renames from 4 terminals at once, with 60 waiters, while the daemon was killed 183 times. No timer was lost, every waiter woke for its own timer, and each line ran once, with the final name.
- Upgrading from real builds from before `rename` and before holds, with a waiter, a paused chain and a missed timer.
- 2,000 timers, 1,000 missed at once, a chain of 100,000 steps, and an endless one of 1 microsecond. No command that I timed took a second.

Not tried: setting the real clock, a real reboot or suspend, a full disk, and another user.
