# Reviews

## 2027-01-07, at 3ed671d
Two bugs, both small. Neither loses a timer or any of its time.

### Bugs
**1. If the folder is removed, a waiter passes to a new timer that has the old name.** Begin with no state folder.

    timer start t 1h
    timer rename t pasta
    timer wait pasta &
    sleep 0.3
    rm -rf "$XDG_STATE_HOME/timer"; timer start t 2s

- Right answer: the waiter fails, since `pasta` was forgotten and never ended. NOTES.md says that removing the folder "forgets every timer", and that a waiter "never passes to another timer that takes the old name". Without the last `start`, it does exit with 3.
- What it did: after 2 seconds the waiter printed `t ended at 04:46:13` and exited with 0, in 6 runs of 6. So `timer wait pasta && …` goes ahead an hour early, with no warning. It does the same without the rename.
- It can hang instead. Run `timer start tea a=0.2s b=1h`, and `timer wait tea &` once `b` has begun. Then remove the folder, and at once run `timer start tea 2s`. Ten seconds later the waiter had neither failed nor woken, and the only timer had ended.

**2. Commands that start together each report the same missed timer.** Run `timer start tea 0.5s`, and `kill -9` the daemon at once. A second later, start 8 of `timer list` together, as terminals do when a session is restored with the login script that README.md advises.

- Right answer: one `tea ended at …, while the daemon was down` among them. NOTES.md says "A missed timer is reported once", and gives no exception for this.
- What it did: 2 to 5 of them printed it, in 37 runs of 50. With 4 commands it was repeated in 1 run of 50, and with 2 in none. The report was never lost. When I gave the timer a line, that ran once.

### For the owner to decide
These follow from README.md or NOTES.md, so they aren't counted as bugs. I saw each, and each could hurt a user.
- **A clock that's wrong after a reboot changes a countdown.** With the clock 2 hours fast, a new 90-minute timer had ended at once. SPEC.md says that changing the wall clock never changes a countdown's length. I faked the reboot by editing the boot id and time in the state file.
- **Nothing rings after the daemon is killed, until some command is run,** unless there's a waiter. A `--run` line stayed unrun until the next `timer list`.
- **A missed timer's report can go where nobody sees it.** `timer list >/dev/null 2>&1`, as a status bar might run, uses it up. So does a background `timer wait other 2>/dev/null` that restarts the daemon. The next command says nothing of the downtime.
- **A line isn't run if its folder has been moved.** `timer list` shows the timer as ended, and only the log says that the line failed.
- **A line that spells out its timer's name acts on the wrong timer after a rename.** After `timer start t 0.5s --run 'timer snooze t 1h'`, `timer rename t pasta` and `timer start t 10m`, the new `t` gained an hour. README.md could advise `"$TIMER_NAME"`.
- **One terminal's ulimits bind all the others.** A daemon started under `ulimit -f 0` stayed with no timers, and refused an unlimited terminal's `start` until it was killed. Under `ulimit -f 1`, another terminal's line had its output file cut at 1,024 bytes.
- **One changed bit in the state file can change a timer without warning.** A paused `tea` with 1h left came back with 58m53s, with 0s, or as `pea`.
- **A waiter that's stopped for over 10 minutes can be told that a timer which rang was canceled.** That took a killed daemon, a `clear` and a later ring of another timer.
- **Just after the clocks go forward, a skipped time means today.** At 05:41, after a jump from 04:31 to 05:31, `timer at a 05:11` was set for 06:11 today, and not for 05:11 tomorrow.
- **The previous build calls this build's state file damaged, and advises removing it,** which would lose timers that this build can still read.

### Also tried, with nothing found
- Odd names (emoji, Unicode blanks, bytes that aren't UTF-8), 26 ways to write a length, 28 to write a time, 15 values of `TZ`, and times on both sides of each daylight saving change.
- Lines in folders that are oddly named or removed, and the signals, files and variables that a line inherits. State folders that are linked, relative or very long, a state file that's linked or cut short, and low limits on open files.
- 11,000 renames from 4 terminals at once, with 60 waiters, while the daemon was killed 183 times. No timer was lost, every waiter woke for its own timer, and each line ran once, with the final name.
- Upgrading from real builds from before `rename` and before holds, with a waiter, a paused chain and a missed timer.
- 2,000 timers, 1,000 missed at once, a chain of 100,000 steps, and an endless one of 1 microsecond. No command that I timed took a second.

Not tried: setting the real clock, a real reboot or suspend, a full disk, and another user.

## 2027-01-07, at 8794986
A second look at the same code, where the review above didn't go. Three more bugs. The first loses a timer, but is rare, and the others only repeat a message. The two above are still open.

### Bugs
**1. If the folder is removed while its daemon is busy, the old timers come back, and a new one can be lost.** Begin with no state folder, in an empty working folder.

    T=$(date -d '+5 sec' +%T)
    for i in $(seq 200); do timer at old$i $T --run 'touch rang'; done
    until [ -e rang ]; do :; done
    rm -rf "$XDG_STATE_HOME/timer"; timer start new 1h; timer pause new
    sleep 2; timer list       # new  paused  1h left
    kill PID                  # the new daemon's, as for an upgrade
    timer list

- Right answer: only `new  paused  1h left`. NOTES.md says that no crash undoes a command that has said it's done (rule 5), that a kill for an upgrade loses no timer (rule 9), and that removing the folder "forgets every timer".
- What it did: `new` was gone, with no warning, and the 200 old timers were listed. That was so in 10 runs of 10, and also with 500 timers. With 100 or fewer it was so in none of 40.
- The old timers can come back without a kill. Start 20 of `timer start old$i 10ms --forever --run true`, remove the folder, and at once run `timer start new 1h`. The old chains were listed beside `new` in 10 of the 46 runs in which the `rm` succeeded.

**2. While the disk is full, every command reports the same missed timer.** Run `timer start tea 0.5s`, and `kill -9` the daemon at once. A second later, with the disk full, run `timer list` five times, one after another.

- Right answer: one `tea ended at …, while the daemon was down`. NOTES.md says "A missed timer is reported once", and its lines on a failing disk give no exception.
- What it did: all five printed it, and so did the first command after there was room again.

**3. A shell that exports its own `TIMER_NAME` is told of a missed timer again and again.** Miss `tea` as in bug 2, with a healthy disk. Then run `export TIMER_NAME=tea`, as a script might to name its timer, and `timer list; timer list; timer clear; timer list`.

- Right answer: one report. NOTES.md's exception is for a command that a timer's line runs, and no line ran these.
- What it did: all four printed it, even after `tea` had been cleared.

### For the owner to decide
I saw each of these, and each could hurt a user.
- **Any process can keep the daemon from starting.** While one holds the abstract Unix socket that's named like the socket's path, every command that needs a new daemon exits with 3: "the address is already in use". Such names have no owner or mode, so another user should be able to do it, though I only did it as the same user. It comes from the library's way of listening. No timer was lost.
- **Emptying the folder puts paused timers at risk, with no sign of it.** After `rm "$XDG_STATE_HOME"/timer/*`, the socket came back and a paused timer was still listed, but 70 seconds later it hadn't been saved again. A `kill` then lost it.
- **A date with a range of times is read as a time and an offset.** `timer at d "2030-06-04 9:00-10:00"` was set for 19:00 UTC, and `"2030-06-04 14:30-15:30"` for 06:00 the next day, though no zone is at -15:30. Only the row shows it.
- **A chain whose name is left out loses its first step.** `timer start work=25m rest=5m --rounds 4` starts four rests, under the name `work=25m`.
- **A full disk stops `pause` and `cancel`,** so a timer can't be kept from ringing. And if the daemon is killed before there's room, a line that ran during that time runs again. NOTES.md allows that only "just after starting it".
- **If the disk can't sync at all, `list` and `wait` exit with 3 too,** though the daemon is running, and they change nothing.
- **A line that fails after the daemon has exited isn't logged as failed.** With `--run 'sleep 4; exit 4'` on the only timer, the log stayed empty.
- **A line that has rung stays in the state file after `cancel` or `clear`,** with any secret in it, though the command says that the timer "is forgotten".
- **A log that's a link out of the folder, even to /dev/null, stops the daemon from starting.** The message advises editing package.stet.

### Also tried, with nothing found
For clocks, reboots and disk faults I ran the built program under a tracer that changed what its system calls returned.
- Setting the clock forward and back, as far as 1969, a suspend, and reboots, with a countdown, a chain, a stopwatch, appointments, paused timers and a waiter.
- A full disk, a file or a folder that can't be synced, and no room for a process. Refused orders changed nothing, and timers still rang.
- About 3,600 appointments in 598 zones, around the clock changes of 2028, 2045 and 2500. All agreed with Python's zoneinfo.
- 1,261 lines running at once under `ulimit -n 1024`, 5,000 rounds of `start` and `wait`, and 60 kills of a daemon that was saving all the time.
- Every character beyond ASCII in a line, odd values of the variables that a line gets, and closed standard streams.
- Waiters that are signaled, whose program and working folder are removed, or whose daemon is stopped for 100 seconds.

Not tried: the real clock, a real reboot, suspend or full disk, and another user.
