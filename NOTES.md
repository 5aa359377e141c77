# Notes

## Rules that must always hold
1. Setting the clock moves my appointments, and never makes a countdown or a stopwatch gain or lose time, except across a reboot (see below).
2. A paused timer keeps exactly the time that it had, and nothing in its chain ends until I resume it.
3. A timer never ends early, and a chain never drifts, however late the daemon looks at it.
4. When a timer ends I hear of it: its waiters wake and its hook runs. If it ended while the daemon was down, that waits for my next command, which tells me so. README.md's Limits say when a hook or a report can go astray.
5. Once a command has said that it's done, no crash undoes it, and nor does the kill that the upgrade message advises. That takes the state file to be left alone, or the daemon to have had time to replace it. A command that's refused changes nothing.
6. All my terminals use the same daemon, even if they start it at the same moment, and no other user can use it. Another user may be able to keep it from starting.
7. The daemon exits when nothing remains to be timed, and never before. A stopwatch, a paused timer and a held chain all remain to be timed.
8. However many waiters come back at once, my other commands still work and my timers still ring.
9. A chain never passes a hold until I say `next`, however late the daemon looks, and through any crash, reboot or change of the clock. Nor does an older daemon ever take it for an ordinary chain.
10. `next` moves a chain on by exactly one step, which gets its full length, and never makes anything ring.
11. A rename never changes a timer's time, its step, or whether it's running, paused, held or ended, and never takes the name of another timer that hasn't ended.
12. `timer wait` exits with 0 only if the very timer that it began waiting for has rung. It stays with that timer through a rename, even if its daemon dies, and never passes to another that takes the old name.
13. Removing the folder forgets the timers that were in it for good, and never harms one that I start afterwards.
14. An appointment is for the same moment whether I write its hour as 9 or as 09.
15. `timer start` never takes a step for the timer's name.

## Other rules
### Names and times
- A name can't be blank or have control characters. It can be used again once its timer has ended, or been canceled or renamed.
- One round of a chain, and the time that a timer has left, can be at most 1,000 years, which keeps the arithmetic exact.
- A time is on the 24-hour clock, so 2:30 is at night. Its hour may have one digit if a colon follows. Minutes, seconds, months, days and an offset's hours need two.
- A time of day means the next time that the terminal's zone shows it. One that the clocks skip is moved forward by the length of the skip, so just after they've gone forward it can still mean today. A date and time that has passed is refused.
- `--hold-after` takes one label, which has to match exactly, so a step with no label can't be named. With `--hold-after`, giving any option twice exits with 2, so that a second label isn't silently ignored.

### Changing a timer
- An ended timer stays listed until it's cleared, canceled or replaced.
- Pausing a paused timer, or resuming a running one, succeeds and changes nothing. An appointment can be paused, and is then late by as long as the pause lasted.
- A snooze is 5 minutes unless it's given a length. It leaves a paused timer paused, and turns an ended appointment into a countdown. On a running or paused chain, it puts off the end of the step, and all that follows. A stopwatch can't be snoozed.
- If a step's time is already up when `next` arrives, it rings first. So if the chain doesn't hold there, it's the following step that's dropped.
- If a paused timer has no following step, `next` gives that as its reason, since resuming wouldn't help.

### Waiting
- Waiting for an ended timer returns at once. A stopwatch can't be waited for, and `wait --all` is refused for an endless chain.
- A waiter prints the name that its timer has when it wakes, unless the timer has been snoozed or forgotten since it rang.
- A waiter whose daemon is killed starts another. It gets a ring that it missed meanwhile, even if the timer has since been snoozed, replaced, canceled or cleared. If the ring is no longer kept and the timer is forgotten, it's told that the timer was canceled.
- Waiters may have half of the files that the daemon can open, by its limit when it started. Any more exit with 3, even if they were waiting under an earlier daemon. Commands of all kinds may have two thirds of those files, and any more queue until there's room.

### Hooks and missed timers
- A timer's hook runs once for all the steps that end together. It may run twice if the daemon dies just after starting it.
- If the system has no room for a hook's process, the daemon stays and tries again. It never waits for a hook to finish, or stops one.
- A missed timer is reported once, even if it's an older daemon that found it. But a command that a hook runs leaves the report for the next command too, and so does one whose standard error can't be written.
- An ending from before a rename keeps the old name in its report as a missed timer, and in a hook that's still queued.

### Clocks
- A change of the wall clock, or a wake from sleep, is noticed within a second.
- A reboot is measured from the last save before it to the first daemon after it. If the clock comes up slow, a countdown loses the time off and up to a minute more, and if it comes up fast, the countdown ends early. Putting the clock right afterwards doesn't undo that.

### The daemon
- A command gives up on a daemon that hasn't answered for 30 seconds. Any command but `wait` is sent only once, and says so if it can't tell whether it was carried out.
- The daemon exits 2 seconds after it was last needed. While the disk is failing, timers still end, and it stays until it has saved them.
- If the disk fails after a change has replaced the file, the daemon undoes the change, and writes the file again as soon as it can. The command exits with 3, and says that a crash before then may bring the change back.
- If the system doesn't tell the daemon's process id, as from another PID namespace, the upgrade message says to kill `timer daemon`.
- A command that can't read the daemon's answer doesn't advise a kill, since that daemon may be the newer one, whose timers this build can't load.

### The folder
- The folder has to be an absolute path. Terminals with different folders have different daemons, and machines that share a home each need their own `XDG_STATE_HOME`.
- Moving or replacing the folder counts as removing it, and ends the daemon. A command that's under way then exits with 3, and doesn't go on in a later folder. But if a hook that was already due runs afterwards, any command in it acts on the new folder's timers.
- If the state file is lost or replaced while no daemon is running, its timers are forgotten. So long as the folder stays, their waiters exit with 1, and say that the timer was canceled.
- A state file that can't be decoded is called damaged. It stops the daemon from starting, and is left as it is.
- A log that's removed doesn't come back until the next daemon starts.
