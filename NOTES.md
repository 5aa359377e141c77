# Notes

## Open questions
- If the state file is lost or replaced while no daemon is running, but the folder stays, a waiter exits with 1 and says that its timer was canceled. Should that be 3, as it is when the folder is removed?

## Rules that must always hold
1. Setting the clock moves my appointments, and never makes a countdown or a stopwatch gain or lose time, except across a reboot (see below).
2. A paused timer keeps exactly the time that it had, and nothing in its chain ends until I resume it.
3. A timer never ends early, and a chain never drifts, however late the daemon looks at it.
4. When a timer ends I hear of it: its waiters wake and its command runs. If it ended while the daemon was down, that waits for my next command, which tells me so. README.md's Limits say when a line or a report can go astray.
5. Once a command has said that it's done, no crash undoes it, and a command that's refused changes nothing. That takes the state file to be left alone, or the daemon to have had time to replace it.
6. All my terminals use the same daemon, even if they start it at the same moment, and no other user can use it. Another user may be able to keep it from starting.
7. The daemon exits when nothing remains to be timed, and never before.
8. An appointment is for the same moment whether I write its hour as 9 or as 09.
9. Doing what the upgrade message says loses no timer, and none of a paused timer's time.
10. However many waiters come back at once, my other commands still work and my timers still ring.
11. A chain never passes a hold until I say `next`, however late the daemon looks, and through any crash, reboot or change of the clock.
12. `next` moves a chain on by exactly one step, which gets its full length, and never makes anything ring.
13. An older daemon never takes a chain that should hold for an ordinary one.
14. A rename never changes a timer's time, its step, or whether it's running, paused, held or ended.
15. A rename never takes the name of another timer that hasn't ended.
16. Removing the folder forgets the timers that were in it for good, and never harms one that I start afterwards.
17. `timer wait` exits with 0 only if the very timer that it began waiting for has rung.
18. `timer start` never takes a step for the timer's name.

## Other rules
- A name can't be blank or have control characters. It can be used again once its timer has ended, or been canceled or renamed.
- A waiter stays with its timer through a rename, even if its daemon dies, and never passes to another timer that takes the old name. It prints the name that the timer has when it wakes, unless the timer has been snoozed or forgotten since it rang.
- An ending from before a rename keeps the old name in its report as a missed timer, and in a line that's still queued.
- An ended timer stays listed until it's cleared, canceled or replaced. Waiting for it returns at once.
- A snooze is 5 minutes unless it's given a length. It leaves a paused timer paused, and turns an ended appointment into a countdown.
- A snooze on a running or paused chain puts off the end of its step, and all that follows. Only on a held chain does it go back to the step that has just ended.
- A paused timer or a held chain keeps the daemon running, as a stopwatch does.
- `--hold-after` takes one label, which has to match exactly, and holds after every step that has it. A step with no label can't be named. With `--hold-after`, giving any option twice exits with 2, so that a second label isn't silently ignored.
- `next` acts on the chain as it is when the command arrives. A step whose time is already up rings first, so if the chain doesn't hold there, it's the following step that's dropped.
- If a paused timer has no following step, `next` gives that as its reason, since resuming wouldn't help.
- An appointment can be paused, and is then late by as long as the pause lasted.
- Pausing a paused timer, or resuming a running one, succeeds and changes nothing.
- A stopwatch can't be snoozed or waited for, and `wait --all` is refused for an endless chain.
- One round of a chain, and the time that a timer has left, can be at most 1,000 years, which keeps the arithmetic exact.
- A time is on the 24-hour clock, so 2:30 is at night. Its hour may have one digit if a colon follows. Minutes, seconds, months, days and an offset's hours need two.
- A time of day means the next time that the terminal's zone shows it. One that the clocks skip is moved forward by the length of the skip, so just after they've gone forward it can still mean today. A date and time that has passed is refused.
- A change of the wall clock, or a wake from sleep, is noticed within a second.
- The wall clock measures a reboot, from the last save before it to the first daemon after it. Countdowns aren't held while the machine is off. This is the one way that setting the clock can change a countdown: if it comes up slow, the countdown loses the time off and up to a minute more, and if it comes up fast, the countdown ends early. Putting the clock right afterwards doesn't undo that.
- Downtime is any time when the daemon wasn't running, or went 5 seconds without looking at the clock.
- A timer's line runs once for all the steps that end together. It may run twice if the daemon dies just after starting it, or before a failing disk has let it save.
- A line isn't run if its folder has gone. If the system has no room for a process, the daemon stays and tries again. It never waits for a line to finish, or stops one.
- A command that a timer's line runs prints the missed timers, but leaves them for the next command too. So does one whose standard error can't be written.
- A waiter whose daemon is killed starts another. It gets a ring that it missed meanwhile, even if the timer has since been snoozed, replaced or forgotten. Any other command is sent only once, and says so if it can't tell whether it was carried out.
- A ring is kept for a waiter that's out of touch for at least 10 minutes, even after a `clear`. One that's stopped for longer, while its daemon dies and its timer rings and is forgotten, may be told that it was canceled.
- Waiters may have half of the files that the daemon can open, by its limit when it started. Any more exit with 3, even if they were waiting under an earlier daemon.
- Commands of all kinds may have two thirds of those files. Any more queue until there's room.
- A command gives up on a daemon that hasn't answered for 30 seconds.
- If the system doesn't tell the daemon's process id, as from another PID namespace, the upgrade message says to kill `timer daemon`.
- A command that can't read the daemon's answer doesn't advise a kill, since that daemon may be the newer one, whose timers this build can't load.
- A missed timer is reported once, even if it's an older daemon that found it. But commands that start together may each report it, and every command does while the disk is full, or in a shell that exports its own `TIMER_NAME`.
- The daemon and its lines keep the niceness and ulimits of the command that started it.
- The daemon exits 2 seconds after it was last needed. While the disk is failing it refuses changes, but timers still end, and it stays until it has saved them. If the disk can't sync at all, `list` and `wait` exit with 3 too.
- If the disk fails after a change has replaced the file, the daemon undoes the change, and writes the file again as soon as it can. The command exits with 3, and says that a crash before then may bring the change back.
- A state file that can't be decoded, which includes one from a later version, is called damaged. It stops the daemon from starting, and is left as it is.
- Moving or replacing the folder counts as removing it, and ends the daemon. A command that's under way then exits with 3, and doesn't go on in a later folder.
- A line that was due before the folder was removed may run after it. Any command in that line then acts on the new folder's timers.
- Removing the state file while no daemon is running forgets the timers. A log that's removed doesn't come back until the next daemon starts.
- The state file has no checksum, so damage that leaves it readable, such as one changed bit in a length, goes unnoticed.
- The folder has to be an absolute path that's closed to other users. Terminals with different folders have different daemons, and machines that share a home each need their own `XDG_STATE_HOME`.
