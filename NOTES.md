# Notes

## Open questions
- **What does a snooze do in the middle of a chain?** It puts off the end of the step that's running, and all that follows. It doesn't go back to the step that has just ended.
- **Does a paused timer "remain to be timed"?** It's taken to, so it keeps the daemon running, as a stopwatch does.
- **Can an appointment be paused?** The spec says that a paused timer keeps its remaining time, so it can, and it's then late by as long as the pause lasted.
- **How long does a countdown last across a reboot?** Only the wall clock runs while the machine is off, so it measures that gap. Setting it during the gap is the one way that it can change a countdown.

## Rules that must always hold
1. Setting the clock moves my appointments, and never makes a countdown or a stopwatch gain or lose time.
2. A paused timer keeps exactly the time that it had, and nothing in its chain ends until I resume it.
3. A timer never ends early, and a chain never drifts, however late the daemon looks at it.
4. When a timer ends I hear of it: its waiters wake and its command runs. If it ended while the daemon was down, I'm told so.
5. Once a command has said that it's done, no crash undoes it, and a command that's refused changes nothing.
6. All my terminals use the same daemon, even if they start it at the same moment, and no other user can.
7. The daemon exits when nothing remains to be timed, and never before.
