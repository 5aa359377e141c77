# timer

`timer` keeps named timers that all your terminals share, on Linux. You can start a countdown in one terminal, and pause it or wait for it in another. It also has stopwatches, appointments, and chains of steps that repeat, such as work and rest.

Build it with `stet build -o timer`, and try a countdown of three seconds:

    $ ./timer start tea 3s
    tea  running  3s left  ends at 08:00:03
    $ ./timer wait tea
    tea ended at 08:00:03
    $ ./timer clear
    tea  ended  at 08:00:03

`start` returns at once, `wait` returns when the tea is ready, and `clear` forgets the timer now that it has ended. You'll see your own clock's times.

A background process, the daemon, holds the timers. Your first command starts it, and it exits when nothing remains to be timed, so there's nothing to set up.

## The commands
Put `timer` on your PATH to use it as it's shown here. A timer that ends makes no sound by itself, so either wait for it, or use `--run` to give it something to run.

    timer start tea 3m --run 'notify-send "Tea is ready"'
    timer pause tea                 # from any terminal
    timer resume tea
    timer snooze tea 30s            # adds time, or rings again if it has ended
    timer wait tea                  # returns when it ends

    timer start study work=25m rest=5m --rounds 4    # or --forever
    timer next study                # drops the running step, and begins the following one
    timer at dentist 14:30          # or 9:30, or "2030-06-04 14:30"
    timer stopwatch run
    timer list
    timer rename run jog            # gives it another name
    timer cancel jog
    timer clear                     # forgets the timers that have ended

`wait` on a chain returns at the end of the current step, or with `--all` at the end of the last. Commands exit with 1 if they're refused or the timer that they wait for is canceled, 2 for a mistake in the command line, and 3 for any other trouble.

The name comes first, so `start` exits with 2 if it's given one that would be a valid step, such as `1h` or `work=25m`. The other commands take such names.

`at` takes one time, and not a range, which can't be told from an offset. So if a space parts the date from a time that has no seconds, as in `"2030-06-04 9:00-10:00"`, a minus offset exits with 2. Write such an offset as `2030-06-04T14:30-05:00`, or give the seconds.

## Renaming
`timer rename OLD NEW` works on any timer, whether it's running, paused, held or ended, and prints its row. The timer keeps its time, its step and round, where it holds, its hook and its waiters. Later endings show NEW, and OLD is free for another timer.

It's refused if NEW belongs to another timer that hasn't ended. One that has ended is replaced, as it would be by `start`. Renaming a timer to its own name changes nothing.

## Going at your own pace
    timer start study work=25m rest=5m --rounds 4 --hold    # or --hold-after rest
    timer list                      # study  held  5m left  rest, round 1 of 4
    timer snooze study 3m           # 3 more minutes of work, and then it's held again
    timer next study                # begins the rest

With `--hold`, a step that ends rings as usual, and the chain is then **held**: the coming step doesn't begin until you say `next`. `--hold-after LABEL` holds only after the steps with that label, in every round. It has to be a label that some step has, and the two options don't go together. After its very last step a chain has ended, so `--hold` does nothing to a plain countdown.

`next` begins a held chain's coming step. On any running chain, it drops the running step and begins the following one, without holding. Either way that step gets its full length, and later ones follow from it. A dropped step doesn't ring, and isn't counted. `next` is refused for a timer that's paused, has ended or has no following step.

While a chain is held:
- Its row shows the coming step, with its full length.
- `snooze` runs the step that has just ended again, for the snooze's length. It rings again, and the chain is held again.
- `pause` and `resume` succeed and change nothing.
- `wait` waits for the next ring, or with `--all` the last.
- It hasn't ended, so `clear` leaves it, its name is in use and the daemon keeps running. `cancel` forgets it.

## When a timer ends
What you give to `--run` is the timer's **hook**. It's given to `/bin/sh` in the folder where you started the timer. Its output goes to the log. It gets that terminal's umask, its basic variables, such as PATH and DISPLAY (src/hook.stet lists them), and these:

| Variable | Value |
|-|-|
| `TIMER_NAME` | The timer's name when it ended |
| `TIMER_STEP`, `TIMER_ROUND` | The label of the step that ended, and its round, from 1 |
| `TIMER_ENDED_AT` | When it ended, in UTC |
| `TIMER_MISSED` | 1 if that was during downtime, or else 0 |
| `TIMER_COUNT` | How many steps have ended since the hook last ran, which may be many after downtime |
| `TIMER_HELD` | 1 if that ending left the chain held, or else 0 |

A hook that acts on its own timer should call it `"$TIMER_NAME"`, as in `--run 'timer snooze "$TIMER_NAME" 1h'`. A name that's spelled out may belong to another timer after a rename.

Timers go on while the daemon is down, or the machine is asleep or off, though a chain goes only as far as its first hold. Your next command reports any that ended meanwhile, and their hooks are run. Nothing starts the daemon at boot, so put `timer list` in your login script to have timers ring after one.

## The folder
The socket, the saved timers and the log are in `$XDG_STATE_HOME/timer`, or else `~/.local/state/timer`. The folder has to be yours, and closed to other users. The timers are in its state file, which is made with mode 600, and keeps any other mode that you give it.

Removing the folder forgets its timers for good, though hooks that were already due may still run. Within 5 seconds, each `timer wait` exits with 3 and says that its timer is gone. If `rm -r` says that the folder isn't empty, the daemon has just written to it, so try again.

Removing only the files in it forgets nothing while the daemon is running, since that saves the timers again within 2 seconds.

## Upgrading
Replace `timer` with the new build. The old daemon goes on while it has a timer, even a paused one. If it doesn't understand a command, that command exits with 3 and tells you to run `kill PID`, with the daemon's process id. Do that, and try again. The new daemon has all your timers, and a paused one has just the time that it had.

A daemon from before holds says that to `--hold`, `--hold-after` and `next`. The chains that it saved go on as before, and `next` works on them. A daemon from before `rename` says it to that command, and the timers that it saved can be renamed afterwards.

Interrupt any `timer wait` from before the upgrade first, or it may start the old daemon again. A daemon that was started with SIGTERM ignored needs `kill -9`, which is just as safe.

Kill an older daemon before you remove or empty the folder, since it may write its timers into the next folder, or not save them again.

An older build may not be able to read a newer one's timers. It then calls the state file damaged and leaves it alone. Don't remove the file as it advises, but go back to the newer build to keep them.

## Limits
- The wall clock measures a reboot, so countdowns aren't held while the machine is off, and a clock that comes up wrong changes them.
- If the daemon is killed and there's no waiter to start another, nothing rings until your next command.
- A missed timer's report is used up by the first command that prints it, even to /dev/null. It can also be repeated: by commands that start together, by every command while the disk is full, and by every command in a shell that exports its own `TIMER_NAME`.
- A hook isn't run if its folder has been moved or removed, and only the log says so. One that fails after the daemon has exited isn't logged as failed.
- A hook that has rung stays in the state file after `cancel` or `clear`, with any secret in it, until another timer rings over 10 minutes later.
- A full disk stops every change, even `pause` and `cancel`, and a hook that runs meanwhile runs again if the daemon is killed before there's room. If the disk can't sync at all, `list` and `wait` fail too.
- A daemon that's starting thousands of hooks at once can take over 2 seconds to replace a state file that's removed. A kill before then loses the timers.
- No daemon can start while some process, even another user's, holds the abstract Unix socket that's named like the socket's path, or while the log is a link out of the folder.
- A ring is kept for at least 10 minutes for a waiter that's out of touch, and one that's away for longer may miss it.
- The daemon and every hook that it runs keep the niceness and ulimits of the command that started the daemon.
- The state file has no checksum, so damage that leaves it readable goes unnoticed.

## What's proved
The compiler proves everything in this section. The proofs about time are for lengths and dates of up to a few thousand years. They take the system's clocks, locks and files to work as they should.

Below, an *order* is what any command but `wait` asks of the daemon, and a *waiter* is a running `timer wait`. The daemon *looks* when it checks the timers against the clock, and a timer *rings* when the daemon finds that one of its steps has ended.

**Clocks**
- The wall clock has no part in a countdown's remaining time or a stopwatch's reading, except to measure a reboot. A new appointment's remaining time is the distance to it on that clock.
- Across a reboot, a running countdown or stopwatch moves on by what the wall clock says has passed since the last save, or by the time since booting if that's more.

**Orders**
- The daemon refuses an order just when the rules say so, or it can't be saved. A new timer is the one that was asked for, and runs from its beginning.
- A pause keeps exactly the time that a countdown or a stopwatch had, a resume goes on from there, and a snooze adds exactly its length, or runs a step that has just ended for that long again. No step of a paused timer ends.
- An order leaves alone every timer that it doesn't name, except that `clear` forgets the ended ones. One that's refused changes none of the daemon's timers.
- When an order arrives, the daemon first rings any timer whose time is up, and then carries out the order as of that same instant.

**Holds**
- However late the daemon looks, and whatever the clocks read, it begins no step that's past a hold. A chain is held just if the step that ended is one that it holds after, and isn't its very last. Nothing in a held chain ends.
- No order but `next` takes a chain to another step, and none changes where it holds. A pause or a resume leaves a held chain exactly as it was.
- `next` moves a chain on by exactly one step, which gets its full length. It makes nothing ring, and runs no hook.

**Renaming**
- A rename changes nothing of a timer but its name: not its time, its step, where it holds, its hook, or whether it's running, paused, held or ended. The old name is then free, unless it's also the new one, and then nothing changes.
- It never takes the name of another timer that hasn't ended, and loses no such timer. It's refused only for that, for an unknown name, or because it can't be saved.

**Endings**
- When the daemon looks, a timer rings just if it's running and its time is up, and the ring has the right step, time and count. If it looks late, it ends all the steps whose time is up, as far as the first hold, and no others. Later steps keep their times.
- A ring counts as missed just if the daemon has only now started, or hasn't looked for 5 seconds or more. It's then kept until a command says that it has printed it.
- Each ring of a timer that has a hook queues that hook, and no order takes it off the queue.

**Waiters**
- An unfinished timer has no ring of its own for a waiter until a step ends, or with `--all` the last. After a ring, the daemon answers every waiter whose wait is over.
- A waiter's timer is still found after a rename.
- No order changes the recent rings that the daemon keeps for waiters that lost touch with it.

**Saving**
- The daemon confirms a change only after saving it, and what's saved decodes to the same timers.
- After a ring or a failed save, it treats the file as out of date until a save succeeds.
- When it saves the timers, it asks for a new state file to be closed to other users.
- It saves and removes files only through the folder that it opened as it started, and never by a path that could lead to a later folder.

**The daemon**
- It listens and loads the timers only after it has taken a lock.
- Once it has started, it doesn't exit while a timer is unfinished, a command is connected, a hook is queued or the file is out of date, unless it crashes, is killed or finds its folder gone or replaced.
- Nothing in the program asks for a signal to be sent, to a daemon or any other process. The process id that's looked up for the upgrade message is one that the system reported, and is above 0.

**Other users**

These rules are checked each time that the program runs. What's proved is that the checks compare what the system reports, and that nothing goes ahead unless they pass.
- A command opens the folder, and goes on to use it only if it's yours and closed to others.
- The daemon greets a command, and a command accepts a greeting, only if the other end is the same user.

## What's only tested
Nothing in this section is proved.

- **Clocks.** Tests check that a reboot is noticed, and that the timers are saved again each minute and when the clock is set.
- **Holds.** Tests check how the two options are read, a held chain's row, `TIMER_HELD`, that a held chain is loaded after a crash or a reboot, and that an older daemon turns the new orders down.
- **Renaming.** Tests check the name that a waiter or a hook is given, and renaming across an upgrade.
- **Endings.** Tests check that the daemon looks on time, that a command really has printed a missed ring when it says so, and that a hook is started, and tried again if need be.
- **Waiters.** Tests check that a waiter never gets the wrong ring, whether another timer's or an old one that was kept, and that the daemon keeps the right recent rings. They also check that a waiter is accepted, what it prints, and that it wakes at a cancel, reconnects, and gives up when the folder is removed.
- **Saving.** Tests check that the daemon tries a failed save again, what a command says about one, that a removed file is replaced, and the mode that the file ends up with.
- **A folder that's removed.** The socket is made by path, so only tests check that the daemon serves nobody in a later folder. They also check that nothing newly due rings once its own has gone.
- **The daemon.** Tests check that its lock keeps other daemons out for as long as it runs, that racing commands end up with one daemon, that it outlives the command that started it, and that it does exit.
- **Upgrading.** Tests check the upgrade message, and that killing an older build's daemon keeps its timers.
- **Other users.** Tests check that it's the right folder and connection that are looked at. They fake the other user, and none runs as one.

Everything else is only tested too. That includes reading the command line, passing requests and answers over the socket, loading the saved timers, the text that's printed, starting the daemon, giving up on it, and sharing out its open files.

The tests run the real commands and daemon on a simulated machine, with races, kills, power cuts, a failing disk and a clock that's set. src/model.tests compares the whole program with a plain model, over generated commands, waits, kills and reboots, to the nearest 10 seconds. The scripts in test/ use real processes and signals, but never set the real clock, suspend or reboot.

To check it all yourself, run `stet prove --thorough` and then `stet test --thorough --scripts`.
