#!/bin/sh
# Runs real hooks from the built program's timers. It runs in an empty folder.
set -eu
export XDG_STATE_HOME="$PWD/state"
top=$PWD

timer() { "$PROGRAM" "$@"; }
trap 'timer cancel keeper > /dev/null 2>&1 || true' EXIT

# eventually TEST...: waits up to twenty seconds for the test to pass.
eventually() {
  for _ in $(seq 200); do
    if "$@"; then return; fi
    sleep 0.1
  done
  echo "still not true: $*"
  exit 1
}

# A hook gets the folder and the display of its own terminal, and nothing of the daemon's.
(umask 002 && DISPLAY=:1 TMUX=first SECRET=first timer stopwatch keeper)
mkdir 'a kitchen'
cd 'a kitchen'
DISPLAY=:2 SECRET=second timer start '$(touch hacked)' 100ms \
  --run 'echo "$TIMER_NAME $DISPLAY ${TMUX-none} ${SECRET-none}" > seen'
eventually test -s seen
test "$(cat seen)" = '$(touch hacked) :2 none none'
test ! -e hacked
cd "$top"

# A file that a hook makes is as private as its own terminal would have made it.
(umask 077 && timer start diary 100ms --run 'echo secret > diary')
eventually test -s diary
test "$(stat -c %a diary)" = 600

# Whichever bits differ from the daemon's, a hook has its own terminal's umask.
for mask in 000 001 002 004 010 020 040 100 200 400 777; do
  : > "mask$mask"
  expected=$(umask $mask && timer start "$mask" 1ms --run "umask > mask$mask" > /dev/null && umask)
  eventually test -s "mask$mask"
  echo "$expected" | diff - "mask$mask"
done

# A hook can use the daemon that runs it.
timer start nag 100ms --run "'$PROGRAM' snooze \"\$TIMER_NAME\" 1h && touch snoozed"
eventually test -e snoozed
timer cancel nag | grep -q 'is canceled'

# Output and failures go to the log.
timer start broken 100ms --run 'echo oops; exit 7'
eventually grep -q 'broken failed with exit code 7' state/timer/log
grep -q oops state/timer/log

# A hook whose folder has gone isn't run anywhere else.
mkdir gone
cd gone
timer start lost 2s --run "touch '$top/ran'"
rmdir ../gone
timer wait lost
cd "$top"
eventually grep -q 'lost failed' state/timer/log
test ! -e ran

# The daemon doesn't wait for a hook, and the hook outlives it.
timer start slow 100ms --run 'flock --timeout 20 state/timer touch outlived'
timer cancel keeper
eventually test -e outlived
