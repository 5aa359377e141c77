#!/bin/sh
# Tests the built program, $PROGRAM, as a shell uses it. It runs in an empty folder.
set -eu
export XDG_STATE_HOME="$PWD/state"

timer() { "$PROGRAM" "$@"; }
trap 'timer cancel tea > /dev/null 2>&1 || true' EXIT

# This would hang if the daemon kept the pipe of the command that started it.
started=$(umask 000 && timer start tea 1m 2>&1)
echo "$started" | grep -q '^tea  running  1m left'
timer list | grep -q '^tea  running'

# Though no umask hides anything, the folder and the saved timers are closed to other users.
test "$(stat -c %a state/timer)" = 700
test "$(stat -c %a state/timer/state)" = 600
timer pause tea | grep -q '^tea  paused'
test "$(stat -c %a state/timer/state)" = 600
timer cancel tea | grep -q '^tea is canceled'

# The daemon exits, which releases its lock, and it leaves no socket behind.
flock --timeout 20 state/timer true
test ! -e state/timer/socket

# A folder that others can enter is refused.
chmod 755 state/timer
if timer list 2> error; then exit 1; fi
grep -q 'closed to other users' error
