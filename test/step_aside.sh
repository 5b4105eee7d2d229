#!/bin/bash
# Sends Ctrl-Z to real runs of `stage`, with the built program, $PROGRAM. It runs in an empty folder.
set -eu

trap 'kill -9 $(jobs -p) 2> /dev/null || true' EXIT

# It's a subshell, since the shell itself would leave the loop when its job stops.
eventually() (
  for _ in $(seq 3000); do
    if "$@"; then exit; fi
    sleep 0.01
  done
  echo "never happened: $*"
  exit 1
)

# Starts a stage in a process group of its own, as a terminal's shell does.
start() { set -m; "$PROGRAM" stage "$@" & stage=$!; set +m; }
is_stopped() { grep -q '^State:.T' /proc/$stage/status; }
has_ended() { ! grep -qs '^State:.[^Z]' /proc/$stage/status; }
has_begun() { [ -n "$(find $1 -type f -size +0 2> /dev/null)" ]; }
counts() { "$PROGRAM" status $1 | awk '/^running/ { running = $2 } /^waiting/ { print running, $2 }'; }
has_counts() { [ "$(counts $1)" = "$2 $3" ]; }
is_undisturbed() { grep -q '"is_disturbed":false' $1/floor.json; }
sizes() { find $1 -type f -printf '%s\n'; }
is_steady() { before=$(sizes $1); sleep 0.3; [ "$(sizes $1)" = "$before" ]; }

echo "While another has the gate's lock, it copies nothing, and doesn't stop with its slot."
"$PROGRAM" init locked --max 1 --period 1h
mkdir large
truncate -s 8G large/1 large/2
start locked large --to locked.out --chunk 8G
eventually has_begun locked.out
exec 9< locked
flock 9
kill -TSTP $stage
eventually is_steady locked.out
[ "$(sizes locked.out)" -lt $((8 << 30)) ]
if is_stopped; then echo "it stopped with its slot"; exit 1; fi
exec 9<&-
eventually is_stopped
has_counts locked 0 0
is_undisturbed locked
kill -9 $stage
