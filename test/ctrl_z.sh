#!/bin/bash
# Sends Ctrl-Z to the built program, $PROGRAM. It runs in an empty folder.
set -eu
set -m  # Each job needs a process group of its own, or the kernel may drop the signal.

trap 'kill -9 $(jobs -p) 2> /dev/null || true' EXIT

eventually() {
  for _ in $(seq 2000); do
    if "$@"; then return; fi
    sleep 0.01
  done
  echo "never happened: $*"
  exit 1
}

is_locked() { ! flock -n "$1" true; }
has_no_tickets() { [ -z "$(ls "$1/jobs")" ]; }
is_stopped() { grep -q '^State:.T' "/proc/$1/status"; }

echo "Ctrl-Z in the middle of a decision stops the job, and not the gate."
"$PROGRAM" init one --period 1ms
exec 9< one/history.jsonl
flock 9  # This holds the decision up, as a slow sync would.
"$PROGRAM" run one --bytes 1 -- sh -c 'sleep 0.1; touch ran' 9<&- & job=$!
eventually test -e ran
eventually is_locked one
kill -TSTP $job
sleep 0.2
exec 9<&-
(eventually is_stopped $job)  # The shell itself would leave the loop when its job stops.
if is_locked one; then echo "the suspended job has the gate's lock"; exit 1; fi
"$PROGRAM" run one --bytes 1 true
kill -CONT $job
(eventually has_no_tickets one)

# Presses again if the job is still running, since a press in the last instant of a turn is lost.
has_taken_ctrl_z() { is_stopped $1 || { kill -TSTP $1; false; }; }

echo "Whenever Ctrl-Z comes, and to whatever kind of job, they all stop and leave the lock free."
"$PROGRAM" init many --period 5ms
mkdir out
crowd=()
for name in a b c; do
  truncate -s 1G $name
  "$PROGRAM" copy many $name --to out --chunk 64 & crowd+=($!)
  "$PROGRAM" attach many < <(yes $'enter\nnext 1\ndone 1') > /dev/null & crowd+=($!)
done
(
  for round in $(seq 100); do
    sleep 0.0$((RANDOM % 30 + 10))
    kill -TSTP "${crowd[@]}"
    for job in "${crowd[@]}"; do eventually has_taken_ctrl_z $job; done
    if is_locked many; then echo "round $round left the gate locked"; exit 1; fi
    kill -CONT "${crowd[@]}"
  done
)
kill -9 "${crowd[@]}"

echo "Ctrl-Z stops all of a stage's jobs, with the lock free and none of them at the gate."
"$PROGRAM" init staged --min 4 --period 1h
mkdir raw
truncate -s 1G raw/{1..8}
: > raw/0
"$PROGRAM" stage staged raw --to raw.out --chunk 64 & stage=$!
has_work() { "$PROGRAM" status staged | grep -Eq '[0-9]{2} chunks'; }
has_job() { "$PROGRAM" status staged | grep -Eq '^(running|waiting): +[1-9]'; }
(
  eventually has_work
  for round in $(seq 50); do
    sleep 0.0$((RANDOM % 30 + 10))
    kill -TSTP $stage
    eventually is_stopped $stage
    if is_locked staged; then echo "round $round left the gate locked"; exit 1; fi
    [ "$("$PROGRAM" status staged | grep -Ec '^(running|waiting): +0$')" = 2 ]
    if [ $round = 50 ]; then sleep 0.5; fi
    kill -CONT $stage
  done
  eventually has_job
  grep -q '"is_disturbed":false' staged/floor.json

  echo "SIGSTOP leaves them where they are, and that period is no evidence."
  flock staged sh -c "kill -STOP $stage; sleep 0.2"
  eventually is_stopped $stage
  has_job
  "$PROGRAM" set staged
  sleep 0.5
  kill -CONT $stage
  eventually grep -q '"is_disturbed":true' staged/floor.json
)
kill -9 $stage

echo "Like any program, a stage ignores Ctrl-Z where there's no shell to resume it."
truncate -s 64K raw/{1..8}
timeout -s KILL 120 setsid -w sh -c '
  "$PROGRAM" stage staged raw --to raw.out --chunk 1K &
  for _ in $(seq 50); do kill -TSTP $! 2> /dev/null; sleep 0.01; done
  if grep -qs "^State:.T" /proc/$!/status; then kill -9 $!; fi
  wait $!'
