#!/bin/bash
# Sends long queues through the built program, $PROGRAM. It runs in an empty folder.
set -eu

trap 'touch start stop; wait' EXIT

# Reading this takes as long as the read allows, and starts no process.
mkfifo silence
exec 9<> silence

await_status() {
  for _ in $(seq 3000); do
    if "$PROGRAM" status $1 | grep -q "$2"; then return; fi
    sleep 0.02
  done
  echo "the status never had $2"
  exit 1
}

# Attaches job $2 to the gate $1. Its chunks take $3 seconds each, and add a line to $1.done.
job() {
  mkfifo $1.$2
  {
    echo enter
    while read && [ ! -e stop ]; do
      until [ -e start ]; do sleep 0.05; done
      read -t $3 -u 9 || true
      echo >> $1.done
      echo next 1000
    done
  } < $1.$2 | "$PROGRAM" attach $1 > $1.$2
}

# Makes the gate $1 with $2 slots, and lines up $3 jobs at it, whose chunks take $4 seconds.
line_up() {
  "$PROGRAM" init $1 --min $2 --max $2 --period 1s
  for number in $(seq $3); do job $1 $number $4 2> /dev/null & done
  await_status $1 "waiting: *$(($3 - $2)) "
}

# Expects $3 jobs to pass at least three quarters as many chunks as $2 do, with $1 slots and chunks
# of $4 seconds. The two gates run at the same time, so that a busy machine slows both.
keeps_pace() {
  line_up short $1 $2 $4
  line_up long $1 $3 $4
  touch start
  sleep 1
  : > short.done > long.done
  sleep 3
  local short=$(wc -l < short.done) long=$(wc -l < long.done)
  touch stop
  wait
  echo "$1 slots passed $short chunks with $2 jobs, and $long with $3."
  [ $short -gt 0 ]
  [ $((long * 4)) -ge $((short * 3)) ]
  [ -z "$(ls long/jobs)" ]
  rm -r short* long* start stop
}

echo "A long queue passes chunks as quickly as a short one, with few slots or many."
keeps_pace 32 40 130 0.08
keeps_pace 6 20 100 0.015
keeps_pace 48 60 220 0.12
keeps_pace $((8 + RANDOM % 9)) 32 $((60 + RANDOM % 141)) 0.04

echo "It takes no more than 32 inotify instances, and is served in order."
"$PROGRAM" init line --max 1
"$PROGRAM" run line --bytes 1 -- timeout 60 sh -c 'until [ -e start ]; do sleep 0.05; done' &
await_status line 'running: *1 '
waiters=()
for number in $(seq 70); do
  "$PROGRAM" run line --bytes 1 -- sh -c "echo $number >> served" & waiters+=($!)
  await_status line "waiting: *$number "
done
for waiter in "${waiters[@]}"; do ls -l /proc/$waiter/fd 2> /dev/null || true; done > descriptors
[ "$(grep -c inotify descriptors)" -le 32 ]
touch start
wait
seq 70 | diff - served

echo "A waiter far back can be told to stop, or killed, and a decision clears away its bell."
rm start
"$PROGRAM" run line --bytes 1 -- timeout 60 sh -c 'until [ -e start ]; do sleep 0.05; done' &
await_status line 'running: *1 '
for _ in $(seq 32); do "$PROGRAM" run line --bytes 1 true & done
await_status line 'waiting: *32 '
for signal in TERM KILL; do
  "$PROGRAM" run line --bytes 1 touch came & waiter=$!
  timeout 60 sh -c "until [ -p line/jobs/$waiter-*.bell ]; do sleep 0.02; done"
  kill -$signal $waiter
  code=0
  wait $waiter 2> /dev/null || code=$?
  [ $code = $((128 + $(kill -l $signal))) ]
done
touch start
wait
"$PROGRAM" set line
[ ! -e came ]
[ -z "$(ls line/jobs)" ]
