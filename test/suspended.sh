#!/bin/sh
# Suspends real jobs at the built program, $PROGRAM. It runs in an empty folder.
set -eu

suspended=
trap '[ -z "$suspended" ] || kill -9 $suspended' EXIT

# Passes $2 chunks through the gate $1.
work() {
  { echo enter; for _ in $(seq "$2"); do sleep 0.05; echo next 1000; done; } |
    "$PROGRAM" attach "$1" > /dev/null
}

await_status() {
  for _ in $(seq 400); do
    if "$PROGRAM" status "$1" | grep -q "$2"; then return; fi
    sleep 0.05
  done
  echo "the status never had $2"
  exit 1
}

# Makes the gate $1 with two slots, one of which is kept for the suspended job $suspended.
suspend_waiter() {
  "$PROGRAM" init "$1" --limit 1 --period 300ms
  "$PROGRAM" run "$1" --bytes 1 -- \
    timeout 30 sh -c 'until [ -e $0.stop ]; do sleep 0.05; done' "$1" & first=$!
  await_status "$1" 'running: *1'
  "$PROGRAM" run "$1" --bytes 1 -- touch "$1.came" & suspended=$!
  await_status "$1" 'waiting: *1'
  flock "$1" kill -STOP $suspended
  touch "$1.stop"
  wait $first
  "$PROGRAM" set "$1" --min 2 --max 2
}

echo "No period is measured while a slot is kept for a suspended waiter."
suspend_waiter a
work a 40
"$PROGRAM" history a | sed '1,/set to 2/d' > a.rows
[ "$(grep -c B/s a.rows)" = 0 ]
grep -q "job lost" a.rows
kill -9 $suspended

echo "It's passed over however many periods end, and gets its turn once it's resumed."
suspend_waiter b
work b 130 & worker=$!
sleep 6
"$PROGRAM" status b | grep -q 'waiting: *0'
kill -CONT $suspended
wait $suspended $worker
suspended=
[ -e b.came ]

echo "No period is measured while a job is suspended in its slot."
"$PROGRAM" init held --min 2 --period 300ms
"$PROGRAM" run held --bytes 1 -- sleep 30 & suspended=$!
await_status held 'running: *1'
flock held kill -STOP $suspended
work held 40
"$PROGRAM" history held > held.rows
[ "$(grep -c B/s held.rows)" = 0 ]
grep -q "job lost" held.rows
kill -9 $suspended
suspended=

echo "Ordinary hand-overs don't stop the gate from learning."
"$PROGRAM" init c --min 2 --max 2 --period 500ms
seq 120 | xargs -P 8 -I @ "$PROGRAM" run c --bytes 1M -- sleep 0.05
[ "$("$PROGRAM" history c | grep -c B/s)" -ge 3 ]

echo "Nor do they when one is always under way, and takes over 1% of a period."
"$PROGRAM" init d --min 4 --max 4 --period 20ms
for _ in $(seq 12); do
  {
    echo enter
    timeout 30 sh -c 'until [ -e d.start ]; do sleep 0.05; done'
    yes next 1 | head -n 300
  } | "$PROGRAM" attach d > /dev/null &
done
await_status d 'waiting: *8'  # Or the first job could finish before the rest arrive.
touch d.start
wait
"$PROGRAM" history d | grep -q B/s
