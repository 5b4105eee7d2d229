#!/bin/sh
# Tries the built program, $PROGRAM, with real locks and signals. It runs in an empty folder.
set -eu

expect_exit() {
  expected=$1
  shift
  code=0
  "$@" || code=$?
  [ "$code" = "$expected" ] || { echo "$*: expected exit code $expected, but got $code"; exit 1; }
}

eventually() {
  for _ in $(seq 400); do
    if "$@"; then return; fi
    sleep 0.05
  done
  echo "never happened: $*"
  exit 1
}

status_has() { "$PROGRAM" status gate | grep -q "$1"; }

# A command that runs until the file NAME.stop exists, or for 30 seconds.
hold='touch $0.began; for _ in $(seq 600); do [ -e $0.stop ] && break; sleep 0.05; done'

"$PROGRAM" init gate --limit 1 --max 1

echo "A command keeps its arguments, streams and exit code."
[ "$(echo in | "$PROGRAM" run gate --bytes 1 -- sh -c 'cat; echo "$1" >&3' sh '-a b' 3>&1)" = "in
-a b" ]
[ "$("$PROGRAM" run gate --bytes 1 readlink /proc/self/fd/3 3> /dev/null)" = /dev/null ]
expect_exit 7 "$PROGRAM" run gate --bytes 1 -- sh -c 'exit 7'
expect_exit 137 "$PROGRAM" run gate --bytes 1 -- sh -c 'kill -9 $$'
expect_exit 127 "$PROGRAM" run gate --bytes 1 no-such-program
[ -z "$(ls gate/jobs)" ]

echo "A killed job's slot stays taken until the processes that it started have ended."
"$PROGRAM" run gate --bytes 1 -- sh -c 'sh -c "$0" a; true' "$hold" & first=$!
eventually test -e a.began
"$PROGRAM" run gate --bytes 1 touch b.began & second=$!
eventually status_has 'waiting: *1'
kill -9 $first
sleep 1.5
[ ! -e b.began ]
touch a.stop
wait $second
[ -e b.began ]

echo "SIGTERM reaches the command, and ends a waiter without running its command."
"$PROGRAM" run gate --bytes 1 -- sh -c "trap 'touch c.cleaned; exit' TERM; $hold" c & first=$!
eventually test -e c.began
"$PROGRAM" run gate --bytes 1 touch d.began & second=$!
eventually status_has 'waiting: *1'
kill $second
expect_exit 143 wait $second
kill $first
expect_exit 143 wait $first
[ -e c.cleaned ]
[ ! -e d.began ]

echo "A suspended waiter is passed over, and gets its turn once it's resumed."
"$PROGRAM" run gate --bytes 1 -- sh -c "$hold" e & first=$!
eventually test -e e.began
"$PROGRAM" run gate --bytes 1 touch f.began & second=$!
eventually status_has 'waiting: *1'
flock gate kill -STOP $second
touch e.stop
wait $first
timeout 20 "$PROGRAM" run gate --bytes 1 true || { kill -9 $second; exit 1; }
kill -CONT $second
wait $second
[ -e f.began ]
