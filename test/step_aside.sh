#!/bin/bash
# Sends Ctrl-Z to `stage` in the built program, $PROGRAM. It runs in an empty folder.
set -eu

trap 'kill -9 $(jobs -p) 2> /dev/null || true' EXIT

# It's a subshell, since the shell itself would leave the loop when its job stops.
eventually() (
  for _ in $(seq 3000); do
    if "$@"; then exit; fi
    sleep 0.01
  done
  echo "never happened: $*"
  exit 1
)

# Starts a stage in a process group of its own, as a terminal's shell does.
start() { set -m; "$PROGRAM" stage "$@" & stage=$!; set +m; }
is_stopped() { grep -q '^State:.T' /proc/$stage/status; }
has_ended() { ! grep -qs '^State:.[^Z]' /proc/$stage/status; }
has_begun() { [ -n "$(find $1 -type f -size +0 2> /dev/null)" ]; }
counts() { "$PROGRAM" status $1 | awk '/^running/ { n = $2 } /^waiting/ { print n, $2 }'; }
has_counts() { [ "$(counts $1)" = "$2 $3" ]; }
is_undisturbed() { grep -q '"is_disturbed":false' $1/floor.json; }
sizes() { find $1 -type f -printf '%s\n'; }
is_steady() { before=$(sizes $1); sleep 0.3; [ "$(sizes $1)" = "$before" ]; }
ctrl_z() { kill -TSTP $stage; eventually is_stopped; }
passes() { timeout 30 "$PROGRAM" run $1 --bytes 1 true; }

# Makes the folder $1, with $2 files of $3 bytes.
fill() { mkdir $1; head -c $(($2 * $3)) /dev/urandom | split -a 4 -d -b $3 - $1/f; }

# Waits for the stage to end with the code $1.
ends_with() { eventually has_ended; code=0; wait $stage || code=$?; [ $code = $1 ]; }

# Has the job $holder keep a slot of the gate $1, until there's a file $1.free.
hold() {
  "$PROGRAM" run $1 --bytes 1 -- timeout 60 sh -c "until [ -e $1.free ]; do sleep 0.02; done" &
  holder=$!
  eventually has_counts $1 1 0
}

fill small 300 2048
for jobs in 8 256; do
  echo "$jobs jobs keep their places at SIGSTOP, and give them up at Ctrl-Z."
  "$PROGRAM" init q$jobs --max 1 --period 1h
  hold q$jobs
  start q$jobs small --to small.$jobs --jobs $jobs --chunk 1K > answer
  eventually has_counts q$jobs 1 $jobs
  flock q$jobs sh -c "kill -STOP $stage; sleep 0.2"
  eventually is_stopped
  has_counts q$jobs 1 $jobs
  kill -CONT $stage

  ctrl_z
  has_counts q$jobs 1 0
  [ "$(ls q$jobs/jobs | wc -l)" = 1 ]
  [ -z "$(find /proc/$stage/fd -lname '*inotify*')" ]
  touch q$jobs.free
  wait $holder
  passes q$jobs
  kill -CONT $stage
  ends_with 0
  [ "$(cat answer)" = "copied 300 (614400 bytes), unchanged 0, skipped 0, failed 0" ]
  diff -r small small.$jobs
done

echo "It doesn't wait for a large chunk, and kill %1 then removes its partial files."
"$PROGRAM" init l --max 1 --period 1h
mkdir large
truncate -s 8G large/1 large/2
start l large --to large.out --chunk 8G
eventually has_begun large.out
ctrl_z
has_counts l 0 0
[ "$(sizes large.out)" -lt $((8 << 30)) ]
passes l
kill -TERM $stage
kill -CONT $stage
ends_with 143
[ -z "$(ls -A large.out)" ]
passes l
is_undisturbed l

echo "However often it's suspended, it carries on in the same file, and copies no byte twice."
"$PROGRAM" init t --max 1 --period 1h
fill one 1 $((256 << 20))
start t one --to one.out --chunk 1G > answer
eventually has_begun one.out
inode=$(find one.out -type f -printf %i)
is_stopped_or_gone() { has_ended || is_stopped; }
for _ in $(seq 10); do
  kill -TSTP $stage 2> /dev/null || break
  eventually is_stopped_or_gone
  has_counts t 0 0
  kill -CONT $stage 2> /dev/null || break
  sleep 0.02
done
ends_with 0
[ "$(cat answer)" = "copied 1 (268435456 bytes), unchanged 0, skipped 0, failed 0" ]
[ "$(find one.out -type f -printf %i)" = $inode ]
cmp one/f0000 one.out/f0000
grep -q '"bytes":"268435456"' t/floor.json
is_undisturbed t
rm -r one one.out

echo "No period is lost when it steps aside or is then killed, and the others teach the gate."
"$PROGRAM" init n --min 2 --max 2 --period 500ms
mkdir many other
truncate -s 1G many/{1..8} a b c
copies=()
for name in a b c; do "$PROGRAM" copy n $name --to other --chunk 1K & copies+=($!); done
start n many --to many.out --chunk 1K
eventually has_begun many.out
"$PROGRAM" set n
ctrl_z
sleep 1
kill -9 $stage
sleep 1
periods() { "$PROGRAM" history n | tac | sed '/cut short/q'; }
has_measured() { periods | grep -q B/s; }
eventually has_measured
[ "$(periods | grep -c 'job lost')" = 0 ]
kill -9 "${copies[@]}"

echo "While another has the gate's lock, it copies nothing, and doesn't stop with its slot."
"$PROGRAM" init locked --max 1 --period 1h
start locked large --to locked.out --chunk 8G
eventually has_begun locked.out
exec 9< locked
flock 9
kill -TSTP $stage
eventually is_steady locked.out
[ "$(sizes locked.out)" -lt $((8 << 30)) ]
if is_stopped; then echo "it stopped with its slot"; exit 1; fi
exec 9<&-
eventually is_stopped
has_counts locked 0 0
is_undisturbed locked

echo "Of the signals that come while it steps aside, the last one counts."
kill -CONT $stage
for signals in "TSTP TSTP CONT TSTP" "TSTP CONT TSTP CONT"; do
  eventually has_counts locked 1 1
  tickets=$(ls locked/jobs)
  exec 9< locked
  flock 9
  for signal in $signals; do kill -$signal $stage; sleep 0.5; done
  exec 9<&-
  if [ $signal = TSTP ]; then eventually is_stopped; kill -CONT $stage; fi
  has_come_back() { ! ls locked/jobs | grep -qF "$tickets" && has_counts locked 1 1; }
  eventually has_come_back
done

echo "Ctrl-C still ends one that's waiting for the lock."
exec 9< locked
flock 9
kill -TSTP $stage
eventually is_steady locked.out
kill -INT $stage
ends_with 130
[ -z "$(ls -A locked.out)" ]
