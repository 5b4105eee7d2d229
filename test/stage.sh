#!/bin/bash
# Stages real trees with the built program, $PROGRAM. It runs in an empty folder.
set -eu

trap 'kill -9 $(jobs -p) 2> /dev/null || true' EXIT

# Makes the folder $1, with $2 files of $3 bytes.
fill() { mkdir -p $1; head -c $(($2 * $3)) /dev/urandom | split -a 4 -d -b $3 - $1/f; }

await_status() {
  timeout 60 sh -c 'until "$PROGRAM" status $0 | grep -Eq "$1"; do sleep 0.02; done' "$@"
}

echo "A run that's killed leaves the old file, and the next one clears up after it."
"$PROGRAM" init k --period 1h
fill big 1 20971520
mkdir big.out
echo old > big.out/f0000
"$PROGRAM" stage k big --to big.out --chunk 1K & stage=$!
"$PROGRAM" copy k big/f0000 --to big.out --chunk 1K & copy=$!
await_status k 'running: +2'
await_status k '[0-9]{2} chunks'
mkdir nothing
"$PROGRAM" stage k nothing --to big.out
[ "$(ls -A big.out | wc -l)" = 3 ]
kill -9 $stage $copy
wait
[ "$(cat big.out/f0000)" = old ]
[ "$("$PROGRAM" stage k big --to big.out)" = \
  "copied 1 (20971520 bytes), unchanged 0, skipped 0, failed 0" ]
diff -r big big.out

echo "256 jobs all queue, and a signal ends them all and leaves no partial file."
"$PROGRAM" init q --max 1 --period 1h
fill wide 300 4096
"$PROGRAM" stage q wide --to wide.out --jobs 256 --chunk 1 & stage=$!
await_status q 'waiting: +25[56] '
await_status q '[0-9]{2} chunks'
kill $stage
code=0
wait $stage || code=$?
[ $code = 143 ]
[ -z "$(ls -A wide.out)" ]

echo "3,000 files in 40 folders are staged, even with every job in a slot and few descriptors."
"$PROGRAM" init all --min 256
for folder in $(seq 40); do fill many/$folder 75 1000; done
for descriptors in 256 "$(ulimit -H -n)"; do
  (ulimit -n $descriptors; "$PROGRAM" stage all many --to many.$descriptors --jobs 256) > answer
  [ "$(cat answer)" = "copied 3000 (3000000 bytes), unchanged 0, skipped 0, failed 0" ]
  diff -r many many.$descriptors
done
[ "$("$PROGRAM" stage all many --to many.256)" = \
  "copied 0 (0 bytes), unchanged 3000, skipped 0, failed 0" ]

echo "Any name is staged, and SOURCE and DEST may be links."
mkdir -p odd/$'\xff folder' odd.out
for name in $'\xfe' $'new\nline' -dash "$(printf 'x%.0s' $(seq 255))"; do
  echo "$name" > odd/$'\xff folder'/"$name"
done
ln -s odd from
ln -s odd.out to
"$PROGRAM" stage all from --to to
diff -r odd odd.out

echo "A file that can't be written fails, and its chunk reports the bytes that it moved."
"$PROGRAM" init w --period 1h
fill mixed/large 1 500000
fill mixed/small 2 10
code=0
(ulimit -f 100; "$PROGRAM" stage w mixed --to mixed.out > answer 2> errors) || code=$?
[ $code = 1 ]
[ "$(cat answer)" = "copied 2 (20 bytes), unchanged 0, skipped 0, failed 1" ]
grep -q mixed.out/large/f0000 errors
[ -z "$(ls -A mixed.out/large)" ]
grep -q '"is_disturbed":false,"chunks":1,"bytes":"102420"' w/floor.json
