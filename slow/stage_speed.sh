#!/bin/bash
# Times `stage` with the built program, $PROGRAM. Run it in an empty folder, on a quiet machine.
set -eu

echo "3,000 pictures take at most three times as long as cp -a and a sync, by the median of five."
mkdir -p raw/{0..39}
for name in $(seq 3000); do
  head -c $((50 + RANDOM % 251))K /dev/urandom > raw/$((name % 40))/$name.jpg
done

milliseconds() {
  sync
  began=$(date +%s%3N)
  "$@" > /dev/null
  echo $(($(date +%s%3N) - began))
}

median() { sort -n $1 | sed -n 3p; }

for round in $(seq 5); do
  "$PROGRAM" init gate$round
  milliseconds sh -c "cp -a raw copied$round && sync" >> cp.times
  milliseconds "$PROGRAM" stage gate$round raw --to staged$round >> stage.times
  diff -r raw staged$round
done
echo "stage took $(median stage.times) ms, and cp $(median cp.times) ms."
[ "$(median stage.times)" -le $((3 * $(median cp.times))) ]
