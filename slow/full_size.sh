#!/bin/bash
# Times long queues at the built program, $PROGRAM. Run it in an empty folder, on a quiet machine.
# It takes about three minutes.
set -eu

trap 'touch stop; wait' EXIT

job() {
  mkfifo $1.$2
  {
    echo enter
    while read && [ ! -e stop ]; do sleep 0.05; echo >> $1.done; echo next 1000; done
  } < $1.$2 | "$PROGRAM" attach $1 > $1.$2
}

end_jobs() { touch stop; wait; rm stop; }

echo "However many jobs there are, the gate reaches 16 slots and passes as many chunks."
for jobs in 32 100 200; do
  "$PROGRAM" init g$jobs --max 16 --period 1s
  for number in $(seq $jobs); do job g$jobs $number 2> /dev/null & done
  sleep 18
  : > g$jobs.done
  sleep 10
  passed[jobs]=$(wc -l < g$jobs.done)
  end_jobs
  echo "$jobs jobs passed $((passed[jobs] / 10)) chunks a second."
  "$PROGRAM" history g$jobs | grep 'kept 15->16'
  [ $((passed[jobs] * 10)) -ge $((passed[32] * 9)) ]
done

echo "500 waiters behind one chunk use at most three tenths of a core."
"$PROGRAM" init idle --max 1
"$PROGRAM" run idle --bytes 1 -- sh -c 'touch began; until [ -e stop ]; do sleep 0.1; done' &
until [ -e began ]; do sleep 0.1; done
waiters=
for _ in $(seq 500); do "$PROGRAM" run idle --bytes 1 true & waiters="$waiters $!"; done
timeout 60 sh -c 'until "$PROGRAM" status idle | grep -q "waiting: *500 "; do sleep 0.5; done'
cpu_ms() {
  for waiter in $waiters; do cat /proc/$waiter/task/*/schedstat; done |
    awk '{ total += $1 } END { printf "%d", total / 1e6 }'
}
before=$(cpu_ms)
sleep 30
used=$((($(cpu_ms) - before) / 30))
end_jobs
echo "They used $used ms a second."
[ $used -le 300 ]

echo "3,000 small copies take at most a quarter longer 100 at a time than 16 at a time."
mkdir raw
for name in $(seq 3000); do head -c $((50 + RANDOM % 251))K /dev/urandom > raw/$name; done
for jobs in 16 100; do
  "$PROGRAM" init c$jobs
  mkdir staged$jobs
  sync -f .
  began=$(date +%s%3N)
  printf '%s\0' raw/* | xargs -0 -P $jobs -n 1 "$PROGRAM" copy c$jobs --to staged$jobs
  took[jobs]=$(($(date +%s%3N) - began))
  echo "-P $jobs took ${took[jobs]} ms."
  diff -r raw staged$jobs
done
[ $((took[100] * 4)) -le $((took[16] * 5)) ]
