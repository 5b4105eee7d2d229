#!/bin/sh
# Sends real crowds through the built program, $PROGRAM. It runs in an empty folder.
set -eu

periods_are_numbered() {
  "$PROGRAM" history "$1" | awk 'NR > 2 && $1 != NR - 2 { bad = 1 } END { exit bad || NR < 3 }'
}

echo "300 jobs at once never exceed the limit, while the gate tries other ones."
"$PROGRAM" init many --limit 3 --max 3 --period 100ms
seq 300 | xargs -P 300 -I @ "$PROGRAM" run many --bytes 1M -- \
  sh -c 'echo 1 >> log; sleep 0.02; echo -1 >> log'
awk '{ crowd += $1; if (crowd > most) most = crowd } END { exit !(most == 3 && NR == 600) }' log
periods_are_numbered many
[ -z "$(ls many/jobs)" ]

echo "Copies that take turns come out whole, and a private file stays private."
"$PROGRAM" init copies --period 20ms
mkdir in out
for name in a b c d e f; do head -c 20000001 /dev/urandom > in/$name; done
chmod 600 in/a
ls in/* | xargs -P 6 -n 1 "$PROGRAM" copy copies --to out --chunk 1500K
diff -r in out
[ "$(stat -c %a out/a)" = 600 ]
periods_are_numbered copies

echo "A copy that's told to stop leaves no partial file."
"$PROGRAM" set copies --min 1 --max 1
mkdir stopped
truncate -s 1G huge
"$PROGRAM" copy copies huge --to stopped --chunk 4K & copier=$!
while kill -0 $copier && [ -z "$(ls -A stopped)" ]; do sleep 0.05; done
kill $copier
code=0
wait $copier || code=$?
[ $code = 143 ]
[ -z "$(ls -A stopped)" ]

echo "An attached job that's done gives back its inotify instance, since a user has few."
"$PROGRAM" init idle --max 1
attached=
for name in a b c d; do
  {
    echo enter
    timeout 30 sh -c 'until [ -e idle.start ]; do sleep 0.05; done'
    echo done 1
    timeout 30 sh -c 'until [ -e idle.stop ]; do sleep 0.05; done'
  } | "$PROGRAM" attach idle > $name.replies & attached="$attached $!"
done
timeout 20 sh -c 'until "$PROGRAM" status idle | grep -q "waiting: *3"; do sleep 0.05; done'
touch idle.start
timeout 20 sh -c 'until [ "$(cat *.replies | grep -c ok)" = 4 ]; do sleep 0.05; done'
for job in $attached; do ls -l /proc/$job/fd; done > descriptors
touch idle.stop
wait
[ "$(grep -c inotify descriptors)" = 0 ]
