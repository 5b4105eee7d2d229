#!/bin/sh
# Has the built program, $PROGRAM, measure real folders. It runs in an empty folder.
set -eu

# Expects a chunk of $1 bytes, from a run with --size-of and the other arguments.
expect_size() {
  expected=$1
  shift
  "$PROGRAM" run gate --size-of "$@"
  "$PROGRAM" set gate
  tail -n 1 gate/history.jsonl | grep -q "\"chunks\":1,\"bytes\":\"$expected\"" ||
    { echo "$*: expected $expected bytes, but got $(tail -n 1 gate/history.jsonl)"; exit 1; }
}

"$PROGRAM" init gate --period 1h

echo "A folder's size is that of its files, at any depth, when the command ends."
mkdir -p src/sub/deep
printf 12345 > src/a
printf 1234567 > src/sub/deep/b
printf 123 > src/.hidden
expect_size 15 out -- cp -r src out

echo "A second name counts, and links and pipes don't. A link to the folder will do."
mkdir tree
printf 1234 > tree/a
head -c 100 /dev/zero > big
ln tree/a tree/again
ln -s ../big tree/file-link
ln -s .. tree/loop
mkfifo tree/pipe
ln -s tree named
expect_size 8 named -- true

echo "An empty folder is 0 bytes, and a file has its own size."
expect_size 0 empty -- mkdir empty
printf 123456 > one
expect_size 6 one -- true

echo "A tree may be deeper than the longest path, and its names needn't be text."
levels=$(printf 'level/%.0s' $(seq 500))
mkdir -p "deep/$levels" "lower/$levels"
printf 12345 > "lower/$levels$(printf '\377')"
mv lower "deep/$levels"
expect_size 5 deep -- true
rm -r deep
