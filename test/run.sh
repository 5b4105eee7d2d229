#!/bin/sh
# Tries each command of the built program, $PROGRAM. It runs in an empty folder.
set -eu

"$PROGRAM" init gate --limit 3
"$PROGRAM" history gate | grep -q 'set to 3'
