#!/bin/sh
# Tests the built program, $PROGRAM. It runs in an empty folder.
set -eu

test "$(echo 'start 0 5' | "$PROGRAM" simulate)" = 'at 0 5'
