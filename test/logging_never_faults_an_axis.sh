#!/bin/sh
# A simulator that logs isn't ended or held up by the reader, the runner or another's flood.
set -eu
. "$(dirname "$0")/helpers.sh"

mkfifo pipe

# Ctrl-C on `2>&1 | tee log` ends tee too. The axis is at 500 mm/s, so its stop takes 25 ticks.
cue "$(talker a : to_mm=30000 max_mm=30000)" duration_ms=60500 ramp_ms=500
tee log < pipe > /dev/null &
reader=$!
start_runner sh -c 'exec "$@" > pipe 2>&1' sh
wait_for grep -qs '^move 30 ' log
kill $reader
kill -INT -$runner
expect_runner_exit 3
test "$(grep -c '^stop' a.log)" = 25 || fail "expected a stop of 25 ticks"
expect_stopped a

# A simulator isn't held up, and so isn't blamed, if it logs while the runner is suspended.
cue "$(talker a '[ $tick != 5 ] || { kill -STOP $(cat runner.pid); seq 300000 >&2; }')" \
  duration_ms=1000
start_runner sh -c 'exec "$@" 2> log' sh
wait_for grep -qs '^move 5 ' a.log
sleep 2.5
kill -CONT $runner
expect_runner_exit 0

# One that never stops logging doesn't keep another from following, or from logging many pipefuls.
cue "$(talker a '[ $tick != 0 ] || { yes >&2 & }'),$(talker b 'seq 4000 >&2')" \
  duration_ms=1000
"$PROGRAM" run cue.json > out 2> /dev/null || fail "a flood stopped the cue"
