#!/bin/sh
# What the simulators write to standard error, on real processes and pipes.
set -eu
. "$(dirname "$0")/helpers.sh"

mkfifo pipe

# Ctrl-C on `2>&1 | tee log` ends tee too. The axis is at 500 mm/s, so its stop takes 25 ticks.
cue 60500 "$(talker a | sed 's/_mm": 100/_mm": 30000/g')"
sed -i 's/"ramp_ms": 200/"ramp_ms": 500/' cue.json
tee log < pipe > /dev/null &
reader=$!
start_runner sh -c 'exec "$@" > pipe 2>&1' sh
wait_for grep -qs '^move 30 ' log
kill $reader
kill -INT -$runner
expect_runner_exit 3
test "$(grep -c '^stop' a.log)" = 25 || fail "expected a stop of 25 ticks"
expect_stopped a

# Nobody reads until the cue is over. Then it's all there, and the timeline comes after it.
cue 1000 "$(talker a 'seq 1000 >&2')"
start_runner sh -c 'exec "$@" > pipe 2>&1' sh
exec 3< pipe
wait_for grep -qs '^move 50 ' a.log
cat <&3 > out
expect_runner_exit 0
expect_ending 'The cue was completed.'
while read -r command; do echo "$command"; seq 1000; done < a.log > expected
sed '/^time s/,$ d' out | cmp - expected || fail "expected the whole log, in order"
