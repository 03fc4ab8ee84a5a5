#!/bin/bash
# The terminal's keys, each of which sends a signal to a whole job. This needs bash's job control,
# since the system never suspends a group that has no shell to resume it.
set -eum
. "$(dirname "$0")/helpers.sh"

# Starts a cue whose axes take two seconds to stop, and waits until they're at full speed.
start_job() {
  cue "$(winch a deceleration_mm_s2=1),$(winch b deceleration_mm_s2=1)" \
    duration_ms=60000 ramp_ms=2000
  env --default-signal "$PROGRAM" run cue.json > out 2> errors &
  runner=$!
  trap 'kill -KILL $runner 2> /dev/null || true' EXIT
  wait_for grep -qs '^move 100 ' a.log
}

# Ctrl-\ is the way out of a long stop.
ulimit -c 0
start_job
kill -INT -$runner
wait_for grep -qs '^stop ' a.log
kill -QUIT -$runner
expect_runner_exit 131
test ! -s out || fail "Ctrl-\\ waited for the report"
test "$(grep -c '^stop' a.log)" -lt 80 || fail "Ctrl-\\ waited for the stop"

# Ctrl-Z brings a controlled stop, and suspends nothing. Neither key then cuts the stop short.
start_job
kill -TSTP -$runner
wait_for grep -qs '^stop ' a.log
for signal in TSTP INT TSTP; do
  sleep 0.25
  kill -$signal -$runner
done
wait_for is_gone $runner
expect_runner_exit 1
expect_text 'It was interrupted'
if grep -q faulted out; then fail "an axis was blamed"; fi
expect_stopped a
expect_stopped b
