#!/bin/sh
# Stops with stop_ms, on real processes.
set -eu
. "$(dirname "$0")/helpers.sh"

set_stop_ms() { sed -i "1 s/^{/{\"stop_ms\": $1, /" cue.json; }

# Two winches of different makes are sent the same commands, through a stop that a signal brings.
cue 60000 "$(winch a),$(winch b | sed 's/_s2": 1000/_s2": 5000/')"
set_stop_ms 400
start_runner
wait_for grep -qs '^move 20 ' b.log
kill -TERM $runner
expect_runner_exit 1
cmp a.log b.log || fail "expected a and b to be sent the same commands"
test "$(grep -c '^stop' a.log)" = 20 || fail "expected a stop of 20 ticks"
expect_stopped a

# Three hundred axes are asked for the longest stop at the shortest tick, with room for under a
# second of it. Finding the nearest one that's safe doesn't take a step for each tick.
axes=$(axis axis0 '"arguments": ["--fault-at", "300"]')
for n in $(seq 299); do axes="$axes,$(axis "axis$n")"; done
cue 700 "$axes"
sed -i 's/"tick_ms": 20/"tick_ms": 1/; s/_s2": 1000/_s2": 2000/g' cue.json
set_stop_ms 86400000
expect_exit 1 timeout -s KILL 60 "$PROGRAM" run cue.json
test "$(grep -cE ' stopped at (99\.9[0-9]*|100\.000) mm' out)" = 299 \
  || fail "expected every other axis to stop within a step of its soft limit"

# Three hundred axes of different speeds end on their soft limits, and the first is at its
# deceleration limit. They're stopped as they begin to slow, where rounding leaves no even stop safe.
steep() { axis "axis$1" "${3:-}" | sed "s/_mm\": 100,/_mm\": $1,/g; s/_s2\": 1000/_s2\": $2/"; }
axes="$(steep 3640 1000),$(steep 160 1000 '"arguments": ["--fault-at", "130"]')"
for mm in $(seq 3342 3639); do axes="$axes,$(steep "$mm" 3000)"; done
cue 4000 "$axes"
sed -i 's/"ramp_ms": 200/"ramp_ms": 1400/' cue.json
set_stop_ms 1400
expect_exit 1 timeout -s KILL 60 "$PROGRAM" run cue.json
test "$(grep -c '^axis\([0-9]*\) stopped at \1\.000 mm' out)" = 299 \
  || fail "expected every other axis to stop on its target"
test "$(grep -cE '^ *[0-9.]+ +200 .* stopped$' out)" = 299 || fail "expected them to rest together"
