#!/bin/sh
# Stops with stop_ms, on real processes.
set -eu
. "$(dirname "$0")/helpers.sh"

# Two winches of different makes are sent the same commands, through a stop that a signal brings.
cue "$(winch a),$(winch b deceleration_mm_s2=5000)" duration_ms=60000 stop_ms=400
start_runner
wait_for grep -qs '^move 20 ' b.log
kill -TERM $runner
expect_runner_exit 1
cmp a.log b.log || fail "expected a and b to be sent the same commands"
test "$(grep -c '^stop' a.log)" = 20 || fail "expected a stop of 20 ticks"
expect_stopped a

# Three hundred axes are asked for the longest stop at the shortest tick, with room for under a
# second of it. Finding the nearest one that's safe doesn't take a step for each tick.
axes=$(faulting_axis axis0 300 deceleration_mm_s2=2000)
for n in $(seq 299); do axes="$axes,$(axis "axis$n" deceleration_mm_s2=2000)"; done
cue "$axes" duration_ms=700 tick_ms=1 stop_ms=86400000
run_cue 1 60
test "$(grep -cE ' stopped at (99\.9[0-9]*|100\.000) mm' out)" = 299 \
  || fail "expected every other axis to stop within a step of its soft limit"

# Three hundred axes of different speeds end on their soft limits, and the first is at its
# deceleration limit. They're stopped as they begin to slow, where rounding leaves no even stop safe.
axes=$(axis axis3640 to_mm=3640 max_mm=3640 deceleration_mm_s2=1000)
axes="$axes,$(faulting_axis axis160 130 to_mm=160 max_mm=160)"
for mm in $(seq 3342 3639); do
  axes="$axes,$(axis "axis$mm" to_mm="$mm" max_mm="$mm" deceleration_mm_s2=3000)"
done
cue "$axes" duration_ms=4000 ramp_ms=1400 stop_ms=1400
run_cue 1 60
test "$(grep -c '^axis\([0-9]*\) stopped at \1\.000 mm' out)" = 299 \
  || fail "expected every other axis to stop on its target"
test "$(grep -cE '^ *[0-9.]+ +200 .* stopped$' out)" = 299 || fail "expected them to rest together"
