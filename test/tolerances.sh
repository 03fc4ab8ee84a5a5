#!/bin/sh
# Reported positions are judged, on real processes.
set -eu
. "$(dirname "$0")/helpers.sh"

# In run_truss's ten ticks, an axis with these fields is only sent to whole millimeters.
whole_steps='to_mm=160 max_mm=500'

# run_truss EXIT_CODE AXIS_A AXIS_B TOLERANCE_MM
run_truss() {
  cue "$2,$3" duration_ms=1000 tick_ms=100 pieces="$(truss "$4" a b)"
  run_cue "$1" 20
}

# Exactly the tolerance passes.
a=$(winch a before_answer='position=$position.5' $whole_steps tolerance_mm=0.5)
run_truss 0 "$a" "$(axis b $whole_steps tolerance_mm=0)" 0.5
expect_ending 'The cue was completed.' \
  'a was at most 0.500 mm from its commands, at tick 0, and last reported 160.500 mm.' \
  'b was at most 0.000 mm from its commands, at tick 0, and last reported 160.000 mm.' \
  'truss was at most 0.500 mm out of line, at tick 0.'

# Answers with an exponent, CR LF or a seventh place keep a tolerance of 0.
a=$(winch a before_answer='position=$(printf "%s0e-1\r" $position)' $whole_steps tolerance_mm=0)
b=$(winch b before_answer='position=$position.0000004' $whole_steps tolerance_mm=0)
run_truss 0 "$a" "$b" 0

# A nanometer more doesn't, even in the cue's very last answer.
a=$(winch a before_answer='[ $tick != 10 ] || position=159.499999' $whole_steps)
run_truss 1 "$a" "$(axis b $whole_steps)" 0.5
expect_ending 'The cue was stopped.' 'truss went out of line at tick 10.' \
  'a stopped at 160.000 mm.' 'b stopped at 160.000 mm.' \
  'a was at most 0.500 mm from its commands, at tick 10, and last reported 160.000 mm.' \
  'b was at most 0.000 mm from its commands, at tick 0, and last reported 160.000 mm.' \
  'truss was at most 0.500 mm out of line, at tick 10.'

# Axes that lag equally are in line, though they go different ways and one's answers come late.
a=$(winch a before_answer='position=$((position - 3)); [ $tick != 4 ] || sleep 0.35' $whole_steps)
b=$(winch b before_answer='position=$((position - 3))' \
  from_mm=500 to_mm=180 max_mm=500 deceleration_mm_s2=2000)
run_truss 0 "$a" "$b" 0
expect_ending 'The cue was completed.' \
  'a was at most 3.000 mm from its commands, at tick 0, and last reported 157.000 mm.' \
  'b was at most 3.000 mm from its commands, at tick 0, and last reported 177.000 mm.' \
  'truss was at most 0.000 mm out of line, at tick 0.'

# A crash partway through `at 5 90` isn't a slip to 9 mm.
ulimit -c 0
crash='if [ $tick = 5 ]; then printf "at 5 9"; kill -SEGV $$; fi'
a=$(winch a before_answer="$crash" $whole_steps tolerance_mm=5)
run_truss 1 "$a" "$(axis b $whole_steps)" 5
expect_text 'was killed: its simulator was ended by signal 11.'
expect_text 'a was at most 0.000 mm from its commands, at tick 0, and last reported 70.000 mm.'
if grep -q 'OUT OF LINE' out; then fail "the truss was in line"; fi

# A piece on three hundred axes, one of which jams.
axes=$(axis jammed arguments='["--jam-at", "20"]')
for n in $(seq 299); do axes="$axes,$(axis "axis$n" tolerance_mm=0)"; done
cue "$axes" duration_ms=60000 pieces="$(truss 0 jammed $(seq -f axis%g 299))"
run_cue 1
expect_text 'truss went out of line at tick 21.'
test "$(grep -c 'OUT OF LINE' out)" = 1 || fail "expected one OUT OF LINE row"
test "$(grep -c ' stopped at ' out)" = 300 || fail "expected every axis to be stopped"
test "$(grep -c ' was at most ' out)" = 301 || fail "expected a figure for each axis and the piece"
