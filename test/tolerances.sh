#!/bin/sh
# Reported positions are judged, on real processes.
set -eu
. "$(dirname "$0")/helpers.sh"

short_axis() { axis "$@" to_mm=160 max_mm=500; }

# script NAME BEFORE POSITION [FIELDS] is an axis that runs BEFORE, and then reports POSITION.
script() {
  echo "while read -r verb tick position; do $2; echo \"at \$tick $3\"; done" > "$1.sh"
  name=$1
  shift 3
  short_axis "$name" program='"sh"' arguments="$(json_strings "$name.sh")" "$@"
}

# try EXIT_CODE AXIS_A AXIS_B TOLERANCE. The cue has ten ticks, and its positions are whole.
try() {
  cue "$2,$3" duration_ms=1000 tick_ms=100 pieces="$(truss "$4" a b)"
  expect_exit "$1" timeout -s KILL 20 "$PROGRAM" run cue.json
}

# Exactly the tolerance passes.
try 0 "$(script a : '$position.5' tolerance_mm=0.5)" "$(short_axis b tolerance_mm=0)" 0.5
expect_ending 'The cue was completed.' \
  'a was at most 0.500 mm from its commands, at tick 0, and last reported 160.500 mm.' \
  'b was at most 0.000 mm from its commands, at tick 0, and last reported 160.000 mm.' \
  'truss was at most 0.500 mm out of line, at tick 0.'

# A nanometer more doesn't, even in the cue's very last answer.
try 1 "$(script a 'if [ $tick = 10 ]; then position=159.499999; fi' '$position')" "$(short_axis b)" 0.5
expect_ending 'The cue was stopped.' 'truss went out of line at tick 10.' \
  'a stopped at 160.000 mm.' 'b stopped at 160.000 mm.' \
  'a was at most 0.500 mm from its commands, at tick 10, and last reported 160.000 mm.' \
  'b was at most 0.000 mm from its commands, at tick 0, and last reported 160.000 mm.' \
  'truss was at most 0.500 mm out of line, at tick 10.'

# Axes that lag equally are in line, though they go different ways and one's answers come late.
try 0 "$(script a 'if [ $tick = 4 ]; then sleep 0.35; fi' '$((position - 3))')" \
  "$(script b : '$((position - 3))' from_mm=500 to_mm=180 deceleration_mm_s2=2000)" 0
expect_ending 'The cue was completed.' \
  'a was at most 3.000 mm from its commands, at tick 0, and last reported 157.000 mm.' \
  'b was at most 3.000 mm from its commands, at tick 0, and last reported 177.000 mm.' \
  'truss was at most 0.000 mm out of line, at tick 0.'

# A crash partway through `at 5 90` isn't a slip to 9 mm.
ulimit -c 0
crash='if [ $tick = 5 ]; then printf "at 5 9"; kill -SEGV $$; fi'
try 1 "$(script a "$crash" '$position' tolerance_mm=5)" "$(short_axis b)" 5
expect_text 'was killed: its simulator was ended by signal 11.'
expect_text 'a was at most 0.000 mm from its commands, at tick 0, and last reported 70.000 mm.'
if grep -q 'OUT OF LINE' out; then fail "the truss was in line"; fi

# A piece on three hundred axes, one of which jams.
axes=$(axis jammed arguments='["--jam-at", "20"]')
for n in $(seq 299); do axes="$axes,$(axis "axis$n" tolerance_mm=0)"; done
cue "$axes" duration_ms=60000 pieces="$(truss 0 jammed $(seq -f axis%g 299))"
expect_exit 1 "$PROGRAM" run cue.json
expect_text 'truss went out of line at tick 21.'
test "$(grep -c 'OUT OF LINE' out)" = 1 || fail "expected one OUT OF LINE row"
test "$(grep -c ' stopped at ' out)" = 300 || fail "expected every axis to be stopped"
test "$(grep -c ' was at most ' out)" = 301 || fail "expected a figure for each axis and the piece"
