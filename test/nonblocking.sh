#!/bin/sh
# Simulator b makes its standard error non-blocking, as an event loop does, and a mustn't notice.
set -eu
. "$(dirname "$0")/helpers.sh"

unblock='dd if=/dev/null oflag=nonblock status=none >&2'
dump='seq 100000 | dd bs=1000000 iflag=fullblock status=none >&2'

# simulator NAME FIRST EACH_TICK LAST [FIELD]
simulator() {
  printf '%s\n' "$2" 'while read -r verb tick position; do' "$3" 'echo "at $tick $position"' done "$4" \
    > "$1.sh"
  axis "$1" ${5:-} to_mm=160 max_mm=160 program='"sh"' arguments="$(json_strings "$1.sh")"
}

# run TICK_MS AXES EXIT_CODE. The axes go 160 mm in ten ticks, and may brake by 10 mm on each.
run() {
  cue "$2" tick_ms="$1" duration_ms=$((10 * $1)) ramp_ms=$((2 * $1))
  expect_exit "$3" sh -c '"$PROGRAM" run cue.json 2> log'
}

expect_dump_and() { { seq 100000; echo "$1"; } | cmp - log || fail "expected the whole dump, and $1"; }

# Whether or not a would quit after a failed write, its dump arrives.
b=$(simulator b "$unblock" '' '')
run 100 "$(simulator a 'set -e' "if [ \$tick = 5 ]; then $dump; echo dump/done >&2; fi" ''),$b" 0
expect_dump_and dump/done
run 100 "$(simulator a '' "[ \$tick != 5 ] || $dump" 'echo dump/done >&2'),$b" 0
expect_dump_and dump/done

# A dump during a stop. The ticks are long, so that a busy machine doesn't change where it begins.
a=$(simulator a 'set -e; seen=stops' \
  "[ \$tick != 6 ] || $dump; [ \$verb != stop ] || seen=\$seen/\$tick:\$position" 'echo $seen/end >&2' \
  deceleration_mm_s2=40)
b=$(simulator b "$unblock" '' '' deceleration_mm_s2=40)
run 500 "$a,$b,$(axis c to_mm=160 max_mm=160 deceleration_mm_s2=40 arguments='["--fault-at", "5"]')" 1
expect_text 'a stopped at 100.000 mm.'
expect_dump_and stops/6:100/7:100/end

# A dump in the second to exit, when b made its change partway through the cue.
b=$(simulator b '' "[ \$tick != 3 ] || $unblock" '')
run 100 "$(simulator a 'set -e' '' "$dump; echo dump/done >&2"),$b" 0
expect_dump_and dump/done

# What b itself logs still arrives.
b=$(simulator b "$unblock" 'echo b/$tick/$position >&2' 'echo b/end >&2')
run 100 "$(simulator a '' '' ''),$b" 0
printf 'b/%s\n' 0/0 1/10 2/30 3/50 4/70 5/90 6/110 7/130 8/150 9/160 10/160 end | cmp - log \
  || fail "expected b's log"
