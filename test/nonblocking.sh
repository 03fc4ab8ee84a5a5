#!/bin/sh
# Simulator b makes its standard error non-blocking, as an event loop does, and a mustn't notice.
set -eu
. "$(dirname "$0")/helpers.sh"

unblock='dd if=/dev/null oflag=nonblock status=none >&2'
dump='seq 100000 | dd bs=1000000 iflag=fullblock status=none >&2'

# In a cue of ten ticks, these go 160 mm.
short_winch() { winch "$@" to_mm=160 max_mm=160; }
ten_ticks='tick_ms=100 duration_ms=1000 ramp_ms=200'

expect_dump_and() {
  { seq 100000; printf '%s\n' "$@"; } | cmp - log || fail "expected the whole dump, and $*"
}

# Whether or not a would quit after a failed write, its dump arrives.
for quitting in 'set -e' 'set +e'; do
  a=$(short_winch a at_start="$quitting" before_answer="[ \$tick != 5 ] || { $dump; echo done >&2; }" \
    at_end='echo end >&2')
  cue "$a,$(short_winch b at_start="$unblock")" $ten_ticks
  run_cue_with_log 0
  expect_dump_and done end
done

# A dump during a stop. The ticks are long, so that a busy machine doesn't change where it begins.
a=$(short_winch a at_start='set -e' before_answer="[ \$tick != 6 ] || $dump" \
  at_end='grep stop a.log >&2' deceleration_mm_s2=40)
b=$(short_winch b at_start="$unblock" deceleration_mm_s2=40)
c=$(faulting_axis c 5 to_mm=160 max_mm=160 deceleration_mm_s2=40)
cue "$a,$b,$c" tick_ms=500 duration_ms=5000 ramp_ms=1000
run_cue_with_log 1
expect_text 'a stopped at 100.000 mm.'
expect_dump_and 'stop 6 100' 'stop 7 100'

# A dump in the second to exit, when b made its change partway through the cue.
a=$(short_winch a at_start='set -e' at_end="$dump; echo done >&2")
cue "$a,$(short_winch b before_answer="[ \$tick != 3 ] || $unblock")" $ten_ticks
run_cue_with_log 0
expect_dump_and done

# What b itself logs still arrives.
b=$(short_winch b at_start="$unblock" before_answer='echo b/$tick/$position >&2' \
  at_end='echo b/end >&2')
cue "$(short_winch a),$b" $ten_ticks
run_cue_with_log 0
printf 'b/%s\n' 0/0 1/10 2/30 3/50 4/70 5/90 6/110 7/130 8/150 9/160 10/160 end | cmp - log \
  || fail "expected b's log"
