#!/bin/sh
# What a simulator writes to standard error appears on the runner's, unchanged and in order.
set -eu
. "$(dirname "$0")/helpers.sh"

# A burst of many pipefuls, bytes that aren't text and last words all arrive unchanged. So do those
# of a simulator that has closed its standard error, or is killed at the end.
a=$(talker a '[ $tick != 5 ] || seq 30000 >&2' at_end='printf "last words\377\033" >&2; sleep 30')
cue "$a,$(winch b at_start='echo closing >&2; exec 2>&-')" duration_ms=1000
"$PROGRAM" run cue.json > out 2> log
{ head -n 6 a.log; seq 30000; tail -n +7 a.log; printf 'last words\377\033\n'; } > expected
grep -aqx closing log || fail "expected b's log"
grep -avx closing log | cmp - expected || fail "expected a's log"

# So does what comes just before a fault.
cue "$(talker a '[ $tick != 5 ] || { printf overheated >&2; echo fault brake; sleep 30; }')" \
  duration_ms=1000
run_cue 1
expect_text overheated
