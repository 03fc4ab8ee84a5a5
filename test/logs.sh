#!/bin/sh
# What the simulators write to standard error, on real processes and pipes.
set -eu
. "$(dirname "$0")/helpers.sh"

mkfifo pipe

# Ctrl-C on `2>&1 | tee log` ends tee too. The axis is at 500 mm/s, so its stop takes 25 ticks.
cue "$(talker a : to_mm=30000 max_mm=30000)" duration_ms=60500 ramp_ms=500
tee log < pipe > /dev/null &
reader=$!
start_runner sh -c 'exec "$@" > pipe 2>&1' sh
wait_for grep -qs '^move 30 ' log
kill $reader
kill -INT -$runner
expect_runner_exit 3
test "$(grep -c '^stop' a.log)" = 25 || fail "expected a stop of 25 ticks"
expect_stopped a

# Nobody reads until the cue is over. Then it's all there, and the timeline comes after it.
cue "$(talker a 'seq 1000 >&2')" duration_ms=1000
start_runner sh -c 'exec "$@" > pipe 2>&1' sh
exec 3< pipe
wait_for grep -qs '^move 50 ' a.log
cat <&3 > out
expect_runner_exit 0
expect_ending 'The cue was completed.'
while read -r command; do echo "$command"; seq 1000; done < a.log > expected
sed '/^time s/,$ d' out | cmp - expected || fail "expected the whole log, in order"

# A burst of many pipefuls, bytes that aren't text and last words all arrive unchanged. So do those
# of a simulator that has closed its standard error, or is killed at the end.
a=$(talker a '[ $tick != 5 ] || seq 30000 >&2' at_end='printf "last words\377\033" >&2; sleep 30')
cue "$a,$(winch b at_start='echo closing >&2; exec 2>&-')" duration_ms=1000
"$PROGRAM" run cue.json > out 2> log
{ head -n 6 a.log; seq 30000; tail -n +7 a.log; printf 'last words\377\033\n'; } > expected
grep -aqx closing log || fail "expected b's log"
grep -avx closing log | cmp - expected || fail "expected a's log"

# So does what comes just before a fault.
cue "$(talker a '[ $tick != 5 ] || { printf overheated >&2; echo fault brake; sleep 30; }')" \
  duration_ms=1000
run_cue 1
expect_text overheated

# start_stalled COMMAND runs a cue to its end, with COMMAND at tick 5 and nobody reading descriptor 3.
start_stalled() {
  a=$(talker a "[ \$tick != 5 ] || $1" at_end='echo $$ > a.pid' silence_ms=20000)
  cue "$a" duration_ms=1000
  rm -f a.pid
  start_runner sh -c 'exec "$@" 2> pipe' sh
  exec 3< pipe
  wait_for test -s a.pid
  wait_for is_gone "$(cat a.pid)"
}

# Just under 8 MiB is all kept.
start_stalled 'head -c 8380000 /dev/zero >&2'
cat <&3 > log
expect_runner_exit 0
tr -d '\0' < log | cmp - a.log || fail "expected every line, and no notice"
test "$(tr -cd '\0' < log | wc -c)" = 8380000 || fail "expected every byte"

# Beyond that, each byte is either shown or counted in a notice.
start_stalled 'head -c 50000000 /dev/zero >&2'
cat <&3 > log
expect_runner_exit 0
notice='^cue-runner: dropped \([0-9,]*\) bytes of logging, since standard error fell behind$'
dropped=$(sed -n "s/$notice/\1/p" log | tr -d , | awk '{ sum += $1 } END { print sum }')
shown=$(($(grep -av "$notice" log | wc -c) - $(grep -ac "$notice" log)))
test "$shown" -ge 8388608 && test "$dropped" -gt 0 || fail "showed $shown and dropped $dropped"
test $((shown + dropped)) = $((50000000 + $(wc -c < a.log))) || fail "some bytes weren't counted"

# A signal gives up on the reader, and costs neither the timeline nor the exit code.
start_stalled 'seq 30000 >&2'
has_given_up() { kill -TERM $runner && sleep 1 && test -s out; }
wait_for has_given_up
expect_runner_exit 0
expect_ending 'The cue was completed.'

# A simulator isn't held up, and so isn't blamed, if it logs while the runner is suspended.
cue "$(talker a '[ $tick != 5 ] || { kill -STOP $(cat runner.pid); seq 300000 >&2; }')" \
  duration_ms=1000
start_runner sh -c 'exec "$@" 2> log' sh
wait_for grep -qs '^move 5 ' a.log
sleep 2.5
kill -CONT $runner
expect_runner_exit 0

# One that never stops logging doesn't keep another from following, or from logging many pipefuls.
cue "$(talker a '[ $tick != 0 ] || { yes >&2 & }'),$(talker b 'seq 4000 >&2')" \
  duration_ms=1000
"$PROGRAM" run cue.json > out 2> /dev/null || fail "a flood stopped the cue"
