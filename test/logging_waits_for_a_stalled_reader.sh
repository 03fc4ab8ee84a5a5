#!/bin/sh
# While standard error's reader is stalled, up to 8 MiB of logging is kept for it.
set -eu
. "$(dirname "$0")/helpers.sh"

mkfifo pipe

# start_stalled COMMAND runs a cue to its end, with COMMAND at tick 5 and nobody reading descriptor 3.
start_stalled() {
  a=$(talker a "[ \$tick != 5 ] || $1" at_end='echo $$ > a.pid' silence_ms=20000)
  cue "$a" duration_ms=1000
  rm -f a.pid
  start_runner sh -c 'exec "$@" 2> pipe' sh
  exec 3< pipe
  wait_for test -s a.pid
  wait_for is_gone "$(cat a.pid)"
}

# Nobody reads until the cue is over. Then it's all there, and the timeline comes after it.
cue "$(talker a 'seq 1000 >&2')" duration_ms=1000
start_runner sh -c 'exec "$@" > pipe 2>&1' sh
exec 3< pipe
wait_for grep -qs '^move 50 ' a.log
cat <&3 > out
expect_runner_exit 0
expect_ending 'The cue was completed.'
while read -r command; do echo "$command"; seq 1000; done < a.log > expected
sed '/^time s/,$ d' out | cmp - expected || fail "expected the whole log, in order"

# Just under 8 MiB is all kept.
start_stalled 'head -c 8380000 /dev/zero >&2'
cat <&3 > log
expect_runner_exit 0
tr -d '\0' < log | cmp - a.log || fail "expected every line, and no notice"
test "$(tr -cd '\0' < log | wc -c)" = 8380000 || fail "expected every byte"

# Beyond that, each byte is either shown or counted in a notice.
start_stalled 'head -c 50000000 /dev/zero >&2'
cat <&3 > log
expect_runner_exit 0
notice='^cue-runner: dropped \([0-9,]*\) bytes of logging, since standard error fell behind$'
dropped=$(sed -n "s/$notice/\1/p" log | tr -d , | awk '{ sum += $1 } END { print sum }')
shown=$(($(grep -av "$notice" log | wc -c) - $(grep -ac "$notice" log)))
test "$shown" -ge 8388608 && test "$dropped" -gt 0 || fail "showed $shown and dropped $dropped"
test $((shown + dropped)) = $((50000000 + $(wc -c < a.log))) || fail "some bytes weren't counted"

# A signal gives up on the reader, and costs neither the timeline nor the exit code.
start_stalled 'seq 30000 >&2'
has_given_up() { kill -TERM $runner && sleep 1 && test -s out; }
wait_for has_given_up
expect_runner_exit 0
expect_ending 'The cue was completed.'
