#!/bin/sh
# Tests the built program, $PROGRAM, with real processes and signals. It runs in an empty folder.
set -eu
. "$(dirname "$0")/helpers.sh"

# hanging_winch NAME TICK hangs at TICK, ignores SIGTERM, and starts a helper in a new session.
hanging_winch() {
  winch "$1" before_answer="
    if [ \$tick = $2 ]; then
      trap '' TERM
      setsid sleep 60 &
      echo \$\$ \$! > $1.pids
      wait
    fi"
}

# A whole cue, on a script and on the built-in simulator.
cue "$(winch a),$(axis b)" duration_ms=1000
run_cue 0
expect_text 'The cue was completed.'
test "$(tail -n 1 a.log)" = 'move 50 100'

# A simulator that hangs is killed along with its helper, and the other is stopped.
cue "$(hanging_winch hung 5),$(winch c)" duration_ms=60000
run_cue 1
expect_text 'was killed: it gave no answer within 2000 ms.'
expect_stopped c
for pid in $(cat hung.pids); do
  if kill -0 "$pid" 2> /dev/null; then fail "process $pid is still running"; fi
done

# Suspending the runner for longer than the window blames no axis. Ctrl-C, which goes to its whole
# group, then stops them.
cue "$(winch d),$(winch e)" duration_ms=60000
start_runner
wait_for grep -qs '^move 10 ' d.log
kill -STOP $runner
sleep 2.5
kill -CONT $runner
wait_for grep -qs '^move 60 ' d.log
kill -INT -$runner
expect_runner_exit 1
expect_text 'It was interrupted'
if grep -q faulted out; then fail "an axis was blamed"; fi
expect_stopped d
expect_stopped e

# If the runner is killed outright, a simulator that's busy dies with it, and so does its helper.
cue "$(hanging_winch busy 0)" duration_ms=60000
start_runner
wait_for test -s busy.pids
kill -KILL $runner
expect_runner_exit 137
for pid in $(cat busy.pids); do wait_for is_gone "$pid"; done

# A simulator that quits cleanly in mid-cue is a fault, and what it tells standard error is shown.
# One that doesn't exit at the end is killed.
quitter=$(winch a before_answer='[ $tick != 5 ] || break' at_end='echo going home >&2')
lingerer=$(winch b at_start='trap "" TERM; echo $$ > lingerer.pid' \
  at_end='touch input-ended; exec sleep 60')
cue "$quitter,$lingerer" duration_ms=60000
run_cue 1 30
expect_text 'was killed: its simulator exited with code 0.'
expect_text 'going home'
expect_text 'b stopped at'
test -e input-ended || fail "the lingerer had no time to exit"
is_gone "$(cat lingerer.pid)" || fail "the lingerer is still running"

# Three hundred axes all answer while the runner is suspended, which is more than one poll reads.
# The last one suspends it at tick 5, and they answer that tick once the script lets them.
axes=$(winch axis300 before_answer='
  [ $tick != 5 ] || { kill -STOP "$(cat runner.pid)" && touch suspended; flock -s gate true; }')
for n in $(seq 299 -1 1); do
  axes="$(winch "axis$n" before_answer='[ $tick != 5 ] || flock -s gate true'),$axes"
done
cue "$axes" duration_ms=1000
exec 9> gate
flock 9
start_runner
wait_for test -e suspended
flock -u 9
sleep 3
kill -CONT $runner
expect_runner_exit 0

# A simulator that never stops talking doesn't hold up the stop.
cue "$(axis babbler program='"yes"' arguments='["at 0 0"]'),$(winch f)" duration_ms=60000
run_cue 1 30
expect_text 'it answered tick 0 out of turn.'
expect_stopped f

# A hundred axes, one of which faults.
axes=$(faulting_axis broken 20)
for n in $(seq 99); do axes="$axes,$(axis "axis$n")"; done
cue "$axes" duration_ms=60000
run_cue 1
test "$(grep -c '^axis[0-9]* stopped at' out)" = 99

# The longest cue at the shortest tick, cut short by a fault.
cue "$(faulting_axis broken 20)" duration_ms=86400000 tick_ms=1
run_cue 1
expect_text 'it reported "rehearsed fault".'

# A simulator that can't be started gives no timeline, whether or not another has started already.
missing=$(axis b program='"./missing"')
for axes in "$missing" "$(axis a),$missing"; do
  cue "$axes" duration_ms=1000
  run_cue_with_log 2
  test ! -s out || fail "expected no timeline"
  grep -qF "can't start the simulator for b: no such file or folder" log || fail "expected a reason"
done
