#!/bin/sh
# Whatever trouble is waiting when a tick comes, that tick is a stop. This needs real processes,
# since a simulated poll finds all that's waiting, and a real one may not.
set -eu
. "$(dirname "$0")/helpers.sh"

mkfifo ticked door orders

# extra NAME CODE. At tick 1, it runs CODE, and waits for the door to open before it answers.
extra() { winch "$1" before_answer="if [ \$tick = 1 ]; then $2; : < door; fi"; }

# At tick 1, the culprit waits to be told what to do in place of answering.
culprit() {
  winch culprit before_answer='
    if [ $tick = 1 ]; then
      read -r trouble < orders
      case $trouble in
        fault) echo fault slack line ;;
        afterthought) printf "at 1 0\nfault slack line\n" ;;
        nonsense) echo hello ;;
        exit) exit 7 ;;
      esac
      continue
    fi'
}

# expect_stop_at_tick_2 EXTRAS PLACE TROUBLE SECONDS. The runner is suspended during tick 1, while
# the extras answer and the culprit, which comes after PLACE of them, makes its trouble. The runner
# is resumed SECONDS after the last extra got that tick, and tick 2 is due at 1.
expect_stop_at_tick_2() {
  axes=$(winch witness)
  for n in $(seq 0 $(($1 - 1))); do
    if [ "$n" = "$2" ]; then axes="$axes,$(culprit)"; fi
    if [ "$n" = $(($1 - 1)) ]; then on_tick=': > ticked'; else on_tick=:; fi
    axes="$axes,$(extra "extra$n" "$on_tick")"
  done
  cue "$axes" duration_ms=60000 tick_ms=1000 ramp_ms=1000

  start_runner
  : < ticked
  sleep "$4" &
  timer=$!
  sleep 0.1
  kill -STOP $runner
  exec 3<> door
  sleep 0.2
  echo "$3" > orders
  sleep 0.5
  wait $timer
  kill -CONT $runner
  expect_runner_exit 1
  exec 3>&-

  test "$(grep -c '^move' witness.log)" = 1 || fail "$*: a cue position followed the trouble"
  test "$(grep -c faulted out)" = 1 || fail "$*: expected just one fault"
  expect_text 'culprit faulted'
  expect_stopped witness
}

for trouble in fault afterthought nonsense exit; do
  expect_stop_at_tick_2 1 0 $trouble 1
  expect_stop_at_tick_2 100 80 $trouble 1
  expect_stop_at_tick_2 300 299 $trouble 1
done

for place in 0 150; do expect_stop_at_tick_2 300 $place fault 1; done
for seconds in 0.9 0.997 1.02 3.5; do expect_stop_at_tick_2 300 299 fault $seconds; done

# A shell's `kill` of a suspended job sends SIGTERM and then resumes it. This axis does that between
# two ticks. Whether the runner sees the signal or its timer first is down to chance.
for _ in $(seq 10); do
  operator=$(winch operator after_answer='
    if [ $tick = 1 ]; then
      sleep 0.05
      runner=$(cat runner.pid)
      kill -STOP $runner
      sleep 0.6
      kill -TERM $runner
      kill -CONT $runner
    fi')
  cue "$operator" duration_ms=60000 tick_ms=500 ramp_ms=1000
  start_runner
  expect_runner_exit 1
  expect_text 'It was interrupted'
  test "$(grep -c '^move' operator.log)" = 1 || fail "a cue position followed the signal"
  expect_stopped operator
done
