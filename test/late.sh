#!/bin/sh
# What a simulator says counts until it has exited, or its second to exit is up.
set -eu
. "$(dirname "$0")/helpers.sh"

# run_ten_ticks EXIT_CODE HOOK=CODE [FIELD=JSON...]. Winch a has the hook, and b has the fields.
run_ten_ticks() {
  local exit_code="$1" hook="$2"
  shift 2
  cue "$(winch a "$hook" deceleration_mm_s2=10000),$(axis b deceleration_mm_s2=10000 "$@")" \
    duration_ms=200 ramp_ms=100
  run_cue "$exit_code" 20
}

# expect_fault HOOK=CODE REASON
expect_fault() {
  run_ten_ticks 1 "$1"
  expect_text 'FAULT, killed'
  expect_ending 'The cue was stopped.' "a faulted at T s and was killed: $2" \
    'b stopped at 100.000 mm.'
}

expect_fault after_answer='if [ $tick = 10 ]; then sleep 0.05; echo fault upper limit switch; fi' \
  'it reported "upper limit switch".'
expect_fault at_end='exit 9' 'its simulator exited with code 9.'
expect_fault at_end='echo goodbye' "it sent \"goodbye\", which isn't a reply."
expect_fault at_end='sleep 0.3; echo fault upper limit switch; sleep 30' \
  'it reported "upper limit switch".'

run_ten_ticks 0 at_end='sleep 0.3; echo goodbye >&2'
expect_text goodbye
expect_ending 'The cue was completed.'
run_ten_ticks 0 at_end='sleep 30'
expect_ending 'The cue was completed.'

run_ten_ticks 1 at_end='echo fault brake not set' arguments='["--fault-at", "5"]'
expect_ending 'The cue was stopped.' \
  'a faulted at T s and was killed: it reported "brake not set".' \
  'b faulted at T s and was killed: it reported "rehearsed fault".'

expect_fault at_end='kill -TERM $$' 'its simulator was ended by signal 15.'
expect_fault at_end='kill -KILL $$' 'its simulator was ended by signal 9.'
expect_fault at_end="printf 'fault slack line'; sleep 30" 'it reported "slack line".'
expect_fault at_end="printf 'at 10 100'" "it sent \"at 10 100\", which isn't a reply."

# The runner's kill gets no axis blamed, even if a helper complains of it. Nor does killing a helper
# that's left behind.
run_ten_ticks 0 \
  at_end="mkfifo link; setsid sh -c 'read -r _ < link; echo fault link lost' & sleep 30 > link"
run_ten_ticks 0 at_end='sleep 30 &'

# The runner is held up until the second is over, while the simulators leave. What the culprit,
# which goes last, did in that second still counts.
mkfifo suspended door
suspend_runner='sleep 0.1; kill -STOP "$(cat runner.pid)"; : > suspended'

# expect_fault_while_held_up EXTRAS EXTRAS_COMMAND CULPRITS_COMMAND REASON
expect_fault_while_held_up() {
  axes=$(winch culprit at_end="$suspend_runner; : < door; sleep 0.5; $3")
  for n in $(seq "$1"); do axes="$(winch "extra$n" at_end=": < door; $2"),$axes"; done
  cue "$axes" duration_ms=1000
  start_runner
  : < suspended
  exec 3<> door
  sleep 1.5
  kill -CONT $runner
  expect_runner_exit 1
  exec 3>&-
  test "$(grep -c faulted out)" = 1 || fail "$*: expected just one fault"
  expect_text "was killed: $4"
}

expect_fault_while_held_up 1 'exit 0' 'kill -KILL $$' 'its simulator was ended by signal 9.'
for extras in 'exit 0' 'exec sleep 30 >&-'; do
  expect_fault_while_held_up 299 "$extras" 'exit 9' 'its simulator exited with code 9.'
  expect_fault_while_held_up 299 "$extras" 'echo fault slack line; sleep 30' \
    'it reported "slack line".'
done
