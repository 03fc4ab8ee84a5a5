#!/bin/sh
# What a simulator says counts until it has exited, or its second to exit is up.
set -eu
. "$(dirname "$0")/helpers.sh"

follow='while read -r verb tick position; do echo "at $tick $position"; done'

# try EXIT_CODE SCRIPT [ARGUMENTS]. Axis a runs the script, and b is built in, with any arguments.
try() {
  echo "$2" > a.sh
  a=$(axis a deceleration_mm_s2=10000 program='"sh"' arguments='["a.sh"]')
  cue "$a,$(axis b deceleration_mm_s2=10000 arguments="${3:-[]}")" duration_ms=200 ramp_ms=100
  expect_exit "$1" timeout -s KILL 20 "$PROGRAM" run cue.json
}

# expect_fault SCRIPT REASON
expect_fault() {
  try 1 "$1"
  expect_text 'FAULT, killed'
  expect_ending 'The cue was stopped.' "a faulted at T s and was killed: $2" \
    'b stopped at 100.000 mm.'
}

expect_fault 'while read -r verb tick position; do
  echo "at $tick $position"
  if [ "$tick" = 10 ]; then sleep 0.05; echo "fault upper limit switch"; fi
done' 'it reported "upper limit switch".'
expect_fault "$follow; exit 9" 'its simulator exited with code 9.'
expect_fault "$follow; echo goodbye" "it sent \"goodbye\", which isn't a reply."
expect_fault "$follow; sleep 0.3; echo 'fault upper limit switch'; sleep 30" \
  'it reported "upper limit switch".'

try 0 "$follow; sleep 0.3; echo goodbye >&2"
expect_text goodbye
expect_ending 'The cue was completed.'
try 0 "$follow; sleep 30"
expect_ending 'The cue was completed.'

try 1 "$follow; echo 'fault brake not set'" '["--fault-at", "5"]'
expect_ending 'The cue was stopped.' \
  'a faulted at T s and was killed: it reported "brake not set".' \
  'b faulted at T s and was killed: it reported "rehearsed fault".'

expect_fault "$follow; kill -TERM \$\$" 'its simulator was ended by signal 15.'
expect_fault "$follow; kill -KILL \$\$" 'its simulator was ended by signal 9.'
expect_fault "$follow; printf 'fault slack line'; sleep 30" 'it reported "slack line".'
expect_fault "$follow; printf 'at 10 100'" "it sent \"at 10 100\", which isn't a reply."

# The runner's kill gets no axis blamed, even if a helper complains of it. Nor does killing a helper
# that's left behind.
try 0 "$follow; mkfifo link; setsid sh -c 'read -r _ < link; echo fault link lost' & sleep 30 > link"
try 0 "$follow; sleep 30 &"

# The runner is held up until the second is over, while the simulators leave. What the culprit,
# which goes last, did in that second still counts.
cat > leaver <<'END'
#!/bin/sh
while read -r verb tick position; do echo "at $tick $position"; done
if [ "$1" = culprit ]; then
  sleep 0.1
  kill -STOP "$(cat runner.pid)"
  : > suspended
fi
: < door
if [ "$1" = culprit ]; then sleep 0.5; fi
eval "$2"
END
chmod +x leaver
mkfifo suspended door
leaver() { axis "$1" program='"./leaver"' arguments="$(json_strings "$1" "$2")"; }

# try_held_up EXTRAS EXTRAS_COMMAND CULPRITS_COMMAND REASON
try_held_up() {
  axes=$(leaver culprit "$3")
  for n in $(seq "$1"); do axes="$(leaver "extra$n" "$2"),$axes"; done
  cue "$axes" duration_ms=1000
  start_runner
  : < suspended
  exec 3<> door
  sleep 1.5
  kill -CONT $runner
  expect_runner_exit 1
  exec 3>&-
  test "$(grep -c faulted out)" = 1 || fail "$*: expected just one fault"
  expect_text "was killed: $4"
}

try_held_up 1 'exit 0' 'kill -KILL $$' 'its simulator was ended by signal 9.'
for extras in 'exit 0' 'exec sleep 30 >&-'; do
  try_held_up 299 "$extras" 'exit 9' 'its simulator exited with code 9.'
  try_held_up 299 "$extras" 'echo fault slack line; sleep 30' 'it reported "slack line".'
done
