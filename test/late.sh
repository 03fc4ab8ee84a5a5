#!/bin/sh
# What a simulator says counts until it has exited, or its second to exit is up.
set -eu
. "$(dirname "$0")/helpers.sh"

follow='while read -r verb tick position; do echo "at $tick $position"; done'

# try EXIT_CODE SCRIPT [FIELDS]. Axis a runs the script, and b is built in, with any further fields.
try() {
  echo "$2" > a.sh
  cue 200 "$(axis a '"program": "sh", "arguments": ["a.sh"]'),$(axis b "${3:-}")"
  sed -i 's/"ramp_ms": 200/"ramp_ms": 100/; s/_s2": 1000/_s2": 10000/g' cue.json
  expect_exit "$1" timeout -s KILL 20 "$PROGRAM" run cue.json
}

expect_ending() {
  ending=$(sed -n '/^The cue was/,$ { s/at [0-9.]* s/at T s/; p; }' out)
  [ "$ending" = "$(printf '%s\n' "$@")" ] || fail "expected it to end with: $*"
}

# expect_fault SCRIPT REASON
expect_fault() {
  try 1 "$1"
  expect_text 'FAULT, killed'
  expect_ending 'The cue was stopped.' "a faulted at T s and was killed: $2" \
    'b stopped at 100.000 mm.'
}

expect_fault 'while read -r verb tick position; do
  echo "at $tick $position"
  if [ "$tick" = 10 ]; then sleep 0.05; echo "fault upper limit switch"; fi
done' 'it reported "upper limit switch".'
expect_fault "$follow; exit 9" 'its simulator exited with code 9.'
expect_fault "$follow; echo goodbye" "it sent \"goodbye\", which isn't a reply."
expect_fault "$follow; sleep 0.3; echo 'fault upper limit switch'; sleep 30" \
  'it reported "upper limit switch".'

try 0 "$follow; sleep 0.3; echo goodbye >&2"
expect_text goodbye
expect_ending 'The cue was completed.'
try 0 "$follow; sleep 30"
expect_ending 'The cue was completed.'

try 1 "$follow; echo 'fault brake not set'" '"arguments": ["--fault-at", "5"]'
expect_ending 'The cue was stopped.' \
  'a faulted at T s and was killed: it reported "brake not set".' \
  'b faulted at T s and was killed: it reported "rehearsed fault".'
