#!/bin/bash
# Whatever becomes of the runner's standard error, each kind of run goes just as it would with a
# file there. The terminals come from util-linux's `script`.
set -eu
. "$(dirname "$0")/helpers.sh"

# Each of these calls `run` with its own kind of standard error. One that stalls calls `recover`,
# and so stays stalled until the simulators have had all of their commands.
run() { "$PROGRAM" run cue.json > out && echo 0 > code || echo $? > code; }
recover() { for _ in $(seq 600); do if [ -e b.ended ]; then break; fi; sleep 0.1; done; }
export -f run

a_file() { run 2> log; }
closed() { run 2>&-; }
read_only() { run 2< cue.json; }
full_disk() { run 2> /dev/full; }
reader_gone() { run 2>&1 | true; }
reader_leaves() { run 2>&1 | head -c 20000 > /dev/null; }
reader_stalls() { run 2>&1 | { recover; cat > log; }; }
reader_stalls_and_leaves() { run 2>&1 | recover; }

on_terminal() { SHELL=/bin/bash script -qc "$1" /dev/null > log; }
terminal_paused() { { printf '\023'; recover; printf '\021'; } | on_terminal run; }
terminal_tostop() { on_terminal 'stty tostop; run' < /dev/null; }
terminal_tostop_in_background() { on_terminal 'stty tostop; set -m; run & wait' < /dev/null; }

# record_run FATE ENDING. Both axes log a pipeful every few ticks, and at tick 20 a brings on the
# ending. The exit code and the closing lines go in FATE.ENDING/result.
record_run() {
  mkdir "$1.$2"
  cd "$1.$2"
  case $2 in
    completed) trouble=: ;;
    faulted) trouble='echo fault slack line' ;;
    crashed) trouble='exit 7' ;;
  esac

  a=$(talker a "seq 4000 >&2; if [ \$tick = 20 ]; then $trouble; fi" deceleration_mm_s2=25)
  b=$(talker b 'seq 4000 >&2' at_end=': > b.ended' deceleration_mm_s2=25)
  cue "$a,$b" tick_ms=200 duration_ms=5000 ramp_ms=1000
  "$1"
  closing_lines | cat code - > result
}

fates='a_file closed read_only full_disk reader_gone reader_leaves reader_stalls
  reader_stalls_and_leaves terminal_paused terminal_tostop terminal_tostop_in_background'
for ending in completed faulted crashed; do
  for fate in $fates; do record_run $fate $ending & done
  wait

  # A busy machine may delay a's trouble, so where b stops can differ.
  cp a_file.$ending/out out
  expect_text "The cue was $(if [ $ending = completed ]; then echo completed; else echo stopped; fi)."
  for fate in $fates; do
    diff <(sed 's/stopped at .*//' a_file.$ending/result) <(sed 's/stopped at .*//' $fate.$ending/result) \
      || fail "$fate changed a run that $ending"
    if [ $ending != completed ]; then expect_stopped $fate.$ending/b; fi
  done
done
