# Shared by the scripts in this folder, which run in an empty folder with $PROGRAM set.

fail() { cat out; echo "$*"; exit 1; }
expect_text() { grep -qF -- "$1" out || fail "expected '$1'"; }

# The lines that follow the table, with each time written as T.
closing_lines() { sed -n '/^The cue was/,$ { s/at [0-9.]* s/at T s/; p; }' out; }

expect_ending() {
  [ "$(closing_lines)" = "$(printf '%s\n' "$@")" ] || fail "expected it to end with: $*"
}

# Runs a command, saves what it prints in the file out, and checks its exit code.
expect_exit() {
  expected=$1
  shift
  code=0
  "$@" > out 2>&1 || code=$?
  [ "$code" = "$expected" ] || fail "$*: expected exit code $expected, but got $code"
}

# run_cue EXIT_CODE [SECONDS] does that for cue.json, with a time limit if one is given.
run_cue() { expect_exit "$1" ${2:+timeout -s KILL $2} "$PROGRAM" run cue.json; }

# run_cue_with_log EXIT_CODE saves standard error apart, in the file log.
run_cue_with_log() { expect_exit "$1" sh -c '"$PROGRAM" run cue.json 2> log'; }

# Runs cue.json in the background, as the process $runner, which leads a group as a shell's job does.
# Any arguments are a command to run it under.
start_runner() {
  setsid "$@" "$PROGRAM" run cue.json > out &
  runner=$!
  echo $runner > runner.pid
  trap 'kill -KILL $runner 2> /dev/null || true' EXIT
}

expect_runner_exit() {
  code=0
  wait $runner || code=$?
  trap - EXIT
  [ "$code" = "$1" ] || fail "expected exit code $1, but got $code"
}

wait_for() {
  for _ in $(seq 200); do
    if "$@"; then return; fi
    sleep 0.05
  done
  fail "still not true: $*"
}

# json_object FIELD=JSON... keeps the first value that's given for each field, so defaults go last.
json_object() {
  local field seen=' ' members=
  for field; do
    case $seen in *" ${field%%=*} "*) continue ;; esac
    seen="$seen${field%%=*} "
    members="$members, \"${field%%=*}\": ${field#*=}"
  done
  printf '{%s}' "${members#, }"
}

json_strings() {
  local text items=
  for text; do items="$items, \"$text\""; done
  printf '[%s]' "${items#, }"
}

# cue AXES duration_ms=N [FIELD=JSON...] writes cue.json. The runner refuses a misspelled field.
cue() {
  local list="$1"
  shift
  json_object "$@" tick_ms=20 ramp_ms=200 startup_ms=30000 axes="[$list]" > cue.json
}

# axis NAME [FIELD=JSON...]. The window is wide, so that a busy machine doesn't cause a fault.
axis() {
  local name="$1"
  shift
  json_object name="\"$name\"" "$@" from_mm=0 to_mm=100 min_mm=0 max_mm=100 \
    deceleration_mm_s2=1000 silence_ms=2000
}

# truss TOLERANCE_MM AXIS... is a value for a cue's pieces.
truss() {
  local tolerance="$1"
  shift
  echo "[$(json_object name='"truss"' axes="$(json_strings "$@")" tolerance_mm="$tolerance")]"
}

# faulting_axis NAME TICK [FIELD=JSON...] is on the built-in simulator.
faulting_axis() {
  local name="$1" tick="$2"
  shift 2
  axis "$name" "$@" arguments="$(json_strings --fault-at "$tick")"
}

# winch NAME [HOOK=CODE...] [FIELD=JSON...] is an axis whose simulator is a script. That follows
# perfectly, and records in NAME.log each command that it gets as far as answering.
#
# The hooks are shell code. at_start runs first, and at_end once the input has ended. before_answer
# and after_answer run for each command, and can use $verb, $tick and $position.
winch() {
  local name="$1" at_start= before_answer= after_answer= at_end=
  shift
  while [ $# -gt 0 ]; do
    case $1 in
      at_start=* | before_answer=* | after_answer=* | at_end=*) local "$1" ;;
      *) break ;;
    esac
    shift
  done

  cat > "$name.sh" <<END
#!/bin/sh
$at_start
while read -r verb tick position; do
  $before_answer
  echo "\$verb \$tick \$position" >> $name.log
  echo "at \$tick \$position"
  $after_answer
done
$at_end
END
  chmod +x "$name.sh"
  : > "$name.log"
  axis "$name" "$@" program="\"./$name.sh\""
}

# talker NAME CODE ... is a winch that logs each command to standard error, and then runs CODE. It
# quits if either fails.
talker() {
  local name="$1" code="$2"
  shift 2
  winch "$name" at_start='set -e' before_answer='echo "$verb $tick $position" >&2; '"$code" "$@"
}

# Checks that a winch's log ends with a stop at zero speed.
expect_stopped() {
  tail -n 2 "$1.log" | awk 'NR == 1 { was = $3 } END { exit !($1 == "stop" && $3 == was) }' \
    || fail "$1 wasn't stopped"
}

is_gone() { ! grep -qs '^State:[[:space:]]*[^Z[:space:]]' "/proc/$1/status"; }
