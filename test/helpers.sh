# Shared by the scripts in this folder, which run in an empty folder with $PROGRAM set.

fail() { cat out; echo "$*"; exit 1; }
expect_text() { grep -qF -- "$1" out || fail "expected '$1'"; }

# Checks the lines that follow the table, in which each time is written as T.
expect_ending() {
  ending=$(sed -n '/^The cue was/,$ { s/at [0-9.]* s/at T s/; p; }' out)
  [ "$ending" = "$(printf '%s\n' "$@")" ] || fail "expected it to end with: $*"
}

# Runs a command, saves what it prints in the file out, and checks its exit code.
expect_exit() {
  expected=$1
  shift
  code=0
  "$@" > out 2>&1 || code=$?
  [ "$code" = "$expected" ] || fail "$*: expected exit code $expected, but got $code"
}

# Runs cue.json in the background, as the process $runner, which leads a group as a shell's job does.
# Any arguments are a command to run it under.
start_runner() {
  setsid "$@" "$PROGRAM" run cue.json > out &
  runner=$!
  echo $runner > runner.pid
  trap 'kill -KILL $runner 2> /dev/null || true' EXIT
}

expect_runner_exit() {
  code=0
  wait $runner || code=$?
  trap - EXIT
  [ "$code" = "$1" ] || fail "expected exit code $1, but got $code"
}

wait_for() {
  for _ in $(seq 200); do
    if "$@"; then return; fi
    sleep 0.05
  done
  fail "still not true: $*"
}

# json_object FIELD=JSON... keeps the first value that's given for each field, so defaults go last.
json_object() {
  local field seen=' ' members=
  for field; do
    case $seen in *" ${field%%=*} "*) continue ;; esac
    seen="$seen${field%%=*} "
    members="$members, \"${field%%=*}\": ${field#*=}"
  done
  printf '{%s}' "${members#, }"
}

json_strings() {
  local text items=
  for text; do items="$items, \"$text\""; done
  printf '[%s]' "${items#, }"
}

# cue AXES duration_ms=N [FIELD=JSON...] writes cue.json. The runner refuses a misspelled field.
cue() {
  local list="$1"
  shift
  json_object "$@" tick_ms=20 ramp_ms=200 startup_ms=30000 axes="[$list]" > cue.json
}

# axis NAME [FIELD=JSON...]. The window is wide, so that a busy machine doesn't cause a fault.
axis() {
  local name="$1"
  shift
  json_object name="\"$name\"" "$@" from_mm=0 to_mm=100 min_mm=0 max_mm=100 \
    deceleration_mm_s2=1000 silence_ms=2000
}

# truss TOLERANCE_MM AXIS... is a value for a cue's pieces.
truss() {
  local tolerance="$1"
  shift
  echo "[$(json_object name='"truss"' axes="$(json_strings "$@")" tolerance_mm="$tolerance")]"
}

# winch NAME [TICK] [FIELDS] logs its commands. At TICK it hangs, ignores SIGTERM, and starts a helper in a
# session of its own.
cat > winch <<'END'
#!/bin/sh
while read -r verb tick position; do
  echo "$verb $tick $position" >> "$1.log"
  if [ "$tick" = "${2:-}" ]; then
    trap '' TERM
    setsid sleep 60 &
    echo "$$ $!" > "$1.pids"
    wait
  fi
  echo "at $tick $position"
done
END
chmod +x winch
winch() { axis "$1" program='"./winch"' arguments="$(json_strings "$1" "${2:-}")" ${3:-}; }

# talker NAME [COMMAND] [FIELDS] logs each command to standard error, and then runs COMMAND. It quits if that
# fails, and keeps a record of the commands that it gets as far as following.
talker() {
  cat > "$1.sh" <<END
set -e
while read -r verb tick position; do
  echo "\$verb \$tick \$position" >&2
  ${2:-}
  echo "\$verb \$tick \$position" >> $1.log
  echo "at \$tick \$position"
done
END
  rm -f "$1.log"
  axis "$1" program='"sh"' arguments="$(json_strings "$1.sh")" ${3:-}
}

# Checks that a winch's log ends with a stop at zero speed.
expect_stopped() {
  tail -n 2 "$1.log" | awk 'NR == 1 { was = $3 } END { exit !($1 == "stop" && $3 == was) }' \
    || fail "$1 wasn't stopped"
}

is_gone() { ! grep -qs '^State:[[:space:]]*[^Z[:space:]]' "/proc/$1/status"; }
