#!/bin/bash
# Whatever a simulator does to its standard error, and whenever, no other simulator can tell.
set -eu
. "$(dirname "$0")/helpers.sh"

# neighbor NAME PHASE DEED follows perfectly, and does its deed once. The deed `witness` waits for
# all the others, records what its standard error is like, and logs over a pipeful in one write.
cat > neighbor <<'END'
#!/bin/sh
set -e
name=$1 phase=$2 deed=$3

nothing() { :; }
unblock() { dd if=/dev/null oflag=nonblock status=none >&2; }
make_packets() { dd if=/dev/null oflag=direct status=none >&2; }
shrink() { perl -e 'fcntl STDERR, 1031, 4096 or die'; }
close() { exec 2>&-; }
forbid() { chmod 0 /dev/stderr; }
lock() { exec 3> /dev/stderr; flock 3; }
read_back() { cat /dev/stderr > /dev/null & trap 'kill -KILL $!; wait 2> /dev/null' EXIT; }

witness() {
  for other in $(cat meddlers); do until [ -e "$other.done" ]; do sleep 0.01; done; done
  {
    # These are its flags, its size and its mode.
    perl -e 'printf "%o %d %o\n", fcntl(STDERR, 3, 0), fcntl(STDERR, 1032, 0), (stat STDERR)[2]'
    flock -sn 2 || echo locked
  } > "$name.seen"
  dd if=../dump bs=1M status=none >&2
}

reach() { if [ "$1" = "$phase" ] && [ ! -e "$name.done" ]; then $deed; : > "$name.done"; fi; }
while read -r verb tick position; do
  reach "$verb"
  echo "$verb $tick $position" >> "$name.log"
  echo "at $tick $position"
done
reach exit
END
chmod +x neighbor
seq 14000 > dump

neighbor() {
  if [ "$3" != witness ]; then echo "$1" >> meddlers; fi
  axis "$1" silence_ms=30000 program='"../neighbor"' arguments="$(json_strings "$1" "$2" "$3")"
}

# run_stopped AXES adds an axis that faults, so that the run has every phase.
run_stopped() {
  cue "$1,$(axis faulty silence_ms=30000 arguments='["--fault-at", "5"]')" duration_ms=1000
  expect_exit 1 sh -c '"$PROGRAM" run cue.json 2> log'
  [ "$(sed -n 's/ faulted at .*//p' out)" = faulty ] || fail "$PWD: a healthy axis was faulted"
}

# try PHASE DEED
try() (
  mkdir "$1.$2" && cd "$1.$2"
  run_stopped "$(neighbor a "$1" witness),$(neighbor b "$1" "$2")"
  expect_stopped a
  cmp log ../dump || fail "$PWD: a's logging was changed"
  diff a.seen ../start.nothing/a.seen || fail "$PWD: a's standard error was changed"
)

deeds=(nothing unblock make_packets shrink close forbid lock read_back)
failures=
for phase in start move stop exit; do
  for deed in "${deeds[@]}"; do try $phase $deed || failures="$failures $phase.$deed"; done
done
: > out
[ -z "$failures" ] || fail "these made a difference:$failures"

# With 300 axes, every fifth is a witness, and the rest do all of the deeds at once.
mkdir many && cd many
axes=$(neighbor 0 stop witness)
for n in $(seq 298); do
  if ((n % 5 == 0)); then deed=witness; else deed=${deeds[n % ${#deeds[@]}]}; fi
  axes="$axes,$(neighbor $n stop $deed)"
done
run_stopped "$axes"
for n in $(seq 0 5 298); do
  expect_stopped $n
  diff $n.seen ../start.nothing/a.seen || fail "$n's standard error was changed"
done
[ "$(wc -c < log)" = $((60 * $(wc -c < ../dump))) ] || fail "some logging was lost"
