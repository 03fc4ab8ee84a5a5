#!/bin/bash
# Whatever a simulator does to its standard error, and whenever, no other simulator can tell.
set -eu
. "$(dirname "$0")/helpers.sh"

# What a simulator can do. A witness waits for all the others, records what its standard error is
# like, and logs over a pipeful in one write.
cat > deeds <<'END'
nothing() { :; }
unblock() { dd if=/dev/null oflag=nonblock status=none >&2; }
make_packets() { dd if=/dev/null oflag=direct status=none >&2; }
shrink() { perl -MFcntl=F_SETPIPE_SZ -e 'fcntl STDERR, F_SETPIPE_SZ, 4096 or die'; }
close() { exec 2>&-; }
forbid() { chmod 0 /dev/stderr; }
lock() { exec 3> /dev/stderr; flock 3; }
read_back() { cat /dev/stderr > /dev/null & trap 'kill -KILL $!; wait 2> /dev/null' EXIT; }

witness() {
  for other in $(cat meddlers); do until [ -e "$other.done" ]; do sleep 0.01; done; done
  {
    # These are its flags, its size and its mode.
    perl -MFcntl=F_GETFL,F_GETPIPE_SZ -e 'printf "%o %d %o\n",
      fcntl(STDERR, F_GETFL, 0), fcntl(STDERR, F_GETPIPE_SZ, 0), (stat STDERR)[2]'
    flock -sn 2 || echo locked
  } > "$name.seen"
  dd if=../dump bs=1M status=none >&2
}

reach() { if [ "$1" = "$phase" ] && [ ! -e "$name.done" ]; then $deed; : > "$name.done"; fi; }
END
seq 14000 > dump

# neighbor NAME PHASE DEED is a winch that does its deed once, and quits if that fails.
neighbor() {
  if [ "$3" != witness ]; then echo "$1" >> meddlers; fi
  winch "$1" at_start="set -e; name=$1 phase=$2 deed=$3; . ../deeds" \
    before_answer='reach $verb' at_end='reach exit' silence_ms=30000
}

# run_stopped AXES adds an axis that faults, so that the run has every phase.
run_stopped() {
  cue "$1,$(faulting_axis faulty 5 silence_ms=30000)" duration_ms=1000
  run_cue_with_log 1
  [ "$(sed -n 's/ faulted at .*//p' out)" = faulty ] || fail "$PWD: a healthy axis was faulted"
}

# expect_unnoticed PHASE DEED
expect_unnoticed() (
  mkdir "$1.$2" && cd "$1.$2"
  run_stopped "$(neighbor a "$1" witness),$(neighbor b "$1" "$2")"
  expect_stopped a
  cmp log ../dump || fail "$PWD: a's logging was changed"
  diff a.seen ../start.nothing/a.seen || fail "$PWD: a's standard error was changed"
)

deeds=(nothing unblock make_packets shrink close forbid lock read_back)
failures=
for phase in start move stop exit; do
  for deed in "${deeds[@]}"; do
    expect_unnoticed $phase $deed || failures="$failures $phase.$deed"
  done
done
: > out
[ -z "$failures" ] || fail "these made a difference:$failures"

# With 300 axes, every fifth is a witness, and the rest do all of the deeds at once.
mkdir many && cd many
axes=$(neighbor 0 stop witness)
for n in $(seq 298); do
  if ((n % 5 == 0)); then deed=witness; else deed=${deeds[n % ${#deeds[@]}]}; fi
  axes="$axes,$(neighbor $n stop $deed)"
done
run_stopped "$axes"
for n in $(seq 0 5 298); do
  expect_stopped $n
  diff $n.seen ../start.nothing/a.seen || fail "$n's standard error was changed"
done
[ "$(wc -c < log)" = $((60 * $(wc -c < ../dump))) ] || fail "some logging was lost"
