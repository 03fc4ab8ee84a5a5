#!/bin/bash
# Whatever a simulator does to its standard error, and whenever, no other simulator can tell.
set -eu
. "$(dirname "$0")/helpers.sh"

# What a simulator can do. A witness waits for all the others, records what its standard error is
# like, and logs over a pipeful in one write.
cat > deeds <<'END'
nothing() { :; }
unblock() { dd if=/dev/null oflag=nonblock status=none >&2; }
make_packets() { dd if=/dev/null oflag=direct status=none >&2; }
shrink() { perl -MFcntl=F_SETPIPE_SZ -e 'fcntl STDERR, F_SETPIPE_SZ, 4096 or die'; }
close() { exec 2>&-; }
forbid() { chmod 0 /dev/stderr; }
lock() { exec 3> /dev/stderr; flock 3; }
read_back() { cat /dev/stderr > /dev/null & trap 'kill -KILL $!; wait 2> /dev/null' EXIT; }

witness() {
  for other in $(cat meddlers); do until [ -e "$other.done" ]; do sleep 0.01; done; done
  {
    # These are its flags, its size and its mode.
    perl -MFcntl=F_GETFL,F_GETPIPE_SZ -e 'printf "%o %d %o\n",
      fcntl(STDERR, F_GETFL, 0), fcntl(STDERR, F_GETPIPE_SZ, 0), (stat STDERR)[2]'
    flock -sn 2 || echo locked
  } > "$name.seen"
  dd if=../dump bs=1M status=none >&2
}

reach() { if [ "$1" = "$phase" ] && [ ! -e "$name.done" ]; then $deed; : > "$name.done"; fi; }
END
seq 14000 > dump

# neighbor NAME PHASE DEED [FIELD=JSON...] does its deed once, and quits if that fails.
neighbor() {
  if [ "$3" != witness ]; then echo "$1" >> meddlers; fi
  winch "$1" at_start="set -e; name=$1 phase=$2 deed=$3; . ../deeds" \
    before_answer='reach $verb' at_end='reach exit; [ $deed != witness ] || echo end >&2' \
    silence_ms=30000 "${@:4}"
}

# All that one witness logs.
witness_log() { cat ../dump; echo end; }

# run_to ENDING AXES. For the ending `stopped`, it adds an axis that faults, so that the run has
# every phase.
run_to() {
  if [ "$1" = completed ]; then
    cue "$2" duration_ms=1000
    run_cue_with_log 0
  else
    cue "$2,$(faulting_axis faulty 5 silence_ms=30000)" duration_ms=1000
    run_cue_with_log 1
    [ "$(sed -n 's/ faulted at .*//p' out)" = faulty ] || fail "$PWD: a healthy axis was faulted"
  fi
}

# expect_unnoticed PHASE DEED WITNESS_PHASE ENDING. Winch b does the deed, and a is the witness.
expect_unnoticed() (
  mkdir "$1.$2.$3" && cd "$1.$2.$3"
  run_to "$4" "$(neighbor a "$3" witness),$(neighbor b "$1" "$2")"
  if [ "$4" = stopped ]; then expect_stopped a; fi
  witness_log | cmp - log || fail "$PWD: a's logging was changed"
  diff a.seen "$undisturbed" || fail "$PWD: a's standard error was changed"
)

undisturbed=$PWD/start.nothing.start/a.seen
deeds=(nothing unblock make_packets shrink close forbid lock read_back)
failures=
for phase in start move stop exit; do
  for deed in "${deeds[@]}"; do
    expect_unnoticed $phase $deed $phase stopped || failures="$failures $phase.$deed"
  done
done
: > out
[ -z "$failures" ] || fail "these made a difference:$failures"

# With 300 axes, every fifth is a witness, and the rest do all of the deeds at once.
mkdir many && cd many
axes=$(neighbor 0 stop witness)
for n in $(seq 298); do
  if ((n % 5 == 0)); then deed=witness; else deed=${deeds[n % ${#deeds[@]}]}; fi
  axes="$axes,$(neighbor $n stop $deed)"
done
run_to stopped "$axes"
for n in $(seq 0 5 298); do
  expect_stopped $n
  diff $n.seen "$undisturbed" || fail "$n's standard error was changed"
done
[ "$(wc -c < log)" = $((60 * $(witness_log | wc -c))) ] || fail "some logging was lost"
cd ..

# An event loop makes its standard error non-blocking, and that could matter long afterward. From
# here on, the witness logs many pipefuls.
seq 100000 > dump
expect_unnoticed start unblock move completed
expect_unnoticed move unblock exit completed

# The witness's stop is just what it would have been. The ticks are long, so that a busy machine
# doesn't change where it begins.
mkdir exact && cd exact
fields='to_mm=160 max_mm=160 deceleration_mm_s2=40'
axes="$(neighbor a stop witness $fields),$(neighbor b start unblock $fields)"
cue "$axes,$(faulting_axis c 5 $fields)" tick_ms=500 duration_ms=5000 ramp_ms=1000
run_cue_with_log 1
expect_text 'a stopped at 100.000 mm.'
[ "$(grep stop a.log)" = $'stop 6 100\nstop 7 100' ] || fail "a's stop was changed"
witness_log | cmp - log || fail "a's logging was changed"

# What the non-blocking simulator itself logs still arrives.
b=$(winch b at_start='. ../deeds; unblock' before_answer='echo b/$tick/$position >&2' \
  at_end='echo b/end >&2' to_mm=160 max_mm=160)
cue "$(winch a),$b" tick_ms=100 duration_ms=1000
run_cue_with_log 0
printf 'b/%s\n' 0/0 1/10 2/30 3/50 4/70 5/90 6/110 7/130 8/150 9/160 10/160 end | cmp - log \
  || fail "expected b's log"
