#!/bin/sh
# With 300 simulators logging at once, each line of up to 4,096 bytes arrives unbroken and in order.
set -eu
. "$(dirname "$0")/helpers.sh"

# lines NAME COUNT writes each of its lines in one go. Those with an odd name first make their pipes
# larger than one read can empty.
cat > lines <<'END'
my ($name, $count) = @ARGV;
fcntl STDOUT, 1031, 1 << 20 if $name % 2;
for my $n (0 .. $count - 1) {
  syswrite STDOUT, substr("$name $n " x 1024, 0, 4095 - $n * 997 % 4080) . "\n" or die;
}
END

cat > logger <<'END'
while read -r verb tick position; do
  [ "$tick" != 5 ] || perl lines "$@" >&2
  echo "at $tick $position"
done
END

# In all it's under 8 MiB, so none can be dropped.
axes=
for n in $(seq 300); do
  if [ $((n % 60)) -lt 2 ]; then count=250; else count=2; fi
  axes="$axes,$(axis "$n" silence_ms=30000 program='"sh"' arguments="$(json_strings "logger" "$n" "$count")")"
  perl lines "$n" $count >> expected
done

cue "${axes#,}" duration_ms=1000
expect_exit 0 sh -c '"$PROGRAM" run cue.json 2> log'
sort -s -n -k 1,1 log | cmp - expected || fail "expected every line, whole and in order"
