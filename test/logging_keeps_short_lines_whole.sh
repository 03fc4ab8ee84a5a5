#!/bin/sh
# With 300 simulators logging at once, each line of up to 4,096 bytes arrives unbroken and in order.
set -eu
. "$(dirname "$0")/helpers.sh"

# lines NAME COUNT writes each of its lines in one go. Those with an odd name first make their pipes
# larger than one read can empty.
cat > lines <<'END'
use Fcntl 'F_SETPIPE_SZ';
my ($name, $count) = @ARGV;
fcntl STDOUT, F_SETPIPE_SZ, 1 << 20 if $name % 2;
for my $n (0 .. $count - 1) {
  syswrite STDOUT, substr("$name $n " x 1024, 0, 4095 - $n * 997 % 4080) . "\n" or die;
}
END

# In all it's under 8 MiB, so none can be dropped.
axes=
for n in $(seq 300); do
  if [ $((n % 60)) -lt 2 ]; then count=250; else count=2; fi
  logger=$(winch "$n" before_answer="[ \$tick != 5 ] || perl lines $n $count >&2" silence_ms=30000)
  axes="$axes,$logger"
  perl lines "$n" $count >> expected
done

cue "${axes#,}" duration_ms=1000
run_cue_with_log 0
sort -s -n -k 1,1 log | cmp - expected || fail "expected every line, whole and in order"
