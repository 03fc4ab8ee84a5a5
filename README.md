# Linked Axis Cue Runner

A stage crew often flies several pieces of scenery in one move, which is called a cue. Each winch is
an axis. This program lets the crew rehearse such a cue on simulators, and see what would happen if
an axis failed, before they trust the real winches. It runs on Linux.

The runner starts each axis's simulator as a child process, and sends it its next position at a
steady interval, called a tick. If a simulator reports a fault or goes silent, the runner kills it,
and brings every other axis to a controlled stop. Each brakes at its own deceleration limit, or they
all slow together over a time that the cue gives. No axis is ever commanded past its soft limits,
which are the ends of the travel that the cue file allows it. Afterward, the runner prints a report,
which is a timeline and then some closing lines.

## Rehearsing a cue
A cue is a JSON file. This one, [examples/small.json](examples/small.json), moves two axes 160 mm in
a second. Both use the built-in simulator, and the right one is told to fault at tick 5.

    {
      "tick_ms": 100, "duration_ms": 1000, "ramp_ms": 200,
      "axes": [
        {
          "name": "left", "from_mm": 0, "to_mm": 160, "min_mm": 0, "max_mm": 500,
          "deceleration_mm_s2": 1000, "silence_ms": 250
        },
        {
          "name": "right", "from_mm": 0, "to_mm": 160, "min_mm": 0, "max_mm": 500,
          "deceleration_mm_s2": 1000, "silence_ms": 250, "arguments": ["--fault-at", "5"]
        }
      ]
    }

With Stet installed, build the program and run the cue from this folder:

    stet release -o out/cue-runner
    out/cue-runner run examples/small.json

The runner prints this report. Its times are real, so yours may differ a little.

    time s  tick  axis   command  position mm  speed mm/s  reported mm  note
     0.000     0  left   start          0.000       0.000        0.000
     0.000     0  right  start          0.000       0.000        0.000
     0.000     1  left   move          10.000     100.000       10.000  cue begins
     0.000     1  right  move          10.000     100.000       10.000  cue begins
     0.400     5  left   move          90.000     200.000       90.000  last cue position
     0.400     5  right  move          90.000     200.000            -  last command
     0.400        right                                                 FAULT, killed
     0.500     6  left   stop         100.000     100.000      100.000  stop begins
     0.600     7  left   stop         100.000       0.000      100.000  stopped

    The cue was stopped.
    left stopped at 100.000 mm.
    right faulted at 0.400 s and was killed: it reported "rehearsed fault".

The left axis was moving at 200 mm/s when the right one faulted, and took two ticks to come to rest.
Take out the `arguments` field, and the cue is completed instead. To rehearse with a simulator of
your own, name it in the axis's `program` field, and see "Writing a simulator".

The timeline has a row for each axis every 500 ms, and wherever something changes. The option
`--every 1s` sets another interval, and `--every 0s` shows every tick.

Ctrl-C, Ctrl-Z, SIGTERM or SIGHUP stops all the axes in the same controlled way. Ctrl-Z doesn't suspend
the runner, and pressing either key again doesn't cut the stop short. Ctrl-\ is the way out of a long
stop. Like SIGKILL, it ends the runner and its simulators at once, with no stop and no report.

The exit code is 0 if the cue was completed, 1 if it was stopped, 2 if it couldn't be run, and 3 if
the report couldn't be written. A cue can't be run if its file is refused, or if a simulator, or a pipe
or a helper process for logging, can't be started.

## Limits to know about
- A stop is bounded by the soft limits, and not by the cue's target. So with `stop_ms`, it can carry an
  axis past that target.
- A stop begins from the last commanded position and speed, and "stopped at" gives the last command,
  even for a winch that jammed. What an axis reports is only judged if it has a tolerance or is in a
  piece.
- A `null` for an axis's `tolerance_mm` or `program` counts as leaving it out, so that axis has no
  tolerance, or gets the built-in simulator. A `null` for `stop_ms` is refused.
- A wrong argument for the built-in simulator, such as `--fault-on`, is a fault of that axis, with exit
  code 1.
- Ending a gatherer from outside can fault an axis that logs, since its simulator is left with a broken
  pipe. Gatherers are the `cue-runner gather` processes that "Logging" describes.

## The cue file
**A cue file names programs to run, so trust it as you would a script.** It has the fields below, and
[examples/forest.json](examples/forest.json) is a larger example.

| Field | Meaning |
|-|-|
| `tick_ms` | The time between commands, from 1 to 1000 |
| `duration_ms` | How long the cue takes, as a multiple of `tick_ms` |
| `ramp_ms` | How long the axes take to speed up, and again to slow down. It's a multiple of `tick_ms`, and at most half the duration |
| `startup_ms` | How long a simulator has for its first answer. The default is 5000 |
| `stop_ms` | Optional. How long a stop takes, as a multiple of `tick_ms`, from one tick to a day. Without it, each axis brakes at its own limit |
| `axes` | The axes, each with the fields below |
| `name` | Its name in the timeline |
| `from_mm`, `to_mm` | Where it starts and ends |
| `min_mm`, `max_mm` | Its soft travel limits |
| `deceleration_mm_s2` | Its deceleration limit, in whole mm/s² |
| `silence_ms` | How long a command may go unanswered |
| `tolerance_mm` | Optional. How far an answer may be from the command of its own tick, either way. Any further is a fault |
| `program`, `arguments` | Its simulator. Without `program` it gets the built-in one, whose arguments may be `--fault-at TICK`, `--silent-at TICK` or `--jam-at TICK`. A jammed one follows up to and including that tick, and then keeps reporting the same position, unless it's told to fault or go silent |
| `pieces` | Optional. Scenery that hangs from several axes, each piece with the fields below |
| `name` | Its name, which no axis or other piece may have |
| `axes` | The names of two or more axes. An axis can be in one piece at most |
| `tolerance_mm` | How far out of line it may be |

Tolerances run from 0 to 1,000,000, with six places at most. Exactly the tolerance passes.

The axes start and finish together, and have always covered the same share of their distances. A cue
that would take an axis past a soft limit, or change its speed faster than its deceleration limit, is
refused before any simulator starts.

## Stopping together
With `stop_ms`, the surviving axes slow evenly over that time, whatever brought the stop. If it's N
ticks, then on the k-th an axis moves (N − k)/N as far as it did on its last cue tick, rounded toward
zero to a nanometer. So with N = 4, an axis that's at 90 mm and moving 20 mm a tick is sent to 105,
115, 120 and 120 mm. Its stop ends with its first command at zero speed. A stop is settled on its first
tick, so if an axis faults during it, the others carry on as they were.

**The limits come first.** If that stop would brake any axis too hard, or take one past a soft limit,
they all slow evenly over the nearest number of ticks that's safe. So a stop can take longer than
`stop_ms` at high speed, or less near a soft limit. No cue is refused for that, but a closing line says
so, just before the first axis's:

    The stop was lengthened from 100 ms to 1200 ms by upstage's deceleration limit.
    The stop was shortened from 10000 ms to 2900 ms by downstage's soft limit.

Of the axes that survived to the stop's first tick, it names the first in the file whose limit of that
kind rules out a stop one tick nearer to `stop_ms`.

Rounding can leave no number that's safe, when a steep cue is ending on a soft limit. Then they follow
the shortest even stop that keeps their deceleration limits. An axis that it would take past a soft
limit leaves it as late as it can, and rests on that limit. Other axes of its speed move with it,
wherever they can.

## Pieces and the closing figures
An axis's offset at a tick is its reported position minus the cue's position for that tick. A piece
is out of line by its largest offset minus its smallest, so axes that lag equally are in line. Once
two answers to the same `start` or `move` tick put a piece beyond its tolerance, every axis gets the
usual stop, and none is killed or blamed. The timeline has an `OUT OF LINE` row, and a closing line
gives the lowest such tick. Answers to `stop` never do this.

Completed or stopped, the report ends with a line for each axis that has a tolerance or is in a piece,
unless it never answered, and then one for each piece. A tie goes to the earliest tick.

    The cue was stopped.
    truss went out of line at tick 5.
    a stopped at 100.000 mm.
    b stopped at 100.000 mm.
    a was at most 70.000 mm from its commands, at tick 6, and last reported 30.000 mm.
    b was at most 0.000 mm from its commands, at tick 0, and last reported 100.000 mm.
    truss was at most 70.000 mm out of line, at tick 6.

A piece's figure includes the stop, so it can be beyond the tolerance with no `OUT OF LINE`. In a stop,
an offset is from the axis's last cue position. For this figure alone, an axis with no answer for a
tick is where it last reported, or else at `from_mm`.

## Writing a simulator
A simulator reads commands on standard input, one to a line. Positions are in millimeters.

| Command | Meaning |
|-|-|
| `start 0 POSITION` | Be at rest here. The cue begins when every axis has answered this |
| `move TICK POSITION` | The cue's next position |
| `stop TICK POSITION` | The next position of a controlled stop. The last one repeats the position before it |

It answers each in order on standard output, with `at TICK POSITION`, and has to flush each line. It
may print `fault MESSAGE` at any time. Printing anything else, or exiting before its input ends, is a
fault too. An unfinished line is never an answer. If the exit that cuts it short is a fault, that exit
is reported, but an unfinished `fault` line keeps its message. Standard error never counts, as
"Logging" says. This simulator follows perfectly:

    #!/bin/sh
    while read -r command tick position; do echo "at $tick $position"; done

Once every axis has given its last answer, the simulators' input is closed, and each has a second to
exit with code 0. Any further output in that time is a fault, as is any other exit code, or being
ended by a signal. One that says nothing and is still running is then killed, without blame. A fault
in that second is reported even if the cue had already been stopped.

## Logging
What each simulator writes to standard error appears on the runner's, unchanged and in order, as it
comes. A line of up to 4,096 bytes, with its line ending, that's written in one go isn't broken by
another simulator's logging, unless logging is dropped. What two simulators log at nearly the same
time may appear in either order.

Each simulator's standard error is a pipe of its own, so nothing that it does to that pipe affects
another's. **A simulator that makes its own standard error non-blocking may have its own writes
refused,** when it logs more than that pipe has room for.

The logging goes through helper processes: a `cue-runner gather` for every 64 simulators, and then one
`cue-runner relay`. So whatever becomes of the runner's standard error, no simulator or tick waits for
it, and no exit code changes.

While its reader is stalled or behind, up to **8 MiB** (8,388,608 bytes) of logging is kept, besides
what's being written. That's for all the simulators together, however many there are, so one can use
it all up. Any more is dropped, and a line in its place says how much. Once the simulators are gone,
the runner waits for the reader, and then prints the timeline.

## What's proved
The proofs are about what the runner decides to send, given the replies and the times that it has
read. They don't say where a winch really is. Nor do they show that a run ends, or that the runner
can't crash: its indexes and arithmetic are checked as it runs. A crash, Ctrl-\ or SIGKILL ends it
with no stop. "What's only tested" has the rest of their gaps.

**Limits**
- The runner works with the cue file's own limits, silence windows, targets, tolerances and `stop_ms`,
  and each piece has the axes that the file names.
- No axis is commanded past its soft limits, and no tick changes its speed by more than its
  deceleration limit. The cue gets a dry run before it starts, and one that passes is never found to
  be unsafe once it's moving.

**Ticks**
- Each axis is sent one command for each of its ticks, in order, with none repeated or left out. The
  timeline is made from the record of those commands.
- No tick goes out before it's due, and ticks are due at least `tick_ms` apart. Once the simulators have
  started up, a tick goes to every surviving axis that hasn't finished its cue or its stop.
- A fault or a signal doesn't change when the next tick is due.

**Faults**
- Before each tick, the runner looks for signals, for faults, and for commands that have gone
  unanswered for their windows. Only a reply with a command's own tick counts as its answer.
- Once it has found any of those, only stop commands follow.
- An axis that has gone silent counts as faulted.
- An axis that counts as faulted is killed, and is sent nothing more. No other axis is killed until
  the simulators' second to exit is over, and nothing after that counts against an axis.
- A fault that's read in that second is put down to its axis, and doesn't replace an earlier one.

**Tolerances**
- Once an answer has been read that's beyond its axis's tolerance, or two answers to the same tick of
  the cue that put a piece beyond its own, only stop commands follow.
- An axis is faulted for straying just when a recorded answer, even to a stop, is beyond its tolerance.
  None of its later answers are recorded.
- A piece counts as out of line just when two recorded answers to the same `start` or `move` show it,
  and at the lowest such tick, whatever order they came in.
- Every recorded answer is one that the axis gave for that tick.

**Stops**
- Without `stop_ms`, each tick of a stop takes the whole deceleration limit off the speed, or what's
  left of it.
- With `stop_ms`, the surviving axes take just the steps that "Stopping together" gives, whenever that
  keeps all of their limits. Otherwise they share the nearest even stop that does. If none does, they
  share the shortest that keeps their deceleration limits. An axis only falls short of that where it, or
  another of its speed, has no room for it. It then goes exactly as far as that room allows.
- With `stop_ms`, surviving axes that had the same speed move the same distance on each tick of the
  stop. The one exception is an axis that would pass a soft limit if it braked as gently as another
  of them has to.
- If the even stop's length isn't `stop_ms`, some survivor's limit rules out one that's a tick nearer.
- A later fault doesn't change a stop that has begun, and no stop speeds an axis up or turns it back.

**The end of a run**
- In a stopped run, every surviving axis is sent a stop, down to zero speed, and has answered it before
  the runner prints anything. Only a fault in the second to exit brings no stop, since every axis has
  been commanded to rest by then.
- A run only exits with 0 if every axis was commanded to rest on its target and has answered, no fault
  was read, and no answers that were read broke a tolerance.

**Logging**
- No simulator inherits the runner's own streams.

## What's only tested
Tests check each of these, but no proof does.

**The cue**
- The cue file's JSON is read correctly, the right pieces and values of `stop_ms` are refused, and
  `startup_ms` reaches every axis.
- A safe cue is accepted, has the right shape between its ends, and is completed if nothing goes wrong.

**Simulators and faults**
- Each command's text is written to the right process. The lines that come back are told apart as
  answers and faults, and an answer's position is read correctly.
- The right exits count as faults, and the right signals bring a stop.
- An axis whose fault is read during the cue or a stop counts as faulted.
- Answers that come during a stop, or just before their axis's fault, are all recorded.
- Each look finds every reply, exit and signal that's waiting. One that comes between the look and the
  tick's commands is acted on a tick later. A look before a tick can also miss some if 64 or more
  simulators have just closed their output. The look that ends the second to exit allows for that.
- A healthy axis is never blamed, even if the runner is held up.
- Killing a simulator ends its process and all that it started.

**Time**
- Ticks, silence windows and the second to exit keep real time.
- The tick after a fault or a signal goes out on time, though hundreds of faults at once can make it
  late.

**Stops**
- With `stop_ms`, axes that have no room to brake as gently as the others of their speed stay with each
  other.
- When a stop's length isn't `stop_ms`, the closing line names the right axis and limit.

**Logging and the report**
- Logging arrives whole, with short lines unbroken. No trouble with the runner's standard error holds
  up or faults an axis, and what one simulator does to its own doesn't reach another.
- The timeline's text, the time of an `OUT OF LINE` row, the closing figures, the built-in simulator,
  and the exit codes other than 0 are as this page says.

## Running the proofs and the tests
    stet prove --thorough
    stet test --thorough --scripts

The tests in src/ use simulated winches that judge each command and its timing for themselves. A slow
model checks the tolerances and the figures, on answers in any order. A plain `stet test` runs just
these, in a few seconds.

The scripts in test/ use real processes and signals, with some 300 axes at most. **They need perl and
flock,** as well as bash, and util-linux's `script` and `setsid`.

[NOTES.md](NOTES.md) lists the rules that must always hold, and the finer ones that this page leaves out.
