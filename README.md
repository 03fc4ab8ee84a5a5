# Linked Axis Cue Runner

Rehearses a cue in which several flown scenery axes travel together. Each axis's simulator runs as a
child process, and is sent its next position on every tick. If one faults or goes silent, it's
killed, and every other axis is brought to a stop at its own deceleration limit. Then the runner
prints a timeline. It runs on Linux.

    stet release -o out/cue-runner
    out/cue-runner run examples/forest.json --every 1s

In that example the center axis is told to fault at tick 90. Here are the last rows of its timeline:

    time s  tick  axis       command  position mm  speed mm/s  reported mm  note
     1.780    90  upstage    move        6728.000   -1200.000     6728.000  last cue position
     1.780    90  center     move        6940.000   -1000.000            -  last command
     1.780    90  downstage  move        2848.000     800.000     2848.000  last cue position
     1.781        center                                                    FAULT, killed
     1.800    91  upstage    stop        6704.400   -1180.000     6704.400  stop begins
     1.800    91  downstage  stop        2863.200     760.000     2863.200  stop begins
     1.981   100  upstage    stop        6510.000   -1000.000     6510.000
     1.981   100  downstage  stop        2964.000     400.000     2964.000
     2.180   110  downstage  stop        3000.000       0.000     3000.000  stopped
     2.981   150  upstage    stop        6020.000       0.000     6020.000  stopped

    The cue was stopped.
    upstage stopped at 6020.000 mm.
    center faulted at 1.781 s and was killed: it reported "rehearsed fault".
    downstage stopped at 3000.000 mm.

`--every` is the time between rows, which is 500ms by default. `--every 0s` shows every tick.
Ctrl-C, SIGTERM or SIGHUP stops all the axes in the same controlled way.

The exit code is 0 if the cue was completed, 1 if it was stopped, 2 if it couldn't be run, and 3 if
the timeline couldn't be written.

## The cue file
It's JSON, like [examples/forest.json](examples/forest.json). **It names programs to run, so trust it
as you would a script.**

| Field | Meaning |
|-|-|
| `tick_ms` | The time between commands, from 1 to 1000 |
| `duration_ms` | How long the cue takes, as a multiple of `tick_ms` |
| `ramp_ms` | How long the axes take to speed up, and again to slow down. It's a multiple of `tick_ms`, and at most half the duration |
| `startup_ms` | How long a simulator has for its first answer. The default is 5000 |
| `axes` | The axes, each with the fields below |
| `name` | Its name in the timeline |
| `from_mm`, `to_mm` | Where it starts and ends |
| `min_mm`, `max_mm` | Its soft travel limits |
| `deceleration_mm_s2` | Its deceleration limit, in whole mm/s² |
| `silence_ms` | How long a command may go unanswered |
| `program`, `arguments` | Its simulator. Without `program` it gets the built-in one, whose arguments may be `--fault-at TICK` or `--silent-at TICK` |

The axes start and finish together, and have always covered the same share of their distances. A cue
that would take an axis past a soft limit, or change its speed faster than its deceleration limit, is
refused before any simulator starts.

## Writing a simulator
A simulator reads commands on standard input, one to a line. Positions are in millimeters.

| Command | Meaning |
|-|-|
| `start 0 POSITION` | Be at rest here. The cue begins when every axis has answered this |
| `move TICK POSITION` | The cue's next position |
| `stop TICK POSITION` | The next position of a controlled stop. The last one repeats the position before it |

It answers each in order on standard output, with `at TICK POSITION`, and has to flush each line. It
may print `fault MESSAGE` at any time. Printing anything else, or exiting before its input ends, is a
fault too. Its standard error is passed through. This one follows perfectly:

    #!/bin/sh
    while read -r command tick position; do echo "at $tick $position"; done

## What's proved
- No axis is commanded past its soft limits, and no tick changes its speed by more than its
  deceleration limit. For a stop, that follows from how it's worked out. For the cue, it's checked on
  every position, both in a dry run and as it's sent, along with there being room left to stop.
- Each tick of a stop takes the whole deceleration limit off the speed, or what's left of it. A
  stopped run doesn't end until every surviving axis has been brought to zero speed.
- Once an axis counts as faulted, only stop commands follow, and that axis gets none. Just the
  faulted axes are killed.
- An axis counts as faulted once the runner has heard a fault from it, or finds that a command has
  gone unanswered for its window.

The proofs are about the commands that the runner decides on. These are only tested: reading the cue
file and converting its units, the cue's shape, writing each command to the right process and reading
its replies, that a kill ends the process, the timing of ticks, that a healthy axis is never blamed,
and the timeline, including that it comes after the stop. The tests use simulated winches that judge
each command for themselves, and test/run.sh uses real processes.
