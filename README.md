# Linked Axis Cue Runner

Rehearses a cue in which several flown scenery axes travel together. Each axis's simulator runs as a
child process, and is sent its next position on every tick. If one faults or goes silent, it's
killed, and every other axis is brought to a stop, at its own deceleration limit or over a time that
the cue gives. Straying from its commands can count as a fault, and scenery that goes out of line can
stop the cue too. Then the runner prints a timeline. It runs on Linux.

    stet release -o out/cue-runner
    out/cue-runner run examples/forest.json --every 1s

In that example the center axis is told to fault at tick 90. Here are the last rows of its timeline:

    time s  tick  axis       command  position mm  speed mm/s  reported mm  note
     1.780    90  upstage    move        6728.000   -1200.000     6728.000  last cue position
     1.780    90  center     move        6940.000   -1000.000            -  last command
     1.780    90  downstage  move        2848.000     800.000     2848.000  last cue position
     1.781        center                                                    FAULT, killed
     1.800    91  upstage    stop        6704.400   -1180.000     6704.400  stop begins
     1.800    91  downstage  stop        2863.200     760.000     2863.200  stop begins
     1.981   100  upstage    stop        6510.000   -1000.000     6510.000
     1.981   100  downstage  stop        2964.000     400.000     2964.000
     2.180   110  downstage  stop        3000.000       0.000     3000.000  stopped
     2.981   150  upstage    stop        6020.000       0.000     6020.000  stopped

    The cue was stopped.
    upstage stopped at 6020.000 mm.
    center faulted at 1.781 s and was killed: it reported "rehearsed fault".
    downstage stopped at 3000.000 mm.

`--every` is the time between rows, which is 500ms by default. `--every 0s` shows every tick.
Ctrl-C, Ctrl-Z, SIGTERM or SIGHUP stops all the axes in the same controlled way.
Ctrl-\ is the way out of a long stop: it ends the runner at once, with no stop and no timeline.

The exit code is 0 if the cue was completed, 1 if it was stopped, 2 if it couldn't be run, and 3 if
the timeline couldn't be written.

## The cue file
It's JSON, like [examples/forest.json](examples/forest.json). **It names programs to run, so trust it
as you would a script.**

| Field | Meaning |
|-|-|
| `tick_ms` | The time between commands, from 1 to 1000 |
| `duration_ms` | How long the cue takes, as a multiple of `tick_ms` |
| `ramp_ms` | How long the axes take to speed up, and again to slow down. It's a multiple of `tick_ms`, and at most half the duration |
| `startup_ms` | How long a simulator has for its first answer. The default is 5000 |
| `stop_ms` | Optional. How long a stop takes, as a multiple of `tick_ms`, from one tick to a day. Without it, each axis brakes at its own limit |
| `axes` | The axes, each with the fields below |
| `name` | Its name in the timeline |
| `from_mm`, `to_mm` | Where it starts and ends |
| `min_mm`, `max_mm` | Its soft travel limits |
| `deceleration_mm_s2` | Its deceleration limit, in whole mm/s² |
| `silence_ms` | How long a command may go unanswered |
| `tolerance_mm` | Optional. How far an answer may be from the command of its own tick, either way. Any further is a fault |
| `program`, `arguments` | Its simulator. Without `program` it gets the built-in one, whose arguments may be `--fault-at TICK`, `--silent-at TICK` or `--jam-at TICK`. A jammed one follows up to and including that tick, and then keeps reporting the same position, unless it's told to fault or go silent |
| `pieces` | Optional. Scenery that hangs from several axes, each piece with the fields below |
| `name` | Its name, which no axis or other piece may have |
| `axes` | The names of two or more axes. An axis can be in one piece at most |
| `tolerance_mm` | How far out of line it may be |

Tolerances run from 0 to 1,000,000, with six places at most. Exactly the tolerance passes.

The axes start and finish together, and have always covered the same share of their distances. A cue
that would take an axis past a soft limit, or change its speed faster than its deceleration limit, is
refused before any simulator starts.

## Stopping together
With `stop_ms`, the surviving axes slow evenly over that time, whatever brought the stop. If it's N
ticks, then on the k-th an axis moves (N − k)/N as far as it did on its last cue tick, rounded toward
zero to a nanometer. So with N = 4, an axis that's at 90 mm and moving 20 mm a tick is sent to 105,
115, 120 and 120 mm. Its stop ends with its first command at zero speed. If an axis faults during the
stop, the others carry on as they were.

**The limits come first.** If that stop would brake any axis too hard, or take one past a soft limit,
they all slow evenly over the nearest number of ticks that's safe. So a stop can take longer than
`stop_ms` at high speed, or less near a soft limit. [NOTES.md](NOTES.md) has the rare case where no
number is safe.

## Pieces and the closing figures
An axis's offset at a tick is its reported position minus the cue's position for that tick. A piece
is out of line by its largest offset minus its smallest, so axes that lag equally are in line. Once
two answers to the same `start` or `move` tick put a piece beyond its tolerance, every axis gets the
usual stop, and none is killed or blamed. The timeline has an `OUT OF LINE` row, and a closing line
gives the lowest such tick. Answers to `stop` never do this.

Completed or stopped, the report ends with a line for each axis that has a tolerance or is in a piece,
unless it never answered, and then one for each piece. A tie goes to the earliest tick.

    The cue was stopped.
    truss went out of line at tick 5.
    a stopped at 100.000 mm.
    b stopped at 100.000 mm.
    a was at most 70.000 mm from its commands, at tick 6, and last reported 30.000 mm.
    b was at most 0.000 mm from its commands, at tick 0, and last reported 100.000 mm.
    truss was at most 70.000 mm out of line, at tick 6.

A piece's figure includes the stop, so it can be beyond the tolerance with no `OUT OF LINE`. In a stop,
an offset is from the axis's last cue position. For this figure alone, an axis with no answer for a
tick is where it last reported, or else at `from_mm`.

## Writing a simulator
A simulator reads commands on standard input, one to a line. Positions are in millimeters.

| Command | Meaning |
|-|-|
| `start 0 POSITION` | Be at rest here. The cue begins when every axis has answered this |
| `move TICK POSITION` | The cue's next position |
| `stop TICK POSITION` | The next position of a controlled stop. The last one repeats the position before it |

It answers each in order on standard output, with `at TICK POSITION`, and has to flush each line. It
may print `fault MESSAGE` at any time. Printing anything else, or exiting before its input ends, is a
fault too. Its standard error is passed through, and never counts. This one follows perfectly:

    #!/bin/sh
    while read -r command tick position; do echo "at $tick $position"; done

Once every axis has given its last answer, the simulators' input is closed, and each has a second to
exit with code 0. Any further output in that time is a fault, as is any other exit code, or being
ended by a signal. One that says nothing and is still running is then killed, without blame.

## What's proved
- The limits, silence windows, targets, tolerances and `stop_ms` that the runner works with are the cue
  file's numbers, and each piece has the axes that the file names.
- No axis is commanded past its soft limits, and no tick changes its speed by more than its
  deceleration limit. For a stop, that follows from how it's worked out. For the cue, a dry run checks
  every position, along with there being room left to stop. A cue that passes is never found to be
  unsafe once it's moving.
- By the end of a run, each axis has been sent one command for each of its ticks, in order, with none
  repeated or left out. They're the commands in the record that the timeline is made from.
- Without `stop_ms`, each tick of a stop takes the whole deceleration limit off the speed, or what's
  left of it.
- With `stop_ms`, the surviving axes take just the steps that "Stopping together" gives, whenever that
  keeps all of their limits. Otherwise they share the nearest even stop that does, if there is one. A
  later fault doesn't change a stop that has begun, and no stop speeds an axis up or turns it back.
- With `stop_ms`, surviving axes that had the same speed move the same distance on each tick of the
  stop. The one exception is an axis that would pass a soft limit if it braked as gently as another
  of them has to.
- A stopped run doesn't end until every surviving axis has been brought to zero speed, and has answered.
  Any other run ends with every axis commanded to rest on its target, and only such a run exits with 0.
- In the cue and in a stop, no tick goes out before it's due, and each is due at least a whole tick
  after the one before it was due. A tick that's due goes to every axis that has a command coming, and
  a fault or an interruption doesn't put it off.
- Before each tick, the runner looks for signals, for faults, and for commands that have gone
  unanswered for their windows. Either of the last two makes the axis count as faulted. Only a reply
  with a command's own tick counts as its answer.
- Once a fault or a signal has been read, or an axis counts as faulted, only stop commands follow. A
  faulted axis gets none. A surviving axis only goes without one if the fault was read after its input
  was closed, and nothing is sent after that.
- Once an answer has been read that's beyond its axis's tolerance, or two answers to the same tick of
  the cue that put a piece beyond its own, only stop commands follow, and the cue doesn't count as
  completed.
- An axis is faulted for straying just when an answer that counts, even to a stop, is beyond its
  tolerance. That answer is the last that's kept. A piece counts as out of line just when two kept
  answers to the same `start` or `move` show it, and at the lowest such tick, whatever order they came
  in. Every kept answer is one that the axis gave for that tick.
- A cue only counts as completed if no fault was read from any simulator, up to the runner's last look
  at them. A fault that's read after the last answer counts against its axis, and doesn't replace an
  earlier one.
- Until that last look, just the faulted axes are killed. The rest are killed after it, and nothing
  that follows counts against an axis.
- The runner prints nothing while a cue runs, so the timeline comes after the stop.

### Where the proofs stop
They're about what the runner decides, given the replies and the times that it has read. They don't
show that a run ends, or that nothing panics: the compiler's guards on indexes and arithmetic are
checked at run time.

These are only tested:
- Reading the cue file's JSON, that a safe cue is accepted, the cue's shape between its ends, and that
  `startup_ms` reaches every axis.
- Which pieces and which values of `stop_ms` are refused, and reading a reported position from its text.
- That answers which come during a stop, or just before their axis's fault, are all kept for judging.
- Writing each command's text to the right process, which exits are faults, and which signals
  bring a stop.
- That a look finds every reply, exit and signal that's waiting. One that comes between the look and
  the write is acted on a tick later. A look before a tick can also fall short if 64 or more simulators
  have just closed their output. The last look allows for that.
- That the runner reads the clock and sleeps rightly, so that ticks and windows keep real time.
- That a healthy axis is never blamed, even if the runner is held up.
- That a kill ends the process and all that it started, and that the last look comes when the
  second to exit is up.
- The timeline's text, the time of an `OUT OF LINE` row, the closing figures, the built-in simulator,
  and the other exit codes.

The tests use simulated winches that judge each command and its timing for themselves. A slow model
checks the tolerances and the figures, on answers in any order. The scripts in test/ use real processes
and signals, with some 300 axes at most.
