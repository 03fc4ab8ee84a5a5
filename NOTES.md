# Notes

## Open questions
- **May a simulator exit with code 0 as soon as it has given its own last answer?** Here it has to
  wait for its input to end, since a stop could still be coming. One that doesn't is faulted if its
  exit is read before every axis has answered, or along with the last answer, and passes otherwise.

## Rules that must always hold
1. No axis is ever commanded past its soft travel limits, in the cue or in a stop.
2. No tick changes an axis's speed by more than its own deceleration limit.
3. Every stop reaches zero speed.
4. Once any axis has faulted or gone silent, no axis gets another cue position. Only stop commands
   follow.
5. A faulted axis is killed, and is sent nothing more.
6. An axis that doesn't answer within its silence window counts as faulted.
7. Nothing is reported until every surviving axis has been commanded to rest and has answered.
8. The cue counts as completed, with exit code 0, only if no simulator faulted at any time before it
   exited or its second to exit was up.
9. No axis is blamed for anything that the runner did to it.

## Other rules
- The deceleration limit binds the cue as well as a stop. A cue that braked harder could reach a state
  from which no stop keeps both that limit and the soft travel limits.
- That limit is per tick, and not per real second. If the runner is held up, the axes get no commands
  for that long.
- A reported position is shown and isn't judged, since the cue file gives no tolerance. A stop begins
  from the last commanded position and speed.
- The silence window runs from when an axis's oldest unanswered command was written, so an axis that
  falls further and further behind is faulted too. Cue positions are still sent until the window
  ends, and a tick that comes just as it ends is a stop.
- An axis isn't blamed for time that the runner was held up. An answer that's waiting counts.
- The runner reads every simulator just before each tick, so a fault or a signal that's waiting makes
  that tick a stop. If there are too many axes to read and write in one tick, the cue takes longer.
- A stop begins on the next tick. Every surviving axis gets at least one stop command, even if it's
  at rest, unless its input is closed already. If one faults during the stop, it's killed, and the
  others carry on.
- After a fault or a signal during startup, the stop waits for the other simulators to start up.
- If the runner is held up for a tick or more, the cue takes longer. Ticks are never skipped or sent
  in a burst. A tick that's less late than that keeps the schedule, so the next one follows it sooner.
  The timeline's times are real, and its speeds are per nominal tick.
- Ctrl-Z does just what Ctrl-C does, wherever that brings a controlled stop, and doesn't suspend the
  runner. Pressing either key again doesn't cut the stop short.
- Ctrl-\ ends the runner at once. Then, or if it's killed outright, its simulators are killed with it,
  and get no stop.
- Killing a simulator also kills the processes that it started.
- A fault in the second to exit gets the usual report, timed when it was read, even if the cue had
  already been stopped. That simulator is killed at once, and the others keep their whole second.
- An axis's first fault is the one that's reported.
- A line that's still unfinished when the second is up counts as a line.
- If the runner is held up past the end of that second, all that's waiting counts, since it can't tell
  when that was said.
- Ctrl-C, Ctrl-Z, SIGTERM and SIGHUP do nothing in that second, since every axis is at rest.
- A simulator that can't be started is a mistake in the setup, with exit code 2, and not a fault.
- `program` is found as a shell would find it, from the working folder or PATH.
- Commands are exact to a nanometer. So a cue that needs within 1 nm per tick² of an axis's limit may
  be refused as too steep. That's 0.0025 mm/s² at a 20 ms tick, and 1 mm/s² at a 1 ms tick.
- To keep the arithmetic exact, positions are within a kilometer of zero, times are at most a day,
  and a deceleration limit is at most 1,000,000 mm/s². A reply of over 64 KiB, with its line ending,
  is a fault.
