# Notes

## Open questions
- **Should a fault after the last answer fail the cue?** Here it doesn't, since every axis is at rest
  by then. So a simulator that answers first and checks afterward can have its last fault, or a
  failing exit code, ignored, and the cue counts as completed. The alternative is to report whatever
  it says in the second that it has to exit.

## Rules that must always hold
1. No axis is ever commanded past its soft travel limits, in the cue or in a stop.
2. No tick changes an axis's speed by more than its own deceleration limit.
3. Every stop reaches zero speed.
4. Once any axis has faulted or gone silent, no axis gets another cue position. Only stop commands
   follow.
5. A faulted axis is killed, and is sent nothing more.
6. An axis that doesn't answer within its silence window counts as faulted.
7. Every other axis has had its whole stop before the runner reports the fault.

## Other rules
- The deceleration limit binds the cue as well as a stop. A cue that braked harder could reach a state
  from which no stop keeps both that limit and the soft travel limits.
- That limit is per tick, and not per real second. If the runner is held up, the axes get no commands
  for that long.
- A reported position is shown and isn't judged, since the cue file gives no tolerance. A stop begins
  from the last commanded position and speed.
- The silence window runs from when an axis's oldest unanswered command was written, so an axis that
  falls further and further behind is faulted too. Cue positions are still sent until the window
  ends, and a tick that comes just as it ends is a stop.
- An axis isn't blamed for time that the runner was held up. An answer that's waiting counts.
- The runner reads every simulator just before each tick, so a fault or a signal that's waiting makes
  that tick a stop. If there are too many axes to read and write in one tick, the cue takes longer.
- A stop begins on the next tick. Every surviving axis gets at least one stop command, even if it's
  at rest. If one faults during the stop, it's killed, and the others carry on.
- After a fault or a signal during startup, the stop waits for the other simulators to start up.
- If the runner is held up for a tick or more, the cue takes longer. Ticks are never skipped or sent
  in a burst. A tick that's less late than that keeps the schedule, so the next one follows it sooner.
  The timeline's times are real, and its speeds are per nominal tick.
- Ctrl-Z does just what Ctrl-C does, wherever that brings a controlled stop, and doesn't suspend the
  runner. Pressing either key again doesn't cut the stop short.
- Ctrl-\ ends the runner at once. Then, or if it's killed outright, its simulators are killed with it,
  and get no stop.
- Killing a simulator also kills the processes that it started.
- Once the last command has been answered, the simulators' input is closed, and what they say no
  longer counts. Any that's still running a second later is killed.
- A simulator that can't be started is a mistake in the setup, with exit code 2, and not a fault.
- `program` is found as a shell would find it, from the working folder or PATH.
- Commands are exact to a nanometer. So a cue that needs within 1 nm per tick² of an axis's limit may
  be refused as too steep. That's 0.0025 mm/s² at a 20 ms tick, and 1 mm/s² at a 1 ms tick.
- To keep the arithmetic exact, positions are within a kilometer of zero, times are at most a day,
  and a deceleration limit is at most 1,000,000 mm/s². A reply of over 64 KiB, with its line ending,
  is a fault.
