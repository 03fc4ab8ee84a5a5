# Notes

## Open questions
None.

## Rules that must always hold
1. No axis is ever commanded past its soft travel limits, in the cue or in a stop.
2. No tick changes an axis's speed by more than its own deceleration limit.
3. Every stop reaches zero speed.
4. Once any axis has faulted or gone silent, no axis gets another cue position. Only stop commands
   follow.
5. A faulted axis is killed, and is sent nothing more.
6. An axis that doesn't answer within its silence window counts as faulted.
7. Nothing is reported until every surviving axis has been commanded to rest and has answered.
8. The cue counts as completed, with exit code 0, only if no simulator faulted at any time before it
   exited or its second to exit was up.
9. No axis is blamed for anything that the runner did to it.
10. Once an answer has been read that's beyond its axis's tolerance, or two answers to the same `start`
    or `move` tick that put a piece beyond its own, only stop commands follow, and the cue doesn't
    count as completed.
11. No axis or piece is reported as breaking a tolerance that it kept, in whatever order the answers
    come.
12. With `stop_ms`, surviving axes that had the same speed move the same distance on each tick of the
    stop, unless rules 1 and 2 leave no way for them all to.
13. Nothing that happens to the runner's standard error faults an axis, or costs it its stop.
14. With `stop_ms`, the survivors follow one even stop, as closely as their limits allow.
15. Only a whole line counts as an answer.
16. Nothing that one simulator does to its standard error faults another axis, or costs it its stop.
17. No simulator loses logging because another made its own standard error non-blocking.

## Other rules
- If an even stop over `stop_ms` would break any surviving axis's deceleration limit or soft limits,
  they all slow evenly over the nearest number of ticks that breaks none. That's settled on the
  stop's first tick, so an axis that faults later still counts, and one that faulted earlier doesn't.
- Where no even stop is safe, axes of the same speed share the lowest of their deceleration limits and
  the least of their room, so one with room to spare falls short too. Any that have no room to brake
  so gently do the same among themselves.
- An axis that falls short by its whole last step, or more, can come to rest before the others.
- Axes have the same speed if they moved equally far on their last cue tick, in either direction.
- A `stop_ms` of `null` is refused.
- The deceleration limit binds the cue as well as a stop. A cue that braked harder could reach a state
  from which no stop keeps both that limit and the soft travel limits.
- That limit is per tick, and not per real second. If the runner is held up, the axes get no commands
  for that long.
- A reported position is only judged if its axis has a tolerance or is in a piece. Either way, a stop
  begins from the last commanded position and speed, and "stopped at" gives the last command.
- A reported position with more than six places is rounded to a nanometer as it's read, since a
  simulator may work in floats. It's compared exactly from then on. The report rounds to three places,
  so a distance that's just beyond a tolerance can print as equal to it.
- A piece is judged as soon as any two of its axes have answered a tick. The answers that an axis gave
  up to its fault still count. If a late answer shows that a piece was out of line at a lower tick, the
  closing line gives that tick, and the `OUT OF LINE` row keeps its time.
- Each piece that goes out of line gets its own row and closing line. Those lines are in the file's
  order, after any line about an interruption.
- A piece's figure covers every tick that any of its axes was sent, even if none of them answered.
- A piece with a blank name or a malformed field is named by its place, as in `pieces[0].name`.
- The silence window runs from when an axis's oldest unanswered command was written, so an axis that
  falls further and further behind is faulted too. Cue positions are still sent until the window
  ends, and a tick that comes just as it ends is a stop.
- An axis isn't blamed for time that the runner was held up. An answer that's waiting counts.
- The runner reads every simulator just before each tick, so a fault or a signal that's waiting makes
  that tick a stop. If there are too many axes to read and write in one tick, the cue takes longer.
- A stop begins on the next tick. Every surviving axis gets at least one stop command, even if it's
  at rest, unless its input is closed already. If one faults during the stop, it's killed, and the
  others carry on.
- After a fault, a signal or a piece going out of line during startup, the stop waits for the other
  simulators to start up.
- If the runner is held up for a tick or more, the cue takes longer. Ticks are never skipped or sent
  in a burst. A tick that's less late than that keeps the schedule, so the next one follows it sooner.
  The timeline's times are real, and its speeds are per nominal tick.
- Ctrl-Z does just what Ctrl-C does, wherever that brings a controlled stop, and doesn't suspend the
  runner. Pressing either key again doesn't cut the stop short.
- Ctrl-\ ends the runner at once. Then, or if it's killed outright, its simulators are killed with it,
  and get no stop.
- Killing a simulator also kills the processes that it started.
- A simulator has to wait for its input to end, even after its own last answer, since a stop could
  still be coming. One that exits with code 0 sooner is faulted if that's read before every axis has
  answered, or along with the last answer.
- A fault in the second to exit gets the usual report, timed when it was read, even if the cue had
  already been stopped. That simulator is killed at once, and the others keep their whole second.
- An axis's first fault is the one that's reported.
- A line that's still unfinished at a clean exit, or when the second is up, is reported as not being a
  reply, even if it reads like an answer. A `fault` line keeps its message.
- If the runner is held up past the end of that second, all that's waiting counts, since it can't tell
  when that was said.
- Ctrl-C, Ctrl-Z, SIGTERM and SIGHUP do nothing in that second, since every axis is at rest.
- After it, while the runner waits for standard error's reader, any of them gives up the rest of the
  logging. The timeline and the exit code are then as usual.
- Logging that standard error refuses, as a closed pipe or a full disk does, is lost without a word.
- A simulator's standard error is a pipe, even if the runner's is a terminal. Its logging reaches the
  terminal even from a background job under `stty tostop`.
- A simulator that can't be started is a mistake in the setup, with exit code 2, and not a fault. The
  code is the same if a pipe or a helper process for logging can't be made.
- `program` is found as a shell would find it, from the working folder or PATH.
- Commands are exact to a nanometer. So a cue that needs within 1 nm per tick² of an axis's limit may
  be refused as too steep. That's 0.0025 mm/s² at a 20 ms tick, and 1 mm/s² at a 1 ms tick.
- To keep the arithmetic exact, positions are within a kilometer of zero, times are at most a day,
  and a deceleration limit is at most 1,000,000 mm/s². A reply of over 64 KiB, with its line ending,
  is a fault.
