# Notes

## Rules that must always hold
1. No axis is ever commanded past its soft travel limits, in the cue or in a stop.
2. No tick changes an axis's speed by more than its own deceleration limit.
3. Every stop reaches zero speed.
4. Once any axis has faulted, or answers have been read that break an axis's or a piece's tolerance,
   only stop commands follow.
5. A faulted axis is killed, and is sent nothing more.
6. An axis that doesn't answer within its silence window counts as faulted. Only a whole line counts
   as an answer.
7. Nothing is reported until every surviving axis has been commanded to rest and has answered.
8. The cue counts as completed, with exit code 0, only if no answers broke a tolerance, and no
   simulator faulted at any time before it exited or its second to exit was up.
9. No axis is blamed for anything that the runner did to it.
10. No axis or piece is reported as breaking a tolerance that it kept, in whatever order the answers
    come.
11. With `stop_ms`, the survivors follow one even stop, as closely as their limits allow. Those that
    had the same speed move the same distance on each tick of it, unless rules 1 and 2 leave no way
    for them all to.
12. Nothing that happens to the runner's standard error, or that another simulator does to its own,
    faults an axis or costs it its stop.
13. No simulator loses logging because another made its own standard error non-blocking.

## Other rules
These are the ones that neither SPEC.md nor README.md gives.

**Setting up**
- `program` is found as a shell would find it, from the working folder or PATH.
- A piece with a blank name or a malformed field is named by its place, as in `pieces[0].name`.
- To keep the arithmetic exact, positions are within a kilometer of zero, times are at most a day,
  and a deceleration limit is at most 1,000,000 mm/s².
- Commands are exact to a nanometer. So a cue that needs within 1 nm per tick² of an axis's limit may
  be refused as too steep. That's 0.0025 mm/s² at a 20 ms tick, and 1 mm/s² at a 1 ms tick.

**Time**
- The silence window runs from when an axis's oldest unanswered command was written, so an axis that
  falls further and further behind is faulted too. Cue positions are still sent until the window
  ends, and a tick that comes just as it ends is a stop.
- If the runner is held up for a tick or more, or has too many axes to read and write in one, the cue
  takes longer. The axes get no commands meanwhile, and no burst afterward. A tick that's less late
  than that keeps the schedule, so the next one follows it sooner. All that's waiting after a hold-up
  counts, even past the end of a silence window or of the second to exit, since the runner can't tell
  when it was said.
- The deceleration limit and the timeline's speeds are per nominal tick, and not per real second. The
  timeline's times are real.

**Answers and faults**
- A reported position with more than six places is rounded to a nanometer as it's read, since a
  simulator may work in floats. It's compared exactly from then on. The report rounds to three places,
  so a distance that's just beyond a tolerance can print as equal to it.
- A reply of over 64 KiB, with its line ending, is a fault.
- A simulator that exits with code 0 after its own last answer is still faulted if that's read before
  every axis has answered, or along with the last answer, since a stop could still be coming.
- A line other than `fault` that's unfinished at a clean exit, or when the second to exit is up, is
  reported as not being a reply.
- An axis's first fault is the one that's reported, and it's timed when it was read.
- A simulator that faults in the second to exit is killed at once, and the others keep their whole
  second. The signals that would stop a cue do nothing in that second, since every axis is at rest.

**Stops**
- A stop begins on the next tick, but one that's called for during startup waits for the other
  simulators to start up. An axis that's already at rest gets one stop command.
- Axes have the same speed if they moved equally far on their last cue tick, in either direction.
- Where no even stop is safe, axes of the same speed share the lowest of their deceleration limits and
  the least of their room, so one with room to spare falls short too. Any that have no room to brake
  so gently do the same among themselves. An axis that falls short by its whole last step, or more,
  can come to rest before the others.

**Pieces**
- The answers that an axis gave up to its fault still count for its piece. If a late answer shows that
  a piece was out of line at a lower tick, the `OUT OF LINE` row keeps its time.
- Each piece that goes out of line gets its own row and closing line. Those lines are in the file's
  order, after any line about an interruption.
- A piece's figure covers every tick that any of its axes was sent, even if none of them answered.

**Logging**
- A simulator's logging reaches the terminal even from a background job under `stty tostop`.
- Logging that standard error refuses, as a closed pipe or a full disk does, is lost without a word.
- While the runner waits for standard error's reader at the end, any signal that would stop a cue
  gives up the rest of the logging, and brings on the report.
