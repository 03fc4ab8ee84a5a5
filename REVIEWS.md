# Reviews

## 2027-01-07, of 5aa98f5
One minor bug. No command broke a soft limit or a deceleration limit in anything that I tried.

### Bug: under `stty tostop`, writing to standard error faults a healthy axis
With this cue.json, type `stty tostop` at a terminal, and then `cue-runner run cue.json`.

    {"tick_ms": 100, "duration_ms": 1000, "ramp_ms": 200, "axes": [{"name": "a", "from_mm": 0,
     "to_mm": 160, "min_mm": 0, "max_mm": 160, "deceleration_mm_s2": 1000, "silence_ms": 1000,
     "program": "sh", "arguments": ["-c",
     "while read -r verb tick at; do [ $tick = 3 ] && echo note >&2; echo at $tick $at; done"]}]}

- **Right:** `note`, "The cue was completed." and exit code 0, as under the usual `stty -tostop`.
  README.md says that standard error "is passed through, and never counts", and rule 9 of NOTES.md
  that no axis is blamed for anything that the runner did to it. The runner was in the foreground.
- **Got:** no `note`, exit code 1, and `a faulted at 0.202 s and was killed: its simulator tried to
  use the terminal.` Standard error also had advice for a programmer, to "use group: :inherit".

### For the owner to decide
README.md, NOTES.md or a ticket allows each of these, but each could hurt a crew. Worst first.

1. **When no even stop is safe, a truss can still end far out of line.** NOTES.md speaks of
   nanometers, but it happens at full speed, in a cue of whole millimeters. Take `tick_ms` 20,
   `duration_ms` 4000, and `ramp_ms` and `stop_ms` 1400. Axis a goes from 0 to 3640 mm, with a limit
   of 1000 mm/s² and `max_mm` 9000. Axis b goes from 0 to its `max_mm` of 3631, with 3000 mm/s². If a
   third axis faults at tick 129, they rest together, 9 mm apart. If it faults at tick 130, b rests
   0.92 s before a, and they end **661 mm apart**, at 3640.000 and 2978.596 mm. It takes one axis at
   or near its deceleration limit, and one that ends on a soft limit. Should axes of different speeds
   rest together here too?
2. **Nothing says when `stop_ms` wasn't kept,** which is the open question in NOTES.md. In
   examples/forest.json, a `stop_ms` of 100 took 1.2 s, and one of 10000 took 2.9 s. Neither those nor
   the case above get a line in the report.
3. **A long stop carries scenery past the cue's target,** since only the soft limits bound it. In
   examples/forest.json, with `stop_ms` 5000 and downstage's `max_mm` at 9000, upstage stopped at
   3740 mm. That's 1260 mm below its target, where a completed cue would never have taken it.
4. **A winch that jams during a stop is reported as stopped where it was sent,** unless it has a
   tolerance of its own. In a truss with a tolerance of 5 mm, one jammed at 90 mm, and the report said
   "a stopped at 280.000 mm", with no `OUT OF LINE`. Only the closing figures showed the 190 mm.
5. **An axis's `"tolerance_mm": null` turns the check off without a word,** though a `stop_ms` of
   `null` is refused. With it, a jammed axis gave "The cue was completed." and exit code 0.
6. **Many faults at once make the stop late.** With a 20 ms tick on four cores, and all axes but one
   faulting on the same tick, the survivor's first stop command came 32 ms after its last cue position
   with 50 axes, 184 ms with 300, and 848 ms with 1,000. No other tick took over 62 ms.

### What I tried
- 3,000 random cues on real processes, most of them steep or ending on a soft limit, with faults at
  any tick. A separate model checked what the simulators were sent against both kinds of limit and,
  with `stop_ms`, against the exact or nearest even stop. It agreed every time.
- Simulators that close either stream, stop themselves, crash, flood, answer ahead, leave children
  behind, print odd numbers or control characters, or fault in their last second, even through `tee`.
  One fell 6,000 commands behind. Others couldn't be started, or ran the runner out of open files.
- Cue files that were cut short, empty or deeply nested, or had repeated fields, nulls, odd numbers
  or odd names, and odd values of `--every`.
- Ctrl-C and Ctrl-Z on a terminal, 300 signals at random times, and SIGQUIT and SIGKILL, which left no
  process behind.
- A piece of 1,000 axes, and two minutes at a 1 ms tick with every row printed. A day's cue for three
  axes at that tick took 9 s to check. I didn't run one to its end.

## 2027-01-07, a second review, of 44e2a5a
The code is the same as above, so I looked where that review didn't, and don't repeat its findings.
One more minor bug. In it the axes still get their stop, but the report is wrong.

### Bug: an answer that a crash cuts short is judged as a real position
Run this cue.json. Axis a follows perfectly, and dies partway through writing `at 5 90`.

    {"tick_ms": 100, "duration_ms": 1000, "ramp_ms": 200, "axes": [
     {"name": "a", "from_mm": 0, "to_mm": 160, "min_mm": 0, "max_mm": 160, "tolerance_mm": 5,
      "deceleration_mm_s2": 1000, "silence_ms": 1000, "program": "sh", "arguments": ["cut.sh"]},
     {"name": "b", "from_mm": 0, "to_mm": 160, "min_mm": 0, "max_mm": 160,
      "deceleration_mm_s2": 1000, "silence_ms": 1000}],
     "pieces": [{"name": "truss", "axes": ["a", "b"], "tolerance_mm": 5}]}

This is cut.sh:

    while read -r verb tick at; do
      [ $tick = 5 ] && { printf 'at 5 9'; kill -SEGV $$; }
      echo at $tick $at
    done

- **Right:** `its simulator was ended by signal 11.` and no `OUT OF LINE`, as without the `printf`.
  Rule 11 of NOTES.md says that no axis or piece is reported as breaking a tolerance that it kept.
  NOTES.md only counts an unfinished line when the second to exit is up, and this is mid-cue.
- **Got,** in 10 runs of 10: `truss went out of line at tick 5.` and `it reported 9.000 mm at tick 5,
  when sent to 90.000 mm.` Nothing mentions the crash, so a crew would look for an 81 mm slip that
  never happened. It takes a line that's written in parts, as by a relay from a serial port.

### For the owner to decide
README.md, NOTES.md or a ticket allows each of these, but each could hurt a crew. Worst first.

1. **Ctrl-C on `cue-runner run cue.json 2>&1 | tee log` can halt an axis at speed.** The key ends `tee`
   too, and a simulator that logs to standard error then dies of the closed pipe. One got a single
   stop command, at 430 mm/s, where it needed 23. The timeline is lost as well, so nothing shows it.
   Without `2>&1` the stop is whole, and the runner says that the timeline was lost.
2. **Pausing the output faults a healthy simulator that logs to standard error,** though README.md says
   that stream "never counts". Ctrl-S for two seconds gave `it gave no answer within 1000 ms.` So did
   `2>&1` into a reader that wasn't reading, as a pager does, five seconds into a cue at a 5 ms tick.
3. **A piece that's meant to tilt is reported far out of line after a perfect stop.** With a 20 ms
   tick, `duration_ms` 4000, `ramp_ms` 1000 and `stop_ms` 2000, a goes 2000 mm and b 1000 mm. When a
   third axis faulted at tick 100, they rested at 1666.667 and 833.333 mm, exactly on the cue's path.
   The report said `truss was at most 330.000 mm out of line`, since a stop is measured from the last
   cue position. So for such a piece, the figure can't tell a good stop from a bad one.
4. **Two mistakes in the setup don't give exit code 2.** `"program": null` quietly rehearses against
   the built-in simulator, and gives "The cue was completed." A misspelled `--fault-on 5` for that
   simulator is reported as a fault, with exit code 1, just what a script would expect of `--fault-at`.
5. **Ctrl-C seems dead while a simulator hangs in startup.** With `startup_ms` 20000, three presses did
   nothing visible for 20 s, though no axis had moved.
6. **A large simulator's crash is noticed late.** After one that held 4 GiB began to exit, the other
   axis got eight more cue positions, over 160 ms. Its `fault` line stopped the cue on the next tick.
7. **Memory grows by about 48 bytes for each axis and tick,** whatever `--every` is. Ten axes at a 1 ms
   tick took 277 MiB in nine minutes, which would be some 40 GB for the day that a cue may last.

### What I tried
- 4,000 random cues on real processes, with pieces, answers on or a nanometer beyond a tolerance, late
  answers, faults, crashes and silence. A separate model checked each command's row, each closing line
  and the exit code against the simulators' own logs. It agreed every time.
- 4,000 cues that end on a soft limit, most needing just 1 nm per tick² less than the axis may brake.
  All were accepted.
- 600 signals to the runner's whole group while it was starting its simulators, keys held down through
  a stop, and signals during the dry run or while the timeline was being written.
- Suspending and resuming the runner throughout a cue, with 40 ms windows, and 600 axes with a window
  shorter than the tick. No healthy axis was blamed.
- Exit code 9 late in the last second, with helpers holding the output open, or from one axis of 600.
  A faulting simulator with 500 children. Each fault was reported.
- Closed, full and non-blocking standard streams, SIGCHLD ignored, a cue file through a pipe or a link
  or with a byte order mark, and the runner as its own simulator.
- README.md's release command and example, and the nine-minute cue above, which ran 0.13 s over.
