# Reviews

## 2027-01-07, of 5aa98f5
One minor bug. No command broke a soft limit or a deceleration limit in anything that I tried.

### Bug: under `stty tostop`, writing to standard error faults a healthy axis
With this cue.json, type `stty tostop` at a terminal, and then `cue-runner run cue.json`.

    {"tick_ms": 100, "duration_ms": 1000, "ramp_ms": 200, "axes": [{"name": "a", "from_mm": 0,
     "to_mm": 160, "min_mm": 0, "max_mm": 160, "deceleration_mm_s2": 1000, "silence_ms": 1000,
     "program": "sh", "arguments": ["-c",
     "while read -r verb tick at; do [ $tick = 3 ] && echo note >&2; echo at $tick $at; done"]}]}

- **Right:** `note`, "The cue was completed." and exit code 0, as under the usual `stty -tostop`.
  README.md says that standard error "is passed through, and never counts", and rule 9 of NOTES.md
  that no axis is blamed for anything that the runner did to it. The runner was in the foreground.
- **Got:** no `note`, exit code 1, and `a faulted at 0.202 s and was killed: its simulator tried to
  use the terminal.` Standard error also had advice for a programmer, to "use group: :inherit".

### For the owner to decide
README.md, NOTES.md or a ticket allows each of these, but each could hurt a crew. Worst first.

1. **When no even stop is safe, a truss can still end far out of line.** NOTES.md speaks of
   nanometers, but it happens at full speed, in a cue of whole millimeters. Take `tick_ms` 20,
   `duration_ms` 4000, and `ramp_ms` and `stop_ms` 1400. Axis a goes from 0 to 3640 mm, with a limit
   of 1000 mm/s² and `max_mm` 9000. Axis b goes from 0 to its `max_mm` of 3631, with 3000 mm/s². If a
   third axis faults at tick 129, they rest together, 9 mm apart. If it faults at tick 130, b rests
   0.92 s before a, and they end **661 mm apart**, at 3640.000 and 2978.596 mm. It takes one axis at
   or near its deceleration limit, and one that ends on a soft limit. Should axes of different speeds
   rest together here too?
2. **Nothing says when `stop_ms` wasn't kept,** which is the open question in NOTES.md. In
   examples/forest.json, a `stop_ms` of 100 took 1.2 s, and one of 10000 took 2.9 s. Neither those nor
   the case above get a line in the report.
3. **A long stop carries scenery past the cue's target,** since only the soft limits bound it. In
   examples/forest.json, with `stop_ms` 5000 and downstage's `max_mm` at 9000, upstage stopped at
   3740 mm. That's 1260 mm below its target, where a completed cue would never have taken it.
4. **A winch that jams during a stop is reported as stopped where it was sent,** unless it has a
   tolerance of its own. In a truss with a tolerance of 5 mm, one jammed at 90 mm, and the report said
   "a stopped at 280.000 mm", with no `OUT OF LINE`. Only the closing figures showed the 190 mm.
5. **An axis's `"tolerance_mm": null` turns the check off without a word,** though a `stop_ms` of
   `null` is refused. With it, a jammed axis gave "The cue was completed." and exit code 0.
6. **Many faults at once make the stop late.** With a 20 ms tick on four cores, and all axes but one
   faulting on the same tick, the survivor's first stop command came 32 ms after its last cue position
   with 50 axes, 184 ms with 300, and 848 ms with 1,000. No other tick took over 62 ms.

### What I tried
- 3,000 random cues on real processes, most of them steep or ending on a soft limit, with faults at
  any tick. A separate model checked what the simulators were sent against both kinds of limit and,
  with `stop_ms`, against the exact or nearest even stop. It agreed every time.
- Simulators that close either stream, stop themselves, crash, flood, answer ahead, leave children
  behind, print odd numbers or control characters, or fault in their last second, even through `tee`.
  One fell 6,000 commands behind. Others couldn't be started, or ran the runner out of open files.
- Cue files that were cut short, empty or deeply nested, or had repeated fields, nulls, odd numbers
  or odd names, and odd values of `--every`.
- Ctrl-C and Ctrl-Z on a terminal, 300 signals at random times, and SIGQUIT and SIGKILL, which left no
  process behind.
- A piece of 1,000 axes, and two minutes at a 1 ms tick with every row printed. A day's cue for three
  axes at that tick took 9 s to check. I didn't run one to its end.
