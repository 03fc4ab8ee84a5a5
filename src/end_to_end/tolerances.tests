// Axes that stray, pieces that go out of line, and the closing figures.
import server/scenarios
import ../drafts { AxisDraft, CueDraft, faulting_axis, piece }
import ../main { run_sample, run_to_a_stop, sent_to, with_tool, write_cue }
import ../samples { left, middle, right, sample }
import ../stage { Stage }

with scenarios
with Stage = stage.new_rig()

const sample_truss = CueDraft {
  ..sample,
  axes: [AxisDraft { ..left, tolerance_mm: 3 }, middle, right],
  pieces: [piece("truss", "left middle right", tolerance_mm: 2)],
}

type CueTick = Int where 0 <= it <= 40
type Slip = Int where -4 <= it <= 4

test "a jammed axis faults once it's beyond its tolerance" {
  axes = [
    AxisDraft { name: "a", tolerance_mm: 45, arguments: ["--jam-at", "2"] },
    AxisDraft { name: "b" },
  ]
  with_tool(() => {
    expect run_to_a_stop(CueDraft { axes }).ends_with("""
      The cue was stopped.
      a faulted at 0.401 s and was killed: it reported 30.000 mm at tick 5, when sent to 90.000 mm.
      b stopped at 100.000 mm.
      a was at most 60.000 mm from its commands, at tick 5, and last reported 30.000 mm.

      """)
    expect Exec.signals == [:kill] and sent_to(0).ends_with("move 5 90\n")
  })
}

test "a piece that goes out of line stops every axis, and kills none" {
  axes = [AxisDraft { name: "a", arguments: ["--jam-at", "2"] }, AxisDraft { name: "b" }]
  with_tool(() => {
    timeline = run_to_a_stop(CueDraft { axes, pieces: [piece("truss", "a b", tolerance_mm: 45)] })
    expect timeline.lines().filter(line => line.contains("OUT OF LINE"))
      == [" 0.401        truss                                                 OUT OF LINE"]
    expect timeline.ends_with("""
       0.501     6  a      stop         100.000     100.000       30.000  stop begins
       0.501     6  b      stop         100.000     100.000      100.000  stop begins
       0.601     7  a      stop         100.000       0.000       30.000  stopped
       0.601     7  b      stop         100.000       0.000      100.000  stopped

      The cue was stopped.
      truss went out of line at tick 5.
      a stopped at 100.000 mm.
      b stopped at 100.000 mm.
      a was at most 70.000 mm from its commands, at tick 6, and last reported 30.000 mm.
      b was at most 0.000 mm from its commands, at tick 0, and last reported 100.000 mm.
      truss was at most 70.000 mm out of line, at tick 6.

      """)
    expect Exec.signals.is_empty()
  })
}

test "a piece's figure includes the stop, which doesn't put it out of line" {
  axes = [
    AxisDraft { name: "a" },
    AxisDraft { name: "b", deceleration_mm_s2: 2000 },
    faulting_axis("c", 5),
  ]

  with_tool(() => {
    timeline = run_to_a_stop(CueDraft { axes, pieces: [piece("truss", "a b c")] })
    expect not timeline.contains("OUT OF LINE") and timeline.ends_with("""
      The cue was stopped.
      a stopped at 100.000 mm.
      b stopped at 90.000 mm.
      c faulted at 0.401 s and was killed: it reported "rehearsed fault".
      a was at most 0.000 mm from its commands, at tick 0, and last reported 100.000 mm.
      b was at most 0.000 mm from its commands, at tick 0, and last reported 90.000 mm.
      c was at most 0.000 mm from its commands, at tick 0, and last reported 70.000 mm.
      truss was at most 30.000 mm out of line, at tick 6.

      """)
  })
}

test "an axis that never answered has no figure, and its piece has it at from_mm" {
  axes = [
    AxisDraft { name: "a", tolerance_mm: 1, arguments: ["--fault-at", "0"] },
    AxisDraft { name: "b" },
  ]
  with_tool(() => {
    expect run_to_a_stop(CueDraft { axes, pieces: [piece("truss", "a b")] }).ends_with("""
      b stopped at 0.000 mm.
      b was at most 0.000 mm from its commands, at tick 0, and last reported 0.000 mm.
      truss was at most 0.000 mm out of line, at tick 0.

      """)
  })
}

test "however the winches slip at once, a broken tolerance makes the next tick a stop" (
  tick: CueTick,
  slips: [Slip; 3],
) {
  for winch, slip in slips {
    Stage.plan_slip(winch, tick, stage.Length.units(slip * 1_000_000))
  }

  is_out_of_line = slips.any(one => slips.any(other => one - other > 2))
  has_strayed = slips[0].abs() > 3
  is_stopped = is_out_of_line or has_strayed
  with_tool(() => {
    write_cue(sample_truss)
    result = run_sample()
    expect result.exit_code == if is_stopped { 1 } else { 0 }
    expect result.stdout.contains("truss went out of line at tick {tick}.") == is_out_of_line
    expect result.stdout.count("faulted") == if has_strayed { 1 } else { 0 }
    for winch in 0..3 {
      expect stage.count(winch, "move") == if is_stopped { tick } else { 40 }
      expect stage.is_stopped(winch) == (is_stopped and not (winch == 0 and has_strayed))
    }
  })
}
