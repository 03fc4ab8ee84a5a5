// Cues that have a `stop_ms`.
import json
import server/scenarios { run_command, start_command, wait, write_file }
import ../drafts { AxisDraft, CueDraft, faulting_axis, piece }
import ../main { run_to_a_stop, sent_to, stops_sent_to, with_tool, write_cue }
import ../samples { sample }
import ../stage { Stage }

with scenarios
with Stage = stage.new_rig()

const forest: [u8] = embed "../../examples/forest.json"

// Axis a is at its deceleration limit, b ends on its soft limit, and c faults as they begin to
// slow.
const steep_truss = CueDraft {
  tick_ms: 20,
  duration_ms: 4000,
  ramp_ms: 1400,
  stop_ms: 1400,
  axes: [
    AxisDraft { name: "a", to_mm: 3640, max_mm: 9000, deceleration_mm_s2: 1000 },
    AxisDraft { name: "b", to_mm: 3631, max_mm: 3631, deceleration_mm_s2: 3000 },
    faulting_axis("c", 130),
  ],
}

// Gives each axis a meter of travel each way, so that no soft limit shortens a stop.
fn with_room(axes: [AxisDraft]) -> List<AxisDraft> {
  axes.map(axis => AxisDraft { ..axis, min_mm: -1000, max_mm: 1000 })
}

test "with stop_ms, winches of different makes come to rest together" {
  axes = [
    AxisDraft { name: "a" },
    AxisDraft { name: "b", deceleration_mm_s2: 2000 },
    faulting_axis("c", 5),
  ]
  draft = CueDraft { stop_ms: 400, axes: with_room(axes), pieces: [piece("truss", "a b")] }
  with_tool(() => {
    expect run_to_a_stop(draft).ends_with("""
      The cue was stopped.
      a stopped at 120.000 mm.
      b stopped at 120.000 mm.
      c faulted at 0.401 s and was killed: it reported "rehearsed fault".
      a was at most 0.000 mm from its commands, at tick 0, and last reported 120.000 mm.
      b was at most 0.000 mm from its commands, at tick 0, and last reported 120.000 mm.
      truss was at most 0.000 mm out of line, at tick 0.

      """)
    for index in 0..2 { expect stops_sent_to(index) == "6 105, 7 115, 8 120, 9 120" }
  })
}

test "an even stop's steps are rounded toward zero, to a nanometer" {
  axes = [
    faulting_axis("a", 5),
    AxisDraft { name: "b", from_mm: 500, to_mm: 180, deceleration_mm_s2: 2000 },
  ]
  with_tool(() => {
    _ = run_to_a_stop(CueDraft { stop_ms: 300, axes: with_room(axes) })
    expect stops_sent_to(1) == "6 293.333334, 7 280.000001, 8 280.000001"
  })
}

test "a fault during an even stop doesn't begin the count again" {
  axes = [faulting_axis("a", 1), AxisDraft { name: "b" }, faulting_axis("c", 3)]
  with_tool(() => {
    _ = run_to_a_stop(CueDraft { stop_ms: 400, axes: with_room(axes) })
    expect stops_sent_to(1) == "2 17.5, 3 22.5, 4 25, 5 25" and stops_sent_to(2) == "2 17.5, 3 22.5"
  })
}

test "with stop_ms, an axis that's at rest still gets one stop command" {
  axes = [
    faulting_axis("a", 5),
    AxisDraft { name: "b", from_mm: 50, to_mm: 50 },
    AxisDraft { name: "c" },
  ]
  with_tool(() => {
    _ = run_to_a_stop(CueDraft { stop_ms: 400, axes: with_room(axes) })
    expect stops_sent_to(1) == "6 50" and stops_sent_to(2) == "6 105, 7 115, 8 120, 9 120"
  })
}

test "a piece that goes out of line brings an even stop" {
  axes = [AxisDraft { name: "a", arguments: ["--jam-at", "2"] }, AxisDraft { name: "b" }]
  pieces = [piece("truss", "a b", tolerance_mm: 45)]
  with_tool(() => {
    _ = run_to_a_stop(CueDraft { stop_ms: 500, axes: with_room(axes), pieces })
    for index in 0..2 {
      expect stops_sent_to(index) == "6 106, 7 118, 8 126, 9 130, 10 130"
    }
  })
}

test "stop_ms doesn't touch a cue that's completed, and a bad one starts nothing" {
  axes = [AxisDraft { name: "a" }, AxisDraft { name: "b" }]
  with_tool(() => {
    for stop_ms in [450, 0] {
      write_file("bad.json", CueDraft { stop_ms, axes: with_room(axes) }.text())
      result = run_command("run bad.json")
      expect result.exit_code == 2 and result.stdout == "" and result.stderr.contains("stop_ms")
    }

    expect Exec.calls.is_empty()
    write_cue(CueDraft { stop_ms: 400, axes: with_room(axes) })
    expect run_command("run cue.json").exit_code == 0 and stops_sent_to(1) == ""
  })
}

test "silence or a signal brings an even stop, which keeps time" {
  is_silent = each(true, false)
  if is_silent { Stage.plan_trouble(0, 13, :silence) }
  with_tool(() => always(stage.is_safe, () => {
    write_cue(CueDraft { ..sample, stop_ms: 2000 })
    process = start_command("run cue.json")
    wait(1450ms)
    if not is_silent { process.signal(:int) }
    expect process.wait_for_exit(5s) == 1
    for winch in 1..3 {
      expect stage.count(winch, "move") == 15 and stage.count(winch, "stop") == 20
      expect stage.is_stopped(winch) and stage.kept_time(winch)
    }
  }))
}

test "a stop_ms that would break a limit gives way to the nearest that doesn't" {
  // Axis a needs two ticks to stop from 20 mm a tick, and there's room for eight.
  (stop_ms, stops) = each(
    (100, "6 100, 7 100"),
    (86_400_000, "6 107.5, 7 122.5, 8 135, 9 145, 10 152.5, 11 157.5, 12 160, 13 160"),
  )

  axes = [
    AxisDraft { name: "a" },
    AxisDraft { name: "b", deceleration_mm_s2: 2000 },
    faulting_axis("c", 5),
  ]
  with_tool(() => {
    _ = run_to_a_stop(CueDraft { stop_ms, axes })
    for index in 0..2 { expect stops_sent_to(index) == stops }
  })
}

test "axes stay together when every even stop would end past a soft limit" {
  // Axis a needs three ticks, and that would end at 143.000001 mm.
  axes = [
    AxisDraft { name: "a", to_mm: 143, max_mm: 143 },
    AxisDraft { name: "b", to_mm: 143, max_mm: 143, deceleration_mm_s2: 2000 },
    AxisDraft { name: "c", to_mm: 143, max_mm: 143, arguments: ["--fault-at", "7"] },
  ]

  with_tool(() => {
    _ = run_to_a_stop(CueDraft { ramp_ms: 300, stop_ms: 300, axes })
    for index in 0..2 { expect stops_sent_to(index) == "8 136.190477, 9 143, 10 143" }
  })
}

test "axes of different speeds rest together when no even stop is quite safe" {
  with_tool(() => {
    expect run_to_a_stop(steep_truss).contains("""
      The cue was stopped.
      a stopped at 3640.000 mm.
      b stopped at 3631.000 mm.
      """)
    expect sent_to(0).ends_with("stop 199 3640\nstop 200 3640\n")
    expect sent_to(1).ends_with("stop 199 3631\nstop 200 3631\n")
  })
}

test "the report says when stop_ms wasn't kept, and whose limit that was" {
  (stop_ms, change) = each(
    (100, "lengthened from 100 ms to 1200 ms by upstage's deceleration limit"),
    (10_000, "shortened from 10000 ms to 2900 ms by downstage's soft limit"),
  )

  with_tool(() => {
    expect run_to_a_stop(CueDraft { ..json.decode_strict<CueDraft>(forest), stop_ms })
      .contains("The cue was stopped.\nThe stop was {change}.\nupstage stopped at")
  })
}

test "a stop that's lengthened may be trimmed too" {
  axes = [
    AxisDraft { name: "a", to_mm: 280, max_mm: 1000 },
    AxisDraft { name: "b", to_mm: 262, max_mm: 262, deceleration_mm_s2: 4000 },
    faulting_axis("c", 7),
  ]

  with_tool(() => {
    expect run_to_a_stop(CueDraft { duration_ms: 1100, ramp_ms: 400, stop_ms: 100, axes })
      .contains("\nThe stop was lengthened from 100 ms to 400 ms by a's deceleration limit.\n")
    expect stops_sent_to(1) == "8 233.928572, 9 252.642858, 10 262, 11 262"
  })
}

test "a shortened stop is put down to the first axis that lacks the room" {
  axes = [AxisDraft { name: "a", max_mm: 1000 }, AxisDraft { name: "b" }, faulting_axis("c", 5)]
  with_tool(() => {
    expect run_to_a_stop(CueDraft { stop_ms: 2000, axes })
      .contains("\nThe stop was shortened from 2000 ms to 800 ms by b's soft limit.\n")
    expect stops_sent_to(0) == "6 107.5, 7 122.5, 8 135, 9 145, 10 152.5, 11 157.5, 12 160, 13 160"
  })
}

test "only the axes that survive to the stop's first tick can change its length" {
  (tick, stops) = each((5, "6 90"), (6, "6 100, 7 100"))
  axes = [
    faulting_axis("a", tick),
    AxisDraft { name: "b", deceleration_mm_s2: 2000 },
    faulting_axis("c", 5),
  ]
  with_tool(() => {
    _ = run_to_a_stop(CueDraft { stop_ms: 100, axes: with_room(axes) })
    expect stops_sent_to(1) == stops
  })
}
