// These tests run the real main on a simulated machine.
import exec
import json
import sim
import unix
import server/scenarios { CommandResult, run_command, start_command, wait, write_file }
import ./drafts { AxisDraft, CueDraft, faulting_axis, piece }
import ./samples { left, middle, right, sample }
import ./stage { Deed, Parting, Stage, Trouble, WinchId }

with Stage = stage.new_rig()

fn with_tool(scene: fn()) {
  scenarios.run(
    () => with Stdout = (stage.Audience {}), Clock = (stage.FreezingClock {}) { main() },
    autostart: false,
    files: [("cue.json", sample.text())],
    other_programs: name => if name == "winch" { stage.winch_main() } else { own_child_main() },
    scene,
  )
}

// The simulated machine can't pass on pipes in `extra_fds`, so a gatherer would have none to read.
// The scripts in test/ run real ones.
fn own_child_main() -> u8 {
  if Env.args()[0] == "gather" { 0 } else { main() }
}

// Replaces the sample cue.
fn write_cue(draft: CueDraft) { write_file("cue.json", draft.text()) }

fn run_sample() -> CommandResult { always(stage.is_safe, () => run_command("run cue.json")) }

// Which child process an axis's simulator is. The relay and a gatherer are started ahead of them.
fn child(axis: Int) -> Int { axis + 2 }

table explanation(trouble: Trouble) -> Str {
  :fault                 => `it reported "slack line".`
  :silence or :slow_down => "it gave no answer within 250 ms."
  :exit                  => "its simulator exited with code 7."
  :quit                  => "its simulator exited with code 0."
  :nonsense              => `it sent "hello", which isn't a reply.`
  :flood                 => "it sent a line that's too long."
  :repeat                => "it answered tick 15 out of turn."
}

test "the built-in simulator follows its commands until it's told to fail" with scenarios {
  input = "start 0 5\nmove 1 5.5\nstop 2 5.75\n"
  with_tool(() => {
    expect run_command("simulate", input)
      == CommandResult { stdout: "at 0 5\nat 1 5.5\nat 2 5.75\n" }
    expect run_command("simulate --silent-at 1", input) == CommandResult { stdout: "at 0 5\n" }
    expect run_command("simulate --fault-at 2", input)
      == CommandResult { stdout: "at 0 5\nat 1 5.5\nfault rehearsed fault\n" }
    expect run_command("simulate", "jump 1 2\n")
      == CommandResult { stdout: "fault unreadable command\n" }
  })
}

test "a jammed simulator keeps its position, unless it's told to fault or go silent"
    with scenarios {
  input = "start 0 0\nmove 1 10\nmove 2 30.5\nmove 3 50\nstop 4 60\nstop 5 60\n"
  (options, stdout) = each(
    (
      "--jam-at 2 --fault-at 5",
      "at 1 10\nat 2 30.5\nat 3 30.5\nat 4 30.5\nfault rehearsed fault\n",
    ),
    ("--jam-at 1 --silent-at 3", "at 1 10\nat 2 10\n"),
    ("--jam-at 0", "at 1 0\nat 2 0\nat 3 0\nat 4 0\nat 5 0\n"),
  )

  with_tool(() => {
    expect run_command("simulate {options}", input) == CommandResult { stdout: "at 0 0\n{stdout}" }
  })
}

test "a cue with no trouble takes every axis to its target" with scenarios {
  with_tool(() => {
    result = run_sample()
    expect result.exit_code == 0 and result.stderr == ""
    expect result.stdout.ends_with("\nThe cue was completed.\n")
    for winch, target in ["3000.000000", "500.000000", "750.000000"] {
      expect stage.count(winch, "move") == 40 and stage.count(winch, "stop") == 0
      expect Stage.received(winch)[40].position.text() == target and stage.kept_time(winch)
    }
  })
}

test "each kind of trouble kills that axis and stops the others" with scenarios {
  trouble = each(Trouble.all)
  Stage.plan_trouble(0, 15, trouble)
  with_tool(() => {
    result = run_sample()
    expect result.exit_code == 1 and result.stdout.contains("was killed: {explanation(trouble)}")
    expect stage.count(0, "stop") == 0
    if trouble is not :exit | :quit { expect Exec.signals.has(:kill) }

    // Two more ticks pass during the left axis's silence window.
    last_move = if trouble is :silence | :slow_down { 17 } else { 15 }
    expect stage.count(1, "move") == last_move and stage.count(2, "move") == last_move
    expect stage.count(1, "stop") == 2 and stage.count(2, "stop") == 4
    expect stage.is_stopped(1) and stage.is_stopped(2)

    // The stop begins on the next tick, and keeps the cue's pace.
    expect stage.kept_time(1) and stage.kept_time(2)
  })
}

test "a silence window that ends on a tick makes that tick a stop" with scenarios {
  // A fake's calls would otherwise take 2 ms, so a window could end as the runner looks for
  // signals.
  sim.set_max_delay(0ms)
  (window_ms, last_move) = each((100, 15), (299, 17), (300, 17), (301, 18))
  axes = [AxisDraft { ..left, silence_ms: window_ms }, middle, right]
  Stage.plan_trouble(0, 15, :silence)
  with_tool(() => {
    write_cue(CueDraft { ..sample, axes })
    expect run_sample().stdout.contains("it gave no answer within {window_ms} ms.")
    for winch in 0..3 { expect stage.count(winch, "move") == last_move }
    expect stage.count(0, "stop") == 0 and stage.is_stopped(1) and stage.is_stopped(2)
  })
}

test "trouble during startup keeps the cue from beginning" with scenarios {
  Stage.plan_trouble(0, 0, each(Trouble.fault, Trouble.silence, Trouble.quit))
  with_tool(() => {
    expect run_sample().exit_code == 1 and Stage.received(0).size == 1
    for winch in 1..3 {
      expect Stage.received(winch).map(got => got.verb) == ["start", "stop"]
    }
  })
}

test "a faulted axis is dead, and is sent nothing, while the others are stopping" with scenarios {
  Stage.plan_trouble(1, 15, :fault)
  with_tool(() => {
    process = start_command("run cue.json")
    wait(1490ms)
    expect Exec.signals == [:kill] and stage.count(0, "stop") == 0
    expect process.wait_for_exit(5s) == 1 and Exec.signals == [:kill]
    expect Exec.stdin_of(child(1)).ends_with("move 15 1475\n") and process.stderr() == ""
  })
}

test "every other axis has stopped before the fault is reported" with scenarios {
  Stage.plan_trouble(1, 15, each(Trouble.fault, Trouble.silence))
  with_tool(() => { _ = run_sample() })
  expect Stage.see_output called
  expect before Stage.see_output {
    Stage.come_to_rest(0) called and Stage.come_to_rest(2) called
  }
}

test "a cue that can't be run starts no motion" with scenarios {
  with_tool(() => {
    expect run_command("run x")
      == CommandResult { exit_code: 2, stderr: "cue-runner: \"x\": no such file or folder\n" }

    too_far = CueDraft { ..sample, axes: [left, middle, AxisDraft { ..right, to_mm: 751 }] }
    write_file("bad.json", too_far.text())
    expect run_command("run bad.json") == CommandResult {
      exit_code: 2,
      stderr: "cue-runner: bad.json: right: from_mm and to_mm must be between min_mm and max_mm\n",
    }

    axes = [AxisDraft { name: "a" }, AxisDraft { name: "b" }]
    write_file("bad.json", CueDraft { axes, pieces: [piece("truss", "a c")] }.text())
    expect run_command("run bad.json")
      == CommandResult { exit_code: 2, stderr: "cue-runner: bad.json: truss: no axis is named c\n" }

    expect Exec.calls.is_empty()

    Exec.register("winch", exec.Script { runnable: false }, ["2"])
    expect run_command("run cue.json") == CommandResult {
      exit_code: 2,
      stderr: "cue-runner: can't start the simulator for right: it isn't a program\n",
    }

    expect Stage.receive never called
  })
}

test "a signal stops every axis, and a second one doesn't cut the stop short" with scenarios {
  signal = each<unix.SignalKind>(:int, :term, :hup)
  with_tool(() => always(stage.is_safe, () => {
    process = start_command("run cue.json")
    wait(1450ms)
    process.signal(signal)
    wait(300ms)
    process.signal(signal)
    expect process.wait_for_exit(5s) == 1 and process.stdout().contains("It was interrupted at 1.4")
    for winch, stop_ticks in [10, 2, 4] {
      expect stage.count(winch, "move") == 15 and stage.count(winch, "stop") == stop_ticks
      expect stage.is_stopped(winch) and stage.kept_time(winch)
    }
  }))
}

table Request | signal: unix.SignalKind {
  ctrl_c      | :int
  ctrl_z      | :tstp
  terminate   | :term
  hang_up     | :hup
}

type PauseMs = Int where 1 <= it <= 1300

test "however and whenever a stop is asked for, no axis misses a tick until it's at rest" (
  requests: [(PauseMs, Request); 3],
) with scenarios {
  sim.set_max_delay(0ms)
  with_tool(() => always(stage.is_safe, () => {
    process = start_command("run cue.json")
    wait(50ms)
    var moves = List<Int>()
    for (pause, request) in requests {
      wait(1ms * pause)
      process.signal(request.signal)
      moves.push(stage.count(0, "move"))
    }

    expect process.wait_for_exit(5s) == 1
    expect process.stdout().contains("It was interrupted")
      and not process.stdout().contains("fault")
    for winch in 0..3 {
      expect stage.count(winch, "move") == moves[0] and stage.is_stopped(winch)
      expect stage.pauses(winch).all(pause => pause == 100ms)
    }
  }))
}

test "a signal during startup waits for the simulators, and then sends them only a stop"
    with scenarios {
  Stage.plan_trouble(0, 0, :slow_down)
  Stage.plan_trouble(1, 0, :silence)
  with_tool(() => {
    process = start_command("run cue.json")
    wait(300ms)
    process.signal(:int)
    expect process.wait_for_exit(5s) == 1
    expect process.stdout().contains("it gave no answer within 2000 ms.")
    expect Stage.received(2).map(got => got.verb) == ["start", "stop"]
  })
}

test "the timeline has a row every half second, unless it's told otherwise" with scenarios {
  // Left has a row for its first tick, and then for each whole interval.
  (option, rows) = each(("", 9), ("--every 2s", 3), ("--every 0s", 40))
  with_tool(() => {
    expect run_command("run cue.json {option}").stdout.count("left    move") == rows
    expect run_command("run cue.json --every=-1s").exit_code == 2
  })
}

test "a timeline that can't be written doesn't keep the others from stopping" with scenarios {
  Stage.plan_trouble(0, 15, :fault)
  with_tool(() => {
    process = start_command("run cue.json")
    process.close_output()
    expect process.wait_for_exit(5s) == 3 and process.stderr().contains("the timeline was lost")
    expect stage.is_stopped(1) and stage.is_stopped(2)
  })
}

test "wherever the runner is held up, it blames no axis and doesn't rush to catch up"
    with scenarios {
  // A fake's calls would otherwise take 2 ms, which is too long for a poll that doesn't wait.
  sim.set_max_delay(0ms)
  Stage.plan_hold_up(each(0..60))
  with_tool(() => {
    result = run_sample()
    expect result.exit_code == 0 and not result.stdout.contains("faulted")
    for winch in 0..3 { expect stage.pauses(winch).min() == 100ms }
  })
}

test "wherever the runner is held up, no cue position follows a fault that's waiting"
    with scenarios {
  sim.set_max_delay(0ms)
  Stage.plan_hold_up(each(0..60))
  Stage.plan_trouble(0, 3, :fault)
  with_tool(() => {
    expect run_sample().stdout.count("faulted") == 1
    for winch in 0..3 { expect stage.count(winch, "move") == 3 }
    expect stage.is_stopped(1) and stage.is_stopped(2)
  })
}

test "wherever the runner is held up, no cue position follows a signal that's waiting"
    with scenarios {
  sim.set_max_delay(0ms)
  Stage.plan_hold_up(each(0..60))
  with_tool(() => {
    process = start_command("run cue.json")
    for _ in 0..100 {
      if Stage.awaits_hold_up() { wait(50ms) }
    }

    expect not Stage.awaits_hold_up()
    wait(1s)
    moves = stage.count(0, "move")
    process.signal(:term)
    expect process.wait_for_exit(10s) == 1 and not process.stdout().contains("faulted")
    for winch in 0..3 {
      expect stage.count(winch, "move") == moves and stage.is_stopped(winch)
    }
  })
}

// Runs a cue that has to be stopped, and returns what's printed.
fn run_to_a_stop(draft: CueDraft) -> Text {
  // A fake's calls would otherwise take 2 ms, which would show in the times.
  sim.set_max_delay(0ms)
  write_cue(draft)
  result = run_command("run cue.json")
  expect result.exit_code == 1 and result.stderr == ""
  result.stdout
}

test "a jammed axis faults once it's beyond its tolerance" with scenarios {
  axes = [
    AxisDraft { name: "a", tolerance_mm: 45, arguments: ["--jam-at", "2"] },
    AxisDraft { name: "b" },
  ]
  with_tool(() => {
    expect run_to_a_stop(CueDraft { axes }).ends_with("""
      The cue was stopped.
      a faulted at 0.401 s and was killed: it reported 30.000 mm at tick 5, when sent to 90.000 mm.
      b stopped at 100.000 mm.
      a was at most 60.000 mm from its commands, at tick 5, and last reported 30.000 mm.

      """)
    expect Exec.signals == [:kill] and Exec.stdin_of(child(0)).ends_with("move 5 90\n")
  })
}

test "a piece that goes out of line stops every axis, and kills none" with scenarios {
  axes = [AxisDraft { name: "a", arguments: ["--jam-at", "2"] }, AxisDraft { name: "b" }]
  with_tool(() => {
    timeline = run_to_a_stop(CueDraft { axes, pieces: [piece("truss", "a b", tolerance_mm: 45)] })
    expect timeline.lines().filter(line => line.contains("OUT OF LINE"))
      == [" 0.401        truss                                                 OUT OF LINE"]
    expect timeline.ends_with("""
       0.501     6  a      stop         100.000     100.000       30.000  stop begins
       0.501     6  b      stop         100.000     100.000      100.000  stop begins
       0.601     7  a      stop         100.000       0.000       30.000  stopped
       0.601     7  b      stop         100.000       0.000      100.000  stopped

      The cue was stopped.
      truss went out of line at tick 5.
      a stopped at 100.000 mm.
      b stopped at 100.000 mm.
      a was at most 70.000 mm from its commands, at tick 6, and last reported 30.000 mm.
      b was at most 0.000 mm from its commands, at tick 0, and last reported 100.000 mm.
      truss was at most 70.000 mm out of line, at tick 6.

      """)
    expect Exec.signals.is_empty()
  })
}

test "a piece's figure includes the stop, which doesn't put it out of line" with scenarios {
  axes = [
    AxisDraft { name: "a" },
    AxisDraft { name: "b", deceleration_mm_s2: 2000 },
    faulting_axis("c", 5),
  ]

  with_tool(() => {
    timeline = run_to_a_stop(CueDraft { axes, pieces: [piece("truss", "a b c")] })
    expect not timeline.contains("OUT OF LINE") and timeline.ends_with("""
      The cue was stopped.
      a stopped at 100.000 mm.
      b stopped at 90.000 mm.
      c faulted at 0.401 s and was killed: it reported "rehearsed fault".
      a was at most 0.000 mm from its commands, at tick 0, and last reported 100.000 mm.
      b was at most 0.000 mm from its commands, at tick 0, and last reported 90.000 mm.
      c was at most 0.000 mm from its commands, at tick 0, and last reported 70.000 mm.
      truss was at most 30.000 mm out of line, at tick 6.

      """)
  })
}

test "an axis that never answered has no figure, and its piece has it at from_mm" with scenarios {
  axes = [
    AxisDraft { name: "a", tolerance_mm: 1, arguments: ["--fault-at", "0"] },
    AxisDraft { name: "b" },
  ]
  with_tool(() => {
    expect run_to_a_stop(CueDraft { axes, pieces: [piece("truss", "a b")] }).ends_with("""
      b stopped at 0.000 mm.
      b was at most 0.000 mm from its commands, at tick 0, and last reported 0.000 mm.
      truss was at most 0.000 mm out of line, at tick 0.

      """)
  })
}

// Gives each axis a meter of travel each way, so that no soft limit shortens a stop.
fn with_room(axes: [AxisDraft]) -> List<AxisDraft> {
  axes.map(axis => AxisDraft { ..axis, min_mm: -1000, max_mm: 1000 })
}

// The stop commands that a simulator got, each as its tick and its position.
fn stops_in(input: Str) -> Text {
  input.lines().filter_map(line => line.strip_prefix("stop ")).join(", ")
}

test "with stop_ms, winches of different makes come to rest together" with scenarios {
  axes = [
    AxisDraft { name: "a" },
    AxisDraft { name: "b", deceleration_mm_s2: 2000 },
    faulting_axis("c", 5),
  ]
  draft = CueDraft { stop_ms: 400, axes: with_room(axes), pieces: [piece("truss", "a b")] }
  with_tool(() => {
    expect run_to_a_stop(draft).ends_with("""
      The cue was stopped.
      a stopped at 120.000 mm.
      b stopped at 120.000 mm.
      c faulted at 0.401 s and was killed: it reported "rehearsed fault".
      a was at most 0.000 mm from its commands, at tick 0, and last reported 120.000 mm.
      b was at most 0.000 mm from its commands, at tick 0, and last reported 120.000 mm.
      truss was at most 0.000 mm out of line, at tick 0.

      """)
    for index in 0..2 {
      expect stops_in(Exec.stdin_of(child(index))) == "6 105, 7 115, 8 120, 9 120"
    }
  })
}

test "an even stop's steps are rounded toward zero, to a nanometer" with scenarios {
  axes = [
    faulting_axis("a", 5),
    AxisDraft { name: "b", from_mm: 500, to_mm: 180, deceleration_mm_s2: 2000 },
  ]
  with_tool(() => {
    _ = run_to_a_stop(CueDraft { stop_ms: 300, axes: with_room(axes) })
    expect stops_in(Exec.stdin_of(child(1))) == "6 293.333334, 7 280.000001, 8 280.000001"
  })
}

test "a fault during an even stop doesn't begin the count again" with scenarios {
  axes = [faulting_axis("a", 1), AxisDraft { name: "b" }, faulting_axis("c", 3)]
  with_tool(() => {
    _ = run_to_a_stop(CueDraft { stop_ms: 400, axes: with_room(axes) })
    expect stops_in(Exec.stdin_of(child(1))) == "2 17.5, 3 22.5, 4 25, 5 25"
      and stops_in(Exec.stdin_of(child(2))) == "2 17.5, 3 22.5"
  })
}

test "with stop_ms, an axis that's at rest still gets one stop command" with scenarios {
  axes = [
    faulting_axis("a", 5),
    AxisDraft { name: "b", from_mm: 50, to_mm: 50 },
    AxisDraft { name: "c" },
  ]
  with_tool(() => {
    _ = run_to_a_stop(CueDraft { stop_ms: 400, axes: with_room(axes) })
    expect stops_in(Exec.stdin_of(child(1))) == "6 50"
      and stops_in(Exec.stdin_of(child(2))) == "6 105, 7 115, 8 120, 9 120"
  })
}

test "a piece that goes out of line brings an even stop" with scenarios {
  axes = [AxisDraft { name: "a", arguments: ["--jam-at", "2"] }, AxisDraft { name: "b" }]
  pieces = [piece("truss", "a b", tolerance_mm: 45)]
  with_tool(() => {
    _ = run_to_a_stop(CueDraft { stop_ms: 500, axes: with_room(axes), pieces })
    for index in 0..2 {
      expect stops_in(Exec.stdin_of(child(index))) == "6 106, 7 118, 8 126, 9 130, 10 130"
    }
  })
}

test "stop_ms doesn't touch a cue that's completed, and a bad one starts nothing" with scenarios {
  axes = [AxisDraft { name: "a" }, AxisDraft { name: "b" }]
  with_tool(() => {
    for stop_ms in [450, 0] {
      write_file("bad.json", CueDraft { stop_ms, axes: with_room(axes) }.text())
      result = run_command("run bad.json")
      expect result.exit_code == 2 and result.stdout == "" and result.stderr.contains("stop_ms")
    }

    expect Exec.calls.is_empty()
    write_cue(CueDraft { stop_ms: 400, axes: with_room(axes) })
    expect run_command("run cue.json").exit_code == 0 and stops_in(Exec.stdin_of(child(1))) == ""
  })
}

test "silence or a signal brings an even stop, which keeps time" with scenarios {
  is_silent = each(true, false)
  if is_silent { Stage.plan_trouble(0, 13, :silence) }
  with_tool(() => always(stage.is_safe, () => {
    write_cue(CueDraft { ..sample, stop_ms: 2000 })
    process = start_command("run cue.json")
    wait(1450ms)
    if not is_silent { process.signal(:int) }
    expect process.wait_for_exit(5s) == 1
    for winch in 1..3 {
      expect stage.count(winch, "move") == 15 and stage.count(winch, "stop") == 20
      expect stage.is_stopped(winch) and stage.kept_time(winch)
    }
  }))
}

test "a stop_ms that would break a limit gives way to the nearest that doesn't" with scenarios {
  // Axis a needs two ticks to stop from 20 mm a tick, and there's room for eight.
  (stop_ms, stops) = each(
    (100, "6 100, 7 100"),
    (86_400_000, "6 107.5, 7 122.5, 8 135, 9 145, 10 152.5, 11 157.5, 12 160, 13 160"),
  )

  axes = [
    AxisDraft { name: "a" },
    AxisDraft { name: "b", deceleration_mm_s2: 2000 },
    faulting_axis("c", 5),
  ]
  with_tool(() => {
    _ = run_to_a_stop(CueDraft { stop_ms, axes })
    for index in 0..2 { expect stops_in(Exec.stdin_of(child(index))) == stops }
  })
}

test "axes stay together when every even stop would end past a soft limit" with scenarios {
  // Axis a needs three ticks, and that would end at 143.000001 mm.
  axes = [
    AxisDraft { name: "a", to_mm: 143, max_mm: 143 },
    AxisDraft { name: "b", to_mm: 143, max_mm: 143, deceleration_mm_s2: 2000 },
    AxisDraft { name: "c", to_mm: 143, max_mm: 143, arguments: ["--fault-at", "7"] },
  ]

  with_tool(() => {
    _ = run_to_a_stop(CueDraft { ramp_ms: 300, stop_ms: 300, axes })
    for index in 0..2 {
      expect stops_in(Exec.stdin_of(child(index))) == "8 136.190477, 9 143, 10 143"
    }
  })
}

// Axis a is at its deceleration limit, b ends on its soft limit, and c faults as they begin to
// slow.
const steep_truss = CueDraft {
  tick_ms: 20,
  duration_ms: 4000,
  ramp_ms: 1400,
  stop_ms: 1400,
  axes: [
    AxisDraft { name: "a", to_mm: 3640, max_mm: 9000, deceleration_mm_s2: 1000 },
    AxisDraft { name: "b", to_mm: 3631, max_mm: 3631, deceleration_mm_s2: 3000 },
    faulting_axis("c", 130),
  ],
}

test "axes of different speeds rest together when no even stop is quite safe" with scenarios {
  with_tool(() => {
    expect run_to_a_stop(steep_truss).contains("""
      The cue was stopped.
      a stopped at 3640.000 mm.
      b stopped at 3631.000 mm.
      """)
    expect Exec.stdin_of(child(0)).ends_with("stop 199 3640\nstop 200 3640\n")
    expect Exec.stdin_of(child(1)).ends_with("stop 199 3631\nstop 200 3631\n")
  })
}

const forest: [u8] = embed "../examples/forest.json"

test "the report says when stop_ms wasn't kept, and whose limit that was" with scenarios {
  (stop_ms, change) = each(
    (100, "lengthened from 100 ms to 1200 ms by upstage's deceleration limit"),
    (10_000, "shortened from 10000 ms to 2900 ms by downstage's soft limit"),
  )

  with_tool(() => {
    expect run_to_a_stop(CueDraft { ..json.decode_strict<CueDraft>(forest), stop_ms })
      .contains("The cue was stopped.\nThe stop was {change}.\nupstage stopped at")
  })
}

test "a stop that's lengthened may be trimmed too" with scenarios {
  axes = [
    AxisDraft { name: "a", to_mm: 280, max_mm: 1000 },
    AxisDraft { name: "b", to_mm: 262, max_mm: 262, deceleration_mm_s2: 4000 },
    faulting_axis("c", 7),
  ]

  with_tool(() => {
    expect run_to_a_stop(CueDraft { duration_ms: 1100, ramp_ms: 400, stop_ms: 100, axes })
      .contains("\nThe stop was lengthened from 100 ms to 400 ms by a's deceleration limit.\n")
    expect stops_in(Exec.stdin_of(child(1))) == "8 233.928572, 9 252.642858, 10 262, 11 262"
  })
}

test "a shortened stop is put down to the first axis that lacks the room" with scenarios {
  axes = [AxisDraft { name: "a", max_mm: 1000 }, AxisDraft { name: "b" }, faulting_axis("c", 5)]
  with_tool(() => {
    expect run_to_a_stop(CueDraft { stop_ms: 2000, axes })
      .contains("\nThe stop was shortened from 2000 ms to 800 ms by b's soft limit.\n")
    expect stops_in(Exec.stdin_of(child(0)))
      == "6 107.5, 7 122.5, 8 135, 9 145, 10 152.5, 11 157.5, 12 160, 13 160"
  })
}

test "only the axes that survive to the stop's first tick can change its length" with scenarios {
  (tick, stops) = each((5, "6 90"), (6, "6 100, 7 100"))
  axes = [
    faulting_axis("a", tick),
    AxisDraft { name: "b", deceleration_mm_s2: 2000 },
    faulting_axis("c", 5),
  ]
  with_tool(() => {
    _ = run_to_a_stop(CueDraft { stop_ms: 100, axes: with_room(axes) })
    expect stops_in(Exec.stdin_of(child(1))) == stops
  })
}

type Tick = Int where 0 <= it <= 45
type StopLength = Int where 1 <= it <= 30
data Mishap { winch: WinchId, tick: Tick, trouble: Trouble }

// Checks what the winches received against how the runner says that the run ended.
fn expect_orderly_end(result: CommandResult) {
  is_complete = Stage.output().ends_with("The cue was completed.\n")
  var move_counts = Set<Int>()
  for winch, name in ["left", "middle", "right"] {
    if Stage.output().contains("\n{name} faulted") { continue }
    expect if is_complete { stage.count(winch, "move") == 40 } else { stage.is_stopped(winch) }
    move_counts.add(stage.count(winch, "move"))
  }

  expect move_counts.size <= 1
  is_lost = result.stderr.contains("the timeline was lost")
  expect result.exit_code == if is_lost { 3 } else if is_complete { 0 } else { 1 }
}

test "whatever goes wrong with however many axes, the rest are stopped safely" (
  mishaps: [Mishap; 3],
  stop_ticks: StopLength?,
) with scenarios {
  for mishap in mishaps {
    Stage.plan_trouble(mishap.winch, mishap.tick, mishap.trouble)
  }

  with_tool(() => {
    write_cue(CueDraft { ..sample, stop_ms: stop_ticks.map(ticks => ticks * 100) })
    result = run_sample()
    expect_orderly_end(result)
    expect (result.exit_code == 1) == mishaps.any(mishap => mishap.tick <= 40)
    for winch, name in ["left", "middle", "right"] {
      ticks = Stage.received(winch).size
      met_trouble = mishaps.any(mishap => mishap.winch == winch and mishap.tick < ticks)
      expect result.stdout.contains("\n{name} faulted") == met_trouble
    }
  })
}

const sample_truss = CueDraft {
  ..sample,
  axes: [AxisDraft { ..left, tolerance_mm: 3 }, middle, right],
  pieces: [piece("truss", "left middle right", tolerance_mm: 2)],
}

type CueTick = Int where 0 <= it <= 40
type Slip = Int where -4 <= it <= 4

test "however the winches slip at once, a broken tolerance makes the next tick a stop" (
  tick: CueTick,
  slips: [Slip; 3],
) with scenarios {
  for winch, slip in slips {
    Stage.plan_slip(winch, tick, stage.Length.units(slip * 1_000_000))
  }

  is_out_of_line = slips.any(one => slips.any(other => one - other > 2))
  has_strayed = slips[0].abs() > 3
  is_stopped = is_out_of_line or has_strayed
  with_tool(() => {
    write_cue(sample_truss)
    result = run_sample()
    expect result.exit_code == if is_stopped { 1 } else { 0 }
    expect result.stdout.contains("truss went out of line at tick {tick}.") == is_out_of_line
    expect result.stdout.count("faulted") == if has_strayed { 1 } else { 0 }
    for winch in 0..3 {
      expect stage.count(winch, "move") == if is_stopped { tick } else { 40 }
      expect stage.is_stopped(winch) == (is_stopped and not (winch == 0 and has_strayed))
    }
  })
}

table late_explanation(deed: Deed) -> Str? {
  :nothing or :grumble => none
  :fault               => `it reported "brake not set".`
  :nonsense            => `it sent "goodbye", which isn't a reply.`
  :answer              => "it answered tick 99 out of turn."
  :mumble              => `it reported "with no line ending".`
  :flood               => "it sent a line that's too long."
  :crash               => "its simulator exited with code 9."
}

// For how many hundredths of a second a winch should outlive its input.
fn lifetime(parting: Parting) -> Int {
  stays = parting.lingers and parting.deed is :nothing | :grumble | :mumble
  if stays { 100 } else { min(parting.after, 100) }
}

type Ending = completed | interrupted | faulted

test "whatever the simulators do in their last second counts, however the cue ended" (
  partings: [Parting; 3],
  ending: Ending,
) with scenarios {
  sim.set_max_delay(0ms)
  for winch, parting in partings { Stage.plan_parting(winch, parting) }
  if ending is :faulted { Stage.plan_trouble(0, 15, :fault) }
  with_tool(() => always(stage.is_safe, () => {
    process = start_command("run cue.json")
    wait(1450ms)
    if ending is :interrupted { process.signal(:int) }
    exit_code = process.wait_for_exit(4s)

    var is_completed = ending is :completed
    for winch, name in ["left", "middle", "right"] {
      parting = partings[winch]
      var reason = if parting.after <= 100 { late_explanation(parting.deed) } else { none }
      if winch == 0 and ending is :faulted {
        reason = explanation(:fault)
      } else {
        expect Stage.lingered(winch) == lifetime(parting)
        expect if ending is :completed {
          Stage.received(winch).size == 41
        } else {
          stage.is_stopped(winch)
        }
      }

      line = process.stdout().lines().first_where(line => line.starts_with("{name} faulted at"))
      expect line.map(text => text.cut_text("was killed: ").1 else "") == reason
      if reason is not none { is_completed = false }
    }

    expect exit_code == if is_completed { 0 } else { 1 }
    expect process.stdout().contains("The cue was completed.") == is_completed
  }))
}

test "no delay, crash or order of events makes a command unsafe" with scenarios {
  Stage.plan_trouble(1, 4, each(Trouble.fault, Trouble.silence))
  with_tool(() => {
    result = always(stage.is_safe, () => simulate(() => run_command("run cue.json")))

    // If the simulation killed the runner itself, nothing was left to send a stop.
    if result.exit_code == 137 { return }
    if result.exit_code == 2 {
      // The cue file couldn't be read, or a simulator couldn't be started.
      expect result.stderr.ends_with("the system reported an error\n")
        and Stage.receive never called
    } else if result.exit_code == 143 {
      // SIGTERM came while the cue was still being read.
      expect Exec.calls.is_empty()
    } else {
      expect_orderly_end(result)
    }
  })
}
