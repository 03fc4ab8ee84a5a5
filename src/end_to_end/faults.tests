// A fault kills its axis, and brings the others to a stop.
import sim
import server/scenarios { CommandResult, run_command, start_command, wait }
import ../drafts { AxisDraft, CueDraft, faulting_axis }
import ../main { run_sample, run_to_a_stop, sent_to, stops_sent_to, with_tool, write_cue }
import ../samples { left, middle, right, sample }
import ../stage { Stage, Trouble, WinchId }

with scenarios
with Stage = stage.new_rig()

table explanation(trouble: Trouble) -> Str {
  :fault                 => `it reported "slack line".`
  :silence or :slow_down => "it gave no answer within 250 ms."
  :exit                  => "its simulator exited with code 7."
  :quit                  => "its simulator exited with code 0."
  :nonsense              => `it sent "hello", which isn't a reply.`
  :flood                 => "it sent a line that's too long."
  :repeat                => "it answered tick 15 out of turn."
  :skip                  => "it answered tick 16 out of turn."
}

type Tick = Int where 0 <= it <= 45
type StopLength = Int where 1 <= it <= 30
data Mishap { winch: WinchId, tick: Tick, trouble: Trouble }

// Checks what the winches received against how the runner says that the run ended.
fn expect_orderly_end(result: CommandResult) {
  is_complete = Stage.output().ends_with("The cue was completed.\n")
  var move_counts = Set<Int>()
  for winch, name in ["left", "middle", "right"] {
    if Stage.output().contains("\n{name} faulted") { continue }
    expect if is_complete { stage.count(winch, "move") == 40 } else { stage.is_stopped(winch) }
    move_counts.add(stage.count(winch, "move"))
  }

  expect move_counts.size <= 1
  is_lost = result.stderr.contains("the timeline was lost")
  expect result.exit_code == if is_lost { 3 } else if is_complete { 0 } else { 1 }
}

test "each kind of trouble kills that axis and stops the others" {
  trouble = each(Trouble.all)
  Stage.plan_trouble(0, 15, trouble)
  with_tool(() => {
    result = run_sample()
    expect result.exit_code == 1 and result.stdout.contains("was killed: {explanation(trouble)}")
    expect stage.count(0, "stop") == 0
    if trouble is not :exit | :quit { expect Exec.signals.has(:kill) }

    // Two more ticks pass during the left axis's silence window.
    last_move = if trouble is :silence | :slow_down { 17 } else { 15 }
    expect stage.count(1, "move") == last_move and stage.count(2, "move") == last_move
    expect stage.count(1, "stop") == 2 and stage.count(2, "stop") == 4
    expect stage.is_stopped(1) and stage.is_stopped(2)

    // The stop begins on the next tick, and keeps the cue's pace.
    expect stage.kept_time(1) and stage.kept_time(2)
  })
}

test "a silence window that ends on a tick makes that tick a stop" {
  // A fake's calls would otherwise take 2 ms, so a window could end as the runner looks for
  // signals.
  sim.set_max_delay(0ms)
  (window_ms, last_move) = each((100, 15), (299, 17), (300, 17), (301, 18))
  axes = [AxisDraft { ..left, silence_ms: window_ms }, middle, right]
  Stage.plan_trouble(0, 15, :silence)
  with_tool(() => {
    write_cue(CueDraft { ..sample, axes })
    expect run_sample().stdout.contains("it gave no answer within {window_ms} ms.")
    for winch in 0..3 { expect stage.count(winch, "move") == last_move }
    expect stage.count(0, "stop") == 0 and stage.is_stopped(1) and stage.is_stopped(2)
  })
}

test "cue positions go on until a silence window ends" {
  axes = [
    AxisDraft { name: "a", deceleration_mm_s2: 40 },
    AxisDraft {
      name: "b",
      deceleration_mm_s2: 40,
      silence_ms: 750,
      arguments: ["--silent-at", "3"],
    },
  ]

  with_tool(() => {
    _ = run_to_a_stop(CueDraft { tick_ms: 500, duration_ms: 5000, ramp_ms: 1000, axes })
    expect sent_to(0)
      == "start 0 0\nmove 1 10\nmove 2 30\nmove 3 50\nmove 4 70\nstop 5 80\nstop 6 80\n"
  })
}

test "trouble during startup keeps the cue from beginning" {
  Stage.plan_trouble(0, 0, each(Trouble.fault, Trouble.silence, Trouble.quit))
  with_tool(() => {
    expect run_sample().exit_code == 1 and Stage.received(0).size == 1
    for winch in 1..3 {
      expect Stage.received(winch).map(got => got.verb) == ["start", "stop"]
    }
  })
}

test "after a fault at startup, the others are stopped where they began" {
  with_tool(() => {
    _ = run_to_a_stop(CueDraft { axes: [AxisDraft { name: "a" }, faulting_axis("b", 0)] })
    expect sent_to(0) == "start 0 0\nstop 1 0\n"
  })
}

test "after an answer out of turn, an axis that's going down stops at its own limit" {
  Stage.plan_trouble(1, 5, :skip)
  axes = [
    AxisDraft { name: "a", from_mm: 160, to_mm: 0, deceleration_mm_s2: 60 },
    AxisDraft { name: "b", deceleration_mm_s2: 40, program: "winch", arguments: ["1"] },
  ]

  with_tool(() => {
    _ = run_to_a_stop(CueDraft { tick_ms: 500, duration_ms: 5000, ramp_ms: 1000, axes })
    expect stops_sent_to(0) == "6 65, 7 65"
  })
}

test "a faulted axis is dead, and is sent nothing, while the others are stopping" {
  Stage.plan_trouble(1, 15, :fault)
  with_tool(() => {
    process = start_command("run cue.json")
    wait(1490ms)
    expect Exec.signals == [:kill] and stage.count(0, "stop") == 0
    expect process.wait_for_exit(5s) == 1 and Exec.signals == [:kill]
    expect sent_to(1).ends_with("move 15 1475\n") and process.stderr() == ""
  })
}

test "every other axis has stopped before the fault is reported" {
  Stage.plan_trouble(1, 15, each(Trouble.fault, Trouble.silence))
  with_tool(() => { _ = run_sample() })
  expect Stage.see_output called
  expect before Stage.see_output {
    Stage.come_to_rest(0) called and Stage.come_to_rest(2) called
  }
}

test "whatever goes wrong with however many axes, the rest are stopped safely" (
  mishaps: [Mishap; 3],
  stop_ticks: StopLength?,
) {
  for mishap in mishaps {
    Stage.plan_trouble(mishap.winch, mishap.tick, mishap.trouble)
  }

  with_tool(() => {
    write_cue(CueDraft { ..sample, stop_ms: stop_ticks.map(ticks => ticks * 100) })
    result = run_sample()
    expect_orderly_end(result)
    expect (result.exit_code == 1) == mishaps.any(mishap => mishap.tick <= 40)
    for winch, name in ["left", "middle", "right"] {
      ticks = Stage.received(winch).size
      met_trouble = mishaps.any(mishap => mishap.winch == winch and mishap.tick < ticks)
      expect result.stdout.contains("\n{name} faulted") == met_trouble
    }
  })
}

test "no delay, crash or order of events makes a command unsafe" {
  Stage.plan_trouble(1, 4, each(Trouble.fault, Trouble.silence))
  with_tool(() => {
    result = always(stage.is_safe, () => simulate(() => run_command("run cue.json")))

    // If the simulation killed the runner itself, nothing was left to send a stop.
    if result.exit_code == 137 { return }
    if result.exit_code == 2 {
      // The cue file couldn't be read, or a simulator couldn't be started.
      expect result.stderr.ends_with("the system reported an error\n")
        and Stage.receive never called
    } else if result.exit_code == 143 {
      // SIGTERM came while the cue was still being read.
      expect Exec.calls.is_empty()
    } else {
      expect_orderly_end(result)
    }
  })
}
