// Runs the real main on a simulated machine. The tests here are of its command line and exit codes,
// and end_to_end/ has a file for each other subject, which uses these helpers.
import exec
import sim
import server/scenarios { CommandResult, run_command, start_command, write_file }
import ./drafts { AxisDraft, CueDraft, piece }
import ./samples { left, middle, right, sample }
import ./stage { Stage }

with scenarios
with Stage = stage.new_rig()

// Plays a scene on a machine that has the tool, the winches, and the sample cue as cue.json.
pub fn with_tool(scene: fn()) {
  scenarios.run(
    () => with Stdout = (stage.Audience {}), Clock = (stage.FreezingClock {}) { main() },
    autostart: false,
    files: [("cue.json", sample.text())],
    other_programs: name => if name == "winch" { stage.winch_main() } else { own_child_main() },
    scene,
  )
}

// The simulated machine can't pass on pipes in `extra_fds`, so a gatherer would have none to read.
// The scripts in test/ run real ones.
fn own_child_main() -> u8 {
  if Env.args()[0] == "gather" { 0 } else { main() }
}

// Replaces the sample cue.
pub fn write_cue(draft: CueDraft) { write_file("cue.json", draft.text()) }

pub fn run_sample() -> CommandResult { always(stage.is_safe, () => run_command("run cue.json")) }

// Runs a cue that has to be stopped, and returns what's printed.
pub fn run_to_a_stop(draft: CueDraft) -> Text {
  // A fake's calls would otherwise take 2 ms, which would show in the times.
  sim.set_max_delay(0ms)
  write_cue(draft)
  result = run_command("run cue.json")
  expect result.exit_code == 1 and result.stderr == ""
  result.stdout
}

// All that an axis's simulator got. The relay and a gatherer are started ahead of the simulators.
pub fn sent_to(axis: Int) -> Text { Exec.stdin_of(axis + 2) }

// The stop commands that it got, each as its tick and its position.
pub fn stops_sent_to(axis: Int) -> Text {
  sent_to(axis).lines().filter_map(line => line.strip_prefix("stop ")).join(", ")
}

test "a cue with no trouble takes every axis to its target" {
  with_tool(() => {
    result = run_sample()
    expect result.exit_code == 0 and result.stderr == ""
    expect result.stdout.ends_with("\nThe cue was completed.\n")
    for winch, target in ["3000.000000", "500.000000", "750.000000"] {
      expect stage.count(winch, "move") == 40 and stage.count(winch, "stop") == 0
      expect Stage.received(winch)[40].position.text() == target and stage.kept_time(winch)
    }
  })
}

test "a cue that can't be run starts no motion" {
  with_tool(() => {
    expect run_command("run x")
      == CommandResult { exit_code: 2, stderr: "cue-runner: \"x\": no such file or folder\n" }

    too_far = CueDraft { ..sample, axes: [left, middle, AxisDraft { ..right, to_mm: 751 }] }
    write_file("bad.json", too_far.text())
    expect run_command("run bad.json") == CommandResult {
      exit_code: 2,
      stderr: "cue-runner: bad.json: right: from_mm and to_mm must be between min_mm and max_mm\n",
    }

    axes = [AxisDraft { name: "a" }, AxisDraft { name: "b" }]
    write_file("bad.json", CueDraft { axes, pieces: [piece("truss", "a c")] }.text())
    expect run_command("run bad.json")
      == CommandResult { exit_code: 2, stderr: "cue-runner: bad.json: truss: no axis is named c\n" }

    expect Exec.calls.is_empty()

    Exec.register("winch", exec.Script { runnable: false }, ["2"])
    expect run_command("run cue.json") == CommandResult {
      exit_code: 2,
      stderr: "cue-runner: can't start the simulator for right: it isn't a program\n",
    }

    expect Stage.receive never called
  })
}

test "a cue that's only just too steep, or too long for a soft limit, is refused" {
  (unsafe, reason) = each(
    (AxisDraft { name: "b", deceleration_mm_s2: 999 }, "too steep"),
    (AxisDraft { name: "b", to_mm: 160.000001, deceleration_mm_s2: 2000 }, "max_mm"),
  )

  with_tool(() => {
    write_cue(CueDraft { axes: [AxisDraft { name: "a" }, unsafe] })
    result = run_command("run cue.json")
    expect result.exit_code == 2 and result.stdout == "" and result.stderr.contains(reason)
  })
}

test "the timeline has a row every half second, unless it's told otherwise" {
  // Left has a row for its first tick, and then for each whole interval.
  (option, rows) = each(("", 9), ("--every 2s", 3), ("--every 0s", 40))
  with_tool(() => {
    expect run_command("run cue.json {option}").stdout.count("left    move") == rows
    expect run_command("run cue.json --every=-1s").exit_code == 2
  })
}

test "a timeline that can't be written doesn't keep the others from stopping" {
  Stage.plan_trouble(0, 15, :fault)
  with_tool(() => {
    process = start_command("run cue.json")
    process.close_output()
    expect process.wait_for_exit(5s) == 3 and process.stderr().contains("the timeline was lost")
    expect stage.is_stopped(1) and stage.is_stopped(2)
  })
}
