// The runner itself is held up, at each of the places where it reads the clock.
import sim
import server/scenarios { start_command, wait }
import ../main { run_sample, with_tool }
import ../stage { Stage }

with scenarios
with Stage = stage.new_rig()

test "wherever the runner is held up, it blames no axis and doesn't rush to catch up" {
  // A fake's calls would otherwise take 2 ms, which is too long for a poll that doesn't wait.
  sim.set_max_delay(0ms)
  Stage.plan_hold_up(each(0..60))
  with_tool(() => {
    result = run_sample()
    expect result.exit_code == 0 and not result.stdout.contains("faulted")
    for winch in 0..3 { expect stage.pauses(winch).min() == 100ms }
  })
}

test "wherever the runner is held up, no cue position follows a fault that's waiting" {
  sim.set_max_delay(0ms)
  Stage.plan_hold_up(each(0..60))
  Stage.plan_trouble(0, 3, :fault)
  with_tool(() => {
    expect run_sample().stdout.count("faulted") == 1
    for winch in 0..3 { expect stage.count(winch, "move") == 3 }
    expect stage.is_stopped(1) and stage.is_stopped(2)
  })
}

test "wherever the runner is held up, no cue position follows a signal that's waiting" {
  sim.set_max_delay(0ms)
  Stage.plan_hold_up(each(0..60))
  with_tool(() => {
    process = start_command("run cue.json")
    for _ in 0..100 {
      if Stage.awaits_hold_up() { wait(50ms) }
    }

    expect not Stage.awaits_hold_up()
    wait(1s)
    moves = stage.count(0, "move")
    process.signal(:term)
    expect process.wait_for_exit(10s) == 1 and not process.stdout().contains("faulted")
    for winch in 0..3 {
      expect stage.count(winch, "move") == moves and stage.is_stopped(winch)
    }
  })
}
