// A signal brings every axis to a stop.
import sim
import unix
import server/scenarios { start_command, wait }
import ../main { with_tool }
import ../stage { Stage }

with scenarios
with Stage = stage.new_rig()

table Request | signal: unix.SignalKind {
  ctrl_c      | :int
  ctrl_z      | :tstp
  terminate   | :term
  hang_up     | :hup
}

type PauseMs = Int where 1 <= it <= 1300

test "a signal stops every axis, and a second one doesn't cut the stop short" {
  signal = each<unix.SignalKind>(:int, :term, :hup)
  with_tool(() => always(stage.is_safe, () => {
    process = start_command("run cue.json")
    wait(1450ms)
    process.signal(signal)
    wait(300ms)
    process.signal(signal)
    expect process.wait_for_exit(5s) == 1 and process.stdout().contains("It was interrupted at 1.4")
    for winch, stop_ticks in [10, 2, 4] {
      expect stage.count(winch, "move") == 15 and stage.count(winch, "stop") == stop_ticks
      expect stage.is_stopped(winch) and stage.kept_time(winch)
    }
  }))
}

test "however and whenever a stop is asked for, no axis misses a tick until it's at rest" (
  requests: [(PauseMs, Request); 3],
) {
  sim.set_max_delay(0ms)
  with_tool(() => always(stage.is_safe, () => {
    process = start_command("run cue.json")
    wait(50ms)
    var moves = List<Int>()
    for (pause, request) in requests {
      wait(1ms * pause)
      process.signal(request.signal)
      moves.push(stage.count(0, "move"))
    }

    expect process.wait_for_exit(5s) == 1
    expect process.stdout().contains("It was interrupted")
      and not process.stdout().contains("fault")
    for winch in 0..3 {
      expect stage.count(winch, "move") == moves[0] and stage.is_stopped(winch)
      expect stage.pauses(winch).all(pause => pause == 100ms)
    }
  }))
}

test "a signal during startup waits for the simulators, and then sends them only a stop" {
  Stage.plan_trouble(0, 0, :slow_down)
  Stage.plan_trouble(1, 0, :silence)
  with_tool(() => {
    process = start_command("run cue.json")
    wait(300ms)
    process.signal(:int)
    expect process.wait_for_exit(5s) == 1
    expect process.stdout().contains("it gave no answer within 2000 ms.")
    expect Stage.received(2).map(got => got.verb) == ["start", "stop"]
  })
}
