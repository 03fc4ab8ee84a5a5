// These tests give the simulators scripts to play, in simulated time.
import exec { FakeExec, FakeStreams, Script, ScriptStep, Scripts }
import sim
import ./samples { sample_cue }

with Exec, Scripts = FakeExec.new(), Net = FakeStreams.new()

// A pipe for each of the sample cue's axes to log to.
fn sample_logs() -> List<Conn> {
  List.filled_by(3, _ => {
    :ok(_, log) = Exec.pipe() else panic("a fake pipe can be made")
    log
  })
}

// Starts the sample cue's axes. The middle one plays `script`, and the others read their input.
pub fn start_with(script: Script) -> Simulators {
  // A fake's calls would otherwise take 2 ms, which is too long for a poll that doesn't wait.
  sim.set_max_delay(0ms)
  Exec.register("winch", Script { steps: [:read_to_end] }, ["0"])
  Exec.register("winch", script, ["1"])
  Exec.register("winch", Script { steps: [:read_to_end] }, ["2"])
  Simulators.start(sample_cue().axes, sample_logs())
}

fn start_playing(steps: [ScriptStep]) -> Simulators { start_with(Script { steps }) }

// Lets time pass without looking at the simulators, as when the runner is held up.
fn be_held_up(time: Duration) { expect tasks.sleep(time) is :woke }

// All that the middle simulator says in its first second.
fn observations_of(script: Script) -> List<Observation> {
  var simulators = start_with(script), observations = List<Observation>()
  for _ in 0..100 {
    be_held_up(10ms)
    observations.append(simulators.collect()[1])
  }

  observations
}

test "collect finds a reply that came while nobody was waiting, and doesn't wait for one" {
  var simulators = start_playing([:sleep(1s), :stdout("at 0 5\n"), :read_to_end])

  // In a simulation, even the shortest wait takes a millisecond.
  began = Clock.monotonic()
  expect simulators.collect() == [[], [], []] and Clock.monotonic() == began + 1ms
  be_held_up(2s)
  expect simulators.collect() == [[], [:answer(0, 5_000_000)], []]
  expect simulators.collect() == [[], [], []]
}

test "collect finds a fault that came after the reply that ended the wait" {
  var simulators =
    start_playing([:stdout("at 0 5\n"), :sleep(1s), :stdout("fault slack\n"), :read_to_end])
  simulators.wait()
  be_held_up(2s)
  expect simulators.collect() == [[], [:answer(0, 5_000_000), :fault(:reported("slack"))], []]
}

test "a reply may come in pieces, and end in CR LF" {
  steps: List<ScriptStep> = [
    :stdout("at 0"),
    :sleep(50ms),
    :stdout(" 5\r\nat 1"),
    :sleep(50ms),
    :stdout(" 6\n"),
    :read_to_end,
  ]
  expect observations_of(Script { steps }) == [:answer(0, 5_000_000), :answer(1, 6_000_000)]
}

test "until the input is closed, any exit is a fault, which comes after the simulator's last words" {
  code = each(0, 1, 255)
  expect observations_of(Script { code, steps: [:stdout("fault slack")] })
    == [:fault(:reported("slack")), :fault(:exited("exited with code {code}"))]
}

test "a reply may be 64 KiB long with its line ending, and no longer" {
  (size, observation) =
    each<(Int, Observation)>((65_536, :answer(0, 0)), (65_537, :fault(:line_too_long)))
  line = "at 0 0".pad_end(size - 1) + "\n"
  expect observations_of(Script { steps: [:stdout(line), :read_to_end] }).first() == observation
}

test "a kill ends just that simulator at once, even if it ignores signals" {
  var simulators = start_with(Script { steps: [:sleep(1h)], ignores_signals: true })
  simulators.kill(1)
  be_held_up(1ms)
  expect simulators.collect() == [[], [:fault(:exited("was stopped"))], []]
}

test "flush writes each command to its own simulator, even just after a kill" {
  var simulators = start_playing([:read_to_end])
  simulators.kill(0)
  for index in 1..3 {
    simulators.send(index, Command { kind: :stop, tick: index, position: 0 })
  }

  simulators.flush()
  be_held_up(1ms)
  expect [0, 1, 2].map(index => Exec.stdin_of(index)) == ["", "stop 1 0\n", "stop 2 0\n"]
}

test "a look ends, even while a simulator has more to say" {
  // Each line is a kilobyte, so this is many pipefuls.
  chatter = ("at 0 0".pad_end(1023) + "\n").repeat(1000)
  var simulators = start_playing([:stdout(chatter), :read_to_end])
  expect 0 < simulators.collect()[1].size <= 3 * 64
}

// How a simulator's output comes to an end. The last two are in its second to exit.
type Cutoff = exit_in_cue | exit_at_end | time_up

test "wherever output is cut off, only its whole lines are answers, and the first fault is the cause" {
  last_line = each("at 1 90.5\r", "fault slack", "hello")
  fragment = last_line.first_bytes(each(0..=11))
  (cutoff, code) = (each(Cutoff.all), each(0, 9))
  ending: ScriptStep = match cutoff {
    :exit_in_cue => :sleep(1ms)
    :exit_at_end => :read_to_end
    :time_up => :sleep(1h)
  }

  var simulators = start_with(Script { code, steps: [:stdout("at 0 5\n{fragment}"), ending] })
  if cutoff is not :exit_in_cue { simulators.close_input() }
  var observations = List<Observation>()
  for look in 1..=5 {
    be_held_up(10ms)
    observations.append(simulators.collect(is_last: look == 5)[1])
  }

  cause: Observation? = if fragment.starts_with("fault") {
    :fault(:reported(fragment[5..].trim()))
  } else if cutoff is :exit_in_cue or (cutoff is :exit_at_end and code != 0) {
    :fault(:exited("exited with code {code}"))
  } else if fragment.is_empty() {
    none
  } else {
    :fault(:unreadable(fragment))
  }

  expect observations.filter(observation => observation is :answer(_, _)) == [:answer(0, 5_000_000)]
  expect observations.get(1) == cause
}
