import exec { FakeExec, FakeStreams, Script, Scripts }
import sim
import ./samples { sample_cue }
import ./simulators { start_with }

with Exec, Scripts = FakeExec.new(), Net = FakeStreams.new()

// Sees out simulators that are at rest, of which the middle one plays `script`.
fn see_out_with(script: Script) -> Rehearsal {
  var processes = start_with(script)
  var run = Rehearsal.new(sample_cue())
  run.interrupt(0s)
  for tick in 0..=1 {
    _ = run.advance(0s)
    for index in 0..3 { expect not run.review(index, [:answer(tick, 0)], 0s) }
  }

  began = Clock.monotonic()
  expect tasks.sleep(1m) is :woke
  see_out(edit run, edit processes, began)
  expect processes.are_gone()
  run
}

test "at the end, a simulator has a second to exit once its input is closed" {
  // In a simulation, the last look takes a millisecond.
  (lingering, expected) = each((0s, 1ms), (990ms, 991ms), (2h, 1001ms))
  began = Clock.monotonic()
  run = see_out_with(Script { steps: [:read_to_end, :sleep(lingering)], ignores_signals: true })
  expect Clock.monotonic() - began == 1m + expected
  expect Exec.signals.has(:kill) == (lingering > 1s)
  expect not run.axes.any(axis => axis.is_faulted())
}

test "a late fault is timed when it's read" {
  run = see_out_with(Script {
    steps: [:read_to_end, :sleep(300ms), :stdout("fault slack\n"), :sleep(1h)],
  })

  expect run.axes[1].failure?.at == 1m + 300ms
}
