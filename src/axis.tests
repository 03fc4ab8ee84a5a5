import ./motion { Deviation }
import ./samples { sample_cue }

// The left axis, whose window is 250 ms, after it's been sent ticks 1 and 2 at 100 and 200 ms.
fn moving_axis(tolerance: Deviation? = none) -> Axis {
  sample = sample_cue()
  var axis = Axis.new(AxisPlan { ..sample.axes[0], tolerance }, sample.startup_window)
  expect not axis.review([:answer(0, 0)], 0s)
  for tick in 1..=2 { _ = axis.follow(sample.profile, tick, 100ms * tick) }
  axis
}

test "an axis has the startup window for its first answer" {
  var axis = Axis.new(sample_cue().axes[0], 2s)
  expect not axis.review([], 1999ms)
  expect axis.review([], 2s) and axis.failure == Failure { fault: :silent(2s), at: 2s }
}

test "the silence window runs from the oldest unanswered command" {
  var axis = moving_axis()
  expect axis.deadline() == 350ms
  expect not axis.review([:answer(1, 7)], 349ms)
  expect not axis.review([], 449ms)
  expect axis.review([], 450ms) and axis.failure?.fault == :silent(250ms)
}

test "answers that were waiting while the runner was held up count" {
  var axis = moving_axis()
  expect not axis.review([:answer(1, 7), :answer(2, 8)], 1h)
  expect axis.answers == [0, 7, 8] and axis.deadline() is none
}

test "an answer that's repeated, skips a tick or wasn't asked for is a fault" {
  ticks = each<List<Int>>([0], [2], [1, 1], [1, 2, 3])
  var axis = moving_axis()
  expect axis.review(ticks.map(tick => Observation.answer(tick, 0)), 200ms)
  expect axis.failure?.fault == :unexpected_answer(ticks[ticks.size - 1])
}

test "the first fault is kept, and nothing after it counts" {
  var axis = moving_axis()
  expect axis.review([:answer(1, 7), :fault(:reported("slack")), :answer(2, 8)], 200ms)
  expect not axis.review([:fault(:line_too_long)], 1h)
  expect axis.answers == [0, 7] and axis.failure == Failure { fault: :reported("slack"), at: 200ms }
}

test "a stop carries on from the last commanded position and speed" {
  var axis = moving_axis()
  expect axis.last_command() == Command { kind: :move, tick: 2, position: 30_000_000 }
  expect axis.brake(3, 300ms).position == 40_000_000 and not axis.is_stopped()
  expect axis.brake(4, 400ms) == Command { kind: :stop, tick: 4, position: 40_000_000 }
  expect axis.is_stopped()
}

test "an answer may be just its tolerance from the command of its own tick, either way" {
  (tolerance, error) = (each(0, 500_000), each(-500_001, -500_000, -1, 0, 1, 500_000, 500_001))
  var axis = moving_axis(tolerance)
  expect axis.review([:answer(1, 10_000_000 + error)], 200ms) == (error.abs() > tolerance)
}

test "an answer that's beyond the tolerance is kept, and later ones don't count" {
  var axis = moving_axis(5)
  expect axis.review([:answer(1, 7), :answer(2, 30_000_000), :fault(:line_too_long)], 200ms)
  command = Command { kind: :move, tick: 1, position: 10_000_000 }
  expect axis.answers == [0, 7]
  expect axis.failure == Failure { fault: :strayed(command, 7), at: 200ms }
}

test "the tolerance binds the answers to start and stop too" {
  var starting = Axis.new(moving_axis(5).plan, 2s)
  expect starting.review([:answer(0, -6)], 0s)

  var stopping = moving_axis(5)
  _ = stopping.brake(3, 300ms)
  expect not stopping.review([:answer(1, 10_000_000), :answer(2, 30_000_000)], 300ms)
  expect stopping.review([:answer(3, 30_000_000)], 300ms)
}
