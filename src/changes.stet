// How the axes or the run can differ between two moments. This is only for proofs.
import ./axis { Axis, Observation, has_answer }
import ./motion { Position }
import ./rehearsal { Rehearsal }

// Whether `answers` is `earlier` and then more, each of which is in `observations` with its own
// tick.
pub spec fn new_answers_come_from(
  observations: [Observation],
  earlier: [Position],
  answers: [Position],
) -> Bool {
  answers.size >= earlier.size
    and (every tick, answer in earlier { answers[tick] == answer })
    and every tick in earlier.size..answers.size { has_answer(observations, tick, answers[tick]) }
}

// Whether each axis still has the answers that it had, to the same commands.
pub spec fn no_answer_is_lost(was: [Axis], axes: [Axis]) -> Bool {
  axes.size == was.size and every i, axis in axes {
    axis.answers.size >= was[i].answers.size and every tick, answer in was[i].answers {
      axis.answers[tick] == answer and axis.sent[tick].command == was[i].sent[tick].command
    }
  }
}

// Whether each axis has just the answers that it had.
pub spec fn no_axis_has_answered(was: [Axis], axes: [Axis]) -> Bool {
  no_answer_is_lost(was, axes)
    and every i, axis in axes { axis.answers.size == was[i].answers.size }
}

// The same, except that the axis at `index` may have more.
pub spec fn no_other_axis_has_answered(was: [Axis], axes: [Axis], index: Size) -> Bool {
  no_answer_is_lost(was, axes)
    and every i, axis in axes { i == index or axis.answers.size == was[i].answers.size }
}

// Whether `axis` differs from `was` only by further answers, or by its first fault.
pub spec fn axis_differs_only_by_replies(was: Axis, axis: Axis) -> Bool {
  axis.plan == was.plan
    and axis.motion == was.motion
    and axis.sent == was.sent
    and axis.stop == was.stop
    and axis.answers.size >= was.answers.size
    and (was.failure is none or axis.failure == was.failure)
}

// Whether that's so of every axis, in a run of the same cue with no new interruption.
pub spec fn run_differs_only_by_replies(was: Rehearsal, run: Rehearsal) -> Bool {
  run.interrupted_at == was.interrupted_at
    and run.profile == was.profile
    and run.stop_ticks == was.stop_ticks
    and run.pieces.size == was.pieces.size
    and (every i, piece in run.pieces { piece.rigging == was.pieces[i].rigging })
    and run.axes.size == was.axes.size
    and every i, axis in run.axes { axis_differs_only_by_replies(was.axes[i], axis) }
}

pub spec fn stays_stopping(was: Rehearsal, run: Rehearsal) -> Bool {
  run.is_stopping() or not was.is_stopping()
}
