// What it means for the answers that were read to keep a cue's tolerances. This is only for proofs,
// and goes by the cue and those answers, and not by what the runner made of them.
import ./axis { Observation, has_kept, is_within }
import ./cue { Cue }
import ./piece { has_cue_answer, is_broken_at, matches_answers }
import ./rehearsal { Rehearsal }

// A reported position minus the cue's position for that tick.
spec fn offset(plan: Cue, index: Size, tick: Size, position: Int) -> Int? {
  if index >= plan.axes.size or tick > plan.profile.ticks { return none }
  position - plan.axes[index].position(plan.profile, tick)
}

spec fn is_on_course(plan: Cue, index: Size, observations: [Observation]) -> Bool {
  every observation in observations {
    if observation is :answer(tick, position) {
      offset(plan, index, tick, position) is some(error)
        and is_within(plan.axes[index].tolerance, error, 0)
    }
  }
}

// Whether no answer from axis `i` has an offset too far above one from `j` for the same tick.
spec fn is_level(
  plan: Cue,
  most: Int,
  i: Size,
  from_i: [Observation],
  j: Size,
  from_j: [Observation],
) -> Bool {
  every one in from_i {
    every other in from_j {
      if one is :answer(tick, high) and other is :answer(other_tick, low) and tick == other_tick {
        offset(plan, i, tick, high) is some(a)
          and offset(plan, j, tick, low) is some(b)
          and a - b <= most
      }
    }
  }
}

// `heard` and `also_heard` are what any two looks at the simulators found, in either order.
pub spec fn keep_tolerances(
  plan: Cue,
  heard: [List<Observation>],
  also_heard: [List<Observation>],
) -> Bool {
  opaque

  heard.size == also_heard.size == plan.axes.size
    and (every i, observations in heard { is_on_course(plan, i, observations) })
    and every piece in plan.pieces {
      every i in piece.axes {
        every j in piece.axes {
          is_level(plan, piece.tolerance, i, heard[i], j, also_heard[j])
        }
      }
    }
}

pub spec fn is_run_of(run: Rehearsal, plan: Cue) -> Bool {
  run.profile == plan.profile
    and run.stop_ticks == plan.stop_ticks
    and run.axes.size == plan.axes.size
    and run.pieces.size == plan.pieces.size
    and (every i, axis in run.axes { axis.plan == plan.axes[i] })
    and every i, piece in run.pieces { piece.plan == plan.pieces[i] }
}

pub spec fn is_on_record(heard: [List<Observation>], run: Rehearsal) -> Bool {
  heard.size == run.axes.size
    and every i, observations in heard { has_kept(run.axes[i].answers, observations) }
}

// `about` has the prover apply this wherever the runner's claims need it.
pub proof fn a_breach_stops_the_cue(
  run: Rehearsal,
  plan: Cue,
  heard: [List<Observation>],
  also_heard: [List<Observation>],
) {
  about keep_tolerances(plan, heard, also_heard), is_on_record(heard, run)

  require is_run_of(run, plan), not run.is_stopping()
  require is_on_record(heard, run), is_on_record(also_heard, run)

  claim keep_tolerances(plan, heard, also_heard)

  prove every i, axis in run.axes {
    every tick, answer in axis.answers {
      has_cue_answer(axis, tick)
        and offset(plan, i, tick, answer) is some(error)
        and error == answer - axis.sent[tick].command.position
    }
  }

  prove every piece in plan.pieces {
    every tick: Size { not is_broken_at(piece, run.axes, tick) }
  }
}
