// What it means for the answers that were read to keep a cue's tolerances. This is only for proofs,
// and goes by the cue and those answers, and not by what the runner made of them.
import ./axis { Observation, has_kept, is_within }
import ./cue { Cue }
import ./piece { has_cue_answer, is_broken_at, matches_answers }
import ./rehearsal { Rehearsal }

// A reported position minus the cue's position for that tick.
spec fn offset(cue: Cue, index: Size, tick: Size, position: Int) -> Int? {
  if index >= cue.axes.size or tick > cue.profile.ticks { return none }
  position - cue.axes[index].position(cue.profile, tick)
}

spec fn is_on_course(cue: Cue, index: Size, observations: [Observation]) -> Bool {
  every observation in observations {
    if observation is :answer(tick, position) {
      offset(cue, index, tick, position) is some(error)
        and is_within(cue.axes[index].tolerance, error, 0)
    }
  }
}

// Whether no answer from axis `i` has an offset too far above one from `j` for the same tick.
spec fn is_level(
  cue: Cue,
  most: Int,
  i: Size,
  from_i: [Observation],
  j: Size,
  from_j: [Observation],
) -> Bool {
  every one in from_i {
    every other in from_j {
      if one is :answer(tick, high) and other is :answer(other_tick, low) and tick == other_tick {
        offset(cue, i, tick, high) is some(a)
          and offset(cue, j, tick, low) is some(b)
          and a - b <= most
      }
    }
  }
}

// `heard` and `also_heard` are what any two looks at the simulators found, in either order.
pub spec fn keep_tolerances(
  cue: Cue,
  heard: [List<Observation>],
  also_heard: [List<Observation>],
) -> Bool {
  opaque

  heard.size == also_heard.size == cue.axes.size
    and (every i, observations in heard { is_on_course(cue, i, observations) })
    and every piece in cue.pieces {
      every i in piece.axes {
        every j in piece.axes {
          is_level(cue, piece.tolerance, i, heard[i], j, also_heard[j])
        }
      }
    }
}

pub spec fn is_run_of(run: Rehearsal, cue: Cue) -> Bool {
  run.profile == cue.profile
    and run.stop_ticks == cue.stop_ticks
    and run.axes.size == cue.axes.size
    and run.pieces.size == cue.pieces.size
    and (every i, axis in run.axes { axis.plan == cue.axes[i] })
    and every i, piece in run.pieces { piece.rigging == cue.pieces[i] }
}

pub spec fn is_on_record(heard: [List<Observation>], run: Rehearsal) -> Bool {
  heard.size == run.axes.size
    and every i, observations in heard { has_kept(run.axes[i].answers, observations) }
}

// `about` has the prover apply this wherever the runner's claims need it.
pub proof fn a_breach_stops_the_cue(
  run: Rehearsal,
  cue: Cue,
  heard: [List<Observation>],
  also_heard: [List<Observation>],
) {
  about keep_tolerances(cue, heard, also_heard), is_on_record(heard, run)

  require is_run_of(run, cue), not run.is_stopping()
  require is_on_record(heard, run), is_on_record(also_heard, run)

  claim keep_tolerances(cue, heard, also_heard)

  prove every i, axis in run.axes {
    every tick, answer in axis.answers {
      has_cue_answer(axis, tick)
        and offset(cue, i, tick, answer) is some(error)
        and error == answer - axis.sent[tick].command.position
    }
  }

  prove every piece in cue.pieces {
    every tick: Size { not is_broken_at(piece, run.axes, tick) }
  }
}
