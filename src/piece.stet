// What the runner knows of one piece of scenery: whether its axes' answers have put it out of line.
import ./axis { Axis }
import ./changes { no_axis_has_answered, no_other_axis_has_answered }
import ./cue { Rigging }

// `tick` is the lowest that's known to be out of line, and `at` is when any was first found to be.
pub data Misalignment { tick: Size, at: Duration }

pub type Piece { pub readonly rigging: Rigging, pub readonly misalignment: Misalignment? = none }

pub fn Piece.new(rigging: Rigging) -> Piece { Piece { rigging } }

pub fn Piece.is_out_of_line(self) -> Bool { @misalignment is not none }

// Judges the new answers of the axis at `index`, which begin at `first_tick`. Each is compared with
// the others' answers to that same tick, so a pair is judged when its second answer comes.
pub fn Piece.review(edit self, axes: [Axis], index: Size, first_tick: Size, now: Duration) {
  claim is_reviewed(old self, self, axes, index, first_tick)

  if not @rigging.axes.has(index) { return }
  for tick in first_tick..axes[index].answers.size {
    if @misalignment is some(known) and known.tick <= tick { return }
    if @rigging.axes.any(other => @are_too_far_apart(axes[index], axes[other], tick)) {
      @misalignment = Misalignment { tick, at: @misalignment?.at else now }
      return
    }
  }
}

fn Piece.are_too_far_apart(self, one: Axis, other: Axis, tick: Size) -> Bool {
  claim result == are_apart(one, other, tick, @rigging.tolerance)

  one.cue_offset(tick) is some(a)
    and other.cue_offset(tick) is some(b)
    and (a - b).abs() > @rigging.tolerance
}

// The rest is for proofs.

pub spec fn has_cue_answer(axis: Axis, tick: Int) -> Bool {
  0 <= tick < axis.answers.size and axis.sent[tick].command.kind is not :stop
}

// Whether two axes' answers to the same `start` or `move` have offsets that are too far apart.
pub spec fn are_apart(one: Axis, other: Axis, tick: Int, tolerance: Int) -> Bool {
  has_cue_answer(one, tick) and has_cue_answer(other, tick) and {
    offset = one.answers[tick] - one.sent[tick].command.position
    other_offset = other.answers[tick] - other.sent[tick].command.position
    offset > other_offset + tolerance or other_offset > offset + tolerance
  }
}

pub spec fn is_broken_at(rigging: Rigging, axes: [Axis], tick: Int) -> Bool {
  any i in rigging.axes {
    any j in rigging.axes {
      i < axes.size and j < axes.size and are_apart(axes[i], axes[j], tick, rigging.tolerance)
    }
  }
}

// Whether the piece counts as out of line just if the answers show that it is, at their lowest
// tick.
pub spec fn matches_answers(piece: Piece, axes: [Axis]) -> Bool {
  opaque

  (every index in piece.rigging.axes { index < axes.size })
    and (if piece.misalignment is some(found) { is_broken_at(piece.rigging, axes, found.tick) })
    and every tick: Size {
      if is_broken_at(piece.rigging, axes, tick) {
        piece.misalignment is some(found) and found.tick <= tick
      }
    }
}

// Whether one of the axis's answers to this tick is too far from another axis's.
spec fn is_broken_by(rigging: Rigging, axes: [Axis], index: Size, tick: Int) -> Bool {
  index < axes.size and rigging.axes.has(index) and any j in rigging.axes {
    j < axes.size and are_apart(axes[index], axes[j], tick, rigging.tolerance)
  }
}

// Whether `piece` is `was`, with the answers of one axis taken in from `first_tick` on.
pub spec fn is_reviewed(
  was: Piece,
  piece: Piece,
  axes: [Axis],
  index: Size,
  first_tick: Int,
) -> Bool {
  piece.rigging == was.rigging
    and (piece.misalignment == was.misalignment
      or (piece.misalignment is some(found) and is_broken_by(was.rigging, axes, index, found.tick)))
    and (if was.misalignment is some(known) {
      piece.misalignment is some(found) and found.tick <= known.tick and found.at == known.at
    })
    and every tick: Size {
      if tick >= first_tick and is_broken_by(was.rigging, axes, index, tick) {
        piece.misalignment is some(found) and found.tick <= tick
      }
    }
}

pub proof fn new_answers_are_enough(
  was: Piece,
  piece: Piece,
  earlier: [Axis],
  axes: [Axis],
  index: Size,
) {
  require index < axes.size, no_other_axis_has_answered(earlier, axes, index)
  require matches_answers(was, earlier)
  require is_reviewed(was, piece, axes, index, earlier[index].answers.size)
  claim matches_answers(piece, axes)
}

pub proof fn only_answers_matter(piece: Piece, earlier: [Axis], axes: [Axis]) {
  require no_axis_has_answered(earlier, axes), matches_answers(piece, earlier)
  claim matches_answers(piece, axes)
}
