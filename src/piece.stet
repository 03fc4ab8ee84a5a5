// What the runner knows of one piece of scenery: whether its axes' answers have put it out of line.
import ./axis { Axis }
import ./cue { PiecePlan }

// `tick` is the lowest that's known to be out of line, and `at` is when any was first found to be.
pub data Misalignment { tick: Size, at: Duration }

pub type Piece { pub readonly plan: PiecePlan, pub readonly misalignment: Misalignment? = none }

pub fn Piece.new(plan: PiecePlan) -> Piece { Piece { plan } }

pub fn Piece.is_out_of_line(self) -> Bool { @misalignment is not none }

// Judges the new answers of the axis at `index`, which begin at `first_tick`. Each is compared with
// the others' answers to that same tick, so a pair is judged when its second answer comes.
pub fn Piece.review(edit self, axes: [Axis], index: Size, first_tick: Size, now: Duration) {
  if not @plan.axes.has(index) { return }
  for tick in first_tick..axes[index].answers.size {
    if @misalignment is some(known) and known.tick <= tick { return }
    if @plan.axes.any(other => @are_too_far_apart(axes[index], axes[other], tick)) {
      @misalignment = Misalignment { tick, at: @misalignment?.at else now }
      return
    }
  }
}

fn Piece.are_too_far_apart(self, one: Axis, other: Axis, tick: Size) -> Bool {
  one.cue_offset(tick) is some(a)
    and other.cue_offset(tick) is some(b)
    and (a - b).abs() > @plan.tolerance
}
